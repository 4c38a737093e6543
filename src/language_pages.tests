import test_tabs { open_tab }
import server/scenarios
import ./confirmations { Cast, market_at_hotel }
import ./main { play }

with scenarios, test_tabs

test "a member switches to Creole, and gets its dates and refusals too" {
  play(() => {
    Cast { ann, hotel, market, .. } = market_at_hotel()
    tab = ann.open_tab("/paintings/{market}")
    tab.click("Account menu")
    tab.click("Kreyòl")
    expect tab.is_visible("10 jou san wè l") and tab.is_visible("Li la depi 19 fevriye 2027")

    tab.visit("/venues/{hotel}/visit")
    tab.type("Jou vizit la", "2027-01-01")
    tab.click("Sou mi an")
    tab.click("Anrejistre vizit la")
    expect tab.is_visible("“Market” pa t ko la jou sa a.")
  })
}

test "a visitor chooses French, and keeps it after signing in" {
  play(() => {
    (_, tab) = (market_at_hotel(), open_tab("/"))
    tab.click("Français")
    tab.type("E-mail", "hal@example.com")
    tab.type("Mot de passe", "a-password")
    tab.click("Se connecter")
    expect tab.is_visible("Déposé chez vous le 19 févr. 2027")
  })
}
