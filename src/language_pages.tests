import test_tabs { css, open_tab }
import server/scenarios
import ./main { play }
import ./helpers/acts { add_venue, confirm_as, observe_as, pay_as, settle_as }
import ./helpers/casts { Cast, market_at_hotel, sold_at_hotel }
import ./helpers/days { days_ago }

with scenarios, test_tabs

test "a member switches to Creole, and gets its dates and refusals too" {
  play(() => {
    Cast { ann, hotel, market, .. } = market_at_hotel()
    tab = ann.open_tab("/paintings/{market}")
    tab.click("Account menu")
    tab.click("Kreyòl")
    expect tab.is_visible("10 jou san wè l") and tab.is_visible("Li la depi 19 fevriye 2027")

    tab.visit("/venues/{hotel}/visit")
    tab.type("Jou vizit la", "2027-01-01")
    tab.click("Sou mi an")
    tab.click("Anrejistre vizit la")
    expect tab.is_visible("“Market” pa t ko la jou sa a.")
  })
}

test "the day in a refusal is in the reader's language" {
  (language, refusal) = each(
    ("Kreyòl", "Yon manm te wè tablo sa a nan Hotel nan dat 28 fevriye 2027."),
    ("Français", "Un membre a vu cette œuvre le 28 févr. 2027 (Hotel)."),
  )

  play(() => {
    Cast { ann, market, .. } = market_at_hotel()
    observe_as(ann, market, :on_wall, days_ago(1))
    settle_as(ann, market, :returned)
    _ = add_venue(ann, "Shop")
    tab = ann.open_tab("/paintings/{market}")
    tab.click("Account menu")
    tab.click(language)
    tab.click(css("main header .primary"))
    tab.type(css("[name=venue_id]"), "Shop, Jacmel")
    tab.type(css("[name=day]"), "2027-02-27")
    tab.click(css("dialog .primary"))
    expect tab.has_text(css("dialog"), refusal)
  })
}

test "a work that's gone before any visit is explained in the reader's language" {
  (language, on_its_page, in_the_ranking) = each(
    ("Kreyòl", "Yo te kite l la, men etablisman an di", "yo te kite l la nan dat 19 fevriye 2027."),
    ("Français", "Il y a été déposé, mais le lieu dit", "il y a été déposé le 19 févr. 2027."),
  )

  play(() => {
    Cast { ann, hal, market, .. } = market_at_hotel()
    confirm_as(hal, market, :gone)
    tab = ann.open_tab("/paintings/{market}")
    tab.click("Account menu")
    tab.click(language)
    expect tab.has_text(css(".alert.warning"), on_its_page)
    tab.visit("/next")
    expect tab.has_text(css(".dispute"), in_the_ranking)
  })
}

test "a title with a tab in it is refused at its field, in the reader's language" {
  (language, refusal) = each(
    ("ht", "Yon tit pa ka gen chanjman liy"),
    ("fr", "Un titre ne peut pas contenir de saut de ligne"),
    ("en", "A title can't have line breaks"),
  )

  play(() => {
    tab = market_at_hotel().ann.open_tab("/mine?lang={language}")
    tab.click(css("main header .primary"))
    tab.paste(css("dialog input[required]"), "Market\tday")
    tab.click(css("dialog .primary"))
    expect tab.has_text(css(".field-error"), refusal)
  })
}

test "a visitor chooses French, and keeps it after signing in" {
  play(() => {
    (_, tab) = (market_at_hotel(), open_tab("/"))
    tab.click("Français")
    tab.type("E-mail", "hal@example.com")
    tab.type("Mot de passe", "a-password")
    tab.click("Se connecter")
    expect tab.is_visible("Déposé chez vous le 19 févr. 2027")
  })
}

test "a sale's money is recorded and listed in the reader's language" {
  (language, paying, refusal, listed) = each(
    ("Kreyòl", "Note yon peman", "Sa plis pase rès pou peye a.", "Vant ki poko peye"),
    ("Français", "Noter un paiement", "C’est plus que ce qui reste dû.", "Ventes impayées"),
  )

  play(() => {
    Cast { ann, market, .. } = sold_at_hotel()
    tab = ann.open_tab("/mine")
    tab.click("Account menu")
    tab.click(language)
    expect tab.texts(css(".unpaid h2")) == [listed]
    tab.visit("/paintings/{market}")
    tab.click(paying)
    tab.type(css("[name=amount]"), "10505")
    tab.click(css("dialog .primary"))
    expect tab.is_visible(refusal)
  })
}

test "a sale is corrected in the reader's language" {
  (language, correcting, refusals, corrected) = each(
    (
      "Kreyòl",
      "Korije vant lan",
      ["Chanje pri a", "Pa ou a t ap pi piti", "Pou chanje lajan an"],
      "Vant lan korije",
    ),
    (
      "Français",
      "Corriger la vente",
      ["Modifiez le prix", "Votre part serait", "Pour changer de devise"],
      "Vente corrigée",
    ),
  )

  play(() => {
    Cast { ann, market, .. } = sold_at_hotel()
    pay_as(ann, market, 4_000)
    tab = ann.open_tab("/paintings/{market}")
    tab.click("Account menu")
    tab.click(language)
    tab.click(correcting)
    for i, (price, currency) in [
      ("15005", "gourdes"), ("100", "gourdes"), ("15005", "dollars"), ("20000", "gourdes"),
    ] {
      tab.type(css("[name=price]"), price)
      tab.type(css("[name=currency]"), currency)
      tab.click(css("dialog .primary"))
      if refusals.get(i) is some(refusal) { expect tab.has_text(css("dialog"), refusal) }
    }

    expect tab.texts(css(".timeline strong"))[0] == corrected
  })
}
