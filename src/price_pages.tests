// A price that's typed keeps what stood beside it, whatever changes elsewhere meanwhile.
import calls { Edit }
import test_tabs { BrowserTab, css, in_row }
import server/scenarios { TestClient, wait }
import ./confirmations { Cast, market_at_hotel }
import ./main { play }
import ./money { Amount, Currency }
import ./painting { Details }
import ./people { invited }
import ./sales { sale_of }
import ./studio { page_of }
import ./venues { correct_venue }

with scenarios, test_tabs

fn ask(painter: TestClient, id: Str, price: Amount, currency: Currency) {
  was = page_of(painter, id).work.details
  _ = painter.send(Server.studio.describe(id, Edit.of(was, Details { ..was, price, currency })))
}

test "a contact's price stays in gourdes when the painter starts asking dollars" {
  play(() => {
    Cast { ann, hal, market, .. } = market_at_hotel()
    tab = hal.open_tab("/")
    tab.set_allowed(:dialogs, true)
    tab.click("Sold")
    tab.type("Sale price", "15000")
    ask(ann, market, 120, :dollars)
    wait(5s)
    if each(false, true) { tab.reload() }
    expect tab.is_visible("Ann · 120 USD") and tab.value("Currency") == "gourdes"
    tab.click("Send the answers")
    expect tab.is_visible("Last answer: Sold for 15,000 HTG, Mar 1, 2027")
  })
}

test "a sale is saved at the commission that stood beside its price" {
  play(() => {
    (Cast { ann, hotel, market, .. }, bo) = (market_at_hotel(), invited("Bo"))
    _ = correct_venue(bo, hotel, it => it.commission = 30)
    tab = ann.open_tab("/paintings/{market}")
    tab.click("Change its status")
    tab.click("It was sold")
    tab.type("Sale price", "10000")
    _ = correct_venue(bo, hotel, it => it.commission = 50)
    wait(5s)
    tab.click("Save")
    expect sale_of(ann, market).terms.commission == 30 and sale_of(ann, market).owed == 7_000
  })
}
