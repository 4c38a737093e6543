// Sales on the page, from a venue's report to the last payment.
import test_tabs { css, in_row }
import server/scenarios
import ./confirmations { Cast }
import ./main { play }
import ./studio { skip_to_march }
import ./venues { reported_sold_on_march_10 }
import ./visits { observe_on }

with scenarios, test_tabs

test "every screen shows a venue's “sold” as a reported sale, and none calls it missing" {
  play(() => {
    (Cast { ann, hotel, market, .. }, bo) = reported_sold_on_march_10()
    tab = ann.open_tab("/mine")
    expect tab.texts(css(".stats dt"))[1..3] == ["Missing", "Reported sales"]
    expect tab.texts(css(".stats dd")) == ["2", "0", "1", "0", "60 days"]
    expect tab.texts(in_row("Market", css(".badge, .by-venue dd")))
      == ["6 days unseen", "Reported sold", "Sold for 15,005 HTG", "Hal Mar 10, 2027"]
    tab.visit("/venues/{hotel}")
    expect tab.texts(css(".stats dd")) == ["1", "6", "0", "1", "0"]
    tab.visit("/paintings")
    expect tab.texts(css("tbody td"))[..7].join(" | ")
      == "Market | Ann | Hotel | On the wall | Sold for 15,005 HTG | 6 | Reported sold"
    tab.visit("/paintings/{market}")
    expect tab.is_visible("Reported sold for 15,005 HTG. Flagged since Mar 10, 2027.")
    expect tab.texts(css(".timeline strong"))[0] == "Said to be sold for 15,005 HTG"
    expect tab.count(css(".danger")) == 0
    tab.visit("/venues/{hotel}/visit")
    expect tab.is_visible("Venue says: Sold for 15,005 HTG") and tab.count(css(".danger")) == 0
    expect tab.texts(css(".spots button")) == ["On the wall", "In storage", "Not found"]
    tab.visit("/next")
    expect tab.texts(in_row("Hotel", css(".badge"))) == ["1 painting", "1 reported sold"]

    skip_to_march(11)
    observe_on(bo, market, :on_wall, 11)
    tab.reload()
    expect tab.texts(css(".first .badge, .dispute")) == [
      "Market. The venue says “Sold for 15,005 HTG”, and a member says “On the wall”.",
      "1 painting",
      "1 contradiction",
    ]
  })
}
