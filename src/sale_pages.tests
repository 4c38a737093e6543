// Sales on the page, from a venue's report to the last payment.
import test_tabs { css, in_row }
import server/scenarios
import ./main { play }
import ./painting { Outcome }
import ./helpers/acts {
  add_venue, confirm_as, correct_as, correct_venue, edit_work, hang, observe_as, page_of, pay_as,
  sale_of, sell, settle_as, take_back_as,
}
import ./helpers/casts {
  Cast, market_at_hotel, reported_sold_on_march_10, sold_at_hotel, sold_for_10_000, three_sales,
}
import ./helpers/days { march, skip_to_march }
import ./helpers/samples { dollars, gourdes, sold_for }
import ./helpers/users { invited }

with scenarios, test_tabs

test "every screen shows a venue's “sold” as a reported sale, and none calls it missing" {
  play(() => {
    (Cast { ann, hotel, market, .. }, bo) = reported_sold_on_march_10()
    tab = ann.open_tab("/mine")
    expect tab.texts(css(".stats dt"))[1..3] == ["Missing", "Reported sales"]
    expect tab.texts(css(".stats dd")) == ["2", "0", "1", "0", "60 days"]
    expect tab.texts(in_row("Market", css(".badge, .by-venue dd")))
      == ["6 days unseen", "Reported sold", "Sold for 15,005 HTG", "Hal Mar 10, 2027"]
    tab.visit("/venues/{hotel}")
    expect tab.texts(css(".stats dd")) == ["1", "6", "0", "1", "0"]
    tab.visit("/paintings")
    expect tab.texts(css("tbody td"))[..7].join(" | ")
      == "Market | Ann | Hotel | On the wall | Sold for 15,005 HTG | 6 | Reported sold"
    tab.visit("/paintings/{market}")
    expect tab.is_visible("Reported sold for 15,005 HTG. Flagged since Mar 10, 2027.")
    expect tab.texts(css(".timeline strong"))[0] == "Said to be sold for 15,005 HTG"
    expect tab.count(css(".danger")) == 0
    tab.visit("/venues/{hotel}/visit")
    expect tab.is_visible("Venue says: Sold for 15,005 HTG") and tab.count(css(".danger")) == 0
    expect tab.texts(css(".spots button")) == ["On the wall", "In storage", "Not found"]
    tab.visit("/next")
    expect tab.texts(in_row("Hotel", css(".badge"))) == ["1 painting", "1 reported sold"]

    skip_to_march(11)
    observe_as(bo, market, :on_wall, march(11))
    tab.reload()
    expect tab.texts(css(".first .badge, .dispute")) == [
      "Market. The venue says “Sold for 15,005 HTG”, and a member says “On the wall”.",
      "1 painting",
      "1 contradiction",
    ]
  })
}

test "a work that isn't found after its “sold” was answered is missing, even on the same day" {
  play(() => {
    (Cast { ann, hal, market, .. }, bo) = (market_at_hotel(), invited("Bo"))
    skip_to_march(10)
    confirm_as(hal, market, sold_for(15_000))
    if each(true, false) {
      observe_as(bo, market, :on_wall, march(10))
    } else {
      settle_as(ann, market, :accounted_for)
    }

    observe_as(bo, market, :gone, march(10))
    tab = ann.open_tab("/paintings/{market}")
    expect tab.is_visible("Missing since Mar 10, 2027.")
    tab.visit("/mine")
    expect tab.texts(css(".stats > *"))[1..3] == ["Missing 1", "Contradictions 0"]

    confirm_as(hal, market, sold_for(15_000))
    tab.reload()
    expect tab.texts(css(".stats > *"))[1..3] == ["Missing 0", "Reported sales 1"]
  })
}

fn ledger(tab: test_tabs.BrowserTab) -> List<Text> {
  tab.texts(css(".ledger > *")).chunks(2).map(line => line.join(": "))
}

fn terms_in_form(tab: test_tabs.BrowserTab) -> List<Text> {
  ["Sale price", "Currency", "Commission (%)"].map(field => tab.value(field))
}

test "a painter records the sale that a venue reported, as the form offers it" {
  play(() => {
    (Cast { ann, hotel, market, .. }, bo) = reported_sold_on_march_10()
    _ = correct_venue(bo, hotel, it => it.commission = 30)
    tab = ann.open_tab("/paintings/{market}")
    tab.click("Close the matter")
    expect not tab.is_visible("Sale price")
    tab.click("It was sold")
    expect terms_in_form(tab) == ["15005", "gourdes", "30"]
    tab.click("Save")
    expect ledger(tab) == [
      "Sale price: 15,005 HTG",
      "Commission: 4,501 HTG (30%)",
      "Painter's share: 10,504 HTG",
      "Paid: 0 HTG",
      "Written off: 0 HTG",
      "Still owed: 10,504 HTG",
    ]

    expect tab.is_visible("Sold on Mar 10, 2027") and tab.count(css(".alert")) == 0
    expect tab.is_visible("15,005 HTG, with 30% commission")

    _ = correct_venue(bo, hotel, it => it.commission = 40)
    edit_work(ann, market, it => it.price = 20_000)
    tab.visit("/next")
    expect tab.texts(css(".stop h2")) == ["Shop"]
    expect tab.texts(css(".debtor h3, .owed strong")) == ["Hotel", "10,504 HTG"]
  })
}

test "a painter may change what's offered, but only to valid terms" {
  play(() => {
    Cast { ann, market, .. } = market_at_hotel()
    tab = ann.open_tab("/paintings/{market}")
    tab.click("Change its status")
    tab.click("It was sold")
    tab.click("Save")
    expect tab.attribute("Sale price", "aria-invalid") == "true"
    tab.type("Sale price", "200")
    tab.type("Currency", "US dollars")
    for typed in ["100", "12.5", ""] {
      tab.type("Commission (%)", typed)
      tab.click("Save")
      expect tab.attribute("Commission (%)", "aria-invalid") == "true"
    }

    tab.type("Commission (%)", "25")
    tab.click("Save")
    expect sale_of(ann, market).terms == dollars(200, 25)
  })
}

test "a work that's sold from home is asked for no price" {
  play(() => {
    Cast { ann, market, .. } = market_at_hotel()
    settle_as(ann, market, :returned)
    tab = ann.open_tab("/paintings/{market}")
    tab.click("Change its status")
    tab.click("It was sold")
    expect not tab.is_visible("Sale price")
    tab.click("Save")
    expect page_of(ann, market).work.status is :sold and ledger(tab).is_empty()
  })
}

test "“Already paid” records one payment of the whole share, whatever the network does" {
  play(() => {
    Cast { ann, market, .. } = market_at_hotel()
    tab = ann.open_tab("/paintings/{market}")
    tab.click("Change its status")
    tab.click("It was sold")
    tab.type("Sale price", "5000")
    tab.click("Already paid")
    tab.set_network(each(:ok, :lost_request(1), :lost_reply(1)))
    tab.click("Save")
    scenarios.wait(45s)
    expect tab.texts(css(".timeline strong")) == ["Payment of 5,000 HTG", "Sold", "Left for sale"]
    expect ledger(tab)[3..] == ["Paid: 5,000 HTG", "Written off: 0 HTG", "Still owed: 0 HTG"]
  })
}

fn pay_by_form(tab: test_tabs.BrowserTab, amount: Str) {
  tab.click("Record a payment")
  tab.type("Amount paid", amount)
  tab.click("Save")
}

test "a painter records payments, takes one back and writes off the rest" {
  play(() => {
    Cast { ann, market, .. } = sold_at_hotel()
    tab = ann.open_tab("/paintings/{market}")
    pay_by_form(tab, "4000")
    expect ledger(tab)[3..] == ["Paid: 4,000 HTG", "Written off: 0 HTG", "Still owed: 6,504 HTG"]
    pay_by_form(tab, "0")
    expect tab.is_visible("Enter a whole amount, from 1 to a billion.")
    tab.type("Amount paid", "6505")
    tab.click("Save")
    expect tab.is_visible("That's more than is still owed.")
    tab.type("Amount paid", "6504")
    tab.click("Save")
    expect not tab.is_visible("Record a payment") and not tab.is_visible("Write off the rest")

    tab.click(css(".credits li:first-child button"))
    expect tab.has_text(css("dialog"), "Payment of 4,000 HTG")
    tab.type("Note for members (optional)", "The check bounced")
    tab.click("Save")
    tab.click("Write off the rest")
    expect tab.is_visible("Still owed: 4,000 HTG")
    tab.click("Save")
    expect ledger(tab)[3..] == ["Paid: 6,504 HTG", "Written off: 4,000 HTG", "Still owed: 0 HTG"]
    expect tab.count(css(".credits li")) == 2
    expect tab.texts(css(".timeline strong, .timeline q")) == [
      "Write-off of 4,000 HTG", "Taken back: Payment of 4,000 HTG", "The check bounced",
      "Payment of 6,504 HTG", "Payment of 4,000 HTG", "Sold", "Left for sale",
    ]

    other = invited("Bo").open_tab("/paintings/{market}")
    expect ledger(other) == ledger(tab) and other.count(css(".credits")) == 0
  })
}

test "a payment that was filled in before another is refused, whether or not its tab has heard" {
  play(() => {
    Cast { ann, market, .. } = sold_at_hotel()
    (stale, tab) = (ann.open_tab("/paintings/{market}"), ann.open_tab("/paintings/{market}"))
    stale.click("Record a payment")
    stale.type("Amount paid", "4000")
    stale.set_network(each(:ok, :offline))
    pay_by_form(tab, "4000")
    scenarios.wait(5s)
    stale.set_network(:ok)
    stale.click("Save")
    scenarios.wait(45s)
    expect stale.has_text(css("dialog"), "changed since") and sale_of(ann, market).paid == 4_000
  })
}

test "a work comes back only once its payment has been taken back" {
  play(() => {
    Cast { ann, market, .. } = sold_at_hotel()
    pay_as(ann, market, 4_000)
    tab = ann.open_tab("/paintings/{market}")
    for press in ["Change its status", "It's back with me", "Save"] { tab.click(press) }
    expect tab.is_visible("A payment for this sale stands. Take it back first.")
    for press in ["Cancel", "Take back", "Save", "Change its status", "It's back with me", "Save"] {
      tab.click(press)
    }

    expect tab.is_visible("With its painter") and ledger(tab).is_empty()
    expect tab.is_visible("15,005 HTG, with 30% commission")
  })
}

fn unpaid_rows(tab: test_tabs.BrowserTab, width: Int) -> List<Text> {
  tab.texts(css(".unpaid tbody td")).chunks(width).map(row => row.join(" | "))
}

test "a painter, a member and the contact each see the unpaid sales, and only members a note" {
  play(() => {
    (Cast { ann, hal, hotel, .. }, bo) = three_sales()
    mine = ann.open_tab("/mine")
    expect unpaid_rows(mine, 5) == [
      "Rara | Hotel | Mar 2, 2027 | 10 days | 7,000 HTG",
      "Market | Hotel | Mar 4, 2027 | 8 days | 210 USD",
    ]
    expect mine.texts(css(".owed strong")) == ["7,000 HTG", "210 USD"]
    mine.click(css(".unpaid a", text: "Rara"))
    expect mine.is_visible("The manager is slow")

    (venue, contact) = (bo.open_tab("/venues/{hotel}"), hal.open_tab("/"))
    for tab in [venue, copy contact] {
      expect unpaid_rows(tab, 6) == [
        "Rara | Ann | Mar 2, 2027 | 10,000 HTG | 3,000 HTG (30%) | 7,000 HTG",
        "Drums | Bo | Mar 3, 2027 | 999 HTG | 99 HTG (10%) | 900 HTG",
        "Market | Ann | Mar 4, 2027 | 300 USD | 90 USD (30%) | 210 USD",
      ]
      expect tab.texts(css(".owed strong")) == ["7,900 HTG", "210 USD"]
    }

    expect not contact.received_text().contains("manager") and contact.count(css(".unpaid a")) == 0
    expect invited("Sam", :contact, add_venue(bo, "Shop")).open_tab("/").count(css(".unpaid")) == 0
  })
}

test "debts move no venue up, and venues with nothing but debts come below, as they were added" {
  play(() => {
    ann = invited("Ann")
    ids = ["Shop", "Café", "Hotel", "Bar", "Inn"].map(name => add_venue(ann, name))
    for (number, terms) in [
      (3, gourdes(900, 0)), (2, gourdes(9_000, 0)), (2, dollars(5, 0)), (0, dollars(7, 0)),
    ] {
      sell(ann, hang(ann, "Sold", ids[number], 1), terms)
    }

    tab = ann.open_tab("/next")
    expect tab.texts(css(".debtor h3")) == ["Shop", "Hotel", "Bar"]
      and tab.count(css(".empty")) == 0

    _ = (hang(ann, "Drums", ids[1], 9), hang(ann, "Rara", ids[2], 8))
    tab.reload()
    expect tab.texts(css(".stop h2, .stop .owed strong")) == ["Café", "Hotel", "9,000 HTG", "5 USD"]
    expect tab.texts(css(".debtor h3, .debtor strong")) == ["Shop", "7 USD", "Bar", "900 HTG"]
  })
}

test "a painter corrects a mistyped price, and every screen has the new figures" {
  play(() => {
    Cast { ann, hal, hotel, market } = market_at_hotel()
    skip_to_march(2)
    sell(ann, market, gourdes(1_500, 30))
    skip_to_march(12)
    (tab, since) = (ann.open_tab("/paintings/{market}"), scenarios.checkpoint())
    expect ledger(tab).last() == "Still owed: 1,050 HTG"
    tab.click("Correct the sale")
    expect terms_in_form(tab) == ["1500", "gourdes", "30"] and not tab.is_visible("Already paid")
    tab.type("Sale price", "15005")
    tab.type("Note for members (optional)", "I dropped a digit")
    tab.set_network(each(:ok, :lost_request(1), :lost_reply(1)))
    tab.click("Save")
    scenarios.wait(1m)
    expect tab.is_visible("Sold on Mar 2, 2027")
      and ledger(tab) == [
        "Sale price: 15,005 HTG",
        "Commission: 4,501 HTG (30%)",
        "Painter's share: 10,504 HTG",
        "Paid: 0 HTG",
        "Written off: 0 HTG",
        "Still owed: 10,504 HTG",
      ]

    expect tab.texts(css(".timeline time, .timeline div > *")) == [
      "Mar 12, 2027", "Sale corrected", "15,005 HTG, with 30% commission", "Ann",
      "I dropped a digit",
      "Mar 2, 2027", "Sold", "1,500 HTG, with 30% commission", "Ann · Hotel",
      "Feb 19, 2027", "Left for sale", "Ann · Hotel · recorded on Mar 1, 2027",
    ]

    tab.visit("/mine")
    expect unpaid_rows(tab, 5) == ["Market | Hotel | Mar 2, 2027 | 10 days | 10,504 HTG"]
    expect tab.texts(css(".owed strong")) == ["10,504 HTG"]
    tab.visit("/next")
    expect tab.texts(css(".debtor h3, .owed strong")) == ["Hotel", "10,504 HTG"]
    tab.visit("/venues/{hotel}")
    contact = hal.open_tab("/")
    for reader in [tab, copy contact] {
      expect unpaid_rows(reader, 6)
        == ["Market | Ann | Mar 2, 2027 | 15,005 HTG | 4,501 HTG (30%) | 10,504 HTG"]
      expect reader.texts(css(".owed strong")) == ["10,504 HTG"]
    }

    expect not contact.received_text().contains("dropped")
      and since.outgoing_calls("MAIL").is_empty()
  })
}

test "a correction's form says what's wrong, and starts afresh with the sale as it is" {
  play(() => {
    Cast { ann, market, .. } = sold_for_10_000()
    tab = ann.open_tab("/paintings/{market}")
    tab.click("Correct the sale")
    tab.type("Note for members (optional)", "Only a note")
    tab.click("Save")
    expect tab.is_visible("Change the price, the currency or the commission.")
    for (field, wrong, right) in [("Sale price", "0", "300"), ("Commission (%)", "100", "25")] {
      tab.type(field, wrong)
      tab.click("Save")
      expect tab.attribute(field, "aria-invalid") == "true"
      tab.type(field, right)
    }

    tab.click("Cancel")
    expect page_of(ann, market).history.size == 2
    tab.click("Correct the sale")
    expect terms_in_form(tab) == ["10000", "gourdes", "30"]
    tab.type("Currency", "US dollars")
    tab.click("Save")
    pay_by_form(tab, "10")
    expect ledger(tab).last() == "Still owed: 6,990 USD"
    tab.click("Correct the sale")
    expect terms_in_form(tab) == ["10000", "dollars", "30"]
  })
}

test "a correction outdates a payment and a correction in other tabs, whether or not they've heard" {
  play(() => {
    Cast { ann, market, .. } = sold_for_10_000()
    [paying, correcting, tab] =
      List.filled_by(3, _ => ann.open_tab("/paintings/{market}")) else panic("there are three")
    paying.click("Record a payment")
    paying.type("Amount paid", "1000")
    for (it, price) in [(copy correcting, "11000"), (copy tab, "12000")] {
      it.click("Correct the sale")
      it.type("Sale price", price)
    }

    has_heard = each(true, false)
    if not has_heard {
      paying.set_network(:offline)
      correcting.set_network(:offline)
    }

    tab.click("Save")
    scenarios.wait(5s)
    for stale in [paying, correcting] {
      stale.set_network(:ok)
      stale.click("Save")
      scenarios.wait(45s)
      expect stale.has_text(css("dialog"), "changed since")
    }

    expect sale_of(ann, market).owed == 8_400 and page_of(ann, market).history.size == 3
  })
}

test "only its painter is offered to correct a sale, paid or not, and only one at a venue" {
  play(() => {
    Cast { ann, market, .. } = sold_for_10_000()
    pay_as(ann, market, 7_000)
    tab = ann.open_tab("/paintings/{market}")
    expect tab.is_visible("Correct the sale")
    expect not invited("Bo").open_tab("/paintings/{market}").is_visible("Correct the sale")

    take_back_as(ann, market, 0)
    for outcome in [Outcome.returned, :sold] {
      settle_as(ann, market, outcome)
      tab.reload()
      expect not tab.is_visible("Correct the sale")
    }
  })
}

test "a form that was left open never gives a payment in a currency that it wasn't made in" {
  play(() => {
    Cast { ann, market, .. } = sold_for_10_000()
    pay_as(ann, market, 4_000)
    tab = ann.open_tab("/paintings/{market}")
    tab.click("Take back")
    take_back_as(ann, market, 0)
    correct_as(ann, market, dollars(100, 30))
    scenarios.wait(5s)
    expect ledger(tab).last() == "Still owed: 70 USD" and not tab.has_text(css("dialog"), "USD")
  })
}

test "a missing work and a reported sale at one venue are each counted once, on every screen" {
  play(() => {
    Cast { ann, hal, hotel, market } = market_at_hotel()
    (drums, _) = (hang(ann, "Drums", hotel, 10), hang(ann, "Rara", hotel, 10))
    confirm_as(hal, market, sold_for(15_000))
    confirm_as(hal, drums, :gone)
    tab = ann.open_tab("/next")
    expect tab.texts(css(".badge"))
      == ["3 paintings", "1 missing", "1 reported sold", "1 contradiction"]
    expect tab.texts(css(".bar .missing")) == ["Drums"]

    figures: List<Text> = ["Missing 1", "Reported sales 1", "Contradictions 1"]
    tab.visit("/venues/{hotel}")
    expect tab.texts(css(".stats > *"))[2..] == figures
    tab.visit("/mine")
    expect tab.texts(css(".stats > *"))[1..4] == figures
    tab.visit("/paintings")
    expect tab.texts(css("tbody a, tbody .badge"))
      == ["Drums", "Missing", "Market", "Reported sold", "Rara"]
  })
}

test "a “sold” that turns into “gone” is missing since the “sold”, and sends no second mail" {
  play(() => {
    (Cast { ann, hal, market, .. }, since) = (market_at_hotel(), scenarios.checkpoint())
    confirm_as(hal, market, sold_for(15_000))
    skip_to_march(3)
    confirm_as(hal, market, :gone)
    tab = ann.open_tab("/paintings/{market}")
    expect tab.is_visible("Missing since Mar 1, 2027.")
    tab.visit("/next")
    expect tab.texts(css(".badge")) == ["1 painting", "1 missing", "1 contradiction"]

    scenarios.wait(1m)
    mails = since.outgoing_calls("MAIL ann@example.com")
    expect mails.size == 1 and mails[0].body.contains("has sold one of your paintings")
  })
}
