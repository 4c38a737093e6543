// What a venue's contact sees and does.
import test_tabs { css, in_row }
import server/scenarios { becomes_true, wait }
import ./main { play }
import ./studio
import ./helpers/acts { confirm_as, hang, page_of, settle_as, stay_of }
import ./helpers/casts { Cast, market_at_hotel }
import ./helpers/cooperative { Cooperative }
import ./helpers/days { march, skip_to_march }
import ./helpers/samples { sold_for }
import ./helpers/users { invited }

with scenarios, test_tabs

test "a contact sees the works at their venue, and no member's screen" {
  play(() => {
    Cooperative { carline, market, .. } = Cooperative()
    tab = carline.open_tab("/")
    expect tab.texts(css("h3")) == ["Bassin Bleu", "Marché de Jacmel", "Rara la nuit"]
    expect tab.texts(in_row("Bassin Bleu", css("p, small, .badge"))) == [
      "Mirlande · Acrylic on canvas · 24 × 30 in · 30,000 HTG",
      "Last answer: In storage, Mar 1, 2027",
    ]
    expect tab.count(css("nav")) == 0 and not tab.received_text().contains("Tap-tap")
    tab.visit("/paintings/{market}")
    expect tab.is_visible("That's only for members of the cooperative.")
  })
}

test "a contact confirms what's due, just once, whatever the network does" {
  play(() => {
    Cast { ann, hal, hotel, market } = market_at_hotel()
    (drums, _) = (hang(ann, "Drums", hotel, 30), hang(ann, "Harbor", hotel, 31))
    tab = hal.open_tab("/")
    expect tab.is_visible("2 works are due to be confirmed.")
    tab.click(in_row("Drums", "Gone"))
    tab.type("Note", "Sold on Friday")
    expect tab.is_visible("1 of 3 answered")

    tab.set_network(each(:ok, :lost_request(1), :lost_reply(1)))
    tab.click("Send the answers")
    wait(45s)
    expect tab.is_visible("1 work is due to be confirmed.") and tab.is_visible("0 of 3 answered")
    expect page_of(ann, drums).history.map(it => (it.event, it.note))
      == [(:confirmed(:gone), "Sold on Friday"), (:left, "")]
    expect stay_of(ann, market).venue_word is none
  })
}

test "an answer can be taken back, and sending none is explained" {
  play(() => {
    tab = market_at_hotel().hal.open_tab("/")
    tab.click("Gone")
    tab.click("Gone")
    tab.click("Send the answers")
    expect tab.is_visible("Say where at least one work is.")
  })
}

test "a work that's taken home meanwhile doesn't hold up the other answers" {
  play(() => {
    Cast { ann, hal, hotel, market } = market_at_hotel()
    drums = hang(ann, "Drums", hotel, 1)
    tab = hal.open_tab("/")
    for title in ["Market", "Drums"] { tab.click(in_row(title, "In storage")) }
    settle_as(ann, market, :returned)
    expect becomes_true(15s, () => tab.is_visible("1 of 1 answered"))
    tab.click("Send the answers")
    expect stay_of(ann, drums).venue_word?.spot == :in_storage
  })
}

test "a contact's answers outlast a reload, as when a phone discards the tab" {
  play(() => {
    Cast { ann, hal, market, .. } = market_at_hotel()
    tab = hal.open_tab("/")
    tab.click("Gone")
    tab.type("Note", "Sold on Friday")
    tab.set_allowed(:dialogs, true)
    tab.reload()
    expect tab.is_visible("1 of 1 answered")
    tab.click("Send the answers")
    expect page_of(ann, market).history[0].note == "Sold on Friday"

    tab.reload()
    expect tab.is_visible("0 of 1 answered")
  })
}

test "taking an answer back doesn't erase its note" {
  play(() => {
    Cast { ann, hal, market, .. } = market_at_hotel()
    tab = hal.open_tab("/")
    tab.click("Gone")
    tab.type("Note", "Behind the bar")
    tab.click("Gone")
    tab.click("In storage")
    tab.click("Send the answers")
    expect page_of(ann, market).history[0].note == "Behind the bar"
  })
}

test "“Sold” needs a price, and until it has one no answer is saved" {
  play(() => {
    Cast { ann, hal, hotel, market } = market_at_hotel()
    drums = hang(ann, "Drums", hotel, 1)
    tab = hal.open_tab("/")
    tab.click(in_row("Drums", "On the wall"))
    tab.click(in_row("Market", "Sold"))
    expect tab.is_visible("2 of 2 answered")
    for typed in ["", "0", "1000000001", "12.5"] {
      tab.type("Sale price", typed)
      tab.click("Send the answers")
      expect tab.attribute("Sale price", "aria-invalid") == "true"
      expect stay_of(ann, drums).venue_word is none and stay_of(ann, market).venue_word is none
    }

    tab.type("Sale price", "15,005")
    tab.click("Send the answers")
    expect stay_of(ann, drums).venue_word?.spot == :on_wall
    expect stay_of(ann, market).venue_word?.spot == sold_for(15_005)
    expect tab.is_visible("Last answer: Sold for 15,005 HTG, Mar 1, 2027")
  })
}

test "each price stays with its work, through a reload and a change to the list" {
  play(() => {
    Cast { ann, hal, hotel, market } = market_at_hotel()
    (drums, harbor) = (hang(ann, "Drums", hotel, 1), hang(ann, "Harbor", hotel, 1))
    tab = hal.open_tab("/")
    for (title, price) in [("Drums", "70"), ("Harbor", "200"), ("Market", "9000")] {
      tab.click(in_row(title, "Sold"))
      tab.type(in_row(title, "Sale price"), price)
    }

    tab.type(in_row("Harbor", "Currency"), "US dollars")
    tab.set_allowed(:dialogs, true)
    tab.reload()
    settle_as(ann, drums, :returned)
    expect becomes_true(15s, () => tab.is_visible("2 of 2 answered"))
    tab.click("Send the answers")
    expect stay_of(ann, harbor).venue_word?.spot == sold_for(200, :dollars)
    expect stay_of(ann, market).venue_word?.spot == sold_for(9_000)
  })
}

test "an unsent answer outlasts another contact's, and becomes the venue's word when it's sent" {
  play(() => {
    Cast { ann, hal, hotel, market } = market_at_hotel()
    (ida, tab) = (invited("Ida", :contact, hotel), hal.open_tab("/"))
    tab.click("In storage")
    confirm_as(ida, market, :on_wall)
    expect becomes_true(15s, () => tab.is_visible("Last answer: On the wall, Mar 1, 2027"))
    expect tab.is_visible("1 of 1 answered")

    tab.click("Send the answers")
    stay = stay_of(ann, market)
    expect stay.venue_word?.spot == :in_storage and stay.venue_word?.author == "Hal"
    expect page_of(ann, market).history.map(it => it.author) == ["Hal", "Ida", "Ann"]
    expect stay.days_unseen == 10 and stay.flag is none and not stay.is_contradicted
  })
}

test "a contact's list is in alphabetical order, whatever the case or the accents" {
  play(() => {
    Cast { ann, hal, hotel, .. } = market_at_hotel()
    for title in ["Zèb", "Été", "drums"] { _ = hang(ann, title, hotel, 10) }
    expect hal.open_tab("/").texts(css("h3")) == ["drums", "Été", "Market", "Zèb"]
  })
}

test "a work that was given up as lost, and is left again, starts afresh" {
  play(() => {
    Cast { ann, hal, hotel, market } = market_at_hotel()
    confirm_as(hal, market, :gone)
    settle_as(ann, market, :lost)
    skip_to_march(5)
    settle_as(ann, market, :returned)
    ann.send(Server.studio.leave(market, hotel, march(5)))
    skip_to_march(8)
    stay = stay_of(ann, market)
    expect stay.days_unseen == 3 and stay.flag is none and not stay.is_contradicted
    expect stay.venue_word is none and stay.member_word is none
    expect hal.open_tab("/").is_visible("Left with you on Mar 5, 2027")
  })
}
