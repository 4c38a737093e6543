// Choosing a venue and visiting it. cooperative.tests has the data behind the figures.
import test_tabs { css, in_row }
import server/scenarios { wait }
import ./main { play }
import ./people
import ./helpers/acts { add_venue, confirm_as, hang, observe_as, page_of, stay_of }
import ./helpers/casts { Cast, market_at_hotel }
import ./helpers/cooperative { Cooperative }
import ./helpers/days { days_ago, february, march }
import ./helpers/users { invited, person_named, sign_in_by_form, signed_in }

with scenarios, test_tabs

test "the next visit goes by contradictions and then days, which grow overnight" {
  play(() => {
    tab = Cooperative().jean.open_tab("/next")
    expect tab.texts(css(".stop h2, .figure"))
      == ["Chez Tante Yaya", "26", "Boutique Kolibri", "132", "Hôtel Flamboyant", "106"]
    expect tab.texts(css(".first .badge")) == ["2 paintings", "1 missing", "1 contradiction"]
    expect tab.texts(css(".dispute"))
      == ["La Sirène. The venue says “On the wall”, and a member says “Not found”."]

    // Each width is the painting's days out of the shop's 132.
    for (title, width) in [("La Citadelle", "90.9%"), ("Tap-tap", "9.1%"), ("La Sirène", "15.2%")] {
      expect tab.attribute(css(".bar span", text: title), "style")?.contains(width) == true
    }

    tab.hover(css(".bar span", text: "Tap-tap"))
    wait(1s)
    expect tab.is_visible("Tap-tap · 12 days")

    tab.hide()
    wait(24h)
    tab.show()
    expect tab.texts(css(".figure")) == ["28", "134", "109"]
  })
}

// The hotel says today that "Market" is in storage, and a work at the shop has 300 days unseen.
fn market_in_storage(days_since_on_wall: Int) -> Cast {
  cast = market_at_hotel(days_there: 90)
  _ = hang(cast.ann, "Harbor", add_venue(cast.ann, "Shop"), 300)
  observe_as(cast.ann, cast.market, :on_wall, days_ago(days_since_on_wall))
  confirm_as(cast.hal, cast.market, :in_storage)
  cast
}

test "a work that's in storage 8 days after it was on the wall is a contradiction on no screen" {
  play(() => {
    Cast { ann, hotel, market, .. } = market_in_storage(days_since_on_wall: 8)
    tab = ann.open_tab("/next")
    expect tab.texts(css(".stop h2, .figure")) == ["Shop", "300", "Hotel", "8"]
    expect tab.count(css(".dispute, .disputed, .warning")) == 0
    tab.visit("/mine")
    expect tab.texts(css(".stats dd")) == ["2", "0", "0", "300 days"]
    expect tab.texts(css("h3")) == ["Harbor", "Market"]
    tab.visit("/venues/{hotel}")
    expect tab.texts(css(".stats dd, .badge")) == ["1", "8", "0", "0", "8 days unseen"]
    tab.visit("/paintings/{market}")
    expect tab.count(css(".alert")) == 0
    expect tab.texts(css(".accounts dd"))
      == ["On the wall", "Ann Feb 21, 2027", "In storage", "Hal Mar 1, 2027"]
  })
}

test "after 7 days that's a contradiction, which time alone doesn't end" {
  play(() => {
    tab = market_in_storage(days_since_on_wall: 7).ann.open_tab("/next")
    expect tab.texts(css(".stop h2, .figure")) == ["Hotel", "7", "Shop", "300"]
    scenarios.move_clock(24h * 10)
    tab.reload()
    expect tab.texts(css(".stop h2, .figure")) == ["Hotel", "17", "Shop", "310"]
    expect tab.texts(css(".first .badge")) == ["1 painting", "1 contradiction"]
  })
}

test "a work that's gone before any visit is said to contradict its leaving" {
  play(() => {
    Cast { ann, hal, market, .. } = market_at_hotel()
    confirm_as(hal, market, :gone)
    tab = ann.open_tab("/next")
    expect tab.texts(css(".badge")) == ["1 painting", "1 missing", "1 contradiction"]
    expect tab.texts(css(".dispute"))
      == ["Market. The venue says that it's gone, but it was left there on Feb 19, 2027."]
    tab.visit("/paintings/{market}")
    expect tab.texts(css(".alert.warning")) == [
      "It was left there, but the venue says that it's gone. That moves the venue up for a visit.",
    ]

    observe_as(ann, market, :on_wall, days_ago(1))
    tab.reload()
    expect tab.texts(css(".alert.warning"))
      == ["These accounts contradict each other, which moves the venue up for a visit."]
  })
}

test "there's nowhere to visit until a painting is left somewhere" {
  play(() => {
    expect invited("Ann")
      .open_tab("/next")
      .is_visible("No paintings are at a venue, so there's nowhere to visit.")
  })
}

test "a visit changes the figures of just the works that were checked" {
  play(() => {
    Cooperative { jean, hotel, .. } = Cooperative()
    tab = jean.open_tab("/venues/{hotel}")
    expect tab.texts(css(".stats dd")) == ["3", "106", "0", "0"]
    tab.click("Record a visit")
    tab.type("Day of your visit", "2027-02-27")
    tab.click(in_row("Marché de Jacmel", "In storage"))
    tab.click(in_row("Bassin Bleu", "Not found"))
    tab.click("Save the visit")

    expect tab.texts(css(".stats dd")) == ["3", "67", "1", "2"]
    expect tab.texts(css("h3, .badge")) == [
      "Bassin Bleu", "25 days unseen", "Missing", "Contradiction", "Marché de Jacmel",
      "2 days unseen", "Contradiction", "Rara la nuit", "40 days unseen",
    ]
  })
}

test "a work that was reported missing twice is shown with each report in its place" {
  play(() => {
    Cast { ann, hal, hotel, market } = market_at_hotel()
    confirm_as(hal, market, :in_storage)
    for days in [2, 5] { observe_as(ann, market, :gone, days_ago(days)) }
    tab = ann.open_tab("/venues/{hotel}/visit")
    expect tab.is_visible("Venue says: In storage")
    expect tab.has_text(css("form"), "Last reported missing on Feb 27, 2027.")

    tab.visit("/paintings/{market}")
    expect tab.is_visible("Missing since Feb 24, 2027.")
    expect tab.texts(css(".timeline time"))
      == ["Mar 1, 2027", "Feb 27, 2027", "Feb 24, 2027", "Feb 19, 2027"]

    // Once the venue agrees, the work is still missing, but there's no contradiction.
    confirm_as(hal, market, :gone)
    tab.visit("/next")
    expect tab.texts(css(".badge")) == ["1 painting", "1 missing"]
  })
}

test "a work isn't said to be missing since before a member saw it" {
  play(() => {
    Cast { ann, hal, market, .. } = market_at_hotel(days_there: 90)
    observe_as(ann, market, :gone, days_ago(40))
    confirm_as(hal, market, :gone)
    observe_as(ann, market, :in_storage, days_ago(3))
    tab = ann.open_tab("/paintings/{market}")
    expect tab.is_visible("A member last saw it on Feb 26, 2027.")
    expect tab.texts(css(".alert strong")) == ["Missing since Mar 1, 2027."]
  })
}

test "a member has to see a new flag before their visit can clear it" {
  play(() => {
    Cast { ann, hal, hotel, market } = market_at_hotel()
    tab = ann.open_tab("/venues/{hotel}/visit")
    tab.click("On the wall")
    confirm_as(hal, market, :gone)
    wait(5s)
    tab.click("Save the visit")
    expect tab.has_text(css("form"), "changed since") and stay_of(ann, market).flag is not none
    tab.click("Save the visit")
    expect tab.texts(css(".badge")) == ["Seen today", "Contradiction"]
  })
}

test "a member is also stopped by a second report on the day of the first" {
  play(() => {
    (Cast { ann, hal, hotel, market }, bo) = (market_at_hotel(), invited("Bo"))
    confirm_as(hal, market, :gone)
    tab = ann.open_tab("/venues/{hotel}/visit")
    tab.click("In storage")
    tab.hide()
    observe_as(bo, market, :in_storage)
    confirm_as(hal, market, :gone)
    tab.show()
    tab.click("Save the visit")
    expect stay_of(ann, market).flag is not none and tab.has_text(css("form"), "changed since")
  })
}

test "each new report stops a visit just once, whether or not the page had heard of it" {
  play(() => {
    (Cast { ann, hal, hotel, market }, has_signal) = (market_at_hotel(), each(true, false))
    tab = ann.open_tab("/venues/{hotel}/visit")
    tab.click("On the wall")
    for _ in 0..2 {
      if not has_signal { tab.set_network(:offline) }
      confirm_as(hal, market, :gone)
      wait(5s)
      tab.set_network(:ok)
      tab.click("Save the visit")
      expect tab.has_text(css("form"), "changed since") and stay_of(ann, market).flag is not none
      expect tab.has_text(css("form"), "Last reported missing")
    }

    tab.click("Save the visit")
    expect stay_of(ann, market).flag is none
  })
}

test "a stray tap on a link doesn't lose a visit's answers" {
  play(() => {
    Cast { ann, hotel, .. } = market_at_hotel()
    tab = ann.open_tab("/venues/{hotel}/visit")
    tab.click("On the wall")
    tab.click("My paintings")  // The page asks first, and a test's tab says no.
    expect tab.is_visible("1 of 1 answered")
    tab.click("Save the visit")
    expect tab.address() == "/venues/{hotel}"
  })
}

test "a checklist that's left open overnight keeps the day of the visit" {
  play(() => {
    Cast { ann, hotel, market, .. } = market_at_hotel()
    wait(19h + 55m)  // It's now five to midnight in Haiti.
    tab = ann.open_tab("/venues/{hotel}/visit")
    tab.click("On the wall")
    tab.hide()
    wait(10m)
    tab.show()
    tab.click("Save the visit")
    expect stay_of(ann, market).days_unseen == 1
  })
}

test "a checklist that was opened the night before doesn't backdate the visit" {
  play(() => {
    Cast { ann, hal, hotel, market } = market_at_hotel()
    confirm_as(hal, market, :gone)
    wait(19h + 55m)
    tab = ann.open_tab("/venues/{hotel}/visit")
    tab.hide()
    wait(10m)
    tab.show()
    tab.click("In storage")
    tab.click("Save the visit")
    expect stay_of(ann, market).flag is none and stay_of(ann, market).days_unseen == 0
  })
}

type Move = first_answer | second_answer | stray_tap | typed_day

test "wherever midnight falls, a visit has the day that was typed, or that of its first answer" {
  set_time_limit(2m)
  moves: List<Move> = each(
    [:first_answer, :second_answer],
    [:stray_tap, :first_answer],
    [:typed_day, :first_answer],
    [:first_answer, :typed_day],
  )

  (before_midnight, has_signal) = (each(0..=2), each(true, false))
  play(() => {
    Cast { ann, hotel, market, .. } = market_at_hotel()
    _ = hang(ann, "Drums", hotel, 10)
    wait(19h + 59m)
    tab = test_tabs.open_blank_tab()
    tab.set_time_zone("Asia/Tokyo")
    tab.visit("/venues/{hotel}/visit")
    sign_in_by_form(tab, "ann", "a-password")
    if not has_signal { tab.set_network(:offline) }
    for move in moves[..before_midnight] { make(tab, move) }
    wait(2m)
    for move in moves[before_midnight..] { make(tab, move) }
    tab.set_network(:ok)

    is_begun = moves[..before_midnight].has(:first_answer)
    day = if moves.has(:typed_day) { february(25) } else if is_begun { march(1) } else { march(2) }
    expect tab.value("Day of your visit") == "{day}"
    tab.click("Save the visit")
    expect stay_of(ann, market).member_word?.day == day
  })
}

fn make(tab: test_tabs.BrowserTab, move: Move) {
  match move {
    :first_answer => tab.click(in_row("Market", "On the wall"))
    :second_answer => tab.click(in_row("Drums", "Not found"))
    :stray_tap => for _ in 0..2 { tab.click(in_row("Drums", "In storage")) }
    :typed_day => tab.type("Day of your visit", "{february(25)}")
  }
}

test "a visit that's reloaded at any point is saved, or stopped, just as if it weren't" {
  set_time_limit(2m)
  (reload_after, is_day_typed) = (each(0..7), each(true, false))
  play(() => {
    Cast { ann, hal, hotel, market } = market_at_hotel()
    drums = hang(ann, "Drums", hotel, 10)
    wait(19h + 59m)
    tab = ann.open_tab("/venues/{hotel}/visit")
    tab.set_allowed(:dialogs, true)
    for step in 0..7 {
      match step {
        0 => if is_day_typed { make(tab, :typed_day) }
        1 => tab.click(in_row("Drums", "Not found"))
        2 => tab.type("Note", "A mirror hangs there")
        3 => for _ in 0..2 { tab.click(in_row("Drums", "Not found")) }
        4 => tab.click(in_row("Market", "On the wall"))
        5 => confirm_as(hal, market, :gone)
        else => wait(2m)
      }

      if step == reload_after { tab.reload() }
    }

    tab.click("Save the visit")
    expect tab.has_text(css("form"), "changed since") and stay_of(ann, market).member_word is none
    tab.click("Save the visit")
    day = if is_day_typed { february(25) } else { march(1) }
    expect [market, drums]
        .map(id => page_of(ann, id).history.filter(it => it.event is :observed(_)))
        .flat_map(entries => entries.map(it => (it.event, it.day, it.note)))
      == [(:observed(:on_wall), day, ""), (:observed(:gone), day, "A mirror hangs there")]

    tab.click("Record a visit")
    expect tab.is_visible("0 of 2 answered") and tab.value("Day of your visit") == "2027-03-02"
  })
}

test "a member who chooses to leave a checklist starts afresh the next time" {
  play(() => {
    Cast { ann, hotel, .. } = market_at_hotel()
    tab = ann.open_tab("/venues/{hotel}/visit")
    tab.click("On the wall")
    tab.set_allowed(:dialogs, true)
    tab.click("My paintings")
    tab.visit("/venues/{hotel}/visit")
    expect tab.is_visible("0 of 1 answered")
  })
}

test "a venue's page names its contact, until they're disabled" {
  play(() => {
    Cooperative { jean, hotel, .. } = Cooperative()
    tab = jean.open_tab("/venues/{hotel}")
    expect tab.texts(css(".facts li"))
      == ["12, rue du Commerce", "+509 5550 0112", "Carline", "Commission: 0%"]
    signed_in("admin").send(Server.people.set_disabled(person_named("Carline").id, true))
    tab.reload()
    expect tab.is_visible("No contact yet. A coordinator can invite one.")
  })
}

test "two members who correct a venue at once don't undo each other" {
  play(() => {
    Cast { ann, hotel, .. } = market_at_hotel()
    (first, second) = (ann.open_tab("/venues/{hotel}"), invited("Bo").open_tab("/venues/{hotel}"))
    first.click("Edit")
    second.click("Edit")
    first.type("Phone", "5550 0199")
    second.type("Address or directions", "By the market")
    first.click("Save")
    second.click("Save")
    second.click("Save")
    expect second.texts(css(".facts li")) == ["By the market", "5550 0199", "Hal", "Commission: 0%"]
  })
}

test "the directory has each venue's figures" {
  play(() => {
    tab = Cooperative().jean.open_tab("/venues")
    expect tab.texts(css("tbody td")).chunks(6).map(row => row.join(" | ")) == [
      "Boutique Kolibri | Shop | Cap-Haïtien | 2 | 132 | 2",
      "Chez Tante Yaya | Restaurant | Pétion-Ville | 2 | 26 | 0",
      "Hôtel Flamboyant | Hotel | Jacmel | 3 | 106 | 0",
    ]
  })
}
