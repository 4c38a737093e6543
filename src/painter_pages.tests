// What painters see and do. cooperative.tests has the data that the figures were worked out from.
import test_tabs { css, in_row }
import server/scenarios { becomes_true, wait }
import ./main { play }
import ./helpers/acts { add_venue, confirm_as, observe_as, settle_as }
import ./helpers/casts { Cast, market_at_hotel }
import ./helpers/cooperative { Cooperative }
import ./helpers/days { days_ago }
import ./helpers/users { invited }

with scenarios, test_tabs

test "a painter sees their own works, with the most worrying first" {
  play(() => {
    tab = Cooperative().mirlande.open_tab("/")
    expect tab.texts(css(".stats dd")) == ["4", "1", "1", "41 days"]
    expect tab.texts(css("h3"))
      == ["La Sirène", "Marché de Jacmel", "Bassin Bleu", "Tap-tap", "Arbre de vie", "Les pêcheurs"]
    expect tab.texts(css("h3 + p")) == [
      "Chez Tante Yaya", "Hôtel Flamboyant", "Hôtel Flamboyant", "Boutique Kolibri",
      "With its painter", "Sold",
    ]
    expect tab.texts(in_row("La Sirène", css(".badge")))
      == ["20 days unseen", "Missing", "Contradiction"]
    expect tab.texts(in_row("La Sirène", css(".by-member dd")))
      == ["Not found", "Jean-Robert Feb 23, 2027"]
    expect tab.texts(in_row("La Sirène", css(".by-venue dd")))
      == ["On the wall", "Wilner Mar 1, 2027"]
    expect tab.texts(in_row("Bassin Bleu", css("dd")))
      == ["None yet", "In storage", "Carline Mar 1, 2027"]
  })
}

test "an open page shows a work going missing" {
  play(() => {
    Cooperative { mirlande, carline, market, .. } = Cooperative()
    tab = mirlande.open_tab("/mine")
    confirm_as(carline, market, :gone)
    confirm_as(carline, market, :on_wall)
    expect becomes_true(15s, () => tab.texts(css(".stats dd")) == ["4", "2", "1", "41 days"])
  })
}

test "a new member is told where to start" {
  play(() => {
    tab = invited("Ann").open_tab("/")
    expect tab.is_visible("Add your first painting, and then say where you've left it.")
  })
}

test "a painter adds a work, leaves it at a venue, and edits it" {
  play(() => {
    ann = invited("Ann")
    _ = add_venue(ann, "Hotel")
    tab = ann.open_tab("/")
    tab.click("Add a painting")
    tab.type("Title", "Market")
    tab.type("Asking price", "0")
    tab.click("Save")
    expect tab.is_visible("Enter a whole amount, from 1 to a billion.")
    tab.type("Asking price", "1200")
    tab.click("Save")
    expect tab.is_visible("Ann · 1,200 HTG")

    tab.click("Leave it at a venue")
    tab.type("Venue", "Hotel, Jacmel")
    tab.type("Day you left it", "2027-03-02")
    tab.click("Save")
    expect tab.is_visible("That day hasn't come yet.")
    tab.type("Day you left it", "2027-02-19")
    tab.click("Save")
    expect tab.is_visible("10 days unseen")

    tab.click("Edit")
    tab.type("Currency", "US dollars")
    tab.click("Save")
    expect tab.is_visible("Ann · 1,200 USD") and tab.is_visible("10 days unseen")
  })
}

test "a painter who gives too early a day is told where the work was seen, and corrects it" {
  play(() => {
    Cast { ann, market, .. } = market_at_hotel(days_there: 90)
    observe_as(ann, market, :in_storage, days_ago(1))
    settle_as(ann, market, :returned)
    _ = add_venue(ann, "Shop")
    tab = ann.open_tab("/paintings/{market}")
    tab.click("Leave it at a venue")
    tab.type("Venue", "Shop, Jacmel")
    tab.type("Day you left it", "2027-02-27")
    tab.click("Save")
    expect tab.is_visible(
      "A member saw this work at Hotel on Feb 28, 2027. Choose that day or a later one."
    )
    expect tab.attribute("Day you left it", "aria-invalid") == "true"
    tab.type("Day you left it", "2027-02-28")
    tab.click("Save")
    expect tab.is_visible("Left there on Feb 28, 2027") and tab.is_visible("1 day unseen")
  })
}

test "a painter deletes a work that never went out" {
  play(() => {
    tab = Cooperative().mirlande.open_tab("/mine")
    tab.click("Arbre de vie")
    tab.click("Delete")
    tab.click("Delete it")
    expect tab.address() == "/mine" and tab.count(css("h3")) == 5
  })
}

test "another member reads a work's history, and gets none of its painter's buttons" {
  play(() => {
    Cooperative { jean, sirene, .. } = Cooperative()
    tab = jean.open_tab("/paintings/{sirene}")
    expect tab.is_visible("Left there on Jan 10, 2027")
      and tab.is_visible("Missing since Feb 23, 2027.")
    expect tab.is_visible("A member last saw it on Feb 9, 2027.")
    expect tab.texts(css(".timeline time"))
      == ["Mar 1, 2027", "Feb 23, 2027", "Feb 9, 2027", "Jan 10, 2027"]
    expect tab.texts(css(".timeline .by-venue > *"))
      == ["Said to be on the wall", "Wilner · Chez Tante Yaya"]
    expect tab.texts(css(".timeline .by-member strong"))
      == ["Looked for, and not found", "Seen on the wall", "Left for sale"]
    expect tab.is_visible("There's a mirror where it used to hang.")
    expect not tab.is_visible("Close the matter") and not tab.is_visible("Edit")
  })
}

test "a painter who is closing a matter is stopped once by a new report" {
  play(() => {
    Cast { ann, hal, market, .. } = market_at_hotel()
    confirm_as(hal, market, :gone)
    tab = ann.open_tab("/paintings/{market}")
    tab.click("Close the matter")
    tab.click("I've given it up as lost")
    confirm_as(hal, market, :in_storage)
    wait(5s)
    tab.click("Save")
    expect tab.has_text(css("dialog"), "changed since")

    tab.click("It's accounted for, and stays at the venue")
    tab.click("Save")
    expect tab.count(css(".alert")) == 0 and tab.is_visible("10 days unseen")
  })
}

test "the table has everyone's works, and can be searched" {
  play(() => {
    tab = Cooperative().jean.open_tab("/paintings")
    expect tab.count(css("tbody tr")) == 9
    expect tab.texts(css("tbody td"))[..7].join(" | ")
      == "La Sirène | Mirlande | Chez Tante Yaya | Not found | On the wall | 20 | Missing"
    tab.type(css("input[type=search]"), "kolibri")
    wait(1s)
    expect tab.texts(css("tbody a")) == ["La Citadelle", "Tap-tap"]
  })
}
