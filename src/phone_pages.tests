// The page on a phone that's 320 pixels wide, in each language. These run in Chromium.
import test_tabs { BoundingBox, BrowserTab, css }
import server/scenarios { TestClient, becomes_true }
import ./main { play }
import ./painting { Details }
import ./people
import ./studio
import ./helpers/acts { add_venue, confirm_as, hang, pay_as, sell }
import ./helpers/casts { Cast, market_at_hotel }
import ./helpers/samples { gourdes, sold_for }
import ./helpers/users { invited, person_named, sign_in_by_form }

with scenarios, test_tabs

const languages: List<Text> = ["ht", "fr", "en"]

// A select doesn't say that it has cut its text. This is room for "Dollars américains" and an
// arrow.
const currency_width = 190.0

fn phone(someone: TestClient, path: Str, language: Str) -> BrowserTab {
  tab = someone.open_tab("{path}?lang={language}")
  tab.resize(320, 640)
  tab
}

fn is_inside(inner: BoundingBox, outer: BoundingBox) -> Bool {
  outer.x <= inner.x
    and inner.x + inner.width <= outer.x + outer.width
    and outer.y <= inner.y
    and inner.y + inner.height <= outer.y + outer.height
}

test "the page of a work with no photo doesn't scroll sideways" {
  play(() => {
    Cast { ann, market, .. } = market_at_hotel()
    tab = phone(ann, "/paintings/{market}", each(languages))
    expect not tab.overflows_horizontally(css("html, main button, main .button"))
  })
}

test "the site's name stays inside its bar" {
  play(() => {
    tab = phone(market_at_hotel().ann, "/mine", each(languages))
    expect is_inside(tab.bounding_box(css(".brand")), tab.bounding_box(css(".shell > header")))
    expect not tab.overflows_horizontally(css(".brand"))
  })
}

test "a correction's currency can be read in full" {
  play(() => {
    Cast { ann, market, .. } = market_at_hotel()
    sell(ann, market, gourdes(500, 30))
    tab = phone(ann, "/paintings/{market}", each(languages))
    tab.click(css(".columns .row button:last-child"))
    tab.type(css("[name=currency]"), "dollars")
    expect tab.bounding_box(css("select")).width >= currency_width
  })
}

test "someone at the foot of a long list can see that their earlier answers were saved" {
  play(() => {
    Cast { ann, hal, hotel, .. } = market_at_hotel()
    for title in ["Drums", "Harbor", "Rara", "Tap-tap"] { _ = hang(ann, title, hotel, 1) }
    tab = phone(hal, "/confirm", "ht")
    tab.click(css(".cards li:last-child .gone"))
    tab.set_network(:lost_reply(1))
    tab.click("Voye repons yo")
    tab.reload()
    tab.hover("Voye repons yo")
    window = BoundingBox { x: 0.0, y: 0.0, width: 320.0, height: 640.0 }
    expect is_inside(
      tab.bounding_box(css(".saved-earlier", text: "Repons ou te voye anvan yo anrejistre.")),
      window,
    )
  })
}

const controls = "button, .button, select, input, nav a, [role=menuitem]"

fn boxes(tab: BrowserTab, selector: Str) -> List<BoundingBox> {
  if tab.is_visible(css(selector)) { tab.bounding_boxes(css(selector)) } else { [] }
}

// Only a table may scroll sideways, and no control or currency is cut off.
fn expect_fit(tab: BrowserTab) {
  expect not tab.overflows_horizontally(
    css("html, dialog, form, .card, .brand, button, .button, nav a")
  )
  for box in boxes(tab, ":is({controls}):not(table *)") {
    expect box.x >= 0.0 and box.x + box.width <= 320.0
  }

  for bar in boxes(tab, ".shell > header") {
    expect is_inside(tab.bounding_box(css(".brand")), bar)
  }

  for bar in boxes(tab, ".shell > header nav") {
    expect boxes(tab, ".shell > header nav a").all(link => is_inside(link, bar))
  }

  expect boxes(tab, "select:has([value=dollars])").all(box => box.width >= currency_width)
}

// Each step is the selector of something to click, or a select's selector, " = " and its choice.
fn expect_fit_after(tab: BrowserTab, path: Str, steps: [Str]) {
  tab.visit(path)
  for step in steps {
    match step.cut_text(" = ") {
      (select, some(choice)) => tab.type(css(select), choice)
      _ => tab.click(css(step))
    }
  }

  expect_fit(tab)
}

test "every screen and form fits a narrow phone, with long names and the largest sums" {
  set_time_limit(5m)
  (language, is_touched) = (each(languages), each(true, false))
  play(() => {
    ann = invited("Ann", :coordinator)
    hotel = add_venue(ann, "Hôtellerie Internationale du Débarcadère", "Saint-Michel-de-l’Attalaye")
    hal = invited("Hal", :contact, hotel)
    [market, drums, rara] = ["Market", "Drums", "Anticonstitutionnellement".repeat(4)].map(
      title => hang(ann, title, hotel, 400)
    ) else panic("there are three")
    confirm_as(hal, market, sold_for(1_000_000_000, :dollars))
    confirm_as(hal, rara, :gone)
    sell(ann, drums, gourdes(1_000_000_000, 30))
    pay_as(ann, drums, 600_000_000)
    harbor = ann.send(Server.studio.add(Details { title: "Harbor" }))

    tab = test_tabs.open_blank_tab()
    if is_touched { tab.add_touch_screen() }
    tab.set_allowed(:dialogs, true)
    tab.resize(320, 640)
    for path in ["/?lang={language}", "/forgot-password", "/reset#code", "/nowhere"] {
      expect_fit_after(tab, path, [])
    }

    sign_in(tab, "ann", language)
    for path in [
      "/mine", "/next", "/venues", "/venues/{hotel}", "/paintings", "/paintings/{market}",
      "/paintings/{drums}", "/paintings/{rara}", "/paintings/{harbor}", "/people", "/account",
    ] {
      expect_fit_after(tab, path, [])
    }

    for path in ["/mine", "/venues"] { expect_fit_after(tab, path, ["main header button"]) }
    expect_fit_after(tab, "/venues/{hotel}", ["main header button"])
    expect_fit_after(tab, "/venues/{hotel}/visit", [".cards li:first-child .gone"])
    expect_fit_after(tab, "/mine", [".shell > header button"])
    expect_fit_after(tab, "/people", ["main header button", "dialog select = contact"])
    expect_fit_after(tab, "/people", ["tr:last-child button", "[role=menuitem]:first-child"])
    for n in 1..=4 {
      expect_fit_after(tab, "/paintings/{harbor}", ["main header button:nth-child({n})"])
    }

    expect_fit_after(tab, "/paintings/{market}", ["main header .primary", "[value=sold]"])
    for n in 1..=3 {
      expect_fit_after(tab, "/paintings/{drums}", [".columns .row button:nth-child({n})"])
    }

    expect_fit_after(tab, "/paintings/{drums}", [".credits button"])

    tab.visit("/account?lang=en")
    for press in ["Account menu", "Sign out"] { tab.click(press) }
    sign_in(tab, "hal", language)
    expect_fit_after(tab, "/confirm", [
      ".cards li:last-child button:last-child",
      "select = dollars",
    ])

    ann.send(Server.people.set_disabled(person_named("Hal").id, true))
    expect becomes_true(1m, () => tab.is_visible(css(".sign-in-again")))
    expect_fit(tab)
  })
}

fn sign_in(tab: BrowserTab, name: Str, language: Str) {
  tab.visit("/?lang=en")
  sign_in_by_form(tab, name, "a-password")
  tab.visit("/account?lang={language}")
}
