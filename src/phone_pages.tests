// The page on a phone that's 320 pixels wide, in each language. These run in Chromium.
import test_tabs { BoundingBox, BrowserTab, css }
import server/scenarios { TestClient }
import ./confirmations { Cast, market_at_hotel }
import ./main { play }
import ./sales { gourdes, sell }

with scenarios, test_tabs

const languages: List<Text> = ["ht", "fr", "en"]

// A select doesn't say that it has cut its text. This is room for "Dollars américains" and an
// arrow.
const currency_width = 190.0

fn phone(someone: TestClient, path: Str, language: Str) -> BrowserTab {
  tab = someone.open_tab("{path}?lang={language}")
  tab.resize(320, 640)
  tab
}

fn is_inside(inner: BoundingBox, outer: BoundingBox) -> Bool {
  outer.x <= inner.x
    and inner.x + inner.width <= outer.x + outer.width
    and outer.y <= inner.y
    and inner.y + inner.height <= outer.y + outer.height
}

test "the page of a work with no photo doesn't scroll sideways" {
  play(() => {
    Cast { ann, market, .. } = market_at_hotel()
    tab = phone(ann, "/paintings/{market}", each(languages))
    expect not tab.overflows_horizontally(css("html, main button, main .button"))
  })
}

test "the site's name stays inside its bar" {
  play(() => {
    tab = phone(market_at_hotel().ann, "/mine", each(languages))
    expect is_inside(tab.bounding_box(css(".brand")), tab.bounding_box(css(".shell > header")))
    expect not tab.overflows_horizontally(css(".brand"))
  })
}

test "a correction's currency can be read in full" {
  play(() => {
    Cast { ann, market, .. } = market_at_hotel()
    sell(ann, market, gourdes(500, 30))
    tab = phone(ann, "/paintings/{market}", each(languages))
    tab.click(css(".columns .row button:last-child"))
    tab.type(css("[name=currency]"), "dollars")
    expect tab.bounding_box(css("select")).width >= currency_width
  })
}
