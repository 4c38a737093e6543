import test_tabs { css }
import server/scenarios { anonymous, becomes_true }
import ./main { play }
import ./helpers/acts { add_venue, photograph, settle_as }
import ./helpers/casts { Cast, market_at_hotel }
import ./helpers/samples { stripes }
import ./helpers/users { invited }

with scenarios

test "a photo is for members, and for the venue while the work is there" {
  play(() => {
    Cast { ann, hal, market, .. } = market_at_hotel()
    photograph(ann, market)
    viewers = [
      invited("Bo"),
      copy hal,
      invited("Sam", :contact, add_venue(ann, "Shop")),
      anonymous(),
    ]
    expect viewers.map(viewer => viewer.get("/photos/{market}").status()) == [200, 200, 404, 401]
    settle_as(ann, market, :returned)
    expect hal.get("/photos/{market}").status() == 404
  })
}

test "only its painter gives a work a photo, which has to be a picture" {
  play(() => {
    Cast { ann, hal, market, .. } = market_at_hotel()
    for other in [hal, invited("Bo")] {
      expect photograph(other, market) fails e and e.kind is :forbidden
    }

    expect photograph(ann, market, "<script>") fails e and e.message == "That file isn't a picture."
  })
}

test "a new photo has a new address, so an open page fetches it" with test_tabs {
  play(() => {
    Cast { ann, hal, market, .. } = market_at_hotel()
    tab = hal.open_tab("/")
    for version in 1..=2 {
      photograph(ann, market)
      expect becomes_true(15s, () => tab.count(css("img[src='/photos/{market}?v={version}']")) == 1)
    }
  })
}

test "a painter chooses a photo, and the page sends a JPEG of it" with test_tabs {
  play(() => {
    Cast { ann, market, .. } = market_at_hotel()
    tab = ann.open_tab("/paintings/{market}")
    tab.add_file("stripes.png", "image/png", stripes)
    tab.type(css("input[type=file]"), "stripes.png")
    expect becomes_true(15s, () => tab.is_visible("Change the photo"))
    expect ann.get("/photos/{market}").header("content-type") == "image/jpeg"
  })
}
