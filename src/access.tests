import server/access_test { Customer }
import server/scenarios { anonymous }
import server/two_worlds
import ./account { signed_in }
import ./confirmations { confirm_as }
import ./main { play }
import ./people { Position, invited, person_named }
import ./photos { photograph }
import ./studio { hang, settle_as }
import ./visits { observe_as }
import ./venues { add_venue }

// This fails if one venue's contact can see or change what's at another, or use what's only for
// members, or if a member can use what's only for coordinators. It finds each export by itself.
test "each route keeps users apart" with scenarios {
  set_time_limit(5m)
  access_test.run(play, set_up_users, [:shared("/_calls/reset/*")])
}

// This plays a scene twice, changing only a secret, and fails if any route then sends an outsider
// something different.
test "only coordinators can tell what a member's email address is" with scenarios {
  set_time_limit(5m)
  two_worlds.run(play, worlds => {
    (admin, bo) = (signed_in("admin"), invited("bo"))
    _ = worlds.secretly_either(
      owner: admin,
      outsiders: [bo, anonymous()],
      () => admin.post_call(Server.people.invite("Ann", "ann@example.com", Position {})),
      () => admin.post_call(Server.people.invite("Ann", "amy@example.com", Position {})),
    )
  })
}

// This is called for each of two venues, on one server.
fn set_up_users(name: Str) -> Customer {
  (admin, painter, signed_out) =
    (signed_in("admin"), invited("painter-{name}"), invited("old-{name}"))
  expect signed_out.post("/_calls/sign_out", "").status() == 204
  venue_id = add_venue(painter, "Hotel {name}")
  (contact, leaver) =
    (invited(name, :contact, venue_id), invited("left-{name}", :contact, venue_id))
  market = hang(painter, "Market {name}", venue_id, 3)
  photograph(painter, market)
  confirm_as(contact, market, :gone)
  settle_as(painter, market, :accounted_for)
  observe_as(painter, market, :on_wall)
  disabling = Server.people.set_disabled(person_named("left-{name}").id, true)
  Customer {
    people: [contact],
    staff: [copy admin, copy painter],  // Members may see what's at every venue.
    staff_only: [
      "/_calls/people/*", "/_calls/photos/*", "/_calls/studio/*", "/_calls/venues/*",
      "/_calls/visits/*", "/_calls/works/*",
    ],
    refused: [(signed_out, "/_calls/account/me"), (painter, "/_calls/people/*")],
    leavers: [(leaver, admin.new_call(disabling))],
  }
}
