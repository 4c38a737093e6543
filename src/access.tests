import server/access_test { Customer }
import server/scenarios { Reply, TestClient, anonymous }
import server/two_worlds
import ./main { play }
import ./people { Position }
import ./sales
import ./stay { Spot }
import ./studio
import ./visits
import ./works { Revision }
import ./helpers/acts {
  add_venue, answer_by, confirm_as, correct_as, hang, observe_as, pay_as, photograph, sell,
  settle_as, take_back_as, write_off_as,
}
import ./helpers/casts { Cast, market_at_hotel }
import ./helpers/days { days_ago, today }
import ./helpers/samples { findings, gourdes, stripes }
import ./helpers/users { invited, person_named, signed_in }

// This fails if one venue's contact can see or change what's at another, or use what's only for
// members, or if a member can use what's only for coordinators. It finds each export by itself.
test "each route keeps users apart" with scenarios {
  set_time_limit(5m)
  access_test.run(play, set_up_users, [:shared("/_calls/reset/*")])
}

// These play a scene twice, changing only a secret, and fail if any route then sends an outsider
// something different.
test "only coordinators can tell what a member's email address is" with scenarios {
  set_time_limit(5m)
  two_worlds.run(play, worlds => {
    (admin, bo) = (signed_in("admin"), invited("bo"))
    _ = worlds.secretly_either(
      owner: admin,
      outsiders: [bo, anonymous()],
      () => admin.post_call(Server.people.invite("Ann", "ann@example.com", Position {})),
      () => admin.post_call(Server.people.invite("Ann", "amy@example.com", Position {})),
    )
    hotel = add_venue(bo, "Hotel")
    market = hang(bo, "Market", hotel, 1)
    for outsider in [copy bo, anonymous()] {
      _ = post_visit(outsider, hotel, market, :on_wall)
      photograph(outsider, market) catch _ {}
    }

    sell(bo, market, gourdes(1_000, 10))
    pay_as(bo, market, 1)
    write_off_as(bo, market)
    take_back_as(bo, market, 0)
    correct_as(bo, market, gourdes(2_000, 10))
    expect post_sale_calls(anonymous(), market, 6) == [401, 401, 401, 401, 401]
  })
}

test "a contact can't tell what a member found at their venue" with scenarios {
  set_time_limit(5m)
  two_worlds.run(play, worlds => {
    Cast { ann, hal, hotel, market } = market_at_hotel()
    _ = worlds.secretly_either(
      owner: ann,
      outsiders: [copy hal],
      () => post_visit(ann, hotel, market, :on_wall),
      () => post_visit(ann, hotel, market, :gone),
    )
    confirm_as(hal, market, :on_wall)
    expect post_visit(hal, hotel, market, :on_wall).status() == 403
    expect post_sale_calls(hal, market, 3) == [403, 403, 403, 403, 403]
    seen = calls.Seen.of(Revision { painting_id: market, entry_count: 3 })
    expect hal.post_call(Server.studio.settle(seen, :accounted_for)).status() == 403
    expect photograph(hal, market) fails _
  })
}

test "a contact can't tell from a new stay whether members visited the last" with scenarios {
  set_time_limit(5m)
  two_worlds.run(play, worlds => {
    Cast { ann, hal, hotel, market } = market_at_hotel()
    _ = worlds.secretly(
      owner: ann,
      outsiders: [copy hal],
      () => post_visit(ann, hotel, market, :on_wall),
    )
    settle_as(ann, market, :returned)
    ann.send(Server.studio.leave(market, hotel, days_ago(10)))
    confirm_as(hal, market, :on_wall)
    expect post_visit(hal, hotel, market, :on_wall).status() == 403
    expect post_sale_calls(hal, market, 4) == [403, 403, 403, 403, 403]
    expect photograph(hal, market) fails _
  })
}

test "a contact can't tell whether a work has been left at another venue" with scenarios {
  set_time_limit(5m)
  two_worlds.run(play, worlds => {
    Cast { ann, hal, market, .. } = market_at_hotel()
    shop = add_venue(ann, "Shop")
    settle_as(ann, market, :returned)
    leaving = Server.studio.leave(market, shop, today())
    _ = worlds.secretly(owner: ann, outsiders: [copy hal], () => ann.post_call(leaving))
    expect confirm_as(hal, market, :on_wall) fails _
    expect post_visit(hal, shop, market, :on_wall).status() == 403
    expect post_sale_calls(hal, market, 3) == [403, 403, 403, 403, 403]
    expect photograph(hal, market) fails _
  })
}

test "a contact can't tell a sale's notes, how it was settled, or what another venue owes"
    with scenarios {
  set_time_limit(5m)
  is_own_venue = each(true, false)
  two_worlds.run(play, worlds => {
    Cast { ann, hal, hotel, market } = market_at_hotel()
    drums = hang(ann, "Drums", if is_own_venue { hotel } else { add_venue(ann, "Shop") }, 1)
    sell(ann, drums, gourdes(1_000, 10))
    seen = calls.Seen.of(Revision { painting_id: drums, entry_count: 2 })
    _ = worlds.secretly_either(
      owner: ann,
      outsiders: [copy hal],
      () => ann.post_call(Server.sales.pay(seen, if is_own_venue { 900 } else { 1 }, "In cash")),
      () => ann.post_call(Server.sales.write_off(seen, "They never pay")),
    )
    sell(ann, market, gourdes(500, 10))
    expect confirm_as(hal, drums, :on_wall) fails _
    expect post_visit(hal, hotel, drums, :on_wall).status() == 403
    expect post_sale_calls(hal, drums, 3) == [403, 403, 403, 403, 403]
    expect photograph(hal, drums) fails _
  })
}

fn post_visit(client: TestClient, venue_id: Str, painting_id: Str, spot: Spot) -> Reply {
  (seen, answer) = (calls.Seen.of(List<Revision>()), answer_by(client, painting_id, spot))
  client.post_call(Server.visits.record(venue_id, seen, [answer], today()))
}

// Tries each call about a sale, and returns their statuses.
fn post_sale_calls(client: TestClient, painting_id: Str, entry_count: Int) -> List<Int> {
  seen = calls.Seen.of(Revision { painting_id, entry_count })
  [
    Server.sales.record(seen, gourdes(1_000, 10)),
    Server.sales.correct(seen, gourdes(3_000, 10)),
    Server.sales.pay(seen, 1),
    Server.sales.write_off(seen),
    Server.sales.take_back(seen, 0),
  ].map(call => Int(client.post_call(call).status()))
}

// This is called for each of two venues, on one server.
fn set_up_users(name: Str) -> Customer {
  (admin, painter, signed_out) =
    (signed_in("admin"), invited("painter-{name}"), invited("old-{name}"))
  expect signed_out.post("/_calls/sign_out", "").status() == 204
  venue_id = add_venue(painter, "Hotel {name}")
  (contact, leaver) =
    (invited(name, :contact, venue_id), invited("left-{name}", :contact, venue_id))
  market = hang(painter, "Market {name}", venue_id, 3)
  disabling = Server.people.set_disabled(person_named("left-{name}").id, true)
  photograph(painter, market, concat([stripes[..33], "Photo by {name}"]))
  for spot in findings { observe_as(painter, market, spot) }
  confirm_as(contact, market, :gone)
  settle_as(painter, market, :accounted_for)
  drums = hang(painter, "Drums {name}", venue_id, 3)
  sell(painter, drums, gourdes(1_000, 10))
  pay_as(painter, drums, 100, "Paid by {name}")
  write_off_as(painter, drums)
  take_back_as(painter, drums, 1)
  correct_as(painter, drums, gourdes(2_000, 10), "Corrected by {name}")
  Customer {
    people: [contact],
    staff: [copy admin, copy painter],  // Members may see what's at every venue.
    staff_only: [
      "/_calls/debts/*", "/_calls/people/*", "/_calls/photos/*", "/_calls/sales/*",
      "/_calls/studio/*", "/_calls/venues/*", "/_calls/visits/*", "/_calls/works/*",
    ],
    refused: [(signed_out, "/_calls/account/me"), (painter, "/_calls/people/*")],
    leavers: [(leaver, admin.new_call(disabling))],
  }
}
