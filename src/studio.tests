import server/scenarios { kill, start }
import ./main { play }
import ./painting { Title }
import ./helpers/acts {
  add_venue, confirm_as, edit_work, end_stay, hang, observe_as, page_of, sell, settle_as, stay_of,
}
import ./helpers/casts { Cast, market_at_hotel }
import ./helpers/days { days_ago, today }
import ./helpers/samples { gourdes, seen_elsewhere }
import ./helpers/users { invited, signed_in }

with scenarios

test "a work is at one venue at a time, and keeps its history when it moves" {
  play(() => {
    ann = invited("Ann")
    (hotel, shop) = (add_venue(ann, "Hotel"), add_venue(ann, "Shop"))
    id = hang(ann, "Market", hotel, 12)
    expect stay_of(ann, id).days_unseen == 12

    moving = Server.studio.leave(id, shop, today())
    expect ann.send(moving) fails e and e.message.starts_with("This work isn't with you.")
    settle_as(ann, id, :returned)
    ann.send(moving)
    expect stay_of(ann, id).days_unseen == 0
    expect page_of(ann, id).history.map(it => (it.event, it.venue))
      == [(:left, "Shop"), (:settled(:returned), "Hotel"), (:left, "Hotel")]
  })
}

test "a work can't be left tomorrow, centuries ago, or nowhere" {
  play(() => {
    ann = invited("Ann")
    (hotel, id) =
      (add_venue(ann, "Hotel"), ann.send(Server.studio.add(Details { title: "Market" })))
    expect ann.send(Server.studio.leave(id, hotel, days_ago(-1))) fails e
      and e.message == "That day hasn't come yet."
    expect ann.send(Server.studio.leave(id, hotel, days_ago(99_999))) fails e
      and e.message.contains("Check the year.")
    expect ann.send(Server.studio.leave(id, "nowhere", days_ago(1))) fails e
      and e.message == "Choose a venue."
  })
}

test "a work can be left from the first day of 1990" {
  play(() => {
    ann = invited("Ann")
    (hotel, id) =
      (add_venue(ann, "Hotel"), ann.send(Server.studio.add(Details { title: "Market" })))
    expect ann.send(Server.studio.leave(id, hotel, Date { year: 1989, month: 12, day: 31 })) fails e
      and e.message.contains("Check the year.")
    ann.send(Server.studio.leave(id, hotel, Date { year: 1990, month: 1, day: 1 }))
    expect stay_of(ann, id).days_unseen == 13_573
  })
}

test "a work can't be left on a day before a member saw it at another venue" {
  play(() => {
    Cast { ann, market, .. } = market_at_hotel(days_there: 90)
    observe_as(invited("Bo"), market, each(:in_storage, :on_wall), days_ago(1))
    settle_as(ann, market, :returned)
    (shop, before) = (add_venue(ann, "Shop"), page_of(ann, market))
    expect ann.send(Server.studio.leave(market, shop, days_ago(each(2, 50)))) fails e
      and e.message == seen_elsewhere("Hotel", days_ago(1))
    expect page_of(ann, market) == before

    ann.send(Server.studio.leave(market, shop, days_ago(1)))
    expect stay_of(ann, market).days_unseen == 1
  })
}

test "the limit is the latest sighting at any other venue, in any earlier stay" {
  play(() => {
    Cast { ann, market, .. } = market_at_hotel(days_there: 90)
    (shop, cafe) = (add_venue(ann, "Shop"), add_venue(ann, "Café"))
    for days in [20, 30] { observe_as(ann, market, :on_wall, days_ago(days)) }
    settle_as(ann, market, :returned)
    ann.send(Server.studio.leave(market, shop, days_ago(15)))
    observe_as(ann, market, :on_wall, days_ago(10))
    settle_as(ann, market, :returned)

    expect ann.send(Server.studio.leave(market, cafe, days_ago(40))) fails e
      and e.message == seen_elsewhere("Shop", days_ago(10))
    expect ann.send(Server.studio.leave(market, shop, days_ago(40))) fails e
      and e.message == seen_elsewhere("Hotel", days_ago(20))
    ann.send(Server.studio.leave(market, shop, days_ago(20)))
    expect stay_of(ann, market).left_on == days_ago(20)
  })
}

test "if a work was seen at two venues on the day that it moved, the refusal names the later" {
  play(() => {
    Cast { ann, market, .. } = market_at_hotel()
    observe_as(ann, market, :on_wall, days_ago(3))
    settle_as(ann, market, :returned)
    ann.send(Server.studio.leave(market, add_venue(ann, "Shop"), days_ago(3)))
    observe_as(ann, market, :on_wall, days_ago(3))
    settle_as(ann, market, :returned)
    expect ann.send(Server.studio.leave(market, add_venue(ann, "Café"), days_ago(4))) fails e
      and e.message == seen_elsewhere("Shop", days_ago(3))
  })
}

test "putting right the day that a work was left doesn't forget that a member has seen it since" {
  play(() => {
    Cast { ann, hotel, market, .. } = market_at_hotel(days_there: 90)
    observe_as(invited("Bo"), market, :on_wall, days_ago(1))
    settle_as(ann, market, :returned)
    ann.send(Server.studio.leave(market, hotel, days_ago(50)))
    expect stay_of(ann, market).left_on == days_ago(50) and stay_of(ann, market).days_unseen == 1
  })
}

test "a venue's word, a “not found” and an earlier leaving set no limit on the day" {
  play(() => {
    Cast { ann, hal, market, .. } = market_at_hotel()
    confirm_as(hal, market, :on_wall)
    observe_as(ann, market, :gone, days_ago(1))
    settle_as(ann, market, :returned)
    ann.send(Server.studio.leave(market, add_venue(ann, "Shop"), days_ago(20)))
    expect stay_of(ann, market).days_unseen == 20
  })
}

test "not even a coordinator can act for a painter" {
  play(() => {
    (ann, other) = (invited("Ann"), signed_in("admin"))
    (hotel, details) = (add_venue(ann, "Hotel"), Details { title: "Market" })
    id = ann.send(Server.studio.add(details))
    expect other.send(Server.studio.leave(id, hotel, days_ago(1))) fails e and e.kind is :forbidden
    expect other.send(Server.studio.describe(id, Edit.of(details, Details {
      title: "Mine",
    }))) fails e and e.kind is :forbidden

    expect other.send(Server.studio.remove(id)) fails e and e.kind is :forbidden
    expect settle_as(other, id, :sold) fails e and e.message == "Only its painter can do that."
  })
}

test "a work is sold or lost as its painter says, from a venue or from home, and with their note" {
  play(() => {
    (ann, is_at_venue) = (invited("Ann"), each(true, false))
    id = ann.send(Server.studio.add(Details { title: "Market" }))
    if is_at_venue {
      ann.send(Server.studio.leave(id, add_venue(ann, "Hotel"), days_ago(1), "In the lobby"))
      expect page_of(ann, id).history[0].note == "In the lobby"
    }

    outcome = each(Outcome.sold, Outcome.lost)
    if is_at_venue {
      end_stay(ann, id, outcome, if_sold: gourdes(1_000, 10), note: "On Friday")
    } else {
      settle_as(ann, id, outcome, "On Friday")
    }

    page = page_of(ann, id)
    expect page.work.status.name == outcome.name and page.outcomes == [:returned]
    expect page.history[0].event == :settled(outcome) and page.history[0].note == "On Friday"
  })
}

test "a sale can be taken back, but a work that has a history can't be removed" {
  play(() => {
    ann = invited("Ann")
    id = hang(ann, "Market", add_venue(ann, "Hotel"), 1)
    expect settle_as(ann, id, :accounted_for) fails e and e.kind is :invalid
    sell(ann, id, gourdes(1_000, 10))
    expect page_of(ann, id).outcomes == [:returned]
    settle_as(ann, id, :returned)
    expect ann.send(Server.studio.remove(id)) fails e and e.message.contains("stays on record")
  })
}

test "a work is added once, even if it's sent again after a restart" {
  play(() => {
    ann = invited("Ann")
    same_call = ann.with_header("idempotency-key", "first")
    id = same_call.send(Server.studio.add(Details { title: "Market" }))
    kill()
    start([])
    _ = same_call.send(Server.studio.add(Details { title: "Market" }))
    expect ann.send(Server.works.mine()).map(work => work.id) == [id]
  })
}

test "a title with a line break or a NUL is refused, and any other is saved as it's typed" {
  play(() => {
    ann = invited("Ann")
    id = ann.send(Server.studio.add(Details { title: "L’Été à Jacmel, nº 2" }))
    title = Title(each("a\nb", "a\0b", "\0"))
    expect ann.send(Server.studio.add(Details { title })) fails e and e.kind is :invalid
    expect edit_work(ann, id, it => it.title = title) fails e and e.kind is :invalid
    expect ann.send(Server.works.mine()).map(it => it.details.title) == ["L’Été à Jacmel, nº 2"]
  })
}

test "a title, a medium and a size are limited in characters, and a refusal gives the limit" {
  ([title, medium, size], refusal) = each(
    ([120, 80, 40], none),
    ([121, 80, 40], some("Enter a title of up to 120 characters.")),
    ([120, 81, 40], some("Keep the medium to 80 characters.")),
    ([120, 80, 41], some("Keep the size to 40 characters.")),
  )

  play(() => {
    ann = invited("Ann")
    body = """
      \{"details": \{
        "title": "{"é".repeat(title)}",
        "medium": "{"é".repeat(medium)}",
        "dimensions": "{"é".repeat(size)}"
      }}
      """
    reply = ann.with_header("idempotency-key", "first").post("/_calls/studio/add", body)
    saved = ann.send(Server.works.mine()).map(it => it.details.title.char_count())
    if refusal is some(message) {
      expect reply.status() == 400 and reply.contains(message) and saved.is_empty()
    } else {
      expect reply.status() == 200 and saved == [120]
    }
  })
}
