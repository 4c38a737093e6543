import tasks
import server/scenarios
import ./confirmations
import ./main { play }
import ./stay { Spot }
import ./studio
import ./works { ShownReport }
import ./helpers/acts { answer_by, confirm_as, hang, observe_as, page_of, settle_as, stay_of }
import ./helpers/casts { Cast, closed_on_march_6, market_at_hotel }
import ./helpers/days { days_ago, february, march, skip_to_march, today }
import ./helpers/samples { sold_for }
import ./helpers/users { invited }

with scenarios

test "any member can find a missing work, but not with an older sighting" {
  play(() => {
    (market, bo) = (market_at_hotel().market, invited("Bo"))
    observe_as(bo, market, :gone, days_ago(3))
    expect stay_of(bo, market).days_unseen == 10
    observe_as(bo, market, :on_wall, days_ago(4))
    expect stay_of(bo, market).days_unseen == 4 and stay_of(bo, market).flag?.since == days_ago(3)
    observe_as(bo, market, :in_storage, days_ago(2))
    expect stay_of(bo, market).days_unseen == 2 and stay_of(bo, market).flag is none
  })
}

test "a sighting on the day of the report is a find that day, but not if it's recorded later" {
  play(() => {
    (Cast { ann, hal, market, .. }, days_late) = (market_at_hotel(), each(0, 1))
    confirm_as(hal, market, :gone)
    scenarios.move_clock(24h * days_late)
    observe_as(ann, market, :on_wall, march(1))
    shown = stay_of(ann, market)
    expect shown.days_unseen == days_late and (shown.flag is none) == (days_late == 0)
  })
}

test "a sighting that's recorded late doesn't hide a “not found” of the same day" {
  play(() => {
    (Cast { ann, hal, market, .. }, bo) = (market_at_hotel(days_there: 0), invited("Bo"))
    skip_to_march(4)
    confirm_as(hal, market, :on_wall)
    skip_to_march(5)
    observe_as(bo, market, :gone, march(5))
    skip_to_march(7)
    observe_as(ann, market, :on_wall, march(5))
    disputed = stay_of(ann, market)
    expect disputed.member_word == ShownReport { spot: :gone, day: march(5), author: "Bo" }
    expect disputed.flag is not none and disputed.is_contradicted and disputed.days_unseen == 2
    expect page_of(ann, market).history[0].event is :observed(:on_wall)

    observe_as(ann, market, :on_wall, march(6))
    found = stay_of(ann, market)
    expect found.flag is none and not found.is_contradicted and found.days_unseen == 1
  })
}

test "only its painter closes the matter, which resets no days" {
  play(() => {
    Cast { ann, hal, market, .. } = market_at_hotel()
    unread = Seen.of(page_of(ann, market).revision)
    confirm_as(hal, market, :gone)
    expect settle_as(invited("Bo"), market, :accounted_for) fails e and e.kind is :forbidden
    expect ann.send(Server.studio.settle(unread, :sold)) fails e and e.code == "changed_elsewhere"
    settle_as(ann, market, :accounted_for)
    expect stay_of(ann, market).days_unseen == 10 and stay_of(ann, market).flag is none
  })
}

test "a “not found” from before the closing raises no flag, but one from its day does" {
  play(() => {
    (Cast { ann, market, .. }, bo) = (closed_on_march_6(), invited("Bo"))
    skip_to_march(8)
    observe_as(bo, market, :gone, march(3))
    expect stay_of(ann, market).flag is none
    expect stay_of(ann, market).member_word
      == ShownReport { spot: :gone, day: march(3), author: "Bo" }
    expect page_of(ann, market).history
      .any(it => it.event is :observed(:gone) and it.day == march(3))

    observe_as(bo, market, :gone, march(6))
    expect stay_of(ann, market).flag?.since == march(6)
  })
}

test "a “not found” from before the closing doesn't backdate a newer flag" {
  play(() => {
    (Cast { ann, hal, market, .. }, bo) = (closed_on_march_6(), invited("Bo"))
    skip_to_march(7)
    confirm_as(hal, market, :gone)
    skip_to_march(8)
    observe_as(bo, market, :gone, march(3))
    expect stay_of(ann, market).flag?.since == march(7)
  })
}

test "a reported sale is the first open report, once a late sighting has answered an older one" {
  play(() => {
    Cast { ann, hal, market, .. } = market_at_hotel()
    observe_as(ann, market, :gone, days_ago(5))
    confirm_as(hal, market, sold_for(500))
    skip_to_march(3)
    observe_as(ann, market, :gone, march(3))
    observe_as(ann, market, :on_wall, february(27))
    expect stay_of(ann, market).flag?.since == march(1)
  })
}

test "a closing only answers reports about its own stay" {
  play(() => {
    Cast { ann, hotel, market, .. } = closed_on_march_6()
    settle_as(ann, market, :returned)
    ann.send(Server.studio.leave(market, hotel, march(2)))
    observe_as(ann, market, :gone, march(3))
    expect stay_of(ann, market).flag?.since == march(3)
  })
}

test "wall against storage goes by the day of the visit, and not the day that it's recorded" {
  play(() => {
    (Cast { ann, hal, market, .. }, bo) = (market_at_hotel(days_there: 90), invited("Bo"))
    scenarios.move_clock(24h * -19)  // to February 10
    confirm_as(hal, market, :on_wall)
    scenarios.move_clock(24h * 19)
    observe_as(ann, market, :in_storage, days_ago(14))
    expect stay_of(ann, market).is_contradicted
    observe_as(bo, market, :in_storage)
    expect not stay_of(ann, market).is_contradicted and stay_of(ann, market).days_unseen == 0
  })
}

test "a venue contradicts a member who couldn't find a work, however long ago" {
  play(() => {
    Cast { ann, hal, market, .. } = market_at_hotel(days_there: 90)
    observe_as(ann, market, :gone, days_ago(55))
    confirm_as(hal, market, :on_wall)
    shown = stay_of(ann, market)
    expect shown.is_contradicted and shown.flag is not none and shown.days_unseen == 90
  })
}

test "a visit's mistakes are explained" {
  play(() => {
    Cast { ann, hotel, market, .. } = market_at_hotel()
    expect observe_as(ann, market, :on_wall, days_ago(-1)) fails e
      and e.message == "That day hasn't come yet."
    expect observe_as(ann, market, :on_wall, days_ago(11)) fails e
      and e.message == "“Market” hadn't been left here by that day."
    expect observe_as(ann, market, sold_for(500)) fails e
      and e.message == "Only a venue can report a sale."

    twice = [Spot.gone, Spot.on_wall].map(spot => answer_by(ann, market, spot))
    expect ann.send(Server.visits.record(hotel, no_flags(), twice, today())) fails e
      and e.message == "Give just one answer for each work."
  })
}

fn no_flags() -> Seen<List<Revision>> { Seen.of(List<Revision>()) }

fn sighting(cast: Cast) -> calls.ExportCall<()> {
  answer = answer_by(cast.ann, cast.market, :on_wall)
  Server.visits.record(cast.hotel, no_flags(), [answer], today())
}

test "a contact can't pass their word off as a sighting" {
  play(() => {
    cast = market_at_hotel()
    expect cast.hal.send(sighting(cast)) fails e and e.kind is :forbidden
  })
}

test "when a sighting races a report that the work is gone, it ends up flagged" {
  play(() => {
    cast = market_at_hotel()
    simulate(only: [], () => {
      reporting = Server.confirmations.send([answer_by(cast.hal, cast.market, :gone)])
      both = [cast.ann.new_call(sighting(cast)), cast.hal.new_call(reporting)]
      _ = tasks.map_index(2, i => both[i].send())
      expect stay_of(cast.ann, cast.market).flag is not none
    })
  })
}

test "a sighting from a checklist that showed no flag can't clear one, whichever arrives first" {
  play(() => {
    (cast, is_sighting_first) = (market_at_hotel(), each(true, false))
    if is_sighting_first { cast.ann.send(sighting(cast)) }
    confirm_as(cast.hal, cast.market, :gone)
    expect cast.ann.send(sighting(cast)) fails e and e.code == "changed_elsewhere"
    expect stay_of(cast.ann, cast.market).flag is not none
  })
}

type News = venue_says(Spot) | member_says(Spot) | closing

fn Cast.tell(self, id: Str, news: News) {
  match news {
    :venue_says(spot) => confirm_as(@hal, id, spot)
    :member_says(spot) => observe_as(@ann, id, spot)
    :closing => if stay_of(@ann, id).flag is not none { settle_as(@ann, id, :accounted_for) }
  }
}

test "whatever happens while a checklist is open, it clears no report that it didn't show" {
  set_time_limit(2m)
  reports = [News.venue_says(:gone), :member_says(:gone), :venue_says(sold_for(500))]
  all_news = reports[..] + [News.venue_says(:on_wall), :member_says(:on_wall), :closing]
  (shown, first) = (each(News.venue_says(:on_wall), reports[0], reports[1]), each(all_news))
  play(() => {
    cast = market_at_hotel()
    for second in all_news {
      id = hang(cast.ann, "Drums", cast.hotel, 1)
      cast.tell(id, shown)
      seen = Seen.of(cast.ann.send(Server.visits.checklist(cast.hotel)).flags)
      for news in [first, second] { cast.tell(id, news) }
      is_flagged = stay_of(cast.ann, id).flag is not none

      answer = answer_by(cast.ann, id, :on_wall)
      saving = Server.visits.record(cast.hotel, seen, [answer], today())
      if is_flagged and (reports.has(first) or reports.has(second)) {
        expect cast.ann.send(saving) fails e and e.code == "changed_elsewhere"
        expect stay_of(cast.ann, id).flag is not none
        observe_as(cast.ann, id, :on_wall)
        expect stay_of(cast.ann, id).flag is none
      } else if not is_flagged and not reports.has(shown) {
        cast.ann.send(saving)
      }
    }
  })
}

type DaysAgo = Int where 1 <= it <= 8
type LateEntry = not_found(DaysAgo) | not_found_today | seen(DaysAgo) | closing | left_again
type LateEntries = List<LateEntry> where 6 <= it.size <= 12

test "a work is missing since its first report that nothing has answered" (entries: LateEntries) {
  set_time_limit(5m)
  play(() => {
    cast = market_at_hotel()
    Cast { ann, hotel, market, .. } = cast
    var open_reports = List<Date>(), last_seen = days_ago(10), is_closed = false
    for entry in entries {
      match entry {
        :not_found(days) => {
          observe_as(ann, market, :gone, days_ago(days))
          if not is_closed { open_reports.push(days_ago(days)) }
        }
        :not_found_today => {
          observe_as(ann, market, :gone)
          open_reports.push(today())
        }
        :seen(days) => {
          observe_as(ann, market, :on_wall, days_ago(days))
          last_seen = max(last_seen, days_ago(days))
        }
        :closing => {
          cast.tell(market, :closing)
          if not open_reports.is_empty() { is_closed = true }
          open_reports.clear()
        }
        :left_again => {
          settle_as(ann, market, :returned)
          ann.send(Server.studio.leave(market, hotel, days_ago(10)))
          is_closed = false
          open_reports.clear()
        }
      }

      open_reports.retain(day => day >= last_seen)
      expect stay_of(ann, market).flag?.since == open_reports.min()
    }
  })
}

test "a visit is saved once, even if the server crashes or its disk fails" {
  play(() => {
    cast = market_at_hotel()
    same_call = cast.ann.with_header("idempotency-key", "first-visit")
    visit = sighting(cast)
    _ = simulate(() => same_call.post_call(visit))
    same_call.send(visit)
    expect page_of(cast.ann, cast.market).history.map(it => it.event)
      == [:observed(:on_wall), :left]
  })
}
