import calls { Seen }
import tasks
import server/scenarios { Checkpoint, checkpoint, kill, start, wait }
import ./confirmations
import ./main { play }
import ./people { Position }
import ./stay { Spot }
import ./visits
import ./helpers/acts { add_venue, answer_by, confirm_as, hang, observe_as, settle_as, stay_of }
import ./helpers/casts { Cast, closed_on_march_6, market_at_hotel }
import ./helpers/days { days_ago, march, skip_to_march, today }
import ./helpers/samples { Finding, sold_for }
import ./helpers/users { invited, person_named, signed_in }

with scenarios

fn links_mailed_to(name: Str, since: Checkpoint) -> List<Text> {
  since.outgoing_calls("MAIL {name}@example.com").map(sent => Text(sent.body.lines()[0]))
}

test "a painter is mailed when someone else reports their work missing" {
  play(() => {
    (Cast { ann, hal, market, .. }, bo) = (market_at_hotel(), invited("Bo"))
    since = checkpoint()
    confirm_as(hal, market, :in_storage)
    for spot in [Spot.gone, Spot.on_wall] { observe_as(ann, market, spot) }
    wait(1m)
    expect links_mailed_to("ann", since).is_empty()

    if each(true, false) { confirm_as(hal, market, :gone) } else { observe_as(bo, market, :gone) }
    wait(1m)
    expect links_mailed_to("ann", since) == ["https://app.example/paintings/{market}"]
  })
}

// Waits for any mail that's on its way.
fn mails_to(name: Str, since: Checkpoint) -> Int {
  wait(1m)
  links_mailed_to(name, since).size
}

test "a painter is mailed once for a flag, and again for the next" {
  play(() => {
    (Cast { hal, market, .. }, bo, since) = (market_at_hotel(), invited("Bo"), checkpoint())
    skip_to_march(5)
    for _ in 0..3 { confirm_as(hal, market, :gone) }
    observe_as(bo, market, :gone, march(5))
    expect mails_to("ann", since) == 1

    skip_to_march(6)
    observe_as(bo, market, :on_wall, march(6))
    skip_to_march(7)
    confirm_as(hal, market, :gone)
    expect mails_to("ann", since) == 2
  })
}

test "a painter isn't mailed about a “not found” from before they closed the matter" {
  play(() => {
    (market, bo) = (closed_on_march_6().market, invited("Bo"))
    wait(1m)
    skip_to_march(8)
    since = checkpoint()
    observe_as(bo, market, :gone, march(3))
    expect mails_to("ann", since) == 0
    observe_as(bo, market, :gone, march(6))
    expect mails_to("ann", since) == 1
  })
}

// Whether each mail to them is about a sale or a missing work, in order.
fn topics_mailed_to(name: Str, since: Checkpoint) -> List<Text> {
  wait(1m)
  since.outgoing_calls("MAIL {name}@example.com")
    .flat_map(sent => ["sold", "missing"].filter(word => sent.body.contains(word)))
    .map(word => Text(word))
}

test "a painter is mailed once that a sale was reported, however often it's said under that flag" {
  play(() => {
    (Cast { ann, hal, market, .. }, since) = (market_at_hotel(), checkpoint())
    confirm_as(hal, market, sold_for(15_005))
    expect topics_mailed_to("ann", since) == ["sold"]
    expect links_mailed_to("ann", since) == ["https://app.example/paintings/{market}"]

    confirm_as(hal, market, sold_for(each(15_005, 16_000)))
    expect topics_mailed_to("ann", since) == ["sold"] and stay_of(ann, market).flag is not none
  })
}

test "a “sold” that flags a work again is mailed again" {
  play(() => {
    (Cast { ann, hal, market, .. }, bo) = (market_at_hotel(), invited("Bo"))
    since = checkpoint()
    skip_to_march(10)
    confirm_as(hal, market, sold_for(15_005))
    expect topics_mailed_to("ann", since) == ["sold"]

    skip_to_march(11)
    if each(true, false) {
      observe_as(bo, market, :on_wall, march(11))
    } else {
      settle_as(ann, market, :accounted_for)
    }

    expect stay_of(ann, market).flag is none
    skip_to_march(12)
    for _ in 0..2 {
      confirm_as(hal, market, sold_for(15_005))
      expect stay_of(ann, market).flag is not none
      expect topics_mailed_to("ann", since) == ["sold", "sold"]
    }
  })
}

test "a sale that's reported of a missing work ends the contradiction, and is mailed too" {
  play(() => {
    (Cast { ann, hal, market, .. }, bo) = (market_at_hotel(), invited("Bo"))
    since = checkpoint()
    skip_to_march(4)
    confirm_as(hal, market, :on_wall)
    skip_to_march(5)
    observe_as(bo, market, :gone, march(5))
    expect stay_of(ann, market).is_contradicted and topics_mailed_to("ann", since) == ["missing"]

    skip_to_march(6)
    confirm_as(hal, market, sold_for(8_000))
    expect not stay_of(ann, market).is_contradicted
    expect stay_of(ann, market).flag?.since == march(5)
    expect topics_mailed_to("ann", since) == ["missing", "sold"]

    confirm_as(hal, market, :on_wall)
    expect stay_of(ann, market).is_contradicted and stay_of(ann, market).flag?.since == march(5)
  })
}

type DaysLate = Int where 0 <= it <= 2
type Visitor = ann | bo
type Turn = venue_says(Spot) | visit(Visitor, Finding, DaysLate) | closing
type Turns = List<Turn> where 10 <= it.size <= 16

test "a painter is mailed just of a new “sold”, and of another's new flag" (turns: Turns) {
  set_time_limit(5m)
  play(() => {
    (Cast { ann, hal, market, .. }, bo) = (market_at_hotel(), invited("Bo"))
    var was_said_sold = false
    for turn in turns {
      (since, was_flagged) = (checkpoint(), stay_of(ann, market).flag is not none)
      match turn {
        :venue_says(spot) => confirm_as(hal, market, spot)
        :visit(:ann, spot, days) => observe_as(ann, market, spot, days_ago(days))
        :visit(:bo, spot, days) => observe_as(bo, market, spot, days_ago(days))
        :closing => if was_flagged { settle_as(ann, market, :accounted_for) }
      }

      is_news = not was_flagged and stay_of(ann, market).flag is not none
      expected: List<Text> = match turn {
        :venue_says(:sold(_)) => if was_said_sold and not is_news { [] } else { ["sold"] }
        :visit(:ann, _, _) => []
        else => if is_news { ["missing"] } else { [] }
      }

      expect topics_mailed_to("ann", since) == expected and mails_to("ann", since) == expected.size
      if turn is :venue_says(spot) { was_said_sold = spot is :sold(_) }
    }
  })
}

test "when several people report a work missing at once, its painter gets one mail" {
  play(() => {
    (Cast { hal, hotel, market, .. }, bo) = (market_at_hotel(), invited("Bo"))
    (lee, since) = (invited("Lee", :contact, hotel), checkpoint())
    gone = answer_by(hal, market, :gone)
    seen = Seen.of(bo.send(Server.visits.checklist(hotel)).flags)
    simulate(only: [], () => {
      reports = [
        hal.new_call(Server.confirmations.send([gone])),
        lee.new_call(Server.confirmations.send([gone])),
        bo.new_call(Server.visits.record(hotel, seen, [gone], today())),
      ]

      _ = tasks.map_index(3, i => reports[i].send())
      expect mails_to("ann", since) == 1
    })
  })
}

test "each painter is mailed about their own works, wherever those come in a round of answers" {
  play(() => {
    (Cast { ann, hal, hotel, market }, bo) = (market_at_hotel(), invited("Bo"))
    (drums, harbor) = (hang(bo, "Drums", hotel, 1), hang(ann, "Harbor", hotel, 1))
    since = checkpoint()
    hal.send(Server.confirmations.send([
      answer_by(hal, market, :on_wall),
      answer_by(hal, drums, :gone),
      answer_by(hal, harbor, :gone),
    ]))

    wait(1m)
    expect links_mailed_to("ann", since) == ["https://app.example/paintings/{harbor}"]
    expect links_mailed_to("bo", since) == ["https://app.example/paintings/{drums}"]
  })
}

test "reminders go out at 9 in Haiti, to contacts who have joined and whose own venue is due" {
  play(() => {
    Cast { ann, hotel, .. } = market_at_hotel(days_there: 30)
    _ = invited("Sam", :contact, add_venue(ann, "Shop"))
    position = Position { role: :contact, venue_id: hotel }
    signed_in("admin").send(Server.people.invite("Lee", "lee@example.com", position))
    wait(1m)

    since = checkpoint()
    wait(4h + 55m)  // A scene starts at 4 in Haiti.
    expect links_mailed_to("hal", since).is_empty()
    wait(10m)
    expect ["hal", "lee", "sam"].map(name => links_mailed_to(name, since).size) == [1, 0, 0]
  })
}

test "a contact is reminded each Monday until they confirm, unless they've left" {
  set_time_limit(2m)
  play(() => {
    Cast { ann, hal, hotel, .. } = market_at_hotel()
    (drums, _) = (hang(ann, "Drums", hotel, 30), invited("Lee", :contact, hotel))
    signed_in("admin").send(Server.people.set_disabled(person_named("Lee").id, true))
    since = checkpoint()
    wait(24h * 8)
    expect links_mailed_to("hal", since)
      == ["https://app.example/confirm", "https://app.example/confirm"]

    confirm_as(hal, drums, :on_wall)
    wait(24h * 7)
    expect links_mailed_to("hal", since).size == 2 and links_mailed_to("lee", since).is_empty()
  })
}

test "wherever a power cut falls, a week has one reminder, at the first chance from Monday at 9" {
  set_time_limit(2m)
  off_from = each(-25h, -1h, 1h)  // from the second Monday at 9
  off_until = off_from + each(30m, 2h, 24h, 50h)
  play(() => {
    _ = market_at_hotel(days_there: 30)
    wait(5h + 24h * 5)  // A scene starts on a Monday, at 4 in Haiti.
    (since, nine) = (checkpoint(), Clock.now() + 48h)
    due = if off_from < 0s and off_until > 0s { off_until } else { 0s }
    for time in [off_from, off_until, due - 10m, due + 10m, 24h * 6].sorted() {
      wait(nine + time - Clock.now())
      if time == off_from { kill() }
      if time == off_until { start([]) }
      if time != due {
        expect links_mailed_to("hal", since).size == if time < due { 0 } else { 1 }
      }
    }
  })
}
