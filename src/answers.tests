import tasks
import server/scenarios { kill, start }
import ./answers
import ./confirmations
import ./main { play }
import ./studio
import ./helpers/acts { answer_by, hang, page_of, settle_as, stay_of, visit_as }
import ./helpers/casts { Cast, market_at_hotel }
import ./helpers/days { days_ago }

with scenarios

fn Cast.send(self, answers: List<Answer>, is_visit: Bool) {
  if is_visit {
    visit_as(@ann, @hotel, answers)
  } else {
    @hal.send(Server.confirmations.send(answers))
  }
}

test "an answer about a stay that has ended is refused, and so are those beside it" {
  play(() => {
    (cast, is_visit) = (market_at_hotel(), each(true, false))
    Cast { ann, hotel, market, .. } = cast
    drums = hang(ann, "Drums", hotel, 10)
    answers: List<Answer> = [answer_by(ann, drums, :on_wall), answer_by(ann, market, :gone)]
    settle_as(ann, market, :returned)
    ann.send(Server.studio.leave(market, hotel, days_ago(10)))
    expect cast.send(answers, is_visit) fails e and e.message == stay_has_ended().message
    expect page_of(ann, drums).history.size == 1 and page_of(ann, market).history.size == 3
  })
}

test "an answer that has been saved is refused for good, and only its giver can ask about it" {
  play(() => {
    (cast, is_visit) = (market_at_hotel(), each(true, false))
    Cast { ann, hal, hotel, market } = cast
    drums = hang(ann, "Drums", hotel, 10)
    (first, second) = (answer_by(ann, market, :on_wall), answer_by(ann, drums, :on_wall))
    cast.send([first], is_visit)
    scenarios.move_clock(72h)
    kill()
    start([])
    expect cast.send([second, first], is_visit) fails e and e.message == saved_before().message
    expect page_of(ann, market).history.size == 2 and page_of(ann, drums).history.size == 1

    (giver, other) = if is_visit { (ann, hal) } else { (hal, ann) }
    expect giver.send(Server.answers.saved([first.id, second.id])) == [first.id]
    expect other.send(Server.answers.saved([first.id, second.id])).is_empty()
  })
}

test "an answer that two tabs send at once is saved once" {
  play(() => {
    Cast { ann, hal, market, .. } = market_at_hotel()
    sending = Server.confirmations.send([answer_by(hal, market, :on_wall)])
    simulate(only: [], () => {
      both = [hal.new_call(sending), hal.new_call(sending)]
      statuses = tasks.map_index(2, i => both[i].send().status())
      expect statuses.sorted() == [200, 400] and page_of(ann, market).history.size == 2
    })
  })
}

test "a second answer for a work is refused, and so are those beside it" {
  play(() => {
    (cast, is_visit) = (market_at_hotel(), each(false, true))
    Cast { ann, hotel, market, .. } = cast
    drums = hang(ann, "Drums", hotel, 10)
    answers: List<Answer> = [
      answer_by(ann, drums, :on_wall),
      answer_by(ann, market, :on_wall),
      answer_by(ann, market, :gone),
    ]

    expect cast.send(answers, is_visit) fails e
      and e.message == "Give just one answer for each work."
    expect page_of(ann, drums).history.size == 1 and page_of(ann, market).history.size == 1
  })
}

test "an answer's note may have 500 characters, and no more" {
  play(() => {
    (Cast { ann, hal, market, .. }, length) = (market_at_hotel(), each(500, 501))
    (stay_id, note) = (stay_of(ann, market).id, "é".repeat(length))
    body = """
      \{"answers": [\{
        "id": 1, "painting_id": "{market}", "stay_id": "{stay_id}", "spot": "gone", "note": "{note}"
      }]}
      """
    reply = hal.with_header("idempotency-key", "first").post("/_calls/confirmations/send", body)
    if length == 500 {
      expect reply.status() == 200 and page_of(ann, market).history[0].note == note
    } else {
      expect reply.status() == 400 and reply.contains("Keep the note to 500 characters.")
      expect page_of(ann, market).history.size == 1
    }
  })
}
