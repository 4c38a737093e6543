import server/scenarios { TestClient }
import ./confirmations { Cast, market_at_hotel }
import ./main { play }
import ./studio { days_ago, hang, page_of, settle_as }
import ./visits { visit_as }
import ./works

with scenarios

// A new answer about the work's present stay, if that's one that this member or contact can see.
pub fn answer_by(someone: TestClient, painting_id: Str, spot: Spot, note: Str = "") -> Answer {
  stay_id = someone.send(Server.works.one(painting_id)).work.stay?.id catch _ {
    consigned = someone.send(Server.confirmations.consignment()).works catch _ { [] }
    consigned.first_where(it => it.id == painting_id)?.stay_id
  }

  Answer { painting_id, stay_id: stay_id else "", spot, note }
}

fn Cast.send(self, answers: List<Answer>, is_visit: Bool) {
  if is_visit {
    visit_as(@ann, @hotel, answers)
  } else {
    @hal.send(Server.confirmations.send(answers))
  }
}

test "an answer about a stay that has ended is refused, and so are those beside it" {
  play(() => {
    (cast, is_visit) = (market_at_hotel(), each(true, false))
    Cast { ann, hotel, market, .. } = cast
    drums = hang(ann, "Drums", hotel, 10)
    answers: List<Answer> = [answer_by(ann, drums, :on_wall), answer_by(ann, market, :gone)]
    settle_as(ann, market, :returned)
    ann.send(Server.studio.leave(market, hotel, days_ago(10)))
    expect cast.send(answers, is_visit) fails e and e.message == stay_has_ended().message
    expect page_of(ann, drums).history.size == 1 and page_of(ann, market).history.size == 3
  })
}
