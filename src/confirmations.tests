import server/scenarios
import ./main { play }
import ./helpers/acts { add_venue, answer_by, confirm_as, end_stay, hang, stay_of }
import ./helpers/casts { Cast, market_at_hotel }
import ./helpers/days { today }
import ./helpers/samples { gourdes }

with scenarios

test "a confirmation resets no days, and clears no flag" {
  play(() => {
    Cast { ann, hal, market, .. } = market_at_hotel()
    confirm_as(hal, market, :gone)
    confirm_as(hal, market, :on_wall)
    shown = stay_of(ann, market)
    expect shown.venue_word == ShownReport { spot: :on_wall, day: today(), author: "Hal" }
    expect shown.days_unseen == 10 and shown.flag is not none
  })
}

test "a contact can't confirm a work that's elsewhere, and then none of their answers is saved" {
  play(() => {
    Cast { ann, hal, market, .. } = market_at_hotel()
    elsewhere = hang(ann, "Harbor", add_venue(ann, "Shop"), 1)
    answers = [copy market, elsewhere].map(id => answer_by(ann, id, :gone))
    expect hal.send(Server.confirmations.send(answers)) fails e
      and e.message.contains("no longer at this venue")
    expect stay_of(ann, market).venue_word is none
    expect hal.send(Server.confirmations.consignment()).works.map(work => work.id) == [market]
  })
}

test "a contact loses sight of a work once it has left" {
  play(() => {
    Cast { ann, hal, market, .. } = market_at_hotel()
    end_stay(ann, market, each(:returned, :sold, :lost), if_sold: gourdes(1_000, 10))
    expect hal.send(Server.confirmations.consignment()).works.is_empty()
    expect confirm_as(hal, market, :on_wall) fails e and e.kind is :not_found
  })
}

test "a member can't speak for a venue" {
  play(() => {
    Cast { ann, market, .. } = market_at_hotel()
    expect confirm_as(ann, market, :on_wall) fails e and e.kind is :forbidden
  })
}

test "the server refuses a “sold” that lacks a price or a currency, and the answers beside it" {
  play(() => {
    Cast { ann, hal, hotel, market } = market_at_hotel()
    drums = hang(ann, "Drums", hotel, 1)
    (sold, status) = each(
      (`"sold"`, 400),
      (`{"sold": {"currency": "gourdes"}}`, 400),
      (`{"sold": {"amount": 1}}`, 400),
      (`{"sold": {"amount": 0, "currency": "gourdes"}}`, 400),
      (`{"sold": {"amount": 1, "currency": "gourdes"}}`, 200),
    )

    (drums_stay, market_stay) = (stay_of(ann, drums).id, stay_of(ann, market).id)
    body = """
      \{"answers": [
        \{"id": 1, "painting_id": "{drums}", "stay_id": "{drums_stay}", "spot": "on_wall"},
        \{"id": 2, "painting_id": "{market}", "stay_id": "{market_stay}", "spot": {sold}}
      ]}
      """
    reply = hal.with_header("idempotency-key", "first").post("/_calls/confirmations/send", body)
    expect reply.status() == status
    expect (stay_of(ann, drums).venue_word is none) == (status == 400)
  })
}
