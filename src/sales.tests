import tasks
import server/scenarios { TestClient }
import ./main { play }
import ./venues
import ./works { Offer }
import ./helpers/acts {
  confirm_as, correct_as, correct_venue, edit_work, page_of, pay_as, revision, sale_of, sell,
  settle_as, take_back_as, write_off_as,
}
import ./helpers/casts { Cast, market_at_hotel, sold_at_hotel, sold_for_10_000 }
import ./helpers/days { march, skip_to_march, today }
import ./helpers/samples { dollars, gourdes, sold_for }
import ./helpers/users { invited, signed_in }

with scenarios

test "the form offers the venue's price only while “sold” is its latest word" {
  play(() => {
    Cast { ann, hal, hotel, market } = market_at_hotel()
    expect page_of(ann, market).offer == Offer { price: none, currency: :gourdes, commission: 0 }
    _ = correct_venue(ann, hotel, it => it.commission = 30)
    edit_work(ann, market, it => it.price = 9_000)
    confirm_as(hal, market, sold_for(80, :dollars))
    expect page_of(ann, market).offer == Offer { price: 80, currency: :dollars, commission: 30 }
    expect page_of(ann, market).sale is none
    confirm_as(hal, market, :on_wall)
    expect page_of(ann, market).offer == Offer { price: 9_000, currency: :gourdes, commission: 30 }
  })
}

test "the commission is rounded down, and no later change to the venue or the work alters it" {
  (terms, commission, share) = each(
    (gourdes(15_005, 30), 4_501, 10_504),
    (gourdes(1, 99), 0, 1),
    (dollars(1_000_000_000, 99), 990_000_000, 10_000_000),
  )

  play(() => {
    Cast { ann, hotel, market, .. } = market_at_hotel()
    sell(ann, market, terms)
    _ = correct_venue(invited("Bo"), hotel, it => it.commission = 40)
    edit_work(ann, market, it => it.price = 20_000)
    sale = sale_of(ann, market)
    expect sale.terms == terms and sale.venue == "Hotel"
    expect sale.commission_amount == commission and sale.share == share and sale.owed == share
  })
}

test "a sale at a venue needs its terms and its painter, and one from home has no terms" {
  play(() => {
    Cast { ann, hal, market, .. } = market_at_hotel()
    selling = Server.sales.record(revision(ann, market), gourdes(500, 10))
    for other in [invited("Bo"), signed_in("admin"), copy hal] {
      expect other.send(selling) fails e and e.kind is :forbidden
    }

    expect ann.send(Server.studio.settle(revision(ann, market), :sold)) fails e
      and e.message.contains("needs a price")
    confirm_as(hal, market, sold_for(900))
    expect ann.send(selling) fails e and e.code == "changed_elsewhere"

    settle_as(ann, market, :returned)
    expect sell(ann, market, gourdes(500, 10)) fails e and e.message.contains("doesn't fit")
    settle_as(ann, market, :sold)
    expect page_of(ann, market).work.status is :sold and page_of(ann, market).sale is none
  })
}

// What's paid, written off and owed.
fn balance(member: TestClient, id: Str) -> (Int, Int, Int) {
  sale = sale_of(member, id)
  (sale.paid, sale.written_off, sale.owed)
}

fn in_gourdes(amount: Amount) -> Money { Money { amount, currency: :gourdes } }

test "a sale is paid in parts, one is taken back and written off, and the history has each step" {
  play(() => {
    Cast { ann, market, .. } = sold_at_hotel()
    unpaid = revision(ann, market)
    skip_to_march(3)
    pay_as(ann, market, 4_000, "In cash")
    expect balance(ann, market) == (4_000, 0, 6_504)
    expect pay_as(ann, market, 6_505) fails e and e.message == "That's more than is still owed."
    for stale in [
      Server.sales.pay(unpaid, 4_000),
      Server.sales.write_off(unpaid),
      Server.sales.take_back(unpaid, 0),
    ] {
      expect ann.send(stale) fails e and e.code == "changed_elsewhere"
    }

    pay_as(ann, market, 6_504)
    expect write_off_as(ann, market) fails e and e.message == "Nothing is owed for this work."
    take_back_as(ann, market, 0)
    expect balance(ann, market) == (6_504, 0, 4_000)
    expect take_back_as(ann, market, 0) fails e and e.message == "That has already been taken back."
    write_off_as(ann, market)
    expect balance(ann, market) == (6_504, 4_000, 0)
    expect page_of(ann, market).history[..5].map(it => (it.event, it.day, it.note)) == [
      (:credited(:write_off, in_gourdes(4_000)), march(3), ""),
      (:taken_back(:payment, in_gourdes(4_000)), march(3), ""),
      (:credited(:payment, in_gourdes(6_504)), march(3), ""),
      (:credited(:payment, in_gourdes(4_000)), march(3), "In cash"),
      (:settled(:sold), march(1), ""),
    ]
  })
}

test "nobody but its painter records a sale's money" {
  play(() => {
    Cast { ann, hal, market, .. } = sold_at_hotel()
    pay_as(ann, market, 4_000)
    seen = revision(ann, market)
    for other in [invited("Bo"), signed_in("admin"), copy hal] {
      for call in [
        Server.sales.pay(seen, 1),
        Server.sales.write_off(seen),
        Server.sales.take_back(seen, 0),
      ] {
        expect other.send(call) fails e and e.kind is :forbidden
      }
    }

    expect balance(ann, market) == (4_000, 0, 6_504)
  })
}

test "of several changes that are sent from the same screen at once, just one is saved" {
  play(() => {
    Cast { ann, market, .. } = sold_at_hotel()
    seen = revision(ann, market)
    simulate(only: [], () => {
      racing = [
        ann.new_call(Server.sales.pay(seen, 4_000)),
        ann.new_call(Server.sales.pay(seen, 4_000)),
        ann.new_call(Server.studio.settle(seen, :returned)),
      ]

      _ = tasks.map_index(3, i => racing[i].send())
      page = page_of(ann, market)
      expect page.history.size == 3 and (page.sale is none or page.sale?.owed == 6_504)
    })
  })
}

test "of a payment and two corrections that are sent at once, just one is saved" {
  play(() => {
    Cast { ann, market, .. } = sold_for_10_000()
    seen = revision(ann, market)
    simulate(only: [], () => {
      racing = [
        ann.new_call(Server.sales.pay(seen, 4_000)),
        ann.new_call(Server.sales.correct(seen, gourdes(1_000, 30))),
        ann.new_call(Server.sales.correct(seen, dollars(10_000, 30))),
      ]

      _ = tasks.map_index(3, i => racing[i].send())
      sale = sale_of(ann, market)
      expect page_of(ann, market).history.size == 3
      expect (sale.terms.currency, sale.owed) is (:gourdes, 3_000 | 700) | (:dollars, 7_000)
    })
  })
}

test "a paid sale is saved whole and once, even if the server crashes or its disk fails" {
  play(() => {
    Cast { ann, market, .. } = market_at_hotel()
    selling = Server.sales.record(revision(ann, market), gourdes(5_000, 30), is_paid: true)
    same_call = ann.with_header("idempotency-key", "first-sale")
    _ = simulate(() => same_call.post_call(selling))
    same_call.send(selling)
    expect page_of(ann, market).history.size == 3 and balance(ann, market) == (3_500, 0, 0)
  })
}

test "a correction works the share out again, and leaves the payments and the venue as they were" {
  play(() => {
    Cast { ann, hotel, market, .. } = sold_for_10_000()
    pay_as(ann, market, 4_000)
    expect balance(ann, market) == (4_000, 0, 3_000)
    correct_as(ann, market, gourdes(10_000, 25))
    expect sale_of(ann, market).share == 7_500 and balance(ann, market) == (4_000, 0, 3_500)
    correct_as(ann, market, gourdes(8_000, 25))
    expect sale_of(ann, market).share == 6_000 and balance(ann, market) == (4_000, 0, 2_000)
    take_back_as(ann, market, 0)
    expect balance(ann, market) == (0, 0, 6_000)
    expect ann.send(Server.venues.one(hotel)).details.commission == 30
    expect page_of(ann, market).history.filter_map(it => it.terms)
      == [gourdes(8_000, 25), gourdes(10_000, 25), gourdes(10_000, 30)]
  })
}

test "a correction can't bring the share below what's paid and written off" {
  play(() => {
    Cast { ann, market, .. } = sold_for_10_000()
    pay_as(ann, market, 4_000)
    write_off_as(ann, market)
    for terms in [gourdes(6_999, 0), gourdes(10_000, 31)] {
      expect correct_as(ann, market, terms) fails e
        and e.message.starts_with("Your share would be less")
    }

    correct_as(ann, market, gourdes(7_000, 0))
    expect balance(ann, market) == (4_000, 3_000, 0)
    correct_as(ann, market, gourdes(7_001, 0))
    expect balance(ann, market) == (4_000, 3_000, 1)
    take_back_as(ann, market, 1)
    expect correct_as(ann, market, gourdes(3_999, 0)) fails e and e.kind is :invalid
    correct_as(ann, market, gourdes(4_000, 0))
    expect balance(ann, market) == (4_000, 0, 0)
  })
}

test "the currency can't be corrected until what's paid or written off has been taken back" {
  play(() => {
    Cast { ann, market, .. } = sold_for_10_000()
    if each(true, false) { pay_as(ann, market, 1) } else { write_off_as(ann, market) }
    expect correct_as(ann, market, dollars(10_000, 30)) fails e
      and e.message.starts_with("To change the currency")
    take_back_as(ann, market, 0)
    earlier = page_of(ann, market).history
    correct_as(ann, market, dollars(100, 30))
    expect balance(ann, market) == (0, 0, 70) and page_of(ann, market).history[1..] == earlier
  })
}

test "a correction needs its painter, a screen that's up to date, and a change" {
  play(() => {
    Cast { ann, hal, market, .. } = sold_for_10_000()
    (seen, earlier) = (revision(ann, market), page_of(ann, market))
    correcting = Server.sales.correct(seen, gourdes(11_000, 30))
    for other in [invited("Bo"), signed_in("admin"), copy hal] {
      expect other.send(correcting) fails e and e.kind is :forbidden
    }

    expect correct_as(ann, market, gourdes(10_000, 30), "Only a note") fails e
      and e.message == "Change the price, the currency or the commission."
    expect page_of(ann, market) == earlier

    correct_as(ann, market, gourdes(12_000, 30))
    for stale in [correcting, Server.sales.pay(seen, 1_000)] {
      expect ann.send(stale) fails e and e.code == "changed_elsewhere"
    }

    expect balance(ann, market) == (0, 0, 8_400) and page_of(ann, market).history.size == 3
  })
}

test "a cancelled sale, one from home and a work that's still out have nothing to correct" {
  play(() => {
    Cast { ann, hotel, market, .. } = sold_for_10_000()
    settle_as(ann, market, :returned)
    if each(true, false) {
      settle_as(ann, market, :sold)
    } else if each(true, false) {
      ann.send(Server.studio.leave(market, hotel, today()))
    }

    expect correct_as(ann, market, gourdes(11_000, 30)) fails e
      and e.message == "This work has no sale to correct."
  })
}

type Few = Int where 1 <= it <= 6
type Place = Int where -1 <= it <= 3
type Price = Int where 1 <= it <= 20

type Move =
  | pay(Few)
  | write_off
  | take_back(Place)
  | sell_again(price: Few, is_paid: Bool)
  | correct(price: Price, is_halved: Bool, is_in_gourdes: Bool)

type Moves = List<Move> where 8 <= it.size <= 16

// The model keeps running totals, and a slip for each thing that may still be taken back.
test "a sale's money agrees with a model, through corrections, cancellings and new sales" (
  moves: Moves,
) {
  set_time_limit(5m)
  play(() => {
    Cast { ann, hotel, market, .. } = market_at_hotel()
    sell(ann, market, dollars(19, 50))
    var paid = 0, written_off = 0, owed = 10, slips = List<(Int, Int)?>()
    var terms = dollars(19, 50)
    for move in moves {
      match move {
        :pay(amount) if amount > owed => expect pay_as(ann, market, amount) fails _
        :pay(amount) => {
          pay_as(ann, market, amount)
          slips.push((amount, 0))
          (paid, owed) = (paid + amount, owed - amount)
        }
        :write_off if owed == 0 => expect write_off_as(ann, market) fails _
        :write_off => {
          write_off_as(ann, market)
          slips.push((0, owed))
          (written_off, owed) = (written_off + owed, 0)
        }
        :take_back(number) => if slips.get(number) is some(some((payment, write_off))) {
          take_back_as(ann, market, number)
          (paid, written_off) = (paid - payment, written_off - write_off)
          owed += payment + write_off
          slips[number] = none
        } else {
          expect take_back_as(ann, market, number) fails e and e.kind is :invalid
        }
        :sell_again(_, _) if paid > 0 =>
          expect settle_as(ann, market, :returned) fails e and e.message.contains("stands")
        :sell_again(price, is_paid) => {
          settle_as(ann, market, :returned)
          expect take_back_as(ann, market, 0) fails e and e.kind is :invalid
          expect pay_as(ann, market, 1) fails e and e.kind is :invalid
          ann.send(Server.studio.leave(market, hotel, today()))
          ann.send(Server.sales.record(revision(ann, market), dollars(price, 0), is_paid: is_paid))
          (paid, written_off, owed) = if is_paid { (Int(price), 0, 0) } else { (0, 0, Int(price)) }
          terms = dollars(price, 0)
          slips.clear()
          if is_paid { slips.push((price, 0)) }
        }
        :correct(price, is_halved, is_in_gourdes) => {
          (commission, share) = if is_halved { (50, (price + 1) / 2) } else { (0, Int(price)) }
          wanted = if is_in_gourdes {
            gourdes(price, commission)
          } else {
            dollars(price, commission)
          }

          mixes_money = wanted.currency != terms.currency and slips.any(slip => slip is not none)
          if wanted == terms or mixes_money or share < paid + written_off {
            expect correct_as(ann, market, wanted) fails e and e.kind is :invalid
          } else {
            correct_as(ann, market, wanted)
            (terms, owed) = (wanted, share - paid - written_off)
          }
        }
      }

      expect balance(ann, market) == (paid, written_off, owed)
      expect sale_of(ann, market).terms == terms
    }
  })
}
