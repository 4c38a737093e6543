import calls { Edit }
import server/scenarios { TestClient }
import ./account { signed_in }
import ./confirmations { Cast, confirm_as, market_at_hotel }
import ./main { play }
import ./money { Amount, Percent }
import ./painting { Details }
import ./people { invited }
import ./stay { sold_for }
import ./studio { page_of, settle_as }
import ./venues { correct_venue }
import ./works { Offer, ShownSale }

with scenarios

pub fn gourdes(price: Amount, commission: Percent) -> Terms {
  Terms { price, currency: :gourdes, commission }
}

pub fn dollars(price: Amount, commission: Percent) -> Terms {
  Terms { price, currency: :dollars, commission }
}

fn revision(member: TestClient, id: Str) -> Seen<Revision> { Seen.of(page_of(member, id).revision) }

pub fn sell(painter: TestClient, id: Str, terms: Terms, note: Str = "") {
  painter.send(Server.sales.record(revision(painter, id), terms, note: note))
}

pub fn sale_of(member: TestClient, id: Str) -> ShownSale {
  page_of(member, id).sale else panic("it has no sale")
}

pub fn set_price(painter: TestClient, id: Str, price: Amount) {
  details = page_of(painter, id).work.details
  _ = painter.send(Server.studio.describe(id, Edit.of(details, Details { ..details, price })))
}

test "the form offers the venue's price only while “sold” is its latest word" {
  play(() => {
    Cast { ann, hal, hotel, market } = market_at_hotel()
    expect page_of(ann, market).offer == Offer { price: none, currency: :gourdes, commission: 0 }
    _ = correct_venue(ann, hotel, it => it.commission = 30)
    set_price(ann, market, 9_000)
    confirm_as(hal, market, sold_for(80, :dollars))
    expect page_of(ann, market).offer == Offer { price: 80, currency: :dollars, commission: 30 }
    expect page_of(ann, market).sale is none
    confirm_as(hal, market, :on_wall)
    expect page_of(ann, market).offer == Offer { price: 9_000, currency: :gourdes, commission: 30 }
  })
}

test "the commission is rounded down, and no later change to the venue or the work alters it" {
  (terms, commission, share) = each(
    (gourdes(15_005, 30), 4_501, 10_504),
    (gourdes(1, 99), 0, 1),
    (dollars(1_000_000_000, 99), 990_000_000, 10_000_000),
  )

  play(() => {
    Cast { ann, hotel, market, .. } = market_at_hotel()
    sell(ann, market, terms)
    _ = correct_venue(invited("Bo"), hotel, it => it.commission = 40)
    set_price(ann, market, 20_000)
    sale = sale_of(ann, market)
    expect sale.terms == terms and sale.venue == "Hotel"
    expect sale.commission_amount == commission and sale.share == share and sale.owed == share
  })
}

test "a sale at a venue needs its terms and its painter, and one from home has no terms" {
  play(() => {
    Cast { ann, hal, market, .. } = market_at_hotel()
    selling = Server.sales.record(revision(ann, market), gourdes(500, 10))
    for other in [invited("Bo"), signed_in("admin"), copy hal] {
      expect other.send(selling) fails e and e.kind is :forbidden
    }

    expect ann.send(Server.studio.settle(revision(ann, market), :sold)) fails e
      and e.message.contains("needs a price")
    confirm_as(hal, market, sold_for(900))
    expect ann.send(selling) fails e and e.code == "changed_elsewhere"

    settle_as(ann, market, :returned)
    expect sell(ann, market, gourdes(500, 10)) fails e and e.message.contains("doesn't fit")
    settle_as(ann, market, :sold)
    expect page_of(ann, market).work.status is :sold and page_of(ann, market).sale is none
  })
}
