import calls { Seen }
import server/scenarios { TestClient }
import ./confirmations
import ./main { play }
import ./sales
import ./studio
import ./helpers/acts {
  add_venue, correct_as, hang, page_of, pay_as, sell, settle_as, take_back_as, write_off_as,
}
import ./helpers/casts { Cast, market_at_hotel, sold_at_hotel, three_sales }
import ./helpers/days { march, skip_to_march, today }
import ./helpers/samples { dollars, gourdes }
import ./helpers/users { invited }

with scenarios

fn debtors_of(member: TestClient) -> List<(Text, Int, Int)> {
  member.send(Server.debts.debtors())
    .map(it => (Text(it.details.name), it.totals.gourdes, it.totals.dollars))
}

test "each reader gets their own unpaid sales, oldest first, with a total for each currency" {
  play(() => {
    (Cast { ann, hal, hotel, .. }, bo) = three_sales()
    at_hotel = bo.send(Server.debts.owed_by(hotel))
    expect at_hotel.sales.map(it => (it.title, it.owed))
      == [("Rara", 7_000), ("Drums", 900), ("Market", 210)]
    expect at_hotel.totals == Totals { gourdes: 7_900, dollars: 210 }
    expect hal.send(Server.confirmations.unpaid_sales()) == at_hotel

    mine = ann.send(Server.debts.owed_to_me())
    expect mine.sales.map(it => (it.venue, it.days_waiting)) == [("Hotel", 10), ("Hotel", 8)]
    expect mine.totals == Totals { gourdes: 7_000, dollars: 210 }

    sam = invited("Sam", :contact, add_venue(ann, "Shop"))
    expect sam.send(Server.confirmations.unpaid_sales()).sales.is_empty()
    expect debtors_of(bo) == [("Hotel", 7_900, 210)]
  })
}

test "the sales of one day are listed in the order that they were recorded" {
  play(() => {
    Cast { ann, hotel, market, .. } = market_at_hotel()
    for id in [hang(ann, "Rara", hotel, 1), market, hang(ann, "Drums", hotel, 1)] {
      sell(ann, id, gourdes(100, 0))
    }

    expect ann.send(Server.debts.owed_to_me()).sales.map(it => it.title)
      == ["Rara", "Market", "Drums"]

    correct_as(ann, market, gourdes(200, 0))
    expect ann.send(Server.debts.owed_to_me()).sales.map(it => (it.title, it.owed))
      == [("Rara", 100), ("Market", 200), ("Drums", 100)]
  })
}

// What each of the four lists says that the hotel owes, sale by sale.
fn Cast.listed(self) -> List<List<Int>> {
  lists = [
    @ann.send(Server.debts.owed_to_me()),
    @ann.send(Server.debts.owed_by(@hotel)),
    @hal.send(Server.confirmations.unpaid_sales()),
  ]

  lists.map(list => list.sales.map(it => it.owed)) + [debtors_of(@ann).map(it => it.1)]
}

test "a sale is on every list just while something is owed for it" {
  play(() => {
    cast = sold_at_hotel()
    Cast { ann, market, .. } = cast
    pay_as(ann, market, 4_000)
    expect cast.listed().all(owed => owed == [6_504])
    pay_as(ann, market, 6_504)
    expect cast.listed().all(owed => owed.is_empty())
    take_back_as(ann, market, 0)
    expect cast.listed().all(owed => owed == [4_000])
    write_off_as(ann, market)
    expect cast.listed().all(owed => owed.is_empty())
    correct_as(ann, market, gourdes(15_005, 25))
    expect cast.listed().all(owed => owed == [750])
    correct_as(ann, market, gourdes(15_005, 30))
    expect cast.listed().all(owed => owed.is_empty())
  })
}

test "a cancelled sale's venue owes nothing, and sees nothing of the work's next sale" {
  play(() => {
    cast = sold_at_hotel()
    Cast { ann, hal, hotel, market } = cast
    pay_as(ann, market, 4_000)
    expect settle_as(ann, market, :returned) fails e and e.kind is :invalid
    take_back_as(ann, market, 0)
    settle_as(ann, market, :returned)
    expect cast.listed().all(owed => owed.is_empty())

    ann.send(Server.studio.leave(market, add_venue(ann, "Shop"), today()))
    sell(ann, market, dollars(200, 25))
    expect debtors_of(ann) == [("Shop", 0, 150)]
    expect ann.send(Server.debts.owed_by(hotel)).sales.is_empty()
    expect hal.send(Server.confirmations.unpaid_sales()).sales.is_empty()
    expect hal.send(Server.confirmations.consignment()).works.is_empty()
  })
}

test "a paid sale that's corrected upward is listed again, in its old place and with its old day" {
  play(() => {
    (Cast { ann, hotel, market, .. }, bo) = (market_at_hotel(), invited("Bo"))
    drums = hang(bo, "Drums", hotel, 1)
    skip_to_march(2)
    seen = Seen.of(page_of(ann, market).revision)
    ann.send(Server.sales.record(seen, gourdes(5_000, 0), is_paid: true))
    skip_to_march(3)
    sell(bo, drums, gourdes(999, 10))
    skip_to_march(12)
    correct_as(ann, market, gourdes(6_000, 0))
    expect page_of(ann, market).sale?.paid == 5_000

    unpaid = bo.send(Server.debts.owed_by(hotel))
    expect unpaid.sales.map(it => (it.painter, it.day, it.days_waiting, it.owed))
      == [("Ann", march(2), 10, 1_000), ("Bo", march(3), 9, 900)]
    expect unpaid.totals == Totals { gourdes: 1_900, dollars: 0 }
  })
}

test "a sale that's corrected to dollars is owed and paid in dollars" {
  play(() => {
    Cast { ann, market, .. } = market_at_hotel()
    sell(ann, market, gourdes(300, 30))
    correct_as(ann, market, dollars(300, 30))
    expect debtors_of(ann) == [("Hotel", 0, 210)]
    pay_as(ann, market, 10)
    expect debtors_of(ann) == [("Hotel", 0, 200)]
  })
}
