// What venues owe their painters.
import time { Date }
import server/backend { Now, User }
import ./access
import ./account
import ./haiti
import ./painting { Debt }
import ./sale { Terms }
import ./state { State }
import ./venue { VenueDetails }

// Gourdes and dollars are never added together.
pub data Totals { gourdes: Int, dollars: Int }

fn Totals.new(debts: [Debt]) -> Totals {
  claim result.gourdes == debts.sum(it => if it.terms.currency is :gourdes { it.owed } else { 0 })
  claim result.dollars == debts.sum(it => if it.terms.currency is :dollars { it.owed } else { 0 })

  Totals {
    gourdes: debts.filter(it => it.terms.currency is :gourdes).sum(it => it.owed),
    dollars: debts.filter(it => it.terms.currency is :dollars).sum(it => it.owed),
  }
}

pub data UnpaidSale {
  key painting_id: Text,
  title: Text,
  painter: Text,
  venue: Text,
  day: Date,
  days_waiting: Int,
  terms: Terms,
  commission_amount: Int,
  owed: Int,
}

pub data Unpaid { sales: List<UnpaidSale>, totals: Totals }

pub fn Unpaid.new(db: State, debts: [Debt], today: Date) -> Unpaid {
  claim result.sales.size == debts.size
  claim every debt in debts {
    any sale in result.sales { sale.shows(debt) }
  }

  claim every sale in result.sales {
    any debt in debts { sale.shows(debt) }
  }

  claim every i in 1..result.sales.size { result.sales[i - 1].day <= result.sales[i].day }
  claim every i, debt in oldest_first(debts) { result.sales[i].shows(debt) }
  claim result.totals == Totals(debts)

  Unpaid { sales: oldest_first(debts).map(it => show(db, it, today)), totals: Totals(debts) }
}

spec fn UnpaidSale.shows(self, debt: Debt) -> Bool {
  @painting_id == debt.painting_id
    and @terms == debt.terms
    and @day == debt.day
    and @owed == debt.owed
}

pub fn oldest_first(debts: [Debt]) -> List<Debt> {
  // A correction changes neither of these, so it can't move a sale past another.
  claim every j in 0..result.size {
    every i in 0..j {
      (result[i].day, result[i].recorded_at) <= (result[j].day, result[j].recorded_at)
    }
  }

  debts.sorted_by(it => (it.day, it.recorded_at))
}

pub fn show(db: State, debt: Debt, today: Date) -> UnpaidSale {
  venue = db.venues.get(debt.venue_id) else panic("a venue is never removed")
  UnpaidSale {
    painting_id: debt.painting_id,
    title: debt.title,
    painter: account.name_of(db, debt.painter_id),
    venue: venue.details.name,
    day: debt.day,
    // The server's clock may have been set back since the sale.
    days_waiting: max(0, today.day_number() - debt.day.day_number()),
    terms: debt.terms,
    commission_amount: debt.terms.commission_amount(),
    owed: debt.owed,
  }
}

export query owed_to_me(user: User, db: State, now: Now) -> Unpaid {
  mine = access.own_works(db, access.member(user))
  Unpaid(db, mine.filter_map(work => work.debt()), haiti.today(now))
}

export query owed_by(user: User, db: State, now: Now, venue_id: Text) -> Unpaid {
  Unpaid(db, access.debts_of(db, access.member(user), venue_id), haiti.today(now))
}

pub data Debtor { key id: Text, details: VenueDetails, totals: Totals }

// The venues that owe anything, in the order that they were added.
export query debtors(user: User, db: State) -> List<Debtor> {
  member = access.member(user)
  access.venues(db, member)
    .map(((id, venue)) => Debtor {
      id,
      details: venue.details,
      totals: Totals(access.debts_of(db, member, id)),
    })
    .filter(it => it.totals.gourdes > 0 or it.totals.dollars > 0)
}
