// A work's sale at a venue, and what the venue owes its painter for it.
import time { Date }
import ./money { Amount, Currency, Percent }

pub data Terms { price: Amount, currency: Currency, commission: Percent }

// What the venue keeps, rounded down.
pub fn Terms.commission_amount(self) -> Int {
  claim result * 100 <= @price * @commission < (result + 1) * 100

  @price * @commission / 100
}

pub fn Terms.share(self) -> Int {
  claim result + @commission_amount() == @price

  // A sale never leaves its painter with nothing, or the venue with more than the price to pay.
  claim 1 <= result <= @price

  @price - @commission_amount()
}

// `recorded_at` puts the sales of one day in order.
pub data Sale { venue_id: Text, terms: Terms, day: Date, recorded_at: Moment }

pub fn Sale.owed(self) -> Int { @terms.share() }
