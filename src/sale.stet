// A work's sale at a venue, and what the venue owes its painter for it.
import time { Date }
import ./money { Amount, Currency, Percent }

pub data Terms { price: Amount, currency: Currency, commission: Percent }

// What the venue keeps, rounded down.
pub fn Terms.commission_amount(self) -> Int {
  claim result * 100 <= @price * @commission < (result + 1) * 100

  @price * @commission / 100
}

pub fn Terms.share(self) -> Int {
  claim result + @commission_amount() == @price

  // A sale never leaves its painter with nothing, or the venue with more than the price to pay.
  claim 1 <= result <= @price

  @price - @commission_amount()
}

// A credit takes an amount off what's owed. While it stands, it's in the sale's currency.
pub type CreditKind = payment | write_off

pub data Credit { kind: CreditKind, amount: Amount, day: Date, is_taken_back: Bool = false }

// `recorded_at` puts the sales of one day in order. A credit keeps its place in the list for good.
pub data Sale {
  venue_id: Text,
  terms: Terms,
  day: Date,
  recorded_at: Moment,
  credits: List<Credit> = [],
} where standing(credits, :payment) + standing(credits, :write_off) <= terms.share()

fn standing(credits: [Credit], kind: CreditKind) -> Int {
  credits.sum(it => if it.kind == kind and not it.is_taken_back { Int(it.amount) } else { 0 })
}

pub fn Sale.paid(self) -> Int { standing(@credits, :payment) }
pub fn Sale.written_off(self) -> Int { standing(@credits, :write_off) }

pub fn Sale.owed(self) -> Int {
  claim @paid() + @written_off() + result == @terms.share()
  claim @paid() >= 0 and @written_off() >= 0 and result >= 0

  @terms.share() - @paid() - @written_off()
}

// Returns none if that's more than is owed.
pub fn Sale.with_credit(take self, kind: CreditKind, amount: Amount, day: Date) -> Sale? {
  claim (result is none) == (amount > @owed())
  claim if result is some(later) {
    later.owed() == @owed() - amount and later.differs_by(self, kind, amount)
  }

  if amount > @owed() { return none }
  Sale { ..self, credits: @credits + [Credit { kind, amount, day }] }
}

// Returns none unless there's such a credit, and it still stands.
pub fn Sale.without_credit(self, number: Int) -> Sale? {
  claim (result is not none) == (@credits.get(number)?.is_taken_back == false)
  claim if result is some(later) {
    undone = @credits[number]
    later.owed() == @owed() + undone.amount
      and later.differs_by(self, undone.kind, -Int(undone.amount))
      and later.credits[number] == Credit { ..undone, is_taken_back: true }
  }

  if @credits.get(number)?.is_taken_back != false { return none }
  var credits = @credits
  credits[number].is_taken_back = true
  Sale { ..self, credits }
}

// Why a sale can't be corrected to other terms.
pub type Objection = nothing_changed | credits_in_old_currency | share_below_credits

// Fails with an Objection. The credits stay as they were recorded, so those that stand have to fit
// the new terms.
pub fn Sale.corrected(self, terms: Terms) -> Sale {
  claim succeeds
    == (terms != @terms
      and terms.share() >= @paid() + @written_off()
      and (terms.currency == @terms.currency or (@paid() == 0 and @written_off() == 0)))
  claim if succeeds { result.terms == terms and result.credits == @credits }

  // The painter neither gains nor loses anything but the change in their share.
  claim if succeeds { result.owed() - @owed() == terms.share() - @terms.share() }

  credited = @paid() + @written_off()
  if terms == @terms { fail Objection.nothing_changed }
  if credited > 0 and terms.currency != @terms.currency { fail Objection.credits_in_old_currency }
  if credited > terms.share() { fail Objection.share_below_credits }
  Sale { ..self, terms }
}

// It's the same sale as `earlier`, but for that much more of that kind.
pub spec fn Sale.differs_by(self, earlier: Sale, kind: CreditKind, amount: Int) -> Bool {
  (@venue_id, @terms, @day, @recorded_at)
      == (earlier.venue_id, earlier.terms, earlier.day, earlier.recorded_at)
    and @paid() == earlier.paid() + (if kind is :payment { amount } else { 0 })
    and @written_off() == earlier.written_off() + if kind is :write_off { amount } else { 0 }
}
