// What a painter records of a sale at a venue, and of the money that's owed for it.
import calls { Seen }
import server/backend { Tx, User }
import ./haiti
import ./history { new_entry }
import ./money { Amount, Money }
import ./painting { Entry, Note, Painting, Work }
import ./sale { CreditKind, Objection, Sale, Terms }
import ./state { State }
import ./studio { own_work }
import ./works { Revision }

export mutation record(
  user: User,
  edit db: State,
  edit tx: Tx,
  seen: Seen<Revision>,
  terms: Terms,
  is_paid: Bool = false,
  note: Note = "",
) {
  work = own_work(db, user, seen)
  venue_id = work.painting.stay()?.venue_id else fail studio.does_not_fit()
  day = haiti.today(tx.now)
  var sale = Sale { venue_id, terms, day, recorded_at: tx.now }, payment: Entry? = none
  if is_paid {
    share = Money { amount: Amount(terms.share()), currency: terms.currency }
    sale = sale.with_credit(:payment, share.amount, day) else panic("the whole share is owed")
    payment = new_entry(tx, :credited(:payment, share), "")
  }

  entry = Entry { ..new_entry(tx, :settled(:sold), note), venue_id, terms }
  history.record(edit db, with_sale(work, sale), entry, next: payment)
}

export mutation correct(
  user: User,
  edit db: State,
  edit tx: Tx,
  seen: Seen<Revision>,
  terms: Terms,
  note: Note = "",
) {
  work = own_work(db, user, seen)
  earlier = work.painting.sale() else fail calls.invalid("This work has no sale to correct.")
  sale = earlier.corrected(terms) catch objection { fail refusal_for(objection) }
  entry = Entry { ..new_entry(tx, :corrected, note), terms }
  history.record(edit db, with_sale(work, sale), entry)
}

fn refusal_for(objection: Objection) -> calls.CallError {
  match objection {
    :nothing_changed => calls.invalid("Change the price, the currency or the commission.")
    :credits_in_old_currency =>
      calls.invalid("To change the currency, first take back what's been paid or written off.")
    :share_below_credits => calls.invalid(
      "Your share would be less than what's been paid or written off. Take some of that back first."
    )
  }
}

export mutation pay(
  user: User,
  edit db: State,
  edit tx: Tx,
  seen: Seen<Revision>,
  amount: Amount,
  note: Note = "",
) {
  credit(edit db, tx, own_work(db, user, seen), :payment, amount, note)
}

export mutation write_off(
  user: User,
  edit db: State,
  edit tx: Tx,
  seen: Seen<Revision>,
  note: Note = "",
) {
  work = own_work(db, user, seen)
  owed = Amount.of(work.painting.sale()?.owed() else 0) else fail nothing_owed()
  credit(edit db, tx, work, :write_off, owed, note)
}

// `number` is the place of a payment or a write-off among its sale's credits.
export mutation take_back(
  user: User,
  edit db: State,
  edit tx: Tx,
  seen: Seen<Revision>,
  number: Int,
  note: Note = "",
) {
  work = own_work(db, user, seen)
  earlier = work.painting.sale() else fail nothing_owed()
  sale = earlier.without_credit(number) else fail calls.invalid("That has already been taken back.")
  undone = earlier.credits[number]
  prove sale.differs_by(earlier, undone.kind, -Int(undone.amount))
  sum = Money { amount: undone.amount, currency: sale.terms.currency }
  history.record(edit db, with_sale(work, sale), new_entry(tx, :taken_back(undone.kind, sum), note))
}

fn credit(edit db: State, tx: Tx, work: Work, kind: CreditKind, amount: Amount, note: Note) {
  earlier = work.painting.sale() else fail nothing_owed()
  sale = earlier.with_credit(kind, amount, haiti.today(tx.now))
    else fail calls.invalid("That's more than is still owed.", field: "amount")
  sum = Money { amount, currency: sale.terms.currency }
  history.record(edit db, with_sale(work, sale), new_entry(tx, :credited(kind, sum), note))
}

fn nothing_owed() -> calls.CallError { calls.invalid("Nothing is owed for this work.") }

fn with_sale(work: Work, sale: Sale) -> Work {
  Work { ..work, painting: Painting { ..work.painting, whereabouts: :sold_at_venue(sale) } }
}
