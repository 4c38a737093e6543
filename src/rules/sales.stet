// The rules about a work's sale at a venue, and what's owed for it.
part of rules

pub fn about_sales(before: State, after: State, edit tx: Tx) {
  kept_debt = tx.keeps_rule(
    "only its painter changes what's owed for a work",
    all_paintings(before, after, tx, change => change.leaves_sale_to_painter()),
  )
  proved require kept_debt

  recorded_sale = tx.keeps_rule(
    "a sale only begins, changes or is cancelled as its history says",
    all_paintings(before, after, tx, change => change.agrees_on_sale()),
  )
  proved require recorded_sale

  applied_entry = tx.keeps_rule(
    "what an entry says of a sale is saved in that sale",
    all_entries(before, after, tx, change => change.agrees_on_sale()),
  )
  proved require applied_entry

  began_sale = tx.keeps_rule(
    "a sale begins with its own entry, and with no money but what the next one records",
    all_paintings(before, after, tx, change => {
      change.begins_sale_as_told(opened(added_entry(before, after, change.id, skipped: 1)))
    }),
  )
  proved require began_sale

  kept_place = tx.keeps_rule(
    "a sale keeps its venue, its day and its order among other sales",
    all_paintings(before, after, tx, change => change.keeps_sale_in_place()),
  )
  proved require kept_place

  kept_currency = tx.keeps_rule(
    "a sale keeps its currency while a payment or a write-off stands",
    all_paintings(before, after, tx, change => change.keeps_currency_of_credits()),
  )
  proved require kept_currency
}

pub fn PaintingChange.leaves_sale_to_painter(self) -> Bool {
  (earlier, later) = @sales()
  @is_by_painter or earlier == later
}

pub fn PaintingChange.agrees_on_sale(self) -> Bool {
  (earlier, later) = @sales()
  entry = @entry else return earlier == later
  match entry.event {
    :settled(:sold) => earlier is none
      and entry.venue_id == later?.venue_id
      and entry.terms == later?.terms
      and entry.day == (later?.day else entry.day)
    :settled(:returned) => later is none and (earlier?.paid() else 0) == 0
    :credited(kind, sum) => @adds_to_sale(kind, sum.amount, sum.currency)
    :taken_back(kind, sum) => @adds_to_sale(kind, -Int(sum.amount), sum.currency)
    :corrected => earlier is some(was)
      and later is some(sale)
      and was.terms != sale.terms
      and entry.terms == sale.terms
      and was.credits == sale.credits
    else => earlier == later
  }
}

// Whether all that has changed in the sale is its total of that kind, and by just that amount.
fn PaintingChange.adds_to_sale(self, kind: CreditKind, amount: Int, currency: Currency) -> Bool {
  (before, some(later)) = @sales() else return false
  is_same_sale = before is none
    or (before?.venue_id == later.venue_id
      and before?.terms == later.terms
      and before?.day == later.day)
  paid = later.paid() - (before?.paid() else 0)
  written_off = later.written_off() - (before?.written_off() else 0)
  is_same_sale
    and later.terms.currency == currency
    and (paid, written_off) == if kind is :payment { (amount, 0) } else { (0, amount) }
}

// `next` is the change's second entry, which is the payment if the sale was already paid.
pub fn PaintingChange.begins_sale_as_told(self, next: Entry?) -> Bool {
  (none, some(sale)) = @sales() else return true
  paid: Int = if next?.event is some(:credited(:payment, sum)) { sum.amount } else { 0 }
  @entry?.event == :settled(:sold) and sale.paid() == paid and sale.written_off() == 0
}

// Lists of sales are in order of `day`, and then of `recorded_at`.
pub fn PaintingChange.keeps_sale_in_place(self) -> Bool {
  (some(earlier), some(later)) = @sales() else return true
  (earlier.venue_id, earlier.day, earlier.recorded_at)
    == (later.venue_id, later.day, later.recorded_at)
}

// A credit has no currency of its own, so 4,000 gourdes would count as 4,000 dollars.
pub fn PaintingChange.keeps_currency_of_credits(self) -> Bool {
  (some(earlier), some(later)) = @sales() else return true
  earlier.terms.currency == later.terms.currency
    or (earlier.paid(), earlier.written_off()) == (0, 0)
}
