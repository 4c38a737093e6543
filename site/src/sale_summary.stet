// A work's sale at a venue, as its page gives it.
import messages { translate }
import ../../src/works { ShownSale }
import ./words

table Say             | text: Literal? {
  sold_on(date: Text) | `Sold on {date}`
}

Say is translated

pub view SaleSummary(sale: ShownSale) {
  live currency = sale.terms.currency

  <hgroup>
    <h2>{say(:sold_on(words.date(sale.day)))}</h2>
    <p><a href="/venues/{sale.venue_id}">{sale.venue}</a></p>
  </hgroup>
  <dl class="ledger">
    <dt>{translate("Sale price")}</dt>
    <dd>{words.amount(sale.terms.price, @currency)}</dd>
    <dt>{translate("Commission")}</dt>
    <dd>{words.commission(sale.terms, sale.commission_amount)}</dd>
    <dt>{translate("Painter's share")}</dt>
    <dd>{words.amount(sale.share, @currency)}</dd>
    <dt>{translate("Paid")}</dt>
    <dd>{words.amount(sale.paid, @currency)}</dd>
    <dt>{translate("Written off")}</dt>
    <dd>{words.amount(sale.written_off, @currency)}</dd>
    <dt class="total">{translate("Still owed")}</dt>
    <dd class="total">{words.amount(sale.owed, @currency)}</dd>
  </dl>
}
