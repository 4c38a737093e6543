// Where a painter corrects a sale, and records the money for it.
import calls { Seen }
import messages { translate }
import ../../src/money { Money }
import ../../src/sales
import ../../src/works { Revision, ShownSale }
import ./forms { Field, FormButtons, FormDialog }
import ./terms_fields { TermsFields }
import ./words

table Say         | text: Literal? {
  owed(sum: Text) | `Still owed: {sum}`
}

Say is translated

type Task = correcting | paying | writing_off | taking_back(number: Int)

pub view MoneyButtons(sale: ShownSale, revision: Revision) {
  live decision = calls.deciding_on(revision)
  var open: Task? = none

  <div class="row">
    if sale.owed > 0 {
      <button class="primary" on.click={@open = :paying}>{translate("Record a payment")}</button>
      <button class="ghost" on.click={@open = :writing_off}>
        {translate("Write off the rest")}
      </button>
    }
    <button class="ghost" on.click={@open = :correcting}>{translate("Correct the sale")}</button>
  </div>
  if sale.credits.any(credit => not credit.is_taken_back) {
    <ul class="list credits">
      for number, credit in sale.credits key number {
        if credit.is_taken_back { continue }
        <li>
          <div>{credit_name(sale, number)}<small>{words.date(credit.day)}</small></div>
          <button class="ghost" on.click={@open = :taking_back(number)}>
            {translate("Take back")}
          </button>
        </li>
      }
    </ul>
  }
  if @open is some(chosen) {
    <MoneyDialog chosen={chosen} sale={sale} seen={@decision.seen} on.close={@open = none}/>
  }
}

view MoneyDialog(chosen: Task, sale: ShownSale, seen: Seen<Revision>, on.close) {
  <FormDialog title={heading(chosen)} on.close={on.close()}>
    <form
      on.submit={
        match chosen {
          :correcting => await Server.sales.correct(seen, form)
          :paying => await Server.sales.pay(seen, form)
          :writing_off => await Server.sales.write_off(seen, form)
          :taking_back(number) => await Server.sales.take_back(seen, number, form)
        }

        on.close()
      }
    >
      if chosen is :taking_back(number) {
        <p>{credit_name(sale, number)}</p>
      } else if chosen is :correcting {
        terms = sale.terms
        <TermsFields price={terms.price} currency={terms.currency} commission={terms.commission}/>
      } else {
        <p>{say(:owed(words.amount(sale.owed, sale.terms.currency)))}</p>
      }
      if chosen is :paying {
        // An amount that was typed in one currency mustn't be sent in another.
        <Field
          key={sale.terms.currency}
          label={translate("Amount paid")}
          name="amount"
          inputmode="numeric"
          required
        />
      }
      <Field label={translate("Note for members (optional)")} name="note"/>
      <FormButtons on.cancel={on.close()}/>
    </form>
  </FormDialog>
}

fn heading(chosen: Task) -> Text {
  match chosen {
    :correcting => translate("Correct the sale")
    :paying => translate("Record a payment")
    :writing_off => translate("Write off all that's still owed?")
    :taking_back(_) => translate("Take this back? Its amount will be owed again.")
  }
}

// This is blank if another screen has cancelled the sale, and recorded a new one. So it is for a
// credit that one has taken back, since the sale may no longer be in that credit's currency.
fn credit_name(sale: ShownSale, number: Int) -> Text {
  credit = sale.credits.get(number) else return ""
  if credit.is_taken_back { return "" }
  words.credit(credit.kind, Money { amount: credit.amount, currency: sale.terms.currency })
}
