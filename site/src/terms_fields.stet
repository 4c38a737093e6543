// The fields for a sale's terms, in the forms that record one and correct one.
import messages { translate }
import ../../src/money { Amount, Currency, Percent }
import ./forms { CurrencyField, Field }

data Values { price: Amount?, currency: Currency, commission: Percent }

// The fields follow these values only until one of them is typed in.
pub view TermsFields(price: Amount?, currency: Currency, commission: Percent) {
  var begun_from: Values? = none
  live shown = @begun_from else Values { price, currency, commission }

  <div class="field-pair" on.input={@begun_from = @shown}>
    <Field
      label={translate("Sale price")}
      name="price"
      inputmode="numeric"
      value={@shown.price}
      required
    />
    <CurrencyField name="currency" value={@shown.currency}/>
    <Field
      label={translate("Commission (%)")}
      name="commission"
      inputmode="numeric"
      value={@shown.commission}
      required
    />
  </div>
}
