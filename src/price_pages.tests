// A price that's typed keeps what stood beside it, whatever changes elsewhere meanwhile.
import test_tabs { BrowserTab, css }
import server/scenarios { wait }
import ./main { play }
import ./money { Amount, Currency }
import ./sale { Terms }
import ./helpers/acts { confirm_as, correct_as, correct_venue, edit_work, page_of, sale_of, sell }
import ./helpers/casts { Cast, market_at_hotel, sold_for_10_000 }
import ./helpers/samples { dollars, gourdes, sold_for }
import ./helpers/users { invited }

with scenarios, test_tabs

test "a contact's price stays in gourdes when the painter starts asking dollars" {
  play(() => {
    Cast { ann, hal, market, .. } = market_at_hotel()
    tab = hal.open_tab("/")
    tab.set_allowed(:dialogs, true)
    tab.click("Sold")
    tab.type("Sale price", "15000")
    edit_work(ann, market, it => (it.price, it.currency) = (120, :dollars))
    wait(5s)
    if each(false, true) { tab.reload() }
    expect tab.is_visible("Ann · 120 USD") and tab.value("Currency") == "gourdes"
    tab.click("Send the answers")
    expect tab.is_visible("Last answer: Sold for 15,000 HTG, Mar 1, 2027")
  })
}

test "a sale is saved at the commission that stood beside its price" {
  play(() => {
    (Cast { ann, hotel, market, .. }, bo) = (market_at_hotel(), invited("Bo"))
    _ = correct_venue(bo, hotel, it => it.commission = 30)
    tab = ann.open_tab("/paintings/{market}")
    tab.click("Change its status")
    tab.click("It was sold")
    tab.type("Sale price", "10000")
    _ = correct_venue(bo, hotel, it => it.commission = 50)
    wait(5s)
    tab.click("Save")
    expect sale_of(ann, market).terms.commission == 30 and sale_of(ann, market).owed == 7_000
  })
}

// Each form that takes a price, and the label of that field.
table PriceForm | label: Str {
  checklist     | "Sale price"
  sale          | "Sale price"
  correction    | "Sale price"
  details       | "Asking price"
}

// Opens it with gourdes, and a commission of 30% if it has one.
fn PriceForm.open(self, cast: Cast) -> BrowserTab {
  _ = correct_venue(cast.ann, cast.hotel, it => it.commission = 30)
  if self is :correction { sell(cast.ann, cast.market, gourdes(500, 30)) }
  tab = if self is :checklist {
    cast.hal.open_tab("/")
  } else {
    cast.ann.open_tab("/paintings/{cast.market}")
  }

  presses: List<Text> = match self {
    :checklist => ["Sold"]
    :sale => ["Change its status", "It was sold"]
    :correction => ["Correct the sale"]
    :details => ["Edit"]
  }

  for press in presses { tab.click(press) }
  tab
}

// A form that has no commission gives 30%.
fn PriceForm.saved(self, cast: Cast) -> Terms? {
  page = page_of(cast.ann, cast.market)
  match self {
    :checklist => {
      :sold(said) = try page.work.stay?.venue_word?.spot else return none
      Terms { price: said.amount, currency: said.currency, commission: 30 }
    }
    :sale | :correction => page.sale?.terms
    :details => Terms {
      price: try page.work.details.price,
      currency: page.work.details.currency,
      commission: 30,
    }
  }
}

// Each change that some form's currency or commission starts from.
type Change = asking_currency | venue_commission | reported_or_corrected_sale

fn Change.make(self, cast: Cast) {
  Cast { ann, hal, hotel, market } = cast
  match self {
    :asking_currency => edit_work(ann, market, it => it.currency = :dollars)
    :venue_commission => _ = correct_venue(ann, hotel, it => it.commission = 50)
    :reported_or_corrected_sale => if page_of(ann, market).sale is none {
      confirm_as(hal, market, sold_for(120, :dollars))
    } else {
      correct_as(ann, market, dollars(120, 50))
    }
  }
}

test "every form saves a price with what stood beside it, or what its typist chose" {
  set_time_limit(3m)
  (form, change) = (each(PriceForm.all), each(Change.all))
  (has_signal, chosen) =
    each((true, Currency.gourdes), (false, Currency.gourdes), (true, Currency.dollars))
  play(() => {
    cast = market_at_hotel()
    tab = form.open(cast)
    tab.type(form.label, "15000")
    if chosen is :dollars { tab.type("Currency", "US dollars") }
    if not has_signal { tab.set_network(:offline) }
    change.make(cast)
    wait(5s)
    tab.set_network(:ok)

    // Another's change may stop the first press, and the form may ask about it.
    tab.click(css("form footer .primary"))
    if tab.count(css(".form-error")) > 0 {
      if tab.is_visible("Keep mine") { tab.click("Keep mine") }
      tab.click(css("form footer .primary"))
    }

    expect form.saved(cast) == Terms { price: 15_000, currency: chosen, commission: 30 }
  })
}

test "a painter who's typing a price can still take the currency that another tab saved" {
  play(() => {
    cast = market_at_hotel()
    tab = PriceForm.details.open(cast)
    tab.type("Asking price", "150")
    Change.asking_currency.make(cast)
    wait(5s)
    for press in ["Save", "Use theirs", "Save"] { tab.click(press) }
    expect tab.is_visible("Ann · 150 USD")
  })
}

test "a payment that was typed in gourdes is never saved in dollars" {
  play(() => {
    Cast { ann, market, .. } = sold_for_10_000()
    tab = ann.open_tab("/paintings/{market}")
    tab.click("Record a payment")
    tab.type("Amount paid", "4000")
    correct_as(ann, market, dollars(10_000, 30))
    wait(5s)
    for _ in 0..2 { tab.click("Save") }
    expect sale_of(ann, market).paid == 0
  })
}
