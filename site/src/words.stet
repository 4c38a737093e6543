// The names that several screens give to the same things, in the reader's language.
import locale
import messages { translate }
import time { Date }
import ../../src/money { Currency, Money }
import ../../src/painting { Details }
import ../../src/roles { Role }
import ../../src/sale { CreditKind, Terms }
import ../../src/stay { Spot }
import ../../src/venue { VenueDetails, VenueKind }
import ../../src/works { ShownWork }

table Say                             | text: Literal? {
  days(count: Int)                    | `{count, plural, one {# day} other {# days}}`
  days_unseen(count: Int)             | `{count, plural, =0 {Seen today} one {# day unseen} other {# days unseen}}`
  sold_for(price: Text)               | `Sold for {price}`
  commission(sum: Text, percent: Int) | `{sum} ({percent}%)`
  payment(sum: Text)                  | `Payment of {sum}`
  write_off(sum: Text)                | `Write-off of {sum}`
}

Say is translated

pub fn days(count: Int) -> Text { say(:days(count)) }
pub fn days_unseen(count: Int) -> Text { say(:days_unseen(count)) }

const creole_months: List<Text> = [
  "janvye", "fevriye", "mas", "avril", "me", "jen", "jiyè", "out", "septanm", "oktòb", "novanm",
  "desanm",
]

// Browsers don't know how to write a date in Creole.
pub fn date(day: Date) -> Text {
  if locale.language() != "ht" { return locale.date(day) }
  "{day.day} {creole_months[day.month - 1]} {day.year}"
}

// Joins the parts that aren't blank.
pub fn dotted(parts: [Text]) -> Text { parts.filter(part => not part.is_blank()).join(" · ") }

pub fn amount(count: Int, currency: Currency) -> Text {
  "{locale.number(count)} {if currency is :gourdes { "HTG" } else { "USD" }}"
}

pub fn money(sum: Money) -> Text { amount(sum.amount, sum.currency) }

pub fn commission(terms: Terms, kept: Int) -> Text {
  say(:commission(amount(kept, terms.currency), terms.commission))
}

pub fn credit(kind: CreditKind, sum: Money) -> Text {
  match kind {
    :payment => say(:payment(money(sum)))
    :write_off => say(:write_off(money(sum)))
  }
}

pub fn description(painter: Str, details: Details) -> Text {
  price = details.price.map(asked => amount(asked, details.currency))
  dotted([painter, details.medium, details.dimensions, price else ""])
}

// A spot in a venue's words.
pub fn assurance(spot: Spot) -> Text {
  match spot {
    :on_wall => translate("On the wall")
    :in_storage => translate("In storage")
    :gone => translate("Gone")
    :sold(price) => say(:sold_for(money(price)))
  }
}

// A spot in a member's words. They can't know that a work is gone, but only that they didn't find
// it.
pub fn finding(spot: Spot) -> Text {
  if spot is :gone { translate("Not found") } else { assurance(spot) }
}

pub fn whereabouts(work: ShownWork) -> Text {
  match work.status {
    :at_venue => work.stay?.venue else ""
    :with_painter => translate("With its painter")
    :sold => translate("Sold")
    :lost => translate("Lost")
  }
}

pub fn venue_kind(kind: VenueKind) -> Text {
  match kind {
    :hotel => translate("Hotel")
    :restaurant => translate("Restaurant")
    :shop => translate("Shop")
    :other => translate("Other")
  }
}

pub fn kind_and_town(details: VenueDetails) -> Text {
  dotted([venue_kind(details.kind), details.town])
}

pub fn role(of: Role) -> Text {
  match of {
    :contact => translate("Venue contact")
    :member => translate("Member")
    :coordinator => translate("Coordinator")
  }
}
