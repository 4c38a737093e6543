// Plain values for tests, which need no scene.
import time { Date }
import ../money { Amount, Currency, Money, Percent }
import ../painting { Outcome }
import ../sale { Terms }
import ../stay { Report, Spot }
import ./days { march }

pub fn report(spot: Spot, day: Int, author_id: Str = "someone") -> Report {
  Report { spot, day: march(day), author_id }
}

// What a member can answer. Their "sold" is refused, which visits.tests has a test of.
pub type Finding = Spot where it is not :sold(_)

pub const findings: List<Spot> = [:on_wall, :in_storage, :gone]

// The ways in which a stay can end.
pub type Ending = Outcome where it is not :accounted_for

pub fn sold_for(amount: Amount, currency: Currency = :gourdes) -> Spot {
  :sold(Money { amount, currency })
}

pub fn gourdes(price: Amount, commission: Percent) -> Terms {
  Terms { price, currency: :gourdes, commission }
}

pub fn dollars(price: Amount, commission: Percent) -> Terms {
  Terms { price, currency: :dollars, commission }
}

pub const stripes: [u8] = embed "../../test/stripes.png"

pub fn seen_elsewhere(venue: Str, day: Date) -> Text {
  "A member saw this work at {venue} on {day}. Choose that day or a later one."
}

pub const twin_refusal = "That town already has a venue with this name."
