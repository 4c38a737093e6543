// The names that several screens give to the same things, in the reader's language.
import messages { translate }
import ../../src/roles { Role }
import ../../src/venue { VenueKind }

pub fn venue_kind(kind: VenueKind) -> Text {
  match kind {
    :hotel => translate("Hotel")
    :restaurant => translate("Restaurant")
    :shop => translate("Shop")
    :other => translate("Other")
  }
}

pub fn role(of: Role) -> Text {
  match of {
    :contact => translate("Venue contact")
    :member => translate("Member")
    :coordinator => translate("Coordinator")
  }
}
