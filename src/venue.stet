// A place where members leave works for sale. A form shows the message that follows each `where`.

pub type VenueKind = hotel | restaurant | shop | other

pub type PlaceName = Text
  where not it.is_blank() and it.char_count() <= 80, "Enter a name of up to 80 characters."

pub type Directions = Text where it.char_count() <= 300, "Keep the directions to 300 characters."
pub type Phone = Text where it.char_count() <= 30, "Keep the number to 30 characters."

pub data VenueDetails {
  name: PlaceName,
  kind: VenueKind = :hotel,
  town: PlaceName,
  directions: Directions = "",
  phone: Phone = "",
}

// The saved row. Only its details go to the page, or come from it.
pub data Venue { details: VenueDetails }
