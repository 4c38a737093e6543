// A place where members leave works for sale. A form shows the message that follows each `where`.
import unicode
import ./money { Percent }

pub type VenueKind = hotel | restaurant | shop | other

pub type PlaceName = Text
  where not it.is_blank() and it.char_count() <= 80, "Enter a name of up to 80 characters."

pub type Directions = Text where it.char_count() <= 300, "Keep the directions to 300 characters."
pub type Phone = Text where it.char_count() <= 30, "Keep the number to 30 characters."

pub data VenueDetails {
  name: PlaceName,
  kind: VenueKind = :hotel,
  town: PlaceName,
  directions: Directions = "",
  phone: Phone = "",
  commission: Percent = 0,  // only what a sale's form offers, since each sale keeps its own
}

// Two venues that have the same key are twins, which are taken to be one place listed twice.
pub fn VenueDetails.twin_key(self) -> (Text, Text) { (bare_name(@town), bare_name(@name)) }

// Leaves out case, accents, spaces, hyphens and apostrophes.
fn bare_name(name: Str) -> Text {
  var bare = ""
  for c in unicode.nfd(unicode.name_key(name)).chars {
    is_accent = c is '\u{300}'..='\u{36f}'
    is_hyphen = unicode.category(c) is :dash_punctuation or c is '\u{ad}'
    is_apostrophe = c is '\'' | '’' | '‘' | 'ʼ'
    if not (is_accent or c.is_space() or is_hyphen or is_apostrophe) { bare.push_char(c) }
  }

  bare
}

test bare_name {
  "Hôtel  de l’Étoile-d'Or" => "hoteldeletoiledor"
  "Kafe Bò Lanmè – Nº 2"    => "kafebolanmenº2"
  "Sacré-Cœur & Co."        => "sacrecœur&co."
}

// The saved row. Only its details go to the page, or come from it.
pub data Venue { details: VenueDetails }
