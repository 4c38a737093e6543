// A painting, where it is, and the entries of its history.
import time { Date }
import server/backend_uploads { SavedFile }
import ./money { Amount, Currency, Money }
import ./sale { CreditKind, Sale, Terms }
import ./stay { Spot, Stay }

pub type Title = Text
  where not it.is_blank() and it.char_count() <= 120, "Enter a title of up to 120 characters."

// A title mustn't be given one. Title can't say so, since saved works may have them. The last two
// are Unicode's own line breaks.
pub fn has_control_character(text: Str) -> Bool {
  for c in text.chars {
    if c is '\0'..='\u{1f}' | '\u{7f}'..='\u{9f}' | '\u{2028}' | '\u{2029}' { return true }
  }

  false
}

pub type Medium = Text where it.char_count() <= 80, "Keep the medium to 80 characters."
pub type Dimensions = Text where it.char_count() <= 40, "Keep the size to 40 characters."
pub type Note = Text where it.char_count() <= 500, "Keep the note to 500 characters."

pub data Details {
  title: Title,
  medium: Medium = "",
  dimensions: Dimensions = "",
  price: Amount? = none,
  currency: Currency = :gourdes,
}

// Nothing is owed for a work that's plain `sold`. That was from home, or before sales had prices.
pub type Whereabouts = with_painter | at_venue(Stay) | sold_at_venue(Sale) | sold | lost

// `version` goes in the photo's address, so that a browser notices a new one.
pub data Photo { file: SavedFile, version: Int }

pub data Painting {
  details: Details,
  photo: Photo? = none,
  whereabouts: Whereabouts = :with_painter,
}

pub fn Painting.stay(self) -> Stay? {
  // The rules and the mutations both call this, so only this claim would notice a slip in it.
  claim match result {
    some(found) => @whereabouts == :at_venue(found)
    none => @whereabouts is :with_painter | :sold_at_venue(_) | :sold | :lost
  }

  if @whereabouts is :at_venue(current) { current } else { none }
}

pub fn Painting.sale(self) -> Sale? {
  claim match result {
    some(found) => @whereabouts == :sold_at_venue(found)
    none => @whereabouts is not :sold_at_venue(_)
  }

  if @whereabouts is :sold_at_venue(current) { current } else { none }
}

// How a painter can settle where a work is. With `accounted_for`, it stays at its venue.
pub type Outcome = returned | sold | lost | accounted_for

// Returns none if that outcome makes no sense from here, or is a sale that needs its terms.
pub fn Whereabouts.settled(self, outcome: Outcome) -> Whereabouts? {
  match (self, outcome) {
    (:at_venue(_) | :sold_at_venue(_) | :sold | :lost, :returned) => :with_painter
    (:with_painter, :sold) => :sold
    (:at_venue(_) | :with_painter, :lost) => :lost
    (:at_venue(current), :accounted_for) if current.flag is not none =>
      :at_venue(Stay { ..current, flag: none })
    else => none
  }
}

pub fn Whereabouts.needs_terms(self, outcome: Outcome) -> Bool {
  self is :at_venue(_) and outcome is :sold
}

pub type Event =
  | left
  | confirmed(Spot)  // by the venue's contact
  | observed(Spot)   // by a member
  | settled(Outcome)
  | credited(kind: CreditKind, sum: Money)
  | taken_back(kind: CreditKind, sum: Money)
  | corrected  // a sale, to the entry's terms

// Whether the work is somewhere else afterwards. Every stay begins and ends with such an event.
pub fn Event.is_move(self) -> Bool { self is :left | :settled(:returned | :sold | :lost) }

// `day` is when it happened, which may be before it was recorded.
pub data Entry {
  event: Event,
  day: Date,
  recorded_on: Date,
  author_id: Text,
  venue_id: Text?,
  note: Note = "",
  terms: Terms? = none,  // of a sale at a venue, which outlast its correcting or cancelling
}

// A painting, with the ids that it's saved under.
pub data Work { id: Text, painter_id: Text, painting: Painting }

// An unpaid sale. Its venue's contact may know all of this.
pub data Debt {
  painting_id: Text,
  painter_id: Text,
  title: Text,
  venue_id: Text,
  terms: Terms,
  day: Date,
  recorded_at: Moment,
  owed: Int,
}

// Returns none unless something is owed for the work.
pub fn Work.debt(self) -> Debt? {
  sale = try @painting.sale()
  Sale { venue_id, terms, day, recorded_at, .. } = sale
  (title, owed) = (@painting.details.title, sale.owed())
  if owed == 0 { return none }
  Debt { painting_id: @id, painter_id: @painter_id, title, venue_id, terms, day, recorded_at, owed }
}

// A work that's known to be at a venue, with its stay taken out to read or edit.
pub data PlacedWork { id: Text, painter_id: Text, painting: Painting, stay: Stay }

// Returns none unless the work is at that venue.
pub fn Work.at(self, venue_id: Str) -> PlacedWork? {
  current = try @painting.stay()
  if current.venue_id != venue_id { return none }
  PlacedWork { id: @id, painter_id: @painter_id, painting: @painting, stay: current }
}

// Whether the edits to the stay have flagged a work that wasn't flagged.
pub fn PlacedWork.is_newly_flagged(self) -> Bool {
  @painting.stay()?.flag is none and @stay.flag is not none
}

// Whether they've made "sold" the venue's latest word, when it wasn't already.
pub fn PlacedWork.is_newly_said_sold(self) -> Bool {
  @painting.stay()?.venue_word?.spot is not some(:sold(_))
    and @stay.venue_word?.spot is some(:sold(_))
}

// Puts the stay back in its painting.
pub fn PlacedWork.work(self) -> Work {
  painting = Painting { ..@painting, whereabouts: :at_venue(@stay) }
  Work { id: @id, painter_id: @painter_id, painting }
}
