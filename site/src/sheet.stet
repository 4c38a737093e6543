// What a checklist remembers of the answers that haven't been saved. checklist.stet draws it.
import json { Json }
import ../../src/answers { Answer }
import ../../src/money { Amount, Currency, Money }
import ../../src/painting { Note }
import ../../src/stay { Spot }

pub type Choice = on_wall | in_storage | gone | sold

// "Sold" isn't a spot until it has its price.
pub table Choice.spot(self) -> Spot? {
  :on_wall    => :on_wall
  :in_storage => :in_storage
  :gone       => :gone
  :sold       => none
}

// The amount is kept as it's typed. The currency is the work's when "Sold" is first pressed, and
// from then on only the person changes it.
pub data Price { amount: Text = "", currency: Currency }

// With no spot, there's no answer yet, or it has been taken back. Each change makes it another
// answer, with a new `id`, so that it's never taken for one that was saved before.
pub data Mark {
  id: Int = 0,
  spot: Choice? = none,
  answered_at: Moment? = none,
  note: Note = "",
  price: Price? = none,
}

// Pressing the chosen spot again takes the answer back. `currency` is the work's.
pub fn Mark.pressed(self, spot: Choice, currency: Currency, now: Moment) -> Mark {
  if @spot == spot { return Mark { ..self, spot: none, answered_at: none } }
  var price = @price
  if spot is :sold and price is none { price = Price { currency } }
  Mark { ..self, spot, answered_at: @answered_at else now, price }
}

// A work on the list, in the stay that it's listed for.
pub data Listed { painting_id: Text, stay_id: Text }

fn Listed.mark_key(self) -> Text { "{@painting_id} {@stay_id}" }

// All that a checklist keeps through a reload.
pub data Sheet {
  // By `mark_key`, so a mark is never shown or sent once its stay has ended.
  marks: Map<Text, Mark> = Map(),
  // The ids of the last answers to be sent, until they're known to be saved.
  sent: List<Int> = [],
  // Whether that had to be found out afterwards.
  was_saved: Bool = false,
}

pub Sheet is Json

pub fn Sheet.mark(self, work: Listed) -> Mark { @marks.get(work.mark_key()) else Mark {} }

pub fn Sheet.set(edit self, work: Listed, mark: Mark) {
  @marks[work.mark_key()] = Mark { ..mark, id: Random.below(1 << 53) }
}

pub fn Sheet.count_answered(self, works: [Listed]) -> Int {
  works.count(work => @marks.get(work.mark_key())?.spot is not none)
}

pub fn Sheet.first_answered_at(self, works: [Listed]) -> Moment? {
  works.filter_map(work => @marks.get(work.mark_key())?.answered_at).min()
}

// Whether an answer was given for a stay that's no longer on the list.
pub fn Sheet.has_lapsed_answer(self, works: [Listed]) -> Bool {
  listed = Set.of(works.map(work => work.mark_key()))
  @marks.any((mark_key, mark) => mark.spot is not none and not listed.has(mark_key))
}

// The form's `prices` have one of these for each work that's marked as sold.
pub data TypedPrice { id: Text, amount: Amount, currency: Currency }

// Returns the answers about these works, and notes that they're being sent.
pub fn Sheet.hand_in(edit self, works: [Listed], prices: [TypedPrice] = []) -> List<Answer> {
  sales =
    Map.of(prices, it => (it.id, Spot.sold(Money { amount: it.amount, currency: it.currency })))
  given = works.filter_map(work => {
    Listed { painting_id, stay_id } = work
    mark = try @marks.get(work.mark_key())
    choice = try mark.spot
    spot =
      choice.spot() else sales.get(painting_id) else panic("the form isn't sent without each price")
    some(Answer { id: mark.id, painting_id, stay_id, spot, note: mark.note })
  })

  if not given.is_empty() { (@sent, @was_saved) = (given.map(it => it.id), false) }
  given
}

// These answers were saved, though no reply said so.
pub fn Sheet.take_off(edit self, ids: [Int]) {
  saved = Set.of(ids)
  @marks.retain((_, mark) => not saved.has(mark.id))
  @sent.retain(id => not saved.has(id))
  @was_saved = true
}
