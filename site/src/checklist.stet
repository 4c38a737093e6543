// The list that a member or a contact goes through, saying where each work is. Nothing is chosen in
// advance, so that each answer is one that somebody meant.
import icons { Icon }
import json { Json }
import messages { translate }
import router
import ../../src/answers { Answer }
import ../../src/money { Amount, Currency, Money }
import ../../src/painting { Details, Note }
import ../../src/stay { Spot }
import ./forms { CurrencyField, Field }
import ./picture { Picture }
import ./words

table Say                          | text: Literal? {
  progress(count: Int, total: Int) | `{count} of {total} answered`
}

Say is translated

pub type Choice = on_wall | in_storage | gone | sold

// "Sold" isn't a spot until it has its price.
table Choice.spot(self) -> Spot? {
  :on_wall    => :on_wall
  :in_storage => :in_storage
  :gone       => :gone
  :sold       => none
}

// The amount is kept as it's typed. The currency is the work's when "Sold" is first pressed, and
// from then on only the person changes it.
pub data Price { amount: Text = "", currency: Currency }

// With no spot, there's no answer yet, or it has been taken back. Each change makes it another
// answer, with a new `id`, so that it's never taken for one that was saved before.
pub data Mark {
  id: Int = 0,
  spot: Choice? = none,
  answered_at: Moment? = none,
  note: Note = "",
  price: Price? = none,
}

// A work on the list, in the stay that it's listed for.
pub data Listed { painting_id: Text, stay_id: Text }

pub fn Listed.mark_key(self) -> Text { "{@painting_id} {@stay_id}" }

// By `mark_key`, so a mark is never shown or sent once its stay has ended.
pub type Marks = Map<Text, Mark>

// All that a checklist keeps through a reload. `sent` has the ids of the last answers to be sent,
// until they're known to be saved. `was_saved` says that this had to be found out afterwards.
pub data Sheet { marks: Marks = Map(), sent: List<Int> = [], was_saved: Bool = false }

pub Sheet is Json

pub fn Sheet.note_sending(edit self, given: [Answer]) {
  if given.is_empty() { return }
  @sent = given.map(it => it.id)
  @was_saved = false
}

// Finds out what became of answers whose reply never came, and takes those that were saved off the
// sheet. What it says stays until more are sent, since nobody may be looking.
pub view EarlierAnswers(edit sheet: Sheet, on.saved) {
  fn take_off(ids: List<Int>) {
    saved = Set.of(ids)
    @sheet.marks.retain((_, mark) => not saved.has(mark.id))
    @sheet.sent.retain(id => not saved.has(id))
    @sheet.was_saved = true
    on.saved()
  }

  if not @sheet.sent.is_empty() { <Receipts ids={@sheet.sent} on.found={take_off(value)}/> }
  if @sheet.was_saved {
    <p class="alert success saved-earlier" role="status">
      {translate("The answers that you sent earlier were saved.")}
    </p>
  }
}

view Receipts(ids: List<Int>, on.found: List<Int>) {
  live saved = Server.answers.saved(ids)

  task report {
    restart on @saved

    if @saved is some(found) and not found.is_empty() { on.found(found) }
  }
}

// The form's `prices` have one of these for each work that's marked as sold.
pub data TypedPrice { id: Text, amount: Amount, currency: Currency }

// A work may have left the list since it was marked.
pub fn answers_for(works: [Listed], marks: Marks, prices: [TypedPrice] = []) -> List<Answer> {
  sales =
    Map.of(prices, it => (it.id, Spot.sold(Money { amount: it.amount, currency: it.currency })))
  works.filter_map(work => {
    Listed { painting_id, stay_id } = work
    mark = try marks.get(work.mark_key())
    choice = try mark.spot
    spot =
      choice.spot() else sales.get(painting_id) else panic("the form isn't sent without each price")
    some(Answer { id: mark.id, painting_id, stay_id, spot, note: mark.note })
  })
}

// With a `price_row`, it also offers "Sold", whose price is that row of the form's `prices`.
pub view ChecklistRow(
  work: Listed,
  painter: Str,
  details: Details,
  photo_version: Int?,
  edit marks: Marks,
  price_row: Int? = none,
  label: view(Spot),
  children: view(),
) {
  live mark = @marks.get(work.mark_key()) else Mark {}

  fn set(changed: Mark) {
    @marks[work.mark_key()] = Mark { ..changed, id: Random.below(1 << 53) }
  }

  // Pressing the chosen spot again takes the answer back.
  fn choose(spot: Choice) {
    if @mark.spot == spot {
      set(Mark { ..@mark, spot: none, answered_at: none })
    } else {
      var price = @mark.price
      if spot is :sold and price is none { price = Price { currency: details.currency } }
      set(Mark { ..@mark, spot, answered_at: @mark.answered_at else Clock.now(), price })
    }
  }

  fn write_note(text: Text) {
    if Note.of(text) is some(note) { set(Mark { ..@mark, note }) }
  }

  <li class="card checklist-row" class.answered={@mark.spot is not none}>
    <Picture id={work.painting_id} photo_version={photo_version}/>
    <div class="about">
      <h3>{details.title}</h3>
      <p class="muted">{words.description(painter, details)}</p>
      children()
    </div>
    <div class="answer">
      <div class="spots">
        for spot in Choice.all if spot is not :sold or price_row is not none {
          <button
            type="button"
            class.gone={spot is :gone}
            aria-pressed={@mark.spot == spot}
            on.click={choose(spot)}
          >
            <SpotIcon spot={spot}/>
            if spot.spot() is some(plain) { label(plain) } else { {translate("Sold")} }
          </button>
        }
      </div>
      if @mark.spot == :sold and @mark.price is some(price) and price_row is some(row) {
        <div class="field-pair">
          <input type="hidden" name="prices[{row}].id" value={work.painting_id}/>
          <Field
            label={translate("Sale price")}
            name="prices[{row}].amount"
            inputmode="numeric"
            value={price.amount}
            on.input={set(Mark { ..@mark, price: Price { ..price, amount: value } })}
            required
          />
          <CurrencyField
            name="prices[{row}].currency"
            value={price.currency}
            on.change={set(Mark { ..@mark, price: Price { ..price, currency: value } })}
          />
        </div>
      }
      if @mark.spot is not none {
        <input
          aria-label={translate("Note")}
          placeholder={translate("Add a note, if you like")}
          maxlength="500"
          value={Text(@mark.note)}
          on.input={write_note(value)}
        />
      }
    </div>
  </li>
}

view SpotIcon(spot: Choice) {
  match spot {
    :on_wall => <Icon name={icons.image}/>
    :in_storage => <Icon name={icons.archive}/>
    :gone => <Icon name={icons.search_x}/>
    :sold => <Icon name={icons.banknote}/>
  }
}

pub view ChecklistFooter(answered: Int, total: Int, submit: Str) {
  task protect_answers {
    run while answered > 0

    await router.ask_before_leaving(translate("Your answers haven't been saved. Leave anyway?"))
  }

  <footer class="checklist-footer">
    <span role="status">{say(:progress(answered, total))}</span>
    <button class="primary">{submit}</button>
  </footer>
}
