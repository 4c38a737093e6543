// The list that a member or a contact goes through, saying where each work is. Nothing is chosen in
// advance, so that each answer is one that somebody meant.
import icons { Icon }
import messages { translate }
import router
import ../../src/answers
import ../../src/painting { Details, Note }
import ../../src/stay { Spot }
import ./forms { CurrencyField, Field }
import ./picture { Picture }
import ./sheet { Choice, Listed, Mark, Price, Sheet }
import ./words

table Say                          | text: Literal? {
  progress(count: Int, total: Int) | `{count} of {total} answered`
}

Say is translated

// Finds out which answers were saved though their reply never came. What it says stays until more
// are sent, since nobody may be looking.
pub view EarlierAnswers(sheet: Sheet, on.found: List<Int>) {
  if not sheet.sent.is_empty() { <Receipts ids={sheet.sent} on.found={on.found(value)}/> }
  if sheet.was_saved {
    <p class="alert success saved-earlier" role="status">
      {translate("The answers that you sent earlier were saved.")}
    </p>
  }
}

view Receipts(ids: List<Int>, on.found: List<Int>) {
  live saved = Server.answers.saved(ids)

  task report {
    restart on @saved

    if @saved is some(found) and not found.is_empty() { on.found(found) }
  }
}

// With a `price_row`, it also offers "Sold", whose price is that row of the form's `prices`.
pub view ChecklistRow(
  work: Listed,
  painter: Str,
  details: Details,
  photo_version: Int?,
  edit sheet: Sheet,
  price_row: Int? = none,
  label: view(Spot),
  children: view(),
) {
  live mark = @sheet.mark(work)

  fn set(changed: Mark) { @sheet.set(work, changed) }

  fn write_note(text: Text) {
    if Note.of(text) is some(note) { set(Mark { ..@mark, note }) }
  }

  <li class="card checklist-row" class.answered={@mark.spot is not none}>
    <Picture id={work.painting_id} photo_version={photo_version}/>
    <div class="about">
      <h3>{details.title}</h3>
      <p class="muted">{words.description(painter, details)}</p>
      children()
    </div>
    <div class="answer">
      <div class="spots">
        for spot in Choice.all if spot is not :sold or price_row is not none {
          <button
            type="button"
            class.gone={spot is :gone}
            aria-pressed={@mark.spot == spot}
            on.click={set(@mark.pressed(spot, details.currency, Clock.now()))}
          >
            <SpotIcon spot={spot}/>
            if spot.spot() is some(plain) { label(plain) } else { {translate("Sold")} }
          </button>
        }
      </div>
      if @mark.spot == :sold and @mark.price is some(price) and price_row is some(row) {
        <div class="field-pair">
          <input type="hidden" name="prices[{row}].id" value={work.painting_id}/>
          <Field
            label={translate("Sale price")}
            name="prices[{row}].amount"
            inputmode="numeric"
            value={price.amount}
            on.input={set(Mark { ..@mark, price: Price { ..price, amount: value } })}
            required
          />
          <CurrencyField
            name="prices[{row}].currency"
            value={price.currency}
            on.change={set(Mark { ..@mark, price: Price { ..price, currency: value } })}
          />
        </div>
      }
      if @mark.spot is not none {
        <input
          aria-label={translate("Note")}
          placeholder={translate("Add a note, if you like")}
          maxlength="500"
          value={Text(@mark.note)}
          on.input={write_note(value)}
        />
      }
    </div>
  </li>
}

view SpotIcon(spot: Choice) {
  match spot {
    :on_wall => <Icon name={icons.image}/>
    :in_storage => <Icon name={icons.archive}/>
    :gone => <Icon name={icons.search_x}/>
    :sold => <Icon name={icons.banknote}/>
  }
}

pub view ChecklistFooter(sheet: Sheet, works: List<Listed>, submit: Str) {
  live answered = sheet.count_answered(works)

  task protect_answers {
    run while @answered > 0

    await router.ask_before_leaving(translate("Your answers haven't been saved. Leave anyway?"))
  }

  <footer class="checklist-footer">
    <span role="status">{say(:progress(@answered, works.size))}</span>
    <button class="primary">{submit}</button>
  </footer>
}
