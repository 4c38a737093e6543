// Where a painter says that a work has gone.
import calls { CallError, Seen }
import messages { translate }
import time { Date }
import ../../src/painting { Outcome }
import ../../src/sales
import ../../src/studio
import ../../src/venues
import ../../src/works { Revision, WorkPage }
import ./forms { Field, FormButtons, FormDialog }
import ./terms_fields { TermsFields }
import ./venue_forms { VenueOptions }
import ./words

pub view LeaveDialog(page: WorkPage, on.close) {
  live choices = Server.venues.choices()

  <FormDialog title={translate("Where did you leave it?")} on.close={on.close()}>
    <form
      on.submit={
        // allow(unchecked-edit): The form only suggests today's date, and replaces nothing.
        await Server.studio.leave(page.work.id, form) catch e { fail with_day_in_words(e) }
        on.close()
      }
    >
      <label>
        {translate("Venue")}
        <select name="venue_id" required><VenueOptions venues={@choices else []}/></select>
      </label>
      <a href="/venues">{translate("Not listed? Add the venue first.")}</a>
      <Field
        label={translate("Day you left it")}
        name="day"
        type="date"
        value={page.today}
        required
      />
      <Field label={translate("Note for members (optional)")} name="note"/>
      <FormButtons on.cancel={on.close()}/>
    </form>
  </FormDialog>
}

// A refusal's sentence is translated as it arrives, but that leaves its day as 2027-02-28.
fn with_day_in_words(refusal: CallError) -> CallError {
  written = refusal.code?.strip_prefix("seen_elsewhere:") else return refusal
  day = Date.parse(written) else panic("the server puts a day in that code")
  CallError { ..refusal, message: refusal.message.replace(written, words.date(day)) }
}

pub view SettleDialog(page: WorkPage, seen: Seen<Revision>, on.close) {
  var chosen: Outcome? = none
  live offer = if @chosen == :sold { page.offer } else { none }

  <FormDialog title={translate("What has become of it?")} on.close={on.close()}>
    <form
      on.submit={
        if @offer is none {
          await Server.studio.settle(seen, form)
        } else {
          await Server.sales.record(seen, form)
        }

        on.close()
      }
    >
      <fieldset name="outcome">
        for outcome in page.outcomes {
          <label>
            <input
              type="radio"
              name="outcome"
              value={outcome.name}
              on.change={@chosen = outcome}
              required
            />
            {choice(outcome)}
          </label>
        }
      </fieldset>
      if @offer is some(offer) {
        <TermsFields price={offer.price} currency={offer.currency} commission={offer.commission}/>
        <label><input type="checkbox" name="is_paid"/>{translate("Already paid")}</label>
      }
      <Field label={translate("Note for members (optional)")} name="note"/>
      <FormButtons on.cancel={on.close()}/>
    </form>
  </FormDialog>
}

fn choice(outcome: Outcome) -> Text {
  match outcome {
    :returned => translate("It's back with me")
    :sold => translate("It was sold")
    :lost => translate("I've given it up as lost")
    :accounted_for => translate("It's accounted for, and stays at the venue")
  }
}
