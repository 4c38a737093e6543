// Where a member records what they saw at a venue.
import calls
import locale
import messages { translate }
import router
import time { Date }
import widgets/toasts
import ../../src/visits { Checklist }
import ../../src/works { ShownStay }
import ./checklist { ChecklistFooter, ChecklistRow, Marks, answers_for }
import ./forms { Field }
import ./layout { Shell }
import ./words
import ./work_parts { Badges }

table Say                   | text: Literal? {
  heading(venue: Text)      | `A visit to {venue}`
  venue_says(spot: Text)    | `Venue says: {spot}`
  last_reported(date: Text) | `Last reported missing on {date}. Only a sighting after that report clears the flag.`
}

Say is translated

view VisitScreen(id: Text) at "/venues/{id}/visit" in Shell {
  live list = await Server.visits.checklist(id)

  <title>{say(:heading(@list.venue))}</title>
  <hgroup>
    <h1>{say(:heading(@list.venue))}</h1>
    <p>
      {translate(
        "Mark only what you saw with your own eyes. Skip any work that you couldn't check."
      )}
    </p>
  </hgroup>
  if @list.works.is_empty() {
    <p class="empty">{translate("There are no paintings here at the moment.")}</p>
  } else {
    <VisitForm venue_id={id} list={@list}/>
  }
}

view VisitForm(venue_id: Text, list: Checklist) {
  var marks: Marks = Map()
  live answers = answers_for(list.works.map(work => work.id), @marks)
  live decision = calls.deciding_on(list.flags)

  // A checklist may be opened the night before a visit, and saved the morning after it.
  var begun_on: Date? = none

  task date_by_first_answer {
    restart on @answers.is_empty()

    @begun_on = if @answers.is_empty() { none } else { current_day(list.today) }
  }

  <form
    class="checklist"
    on.submit={
      await Server.visits.record(venue_id, @decision.seen, @answers, form)
      @marks = Map()
      toasts.show(translate("Your visit has been recorded."), kind: :success)
      router.push("/venues/{venue_id}")
    }
  >
    <div class="row">
      <Field
        label={translate("Day of your visit")}
        name="day"
        type="date"
        value={@begun_on else list.today}
        required
      />
    </div>
    <ul class="cards">
      for work in list.works {
        <ChecklistRow
          id={work.id}
          painter={work.painter}
          details={work.details}
          photo_version={work.photo_version}
          marks={edit @marks}
        >
          view label(spot) { {words.finding(spot)} }
          if work.stay is some(stay) { <WhatIsKnown stay={stay}/> }
        </ChecklistRow>
      }
    </ul>
    <ChecklistFooter
      answered={@answers.size}
      total={list.works.size}
      submit={translate("Save the visit")}
    />
  </form>
}

// With no signal, the server's last word on the day may be out of date.
fn current_day(last_heard: Date) -> Date {
  max(last_heard, locale.local_date(Clock.now(), "America/Port-au-Prince") else last_heard)
}

view WhatIsKnown(stay: ShownStay) {
  <Badges stay={stay}/>
  if stay.venue_word is some(word) {
    <small>{say(:venue_says(words.assurance(word.spot)))}</small>
  }
  if stay.missing is some(missing) {
    <small class="danger">{say(:last_reported(words.date(missing.last_reported)))}</small>
  }
}
