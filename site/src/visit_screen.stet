// Where a member records what they saw at a venue.
import calls { Seen }
import messages { translate }
import router
import widgets/toasts
import ../../src/visits { Checklist }
import ../../src/works { ShownStay, ShownWork }
import ./checklist { ChecklistFooter, ChecklistRow, EarlierAnswers }
import ./flag_parts { reading_of }
import ./forms { Field }
import ./layout { Shell }
import ./sheet { Listed }
import ./unsaved
import ./visit { Visit }
import ./words
import ./work_parts { Badges }

table Say                   | text: Literal? {
  heading(venue: Text)      | `A visit to {venue}`
  venue_says(spot: Text)    | `Venue says: {spot}`
  last_reported(date: Text) | `Last reported missing on {date}. Only a sighting after that report clears the flag.`
  last_flagged(date: Text)  | `Last flagged on {date}. Only a sighting after that report clears the flag.`
}

Say is translated

view VisitScreen(id: Text) at "/venues/{id}/visit" in Shell {
  live list = await Server.visits.checklist(id)

  <title>{say(:heading(@list.venue))}</title>
  <hgroup>
    <h1>{say(:heading(@list.venue))}</h1>
    <p>
      {translate(
        "Mark only what you saw with your own eyes. Skip any work that you couldn't check."
      )}
    </p>
  </hgroup>
  <VisitForm venue_id={id} list={@list}/>
}

view VisitForm(venue_id: Text, list: Checklist) {
  var visit = unsaved.restored<Visit>("visit {venue_id}") else Visit {}
  live works = list.works.map(listed)
  live is_blank = @visit.sheet.count_answered(@works) == 0
  live flags = list.flags

  task follow_list {
    restart on @is_blank, @works.is_empty()

    @visit.follow(@works, list, Clock.now())
  }

  <unsaved.Keep name="visit {venue_id}" value={@visit}/>
  <EarlierAnswers sheet={@visit.sheet} on.found={@visit.take_off(value, @works)}/>
  if list.works.is_empty() {
    <p class="empty">{translate("There are no paintings here at the moment.")}</p>
    return
  }

  <form
    class="checklist"
    data-never-store=""
    on.submit={
      // allow(unchecked-edit): The start's flags outlast a reload, and `deciding_on`'s wouldn't.
      seen = Seen.of(@visit.start?.flags else @flags)
      given = @visit.sheet.hand_in(@works)
      await Server.visits.record(venue_id, seen, given, form) catch e {
        if e.code == "changed_elsewhere" { @visit.accept_flags(@flags) }
        fail e
      }

      @visit = Visit {}
      toasts.show(translate("Your visit has been recorded."), kind: :success)
      router.push("/venues/{venue_id}")
    }
  >
    <div class="row">
      <Field
        label={translate("Day of your visit")}
        name="day"
        type="date"
        value={@visit.day(@works, list.today)}
        on.input={@visit.typed_day = value}
        required
      />
    </div>
    <ul class="cards">
      for work in list.works {
        <ChecklistRow
          work={listed(work)}
          painter={work.painter}
          details={work.details}
          photo_version={work.photo_version}
          sheet={edit @visit.sheet}
        >
          view label(spot) { {words.finding(spot)} }
          if work.stay is some(stay) { <WhatIsKnown stay={stay}/> }
        </ChecklistRow>
      }
    </ul>
    <ChecklistFooter sheet={@visit.sheet} works={@works} submit={translate("Save the visit")}/>
  </form>
}

fn listed(work: ShownWork) -> Listed {
  stay = work.stay else panic("a checklist has only works that are at its venue")
  Listed { painting_id: work.id, stay_id: stay.id }
}

view WhatIsKnown(stay: ShownStay) {
  <Badges stay={stay}/>
  if stay.venue_word is some(word) {
    <small>{say(:venue_says(words.assurance(word.spot)))}</small>
  }
  if stay.flag is some(flag) {
    date = words.date(flag.last_reported)
    match reading_of(flag) {
      :missing => <small class="danger">{say(:last_reported(date))}</small>
      :reported_sale(_) => <small>{say(:last_flagged(date))}</small>
    }
  }
}
