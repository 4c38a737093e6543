// One venue, with every painting that's there.
import icons { Icon }
import locale
import messages { translate }
import ../../src/debts
import ../../src/ranking { Tally }
import ../../src/venue { VenueDetails }
import ../../src/venues
import ../../src/works { ShownWork }
import ./flag_parts { FlagFigures }
import ./layout { Shell }
import ./unpaid_sales { UnpaidSales }
import ./venue_forms { EditVenueDialog }
import ./words
import ./work_parts { Gallery }

table Say                  | text: Literal? {
  commission(percent: Int) | `Commission: {percent}%`
}

Say is translated

view VenueScreen(id: Text) at "/venues/{id}" in Shell {
  live place = await Server.venues.one(id)
  live contacts = await Server.venues.contact_names(id)
  live unpaid = await Server.debts.owed_by(id)
  var is_editing = false

  <title>{@place.details.name}</title>
  <header>
    <hgroup>
      <h1>{@place.details.name}</h1>
      <p>{words.kind_and_town(@place.details)}</p>
    </hgroup>
    <div class="row">
      <button class="ghost" on.click={@is_editing = true}>
        <Icon name={icons.pencil}/>{translate("Edit")}
      </button>
      if @place.tally.works > 0 {
        <a class="button primary" href="/venues/{id}/visit">
          <Icon name={icons.eye}/>{translate("Record a visit")}
        </a>
      }
    </div>
  </header>
  <HowToReach details={@place.details} contacts={@contacts}/>
  if @place.works.is_empty() {
    <p class="empty">{translate("There are no paintings here at the moment.")}</p>
  } else {
    <Figures tally={@place.tally} works={@place.works}/>
    <Gallery works={@place.works}>
      view caption(work) { {work.painter} }
    </Gallery>
  }
  <UnpaidSales unpaid={@unpaid} audience={:members}/>
  if @is_editing {
    <EditVenueDialog id={id} details={@place.details} on.close={@is_editing = false}/>
  }
}

view HowToReach(details: VenueDetails, contacts: List<Text>) {
  <ul class="facts">
    if not details.directions.is_blank() {
      <li><Icon name={icons.map_pin}/>{details.directions}</li>
    }
    if not details.phone.is_blank() {
      <li><Icon name={icons.phone}/><a href="tel:{details.phone}">{details.phone}</a></li>
    }
    <li>
      <Icon name={icons.user}/>
      if contacts.is_empty() {
        {translate("No contact yet. A coordinator can invite one.")}
      } else {
        {contacts.join(", ")}
      }
    </li>
    <li><Icon name={icons.banknote}/>{say(:commission(details.commission))}</li>
  </ul>
}

view Figures(tally: Tally, works: List<ShownWork>) {
  <dl class="stats">
    <div><dt>{translate("Paintings")}</dt><dd>{tally.works}</dd></div>
    <div><dt>{translate("Total days unseen")}</dt><dd>{locale.number(tally.days_unseen)}</dd></div>
    <FlagFigures works={works}/>
    <div>
      <dt>{translate("Contradictions")}</dt>
      <dd class.warning={tally.contradictions > 0}>{tally.contradictions}</dd>
    </div>
  </dl>
}
