// The venues, in the order that they're worth visiting.
import icons { Icon }
import locale
import messages { translate }
import widgets/tooltips
import ../../src/debts { Debtor, Totals }
import ../../src/venues { VenueWithWorks }
import ../../src/works { ShownWork }
import ./flag_parts { is_missing, is_reported_sale }
import ./layout { Shell }
import ./unpaid_sales { Owed }
import ./words

table Say                            | text: Literal? {
  paintings(count: Int)              | `{count, plural, one {# painting} other {# paintings}}`
  contradictions(count: Int)         | `{count, plural, one {# contradiction} other {# contradictions}}`
  missing(count: Int)                | `{count} missing`
  reported_sold(count: Int)          | `{count} reported sold`
  dispute(venue: Text, member: Text) | `The venue says “{venue}”, and a member says “{member}”.`
  vanished(date: Text)               | `The venue says that it's gone, but it was left there on {date}.`
}

Say is translated

view NextVisitScreen() at "/next" in Shell {
  live ranked = await Server.venues.to_visit()
  live debtors = await Server.debts.debtors()
  live owed = Map.of(@debtors, it => (it.id, it.totals))
  live ranked_ids = Set.of(@ranked.map(stop => stop.id))
  live unranked = @debtors.filter(it => not @ranked_ids.has(it.id))
  live most_days = @ranked.map(stop => stop.tally.days_unseen).max() else 0

  <title>{translate("Next visit")}</title>
  <hgroup>
    <h1>{translate("Where to go next")}</h1>
    <p>
      {translate(
        "Venues with a contradiction come first. Then it's by the total days that their paintings have gone without a member seeing them."
      )}
    </p>
  </hgroup>
  if @ranked.is_empty() and @unranked.is_empty() {
    <p class="empty">{translate("No paintings are at a venue, so there's nowhere to visit.")}</p>
  }
  if not @ranked.is_empty() {
    <ol class="cards">
      for index, stop in @ranked {
        <Stop stop={stop} place={index + 1} most_days={@most_days} owed={@owed.get(stop.id)}/>
      }
    </ol>
    <tooltips.Tooltips/>
    <p class="muted">
      {translate(
        "Each piece of a bar is one painting's days. A venue's confirmation never shortens it."
      )}
    </p>
  }
  if not @unranked.is_empty() { <Debtors debtors={@unranked}/> }
}

view Debtors(debtors: List<Debtor>) {
  <section class="debtors">
    <h2>{translate("Venues that owe, but have no paintings")}</h2>
    <ul class="cards">
      for debtor in debtors {
        <li class="card debtor">
          <hgroup>
            <h3><a href="/venues/{debtor.id}">{debtor.details.name}</a></h3>
            <p>{words.kind_and_town(debtor.details)}</p>
          </hgroup>
          <Owed totals={debtor.totals}/>
        </li>
      }
    </ul>
  </section>
}

view Stop(stop: VenueWithWorks, place: Int, most_days: Int, owed: Totals?) {
  <li class="card stop" class.first={place == 1}>
    <span class="place">{place}</span>
    <hgroup>
      <h2><a href="/venues/{stop.id}">{stop.details.name}</a></h2>
      <p>{words.kind_and_town(stop.details)}</p>
    </hgroup>
    <p class="total">
      <span class="figure">{locale.number(stop.tally.days_unseen)}</span>
      <small class="muted">{translate("Total days unseen")}</small>
    </p>
    <div class="reasons">
      <DaysBar works={stop.works} most_days={most_days}/>
      for work in stop.works { <Dispute work={work}/> }
      if owed is some(totals) { <Owed totals={totals}/> }
      <div class="row">
        <StopBadges stop={stop}/>
        <a class="button end" class.primary={place == 1} href="/venues/{stop.id}/visit">
          <Icon name={icons.eye}/>{translate("Record a visit")}
        </a>
      </div>
    </div>
  </li>
}

// Every venue's bar has the same scale, on which the longest fills its track.
view DaysBar(works: List<ShownWork>, most_days: Int) {
  <div class="bar" aria-hidden="true">
    for work in works {
      if work.stay is some(stay) and stay.days_unseen > 0 {
        <span
          class.disputed={stay.is_contradicted}
          class.missing={is_missing(work)}
          style.width="{(100.0 * F64(stay.days_unseen) / F64(most_days)).round_to(1)}%"
          data-tip={words.dotted([work.details.title, words.days(stay.days_unseen)])}
        >
          <small>{work.details.title}</small>
        </span>
      }
    }
  </div>
}

view Dispute(work: ShownWork) {
  stay = work.stay else return

  if stay.is_contradicted and stay.venue_word is some(said) {
    <p class="dispute">
      <a href="/paintings/{work.id}">{work.details.title}</a>". "
      if stay.member_word is some(found) {
        {say(:dispute(words.assurance(said.spot), words.finding(found.spot)))}
      } else {
        {say(:vanished(words.date(stay.left_on)))}
      }
    </p>
  }
}

view StopBadges(stop: VenueWithWorks) {
  live missing = stop.works.count(is_missing)
  live reported_sales = stop.works.count(is_reported_sale)

  <div class="badges">
    <span class="badge">{say(:paintings(stop.tally.works))}</span>
    if @missing > 0 {
      <span class="badge danger">{say(:missing(@missing))}</span>
    }
    if @reported_sales > 0 {
      <span class="badge primary">{say(:reported_sold(@reported_sales))}</span>
    }
    if stop.tally.contradictions > 0 {
      <span class="badge warning">{say(:contradictions(stop.tally.contradictions))}</span>
    }
  </div>
}
