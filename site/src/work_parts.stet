// The pieces that show a work wherever it appears.
import icons { Icon }
import messages { translate }
import ../../src/works { ShownStay, ShownWork }
import ./flag_parts { MissingBadge, ReportedSaleBadge, reading_of }
import ./picture { Picture }
import ./words

pub view Gallery(works: List<ShownWork>, caption: view(ShownWork)) {
  <ul class="gallery">
    for work in works {
      <li class="card work-card">
        <Picture id={work.id} photo_version={work.photo_version}/>
        <hgroup>
          <h3><a class="covering" href="/paintings/{work.id}">{work.details.title}</a></h3>
          <p>caption(work)</p>
        </hgroup>
        if work.stay is some(stay) {
          <Badges stay={stay}/>
          <TwoAccounts stay={stay}/>
        }
      </li>
    }
  </ul>
}

pub view Badges(stay: ShownStay) {
  <div class="badges">
    <span class="badge">{words.days_unseen(stay.days_unseen)}</span>
    if stay.flag is some(flag) {
      match reading_of(flag) {
        :missing => <MissingBadge/>
        :reported_sale(_) => <ReportedSaleBadge/>
      }
    }
    if stay.is_contradicted {
      <span class="badge warning">{translate("Contradiction")}</span>
    }
  </div>
}

// What a member found, beside what the venue says.
pub view TwoAccounts(stay: ShownStay) {
  <dl class="accounts">
    <div class="by-member">
      <dt><Icon name={icons.eye}/>{translate("Member's visit")}</dt>
      if stay.member_word is some(word) {
        <dd class.danger={word.spot is :gone}>{words.finding(word.spot)}</dd>
        <dd><span>{word.author}</span>" "<span>{words.date(word.day)}</span></dd>
      } else {
        <dd class="muted">{translate("None yet")}</dd>
      }
    </div>
    <div class="by-venue">
      <dt><Icon name={icons.message_circle}/>{translate("Venue says")}</dt>
      if stay.venue_word is some(word) {
        <dd class.danger={word.spot is :gone}>{words.assurance(word.spot)}</dd>
        <dd><span>{word.author}</span>" "<span>{words.date(word.day)}</span></dd>
      } else {
        <dd class="muted">{translate("Nothing yet")}</dd>
      }
    </div>
  </dl>
}
