// The pieces that show a work wherever it appears.
import icons { Icon }
import messages { translate }
import ../../src/works { ShownStay, ShownWork }
import ./picture { Picture }
import ./words

pub view Gallery(works: List<ShownWork>, caption: view(ShownWork)) {
  <ul class="gallery">
    for work in works {
      <li class="card work-card">
        <Picture id={work.id} photo_version={work.photo_version}/>
        <hgroup>
          <h3><a class="covering" href="/paintings/{work.id}">{work.details.title}</a></h3>
          <p>caption(work)</p>
        </hgroup>
        if work.stay is some(stay) {
          <Badges stay={stay}/>
          <TwoAccounts stay={stay}/>
        }
      </li>
    }
  </ul>
}

pub view Badges(stay: ShownStay) {
  <div class="badges">
    <span class="badge">{words.days_unseen(stay.days_unseen)}</span>
    if stay.flag?.sale is not none {
      <span class="badge primary">{translate("Reported sold")}</span>
    } else if stay.flag is not none {
      <span class="badge danger">{translate("Missing")}</span>
    }
    if stay.is_contradicted {
      <span class="badge warning">{translate("Contradiction")}</span>
    }
  </div>
}

// How many of the works' flags are shown as reported sales, and not counted as missing.
pub fn count_reported_sold(works: [ShownWork]) -> Int {
  works.count(work => work.stay?.flag?.sale is not none)
}

// These go among a screen's figures.
pub view FlagFigures(works: List<ShownWork>) {
  live sold = count_reported_sold(works)
  live missing = works.count(work => work.stay?.flag is not none) - @sold

  <div><dt>{translate("Missing")}</dt><dd class.danger={@missing > 0}>{@missing}</dd></div>
  if @sold > 0 {
    <div><dt>{translate("Reported sales")}</dt><dd>{@sold}</dd></div>
  }
}

// What a member found, beside what the venue says.
pub view TwoAccounts(stay: ShownStay) {
  <dl class="accounts">
    <div class="by-member">
      <dt><Icon name={icons.eye}/>{translate("Member's visit")}</dt>
      if stay.member_word is some(word) {
        <dd class.danger={word.spot is :gone}>{words.finding(word.spot)}</dd>
        <dd><span>{word.author}</span>" "<span>{words.date(word.day)}</span></dd>
      } else {
        <dd class="muted">{translate("None yet")}</dd>
      }
    </div>
    <div class="by-venue">
      <dt><Icon name={icons.message_circle}/>{translate("Venue says")}</dt>
      if stay.venue_word is some(word) {
        <dd class.danger={word.spot is :gone}>{words.assurance(word.spot)}</dd>
        <dd><span>{word.author}</span>" "<span>{words.date(word.day)}</span></dd>
      } else {
        <dd class="muted">{translate("Nothing yet")}</dd>
      }
    </div>
  </dl>
}
