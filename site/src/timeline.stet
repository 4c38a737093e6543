// A painting's history in two lanes, with members on one side and venues on the other.
import messages { translate }
import ../../src/history { ShownEntry }
import ../../src/painting { Event }
import ./words

table Say                          | text: Literal? {
  recorded(date: Text)             | `recorded on {date}`
  said_sold(price: Text)           | `Said to be sold for {price}`
  terms(price: Text, percent: Int) | `{price}, with {percent}% commission`
  taken_back(credit: Text)         | `Taken back: {credit}`
}

Say is translated

pub view Timeline(entries: List<ShownEntry>) {
  <ol class="timeline">
    for i, entry in entries key i {
      <li>
        <time>{words.date(entry.day)}</time>
        <div class={if entry.event is :confirmed(_) { "by-venue" } else { "by-member" }}>
          <strong class.danger={entry.event is :confirmed(:gone) | :observed(:gone)}>
            {headline(entry.event)}
          </strong>
          if entry.terms is some(terms) {
            <span>{say(:terms(words.amount(terms.price, terms.currency), terms.commission))}</span>
          }
          <small class="muted">{byline(entry)}</small>
          if not entry.note.is_blank() { <q>{entry.note}</q> }
        </div>
      </li>
    }
  </ol>
}

fn byline(entry: ShownEntry) -> Text {
  lateness = if entry.recorded_on == entry.day {
    ""
  } else {
    say(:recorded(words.date(entry.recorded_on)))
  }

  words.dotted([entry.author, entry.venue, lateness])
}

fn headline(event: Event) -> Text {
  match event {
    :left => translate("Left for sale")
    :observed(:on_wall) => translate("Seen on the wall")
    :observed(:in_storage) => translate("Seen in storage")
    :observed(:gone) => translate("Looked for, and not found")
    :confirmed(:on_wall) => translate("Said to be on the wall")
    :confirmed(:in_storage) => translate("Said to be in storage")
    :confirmed(:gone) => translate("Said to be gone")
    :confirmed(:sold(price)) | :observed(:sold(price)) => say(:said_sold(words.money(price)))
    :settled(:returned) => translate("Back with its painter")
    :settled(:sold) => translate("Sold")
    :settled(:lost) => translate("Given up as lost")
    :settled(:accounted_for) => translate("Accounted for by its painter")
    :corrected => translate("Sale corrected")
    :credited(kind, sum) => words.credit(kind, sum)
    :taken_back(kind, sum) => say(:taken_back(words.credit(kind, sum)))
  }
}
