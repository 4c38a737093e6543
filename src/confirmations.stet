// All that a venue's contact can see and do.
import calls
import text_search
import time { Date }
import server/backend { Now, Tx, User }
import ./access { Contact }
import ./account
import ./answers {
  Answer, are_fair, are_new, are_receipted, saved_before, take_once, check_any, check_unanswered,
  given_twice, none_given, stay_has_ended,
}
import ./debts { Unpaid }
import ./haiti
import ./history
import ./notices { Notice }
import ./painting { Details, Entry }
import ./placement
import ./roles
import ./round_proof
import ./state { State }
import ./stay { Report }
import ./works { ShownReport }

// A work as its venue sees it. Nothing here depends on what members have found.
pub data Consigned {
  key id: Text,
  stay_id: Text,
  painter: Text,
  details: Details,
  photo_version: Int?,
  left_on: Date,
  last_word: ShownReport?,
  is_due: Bool,
}

pub data Consignment { venue: Text, works: List<Consigned> }

export query consignment(user: User, db: State, now: Now) -> Consignment {
  claim if db.contacts.row(user.id) is some(venue_id) and not roles.is_member(user.role) {
    succeeds and is_permutation(result.works.map(work => work.id), placement.ids_at(db, venue_id))
  } else {
    fails
  }

  (contact, today) = (access.contact(db, user), haiti.today(now))
  Consignment {
    venue: access.own_venue(db, contact).details.name,
    works: consigned(db, contact, today).sorted_by(work => text_search.fold(work.details.title)),
  }
}

pub fn consigned(db: State, contact: Contact, today: Date) -> List<Consigned> {
  access.consigned_works(db, contact).map(work => Consigned {
    id: work.id,
    stay_id: work.stay.id,
    painter: account.name_of(db, work.painter_id),
    details: work.painting.details,
    photo_version: work.painting.photo?.version,
    left_on: work.stay.left_on,
    last_word: work.stay.venue_word.map(report => works.show_report(db, report)),
    is_due: work.stay.is_confirmation_due(today),
  })
}

export query unpaid_sales(user: User, db: State, now: Now) -> Unpaid {
  Unpaid(db, access.own_debts(db, access.contact(db, user)), haiti.today(now))
}

export mutation send(user: User, edit db: State, edit tx: Tx, answers: List<Answer>) {
  claim if succeeds { is_right_reply(user, old db, answers, none) }
  claim if fails refusal {
    refusal is calls.CallError(it) and is_right_reply(user, old db, answers, it)
  }

  claim if succeeds {
    every it in answers {
      it.is_saved(:confirmed(it.spot), haiti.today(tx.now), old db, db)
    }
  }

  claim if succeeds { are_receipted(old db, db, user, answers) }
  claim if succeeds and round_proof.is_for(tx, user) { round_proof.follows_rules(old db, db, tx) }

  (contact, today) = (access.contact(db, user), haiti.today(tx.now))
  check_any(answers)
  take_once(edit db, user, answers)

  original = copy db
  var news = List<Notice>()
  for done, answer in answers {
    invariant are_fair(original, contact.venue_id, answers, done)
    invariant every it in answers[..done] { it.is_saved(:confirmed(it.spot), today, original, db) }
    invariant round_proof.has_saved(answers[..done], original, db)
    invariant if round_proof.is_for(tx, user) { round_proof.follows_rules(original, db, tx) }

    proof round_proof.tells_if_answered(answer.painting_id, answers[..done], original, db)
    check_unanswered(original, db, answer.painting_id)
    spec before = db
    notice = confirm(edit db, tx, contact, answer, today)
    proof round_proof.step_saves_answer(answers, done, original, before, db)
    proof round_proof.step_follows_rules(answer.painting_id, original, before, db, tx)
    if notice is some(it) { news.push(it) }
  }

  notices.tell_painters(edit tx, news)
}

// `refusal` is none if the answers are accepted. Otherwise it goes by the first that isn't fair.
pub spec fn is_right_reply(
  user: User,
  db: State,
  answers: [Answer],
  refusal: calls.CallError?,
) -> Bool {
  opaque

  venue_id = db.contacts.row(user.id) else return refusal == access.not_a_contact()
  if roles.is_member(user.role) { return refusal == access.not_a_contact() }
  if answers.is_empty() { return refusal == none_given() }
  if not are_new(db, user, answers) { return refusal == saved_before() }
  if refusal is none { return are_fair(db, venue_id, answers, answers.size) }
  any at in 0..answers.size {
    are_fair(db, venue_id, answers, at)
      and not are_fair(db, venue_id, answers, at + 1)
      and refusal
        == if placement.work_at(db, venue_id, answers[at].painting_id) is none {
          access.not_at_venue()
        } else if answers[..at].any(it => it.painting_id == answers[at].painting_id) {
          given_twice()
        } else {
          stay_has_ended()
        }
  }
}

// Returns what the work's painter should hear of it.
fn confirm(edit db: State, tx: Tx, contact: Contact, answer: Answer, day: Date) -> Notice? {
  proved require day == haiti.today(tx.now)
  claim if succeeds and round_proof.is_speaking_for(contact.venue_id, db, tx) {
    round_proof.is_lawful_step(answer.painting_id, old db, db, tx)
  }

  claim succeeds == answer.is_current(old db, contact.venue_id)
  claim if succeeds { round_proof.is_one_step(answer.painting_id, old db, db) }
  claim if succeeds { answer.is_saved(:confirmed(answer.spot), day, old db, db) }
  claim if fails refusal {
    is_there = placement.work_at(old db, contact.venue_id, answer.painting_id) is not none
    refusal == if is_there { stay_has_ended() } else { access.not_at_venue() }
  }

  Answer { painting_id, stay_id, spot, note, .. } = answer
  (author_id, venue_id) = (tx.user_id, contact.venue_id)
  var placed = access.consigned_work(db, contact, painting_id)
  if placed.stay.id != stay_id { fail stay_has_ended() }

  placed.stay.confirm(Report { spot, day, author_id })
  entry = Entry { event: :confirmed(spot), day, recorded_on: day, author_id, venue_id, note }
  prove round_proof.is_lawful_report(db, placed, entry, venue_id)
  spec before = db
  history.record(edit db, placed.work(), entry)
  proof round_proof.saved_report_is_lawful(placed, entry, venue_id, before, db, tx)
  notices.news_of(placed, spot)
}
