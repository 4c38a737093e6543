// All that a venue's contact can see and do.
import calls
import text_search
import time { Date }
import server/backend { Now, Tx, User }
import ./access { Contact }
import ./account
import ./answers {
  Answer, are_fair, are_new, are_receipted, check_any, is_first_refusal, none_given, saved_before,
  take_once,
}
import ./debts { Unpaid }
import ./haiti
import ./painting { Details, PlacedWork }
import ./placement
import ./roles
import ./round { Round }
import ./round_proof
import ./state { State }
import ./stay { Report }
import ./works { ShownReport }

// A work as its venue sees it. Nothing here depends on what members have found.
pub data Consigned {
  key id: Text,
  stay_id: Text,
  painter: Text,
  details: Details,
  photo_version: Int?,
  left_on: Date,
  last_word: ShownReport?,
  is_due: Bool,
}

pub data Consignment { venue: Text, works: List<Consigned> }

export query consignment(user: User, db: State, now: Now) -> Consignment {
  claim if db.contacts.row(user.id) is some(venue_id) and not roles.is_member(user.role) {
    succeeds and is_permutation(result.works.map(work => work.id), placement.ids_at(db, venue_id))
  } else {
    fails
  }

  (contact, today) = (access.contact(db, user), haiti.today(now))
  Consignment {
    venue: access.own_venue(db, contact).details.name,
    works: consigned(db, contact, today).sorted_by(work => text_search.fold(work.details.title)),
  }
}

pub fn consigned(db: State, contact: Contact, today: Date) -> List<Consigned> {
  access.consigned_works(db, contact).map(work => Consigned {
    id: work.id,
    stay_id: work.stay.id,
    painter: account.name_of(db, work.painter_id),
    details: work.painting.details,
    photo_version: work.painting.photo?.version,
    left_on: work.stay.left_on,
    last_word: work.stay.venue_word.map(report => works.show_report(db, report)),
    is_due: work.stay.is_confirmation_due(today),
  })
}

export query unpaid_sales(user: User, db: State, now: Now) -> Unpaid {
  Unpaid(db, access.own_debts(db, access.contact(db, user)), haiti.today(now))
}

export mutation send(user: User, edit db: State, edit tx: Tx, answers: List<Answer>) {
  claim if succeeds { is_right_reply(user, old db, answers, none) }
  claim if fails refusal {
    refusal is calls.CallError(it) and is_right_reply(user, old db, answers, it)
  }

  claim if succeeds {
    every it in answers {
      it.is_saved(:confirmed(it.spot), haiti.today(tx.now), old db, db)
    }
  }

  claim if succeeds { are_receipted(old db, db, user, answers) }
  claim if succeeds and round_proof.is_for(tx, user) { round_proof.follows_rules(old db, db, tx) }

  (contact, today) = (access.contact(db, user), haiti.today(tx.now))
  check_any(answers)
  take_once(edit db, user, answers)
  round.save(edit db, edit tx, Confirmation { contact, day: today }, answers)
}

data Confirmation { contact: Contact, day: Date }

Confirmation is round.Speaker {
  fn round(self) -> Round {
    Round { kind: :confirmation, venue_id: @contact.venue_id, day: @day }
  }

  fn take_down(self, db: State, answer: Answer, author_id: Text, today: Date) -> PlacedWork {
    var placed = access.consigned_work(db, @contact, answer.painting_id)
    answer.check_is_for(placed.stay)
    placed.stay.confirm(Report { spot: answer.spot, day: today, author_id })
    placed
  }
}

// `refusal` is none if the answers are accepted.
pub spec fn is_right_reply(
  user: User,
  db: State,
  answers: [Answer],
  refusal: calls.CallError?,
) -> Bool {
  opaque

  venue_id = db.contacts.row(user.id) else return refusal == access.not_a_contact()
  if roles.is_member(user.role) { return refusal == access.not_a_contact() }
  if answers.is_empty() { return refusal == none_given() }
  if not are_new(db, user, answers) { return refusal == saved_before() }
  match refusal {
    none => are_fair(db, venue_id, answers, answers.size)
    some(it) => is_first_refusal(db, venue_id, answers, it)
  }
}
