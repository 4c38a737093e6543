// What members find when they drop by a venue.
import calls { Seen }
import time { Date }
import server/backend { Now, Tx, User }
import ./access { Member }
import ./answers { Answer, are_fair, are_new, are_receipted, check_any, take_once }
import ./flags
import ./haiti
import ./painting { PlacedWork }
import ./placement
import ./roles
import ./round { Round }
import ./round_proof
import ./state { State }
import ./stay { Report }
import ./works { Revision, ShownWork }

// `flags` has the works that are flagged. A flag's days wouldn't show a second report on one day,
// so each goes by the length of its history.
pub data Checklist { venue: Text, works: List<ShownWork>, flags: List<Revision>, today: Date }

export query checklist(user: User, db: State, now: Now, venue_id: Text) -> Checklist {
  claim if succeeds { works.lists_works_at(db, venue_id, result.works) }
  claim if succeeds { result.flags == saved_flags(db, venue_id) }

  (member, today) = (access.member(user), haiti.today(now))
  Checklist {
    venue: access.venue(db, member, venue_id).details.name,
    works: works.at_venue(db, member, venue_id, today),
    flags: flags_at(db, member, venue_id),
    today,
  }
}

fn flags_at(db: State, member: Member, venue_id: Str) -> List<Revision> {
  claim succeeds and result == saved_flags(db, venue_id)

  access.works_at(db, member, venue_id)
    .filter(work => work.stay.flag is not none)
    .map(work => Revision(db, work.id))
}

spec fn saved_flags(db: State, venue_id: Text) -> [Revision] {
  placement.works_at(db, venue_id)
    .filter(work => work.stay.flag is not none)
    .map(work => Revision { painting_id: work.id, entry_count: db.history.count_under(work.id) })
}

// `seen` keeps a member from clearing a report that was made after they opened the checklist.
export mutation record(
  user: User,
  edit db: State,
  edit tx: Tx,
  venue_id: Text,
  seen: Seen<List<Revision>>,
  answers: List<Answer>,
  day: Date,
) {
  claim if roles.is_member(user.role)
      and day <= haiti.today(tx.now)
      and are_new(old db, user, answers)
      and is_valid(old db, venue_id, seen.value, answers, day) {
    succeeds
  }

  claim if not roles.is_member(user.role) {
    fails calls.CallError(refusal) and refusal == access.not_a_member()
  }

  claim if succeeds {
    every it in answers { it.is_saved(:observed(it.spot), day, old db, db) }
  }

  claim if succeeds { are_fair(old db, venue_id, answers, answers.size) }
  claim if succeeds {
    are_new(old db, user, answers) and are_receipted(old db, db, user, answers)
  }

  claim if succeeds { seen.value == saved_flags(old db, venue_id) }
  claim if succeeds and round_proof.is_for(tx, user) { round_proof.follows_rules(old db, db, tx) }

  (member, today) = (access.member(user), haiti.today(tx.now))
  check_any(answers)
  take_once(edit db, user, answers)
  haiti.check_has_come(day, today)
  seen.check_unchanged(flags_at(db, member, venue_id))
  round.save(edit db, edit tx, Visit { member, venue_id, day }, answers)
}

data Visit { member: Member, venue_id: Text, day: Date }

Visit is round.Speaker {
  fn round(self) -> Round { Round { kind: :visit, venue_id: @venue_id, day: @day } }

  fn take_down(self, db: State, answer: Answer, author_id: Text, today: Date) -> PlacedWork {
    report = Report { spot: answer.spot, day: @day, author_id }
    if report.spot is :sold(_) { fail calls.invalid("Only a venue can report a sale.") }

    var placed = access.work_at(db, @member, @venue_id, answer.painting_id)
    answer.check_is_for(placed.stay)
    if report.day < placed.stay.left_on {
      fail calls.invalid("“\{title}” hadn't been left here by that day.", field: "day")
        .with_value("title", placed.painting.details.title)
    }

    closed_on = if report.spot is :gone { flags.last_closing(db, @member, placed.id) } else { none }
    placed.stay.observe(report, today, closed_on)
    placed
  }
}

// `flags` are those that the member was shown.
spec fn is_valid(
  db: State,
  venue_id: Text,
  flags: [Revision],
  answers: [Answer],
  day: Date,
) -> Bool {
  opaque

  flags == saved_flags(db, venue_id)
    and not answers.is_empty()
    and are_fair(db, venue_id, answers, answers.size)
    and every it in answers {
      placement.work_at(db, venue_id, it.painting_id) is some(work)
        and work.stay.left_on <= day
        and it.spot is not :sold(_)
    }
}
