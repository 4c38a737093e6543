// Saving a round of answers, which goes the same way for a venue's confirmation as for a member's
// visit.
import calls
import time { Date }
import server/backend { Tx }
import ./access
import ./answers { Answer, are_fair, given_twice, is_first_refusal, stay_has_ended }
import ./haiti
import ./history
import ./notices { Notice }
import ./painting { Entry, Event, PlacedWork }
import ./placement
import ./round_proof
import ./state { State }
import ./stay { Spot }

pub type Kind = confirmation | visit

pub data Round { kind: Kind, venue_id: Text, day: Date }

// What a contact and a member each do in their own way. It isn't a variant, so that a visit has no
// path to a contact's lookups, or a confirmation to a member's.
pub trait Speaker {
  round(self) -> Round

  // Finds the answer's work, and returns it with the answer taken down in its stay.
  take_down(self, db: State, answer: Answer, author_id: Text, today: Date) -> PlacedWork
    fails calls.CallError
    proved require @round().is_timely(today)
    claim succeeds == @round().accepts(db, answer)
    claim if fails refusal { @round().explains(db, answer, refusal) }
    claim if succeeds {
      result.id == answer.painting_id and round_proof.is_from_row(db, result)
    }
    claim if succeeds {
      entry = @round().entry(answer, author_id, today)
      round_proof.is_lawful_report(db, result, entry, @round().speaks_for())
    }
}

// Saves the answers in order, and mails the painters who should hear of them.
pub fn save<S: Speaker>(edit db: State, edit tx: Tx, speaker: S, answers: [Answer]) {
  spec round = speaker.round()
  proved require round.is_timely(haiti.today(tx.now))
  claim succeeds
    == (are_fair(old db, round.venue_id, answers, answers.size)
      and every it in answers { round.accepts(old db, it) })
  claim if fails refusal and round.kind is :confirmation {
    is_first_refusal(old db, round.venue_id, answers, refusal)
  }

  claim if succeeds {
    every it in answers {
      it.is_saved(round.kind.event(it.spot), round.day, old db, db)
    }
  }

  claim if succeeds and round.is_by_caller(old db, tx) { round_proof.follows_rules(old db, db, tx) }

  today = haiti.today(tx.now)
  spec original = db
  var answered = Set<Text>(), news = List<Notice>()
  for done, answer in answers {
    invariant every id: Text {
      answered.has(id) == answers[..done].any(it => it.painting_id == id)
    }

    invariant are_fair(original, round.venue_id, answers, done)
    invariant every it in answers[..done] { round.accepts(original, it) }
    invariant every it in answers[..done] {
      it.is_saved(round.kind.event(it.spot), round.day, original, db)
    }

    invariant round_proof.has_saved(answers[..done], original, db)
    invariant if round.is_by_caller(original, tx) { round_proof.follows_rules(original, db, tx) }

    // The store's rules compare a change's start with its end, so they allow one report on a work.
    if answered.has(answer.painting_id) { fail given_twice() }
    answered.add(answer.painting_id)

    proof round_proof.tells_if_answered(answer.painting_id, answers[..done], original, db)
    spec before = db
    notice = save_one(edit db, tx, speaker, answer, today)
    proof round_proof.step_saves_answer(answers, done, original, before, db)
    proof round_proof.step_follows_rules(answer.painting_id, original, before, db, tx)
    if notice is some(it) { news.push(it) }
  }

  notices.tell_painters(edit tx, news)
}

// Returns what the work's painter should hear of it.
fn save_one<S: Speaker>(
  edit db: State,
  tx: Tx,
  speaker: S,
  answer: Answer,
  today: Date,
) -> Notice? {
  spec round = speaker.round()
  proved require today == haiti.today(tx.now) and round.is_timely(today)
  claim succeeds == round.accepts(old db, answer)
  claim if fails refusal { round.explains(old db, answer, refusal) }
  claim if succeeds {
    answer.is_saved(round.kind.event(answer.spot), round.day, old db, db)
  }

  claim if succeeds { round_proof.is_one_step(answer.painting_id, old db, db) }
  claim if succeeds and round.is_by_caller(db, tx) {
    round_proof.is_lawful_step(answer.painting_id, old db, db, tx)
  }

  placed = speaker.take_down(db, answer, tx.user_id, today)
  entry = speaker.round().entry(answer, tx.user_id, today)
  spec before = db
  history.record(edit db, placed.work(), entry)
  proof round_proof.saved_report_is_lawful(placed, entry, round.speaks_for(), before, db, tx)
  notices.news_of(placed, answer.spot)
}

fn Round.entry(self, answer: Answer, author_id: Text, today: Date) -> Entry {
  event = @kind.event(answer.spot)
  Entry { event, day: @day, recorded_on: today, author_id, venue_id: @venue_id, note: answer.note }
}

fn Kind.event(self, spot: Spot) -> Event {
  match self {
    :confirmation => :confirmed(spot)
    :visit => :observed(spot)
  }
}

// Only a visit may be recorded late.
spec fn Round.is_timely(self, today: Date) -> Bool {
  if @kind is :visit { @day <= today } else { @day == today }
}

// A visit can't report a sale, or be from before the work was left.
spec fn Round.accepts(self, db: State, answer: Answer) -> Bool {
  placement.work_at(db, @venue_id, answer.painting_id) is some(work)
    and work.stay.id == answer.stay_id
    and (@kind is :confirmation or (answer.spot is not :sold(_) and work.stay.left_on <= @day))
}

// Only a contact's refusals are pinned down, since they mustn't tell of a work that's elsewhere.
spec fn Round.explains(self, db: State, answer: Answer, refusal: calls.CallError) -> Bool {
  is_there = placement.work_at(db, @venue_id, answer.painting_id) is not none
  @kind is :visit or refusal == if is_there { stay_has_ended() } else { access.not_at_venue() }
}

spec fn Round.speaks_for(self) -> Text? {
  if @kind is :confirmation { @venue_id } else { none }
}

spec fn Round.is_by_caller(self, db: State, tx: Tx) -> Bool {
  round_proof.is_speaking_for(@speaks_for(), db, tx)
}
