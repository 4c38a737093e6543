// Paintings as members see them.
import json { Json }
import time { Date }
import server/backend { Now, User }
import ./access { Member }
import ./account
import ./flags { ShownFlag }
import ./haiti
import ./history { ShownEntry }
import ./money { Amount, Currency, Percent }
import ./painting { Details, Outcome, Work }
import ./placement
import ./sale { Credit, Sale, Terms }
import ./state { State }
import ./stay { Report, Spot, Stay }

pub data ShownReport { spot: Spot, day: Date, author: Text }

pub data ShownStay {
  id: Text,
  venue_id: Text,
  venue: Text,
  left_on: Date,
  last_seen: Date,
  days_unseen: Int,
  venue_word: ShownReport?,
  member_word: ShownReport?,
  flag: ShownFlag?,
  is_contradicted: Bool,
}

// Open pages and other callers know it by its earlier name.
pub ShownStay is Json { flag as "missing" }

pub type Status = with_painter | at_venue | sold | lost

pub data ShownWork {
  key id: Text,
  painter: Text,
  details: Details,
  photo_version: Int?,
  status: Status,
  stay: ShownStay?,
}

// How much had happened to a painting when it was shown.
pub data Revision { painting_id: Text, entry_count: Int }

pub fn Revision.new(db: State, painting_id: Str) -> Revision {
  Revision { painting_id, entry_count: db.history.count_under(painting_id) }
}

pub data ShownSale {
  venue_id: Text,
  venue: Text,
  day: Date,
  terms: Terms,
  commission_amount: Int,
  share: Int,
  paid: Int,
  written_off: Int,
  owed: Int,
  credits: List<Credit>,
}

// What the form for a sale starts with.
pub data Offer { price: Amount?, currency: Currency, commission: Percent }

pub data WorkPage {
  work: ShownWork,
  sale: ShownSale?,
  offer: Offer?,  // while it's at a venue
  history: List<ShownEntry>,
  revision: Revision,
  is_mine: Bool,
  outcomes: List<Outcome>,  // the ways in which its painter could settle it
  today: Date,
}

export query mine(user: User, db: State, now: Now) -> List<ShownWork> {
  member = access.member(user)
  most_worrying_first(db, member, access.own_works(db, member), haiti.today(now))
}

export query all(user: User, db: State, now: Now) -> List<ShownWork> {
  member = access.member(user)
  most_worrying_first(db, member, access.works(db, member), haiti.today(now))
}

export query one(user: User, db: State, now: Now, id: Text) -> WorkPage {
  (member, today) = (access.member(user), haiti.today(now))
  work = access.work(db, member, id)
  (painting, place) = (work.painting, work.painting.whereabouts)
  WorkPage {
    work: show(db, member, work, today),
    sale: painting.sale().map(sale => show_sale(db, member, sale)),
    offer: painting.stay().map(stay => offer(db, member, painting.details, stay)),
    history: history.newest_first(db, member, id),
    revision: Revision(db, id),
    is_mine: work.painter_id == member.id,
    outcomes: Outcome.all.filter(it => place.settled(it) is not none or place.needs_terms(it)),
    today,
  }
}

fn offer(db: State, member: Member, details: Details, stay: Stay) -> Offer {
  commission = access.venue(db, member, stay.venue_id).details.commission
  if stay.venue_word?.spot is some(:sold(said)) {
    Offer { price: said.amount, currency: said.currency, commission }
  } else {
    Offer { price: details.price, currency: details.currency, commission }
  }
}

fn show_sale(db: State, member: Member, sale: Sale) -> ShownSale {
  claim if succeeds {
    result.commission_amount + result.share == sale.terms.price
      and result.paid + result.written_off + result.owed == result.share
      and min(result.paid, min(result.written_off, result.owed)) >= 0
  }

  ShownSale {
    venue_id: sale.venue_id,
    venue: access.venue(db, member, sale.venue_id).details.name,
    day: sale.day,
    terms: sale.terms,
    commission_amount: sale.terms.commission_amount(),
    share: sale.terms.share(),
    paid: sale.paid(),
    written_off: sale.written_off(),
    owed: sale.owed(),
    credits: sale.credits,
  }
}

pub fn at_venue(db: State, member: Member, venue_id: Str, today: Date) -> List<ShownWork> {
  claim if succeeds { lists_works_at(db, venue_id, result) }

  there = access.works_at(db, member, venue_id).map(placed => placed.work())
  most_worrying_first(db, member, there, today)
}

// Each work that's at the venue is shown just once, and no other is.
pub spec fn lists_works_at(db: State, venue_id: Text, shown: [ShownWork]) -> Bool {
  opaque

  is_permutation(shown.map(work => work.id), placement.ids_at(db, venue_id))
}

fn most_worrying_first(db: State, member: Member, works: [Work], today: Date) -> List<ShownWork> {
  claim if succeeds {
    is_permutation(result.map(work => work.id), works.map(work => work.id))
  }

  works
    .map(work => show(db, member, work, today))
    .sorted_by(
      work => (
        work.stay?.flag is none,
        work.stay?.is_contradicted != true,
        -(work.stay?.days_unseen else -1),
      )
    )
}

fn show(db: State, member: Member, work: Work, today: Date) -> ShownWork {
  claim if succeeds { result.id == work.id }

  ShownWork {
    id: work.id,
    painter: account.name_of(db, work.painter_id),
    details: work.painting.details,
    photo_version: work.painting.photo?.version,
    status: match work.painting.whereabouts {
      :with_painter => :with_painter
      :at_venue(_) => :at_venue
      :sold_at_venue(_) | :sold => :sold
      :lost => :lost
    },
    stay: work.painting.stay().map(stay => show_stay(db, member, work.id, stay, today)),
  }
}

fn show_stay(db: State, member: Member, id: Text, stay: Stay, today: Date) -> ShownStay {
  ShownStay {
    id: stay.id,
    venue_id: stay.venue_id,
    venue: access.venue(db, member, stay.venue_id).details.name,
    left_on: stay.left_on,
    last_seen: stay.last_seen,
    days_unseen: stay.days_unseen(today),
    venue_word: stay.venue_word.map(report => show_report(db, report)),
    member_word: stay.member_word.map(report => show_report(db, report)),
    flag: flags.show(db, member, id, stay),
    is_contradicted: stay.is_contradicted(),
  }
}

pub fn show_report(db: State, report: Report) -> ShownReport {
  ShownReport { spot: report.spot, day: report.day, author: account.name_of(db, report.author_id) }
}
