// What a painter records of a sale at a venue.
import calls { Seen }
import server/backend { Tx, User }
import ./access
import ./haiti
import ./history
import ./painting { Entry, Note, Work }
import ./sale { Sale, Terms }
import ./state { State }
import ./studio
import ./works { Revision }

export mutation record(
  user: User,
  edit db: State,
  edit tx: Tx,
  seen: Seen<Revision>,
  terms: Terms,
  note: Note = "",
) {
  id = seen.value.painting_id
  var painting = access.own_painting(db, user, id)
  seen.check_unchanged(Revision(db, id))
  venue_id = painting.stay()?.venue_id else fail studio.does_not_fit()

  day = haiti.today(tx.now)
  entry = Entry {
    event: :settled(:sold),
    day,
    recorded_on: day,
    author_id: user.id,
    venue_id,
    note,
    terms,
  }

  painting.whereabouts = :sold_at_venue(Sale { venue_id, terms, day, recorded_at: tx.now })
  history.record(edit db, Work { id, painter_id: user.id, painting }, entry)
}
