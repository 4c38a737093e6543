// Mail for those who won't think to look: a contact whose confirmation is due, and a painter whose
// work has been reported missing or sold. A mail has only a link, so it shows nothing to the wrong
// reader.
import error
import json { Json }
import smtp
import time { Date }
import server/backend { Tx }
import server/jobs
import server/mail
import ./access
import ./haiti
import ./mail_settings { Mailer }
import ./painting { PlacedWork }
import ./state { database, State }
import ./stay { Spot }

pub type Topic =
  | confirmation_due
  | reported_missing(painting_id: Text)
  | reported_sold(painting_id: Text)

pub data Notice { user_id: Text, topic: Topic }

pub Notice is Json { is_saved = true }

data Notices {}

Notices is jobs.Queue {
  name = "notices"
  Value = Notice
}

// What its painter should hear, if anything, once `answer` has been taken down in the work's stay.
pub fn news_of(placed: PlacedWork, answer: Spot) -> Notice? {
  topic: Topic = match answer {
    :sold(_) if placed.is_newly_said_sold() or placed.is_newly_flagged() =>
      :reported_sold(placed.id)
    :gone if placed.is_newly_flagged() => :reported_missing(placed.id)
    else => return none
  }

  Notice { user_id: placed.painter_id, topic }
}

pub fn tell_painters(edit tx: Tx, news: [Notice]) {
  for notice in news {
    if notice.user_id != tx.user_id { Notices {}.add(edit tx, notice.user_id, notice) }
  }
}

// Runs until the server stops.
pub fn remind_each_monday() {
  jobs.daily(database, "reminders", haiti.time_zone(), remind_contacts, hour: reminder_hour)
}

const monday = 1
const reminder_hour = 9

// The last Monday whose hour for reminders has come.
fn reminder_week(now: Moment) -> Date {
  local = haiti.time_zone().to_local(now)
  day = local.date.day_number() - if local.time.hour < reminder_hour { 1 } else { 0 }
  Date.from_day_number(day - (Date.from_day_number(day).weekday() - monday))
}

// This runs each day, and also at a start if the server was off at its hour.
fn remind_contacts(edit db: State, edit tx: Tx) {
  week = reminder_week(tx.now)
  reminded = replace(edit db.reminded_week, week) else reminder_week(tx.now - 24h)
  if week <= reminded { return }

  today = haiti.today(tx.now)
  for (user_id, venue_id) in db.contacts.all().to_list() {
    if access.is_confirmation_due(db, venue_id, today) {
      Notices {}.add(edit tx, user_id, Notice { user_id, topic: :confirmation_due })
    }
  }
}

// Runs until the server stops. `account_mail.send_links` logs what's wrong with the settings.
pub fn send_queued() {
  (mailer, site_url) = (mail_settings.mailer(), mail_settings.site_url()) catch _ { return }
  Notices {}.run_calls(database, :one_peer, job => send(mailer, site_url, job))
}

fn send(mailer: Mailer, site_url: Href, job: jobs.Job<Notice>) {
  reader = database.members().get(job.value.user_id) else return
  if reader.disabled or reader.invited { return }

  address =
    smtp.Address.parse_international(reader.name) else fail jobs.give_up(error.other("bad address"))
  (subject, text) = wording(job.value.topic, site_url)
  sender = smtp.Mailbox { name: "", address: mailer.sender }
  email = smtp.Mail { sender, to: [smtp.Mailbox { name: "", address }], subject, text }
  jobs.require_sent(mail.try_send_smtp(mailer.relay, job.idempotency_key, email))
}

// The server doesn't know which language someone reads, so a mail has all three.
fn wording(topic: Topic, site_url: Href) -> (Text, Text) {
  match topic {
    :confirmation_due => {
      link: Href = "{site_url}/confirm"
      (
        "Ki kote tablo yo ye? / Où sont les tableaux ? / Where are the paintings?",
        "{link}\n\n{due_text}\n",
      )
    }
    :reported_missing(painting_id) => {
      link: Href = "{site_url}/paintings/{painting_id}"
      (
        "Yon tablo disparèt / Un tableau manque / A painting is missing",
        "{link}\n\n{missing_text}\n",
      )
    }
    :reported_sold(painting_id) => {
      link: Href = "{site_url}/paintings/{painting_id}"
      (
        "Yo siyale yon vant / Une vente est signalée / A sale was reported",
        "{link}\n\n{sold_text}\n",
      )
    }
  }
}

const due_text = """
  Tanpri louvri lyen sa a pou di pent yo ki kote tablo yo te kite avè w yo ye.
  Merci d'ouvrir ce lien pour dire aux peintres où sont les tableaux qu'ils vous ont confiés.
  Please open that link to tell the painters where the works that they left with you are.
  """

const missing_text = """
  Gen moun ki siyale youn nan tablo w yo disparèt. Louvri lyen sa a pou wè detay yo.
  Un de vos tableaux a été signalé manquant. Ouvrez ce lien pour en savoir plus.
  One of your paintings has been reported missing. Open that link to see what's known.
  """

const sold_text = """
  Yon etablisman di li vann youn nan tablo w yo. Louvri lyen sa a pou anrejistre vant lan.
  Un lieu dit avoir vendu un de vos tableaux. Ouvrez ce lien pour enregistrer la vente.
  A venue says that it has sold one of your paintings. Open that link to record the sale.
  """
