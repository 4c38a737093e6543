// The mail that shows that an address is someone's, with a link to choose a password.
import calls
import logging
import server/mail
import server/members
import server/password_reset
import ./mail_settings { Mailer }

// Keeps someone from waiting for a mail that can't come.
pub fn check_can_send() {
  _ = read_settings() catch _ { fail calls.forbidden("This site can't send email yet.") }
}

fn read_settings() -> (Mailer, Href) { (mail_settings.mailer(), mail_settings.site_url()) }

// Sends the links to choose a password until the server stops.
pub fn send_links<D: members.Database>(database: D) {
  (mailer, site_url) = read_settings() catch e {
    logging.warn("nobody can be invited or reset a password, since mail can't be sent: {e}")
    return
  }

  with mail.Transport = mailer.relay {
    password_reset.mail_codes(
      mailer.sender.as_str(),
      database,
      code => link_text(site_url, code, reset_text),
      subject: "Modpas ou / Votre mot de passe / Your password",
      invitation_text: code => link_text(site_url, code, invitation_text),
      invitation_subject: "Envitasyon / Invitation: Where My Paintings Hang",
    )
  }
}

// A browser doesn't send what follows the # to any server, so the code stays out of access logs.
fn link_text(site_url: Href, code: Str, explanation: Str) -> Text {
  link: Href = "{site_url}/reset#{code}"
  "{link}\n\n{explanation}\n"
}

const invitation_text = """
  Koperativ pent yo envite w. Ou gen yon semèn pou louvri lyen sa a epi chwazi yon modpas.
  La coopérative des peintres vous invite. Ouvrez ce lien d'ici une semaine pour choisir un mot de passe.
  The painters' cooperative has invited you. Open that link within a week to choose a password.
  """

const reset_text = """
  Ou gen inèdtan pou louvri lyen sa a epi chwazi yon modpas. Si se pa ou ki mande l, pa okipe l.
  Ouvrez ce lien d'ici une heure pour choisir un mot de passe. Si vous ne l'avez pas demandé, ignorez-le.
  Open that link within an hour to choose a password. If you didn't ask for it, ignore it.
  """
