// The mail that shows that an address is someone's: a code to join, and a link to choose a
// password. The server doesn't know its reader's language, so each mail has both.
import calls
import logging
import smtp
import server/email_codes
import server/jobs
import server/mail
import server/members
import server/password_reset
import ./mail_settings { Mailer }

// Keeps someone from waiting for a mail that can't come.
pub fn check_can_send() {
  _ = read_settings() catch _ { fail calls.forbidden("This site can't send email yet.") }
}

fn read_settings() -> (Mailer, Href) { (mail_settings.mailer(), mail_settings.site_url()) }

// Sends the codes to join until the server stops. `send_links` logs what's wrong with the settings.
pub fn send_codes<D: email_codes.Database>(database: D) {
  (mailer, _) = read_settings() catch _ { return }
  email_codes.send_codes(database, (address, code) => send_code(mailer, address, code))
}

// If this fails, it's called again later.
fn send_code(mailer: Mailer, address: smtp.Address, code: Str) {
  message = smtp.Mail {
    sender: smtp.Mailbox { name: "", address: mailer.sender },
    to: [smtp.Mailbox { name: "", address }],
    subject: "Tu código para registrarte / Your code to join",
    text: "{code}\n\n{code_text}",
  }

  with mail.Transport = mailer.relay { jobs.require_sent(mail.try_send("", message)) }
}

// Sends the links to choose a password until the server stops.
pub fn send_links<D: members.Database>(database: D) {
  (mailer, site_url) = read_settings() catch e {
    logging.warn("nobody can join, be invited or reset a password, since mail can't be sent: {e}")
    return
  }

  with mail.Transport = mailer.relay {
    password_reset.mail_codes(
      mailer.sender.as_str(),
      database,
      code => link_text(site_url, code, reset_text),
      subject: "Cambiá tu contraseña / Reset your password",
      invitation_text: code => link_text(site_url, code, invitation_text),
      invitation_subject: "Te invitaron al seminario / You're invited to the seminar",
    )
  }
}

// A browser doesn't send what follows the # to any server, so the code stays out of access logs.
fn link_text(site_url: Href, code: Str, instructions: Str) -> Text {
  link: Href = "{site_url}/reset#{code}"
  "{link}\n\n{instructions}"
}

const code_text = """
  Ingresá ese código dentro de una hora. Si no esperabas este correo, ignoralo.

  Enter that code within an hour. If you didn't expect this email, ignore it.
  """

const reset_text = """
  Para elegir una contraseña, abrí ese enlace dentro de una hora. Si no lo pediste, ignoralo.

  To choose a password, open that link within an hour. If you didn't ask for it, ignore it.
  """

const invitation_text = """
  Para sumarte al seminario, abrí ese enlace dentro de una semana y elegí una contraseña.

  To join the seminar, open that link within a week, and choose a password.
  """
