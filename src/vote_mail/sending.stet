// Words and sends the emails about votes.
import error
import smtp
import zone { Zone }
import server/backend
import server/jobs { Queue }
import server/mail
import ../../share/turnout
import ../mail_settings { Mailer }
import ../state { database }
import ./contents { Email }
import ./outbox { Outbox, Owed }

// This runs until the server stops. With bad settings, which `account_mail.send_links` logs, the
// emails wait for a start that has good ones.
pub fn send_owed() {
  (mailer, site_url) = (mail_settings.mailer(), mail_settings.site_url()) catch _ { return }
  Outbox {}.run_calls(database, :one_peer, job => send(mailer, site_url, job.value))
}

fn current_email(owed: Owed) -> Email? {
  contents.email_for(database.state(), database.members(), Clock.now(), owed)
}

// If this fails, it's called again, for three days.
fn send(mailer: Mailer, site_url: Href, owed: Owed) {
  email = current_email(owed) else return
  address = smtp.Address.parse_international(email.to)
    else fail jobs.give_up(error.other("an account's address can't be mailed"))
  (subject, paragraphs) = worded(email, site_url, backend.server_zone())
  message = smtp.Mail {
    sender: smtp.Mailbox { name: "Repainting by Veto", address: mailer.sender },
    to: [smtp.Mailbox { name: "", address }],
    subject,
    text: paragraphs.join("\n\n") + "\n",
  }

  // A relay may be slow, so this asks again just before it takes the mail. Two tries can differ, so
  // they share no key.
  verdict = mail.try_send_smtp_if(mailer.relay, "", message, () => current_email(owed) == email)

  // The queue would give up at once on a refusal, but that may only mean a spent quota.
  if verdict is :give_up(refusal, _) { fail error.other("the relay refused a mail: {refusal}") }
  jobs.require_sent(verdict)
}

// Returns the subject and the paragraphs.
fn worded(email: Email, site_url: Href, local: Zone) -> (Text, List<Text>) {
  building = email.building
  link: Href = "{site_url}/votes/{email.vote_id}"
  account_link: Href = "{site_url}/account"
  way_out = "You can turn reminders and results off, and on again, at {account_link}"
  match email.news {
    :reminder(household, closes_at) => (
      "{building}: your household hasn't ranked yet",
      [
        "{household}, {building}, hasn't ranked the color schemes yet.",
        "Voting closes on {written(closes_at, local)}.",
        "Rank them at {link}",
        way_out,
      ],
    )
    :result(winner, runner_up, ranked_count, household_count) => (
      "{building}: the result",
      [
        "Voting has closed at {building}. {placings(winner, runner_up)}",
        "{turnout.in_words(ranked_count, household_count)}.",
        "See the result at {link}",
        way_out,
      ],
    )
    :reset(household, closing) => (
      "{building}: your household was reset",
      [
        "The housing office has reset {household}, {building}. That removed its people, and any ranking that it had was discarded.",
        "You need a new letter to join it again. Ask the office if you don't get one.",
        match closing {
          :ahead(at) => "Voting now closes on {written(at, local)}."
          :past(at) => "Voting closed on {written(at, local)}."
        },
      ],
    )
  }
}

fn placings(winner: Text?, runner_up: Text?) -> Text {
  first = winner else return turnout.nobody_ranked
  second = runner_up else return "The winner is {first}."
  "The winner is {first}. The runner-up is {second}."
}

// Some zones have only a number for a name, such as +04.
fn written(moment: Moment, local: Zone) -> Text {
  name = local.offset_at(moment).name
  prefix = if name.starts_with("+") or name.starts_with("-") { "UTC" } else { "" }
  "{local.format("%-d %B %Y at %H:%M", moment)} {prefix}{name}"
}
