// Words and sends the notices that notices.stet has queued. Nothing here has the right to read a
// vote.
import error
import smtp
import server/jobs { Queue }
import server/mail
import ../share/measures { figure, in_utc, signed }
import ./appeals
import ./mail_settings
import ./notices { Notice, Notices, Outlook }
import ./state { Appeal, database, Decision, Stage, State }

data Letter { subject: Text, text: Text }

// Runs until the server stops. If mail is down or not set up, each notice is tried for three days.
pub fn send_notices() {
  Notices {}.run_calls(database, :one_peer, job => send(job.value))
}

fn send(notice: Notice) {
  member = database.members().get(notice.person_id) else return
  if member.disabled { return }
  written = letter(database.state(), notice, member.role, Clock.now()) else return
  address = smtp.Address.parse_international(member.name)
    else fail jobs.give_up(error.other("a member's address isn't valid"))
  mailer = mail_settings.mailer()
  link: Href = "{mail_settings.site_url()}/appeals/{notice.appeal_id}"
  message = smtp.Mail {
    sender: smtp.Mailbox { name: "", address: mailer.sender },
    to: [smtp.Mailbox { name: "", address }],
    subject: written.subject,
    text: "{written.text}\n\n{link}\n",
  }

  with mail.Transport = mailer.relay { jobs.require_sent(mail.try_send("", message)) }
}

// This is none if the notice is out of date.
fn letter(db: State, notice: Notice, rank: Int, now: Moment) -> Letter? {
  appeal = db.appeals.get(notice.appeal_id) else panic("an appeal is kept for good")
  boat = on_one_line(db.boat(appeal.boat_id).name)
  match try notice.news(db, appeal, rank, now) {
    :lodged(stage) => Letter {
      subject: "{boat}'s handicap has been appealed",
      text: "{boat}'s handicap has been appealed, and its owners can reply. {deadline_text(stage)}",
    }
    :on_panel(outlook) => Letter {
      subject: "Voting has opened on {boat}'s handicap",
      text: "You're on the panel for the appeal of {boat}'s handicap. {outlook_text(outlook)}",
    }
    :not_voted(outlook) => Letter {
      subject: "You haven't voted on {boat}'s handicap",
      text: "You haven't voted on the appeal of {boat}'s handicap. {outlook_text(outlook)}",
    }
    :needs_people(outlook) => Letter {
      subject: "The panel for {boat}'s appeal is short",
      text: "Voting has opened on the appeal of {boat}'s handicap. {outlook_text(outlook)}",
    }
    :decided(decision) => Letter {
      subject: "The appeal of {boat}'s handicap has been decided",
      text: decision_text(appeal, decision, boat),
    }
    :expired(expiry) => Letter {
      subject: "The appeal of {boat}'s handicap has expired",
      text: "The appeal of {boat}'s handicap has expired, since {appeals.why_expired(db, appeal, expiry.reason)}. That's no decision, so it changed nothing.",
    }
  }
}

fn decision_text(appeal: Appeal, made: Decision, boat: Str) -> Text {
  if made.change == 0 {
    return "No change: {boat}'s handicap stays at {figure(made.handicap)}."
  }

  "{boat}'s handicap is adjusted by {signed(made.change)}, from {figure(made.handicap)} to {figure(made.handicap + made.change)}, for races that start after {in_utc(appeal.applies_after(made.change, made.at))}."
}

fn outlook_text(outlook: Outlook) -> Text {
  deadline = deadline_text(outlook.stage)
  short = outlook.shortage else return deadline
  "{deadline} The panel has {short.people} of the {short.needed.with_noun("person", "people")} that it needs, so nobody can vote until an admin adds to the committee."
}

fn deadline_text(stage: Stage) -> Text {
  match stage {
    :reply(until) =>
      "Voting opens on {in_utc(until)}, or sooner if every owner says \"Ready for the vote\"."
    :voting(some(until)) => "Voting closes on {in_utc(until)}."
    :voting(none) => "Voting stays open until the panel decides."
    :closed => panic("a notice is dropped once voting has closed")
  }
}

// A name can have control characters, and a mail with one in its subject can't be sent.
fn on_one_line(name: Str) -> Text {
  var line = ""
  for c in name.chars {
    line.push_char(if c < ' ' or c == '\u{7f}' { ' ' } else { c })
  }

  line
}
