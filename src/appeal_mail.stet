// Words and sends the notices that notices.stet has queued. One may go out days late, so it's
// worded from the appeal as it then stands. Nothing here has the right to read a vote.
import error
import smtp
import server/jobs { Queue }
import server/mail
import server/members { Member }
import ../share/measures { figure, in_utc, signed }
import ./access
import ./appeals
import ./mail_settings
import ./notices { Notice, Notices }
import ./state { Appeal, database, Stage, State }

data Letter { subject: Text, text: Text }

// Runs until the server stops. If mail is down or not set up, each notice is tried for three days.
pub fn send_notices() {
  Notices {}.run_calls(database, :one_peer, job => send(job.value))
}

fn send(notice: Notice) {
  member = database.members().get(notice.person_id) else return
  if member.disabled { return }
  written = letter(database.state(), notice, member, Clock.now()) else return
  address = smtp.Address.parse_international(member.name)
    else fail jobs.give_up(error.other("a member's address isn't valid"))
  mailer = mail_settings.mailer()
  link: Href = "{mail_settings.site_url()}/appeals/{notice.appeal_id}"
  message = smtp.Mail {
    sender: smtp.Mailbox { name: "", address: mailer.sender },
    to: [smtp.Mailbox { name: "", address }],
    subject: written.subject,
    text: "{written.text}\n\n{link}\n",
  }

  with mail.Transport = mailer.relay { jobs.require_sent(mail.try_send("", message)) }
}

// This is none if the notice is out of date.
fn letter(db: State, notice: Notice, member: Member, now: Moment) -> Letter? {
  appeal = db.appeals.get(notice.appeal_id) else panic("an appeal is kept for good")
  boat = on_one_line(db.boat(appeal.boat_id).name)
  if notice.topic is :ending { return result_letter(db, appeal, boat) }
  if not db.is_open(appeal) { return none }

  deadline = try deadline_text(db.stage(appeal, now))
  if notice.topic is :lodging {
    return Letter {
      subject: "{boat}'s handicap has been appealed",
      text: "{boat}'s handicap has been appealed, and its owners can reply. {deadline}",
    }
  }

  (panel, smallest) = (db.panel(appeal), db.season(appeal.season).rules.smallest_panel)
  is_short = panel.size < smallest
  news = if is_short {
    "{deadline} The panel has {panel.size} of the {smallest.with_noun("person", "people")} that it needs, so nobody can vote until an admin adds to the committee."
  } else {
    deadline
  }

  if notice.topic is :reminder {
    if not panel.has(member.id) or db.votes.has((notice.appeal_id, member.id)) { return none }
    Letter {
      subject: "You haven't voted on {boat}'s handicap",
      text: "You haven't voted on the appeal of {boat}'s handicap. {news}",
    }
  } else if notice.topic is :voting and panel.has(member.id) {
    Letter {
      subject: "Voting has opened on {boat}'s handicap",
      text: "You're on the panel for the appeal of {boat}'s handicap. {news}",
    }
  } else if is_short and access.is_admin(member.role) {
    Letter {
      subject: "The panel for {boat}'s appeal is short",
      text: "Voting has opened on the appeal of {boat}'s handicap. {news}",
    }
  } else {
    none
  }
}

fn result_letter(db: State, appeal: Appeal, boat: Str) -> Letter {
  if appeal.outcome is :expired(expiry) {
    return Letter {
      subject: "The appeal of {boat}'s handicap has expired",
      text: "The appeal of {boat}'s handicap has expired, since {appeals.why_expired(db, appeal, expiry.reason)}. That's no decision, so it changed nothing.",
    }
  }

  :decided(made) = appeal.outcome else panic("only a decision or an expiry is told of")
  Letter {
    subject: "The appeal of {boat}'s handicap has been decided",
    text: if made.change == 0 {
      "No change: {boat}'s handicap stays at {figure(made.handicap)}."
    } else {
      "{boat}'s handicap is adjusted by {signed(made.change)}, from {figure(made.handicap)} to {figure(made.handicap + made.change)}, for races that start after {in_utc(appeal.applies_after(made.change, made.at))}."
    },
  }
}

fn deadline_text(stage: Stage) -> Text? {
  match stage {
    :reply(until) =>
      "Voting opens on {in_utc(until)}, or sooner if every owner says \"Ready for the vote\"."
    :voting(some(until)) => "Voting closes on {in_utc(until)}."
    :voting(none) => "Voting stays open until the panel decides."
    :closed => none
  }
}

// A name can have control characters, and a mail with one in its subject can't be sent.
fn on_one_line(name: Str) -> Text {
  var line = ""
  for c in name.chars {
    line.push_char(if c < ' ' or c == '\u{7f}' { ' ' } else { c })
  }

  line
}
