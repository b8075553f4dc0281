// The email that tells a tester which of their checks a new candidate has reopened. It's written
// and saved with the candidate, and sent afterward.
import error
import json { Json }
import settings
import smtp
import server/backend { Tx }
import server/jobs
import server/mail
import ../share/wording
import ./choices
import ./mail_settings { Mailer }
import ./repeats { Repeat }
import ./rows { Candidate, Release }
import ./state { State, Viewer, database }

// The address and the link are left until it's sent.
data Letter { user_id: Text, release_id: Text, subject: Text, text: Text }
Letter is Json { is_saved = true }

data Letters {}

Letters is jobs.Queue {
  name = "reopened checks"
  Value = Letter
}

// `changes` names the areas that the candidate changed.
pub fn queue(db: State, edit tx: Tx, viewer: Viewer, candidate: Candidate, changes: Str) {
  // Mail is no reason to refuse a candidate.
  claim succeeds

  // Letters that waited for the site to be set up would be stale by then.
  if not settings.Given<mail_settings.Setup>.get().can_send { return }
  for share in repeats.shares(db, viewer, candidate.number) {
    count = share.repeats.size.with_commas()
    Letters {}.add(edit tx, viewer.release_id, Letter {
      user_id: share.user_id,
      release_id: viewer.release_id,
      subject: "{viewer.release.name}: {candidate.name} reopens {count} of your checks",
      text: text(viewer.release, candidate, changes, share.repeats),
    })
  }
}

fn text(release: Release, candidate: Candidate, changes: Str, listed: [Repeat]) -> Text {
  var written = on_one_line("{candidate.name} changed {changes}. Please repeat:") + "\n\n"
  for repeat in listed {
    there = wording.on(choices.names(release.platforms, repeat.platforms.filter_map(id => id)))
    written.add(on_one_line("- {repeat.title}{there}") + "\n")
  }

  if not candidate.note.is_blank() { written.add("\nNotes for testers:\n{candidate.note}\n") }
  written
}

// Sends the letters until the server stops. account_mail.stet logs what's wrong with the settings.
pub fn send_queued() {
  (mailer, site_url) = mail_settings.read_all() catch _ { return }
  options = jobs.Options { give_up: :not_ever }
  Letters {}.run_calls(database, :one_peer, job => send(mailer, site_url, job), options: options)
}

// If this fails, it's called again later.
fn send(mailer: Mailer, site_url: Href, job: jobs.Job<Letter>) {
  claim before mail.try_send_smtp(_, _, _) { last State.may_mail(_, _, _) returned true }

  letter = job.value
  member = database.members().get(letter.user_id) else return
  if not database.state().may_mail(member, letter.release_id) { return }
  address = smtp.Address.parse_international(member.name)
    else fail jobs.give_up(error.other("mail: that account's name isn't an email address"))

  link: Href = "{site_url}/releases/{letter.release_id}"
  message = smtp.Mail {
    sender: smtp.Mailbox { name: "", address: mailer.sender },
    to: [smtp.Mailbox { name: "", address }],
    subject: on_one_line(letter.subject),
    text: "{letter.text}\nOpen the checklist:\n{link}\n",
  }

  jobs.require_sent(mail.try_send_smtp(mailer.relay, job.idempotency_key, message))
}

// A name or a title may hold a control character or a line break. A subject can't, and in the text
// it would make a false line.
fn on_one_line(typed: Str) -> Text {
  var line = ""
  for char in typed.chars {
    line.push_char(if Int(char) is 0..=0x1F | 0x7F..=0x9F | 0x2028 | 0x2029 { ' ' } else { char })
  }

  line
}
