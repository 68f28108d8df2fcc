// Tells a customer by email when the engineer has decided on their request. The mail is queued in
// the same change as the decision, so a refused approval sends nothing, and a crash loses none.
import error
import json { Json }
import smtp
import server/jobs
import server/mail
import server/saved_state { Tx }
import ../share/blocks
import ./mail_settings { Mailer }
import ./state { Request, database, is_sample, is_unjoined }

data Letter { to: Text, subject: Text, text: Text }
Letter is Json { is_saved = true }

data Letters {}

Letters is jobs.Queue {
  name = "decision_mail"
  Value = Letter
}

pub fn queue(edit tx: Tx, customer_id: Str, decided: Request) {
  claim before post(_, _, letter) { letter == letter_about(decided) }
  claim post.calls.size == if is_sample(customer_id) or is_unjoined(customer_id) { 0 } else { 1 }
  claim never uses jobs.Queue.add except [post]

  // Nobody has confirmed either one's address.
  if is_sample(customer_id) or is_unjoined(customer_id) { return }

  post(edit tx, "{customer_id} {decided.block.text()}", letter_about(decided))
}

// Letters are retried in any order, so this one replaces any on its topic that hasn't gone yet.
// Otherwise a customer's last mail could say that a revoked block is approved.
fn post(edit tx: Tx, topic: Str, letter: Letter) {
  Letters {}.remove_for(edit tx, topic)
  Letters {}.add(edit tx, topic, letter)
}

// This is given just the one request, so it can't tell of another.
fn letter_about(decided: Request) -> Letter {
  claim result.to == decided.email
  claim result.subject == "{decided.status.label}: {decided.block.text()}"

  Request { block, status, note, email, .. } = decided
  span: Text = "{blocks.dotted(block.first)} to {blocks.dotted(block.last())}"
  var text: Text =
    "Our engineer has {status.name} your block {block.text()}, which runs from {span}.\n\n"
  if not note.is_empty() { text.add("The engineer's note:\n{note}\n\n") }

  Letter { to: email, subject: "{status.label}: {block.text()}", text }
}

// Sends the queued mail until the server stops. Without the settings it waits in the queue, and
// `account_mail.send_links` logs what's wrong with them.
pub fn send_queued() {
  (mailer, site_url) = (mail_settings.mailer(), mail_settings.site_url()) catch _ { return }

  // A letter that's already on its way can't be replaced, so the next on its topic waits for it.
  options = jobs.Options { max_concurrent_per_owner: 1 }
  Letters {}.run_calls(database, :one_peer, job => send(mailer, site_url, job), options: options)
}

fn send(mailer: Mailer, site_url: Href, job: jobs.Job<Letter>) {
  claim before mail.try_send_smtp(_, _, message) {
    message.to is [only]
      and some(only.address) == smtp.Address.parse_international(job.value.to)
      and message.cc.is_empty()
      and message.bcc.is_empty()
      and message.subject == job.value.subject
      and message.text.starts_with(job.value.text)
  }

  claim never uses saved_state.Store  // So it can't add anything from another request.

  Letter { to, subject, text } = job.value
  address = smtp.Address.parse_international(to) else fail jobs.give_up(error.other("bad address"))
  link: Href = "{site_url}/requests"
  message = smtp.Mail {
    sender: smtp.Mailbox { name: "Block Party", address: mailer.sender },
    to: [smtp.Mailbox { name: "", address }],
    subject,
    text: "{text}All of your requests are at {link}\n",
  }

  jobs.require_sent(mail.try_send_smtp(mailer.relay, job.idempotency_key, message))
}
