// Mail that tells a planner when someone else has changed their plans.
import error
import json { Json }
import smtp
import tasks
import server/backend { Tx }
import server/jobs
import server/mail
import ./access
import ./account
import ./mail_settings { Mailer }
import ./shifts
import ./state { database, State }

type Topic = asked | roster | ended

// `other_id` is the planner who asked, or the partner.
data Notice { topic: Topic, campaign_id: Text, to_id: Text, other_id: Text }

Notice is Json { is_saved = true }

// A notice waits here, and later changes may count on it. It moves to the outbox before its mail is
// written, so nothing counts on a mail that has already gone.
data Notices {}

Notices is jobs.Queue {
  name = "notices"
  Value = Notice
}

data Outbox {}

Outbox is jobs.Queue {
  name = "notices_outbox"
  Value = Notice
}

fn Notice.owner(self) -> Text { "{@topic.name}/{@campaign_id}/{@to_id}/{@other_id}" }

// A notice waits this long, so that a run of swaps makes one mail, and a withdrawn request none.
const delay = 5m

// This sees every change, so no mutation has to remember to tell anyone.
pub fn queue_for_change(before: State, after: State, edit tx: Tx) {
  for notice in notices_for(before, after) {
    invariant tx.now == old tx.now

    owner = notice.owner()
    if notice.to_id != tx.user_id and Notices {}.count_for(tx, owner) == 0 {
      Notices {}.add(edit tx, owner, notice)
    }
  }
}

fn notices_for(before: State, after: State) -> List<Notice> {
  var notices = List<Notice>()
  _ = after.requests.all_changes(before.requests, ((campaign_id, other_id, to_id), _, request) => {
    if request == :waiting {
      notices.push(Notice { topic: :asked, campaign_id, to_id, other_id })
    }

    true
  })

  _ = after.rosters.all_changes(before.rosters, (key, _, roster) => {
    notices.append(to_both(key, if roster is none { :ended } else { :roster }))
    true
  })

  // Shifts can move while each stays with the same partner.
  _ = after.campaigns.all_changes(before.campaigns, (id, was, now) => {
    if was is some(old_row)
        and now is some(row)
        and shifts.are_changed(old_row.details.timing, row.details.timing) {
      for key in after.rosters.all().under(id).keys() { notices.append(to_both(key, :roster)) }
    }

    true
  })

  notices
}

fn to_both(pair: state.PairKey, topic: Topic) -> List<Notice> {
  (campaign_id, first_id, second_id) = pair
  [
    Notice { topic, campaign_id, to_id: first_id, other_id: second_id },
    Notice { topic, campaign_id, to_id: second_id, other_id: first_id },
  ]
}

// This is none for news that's no longer true.
fn subject_of(db: State, notice: Notice, now: Moment) -> Text? {
  Notice { topic, campaign_id, to_id, other_id } = notice
  campaign = campaign_name(db, campaign_id)
  name = account.name_of(db, other_id)
  are_partners = db.partners.get((campaign_id, to_id)) == other_id
  is_waiting = db.requests.get((campaign_id, other_id, to_id)) == :waiting
  match topic {
    :asked if is_waiting and not access.has_finished(db, campaign_id, now) =>
      "{campaign}: {name} would like to share a seat with you"
    :roster if are_partners => "{campaign}: you have a new roster with {name}"
    :ended if not are_partners => "{campaign}: your partnership with {name} has ended"
    else => none
  }
}

pub fn campaign_name(db: State, id: Str) -> Text {
  db.campaigns.get(id)?.details.name else "A deleted campaign"
}

// Sends the notices until the server stops. account_mail.stet logs what's wrong with the settings.
pub fn send_all() {
  (mailer, site_url) = (mail_settings.mailer(), mail_settings.site_url()) catch _ { return }
  _ = tasks.all(
    () => Notices {}.run(database, :exact, job => check_due(job.added_at), move_to_outbox),
    () => Outbox {}.run_calls(database, :one_peer, job => send(mailer, site_url, job)),
  )
}

// This takes the place of a mail that the relay wouldn't take, so that an outage ends in one mail.
fn move_to_outbox(edit _db: State, edit tx: Tx, notice: Notice, _due: ()) {
  owner = notice.owner()
  if Outbox {}.first_for(tx, owner) is some(earlier) and earlier.earlier_tries > 0 {
    Outbox {}.cancel(edit tx, earlier)
  }

  Outbox {}.add(edit tx, owner, notice)
}

fn send(mailer: Mailer, site_url: Href, job: jobs.Job<Notice>) {
  subject = subject_of(database.state(), job.value, Clock.now()) else return
  link: Href = "{site_url}/campaigns/{job.value.campaign_id}/partner"
  mail_to_member(mailer, job.idempotency_key, job.value.to_id, subject, "{subject}.\n\n{link}\n")
}

// Puts a job off until its news has waited long enough.
pub fn check_due(since: Moment) {
  waited = Clock.now() - since
  if waited < delay { fail jobs.again_in(delay - waited) }
}

pub fn mail_to_member(mailer: Mailer, idempotency_key: Str, to_id: Str, subject: Str, text: Str) {
  member = database.members().get(to_id) else return
  if member.disabled { return }
  address =
    smtp.Address.parse_international(member.name) else fail jobs.give_up(error.other("bad address"))
  message = smtp.Mail {
    sender: smtp.Mailbox { name: "", address: mailer.sender },
    to: [smtp.Mailbox { name: "", address }],
    // A name may have a line break, but a subject can't.
    subject: subject.words().list().join(" "),
    text,
  }

  with mail.Transport = mailer.relay { jobs.require_sent(mail.try_send(idempotency_key, message)) }
}
