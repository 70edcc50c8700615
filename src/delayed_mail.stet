// The five-minute rule, which all mail about a campaign follows. notices.stet and
// stand_in_mail.stet say what's news and how to word it, and each has the two queues used here.
//
// 1. News waits in the first queue for five minutes. Later changes add to it, and don't put it off.
// 2. It then moves to the outbox, so a change after that gets a mail of its own, even if the relay
//    has yet to confirm this one.
// 3. Its mail is written at each try, from the data as it is then. So that leaves out whatever is
//    no longer news, and isn't sent if nothing is left.
import error
import smtp
import tasks
import server/backend { Tx }
import server/jobs
import server/mail
import ./mail_settings { Mailer }
import ./state { database, State }

// News waits this long, so that a run of swaps makes one mail, and a withdrawn request none.
const delay = 5m

// News for one planner.
pub trait Mailable: Owned + Copy + Equal {
  reader_id(self) -> Text uses nothing

  // News that has the same key goes in one mail.
  merge_key(self) -> Text uses nothing
  add_earlier(edit self, earlier: Self) uses nothing

  // When the first of it happened. News that's never added to can leave that to its job.
  began(self) -> Moment? uses nothing

  // This is none if nothing in it is still news.
  letter(self, db: State, now: Moment) -> Letter? uses nothing
}

// The mail puts the campaign's name before its subject and each sentence, and ends with a link to
// that screen of the campaign.
pub data Letter { campaign_id: Text, subject: Text, sentences: List<Text>, screen: Text }

// Call this in the change that the news is about. Nobody is told of their own change.
pub fn queue<N: Mailable, Pending: jobs.Queue of N>(pending: Pending, edit tx: Tx, take news: N) {
  if news.reader_id() == tx.user_id { return }
  key = news.merge_key()

  // A job that this release can't read is left for the one that wrote it.
  if (pending.first_for(tx, key) catch _ { none }) is some(earlier) {
    news.add_earlier(earlier.value)
    if news == earlier.value { return }
    pending.remove_for(edit tx, key)
  }

  pending.add(edit tx, key, news)
}

// Sends the news until the server stops. account_mail.stet logs what's wrong with the settings.
pub fn send_all<N: Mailable, Pending: jobs.Queue of N, Outbox: jobs.Queue of N>(
  pending: Pending,
  outbox: Outbox,
) {
  (mailer, site_url) = (mail_settings.mailer(), mail_settings.site_url()) catch _ { return }
  _ = tasks.all(
    () => pending.run(
      database,
      :exact,
      job => check_due(job.value.began() else job.added_at),
      (_, tx, news, _) => move_to_outbox(outbox, edit tx, news),
    ),
    () => outbox.run_calls(database, :one_peer, job => send(mailer, site_url, job)),
  )
}

// Puts a job off until its news has waited long enough.
fn check_due(since: Moment) {
  waited = Clock.now() - since
  if waited < delay { fail jobs.again_in(delay - waited) }
}

// This takes in a mail that the relay wouldn't take, so that an outage ends in one mail.
fn move_to_outbox<N: Mailable, Outbox: jobs.Queue of N>(outbox: Outbox, edit tx: Tx, take news: N) {
  key = news.merge_key()
  if outbox.first_for(tx, key) is some(earlier) and earlier.earlier_tries > 0 {
    news.add_earlier(earlier.value)
    outbox.cancel(edit tx, earlier)
  }

  outbox.add(edit tx, key, news)
}

fn send<N: Mailable>(mailer: Mailer, site_url: Href, job: jobs.Job<N>) {
  letter = job.value.letter(database.state(), Clock.now()) else return
  member = database.members().get(job.value.reader_id()) else return
  if member.disabled { return }
  address =
    smtp.Address.parse_international(member.name) else fail jobs.give_up(error.other("bad address"))
  (subject, text) = written(database.state(), site_url, letter)
  message = smtp.Mail {
    sender: smtp.Mailbox { name: "", address: mailer.sender },
    to: [smtp.Mailbox { name: "", address }],
    subject,
    text,
  }

  with mail.Transport = mailer.relay {
    jobs.require_sent(mail.try_send(job.idempotency_key, message))
  }
}

// Returns the mail's subject and its text.
fn written(db: State, site_url: Href, letter: Letter) -> (Text, Text) {
  campaign = db.campaigns.get(letter.campaign_id)?.details.name else "A deleted campaign"
  lines = letter.sentences.map(sentence => "{campaign}: {sentence}.\n")
  link: Href = "{site_url}/campaigns/{letter.campaign_id}/{letter.screen}"

  // A name may have a line break, but a subject can't.
  subject: Text = "{campaign}: {letter.subject}"
  (subject.words().list().join(" "), "{lines.join("")}\n{link}\n")
}
