// Mail that tells a planner when someone else has asked them to pair up, changed their roster or
// ended their partnership. delayed_mail.stet says when it's sent.
import json { Json }
import server/backend { Tx }
import server/jobs
import ./access
import ./account
import ./delayed_mail { Letter, Mailable }
import ./shifts
import ./state { PairKey, State }

type Topic = asked | roster | ended

// `other_id` is the planner who asked, or the partner.
data Notice { topic: Topic, campaign_id: Text, to_id: Text, other_id: Text }

Notice is Json { is_saved = true }

Notice is Mailable {
  fn reader_id(self) -> Text { @to_id }
  fn merge_key(self) -> Text { "{@topic.name}/{@campaign_id}/{@to_id}/{@other_id}" }

  // The key has all that's in a notice, so there's nothing to add.
  fn add_earlier(edit self, _earlier: Notice) {}
  fn began(self) -> Moment? { none }

  fn letter(self, db: State, now: Moment) -> Letter? {
    sentence = try sentence_of(db, self, now)
    Letter {
      campaign_id: @campaign_id,
      subject: sentence,
      sentences: [sentence],
      screen: "partner",
    }
  }
}

data Pending {}

Pending is jobs.Queue {
  name = "notices"
  Value = Notice
}

data Outbox {}

Outbox is jobs.Queue {
  name = "notices_outbox"
  Value = Notice
}

pub fn send_all() { delayed_mail.send_all(Pending {}, Outbox {}) }

// This sees every change, so no mutation has to remember to tell anyone.
pub fn queue_for_change(before: State, after: State, edit tx: Tx) {
  for notice in notices_for(before, after) {
    invariant tx.now == old tx.now

    delayed_mail.queue(Pending {}, edit tx, notice)
  }
}

fn notices_for(before: State, after: State) -> List<Notice> {
  var notices = List<Notice>()
  _ = after.requests.all_changes(before.requests, ((campaign_id, other_id, to_id), _, request) => {
    if request == :waiting {
      notices.push(Notice { topic: :asked, campaign_id, to_id, other_id })
    }

    true
  })

  _ = after.rosters.all_changes(before.rosters, (key, _, roster) => {
    notices.append(to_both(key, if roster is none { :ended } else { :roster }))
    true
  })

  // Shifts can move while each stays with the same partner.
  _ = after.campaigns.all_changes(before.campaigns, (id, was, now) => {
    if was is some(old_row)
        and now is some(row)
        and shifts.is_correction_or_new_day_count(old_row.details.timing, row.details.timing) {
      for key in after.rosters.all().under(id).keys() { notices.append(to_both(key, :roster)) }
    }

    true
  })

  notices
}

fn to_both(pair: PairKey, topic: Topic) -> List<Notice> {
  (campaign_id, first_id, second_id) = pair
  [
    Notice { topic, campaign_id, to_id: first_id, other_id: second_id },
    Notice { topic, campaign_id, to_id: second_id, other_id: first_id },
  ]
}

// This is none for news that's no longer true.
fn sentence_of(db: State, notice: Notice, now: Moment) -> Text? {
  Notice { topic, campaign_id, to_id, other_id } = notice
  name = account.name_of(db, other_id)
  are_partners = db.partners.get((campaign_id, to_id)) == other_id
  is_waiting = db.requests.get((campaign_id, other_id, to_id)) == :waiting
  match topic {
    :asked if is_waiting and not access.has_finished(db, campaign_id, now) =>
      "{name} would like to share a seat with you"
    :roster if are_partners => "you have a new roster with {name}"
    :ended if not are_partners => "your partnership with {name} has ended"
    else => none
  }
}
