// Mail about stand-ins. All of a planner's news about one campaign makes one mail, and
// delayed_mail.stet says when that's sent.
import json { Json }
import server/backend { Tx }
import server/jobs
import ../share/day_lists
import ./account
import ./campaigns
import ./delayed_mail { Letter, Mailable }
import ./posts { Post, post_at, post_of }
import ./qualifying
import ./stand_in_rules
import ./state { PostKey, State }
import ./worked_rules

// The first two are for the colleague, and the others for the pair.
type Happening = asked | lost | accepted | declined | released

// The post is saved as its key.
data Item { happening: Happening, post: PostKey }

fn Item.new(happening: Happening, post: Post) -> Item { Item { happening, post: post.key() } }

// `since` is when the first of the items happened.
data News { campaign_id: Text, to_id: Text, since: Moment, items: List<Item> }

News is Json { is_saved = true }

News is Mailable {
  fn reader_id(self) -> Text { @to_id }
  fn merge_key(self) -> Text { "{@campaign_id}/{@to_id}" }

  fn add_earlier(edit self, earlier: News) {
    is_repeated = Set.of(@items)
    @since = earlier.since
    @items = earlier.items.filter(item => not is_repeated.has(item)) + @items
  }

  fn began(self) -> Moment? { @since }

  fn letter(self, db: State, now: Moment) -> Letter? {
    sentences = sentences_of(db, @items, campaigns.count_begun(db, @campaign_id, now))
    if sentences.is_empty() { return none }
    Letter {
      campaign_id: @campaign_id,
      subject: if sentences.size == 1 { copy sentences[0] } else { "news about stand-ins" },
      sentences,
      screen: if @items.any(item => item.happening.is_for_colleague()) {
        "standing-in"
      } else {
        "partner"
      },
    }
  }
}

data Pending {}

Pending is jobs.Queue {
  name = "stand_in_news"
  Value = News
}

data Outbox {}

Outbox is jobs.Queue {
  name = "stand_in_news_outbox"
  Value = News
}

pub fn send_all() { delayed_mail.send_all(Pending {}, Outbox {}) }

// This sees every change, so no mutation has to remember to tell anyone.
pub fn queue_for_change(before: State, after: State, edit tx: Tx) {
  queue(edit tx, items_for(before, after, tx.now))
}

// A day that's declined is only removed, like one that lapses, so no change shows it.
pub fn queue_declined(edit tx: Tx, posts: [Post]) {
  queue(edit tx, posts.map(post => Item(:declined, post)))
}

fn items_for(before: State, after: State, now: Moment) -> List<Item> {
  var items = List<Item>()
  _ = after.waiting_days.all_changes(before.waiting_days, (post, _, asker_id) => {
    if asker_id is not none { items.push(Item { happening: :asked, post }) }
    true
  })

  _ = after.stand_ins.all_changes(before.stand_ins, (key, old_row, new_row) => {
    (id, _, day) = key
    if new_row is some(row) {
      items.push(Item(:accepted, post_of(key, row)))
    } else if old_row is some(row) and not campaigns.has_begun(before, id, day, now) {
      post = post_of(key, row)
      items.append([Item(:lost, post), Item(:released, post)])
    }

    true
  })

  items
}

fn Happening.is_for_colleague(self) -> Bool { self is :asked | :lost }

// By campaign and planner.
fn by_reader(items: [Item]) -> Map<(Text, Text), List<Item>> {
  var found = Map<(Text, Text), List<Item>>()
  for item in items {
    Post { campaign_id, colleague_id, first_id, second_id, .. } = post_at(item.post)
    readers: List<Text> = if item.happening.is_for_colleague() {
      [colleague_id]
    } else {
      [first_id, second_id]
    }

    for to_id in readers { found.get_or_insert((campaign_id, to_id), []).push(item) }
  }

  found
}

fn queue(edit tx: Tx, items: [Item]) {
  for (campaign_id, to_id), latest in by_reader(items) {
    invariant tx.now == old tx.now

    delayed_mail.queue(Pending {}, edit tx, News {
      campaign_id,
      to_id,
      since: tx.now,
      items: latest,
    })
  }
}

// They stand in on this day for some pair, or worked it before a partnership ended.
spec fn is_relied_on_spec(db: State, id: Str, planner_id: Str, day: Size) -> Bool {
  db.stand_ins.row((id, planner_id, day)) is not none
    or any specialty: Text { worked_rules.is_kept(db, (id, planner_id, specialty), day) }
}

// What to say before the day's number, once `begun` shifts have started. This is none for news
// that's no longer true.
fn opening_of(db: State, happening: Happening, post: Post, begun: Size) -> Text? {
  // A colleague is told of each day that they've lost, unless anyone relies on them for it.
  claim if happening is :lost {
    (result is none) == is_relied_on_spec(db, post.campaign_id, post.colleague_id, post.day)
  }

  (asker_id, stands_in) = (db.waiting_days.get(post.key()), qualifying.stands_in(db, post))
  if not happening.is_for_colleague() and not db.rosters.has(post.pair()) { return none }
  name = account.name_of(db, post.colleague_id)
  match happening {
    :asked if post.day >= begun =>
      "{account.name_of(db, try asker_id)} would like you to stand in on"
    :lost if not is_relied_on(db, post) => "you're no longer standing in on"
    :accepted if stands_in => "{name} will stand in on"
    :declined if asker_id is none and not stands_in => "{name} has declined to stand in on"
    :released if not stands_in => "{name} is no longer standing in on"
    else => none
  }
}

// The mail names no pair, so it makes no difference which one the colleague has this day for.
fn is_relied_on(db: State, post: Post) -> Bool {
  db.stand_ins.has(post.stand_in_key())
    or db.worked.all()
      .under((post.campaign_id, post.colleague_id))
      .keys()
      .any(key => db.worked.get(key) is some(kept) and kept.days.has(post.day))
}

fn sentences_of(db: State, items: [Item], begun: Size) -> List<Text> {
  var days = Map<Text, List<Size>>()
  for item in items {
    post = post_at(item.post)
    days.get_or_insert(opening_of(db, item.happening, post, begun) else continue, []).push(post.day)
  }

  days.map((opening, its_days) => "{opening} {day_lists.in_a_sentence(its_days)}")
}
