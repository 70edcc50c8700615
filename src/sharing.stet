// Shares a campaign's days between two partners.

pub type Taker = first | second | nobody

// Whether each partner's hours contain a day's shift, and who has that day so far.
pub data Day { first_can: Bool, second_can: Bool, taker: Taker }

// Returns who takes each day. People plan their lives around a roster, so a day that someone has
// stays theirs for as long as they can work it. The other days even out the two totals.
pub fn share(days: [Day], begun: Size) -> List<Taker> {
  require begun <= days.size
  claim result.size == days.size
  claim every i in 0..begun { result[i] == days[i].taker }
  claim every i in begun..days.size {
    match result[i] {
      :first => days[i].first_can
      :second => days[i].second_can
      :nobody => not days[i].first_can and not days[i].second_can
    }
  }

  claim every i in begun..days.size {
    (if days[i].taker == :first and days[i].first_can { result[i] == :first })
      and (if days[i].taker == :second and days[i].second_can { result[i] == :second })
  }

  fill_in(List.filled_by(days.size, i => if i < begun {
    some(days[i].taker)
  } else {
    settle(days[i].taker, days[i].first_can, days[i].second_can)
  }))
}

// This is none for a day that could go to either partner.
table settle(taker: Taker, first_can: Bool, second_can: Bool) -> Taker? {
  _       | false | false => :nobody
  _       | true  | false => :first
  _       | false | true  => :second
  :nobody | true  | true  => none
  _       | true  | true  => taker
}

// Whoever worked the day before goes on until they have their share, so that there are few
// handovers.
fn fill_in(settled: [Taker?]) -> List<Taker> {
  claim result.size == settled.size
  claim every i in 0..settled.size {
    if settled[i] is some(taker) { result[i] == taker } else { result[i] != :nobody }
  }

  unsettled = settled.count(it => it is none)
  firsts_lead = settled.count(it => it == :first) - settled.count(it => it == :second)
  var first_is_owed = ((unsettled - firsts_lead + 1) / 2).clamp(0, unsettled)
  var second_is_owed = unsettled - first_is_owed
  var takers = List<Taker>()
  for day in settled {
    if day is some(taker) {
      takers.push(taker)
    } else if first_is_owed == 0 or (second_is_owed > 0 and takers.last() == :second) {
      takers.push(:second)
      second_is_owed -= 1
    } else {
      takers.push(:first)
      first_is_owed -= 1
    }
  }

  takers
}
