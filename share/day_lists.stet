// Some of a campaign's days, given as a Bool for each day.

// The first and last day of each stretch of days that are true.
pub fn stretches_of(days: [Bool], from: Size = 0) -> List<(Int, Int)> {
  var stretches = List<(Int, Int)>()
  for day in from..days.size {
    if not days[day] { continue }
    if stretches.last() is some((_, last)) and last == day - 1 {
      stretches[stretches.size - 1].1 = day
    } else {
      stretches.push((day, day))
    }
  }

  stretches
}

// "Day 2", or "Days 1–3, 7"
pub fn day_list(days: [Bool]) -> Text {
  numbers = stretches_of(days).map(((first, last)) => {
    if first == last { "{first + 1}" } else { "{first + 1}–{last + 1}" }
  })

  "{if days.count(it => it) == 1 { "Day" } else { "Days" }} {numbers.join(", ")}"
}

// "day 2", or "days 1–3, 7", for days that are given by their indexes.
pub fn in_a_sentence(days: [Size]) -> Text {
  day_list(List.filled_by((days.max() else 0) + 1, day => days.has(day))).lower_ascii()
}

expect in_a_sentence([1]) == "day 2"
expect in_a_sentence([6, 0, 2, 1, 2]) == "days 1–3, 7"
