import ./helpers/samples

// A roster is written with 1 or 2 for whoever takes a day, and a dot for an open one.
const letters = "12."

fn shared(first: Str, second: Str, was: Str = "", begun: Size = 0) -> Text {
  (first_can, second_can) = (samples.days(first), samples.days(second))
  days = List.filled_by(first.size, i => Day {
    first_can: first_can[i],
    second_can: second_can[i],
    taker: Taker.all[letters.find(was.bytes.get(i) else '.') else never],
  })

  share(days, begun).map(taker => "{Char(letters[Int(taker)])}").join("")
}

test "the days that either could work even out the totals" {
  expect shared("xxxxxx.", "..xxxx.") == "111222."
  expect shared("xxxxxx", "....xx") == "111122"
  expect shared("xxxxx", "xxxxx") == "11122"
}

test "whoever is already working goes on" { expect shared("..xxxx", "xxxx..") == "222111" }

test "only the day that someone can no longer work changes hands" {
  expect shared("x.xx", "xxxx", was: "1112") == "1212"
}

test "days that have begun stay as they were, and count toward the totals" {
  expect shared("...xxxx", "xxxxxxx", was: "11.", begun: 3) == "11.1222"
}

expect shared("", "") == "" and shared("..", "..") == ".."

test "no new day goes to someone if giving it to their partner would be fairer" (
  days: List<Day>,
  passed: u8,
) {
  begun = Int(passed) % (days.size + 1)
  takers = share(days, begun)
  lead = takers.count(it => it == :first) - takers.count(it => it == :second)
  for i in begun..days.size {
    if days[i] == (Day { first_can: true, second_can: true, taker: :nobody }) {
      expect if takers[i] == :first { lead <= 1 } else { lead >= -1 }
    }
  }
}
