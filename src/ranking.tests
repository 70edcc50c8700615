import ./helpers/samples { days }

fn ranked(mine: Str, others: [(Str, Str)], begun: Size = 0) -> List<Text> {
  candidates =
    others.map(((name, pattern)) => Candidate { id: name, name, workable: days(pattern) })
  rank(days(mine), candidates, begun).map(it => "{it.candidate.name} {it.together}")
}

test "someone who fills your gaps beats someone who can work more days" {
  expect ranked("xxx...", [("bo", "xxxx.."), ("cy", "....xx")]) == ["cy 5", "bo 4"]
}

test "a tie goes to more shared days, and then by name" {
  expect ranked("xx..", [("cy", "..x."), ("bo", "...x"), ("di", ".xx.")])
    == ["di 3", "bo 3", "cy 3"]
}

test "days that have begun don't count" {
  others = [("bo", "xx.."), ("cy", "...x")]
  expect ranked("..x.", others, begun: 2) == ["cy 2", "bo 1"]
  expect ranked("..x.", others, begun: 4) == ["bo 0", "cy 0"]
}

expect ranked("x", []).is_empty()
