// Puts a planner's possible partners in order.
import extra/text_order

// `workable` says, for each day, whether their hours contain its shift.
pub data Candidate { id: Text, name: Text, workable: List<Bool> }

// Of the days to come, `together` could be worked by at least one of the two, and `shared` by both.
pub data Ranked { candidate: Candidate, together: Size, shared: Size }

// A tie goes to the partner who shares more days, since those can be swapped or split evenly.
pub fn rank(mine: [Bool], candidates: [Candidate], begun: Size) -> List<Ranked> {
  require begun <= mine.size
  require candidates.all(candidate => candidate.workable.size == mine.size)
  claim is_permutation(result.map(ranked => ranked.candidate), candidates)
  claim is_permutation(
    result.map(ranked => ranked.candidate.id),
    candidates.map(candidate => candidate.id),
  )
  claim every ranked in result {
    ranked.together
      == range_list(begun, mine.size).count(day => mine[day] or ranked.candidate.workable[day])
  }

  claim every i in 1..result.size { result[i - 1].together >= result[i].together }

  claim every ranked in result {
    ranked.shared
      == range_list(begun, mine.size).count(day => mine[day] and ranked.candidate.workable[day])
  }

  claim every i in 1..result.size {
    (above, below) = (result[i - 1], result[i])
    if above.together == below.together {
      above.shared > below.shared
        or (above.shared == below.shared
          and text_order.sort_key(above.candidate.name)
            <= text_order.sort_key(below.candidate.name))
    }
  }

  var ranking = candidates.map(candidate => score(mine, candidate, begun))
  ranking.sort_by(
    ranked => (-ranked.together, -ranked.shared, text_order.sort_key(ranked.candidate.name))
  )
  ranking
}

pub fn score(mine: [Bool], candidate: Candidate, begun: Size) -> Ranked {
  claim identical(result.candidate, candidate)
  claim result.together
    == range_list(begun, mine.size).count(day => mine[day] or candidate.workable[day])
  claim result.shared
    == range_list(begun, mine.size).count(day => mine[day] and candidate.workable[day])

  var together = 0, shared = 0
  for day in begun..mine.size {
    if mine[day] or candidate.workable[day] { together += 1 }
    if mine[day] and candidate.workable[day] { shared += 1 }
  }

  Ranked { candidate, together, shared }
}
