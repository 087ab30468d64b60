// Checks `follows` against what the answers mean, with no talk of chains. The user has a ranking in
// mind, which is a score for each project. An answer is a fact about those scores, and a pair's
// order is implied if all the scores that fit the answers agree on it. Nothing here runs.
import ./order { Answer, Order, follows, remains }
import ./survey

pub spec fn fits(scores: [Int], answers: [Answer]) -> Bool {
  every answer in answers {
    answer.first < scores.size
      and answer.second < scores.size
      and if answer.is_tie {
        scores[answer.first] == scores[answer.second]
      } else {
        scores[answer.first] > scores[answer.second]
      }
  }
}

// A project's place is one more than the number of remaining projects above it.
pub spec fn place(known: Order, scores: [Int], project: Int) -> Int {
  own = scores.get(project) else 0
  1 + range_list(0, scores.size).count(other => remains(known, other) and scores[other] > own)
}

// Nothing is concluded that doesn't follow.
pub proof fn conclusions_are_forced(known: Order, scores: [Int], a: Size, b: Size) {
  require scores.size == known.count(), fits(scores, known.answers)
  require a < scores.size, b < scores.size

  claim match known.relation(a, b) {
    :above => scores[a] > scores[b]
    :below => scores[a] < scores[b]
    :equal => scores[a] == scores[b]
    :open => true
  }

  chains_descend(known.answers, scores, a, b)
  chains_descend(known.answers, scores, b, a)
}

// Everything that follows is concluded: if a pair is open, either project could still be the
// higher.
pub proof fn open_pairs_are_free(known: Order, a: Size, b: Size) {
  require a < known.count(), b < known.count(), known.relation(a, b) is :open

  claim fits(favoring(known, a), known.answers) and favoring(known, a)[a] > favoring(known, a)[b]

  favoring_fits(known, a)
}

// A reversal is only refused when it has to be: no ranking that fits the other answers puts this
// one's loser above its winner.
pub proof fn refused_reversals_cannot_fit(known: Order, index: Size, scores: [Int]) {
  require index < known.answers.size, not known.answers[index].is_tie
  require not survey.can_reverse(known.answers, index)
  require scores.size == known.count(), fits(scores, known.answers.without(index))

  claim scores[known.answers[index].first] >= scores[known.answers[index].second]

  given = known.answers[index]
  chains_descend(known.answers.without(index), scores, given.first, given.second)
}

pub proof fn chains_descend(answers: [Answer], scores: [Int], a: Int, b: Int) {
  require fits(scores, answers), 0 <= a < scores.size, 0 <= b < scores.size

  claim if follows(answers, a, b) { scores[a] >= scores[b] }
  claim if follows(answers, a, b) and scores[a] == scores[b] { follows(answers, b, a) }

  if answers.last() is some(last) {
    earlier = answers[..answers.size - 1]
    chains_descend(earlier, scores, a, b)
    chains_descend(earlier, scores, a, last.first)
    chains_descend(earlier, scores, last.second, b)
    chains_descend(earlier, scores, a, last.second)
    chains_descend(earlier, scores, last.first, b)
  }
}

// How many projects this one is known to match or beat, itself included.
pub spec fn reach(known: Order, project: Int) -> Int {
  claim 0 <= result <= known.count()

  range_list(0, known.count()).count(other => follows(known.answers, project, other))
}

pub proof fn reach_descends(known: Order, a: Int, b: Int) {
  require 0 <= a < known.count(), follows(known.answers, a, b)

  claim reach(known, a) >= reach(known, b)
  claim follows(known.answers, b, a) or reach(known, a) > reach(known, b)

  count_grows(
    known.count(),
    other => follows(known.answers, b, other),
    other => follows(known.answers, a, other),
    a,
  )
}

// A test that passes more numbers has a larger count.
pub proof fn count_grows(end: Int, narrow: fn(Int) -> Bool, wide: fn(Int) -> Bool, extra: Int) {
  require every i in 0..end { not narrow(i) or wide(i) }
  decreases end

  claim range_list(0, end).count(narrow) <= range_list(0, end).count(wide)
  claim if 0 <= extra < end and wide(extra) and not narrow(extra) {
    range_list(0, end).count(narrow) < range_list(0, end).count(wide)
  }

  if end > 0 { count_grows(end - 1, narrow, wide, extra) }
}

// Scores that put `favorite` as high as the answers allow.
pub spec fn favoring(known: Order, favorite: Int) -> [Int] {
  claim result.size == known.count()

  range_list(0, known.count()).map(project => {
    bonus = if follows(known.answers, project, favorite) { known.count() + 1 } else { 0 }
    reach(known, project) + bonus
  })
}

// Scores that put `slighted` as low as the answers allow.
pub spec fn slighting(known: Order, slighted: Int) -> [Int] {
  claim result.size == known.count()

  range_list(0, known.count()).map(project => {
    bonus = if follows(known.answers, slighted, project) { 0 } else { known.count() + 1 }
    reach(known, project) + bonus
  })
}

// So the answers that stand never contradict each other.
pub proof fn favoring_fits(known: Order, favorite: Int) {
  claim fits(favoring(known, favorite), known.answers)

  order.answers_follow(known.answers)

  // A winner gets the bonus whenever its loser does.
  reaches_fit(known)
}

pub proof fn slighting_fits(known: Order, slighted: Int) {
  claim fits(slighting(known, slighted), known.answers)

  order.answers_follow(known.answers)

  // A loser misses the bonus whenever its winner does.
  reaches_fit(known)
}

// The reaches alone fit the answers.
proof fn reaches_fit(known: Order) {
  claim every answer in known.answers {
    if answer.is_tie {
      reach(known, answer.first) == reach(known, answer.second)
    } else {
      reach(known, answer.first) > reach(known, answer.second)
    }
  } by {
    order.answers_follow(known.answers)
    reach_descends(known, answer.first, answer.second)

    // A tie is a chain in both directions.
    if answer.is_tie { reach_descends(known, answer.second, answer.first) }
  }
}
