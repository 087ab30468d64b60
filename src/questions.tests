import random
import ./model { Step }
import ./samples { order_of, over, tie }

fn ask(known: Order, top: Top, postponed: [Pair] = []) -> Pair? {
  next_pair(known, ranking.rank(known), top, postponed)
}

// Answers by these scores until the questions stop, and returns how many there were.
fn interview(edit known: Order, scores: [Int], top: Top) -> Int {
  var asked = 0
  while ask(known, top) is some(pair) {
    known.record(samples.answer_by(scores, pair.left, pair.right))
    asked += 1
  }

  asked
}

fn expect_true_top(known: Order, scores: [Int], top: Top) {
  for standing in ranking.rank(known) {
    place = model.place(scores, known.is_aside, standing.project)
    expect if place <= top { standing.best == place == standing.worst } else { standing.best > top }
  }
}

test "there's nothing to ask about fewer than two projects" {
  expect ask(order_of(each(0, 1), []), 10) is none
}

test "projects that are out of the top aren't compared" {
  known = order_of(3, [over(0, 1), over(0, 2)])
  expect ask(known, 1) is none and ask(known, 2) == Pair(1, 2)
}

test "a tie can fill the top places" {
  expect ask(order_of(4, [tie(0, 1), over(0, 2), over(1, 3)]), 2) is none
}

// Sorting all sixty would take about 280.
test "the top ten of sixty take about a hundred questions" {
  var rng = random.new(each(0..20)), scores = List.filled_by(60, project => project)
  rng.shuffle(edit scores)
  var known = order_of(60, [])
  expect interview(edit known, scores, 10) <= 106
  expect_true_top(known, scores, 10)
}

test "a project that's added to a settled top ten takes five questions at most" {
  var scores = List.filled_by(60, project => project * 37 % 60 * 2), known = order_of(60, [])
  _ = interview(edit known, scores, 10)
  known.add_project()
  scores.push(each(95..121))
  expect interview(edit known, scores, 10) <= 5
  expect_true_top(known, scores, 10)
}

test "the questions find the true top, even with ties" (drawn: List<u8>, top_drawn: u8) {
  scores = drawn.first_items(30).map(score => Int(score) % 12)
  top = Int(top_drawn) % 12 + 1
  var known = order_of(scores.size, [])
  _ = interview(edit known, scores, top)
  expect_true_top(known, scores, top)
}

test "no pair is asked that all rankings that fit the answers agree on" (steps: List<Step>) {
  known = model.order_after(steps)
  possible = model.rankings(known.count(), known.answers)
  for top in 1..=known.count() {
    if ask(known, top) is some(pair) {
      expect model.relation(possible, pair.left, pair.right) == :open
      expect not known.is_aside[pair.left] and not known.is_aside[pair.right]
    } else {
      for scores in possible { expect_true_top(known, scores, top) }
    }
  }
}

test "after a pair is postponed, other projects go first" {
  expect ask(order_of(4, []), 4, [Pair(0, 1)]) == Pair(2, 3)
}

test "other projects go first, even if the leader has already met them all" {
  expect ask(order_of(5, [over(2, 3), over(2, 4)]), 5, [Pair(0, 1)]) == Pair(3, 4)
}

test "a postponed pair isn't asked once it's implied, or no longer matters" {
  expect ask(order_of(3, [over(0, 1), over(1, 2)]), 3, [Pair(0, 2)]) is none
  expect ask(order_of(3, [over(0, 1), over(0, 2)]), 1, [Pair(1, 2)]) is none
}

test "a postponed pair with a project that's set aside holds back no other, and keeps its turn" {
  var known = order_of(4, [])
  known.toggle_aside(1)
  expect ask(known, 4, [Pair(0, 1)]) == Pair(0, 2)

  var three = order_of(3, [])
  queue = [Pair(0, 1), Pair(0, 2), Pair(1, 2)]
  three.toggle_aside(1)
  expect ask(three, 3, queue) == Pair(0, 2)
  three.toggle_aside(1)
  expect ask(three, 3, queue) == Pair(0, 1)
}
