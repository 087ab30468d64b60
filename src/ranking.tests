import ./model { Step }
import ./samples { order_of, over, tie }

fn ranges(known: Order) -> List<(Size, Int, Int)> {
  rank(known).map(standing => (standing.project, standing.best, standing.worst))
}

test "with no answers, any project could be anywhere" {
  expect ranges(order_of(2, [])) == [(0, 1, 2), (1, 1, 2)]
  expect ranges(order_of(1, [])) == [(0, 1, 1)] and ranges(order_of(0, [])).is_empty()
}

test "tied projects share a place, and the next is skipped" {
  known = order_of(4, [over(3, 1), tie(1, 2), over(2, 0)])
  expect ranges(known) == [(3, 1, 1), (1, 2, 2), (2, 2, 2), (0, 4, 4)]
}

test "a place can be settled below places that aren't" {
  expect ranges(order_of(3, [over(1, 0), over(2, 0)])) == [(1, 1, 2), (2, 1, 2), (0, 3, 3)]
}

test "a project that's set aside takes no place, but what follows through it still holds" {
  var known = order_of(3, [over(2, 1), over(1, 0)])
  known.toggle_aside(1)
  expect ranges(known) == [(2, 1, 1), (0, 2, 2)]
  known.toggle_aside(1)
  expect ranges(known) == [(2, 1, 1), (1, 2, 2), (0, 3, 3)]
}

test "a range runs from the best place that fits the answers to the worst" (steps: List<Step>) {
  known = model.order_after(steps)
  possible = model.rankings(known.count(), known.answers)
  for project, is_aside in known.is_aside {
    expect rank(known).count(standing => standing.project == project)
      == if is_aside { 0 } else { 1 }
  }

  for standing in rank(known) {
    places = possible.map(scores => model.place(scores, known.is_aside, standing.project))
    expect places.min() == standing.best and places.max() == standing.worst

    var equals = 0
    for other, is_aside in known.is_aside {
      if is_aside { continue }
      if model.relation(possible, standing.project, other) is :equal { equals += 1 }
    }

    expect standing.is_tied == (equals > 1)
  }
}
