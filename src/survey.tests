import ./model { Step }
import ./projects { BadName }
import ./samples { over, survey_of, tie }

test "a postponement outlasts other answers, withdrawals and new projects" {
  var work = survey_of(["A", "B", "C", "D"], [])
  work.postpone(Pair(0, 1))
  work.postpone(Pair(0, 2))
  expect work.answer(:left) is not none and work.postponed == [Pair(0, 1), Pair(0, 2)]
  work.withdraw(0)
  work.add_project("E")
  expect work.postponed == [Pair(0, 1), Pair(0, 2)]
}

test "a postponement ends when its pair is decided, even if that's withdrawn later" {
  var work = survey_of(["A", "B", "C", "D"], [over(0, 2)])
  for pair in [Pair(2, 3), Pair(0, 1), Pair(0, 3)] { work.postpone(pair) }
  work.record(over(2, 1))
  expect work.postponed == [Pair(2, 3), Pair(0, 3)]
  work.withdraw(1)
  expect work.postponed == [Pair(2, 3), Pair(0, 3)]
}

test "the name of a project that's set aside stays taken, and the refusal says why" {
  var work = survey_of(["Search", "Dark mode"], [])
  work.toggle_aside(1)
  expect work.add_project(
    each("Dark mode", " dark  MODE", "Dark\u{200b} mode")
  ) fails BadName.set_aside
  expect work.rename(0, "dark mode") fails BadName.set_aside
  expect work.rename(1, "search") fails BadName.taken
  expect work.add_project("search") fails BadName.taken
}

test "a reversed answer is the newest, and ends just the postponements that it decides" {
  var work = survey_of(["A", "B", "C", "D"], [over(0, 1), over(0, 2)])
  for pair in [Pair(2, 3), Pair(1, 2), Pair(0, 3)] { work.postpone(pair) }
  expect work.reverse(0) == over(1, 0) and work.known.answers == [over(0, 2), over(1, 0)]
  expect work.postponed == [Pair(2, 3), Pair(0, 3)]
}

test "an answer isn't reversed while others imply it, even through a tie or a project that's aside" {
  var work = survey_of(["A", "B", "C"], [over(0, 2), over(0, 1), each(over(1, 2), tie(1, 2))])
  if each(false, true) { work.toggle_aside(1) }
  before = copy work
  expect work.reverse(0) fails Irreversible.implied
  expect work == before

  work.withdraw(2)
  expect work.reverse(0) == over(2, 0)
}

test "any answer but a tie can be reversed, if some ranking would then fit" (steps: List<Step>) {
  known = model.order_after(steps)
  var before = survey_of(["A", "B", "C", "D", "E"][..known.count()], known.answers)
  for a in 0..known.count() {
    if known.is_aside[a] { before.toggle_aside(a) }
    for b in 0..a {
      if known.relation(a, b) is :open { before.postpone(Pair(a, b)) }
    }
  }

  for index, given in known.answers {
    var work = copy before
    answers = model.after_reversal(known.count(), known.answers, index) else {
      if given.is_tie {
        expect work.reverse(index) fails Irreversible.tie
      } else {
        expect work.reverse(index) fails Irreversible.implied
      }

      expect work == before
      continue
    }

    expect work.reverse(index) == answers.last() and work.known.answers == answers
    expect work.list == before.list and work.known.is_aside == known.is_aside
    possible = model.rankings(known.count(), answers)
    expect work.postponed
      == before.postponed.filter(pair => model.relation(possible, pair.left, pair.right) is :open)
  }
}
