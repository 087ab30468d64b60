import ./samples { over, survey_of }

test "a postponement outlasts other answers, withdrawals and new projects" {
  var work = survey_of(["A", "B", "C", "D"], [])
  work.postpone(Pair(0, 1))
  work.postpone(Pair(0, 2))
  expect work.answer(:left) is not none and work.postponed == [Pair(0, 1), Pair(0, 2)]
  work.withdraw(0)
  work.add_project("E")
  expect work.postponed == [Pair(0, 1), Pair(0, 2)]
}

test "a postponement ends when its pair is decided, even if that's withdrawn later" {
  var work = survey_of(["A", "B", "C", "D"], [over(0, 2)])
  for pair in [Pair(2, 3), Pair(0, 1), Pair(0, 3)] { work.postpone(pair) }
  work.record(over(2, 1))
  expect work.postponed == [Pair(2, 3), Pair(0, 3)]
  work.withdraw(1)
  expect work.postponed == [Pair(2, 3), Pair(0, 3)]
}

test "the name of a project that's set aside stays taken, and the refusal says why" {
  var work = survey_of(["Search", "Dark mode"], [])
  work.toggle_aside(1)
  expect work.add_project(
    each("Dark mode", " dark  MODE", "Dark\u{200b} mode")
  ) fails BadName.set_aside
  expect work.rename(0, "dark mode") fails BadName.set_aside
  expect work.rename(1, "search") fails BadName.taken
  expect work.add_project("search") fails BadName.taken
}
