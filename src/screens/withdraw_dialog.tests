// Withdrawing answers, by u and in the Withdraw dialog, and reversing them there.
import extra/term_ui as ui
import /src/app { App }
import /src/keyboard { ctrl_r, down, escape, plain_escape, up }
import /src/reader { ranking_rows }
import /src/samples
import ./sessions { answers, app_with, app_with_four, long_app, press, press_each, press_in }

test "u withdraws the newest answer, and its question comes back" {
  var state = app_with(["A", "B", "C", "D"])
  expect press(edit state, "u").contains("There's no answer to withdraw.")
  _ = press(edit state, "12")
  asked = samples.question_of(state.work)
  expect press(edit state, "1u").contains("Withdrew A > D. 2 pairs are open again.")
  expect answers(state) == ["A > B", "D > C"] and samples.question_of(state.work) == asked
}

test "u still withdraws an answer, and counts the remaining pairs that are open again" {
  var state = app_with_four()
  screen = press(edit state, "121ldark\r{escape}u")
  expect screen.contains("Withdrew Search > Dark mode. 1 pair is open again.")
  expect state.work.names_aside() == ["Dark mode"] and screen.contains("1 set aside")
  expect ranking_rows(screen) == ["1-2? Search", "1-3? Export", "2-3? Billing"]
}

test "an old answer is chosen from the list, or found by searching" {
  var state = app_with(["Search", "Billing", "Export", "Quotas"])
  screen = press(
    edit state,
    "121w" + each("{down}{down}{down}\r", "{down}BILL sea\r", "{down}s{down}{down}\r"),
  )
  expect answers(state) == ["Quotas > Export", "Search > Quotas"]
  expect screen.contains("Withdrew Search > Billing. 1 pair is open again.")
  expect ranking_rows(screen) == ["1-2? Search", "1-4? Billing", "2-3? Quotas", "3-4? Export"]
}

test "the newest match is selected after typing, and when the list is opened again" {
  var state = app_with(["Search", "Billing", "Export", "Quotas"])
  var session = ui.Session.new((80, 24))
  (first, then) = each(("s", "\r"), (plain_escape, "w\r"))
  _ = press_in(edit session, edit state, "121w{down}{first}")
  _ = press_in(edit session, edit state, then)
  expect answers(state) == ["Search > Billing", "Quotas > Export"]
}

test "a search looks past what can't be seen in a name" {
  var state = app_with(["Bill\u{ad}ing", "Search"])
  expect press(edit state, "1wbilling\r").contains("Withdrew") and answers(state).is_empty()
}

test "an answer that's far down the list can be withdrawn" {
  var state = long_app(), session = ui.Session.new((80, 24))
  given = answers(state)
  screen = press_in(edit session, edit state, "w{down.repeat(85)}")
  expect screen.contains(" 5  {given[4]}")
  _ = press_in(edit session, edit state, "\r")
  expect answers(state) == given[..4] + given[5..]
}

test "nothing is withdrawn after Esc, or if the search finds nothing" {
  var state = app_with(["A", "B"])
  _ = press(edit state, "1w{plain_escape}")
  expect press(edit state, "wzebra\r").contains("No answers found.")
  expect answers(state) == ["A > B"]
}

test "it says so if a withdrawn answer has other support" {
  var state = app_with(["A", "B", "C"])
  _ = press(edit state, "1p22")
  expect answers(state) == ["A > B", "C > B", "C > A"]
  expect press(edit state, "w{down}\r").contains("Withdrew C > B, but it still follows")
}

test "an answer isn't said to follow still, just because no remaining pair is open again" {
  var state = app_with_four()
  expect press(edit state, "1lbill\r{escape}{each("u", "wbill\r")}")
    .contains("Withdrew Search > Billing. 0 pairs are open again.")
}

test "Ctrl-R reverses the answer that's chosen from the list, or found by searching" {
  var state = app_with_four()
  expect press(edit state, "121w").contains("Enter withdraw  Ctrl-R reverse  Esc cancel")
  screen = press_each(edit state, [each("{down}{down}", "{down}BILL sea"), ctrl_r])
  expect screen.contains("Reversed. Now Billing > Search.") and state.dialog is none
  expect answers(state) == ["Dark mode > Export", "Search > Dark mode", "Billing > Search"]
}

test "an answer that others imply isn't reversed, and the dialog says why and carries on" {
  var state = app_with(["A", "B", "C"]), session = ui.Session.new((80, 24))
  _ = press_in(edit session, edit state, "1p22wc{down}")
  before = copy state
  screen = press_in(edit session, edit state, ctrl_r)
  expect screen.contains("Not reversed: your other answers also imply C > B.")
  expect state == App { ..before, notice: state.notice } and state.dialog is some(:withdrawing(_))

  // Once C > A is reversed, C > B has no other support.
  expect press_in(edit session, edit state, "{up}{ctrl_r}").contains("Reversed. Now A > C.")
  expect press_in(edit session, edit state, "w{down}{ctrl_r}").contains("Reversed. Now B > C.")
  expect answers(state) == ["A > B", "A > C", "B > C"]
}

test "Enter and Esc still work after a refused reversal, whose reason goes with the dialog" {
  var state = app_with(["A", "B"]), session = ui.Session.new((80, 24))
  expect press_in(edit session, edit state, "=w{ctrl_r}").contains("can't be reversed")
  (key, count) = each(("\r", 0), (plain_escape, 1))
  expect not press_in(edit session, edit state, key).contains("can't be reversed")
  expect state.dialog is none and answers(state).size == count
}

test "Ctrl-R does nothing with no answer selected, on the main screen or with Alt" {
  var state = app_with_four(), session = ui.Session.new((80, 24))
  (opening, key) =
    each(("w", ctrl_r), ("1wzzz", ctrl_r), ("1", ctrl_r), ("1w", plain_escape + ctrl_r))
  screen = press_in(edit session, edit state, opening)
  before = copy state
  expect press_in(edit session, edit state, key) == screen and state == before
}
