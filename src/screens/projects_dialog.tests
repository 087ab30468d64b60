// Listing projects, setting them aside and renaming them in the Projects dialog.
import extra/term_ui as ui
import /src/app { App }
import /src/keyboard {
  Typing, ctrl_r, ctrl_u, ctrl_z, down, escape, left, marked_paste, plain_escape,
}
import /src/questions { Pair }
import /src/reader { squeeze_spaces }
import /src/samples
import ./sessions { app_with_four, long_app, press, press_each, press_in }

// Returns the lines under the Projects dialog's search, with single spaces, on 80 columns.
fn dialog_rows(screen: Str) -> List<Text> {
  lines = (screen.cut_text(" Projects ").1 else panic("there's no dialog in {screen}")).lines()
  end = lines.find_where(line => line.contains("↑ ↓ choose")) else panic("it's cut off: {screen}")
  lines[3..end]
    .map(line => line.char_list()[5..74].map(char => "{char}").join(""))
    .map(line => squeeze_spaces(line))
    .filter(line => not line.is_empty())
}

test "l lists every project in the order added, with its place or as set aside" {
  var state = app_with_four(), session = ui.Session.new((80, 24))
  help = press_in(edit session, edit state, "121")
  expect help.contains("l projects") and help.contains("q quit")
  expect dialog_rows(press_in(edit session, edit state, "l"))
    == ["1 Search", "2-4? Billing", "3-4? Export", "2-3? Dark mode"]

  screen = press_in(edit session, edit state, "{down}\r")
  expect dialog_rows(screen)
    == ["1 Search", "set aside Billing", "3 Export", "2 Dark mode", "Billing is set aside."]
  expect screen.contains("Enter bring back")
}

test "a project is found by the words of its name, and Enter does nothing if none is" {
  var state = app_with_four()
  expect press(edit state, "lMODE ark\r{escape}laside\r").contains("No projects found.")
  expect state.work.names_aside() == ["Dark mode"] and state.dialog is some(:listing(_))

  var empty = App {}
  expect press(edit empty, "l\r{ctrl_r}").contains("No projects found.")
}

test "Enter keeps the search and the selection, so a second Enter brings the project back" {
  var state = app_with_four(), session = ui.Session.new((80, 24))
  _ = press_in(edit session, edit state, "121l{down}{down}R{down}\r")
  expect state.work.names_aside() == ["Export"] and state.search().typed == "R"
  expect dialog_rows(press_in(edit session, edit state, "\r"))
    == ["1 Search", "3-4? Export", "2-3? Dark mode", "Brought back Export."]
}

test "a project that's far down the list can be set aside" {
  var state = long_app()
  expect dialog_rows(press(edit state, "l{down.repeat(55)}\r")).has("set aside Project 55")
  expect state.work.names_aside() == ["Project 55"]
}

// Answers until the questions stop. Each has to be about an open pair of remaining projects.
fn answer_by(edit state: App, scores: [Int]) {
  while samples.question_of(state.work) is some(pair) {
    known = state.work.known
    expect not known.is_aside[pair.left] and not known.is_aside[pair.right]
    expect known.relation(pair.left, pair.right) == :open
    state.answer(if scores[pair.left] > scores[pair.right] { :left } else { :right })
  }
}

fn top_ten(state: App) -> List<Size> {
  standings = state.work.standings()
  for row in 0..10 {
    expect standings[row].best == row + 1 == standings[row].worst
  }

  standings[..10].map(standing => standing.project)
}

test "a top ten is filled from sixty projects, with nothing asked twice, and then is as it was" {
  scores = List.filled_by(60, project => project * 37 % 60)
  truth = List.filled_by(60, project => Size(project)).sorted_by(project => -scores[project])
  var state = App {}
  for project in 0..60 { state.work.add_project("Project {project.zero_pad(2)}") }
  answer_by(edit state, scores)
  expect top_ten(state) == truth[..10]

  keys = [1, 4, 7].map(row => "l{truth[row].zero_pad(2)}\r{escape}").join("")
  _ = press(edit state, keys)
  expect samples.question_of(state.work) is not none
  answer_by(edit state, scores)
  expect top_ten(state) == [0, 2, 3, 5, 6, 8, 9, 10, 11, 12].map(row => truth[row])

  expect press(edit state, keys).contains("The top 10 is settled.")
  expect top_ten(state) == truth[..10]
}

test "Ctrl-R edits the selected name from its end, whether or not it's set aside" {
  var state = app_with_four()
  (keys, aside) = each(("", ""), ("\r", "Billings"))
  _ = press_each(edit state, ["l{down}{keys}", ctrl_r, left, escape, ctrl_r, "s\r"])
  expect state.work.list.names == ["Search", "Billings", "Export", "Dark mode"]
  expect state.work.names_aside().join(", ") == aside and state.dialog is some(:listing(_))
}

test "after a rename the project is still selected, and the search is kept unless it would hide it" {
  (ending, name, search) =
    each(("Reports\r", "Reports", "r"), ("CSV\r", "CSV", ""), ("CSV{escape}", "Export", "r"))
  var state = app_with_four()
  _ = press_each(edit state, ["lr", down, ctrl_r, ctrl_u, ending, "\r"])
  expect state.work.names_aside() == [name] and state.search().typed == search
}

test "a refused name stays to be corrected, with the reason" {
  (keys, typed, reason) = each(
    (ctrl_u, "", "a project needs a name"),
    ("{ctrl_u}export", "export", "already on the list"),
    (marked_paste("\rbar"), "Search\nbar", "a line break"),
    (marked_paste("\n"), "Search\n", "a line break"),
    (marked_paste("\u{2028}bar"), "Search\u{2028}bar", "a line break"),
    ("\x1b\r", "Search\n", "a line break"),
  )
  var state = app_with_four()
  expect press(edit state, "l{ctrl_r}{keys}\r").contains(reason)
  expect state.renaming().typed == typed and state.renaming().project == 0
  expect state.work == app_with_four().work
}

test "a rename leaves the postponements, the places and the question as they were" {
  var state = app_with_four()
  before = press(edit state, "1p{each("", "l\r")}{escape}l{escape}")
  after = press(edit state, "lexp{ctrl_r}{ctrl_u}Alerts\r{plain_escape}")
  expect after == before.replace("Export", "Alerts") and state.work.postponed == [Pair(2, 3)]
}

type Listing = typing(Typing) | enter | down | rename | cancel
type Listings = List<Listing> where it.size <= 20

test "whatever I do in the Projects dialog, it stays open and nothing that's known changes" (
  listings: Listings,
) {
  var state = app_with_four(), session = ui.Session.new((80, 24))
  _ = press_in(edit session, edit state, "12pl")
  before = copy state.work
  for listing in listings {
    keys = match listing {
      :typing(typing) => typing.keys()
      :enter => "\r"
      :down => down
      :rename => ctrl_r
      :cancel => if state.dialog is some(:renaming(_)) { escape } else { "" }
    }

    _ = press_in(edit session, edit state, keys)
    expect state.dialog is some(:listing(_) | :renaming(_))
    expect state.work.known.answers == before.known.answers and state.work.known.count() == 4
    expect state.work.postponed == before.postponed and state.work.top == before.top
    for a in 0..4 {
      for b in 0..4 {
        expect state.work.known.relation(a, b) == before.known.relation(a, b)
      }
    }

    if keys.contains(ctrl_z) { session = ui.Session.new((80, 24)) }
  }
}
