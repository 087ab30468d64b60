// Typing and pasting names in the Add dialog.
import extra/term_ui as ui
import /src/app { App }
import /src/keyboard { Typing, ctrl_z, escape, left, marked_paste, plain_escape, right }
import ./sessions { answers, app_with, app_with_four, press, press_each, press_in }

test "projects are added one after another, and a q in a name doesn't quit" {
  var state = App {}
  screen = press(edit state, "aSearch\rquotas\r{plain_escape}")
  expect state.work.list.names == ["Search", "quotas"]
  expect screen.contains("quotas") and not screen.contains("Add projects")
}

test "entering a blank line adds nothing, and leaves the dialog open" {
  var state = App {}
  expect press(edit state, "a{each("", "  ", "\u{200b}")}\r").contains("Add projects")
  expect state.work.list.names.is_empty() and state.new_names().typed.is_empty()
}

test "a digit in a new name isn't an answer" {
  var state = app_with(["A", "B"])
  _ = press(edit state, "aV2{left}{right}\r")
  expect answers(state).is_empty() and state.work.name(2) == "V2"
}

test "each line of a pasted list is a project, and one that's refused is reported" {
  var state = App {}
  list = marked_paste("Search\r\rBilling\r\u{200b}\rsearch\rExport\r")
  screen = press(edit state, "a{list}\r")
  expect state.work.list.names == ["Search", "Billing", "Export"]
    and state.new_names().typed.is_empty()
  expect screen.contains("Added 3 projects.") and screen.contains("1 name was refused: search")
  expect screen.contains("Not added: that project is already on the list.")
}

test "a very long name that's refused leaves room for its reason" {
  name = "word ".repeat(1000)
  var state = app_with([name])
  screen = press(edit state, "a{marked_paste(name)}\r")
  expect screen.contains("1 name was refused: word") and screen.contains("already on the list")
}

// As plain keys, CR is Enter. A vertical tab or a form feed would be Ctrl-K or Ctrl-L.
table LineEnd | text: Str {
  cr          | "\r"
  cr_lf       | "\r\n"
  lf          | "\n"
  next_line   | "\u{85}"
  line        | "\u{2028}"
  paragraph   | "\u{2029}"
}

test "every line end among plain keys ends a name" {
  var state = App {}
  _ = press(edit state, "aAlpha{each(LineEnd.all).text}Beta\r")
  expect state.work.list.names == ["Alpha", "Beta"]
}

// What can be entered in the Add dialog, once Billing is set aside.
table Entry   | text: Str      | reason: Str {
  fresh       | "New"          | ""
  blank       | " "            | ""
  listed      | "SEARCH"       | "already on the list"
  aside       | "billing"      | "but set aside"
  unprintable | "Be\u{202e}ta" | "control characters"
}

data EnteredLine { entry: Entry, end: LineEnd, is_marked_paste: Bool }
type EnteredLines = List<EnteredLine> where it.size <= 8

test "however names arrive, each becomes its own project or is counted as refused" (
  lines: EnteredLines,
) {
  set_time_limit(120s)
  var state = app_with_four(), added = List<Text>(), refused = List<Entry>()
  var pieces: List<Text> = ["lbilling\r{escape}a"]
  for number, line in lines {
    name = if line.entry is :fresh { "{line.entry.text} {number}" } else { Text(line.entry.text) }
    if line.entry is :fresh { added.push(name) }
    if line.entry is not :fresh | :blank { refused.push(line.entry) }
    keys = "{name}{line.end.text}"
    pieces.push(if line.is_marked_paste { marked_paste(keys) } else { keys })
  }

  pieces.push("\r")
  screen = press_each(edit state, pieces.map(piece => piece[..]))
  expect state.work.list.names[4..] == added and state.new_names().typed.is_empty()
  if refused.last() is some(latest) {
    expect screen.contains(" {refused.size.with_noun("name was", "names were")} refused")
    expect screen.contains(": {latest.text.cut_text("\u{202e}").0}")
    expect screen.contains(latest.reason)
  } else {
    expect not screen.contains("refused")
  }
}

type Typings = List<Typing> where it.size <= 20

test "whatever is typed or pasted in the Add dialog, it stays open and no answer changes" (
  typings: Typings,
) {
  var state = app_with(["A", "B", "C"]), session = ui.Session.new((80, 24))
  _ = press_in(edit session, edit state, "1a")
  for typing in typings {
    expect press_in(edit session, edit state, typing.keys()).contains("Add projects")
    expect state.dialog is some(:adding(_))
    expect answers(state) == ["A > B"] and state.work.postponed.is_empty() and state.work.top == 10

    // Ctrl-Z suspends the program. A Session can't be resumed, so a new one carries on its state.
    if typing.keys().contains(ctrl_z) { session = ui.Session.new((80, 24)) }
  }

  // A project can have the dialog's title as its name.
  expect press_in(edit session, edit state, plain_escape).contains("q quit")
    and state.dialog is none
}
