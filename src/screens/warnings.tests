// The warnings of a failed save, in every dialog and size of window.
import extra/term_ui as ui
import /src/app { App }
import /src/keyboard { Typing, ctrl_r, left, right }
import ./sessions { app_with, press_in, render }

test "no dialog hides a warning" {
  var state = app_with(["A", "B"]), session = ui.Session.new(each((80, 24), (60, 16), (120, 50)))
  (outcome, expected) = each(
    (app.AnswersSave.in_spare("it's changed", "answers-unsaved-1.json"), "answers-unsaved-1.json"),
    (app.AnswersSave.not_on_disk("it's full", "it's full"), "Your answers aren't on the disk"),
  )
  (state.answers_save, state.ranking_save) = (outcome, :failed("it's a folder"))
  keys = each("1", "1a", "1w", "=w{ctrl_r}", "1l", "1l\r", "1l{ctrl_r}")
  screen = press_in(edit session, edit state, keys)
  expect screen.contains("Not saved") and screen.contains(expected)
  expect screen.contains("Can't save the ranking")
}

test "a warning that comes and goes doesn't disturb the typing" {
  var state = app_with(["A", "B"]), session = ui.Session.new((80, 24))
  opening = each("a", "w", "l")
  _ = press_in(edit session, edit state, "{opening}Mnu{left}{left}")
  state.ranking_save = :failed("it's a folder")
  _ = press_in(edit session, edit state, "e")
  state.ranking_save = :done
  _ = press_in(edit session, edit state, "{right}{right}s")
  typed = if opening == "a" { state.new_names().typed } else { state.search().typed }
  expect typed == "Menus"
}

// README.md gives 40 by 8 as the smallest window.
type Columns = Int where 40 <= it <= 100
type Rows = Int where 8 <= it <= 30
type Step = typing(Typing) | event(u8) | resize(Columns, Rows)
type Steps = List<Step> where it.size <= 6

// Draws the screen after each step, which always has to show the text on one row.
fn expect_always_shown(edit session: ui.Session, edit state: App, steps: [Step], text: Str) {
  expect render(edit session, edit state).contains(text)
  for step in steps {
    match step {
      :typing(typing) => session.send_keys(typing.keys())
      :event(choice) => {
        events = session.active_events()
        session.send_event(events[choice % events.size])
      }
      :resize(columns, rows) => session.resize((columns, rows))
    }

    expect render(edit session, edit state).contains(text)
  }
}

test "whatever else is on the screen, it says where unsaved answers are" (
  size: (Columns, Rows),
  folder_length: u8,
  name_length: u8,
  spare_number: u16?,
  steps: Steps,
) {
  set_time_limit(120s)
  folder = "p".repeat(Int(folder_length))
  var state = app_with(["A{" a".repeat(Int(name_length))}", "B", "C"])
  spare = spare_number.map(number => "answers-unsaved-{Int(number) + 1}.json")
  state.ranking_save = :failed("{folder} is full")
  state.answers_save = if spare is some(name) {
    :in_spare("{folder} has changed", name)
  } else {
    :not_on_disk("{folder} is full", "{folder} is full")
  }

  var session = ui.Session.new(size)
  session.send_keys(each("1", "1a", "1w", "1l", "1l{ctrl_r}"))
  expect_always_shown(edit session, edit state, steps, spare else "Your answers aren't on the disk")
}
