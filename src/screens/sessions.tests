// Runs the view in a Session, with no terminal and no disk.
import extra/term_ui as ui
import extra/tui
import /src/app { App }
import /src/report
import /src/samples
import /src/view

pub fn app_with(names: [Text]) -> App {
  var state = App {}
  for name in names { state.work.add_project(name) }
  state
}

pub fn app_with_four() -> App { app_with(samples.four_projects) }

// Sixty projects, part of the way to their top ten.
pub fn long_app() -> App {
  var state = App {}
  for number in 0..60 { state.work.add_project("Project {number}") }
  for turn in 0..90 {
    state.answer(if turn % 3 == 0 { :left } else { :right })
  }

  state
}

pub fn answers(state: App) -> List<Text> {
  state.work.known.answers.map(answer => report.answer_text(state.work, answer))
}

pub fn draw(edit session: ui.Session, edit state: App) -> tui.Frame {
  session.render((edit provider) => with ui.View = edit provider {
    view.show(edit state, state.work.standings(), (edit _) => {})
  })
}

pub fn render(edit session: ui.Session, edit state: App) -> Text {
  draw(edit session, edit state).text()
}

// Types the keys into a session that keeps its focus and scrolling, and returns the screen's text.
pub fn press_in(edit session: ui.Session, edit state: App, keys: Str) -> Text {
  session.send_keys(keys)
  render(edit session, edit state)
}

// Types the keys, and returns the text on the screen.
pub fn press(edit state: App, keys: Str) -> Text {
  var session = ui.Session.new((80, 24))
  press_in(edit session, edit state, keys)
}

// Types each piece, with a frame after each or only after the last, as when keys come quickly.
pub fn press_each(edit state: App, pieces: [Str]) -> Text {
  var session = ui.Session.new((80, 24))
  is_quick = each(false, true)
  for keys in pieces {
    session.send_keys(keys)
    if not is_quick { _ = render(edit session, edit state) }
  }

  render(edit session, edit state)
}
