// What the screen shows, and what each key does.
import extra/term_ui as ui
import extra/tui { Style }
import ./app { App }

const notice_style = Style { color: :cyan }

pub fn show(edit state: App) {
  names = state.projects.names
  ui.panel("Projects", height: :fill, padding: (1, 0), () => {
    ui.scroll_list("projects", names.size, row => ui.label(names[row]))
  })

  ui.key_help()
  if ui.is_pressed(:char('a'), help: "add") { state.open(:adding) }
  if ui.is_pressed(:char('q'), help: "quit") { ui.quit() }

  match state.dialog {
    :closed => {}
    :adding => add_dialog(edit state)
  }
}

fn add_dialog(edit state: App) {
  ui.dialog("add", "Add projects", width: :percent(80), gap: 1, () => {
    hint = "Type a name, or paste a list"
    if ui.text_input("name", edit state.typed, placeholder: hint, max_rows: 5) { state.add_typed() }
    ui.text(state.notice, style: notice_style)
    ui.label("Enter add  Esc done", style: ui.theme().muted)
    if ui.is_pressed(:escape) { state.open(:closed) }
  })
}
