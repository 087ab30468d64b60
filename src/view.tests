// A Session runs the view with no terminal.
const escape = "\x1b"

fn render(edit session: ui.Session, edit state: App) -> Text {
  session.render((edit provider) => with ui.View = edit provider { show(edit state) }).text()
}

// Types the keys, and returns the text on the screen.
fn press(edit state: App, keys: Str) -> Text {
  var session = ui.Session.new((80, 24))
  session.send_keys(keys, uses_alt: false)
  render(edit session, edit state)
}

test "projects are added one after another, and a q in a name doesn't quit" {
  var state = App {}
  screen = press(edit state, "aSearch\rquotas\r{escape}")
  expect state.projects.names == ["Search", "quotas"]
  expect screen.contains("quotas") and not screen.contains("Add projects")
}

test "each line of a pasted list is a project, and one that's refused stays to be corrected" {
  var state = App {}
  screen = press(edit state, "a\x1b[200~Search\r\rBilling\rsearch\rExport\r\x1b[201~\r")
  expect state.projects.names == ["Search", "Billing", "Export"] and state.typed == "search"
  expect screen.contains("Not added: that project is already on the list.")
}

test "entering nothing closes the dialog" {
  var state = App {}
  expect not press(edit state, "a\r").contains("Add projects")
}
