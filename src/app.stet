// The state of the interface, and what the user can do to it. Nothing here draws or saves.
import ./projects { Projects }

pub type Dialog = closed | adding

pub data App {
  projects: Projects = Projects.new(),
  dialog: Dialog = :closed,
  // What has been typed in the open dialog.
  typed: Text = "",
  // What came of the last thing that the user did.
  notice: Text = "",
}

pub fn App.open(edit self, dialog: Dialog) {
  @dialog = dialog
  @typed.clear()
  @notice.clear()
}

// Adds a project for each typed line, so that a list can be pasted. A line that's refused stays in
// the input to be corrected. Entering nothing closes the dialog.
pub fn App.add_typed(edit self) {
  lines = @typed.lines().filter(line => not line.is_blank()).map(line => Text(line))
  if lines.is_empty() { return @open(:closed) }

  var refused = List<Text>()
  @notice = if lines.size == 1 { "Added {lines[0]}." } else { "Added {lines.size} projects." }
  for line in lines {
    @projects.add(line) catch problem {
      if refused.is_empty() { @notice = "Not added: {problem.message}." }
      refused.push(line)
    }
  }

  @typed = refused.join("\n")
}
