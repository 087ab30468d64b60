// Adds the projects in the lists that --add names.
import ./projects
import ./survey { Survey }
import ./workspace { Unusable }

// Adds a project for each line of each file, and returns a notice. It skips those that are already
// there, so the same list can be added again after it has grown.
pub fn add_all(folder: Path, lists: [Path], edit work: Survey) -> Text {
  count_before = work.known.count()
  var skipped = 0
  for list in lists { skipped += add(folder, list, edit work) }

  added = work.known.count() - count_before
  notice = "Added {added.with_noun("project", "projects")}"
  if skipped == 0 { "{notice}." } else { "{notice}, and skipped {skipped} already on the list." }
}

// Returns how many names it skipped.
fn add(folder: Path, list: Path, edit work: Survey) -> Int {
  var skipped = 0
  for index, line in projects.lines_of(workspace.read_list(folder, list)) {
    work.add_project(line) catch problem {
      match problem {
        :blank => {}
        :taken | :set_aside => skipped += 1
        :unprintable | :line_break => fail Unusable {
          message: "line {index + 1} of {list.display()}: {problem.message}",
        }
      }
    }
  }

  skipped
}
