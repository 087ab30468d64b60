// The folder that holds a survey's files, and the lists that are added to it.
import io
import ./report
import ./saved
import ./survey { Survey }

const byte_order_mark = "\u{feff}"

pub data Unusable { message: LogLine }

// Creates the folder if it's new. The lock keeps a second run from overwriting this one's answers.
pub fn lock(folder: Path) -> io.Lock {
  io.make_folders(folder)
  io.lock("{folder}/", 0s) catch io.Error { reason: :busy, .. } {
    fail Unusable { message: "another run is using {folder.display()}" }
  }
}

pub fn load(folder: Path) -> Survey {
  path = answers_path(folder)
  contents = io.read(path) catch io.Error { reason: :missing, .. } { return Survey.new() }
  saved.decode(contents) catch e { fail Unusable { message: "{path.display()}: {e.reason}" } }
}

// Adds a project for each line of the file, and returns a notice. It skips those that are already
// there, so the same list can be added again after it has grown.
pub fn add_list(folder: Path, list: Path, edit work: Survey) -> Text {
  if io.is_same_file(list, ranking_path(folder)) {
    fail Unusable { message: "{list.display()} would be overwritten by the ranking" }
  }

  var added = 0, skipped = 0
  for index, line in io.read_text(list).trim_prefix(byte_order_mark).lines() {
    work.add_project(line) catch problem {
      match problem {
        :blank => {}
        :taken => skipped += 1
        :unprintable => fail Unusable {
          message: "line {index + 1} of {list.display()}: {problem.message}",
        }
      }

      continue
    }

    added += 1
  }

  notice = "Added {added.with_noun("project", "projects")}"
  if skipped == 0 { "{notice}." } else { "{notice}, and skipped {skipped} already on the list." }
}

// `on_disk` is what the last save wrote. It's none after a failure, which may have left either the
// old contents or the new.
pub fn save_changes(folder: Path, work: Survey, edit on_disk: Text?) {
  contents = saved.encode(work)
  if on_disk == contents { return }

  on_disk = none
  io.save(answers_path(folder), contents)
  on_disk = contents
}

pub fn save_ranking(folder: Path, work: Survey) {
  io.save(ranking_path(folder), report.document(work))
}

pub fn ranking_path(folder: Path) -> Path { "{folder}/ranking.txt" }

fn answers_path(folder: Path) -> Path { "{folder}/answers.json" }
