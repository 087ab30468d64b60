// The folder that holds a survey's files, and the lists that are added to it.
import io
import ./report
import ./saved
import ./survey { Survey }

pub data Unusable { message: LogLine }

// Creates the folder if it's new. The lock keeps a second run from overwriting this one's answers.
pub fn lock(folder: Path) -> io.Lock {
  io.make_folders(folder)
  io.lock("{folder}/", 0s) catch io.Error { reason: :busy, .. } {
    fail Unusable { message: "another run is using {folder.display()}" }
  }
}

pub fn load(folder: Path) -> Survey {
  // A file that can't be read or is damaged is never taken for an empty survey, and then saved
  // over.
  claim if succeeds {
    io.read failed io.Error { reason: :missing, .. }
      or any saved.decode(_) returned work { identical(work, result) }
  }

  path = answers_path(folder)
  contents = io.read(path) catch io.Error { reason: :missing, .. } { return Survey.new() }
  saved.decode(contents) catch e { fail Unusable { message: "{path.display()}: {e.reason}" } }
}

// Adds a project for each line of the file, and returns a notice. It skips those that are already
// there, so the same list can be added again after it has grown.
pub fn add_list(folder: Path, list: Path, edit work: Survey) -> Text {
  if io.is_same_file(list, ranking_path(folder)) {
    fail Unusable { message: "{list.display()} would be overwritten by the ranking" }
  }

  var added = 0, skipped = 0
  for index, line in io.read_text(list).lines() {
    work.add_project(line) catch problem {
      match problem {
        :blank => {}
        :taken => skipped += 1
        :unprintable => fail Unusable {
          message: "line {index + 1} of {list.display()}: {problem.message}",
        }
      }

      continue
    }

    added += 1
  }

  notice = "Added {added.with_noun("project", "projects")}"
  if skipped == 0 { "{notice}." } else { "{notice}, and skipped {skipped} already on the list." }
}

// What answers.json is known to hold. It's none during a save and after a failed one, which may
// have left either the old contents or the new. It's kept out of the screen's state, since that's
// put back after a panic and the file isn't.
shared port OnDisk = LastSave { holds, forget, remember }
default OnDisk = LastSave {}

type LastSave { contents: Text? = none }

fn LastSave.holds(self, contents: Str) -> Bool { @contents is some(last) and last == contents }

fn LastSave.forget(edit self) { @contents = none }

fn LastSave.remember(edit self, take contents: Text) { @contents = contents }

pub fn save_changes(folder: Path, work: Survey) {
  // It only succeeds if this work has been written, now or by the last save.
  claim if succeeds {
    (any OnDisk.holds(contents) returned is_held { is_held and contents == saved.encode(work) })
      or any io.save(path, contents, _) returned _ {
        path == answers_path(folder) and contents == saved.encode(work).bytes
      }
  }

  claim before io.save(_, _, _) { OnDisk.forget called }
  claim before OnDisk.remember(contents) {
    any io.save(_, written, _) returned _ { written == contents.bytes }
  }

  contents = saved.encode(work)
  if OnDisk.holds(contents) { return }

  OnDisk.forget()
  io.save(answers_path(folder), contents)
  OnDisk.remember(contents)
}

pub fn save_ranking(folder: Path, work: Survey) {
  io.save(ranking_path(folder), report.document(work))
}

pub fn ranking_path(folder: Path) -> Path { "{folder}/ranking.txt" }

fn answers_path(folder: Path) -> Path { "{folder}/answers.json" }
