// The folder that holds a survey's files. Only this module reads or writes any file.
part own_files, spares

import io
import ./saved
import ./survey { Survey }

const answers_name = "answers.json"

pub data Unusable { message: LogLine }

pub Unusable is Shown {
  fn text(self) -> LogLine { @message }
}

// Creates the folder if it's new. The lock keeps a second run from overwriting this one's answers.
pub fn lock(folder: Path) -> io.Lock {
  io.make_folders(folder)
  io.lock("{folder}/", 0s) catch io.Error { reason: :busy, .. } {
    fail Unusable { message: "another run is using {folder.display()}" }
  }
}

pub fn load(folder: Path) -> Survey {
  // A file that can't be read or is damaged is never taken for an empty survey, and then saved
  // over.
  claim if succeeds {
    io.read failed io.Error { reason: :missing, .. }
      or any saved.decode(_) returned work { identical(work, result) }
  }

  contents = read_answers(folder) else return Survey.new()
  OwnFiles.may_hold(:answers, answers_name, [contents])
  saved.decode(contents) catch e {
    fail Unusable { message: "{answers_path(folder).display()}: {e.reason}" }
  }
}

// In a folder that has no work, ranking.txt can only be someone else's.
pub fn refuse_foreign_ranking(folder: Path) {
  if io.exists(answers_path(folder)) or not spare_names(folder).is_empty() { return }

  // Nothing can be saved through a link that loops or leaves the folder.
  path = ranking_path(folder)
  found = io.stat(path) catch io.Error { reason: :denied | :invalid, .. } { none }
  if found is some(stat) and stat.kind is :file and stat.size > 0 {
    fail Unusable {
      message: "the ranking would replace {path.display()}, so move it away or choose another folder",
    }
  }
}

// Reads a list of projects, which can't be one of the folder's own files.
pub fn read_list(folder: Path, list: Path) -> Text {
  if io.is_same_file(list, ranking_path(folder)) {
    fail Unusable { message: "{list.display()} would be overwritten by the ranking" }
  }

  if answers_at(folder, list) is not none {
    fail Unusable { message: "{list.display()} has the answers, and isn't a list of projects" }
  }

  io.read_text(list)
}

// The lock only keeps out other runs, so this looks at what the file really has.
pub fn save_changes(folder: Path, work: Survey) {
  // It only succeeds if it writes this work, or has just read it in the file.
  claim if succeeds {
    (any io.read(path, _) returned found {
      path == answers_path(folder) and found == saved.encode(work).bytes
    })
      or any io.save(path, contents, _) returned _ {
        path == answers_path(folder) and contents == saved.encode(work).bytes
      }
  }

  // It never saves over a file that it couldn't read, or that it doesn't know as its own.
  claim before io.save(target, _, _) {
    io.read(target, _) failed io.Error { reason: :missing, .. }
      or any io.read(path, _) returned found {
        path == target
          and any OwnFiles.is_own(_, contents) returned is_own { is_own and contents == found }
      }
  }

  claim before io.save(_, _, _) { OwnFiles.may_hold(role: :answers) called }
  claim before OwnFiles.holds(_, _, contents) {
    any io.save(_, written, _) returned _ { written == contents }
  }

  path = answers_path(folder)
  contents = saved.encode(work).into_bytes()
  existing = read_answers(folder)
  if existing is some(found) {
    // The user may have renamed this run's spare file to answers.json.
    if not OwnFiles.is_own(:answers, found) and not OwnFiles.is_own(:spare, found) {
      advice: LogLine =
        "which has to be moved away first, or quit and start again to open that file"
      fail Unusable { message: "something else changed {path.display()}, {advice}" }
    }

    // Before a spare file is removed, this run has to have synced the work here itself.
    if found == contents and OwnFiles.is_synced(:answers) and OwnFiles.name(:spare) is none {
      return
    }
  }

  if spare_at(folder, path) is some(name) {
    fail Unusable { message: "{path.display()} and {name} are the same file" }
  }

  save_own(:answers, answers_name, path, contents, existing)
}

fn read_answers(folder: Path) -> List<u8>? {
  io.read(answers_path(folder)) catch io.Error { reason: :missing, .. } { none }
}

// A file that can't be read isn't known to have it.
pub fn has_ranking(folder: Path, document: Str) -> Bool {
  claim if result {
    any io.read(path, _) returned found { path == ranking_path(folder) and found == document.bytes }
  }

  found = io.read(ranking_path(folder), max_bytes: document.size) catch _ { return false }
  found == document.bytes
}

pub fn save_ranking(folder: Path, document: Str) {
  claim if succeeds {
    any io.save(path, contents, _) returned _ {
      path == ranking_path(folder) and contents == document.bytes
    }
  }

  path = ranking_path(folder)
  if answers_at(folder, path) is some(name) {
    fail Unusable { message: "{path.display()} and {name} are the same file" }
  }

  io.save(path, document)
}

// If the path leads to answers.json or to a spare file, returns that file's name.
fn answers_at(folder: Path, path: Path) -> Text? {
  if io.is_same_file(path, answers_path(folder)) { answers_name } else { spare_at(folder, path) }
}

pub fn ranking_path(folder: Path) -> Path { "{folder}/ranking.txt" }

fn answers_path(folder: Path) -> Path { "{folder}/answers.json" }
