// What can be done to a run's files from outside, and the moves that the user makes meanwhile.
import file_details
import server/scenarios { read_file, remove_file, write_file }
import /src/keyboard { up }
import /src/samples
import /src/saved
import /src/survey { Survey }
import ./machine { answers_file }

pub fn rename_file(from: Str, to: Str) {
  write_file(to, read_file(from) else panic("there's no {from}"))
  remove_file(from)
}

pub fn put_folder_at(path: Str) {
  remove_file(path)
  scenarios.main_host().edit_disk(disk => { disk.folders[path] = true })
}

pub fn remove_folder(path: Str) {
  scenarios.main_host().edit_disk(disk => { _ = disk.folders.swap_remove(path) })
}

pub fn make_link(target: Path, at: Path) {
  scenarios.main_host().edit_disk(disk => with Fs, Disk, FileInfo, FileControl = edit disk {
    file_details.make_symlink(target, at) catch e { panic("{e}") }
  })
}

pub fn make_read_only(path: Path) {
  scenarios.main_host().edit_disk(disk => with Fs, Disk, FileInfo, FileControl = edit disk {
    file_details.chmod(path, 0o444) catch e { panic("{e}") }
  })
}

// Corrects a name from outside, and returns what answers.json then has.
pub fn edit_answers_file(path: Str = answers_file) -> Text {
  edited = (read_file(path) else panic("nothing was saved")).replace("Export", "Exports")
  write_file(path, edited)
  edited
}

// What someone else might write in a file.
pub type Foreign = junk | cut_short | backup

fn Foreign.contents(self) -> Text {
  backup = saved.encode(samples.survey_of(["Search", "Billing"], []))
  match self {
    :junk => "someone else's"
    :cut_short => backup.first_bytes(20)
    :backup => backup
  }
}

// What can happen to a file before a key is pressed.
pub type Mishap = nothing | removed | overwritten(Foreign) | blocked

pub fn Mishap.befall(self, path: Str) {
  if self is :nothing { return }
  remove_folder(path)
  remove_file(path)
  if self is :overwritten(foreign) { write_file(path, foreign.contents()) }
  if self is :blocked { put_folder_at(path) }
}

// Mishaps spare the last of `spare_names`, so that one of them is always free.
pub type SpareIndex = Int where 0 <= it < 3

pub type Move = answer | undo | scroll

// Makes the move in `work`, and returns its key.
pub fn Move.make(self, edit work: Survey) -> Str {
  match self {
    :answer => {
      _ = work.answer(:left)
      "1"
    }
    :undo => {
      if work.known.answers.size > 0 { work.withdraw(work.known.answers.size - 1) }
      "u"
    }
    :scroll => up
  }
}
