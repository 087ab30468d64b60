// The spare files, which hold a run's work while answers.json can't be saved.
part of workspace

// The spare files that were in the folder when this run started. The user knows those names as
// other work, so this run doesn't use them even once they're free.
shared port EarlierSpares = SpareNames { has, remember }
default EarlierSpares = SpareNames {}

type SpareNames { names: List<Text> = [] }

fn SpareNames.has(self, name: Str) -> Bool { @names.has(name) }

fn SpareNames.remember(edit self, take names: List<Text>) { @names = names }

// Call this as a run starts. It returns the names of the spare files that are there.
pub fn find_earlier_spares(folder: Path) -> List<Text> {
  names = spare_names(folder)
  EarlierSpares.remember(names)
  names
}

spec fn is_spare_of(work: Survey, folder: Path, name: Str, path: Path, contents: [u8]) -> Bool {
  path == spare_path(folder, name) and contents == saved.encode(work).bytes
}

spec fn was_read_as_own(target: Path) -> Bool {
  any io.read(path, _) returned found {
    path == target
      and any OwnFiles.is_own(role, contents) returned is_own {
        role is :spare and is_own and contents == found
      }
  }
}

// Returns the name of the spare file that has the work.
pub fn save_spare(folder: Path, work: Survey) -> Text {
  // It only succeeds if it writes this work to that file, or has just read it there.
  claim if succeeds {
    (any io.read(path, _) returned found { is_spare_of(work, folder, result, path, found) })
      or (any io.save(path, contents, _) returned _ {
        is_spare_of(work, folder, result, path, contents)
      })
      or any io.save_new(path, contents, _) returned _ {
        is_spare_of(work, folder, result, path, contents)
      }
  }

  claim before io.save(target, _, _) { was_read_as_own(target) }
  claim never uses files except [files.read, io.save, io.save_new]

  contents = saved.encode(work).into_bytes()
  (name, found) = read_own_spare(folder) else return save_new_spare(folder, contents)
  if found == contents and OwnFiles.is_synced(:spare) { return name }

  save_own(:spare, name, spare_path(folder, name), contents, found)
  name
}

fn save_new_spare(folder: Path, contents: [u8]) -> Text {
  var number = 1
  while is_taken(folder, spare_name(number)) { number += 1 }

  name = spare_name(number)
  save_own(:spare, name, spare_path(folder, name), contents, none)
  name
}

fn is_taken(folder: Path, name: Str) -> Bool {
  EarlierSpares.has(name) or io.exists(spare_path(folder, name))
}

pub fn remove_spare(folder: Path) {
  claim before io.remove(target, _) { was_read_as_own(target) }
  claim never uses files except [files.read, io.remove]

  if read_own_spare(folder) is some((name, _)) { io.remove(spare_path(folder, name)) }
  OwnFiles.forget(:spare)
}

// Returns the name and the contents of this run's spare file, unless it's been removed or changed.
fn read_own_spare(folder: Path) -> (Text, List<u8>)? {
  name = try OwnFiles.name(:spare)
  found = io.read(spare_path(folder, name)) catch io.Error { reason: :missing | :is_folder, .. } {
    return none
  }

  if OwnFiles.is_own(:spare, found) { (name, found) } else { none }
}

// A file that can't be looked up isn't known to be gone.
pub fn is_spare_gone(folder: Path, name: Str) -> Bool {
  is_there = io.exists(spare_path(folder, name)) catch _ { return false }
  not is_there
}

// Returns the name of the spare file that the path leads to, if there is one.
fn spare_at(folder: Path, path: Path) -> Text? {
  spare_names(folder).first_where(name => {
    io.is_same_file(path, spare_path(folder, name)) catch e {
      // A link that loops or leaves the folder can't be followed, and mustn't stop other work.
      if e.reason is :denied | :invalid { false } else { fail e }
    }
  })
}

fn spare_names(folder: Path) -> List<Text> {
  io.list_names(folder).filter(name => {
    number = name.trim_prefix("answers-unsaved-").trim_suffix(".json").to_int() else return false
    number >= 1 and name == spare_name(number)
  })
}

fn spare_name(number: Int) -> Text { "answers-unsaved-{number}.json" }

pub fn spare_path(folder: Path, name: Str) -> Path { "{folder}/{name}" }
