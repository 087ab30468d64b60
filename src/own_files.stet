// How a run tells its own files from someone else's. A file is its own for as long as it has a
// version that this run has loaded or written.
part of workspace

// A run has at most one file in each role: answers.json, and a spare file.
type Role = answers | spare

data OwnFile {
  name: Text,
  // What may still be there. There can be two, since a failed save leaves the old one or the new.
  versions: List<List<u8>>,
  // Whether this run has saved the file, and its last save finished.
  is_synced: Bool,
}

// This is kept out of the screen's state, since that's put back after a panic and the files aren't.
shared port OwnFiles = Ledger { name, is_own, is_synced, may_hold, holds, forget }
default OwnFiles = Ledger {}

type Ledger { by_role: Map<Role, OwnFile> = Map() }

fn Ledger.name(self, role: Role) -> Text? { @by_role.get(role)?.name }

fn Ledger.is_own(self, role: Role, contents: [u8]) -> Bool {
  @by_role.get(role) is some(file) and file.versions.any(version => version == contents)
}

fn Ledger.is_synced(self, role: Role) -> Bool {
  @by_role.get(role) is some(file) and file.is_synced
}

fn Ledger.may_hold(edit self, role: Role, take name: Text, take versions: List<List<u8>>) {
  @by_role[role] = OwnFile { name, versions, is_synced: false }
}

fn Ledger.holds(edit self, role: Role, take name: Text, take contents: List<u8>) {
  @by_role[role] = OwnFile { name, versions: [contents], is_synced: true }
}

fn Ledger.forget(edit self, role: Role) { _ = @by_role.swap_remove(role) }

// Saves a file so that it's known as this run's however the save ends. `found` is what has just
// been read in it, or none if it isn't there.
fn save_own(role: Role, name: Str, path: Path, contents: [u8], take found: List<u8>?) {
  var possible: List<List<u8>> = [copy contents]
  is_new_spare = role is :spare and found is none
  if take found is some(version) { possible.push(version) }

  OwnFiles.may_hold(role, name, possible)
  if is_new_spare { io.save_new(path, contents, wait: 0s) } else { io.save(path, contents) }
  OwnFiles.holds(role, name, contents)
}
