// Nothing is set aside in these tests. Those in survey.tests cover that.
fn Projects.none_aside(self) -> List<Bool> { List.filled(@names.size, false) }

fn Projects.add_name(edit self, typed: Str) { @add(typed, @none_aside()) }

fn Projects.change_name(edit self, project: Size, typed: Str) {
  @rename(project, typed, @none_aside())
}

fn list_of(names: [Str]) -> Projects {
  var projects = Projects.new()
  for name in names { projects.restore(name) }
  projects
}

test "a name is stored with its spacing tidied" {
  var projects = Projects.new()
  projects.add_name("  Dark \t mode ")
  projects.add_name("日本語の検索")
  expect projects.names == ["Dark mode", "日本語の検索"]
  expect projects.find("dark  MODE") == 0 and projects.find("Dark") is none
}

test "a name that's blank, unprintable or already there is refused" {
  var projects = Projects.new()
  projects.add_name("Café")
  expect projects.add_name(each("", " \t", "\u{a0}")) fails BadName.blank
  expect projects.add_name(
    each("\x1b[2J", "a\x7f", "\u{9b}2J", "\u{202e}Search")
  ) fails BadName.unprintable
  expect projects.add_name(each("Café", " CAFÉ", "Cafe\u{301}")) fails BadName.taken
  expect projects.names == ["Café"]
}

test "a byte-order mark makes neither an invisible project nor a second of the same name" {
  var projects = Projects.new()
  projects.add_name("\u{feff}Search")
  expect projects.add_name("\u{feff}") fails BadName.blank
  expect projects.add_name("Search") fails BadName.taken
  expect projects.names == ["Search"]
}

// Saved answers name their projects, so each name has to lead back to its own.
test "every name that's accepted is one line, and finds its own project" (typed: List<Text>) {
  var projects = Projects.new()
  for name in typed {
    projects.add_name(name) catch _ {}
  }

  for index, name in copy projects.names {
    expect name.lines().size == 1 and projects.find(name) == index
    expect projects.add_name(name) fails BadName.taken
  }
}

// Text that's copied from a web page or a chat often has one.
test "a zero-width space makes neither an invisible project nor a second of the same name" {
  var projects = Projects.new()
  projects.add_name("Search")
  expect projects.add_name("\u{200b}") fails BadName.blank
  expect projects.add_name("Search\u{200b}") fails BadName.taken
}

// Spaces and joiners of no width, a soft hyphen, a filler, a byte-order mark and variation
// selectors.
const unseen =
  "\u{200b}\u{200c}\u{200d}\u{2060}\u{2062}\u{ad}\u{34f}\u{3164}\u{feff}\u{fe0e}\u{fe0f}"

// Puts unseen characters anywhere in the text.
fn disguised(text: Str, insertions: [(u8, u8)]) -> Text {
  var chars = text.char_list()
  choices = unseen.char_list()
  for (at, choice) in insertions {
    chars.insert(Int(at) % (chars.size + 1), choices[Int(choice) % choices.size])
  }

  chars.map(char => "{char}").join("")
}

test "what can't be seen never makes a project, or tells two apart" (
  first: List<(u8, u8)>,
  second: List<(u8, u8)>,
) {
  var projects = Projects.new()
  expect projects.add_name(disguised(each("", "  "), first)) fails BadName.blank

  (name, again) = each(("Dark mode", " dark  MODE "), ("Café", "Cafe\u{301}"), ("検索", "検索"))
  projects.add_name(disguised(name, first))
  expect projects.add_name(disguised(again, second)) fails BadName.taken
  projects.add_name(disguised("{name}2", second))
  expect projects.names.size == 2
}

test "a name keeps the unseen characters that shape it, and flags still differ" {
  england = "🏴\u{e0067}\u{e0062}\u{e0065}\u{e006e}\u{e0067}\u{e007f}"
  wales = "🏴\u{e0067}\u{e0062}\u{e0077}\u{e006c}\u{e0073}\u{e007f}"
  names: List<Text> = ["می\u{200c}خواهم", "👩\u{200d}💻", "❤\u{fe0f}", england, wales]
  var projects = Projects.new()
  for name in names { projects.add_name(name) }
  expect projects.names == names
}

test "a rename frees the old name and takes the new one" {
  var projects = list_of(["Search", "Export"])
  projects.change_name(1, " CSV  export")
  expect projects == list_of(["Search", "CSV export"])
  expect projects.add_name("csv export") fails BadName.taken
  projects.add_name("Export")
}

test "a name can be kept, or changed in just its case or spacing" {
  var projects = list_of(["Dark mode", "Search"])
  (typed, name) = each(("Dark mode", "Dark mode"), (" DARK  mode", "DARK mode"))
  projects.change_name(0, typed)
  expect projects == list_of([name, "Search"])
}

test "a rename is refused like a new name, and for a line break anywhere" {
  var projects = list_of(["Search", "Export"])
  expect projects.change_name(1, each("", " ", "\u{200b}")) fails BadName.blank
  expect projects.change_name(1, each("\x1b[2J", "\u{202e}Export")) fails BadName.unprintable
  expect projects.change_name(1, each("SEARCH", "Sear\u{ad}ch")) fails BadName.taken
  for mark in ["\n", "\r\n", "\r", "\x0b", "\x0c", "\u{85}", "\u{2028}", "\u{2029}"] {
    for typed in ["CSV{mark}export", "CSV{mark}", "{mark}CSV"] {
      expect projects.change_name(1, typed) fails BadName.line_break
    }
  }

  expect projects == list_of(["Search", "Export"])
}

test "of two saved names that look alike, one can be renamed and the other stays taken" {
  var projects = list_of(["A", "A\u{200b}"])
  renamed = each(0, 1)
  expect projects.change_name(renamed, "a") fails BadName.taken
  projects.change_name(renamed, "B")
  expect projects.add_name("A") fails BadName.taken
}

test "a name on one line is accepted in a rename just if it could be added to the others" (
  drawn: Text,
) {
  typed = lines_of(each(drawn, "search {drawn}", "export {drawn}"))[0]
  var renamed = list_of(["Search", "Export"]), added = list_of(["Search"])
  added.add_name(typed) catch problem {
    renamed.change_name(1, typed) catch same {
      expect same == problem
      return
    }

    panic("{typed} was accepted")
  }

  renamed.change_name(1, typed)
  expect renamed == added
}
