test "a name is stored with its spacing tidied" {
  var projects = Projects.new()
  projects.add("  Dark \t mode ")
  projects.add("日本語の検索")
  expect projects.names == ["Dark mode", "日本語の検索"]
  expect projects.find("dark  MODE") == 0 and projects.find("Dark") is none
}

test "a name that's blank, unprintable or already there is refused" {
  var projects = Projects.new()
  projects.add("Café")
  expect projects.add(each("", " \t", "\u{a0}")) fails BadName.blank
  expect projects.add(
    each("\x1b[2J", "a\x7f", "\u{9b}2J", "\u{202e}Search")
  ) fails BadName.unprintable
  expect projects.add(each("Café", " CAFÉ", "Cafe\u{301}")) fails BadName.taken
  expect projects.names == ["Café"]
}

test "a byte-order mark makes neither an invisible project nor a second of the same name" {
  var projects = Projects.new()
  projects.add("\u{feff}Search")
  expect projects.add("\u{feff}") fails BadName.blank
  expect projects.add("Search") fails BadName.taken
  expect projects.names == ["Search"]
}

// Saved answers name their projects, so each name has to lead back to its own.
test "every name that's accepted is one line, and finds its own project" (typed: List<Text>) {
  var projects = Projects.new()
  for name in typed {
    projects.add(name) catch _ {}
  }

  for index, name in copy projects.names {
    expect name.lines().size == 1 and projects.find(name) == index
    expect projects.add(name) fails BadName.taken
  }
}

// Text that's copied from a web page or a chat often has one.
test "a zero-width space makes neither an invisible project nor a second of the same name" {
  var projects = Projects.new()
  projects.add("Search")
  expect projects.add("\u{200b}") fails BadName.blank
  expect projects.add("Search\u{200b}") fails BadName.taken
}
