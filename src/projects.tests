test "a name is stored with its spacing tidied" {
  var projects = Projects.new()
  projects.add("  Dark \t mode ")
  projects.add("日本語の検索")
  expect projects.names == ["Dark mode", "日本語の検索"]
  expect projects.find("dark  MODE") == 0 and projects.find("Dark") is none
}

test "a name that's blank, unprintable or already there is refused" {
  var projects = Projects.new()
  projects.add("Café")
  expect projects.add(each("", " \t", "\u{a0}")) fails BadName.blank
  expect projects.add("\x1b[2J") fails BadName.unprintable
  expect projects.add(each("Café", " CAFÉ", "Cafe\u{301}")) fails BadName.taken
  expect projects.names == ["Café"]
}
