// The names of the projects. Other modules know a project by its index in `names`.
import unicode

const byte_order_mark = "\u{feff}"

pub table BadName | message: LogLine {
  blank           | "a project needs a name"
  unprintable     | "a name can't have control characters"
  line_break      | "a name can't have a line break"
  taken           | "that project is already on the list"
  set_aside       | "that project is on the list, but set aside"
}

pub type Projects {
  pub readonly names: List<Text> = [],
  by_key: Map<Text, Size> = Map(),
  // The `appearance` of each name. Two names that were saved by an earlier release can share one.
  pub readonly appearances: List<Text> = [],
}
  claim @appearances.size == @names.size
  claim every _, index in @by_key { index < @names.size }
  // So a name can't break or forge a line of the ranking, or send commands to the terminal.
  claim every name in @names {
    not name.is_empty() and not name.chars.any(char => char.is_unsafe_to_print())
  }

pub fn Projects.new() -> Projects { Projects {} }

// A new name also has to be one that can be seen, and told from the others.
pub fn Projects.add(edit self, typed: Str) {
  claim if succeeds { @names == old @names + [tidy(typed)] } else { identical(self, old self) }

  seen = appearance(typed)
  if seen.is_empty() { fail BadName.blank }
  if @appearances.has(seen) { fail BadName.taken }
  @restore(typed)
}

// Enters a saved name. It may look like another, since refusing it would lock its answers away.
pub fn Projects.restore(edit self, typed: Str) {
  // Answers refer to projects by index, so the earlier names must stay where they are.
  claim if succeeds { @names == old @names + [tidy(typed)] } else { identical(self, old self) }

  name = printable_name(typed)
  if @find(name) is not none { fail BadName.taken }

  @by_key[unicode.name_key(name)] = @names.size
  @appearances.push(appearance(name))
  @names.push(name)
}

// The rules for a new name apply, against every other project.
pub fn Projects.rename(edit self, project: Size, typed: Str) {
  require project < @names.size

  claim if fails { identical(self, old self) }
  claim @names.size == old @names.size
  claim every other in 0..@names.size {
    @names[other] == if succeeds and other == project { tidy(typed) } else { (old @names)[other] }
  }

  if lines_of(typed).size > 1 { fail BadName.line_break }
  seen = appearance(typed)
  if seen.is_empty() { fail BadName.blank }
  if @lookalikes(typed).any(other => other != project) { fail BadName.taken }
  name = printable_name(typed)

  _ = @by_key.swap_remove(unicode.name_key(@names[project]))
  @by_key[unicode.name_key(name)] = project
  @appearances[project] = seen
  @names[project] = name
}

fn printable_name(typed: Str) -> Text {
  name = tidy(typed)
  if name.is_empty() { fail BadName.blank }
  if name.chars.any(char => char.is_unsafe_to_print()) { fail BadName.unprintable }
  name
}

// Ignores case and spacing, since nobody could choose between names that differ only in those.
pub fn Projects.find(self, name: Str) -> Size? {
  claim if result is some(index) { index < @names.size }

  @by_key.get(unicode.name_key(tidy(name)))
}

// Returns the projects whose names can't be told from this one.
pub fn Projects.lookalikes(self, name: Str) -> List<Size> {
  claim every project in result { project < @names.size }

  (seen, same) = (appearance(name), @find(name))
  var found = List<Size>()
  for project, other in @appearances {
    if other == seen or same == project { found.push(project) }
  }

  found
}

// What a reader would make of the text, ignoring case and spacing. Characters that can't be seen
// are left out, except for the tags that turn a black flag into a region's.
pub fn appearance(text: Str) -> Text {
  has_flag = text.contains("🏴")
  var seen = ""
  for char in text.chars {
    is_flag_tag = has_flag and char is '\u{e0020}'..='\u{e007f}'
    if is_flag_tag or not unicode.is_default_ignorable(char) { seen.push_char(char) }
  }

  unicode.name_key(tidy(seen))
}

// Splits a list at every kind of line break, since `tidy` would take one for a space in a name.
pub fn lines_of(list: Str) -> List<Text> {
  text = list.replace("\r\n", "\n")
  lines =
    unicode.split_where(text, char => char is '\n'..='\r' | '\u{85}' | '\u{2028}' | '\u{2029}')
  lines.map(line => Text(line))
}

// A list that was joined from several files can have a byte-order mark on any line.
pub fn tidy(typed: Str) -> Text { unicode.words(typed.replace(byte_order_mark, "")).join(" ") }
