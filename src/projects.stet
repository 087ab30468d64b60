// The names of the projects. Other modules know a project by its index in `names`.
//
// Two names can be the same in two ways:
// - They have one *key* if they differ only in case or spacing. answers.json refers to projects by
//   name, so no two projects ever share a key, and `find` goes by it.
// - They have one *appearance* if they also differ in characters that can't be seen. Nobody could
//   choose between such names, so a new name can't share an appearance either. But earlier releases
//   saved names that do, and refusing those would lock their answers away.
import unicode

const byte_order_mark = "\u{feff}"

pub table BadName | message: LogLine {
  blank           | "a project needs a name"
  unprintable     | "a name can't have control characters"
  line_break      | "a name can't have a line break"
  taken           | "that project is already on the list"
  set_aside       | "that project is on the list, but set aside"
}

pub type Projects {
  pub readonly names: List<Text> = [],
  by_key: Map<Text, Size> = Map(),
  // The `appearance` of each name.
  pub readonly appearances: List<Text> = [],
}
  claim @appearances.size == @names.size
  claim every _, index in @by_key { index < @names.size }
  claim every name in @names { is_printable(name) }

// Such a name can't break or forge a line of the ranking, or send commands to the terminal.
spec fn is_printable(name: Str) -> Bool {
  not name.is_empty() and not name.chars.any(char => char.is_unsafe_to_print())
}

pub fn Projects.new() -> Projects { Projects {} }

data Name { text: Text, key: Text, appearance: Text }

fn Name.new(typed: Str) -> Name {
  text = tidy(typed)
  Name { key: unicode.name_key(text), appearance: appearance(text), text }
}

fn Name.refuse_unprintable(self) {
  if @text.is_empty() { fail BadName.blank }
  if @text.chars.any(char => char.is_unsafe_to_print()) { fail BadName.unprintable }
}

// The rules for a new name: it can be seen, and told from every name but that of the project that's
// being renamed. `is_aside` says which projects are set aside, so that a refusal can say so.
fn Projects.new_name(self, typed: Str, is_aside: [Bool], renamed: Size? = none) -> Name {
  require is_aside.size == @names.size

  name = Name(typed)
  if name.appearance.is_empty() { fail BadName.blank }

  others = @lookalikes(name).filter(project => project != renamed)
  if others.any(project => not is_aside[project]) { fail BadName.taken }
  if not others.is_empty() { fail BadName.set_aside }

  name.refuse_unprintable()
  name
}

// Returns the projects that have this name's appearance or its key.
fn Projects.lookalikes(self, name: Name) -> List<Size> {
  claim every project in result { project < @names.size }

  var found = List<Size>()
  for project, other in @appearances {
    if other == name.appearance { found.push(project) }
  }

  if @by_key.get(name.key) is some(project) { found.push_unique(project) }
  found
}

pub fn Projects.add(edit self, typed: Str, is_aside: [Bool]) {
  claim if succeeds { @names == old @names + [tidy(typed)] } else { identical(self, old self) }

  @push(@new_name(typed, is_aside))
}

// Enters a saved name, which only needs a key of its own.
pub fn Projects.restore(edit self, typed: Str) {
  // Answers refer to projects by index, so the earlier names must stay where they are.
  claim if succeeds { @names == old @names + [tidy(typed)] } else { identical(self, old self) }

  name = Name(typed)
  name.refuse_unprintable()
  if @by_key.has(name.key) { fail BadName.taken }
  @push(name)
}

fn Projects.push(edit self, take name: Name) {
  proved require is_printable(name.text)

  @by_key[name.key] = @names.size
  @appearances.push(name.appearance)
  @names.push(name.text)
}

pub fn Projects.rename(edit self, project: Size, typed: Str, is_aside: [Bool]) {
  require project < @names.size

  claim if fails { identical(self, old self) }
  claim @names.size == old @names.size
  claim every other in 0..@names.size {
    @names[other] == if succeeds and other == project { tidy(typed) } else { (old @names)[other] }
  }

  if lines_of(typed).size > 1 { fail BadName.line_break }
  name = @new_name(typed, is_aside, renamed: project)

  _ = @by_key.swap_remove(unicode.name_key(@names[project]))
  @by_key[name.key] = project
  @appearances[project] = name.appearance
  @names[project] = name.text
}

// Returns the project that has this name's key.
pub fn Projects.find(self, name: Str) -> Size? {
  claim if result is some(index) { index < @names.size }

  @by_key.get(unicode.name_key(tidy(name)))
}

// What a reader would make of the text, ignoring case and spacing. Characters that can't be seen
// are left out, except for the tags that turn a black flag into a region's.
pub fn appearance(text: Str) -> Text {
  has_flag = text.contains("🏴")
  var seen = ""
  for char in text.chars {
    is_flag_tag = has_flag and char is '\u{e0020}'..='\u{e007f}'
    if is_flag_tag or not unicode.is_default_ignorable(char) { seen.push_char(char) }
  }

  unicode.name_key(tidy(seen))
}

// Splits a list at every kind of line break, since `tidy` would take one for a space in a name.
pub fn lines_of(list: Str) -> List<Text> {
  text = list.replace("\r\n", "\n")
  lines =
    unicode.split_where(text, char => char is '\n'..='\r' | '\u{85}' | '\u{2028}' | '\u{2029}')
  lines.map(line => Text(line))
}

// A list that was joined from several files can have a byte-order mark on any line.
pub fn tidy(typed: Str) -> Text { unicode.words(typed.replace(byte_order_mark, "")).join(" ") }
