// Reads a ranking's text as a person would, and checks it against the slow model. It shares no code
// with what writes that text.
import ./model
import ./order { Answer }

// A line such as "3-7?  Search" or "2=  Billing".
pub data Line { name: Text, best: Int, worst: Int, is_unsettled: Bool, is_tie: Bool }

pub fn parse_line(text: Str) -> Line {
  (label, some(name)) = text.cut(' ') else panic("there's no name in {text}")
  (low, high) = label.trim_suffix("?").trim_suffix("=").cut('-')
  Line {
    name: name.trim(),
    best: low.to_int() else panic("there's no place in {text}"),
    worst: (high else low).to_int() else panic("there's no place in {text}"),
    is_unsettled: label.ends_with("?"),
    is_tie: label.ends_with("="),
  }
}

// Returns the text's words, with one space between them.
pub fn squeeze_spaces(text: Str) -> Text { text.words().list().join(" ") }

// Returns the rows of the screen's ranking, with single spaces and no scrollbar.
pub fn ranking_rows(screen: Str) -> List<Text> {
  panel = screen.cut_text("Ranking").1 else panic("there's no ranking in {screen}")
  rows = panel.lines().filter_map(line => line.strip_prefix("│"))
  rows
    .map(row => squeeze_spaces(row.replace("│", "").replace("┃", "")))
    .filter(row => not row.is_empty())
}

pub fn names_aside(names: [Text], is_aside: [Bool]) -> List<Text> {
  var found = List<Text>()
  for project, name in names {
    if is_aside[project] { found.push(name) }
  }

  found
}

pub fn row_of(lines: [Line], name: Str) -> Size {
  lines.find_where(line => line.name == name) else panic("{name} isn't listed")
}

// Every remaining project has one line, no other has any, and no answer is contradicted.
pub fn expect_answers_kept(lines: [Line], names: [Text], is_aside: [Bool], answers: [Answer]) {
  expect (lines.map(line => line.name) + names_aside(names, is_aside)).sorted() == names.sorted()
  for answer in answers {
    if is_aside[answer.first] or is_aside[answer.second] { continue }
    (first_row, second_row) =
      (row_of(lines, names[answer.first]), row_of(lines, names[answer.second]))
    (first, second) = (lines[first_row], lines[second_row])
    if answer.is_tie {
      expect Line { ..first, name: second.name } == second
    } else {
      expect first_row < second_row and first.best < second.best and first.worst < second.worst
    }
  }
}

// The places and marks are those of the rankings that fit the answers, which `possible` lists.
pub fn expect_true_places(lines: [Line], names: [Text], is_aside: [Bool], possible: [List<Int>]) {
  for project, name in names {
    if is_aside[project] { continue }
    line = lines[row_of(lines, name)]
    places = possible.map(scores => model.place(scores, is_aside, project))
    expect places.min() == line.best and places.max() == line.worst
    expect line.is_unsettled == places.any(place => place != places[0])

    is_shared = possible.all(scores => {
      model.remaining(scores, is_aside).count(score => score == scores[project]) > 1
    })

    expect line.is_tie == (is_shared and not line.is_unsettled)
  }
}

// A settled project takes up its own place, and a settled tie also takes up those that it skips.
pub fn settled_places(lines: [Line], top: Int) -> Int {
  settled = lines.filter(line => not line.is_unsettled)
  var count = 0
  for place in 1..=min(top, lines.size) {
    if settled.any(line => {
      line.best <= place < line.best + settled.count(other => other.best == line.best)
    }) {
      count += 1
    }
  }

  count
}
