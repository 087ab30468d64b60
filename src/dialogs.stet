// What each dialog remembers while it's open.
import unicode
import ./projects { BadName }
import ./report
import ./survey { Survey }

pub type Dialog = adding(NewNames) | withdrawing(Search) | listing(Search) | renaming(Renaming)

pub data NewNames {
  typed: Text = "",
  // The names that have been refused since the dialog opened, the latest last.
  refusals: List<Refusal> = [],
}

pub data Refusal { name: Text, problem: BadName }

pub data Search {
  typed: Text = "",
  // A position among the answers or the projects that match.
  selected: Size = 0,
}

pub data Renaming {
  project: Size,
  typed: Text,
  // The Projects dialog's search, to go back to.
  search: Search,
}

// Returns the indexes of the answers that have every typed word, the newest first.
pub fn Search.matching_answers(self, work: Survey) -> List<Size> {
  wanted = projects.appearance(@typed)
  var matching = List<Size>()
  for index, given in reverse work.known.answers {
    text = projects.appearance(report.answer_text(work, given))
    if has_every_word(text, wanted) { matching.push(index) }
  }

  matching
}

// Returns the projects whose names have every typed word, in the order added.
pub fn Search.matching_projects(self, work: Survey) -> List<Size> {
  wanted = projects.appearance(@typed)
  var matching = List<Size>()
  for project, text in work.list.appearances {
    if has_every_word(text, wanted) { matching.push(project) }
  }

  matching
}

fn has_every_word(text: Str, wanted: Str) -> Bool {
  unicode.words(wanted).all(word => text.contains(word))
}

// Empties the search if that would hide the project.
pub fn Search.select_project(edit self, work: Survey, project: Size) {
  if not @matching_projects(work).has(project) { @typed.clear() }
  @selected =
    @matching_projects(work).find(project) else panic("an empty search finds every project")
}
