// The JSON that a survey is kept in. It has no conclusions, since those are drawn again from the
// answers, and it refers to projects by name so that a person can read and edit it.
import json { Json }
import ./order { Answer }
import ./questions { Pair, Top }
import ./survey { Survey }

data SavedAnswer { first: Text, second: Text, is_tie: Bool }
data SavedPair { left: Text, right: Text }

data Saved {
  top: Top,
  projects: List<Text>,
  answers: List<SavedAnswer>,
  postponed: List<SavedPair>,
  set_aside: List<Text> = [],
}

// With nothing set aside, the file is one that earlier releases can read.
Saved is Json {
  is_saved = true
  omits_defaults = true
}

pub data Invalid { reason: LogLine }

pub fn encode(work: Survey) -> Text {
  answers = work.known.answers.map(answer => SavedAnswer {
    first: work.name(answer.first),
    second: work.name(answer.second),
    is_tie: answer.is_tie,
  })

  postponed = work.postponed.map(pair => SavedPair {
    left: work.name(pair.left),
    right: work.name(pair.right),
  })

  set_aside = work.names_aside()
  file = Saved { top: work.top, projects: work.list.names, answers, postponed, set_aside }
  json.pretty(json.encode(file)) + "\n"
}

// The file may have been edited, so everything in it is checked as it's entered again.
pub fn decode(contents: [u8]) -> Survey {
  file = json.decode_saved<Saved>(contents) catch e { fail Invalid { reason: "{e}" } }
  var work = Survey.new()
  work.top = file.top
  for index, name in file.projects {
    work.restore_project(name) catch problem {
      fail Invalid { reason: "project {index + 1}: {problem.message}" }
    }
  }

  for index, answer in file.answers {
    (first, second) = (find(work, answer.first), find(work, answer.second))
    if work.known.relation(first, second) is not :open {
      fail Invalid { reason: "answer {index + 1} is about a pair that earlier answers decide" }
    }

    work.record(Answer { first, second, is_tie: answer.is_tie })
  }

  for pair in file.postponed {
    (left, right) = (find(work, pair.left), find(work, pair.right))
    if left == right { fail Invalid { reason: "{pair.left} is paired with itself" } }
    if work.known.relation(left, right) is :open { work.postpone(Pair(left, right)) }
  }

  for name in file.set_aside {
    project = find(work, name)
    if not work.known.is_aside[project] { work.toggle_aside(project) }
  }

  work
}

fn find(work: Survey, name: Str) -> Size {
  work.list.find(name) else fail Invalid { reason: "{name} isn't in the list of projects" }
}
