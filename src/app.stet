// The state of the interface, and what the user can do to it. Nothing here draws or saves.
import unicode
import ./projects { BadName }
import ./ranking
import ./report
import ./survey { Choice, Survey }

pub type Dialog = closed | adding | withdrawing | listing | renaming(project: Size)

// How the last attempt to save the answers went.
pub type AnswersSave =
  // They're in answers.json. If this run's spare file couldn't then be removed, this says why.
  | saved(spare_left: LogLine?)
  | in_spare(reason: LogLine, name: Text)
  | not_on_disk(reason: LogLine, spare_reason: LogLine)

// How the last attempt to save the ranking went.
pub type RankingSave = not_tried | done | failed(reason: Text)

pub type Notice =
  | blank
  // What came of the last thing that the user did.
  | outcome(Text)
  // A run's first notice. It has the spare files that earlier runs left and that are still there,
  // and what came of --add.
  | opening(earlier_spares: List<Text>, added: Text?)

pub data Refusal { name: Text, problem: BadName }

pub data App {
  work: Survey = Survey.new(),
  dialog: Dialog = :closed,
  // What has been typed in the open dialog.
  typed: Text = "",
  // The name that's being edited. Meanwhile `typed` keeps the search.
  new_name: Text = "",
  // A position in `matching_answers` or `matching_projects`.
  selected: Size = 0,
  // The names that the Add dialog has refused since it opened, the latest last.
  refusals: List<Refusal> = [],
  notice: Notice = :blank,
  answers_save: AnswersSave = :saved(none),
  ranking_save: RankingSave = :not_tried,
}

pub fn App.open(edit self, dialog: Dialog) {
  claim identical(@work, old @work)

  @dialog = dialog
  @typed.clear()
  @selected = 0
  @refusals.clear()
  @notice = :blank
}

// Adds a project for each typed line, so that a list can be pasted. Even a refused line leaves the
// input, since a paste can arrive as plain keys and its next name would be joined to that.
pub fn App.add_typed(edit self) {
  claim @work.known.answers == old @work.known.answers and @work.postponed == old @work.postponed
  claim (old @work.list.names).is_prefix_of(@work.list.names)

  // If the dialog closed, whatever is typed next would count as commands.
  claim @dialog == old @dialog

  // Each name makes one project or one refusal, and nothing is left for the next to join.
  claim @typed.is_empty()
  claim @work.list.names.size + @refusals.size
    == old @work.list.names.size + old @refusals.size + names_in(old @typed).size
  claim every name in names_in(old @typed) { is_accounted_for(name, @work.list.names, @refusals) }

  lines = names_in(@typed)
  @typed.clear()
  if lines.is_empty() { return }

  var added = List<Text>()
  for done, line in lines {
    invariant @work.list.names.size + @refusals.size
      == old @work.list.names.size + old @refusals.size + done
    invariant every name in lines[..done] { is_accounted_for(name, @work.list.names, @refusals) }

    @work.add_project(line) catch problem {
      @refusals.push(Refusal { name: projects.tidy(line), problem })
      continue
    }

    added.push(line)
  }

  @notice = match added {
    [] => :blank
    [name] => :outcome("Added {name}.")
    else => :outcome("Added {added.size} projects.")
  }
}

fn names_in(typed: Str) -> List<Text> {
  projects.lines_of(typed).filter(line => not projects.appearance(line).is_empty())
}

spec fn is_accounted_for(typed: Str, names: [Text], refusals: [Refusal]) -> Bool {
  name = projects.tidy(typed)
  names.has(name) or refusals.any(refusal => refusal.name == name)
}

pub fn App.answer(edit self, choice: Choice) {
  claim if (old @work).question((old @work).standings()) is some(asked) {
    @work.known.answers.last() is some(given)
      and survey.expresses(given, asked, choice)
      and @work.known.answers == old @work.known.answers + [given]
      and @work.postponed == survey.still_open(@work.known, old @work.postponed)
  } else {
    identical(self, old self)
  }

  given = @work.answer(choice) else return
  @notice = :outcome(report.answer_text(@work, given))
}

pub fn App.postpone(edit self) {
  claim @work.known.answers == old @work.known.answers
  claim if (old @work).question((old @work).standings()) is some(asked) {
    @work.postponed == (old @work.postponed).filter(waiting => waiting != asked) + [asked]
  } else {
    identical(self, old self)
  }

  pair = @work.question(@work.standings()) else return
  @work.postpone(pair)
  @notice = :outcome(
    if @work.question(@work.standings()) == pair {
      "No other question can help until this one is answered."
    } else {
      "Postponed: {@work.name(pair.left)} or {@work.name(pair.right)}"
    }
  )
}

// Returns the indexes of the answers that have every typed word, the newest first.
pub fn App.matching_answers(self) -> List<Size> {
  search = projects.appearance(@typed)
  var matching = List<Size>()
  for index, given in reverse @work.known.answers {
    text = projects.appearance(report.answer_text(@work, given))
    if has_every_word(text, search) { matching.push(index) }
  }

  matching
}

// Returns the projects whose names have every typed word, in the order added.
pub fn App.matching_projects(self) -> List<Size> {
  search = projects.appearance(@typed)
  var matching = List<Size>()
  for project, text in @work.list.appearances {
    if has_every_word(text, search) { matching.push(project) }
  }

  matching
}

fn has_every_word(text: Str, search: Str) -> Bool {
  unicode.words(search).all(word => text.contains(word))
}

pub fn App.selected_project(self) -> Size? { @matching_projects().get(@selected) }

// Sets the selected project aside, or brings it back.
pub fn App.toggle_selected(edit self) {
  claim if (old self).selected_project() is some(project) {
    survey.is_toggle(old @work, project, @work)
  } else {
    identical(self, old self)
  }

  // The dialog stays open, with its search and its selection.
  claim identical(self, App { ..old self, work: @work, notice: @notice })

  project = @selected_project() else return
  @work.toggle_aside(project)
  name = @work.name(project)
  @notice = :outcome(
    if @work.known.is_aside[project] { "{name} is set aside." } else { "Brought back {name}." }
  )
}

pub fn App.begin_renaming(edit self) {
  claim identical(@work, old @work)
  claim if (old self).selected_project() is some(project) {
    @dialog == :renaming(project)
  } else {
    identical(self, old self)
  }

  project = @selected_project() else return
  @dialog = :renaming(project)
  @new_name = @work.name(project)
  @notice = :blank
}

// A name that's refused stays in the input to be corrected.
pub fn App.rename(edit self, project: Size) {
  claim (@dialog is :listing and survey.is_renaming(old @work, project, old @new_name, @work))
    or identical(self, App { ..old self, notice: @notice })

  former = Text(@work.name(project))
  @work.rename(project, @new_name) catch problem {
    @notice = :outcome("Not renamed: {problem.message}.")
    return
  }

  @return_to_list(project)
  @notice = :outcome("Renamed {former} to {@work.name(project)}.")
}

// Selects the project, and empties the search if that would hide it.
pub fn App.return_to_list(edit self, project: Size) {
  claim identical(@work, old @work) and @dialog is :listing

  @dialog = :listing
  @notice = :blank
  if not @matching_projects().has(project) { @typed.clear() }
  @selected = @matching_projects().find(project) else panic("an empty search finds every project")
}

// Whether the only change is that the answer at `index` is gone.
pub spec fn is_withdrawal(before: Survey, index: Int, after: Survey) -> Bool {
  0 <= index < before.known.answers.size
    and after.known.answers == before.known.answers.without(index)
    and after.known.is_aside == before.known.is_aside
    and identical(after.list, before.list)
    and after.postponed == before.postponed
    and after.top == before.top
}

pub fn App.withdraw_selected(edit self) {
  claim if (old self).matching_answers().get(old @selected) is some(index) {
    is_withdrawal(old @work, index, @work)
  } else {
    identical(self, old self)
  }

  index = @matching_answers().get(@selected) else return
  @open(:closed)
  @withdraw(index)
}

pub fn App.withdraw_newest(edit self) {
  claim if (old @work.known.answers).is_empty() {
    identical(@work, old @work)
  } else {
    is_withdrawal(old @work, old @work.known.answers.size - 1, @work)
  }

  count = @work.known.answers.size
  if count == 0 {
    @notice = :outcome("There's no answer to withdraw.")
  } else {
    @withdraw(count - 1)
  }
}

fn App.withdraw(edit self, index: Size) {
  claim is_withdrawal(old @work, index, @work)

  given = @work.known.answers[index]
  withdrawn = report.answer_text(@work, given)
  open_before = ranking.open_pair_count(@work.known)
  @work.withdraw(index)
  reopened = ranking.open_pair_count(@work.known) - open_before

  // With projects set aside, an answer can lose its support though no remaining pair is reopened.
  @notice = :outcome(
    if @work.known.relation(given.first, given.second) is not :open {
      "Withdrew {withdrawn}, but it still follows from your other answers."
    } else {
      "Withdrew {withdrawn}. {reopened.with_noun("pair is", "pairs are")} open again."
    }
  )
}

// If the selected answer can't be reversed, the dialog stays open and says why.
pub fn App.reverse_selected(edit self) {
  claim if (old self).matching_answers().get(old @selected) is some(index) {
    if survey.can_reverse(old @work.known.answers, index) {
      survey.is_reversal(old @work, index, @work) and @dialog is :closed
    } else {
      identical(self, App { ..old self, notice: @notice })
    }
  } else {
    identical(self, old self)
  }

  index = @matching_answers().get(@selected) else return
  former = report.answer_text(@work, @work.known.answers[index])
  opposite = @work.reverse(index) catch problem {
    @notice = :outcome(match problem {
      :tie => `An answer of "equal" can't be reversed: it has no other way round.`
      :implied => "Not reversed: your other answers also imply {former}."
    })

    return
  }

  @open(:closed)
  @notice = :outcome("Reversed. Now {report.answer_text(@work, opposite)}.")
}

pub fn App.widen_top(edit self) {
  claim identical(@work.known, old @work.known) and @work.postponed == old @work.postponed

  if @work.top < @work.known.remaining().size { @work.top += 1 }
}

pub fn App.narrow_top(edit self) {
  claim identical(@work.known, old @work.known) and @work.postponed == old @work.postponed

  shown = min(@work.top, @work.known.remaining().size)
  if shown > 1 { @work.top = shown - 1 }
}
