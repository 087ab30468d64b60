// The state of the interface, and what the user can do to it. Nothing here draws or saves.
import ./dialogs { Dialog, NewNames, Refusal, Renaming, Search }
import ./projects
import ./ranking
import ./report
import ./survey { Choice, Survey }

// How the last attempt to save the answers went.
pub type AnswersSave =
  // They're in answers.json. If this run's spare file couldn't then be removed, this says why.
  | saved(spare_left: LogLine?)
  | in_spare(reason: LogLine, name: Text)
  | not_on_disk(reason: LogLine, spare_reason: LogLine)

// How the last attempt to save the ranking went.
pub type RankingSave = not_tried | done | failed(reason: Text)

pub type Notice =
  | blank
  // What came of the last thing that the user did.
  | outcome(Text)
  // A run's first notice. It has the spare files that earlier runs left and that are still there,
  // and what came of --add.
  | opening(earlier_spares: List<Text>, added: Text?)

pub data App {
  work: Survey = Survey.new(),
  dialog: Dialog? = none,
  notice: Notice = :blank,
  answers_save: AnswersSave = :saved(none),
  ranking_save: RankingSave = :not_tried,
}

// These three return the open dialog's state, and are only for a dialog of the right kind.
pub fn App.new_names(self) -> edit NewNames {
  match edit @dialog {
    some(:adding(names)) => names
    else => panic("the Add dialog isn't open")
  }
}

pub fn App.search(self) -> edit Search {
  match edit @dialog {
    some(:withdrawing(search) | :listing(search)) => search
    else => panic("no dialog with a search is open")
  }
}

pub fn App.renaming(self) -> edit Renaming {
  match edit @dialog {
    some(:renaming(renaming)) => renaming
    else => panic("the Rename dialog isn't open")
  }
}

pub fn App.open(edit self, take dialog: Dialog) {
  claim identical(@work, old @work)

  (@dialog, @notice) = (dialog, :blank)
}

pub fn App.close_dialog(edit self) {
  claim identical(@work, old @work)

  (@dialog, @notice) = (none, :blank)
}

// Adds a project for each typed line, so that a list can be pasted. Even a refused line leaves the
// input, since a paste can arrive as plain keys and its next name would be joined to that.
pub fn App.add_typed(edit self) {
  require @dialog is some(:adding(_))

  spec before = (old self).new_names()
  claim @work.known.answers == old @work.known.answers and @work.postponed == old @work.postponed
  claim (old @work.list.names).is_prefix_of(@work.list.names)

  // If the dialog closed, whatever is typed next would count as commands.
  claim @dialog is some(:adding(_))

  // Each name makes one project or one refusal, and nothing is left for the next to join.
  claim @new_names().typed.is_empty()
  claim @work.list.names.size + @new_names().refusals.size
    == old @work.list.names.size + before.refusals.size + names_in(before.typed).size
  claim every name in names_in(before.typed) {
    is_accounted_for(name, @work.list.names, @new_names().refusals)
  }

  lines = names_in(@new_names().typed)
  @new_names().typed.clear()
  if lines.is_empty() { return }

  edit refusals = @new_names().refusals
  var added = List<Text>()
  for done, line in lines {
    invariant @work.list.names.size + refusals.size
      == old @work.list.names.size + before.refusals.size + done
    invariant every name in lines[..done] { is_accounted_for(name, @work.list.names, refusals) }

    @work.add_project(line) catch problem {
      refusals.push(Refusal { name: projects.tidy(line), problem })
      continue
    }

    added.push(line)
  }

  @notice = match added {
    [] => :blank
    [name] => :outcome("Added {name}.")
    else => :outcome("Added {added.size} projects.")
  }
}

fn names_in(typed: Str) -> List<Text> {
  projects.lines_of(typed).filter(line => not projects.appearance(line).is_empty())
}

spec fn is_accounted_for(typed: Str, names: [Text], refusals: [Refusal]) -> Bool {
  name = projects.tidy(typed)
  names.has(name) or refusals.any(refusal => refusal.name == name)
}

pub fn App.answer(edit self, choice: Choice) {
  claim if (old @work).question((old @work).standings()) is some(asked) {
    @work.known.answers.last() is some(given)
      and survey.expresses(given, asked, choice)
      and @work.known.answers == old @work.known.answers + [given]
      and @work.postponed == survey.still_open(@work.known, old @work.postponed)
  } else {
    identical(self, old self)
  }

  given = @work.answer(choice) else return
  @notice = :outcome(report.answer_text(@work, given))
}

pub fn App.postpone(edit self) {
  claim @work.known.answers == old @work.known.answers
  claim if (old @work).question((old @work).standings()) is some(asked) {
    @work.postponed == (old @work.postponed).filter(waiting => waiting != asked) + [asked]
  } else {
    identical(self, old self)
  }

  pair = @work.question(@work.standings()) else return
  @work.postpone(pair)
  @notice = :outcome(
    if @work.question(@work.standings()) == pair {
      "No other question can help until this one is answered."
    } else {
      "Postponed: {@work.name(pair.left)} or {@work.name(pair.right)}"
    }
  )
}

pub fn App.selected_project(self) -> Size? {
  some(:listing(search)) = @dialog else return none
  search.matching_projects(@work).get(search.selected)
}

// Sets the selected project aside, or brings it back.
pub fn App.toggle_selected(edit self) {
  claim if (old self).selected_project() is some(project) {
    survey.is_toggle(old @work, project, @work)
  } else {
    identical(self, old self)
  }

  // The dialog stays open, with its search and its selection.
  claim identical(self, App { ..old self, work: @work, notice: @notice })

  project = @selected_project() else return
  @work.toggle_aside(project)
  name = @work.name(project)
  @notice = :outcome(
    if @work.known.is_aside[project] { "{name} is set aside." } else { "Brought back {name}." }
  )
}

pub fn App.begin_renaming(edit self) {
  claim identical(@work, old @work)
  claim if (old self).selected_project() is some(project) {
    @dialog is some(:renaming(renaming)) and renaming.project == project
  } else {
    identical(self, old self)
  }

  project = @selected_project() else return
  @open(:renaming(Renaming { project, typed: @work.name(project), search: @search() }))
}

// A name that's refused stays in the input to be corrected.
pub fn App.rename(edit self) {
  require @dialog is some(:renaming(_))

  spec before = (old self).renaming()
  claim (@dialog is some(:listing(_))
      and survey.is_renaming(old @work, before.project, before.typed, @work))
    or identical(self, App { ..old self, notice: @notice })

  project = @renaming().project
  former = Text(@work.name(project))
  @work.rename(project, @renaming().typed) catch problem {
    @notice = :outcome("Not renamed: {problem.message}.")
    return
  }

  @return_to_list()
  @notice = :outcome("Renamed {former} to {@work.name(project)}.")
}

// Goes from the Rename dialog back to the Projects dialog, with that project selected.
pub fn App.return_to_list(edit self) {
  claim identical(@work, old @work) and @dialog is some(:listing(_))

  var search = @renaming().search
  search.select_project(@work, @renaming().project)
  @open(:listing(search))
}

pub fn App.selected_answer(self) -> Size? {
  some(:withdrawing(search)) = @dialog else return none
  search.matching_answers(@work).get(search.selected)
}

// Whether the only change is that the answer at `index` is gone.
pub spec fn is_withdrawal(before: Survey, index: Int, after: Survey) -> Bool {
  0 <= index < before.known.answers.size
    and after.known.answers == before.known.answers.without(index)
    and after.known.is_aside == before.known.is_aside
    and identical(after.list, before.list)
    and after.postponed == before.postponed
    and after.top == before.top
}

pub fn App.withdraw_selected(edit self) {
  claim if (old self).selected_answer() is some(index) {
    is_withdrawal(old @work, index, @work)
  } else {
    identical(self, old self)
  }

  index = @selected_answer() else return
  @close_dialog()
  @withdraw(index)
}

pub fn App.withdraw_newest(edit self) {
  claim if (old @work.known.answers).is_empty() {
    identical(@work, old @work)
  } else {
    is_withdrawal(old @work, old @work.known.answers.size - 1, @work)
  }

  count = @work.known.answers.size
  if count == 0 {
    @notice = :outcome("There's no answer to withdraw.")
  } else {
    @withdraw(count - 1)
  }
}

fn App.withdraw(edit self, index: Size) {
  claim is_withdrawal(old @work, index, @work)

  given = @work.known.answers[index]
  withdrawn = report.answer_text(@work, given)
  open_before = ranking.open_pair_count(@work.known)
  @work.withdraw(index)
  reopened = ranking.open_pair_count(@work.known) - open_before

  // With projects set aside, an answer can lose its support though no remaining pair is reopened.
  @notice = :outcome(
    if @work.known.relation(given.first, given.second) is not :open {
      "Withdrew {withdrawn}, but it still follows from your other answers."
    } else {
      "Withdrew {withdrawn}. {reopened.with_noun("pair is", "pairs are")} open again."
    }
  )
}

// If the selected answer can't be reversed, the dialog stays open and says why.
pub fn App.reverse_selected(edit self) {
  claim if (old self).selected_answer() is some(index) {
    if survey.can_reverse(old @work.known.answers, index) {
      survey.is_reversal(old @work, index, @work) and @dialog is none
    } else {
      identical(self, App { ..old self, notice: @notice })
    }
  } else {
    identical(self, old self)
  }

  index = @selected_answer() else return
  former = report.answer_text(@work, @work.known.answers[index])
  opposite = @work.reverse(index) catch problem {
    @notice = :outcome(match problem {
      :tie => `An answer of "equal" can't be reversed: it has no other way round.`
      :implied => "Not reversed: your other answers also imply {former}."
    })

    return
  }

  @close_dialog()
  @notice = :outcome("Reversed. Now {report.answer_text(@work, opposite)}.")
}

pub fn App.widen_top(edit self) {
  claim identical(@work.known, old @work.known) and @work.postponed == old @work.postponed

  if @work.top < @work.known.remaining().size { @work.top += 1 }
}

pub fn App.narrow_top(edit self) {
  claim identical(@work.known, old @work.known) and @work.postponed == old @work.postponed

  shown = min(@work.top, @work.known.remaining().size)
  if shown > 1 { @work.top = shown - 1 }
}
