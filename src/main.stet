// thisorthat FOLDER [--add LIST]... [--top N]
//
// Ranks projects by asking which of two matters more. Every change is saved in FOLDER at once, and
// a later run on the same folder carries on from there.
import cli
import io
import screen_io { ScreenIo }
import terminal
import extra/term_ui as ui
import ./app { AnswersSave, App, Notice }
import ./lists
import ./questions { Top }
import ./ranking { Standing }
import ./report
import ./saved
import ./survey { Survey }
import ./view
import ./workspace { Unusable }

// Ranks projects by asking which of two matters more, and keeps the work in FOLDER.
data Options {
  folder: cli.File,
  add: List<cli.File>,  // add the projects in LIST, which has one on each line
  top: Top?,            // settle the first N places, which is 10 in a new folder
}

Options is cli.Cli { folder as "FOLDER", add as "--add LIST" }

// How long the program has to finish after a signal such as SIGTERM.
const time_to_stop = 5s
const save_interval = 1s

// Saving comes before drawing, so an answer that the screen confirms is already on the disk. After
// a failure the user can go on, under a warning, while the save is tried again.
fn autosave(folder: Path, edit state: App, standings: [Standing]) {
  proved require standings == state.work.standings()

  state.answers_save = try_saving(folder, state.work)
  keep_ranking(folder, edit state, report.document(state.work, standings))

  // Every pass looks at the files, so the timer only has to cause one. It runs even when all is
  // saved, since something else may change them.
  _ = ui.every("save", save_interval)
}

fn try_saving(folder: Path, work: Survey) -> AnswersSave {
  // There's a warning that it's not saved unless this work is in answers.json.
  claim (result is :saved(_))
    == any workspace.save_changes(_, given) returned _ { identical(given, work) }

  // The spare file that a warning names has this work, and is only removed once answers.json does.
  claim if result is :in_spare(_, name) {
    any workspace.save_spare(_, given) returned saved_in {
      identical(given, work) and saved_in == name
    }
  }

  claim before workspace.remove_spare(_) {
    any workspace.save_changes(_, given) returned _ { identical(given, work) }
  }

  workspace.save_changes(folder, work) catch e {
    name = workspace.save_spare(folder, work) catch spare_error {
      return :not_on_disk("{e}", "{spare_error}")
    }

    return :in_spare("{e}", name)
  }

  workspace.remove_spare(folder) catch e { return :saved("{e}") }
  :saved(none)
}

// Once it has been written, ranking.txt follows answers.json, and so waits while that isn't saved.
fn keep_ranking(folder: Path, edit state: App, document: Str) {
  // With no warning of a failed save, this ranking has just been written, or read in the file.
  claim if state.answers_save is :saved(_) and state.ranking_save is not :failed(_) {
    workspace.has_ranking(folder, document) returned true
      or workspace.save_ranking(folder, document) returned _
  }

  is_waiting = state.answers_save is not :saved(_)
  if state.ranking_save is :done and (is_waiting or workspace.has_ranking(folder, document)) {
    return
  }

  try_saving_ranking(folder, edit state, document)
}

fn try_saving_ranking(folder: Path, edit state: App, document: Str) {
  claim state.ranking_save is :failed(_) or workspace.save_ranking(folder, document) returned _

  state.ranking_save = :done
  workspace.save_ranking(folder, document) catch e { state.ranking_save = :failed("{e}") }
}

fn save_on_request(folder: Path, edit state: App) {
  try_saving_ranking(folder, edit state, report.document(state.work, state.work.standings()))
  state.notice = if state.ranking_save is :done {
    :outcome("Saved the ranking in {workspace.ranking_path(folder).display()}")
  } else {
    :blank  // The warning says why, and goes away once it's saved.
  }
}

fn forget_missing_spares(folder: Path, edit notice: Notice) {
  if edit notice is :opening(earlier_spares, _) {
    earlier_spares.retain(name => not workspace.is_spare_gone(folder, name))
  }
}

fn run_on_screen(folder: Path, edit state: App) -> ui.Ending {
  (ending, received) = terminal.full_screen(time_to_stop, screen => with ScreenIo = screen.io() {
    ui.run(edit state, (edit draft, edit provider) => with ui.View = edit provider {
      // Ranking is the slow part of a pass, so the file, the question and the screen share it.
      standings = draft.work.standings()
      autosave(folder, edit draft, standings)
      forget_missing_spares(folder, edit draft.notice)
      view.show(edit draft, standings, (edit current) => save_on_request(folder, edit current))
    })
  }) catch e {
    fail Unusable { message: "can't use the terminal: {e}" }
  }

  // If a signal stopped the program, it exits by that signal once main has returned.
  if received is some(signal) { Signals.exit_with_signal(signal) }
  ending
}

fn save_on_leaving(folder: Path, work: Survey) {
  match try_saving(folder, work) {
    :saved(spare_left) => {
      workspace.save_ranking(folder, report.document(work, work.standings()))
      if spare_left is some(reason) {
        fail Unusable { message: "the answers are saved, but the spare file is left: {reason}" }
      }
    }
    :in_spare(reason, name) => {
      spare = workspace.spare_path(folder, name)
      fail Unusable { message: "can't save the answers, so they're in {spare.display()}: {reason}" }
    }
    :not_on_disk(reason, _) => {
      Console.print(saved.encode(work))
      fail Unusable { message: "can't save the answers, so they're printed above: {reason}" }
    }
  }
}

fn run(options: Options) -> ui.Ending {
  // Reading first could miss the last answers of a run that's just leaving.
  claim before workspace.load(_) { workspace.lock returned _ }

  folder = options.folder.path()
  _lock = workspace.lock(folder)
  var state = App { work: workspace.load(folder) }
  if options.top is some(top) { state.work.top = top }
  paths = options.add.map(list => list.path())
  added = if paths.is_empty() { none } else { some(lists.add_all(folder, paths, edit state.work)) }

  workspace.refuse_foreign_ranking(folder)
  state.notice = :opening(workspace.find_earlier_spares(folder), added)

  ending = run_on_screen(folder, edit state)
  save_on_leaving(folder, state.work)
  if ending is :quit {
    Console.print("The ranking is in {workspace.ranking_path(folder).display()}")
  }

  ending
}

fn main() -> u8 {
  options = cli.read<Options>("thisorthat") catch e { return cli.report(e) }
  ending = run(options) catch e { return io.report(1, "thisorthat: {e}") }
  match ending {
    :quit => 0
    :interrupted => 130  // as a shell reports Ctrl-C
  }
}
