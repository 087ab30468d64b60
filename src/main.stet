// thisorthat FOLDER [--add LIST] [--top N]
//
// Ranks projects by asking which of two matters more. Every change is saved in FOLDER at once, and
// a later run on the same folder carries on from there.
import cli
import io
import screen_io { ScreenIo }
import terminal
import extra/term_ui as ui
import ./app { App }
import ./questions { Top }
import ./ranking { Standing }
import ./report
import ./saved
import ./view
import ./workspace { Unusable }

// Ranks projects by asking which of two matters more, and keeps the work in FOLDER.
data Options {
  folder: cli.File,
  add: cli.File?,  // add the projects in LIST, which has one on each line
  top: Top?,       // settle the first N places, which is 10 in a new folder
}

Options is cli.Cli { folder as "FOLDER", add as "--add LIST" }

// How long the program has to finish after a signal such as SIGTERM.
const time_to_stop = 5s
const save_retry_interval = 1s

// Saving comes before drawing, so an answer that the screen confirms is already on the disk. After
// a failure the user can go on, under a warning, while the save is tried again.
fn autosave(folder: Path, edit state: App, standings: [Standing]) {
  try_saving(folder, edit state)
  keep_ranking(folder, edit state, report.document_with(state.work, standings))

  // Every pass tries to save, so the timer only has to cause one.
  if state.save_problem is not none or state.ranking_save is :failed(_) {
    _ = ui.every("retry", save_retry_interval)
  }
}

fn try_saving(folder: Path, edit state: App) {
  // There's a warning unless the work as it is now has been saved.
  claim (state.save_problem is none)
    == any workspace.save_changes(_, work) returned _ { identical(work, state.work) }
  claim identical(state.work, old state.work)

  state.save_problem = none
  workspace.save_changes(folder, state.work) catch e { state.save_problem = "{e}" }
}

// Once it has been written, ranking.txt follows answers.json, and so waits while that isn't saved.
fn keep_ranking(folder: Path, edit state: App, document: Str) {
  if state.ranking_save is :done
      and (state.save_problem is not none or workspace.has_ranking(folder, document)) {
    return
  }

  try_saving_ranking(folder, edit state, document)
}

fn try_saving_ranking(folder: Path, edit state: App, document: Str) {
  state.ranking_save = :done
  workspace.save_ranking(folder, document) catch e { state.ranking_save = :failed("{e}") }
}

fn save_on_request(folder: Path, edit state: App) {
  try_saving_ranking(folder, edit state, report.document(state.work))
  state.notice = if state.ranking_save is :done {
    "Saved the ranking in {workspace.ranking_path(folder).display()}"
  } else {
    ""  // The warning says why, and goes away once it's saved.
  }
}

fn run_on_screen(folder: Path, edit state: App) -> ui.Ending {
  (ending, received) = terminal.full_screen(time_to_stop, screen => with ScreenIo = screen.io() {
    ui.run(edit state, (edit draft, edit provider) => with ui.View = edit provider {
      // Ranking is the slow part of a pass, so the file and the screen share it.
      standings = ranking.rank(draft.work.known)
      autosave(folder, edit draft, standings)
      view.show(edit draft, standings, (edit current) => save_on_request(folder, edit current))
    })
  }) catch e {
    fail Unusable { message: "can't use the terminal: {e}" }
  }

  // If a signal stopped the program, it exits by that signal once main has returned.
  if received is some(signal) { Signals.exit_with_signal(signal) }
  ending
}

fn run(options: Options) -> ui.Ending {
  // Reading first could miss the last answers of a run that's just leaving.
  claim before workspace.load(_) { workspace.lock returned _ }

  folder = options.folder.path()
  _lock = workspace.lock(folder)
  var state = App { work: workspace.load(folder) }
  if options.top is some(top) { state.work.top = top }
  if options.add is some(list) {
    state.notice = workspace.add_list(folder, list.path(), edit state.work)
  }

  ending = run_on_screen(folder, edit state)

  workspace.save_changes(folder, state.work) catch e {
    Console.print(saved.encode(state.work))
    fail Unusable { message: "can't save the answers, so they're printed above: {e}" }
  }

  workspace.save_ranking(folder, report.document(state.work))
  if ending is :quit {
    Console.print("The ranking is in {workspace.ranking_path(folder).display()}")
  }

  ending
}

fn main() -> u8 {
  options = cli.read<Options>("thisorthat") catch e { return cli.report(e) }
  ending = run(options) catch e { return io.report(1, "thisorthat: {e}") }
  match ending {
    :quit => 0
    :interrupted => 130  // as a shell reports Ctrl-C
  }
}
