// thisorthat FOLDER [--add LIST] [--top N]
//
// Ranks projects by asking which of two matters more. Every change is saved in FOLDER at once, and
// a later run on the same folder carries on from there.
import cli
import io
import screen_io { ScreenIo }
import terminal
import extra/term_ui as ui
import ./app { App }
import ./questions { Top }
import ./saved
import ./survey { Survey }
import ./view
import ./workspace { Unusable }

// Ranks projects by asking which of two matters more, and keeps the work in FOLDER.
data Options {
  folder: cli.File,
  add: cli.File?,  // add the projects in LIST, which has one on each line
  top: Top?,       // settle the first N places, which is 10 in a new folder
}

Options is cli.Cli { folder as "FOLDER", add as "--add LIST" }

// How long the program has to finish after a signal such as SIGTERM.
const time_to_stop = 5s
const save_retry_interval = 1s

// Saving comes before drawing, so an answer that the screen confirms is already on the disk. After
// a failure the user can go on, under a warning, while the save is tried again.
fn autosave(folder: Path, edit state: App) {
  if state.save_problem is none { try_saving(folder, edit state) }

  // This isn't an `else`, since the timer has to start in the same pass as the failure.
  if state.save_problem is not none and ui.every("retry", save_retry_interval) {
    try_saving(folder, edit state)
  }
}

fn try_saving(folder: Path, edit state: App) {
  // There's a warning unless the work as it is now has been saved.
  claim (state.save_problem is none)
    == any workspace.save_changes(_, work) returned _ { identical(work, state.work) }
  claim identical(state.work, old state.work)

  state.save_problem = none
  workspace.save_changes(folder, state.work) catch e { state.save_problem = "{e}" }
}

fn save_ranking(folder: Path, work: Survey) -> Text {
  workspace.save_ranking(folder, work) catch e { return "Can't save the ranking: {e}" }
  "Saved the ranking in {workspace.ranking_path(folder).display()}"
}

fn run_on_screen(folder: Path, edit state: App) -> ui.Ending {
  (ending, received) = terminal.full_screen(time_to_stop, screen => with ScreenIo = screen.io() {
    ui.run(edit state, (edit draft, edit provider) => with ui.View = edit provider {
      autosave(folder, edit draft)
      view.show(edit draft, work => save_ranking(folder, work))
    })
  }) catch e {
    fail Unusable { message: "can't use the terminal: {e}" }
  }

  // If a signal stopped the program, it exits by that signal once main has returned.
  if received is some(signal) { Signals.exit_with_signal(signal) }
  ending
}

fn run(options: Options) -> ui.Ending {
  // Reading first could miss the last answers of a run that's just leaving.
  claim before workspace.load(_) { workspace.lock returned _ }

  folder = options.folder.path()
  _lock = workspace.lock(folder)
  var state = App { work: workspace.load(folder) }
  if options.top is some(top) { state.work.top = top }
  if options.add is some(list) {
    state.notice = workspace.add_list(folder, list.path(), edit state.work)
  }

  ending = run_on_screen(folder, edit state)

  workspace.save_changes(folder, state.work) catch e {
    Console.print(saved.encode(state.work))
    fail Unusable { message: "can't save the answers, so they're printed above: {e}" }
  }

  // A ranking that was saved earlier might contradict the answers that stand now.
  workspace.save_ranking(folder, state.work)
  if ending is :quit {
    Console.print("The ranking is in {workspace.ranking_path(folder).display()}")
  }

  ending
}

fn main() -> u8 {
  options = cli.read<Options>("thisorthat") catch e { return cli.report(e) }
  ending = run(options) catch e { return io.report(1, "thisorthat: {e}") }
  match ending {
    :quit => 0
    :interrupted => 130  // as a shell reports Ctrl-C
  }
}
