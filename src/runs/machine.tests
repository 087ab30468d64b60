// Runs the real main on a simulated machine, and reads its terminal and its disk.
import extra/tui
import server/scenarios {
  HostProcess, becomes_true, power_loss, read_file, start_command, write_file,
}
import /src/keyboard { ctrl_c }
import /src/main
import /src/reader { squeeze_spaces }
import /src/report
import /src/samples
import /src/saved
import /src/survey { Survey }

pub const answers_file = "plans/answers.json"
pub const ranking_file = "plans/ranking.txt"
pub const first_spare = "plans/answers-unsaved-1.json"
pub const second_spare = "plans/answers-unsaved-2.json"
pub const spare_names: List<Text> = List.filled_by(4, index => "answers-unsaved-{index + 1}.json")

pub const ranking_warning = "Can't save the ranking"
pub const loss_warning = "aren't on the disk"
pub const leave_full_screen = "\x1b[?1049l"

pub fn run(scene: fn()) { scenarios.run(main.main, autostart: false, scene) }

pub fn screen(process: HostProcess, columns: Int = 80, rows: Int = 24) -> Text {
  var pane = tui.Pane.new(columns, rows, 0)
  _ = pane.push(process.terminal_output().bytes)
  pane.frame(0).text()
}

pub fn places(process: HostProcess) -> List<Text> { reader.ranking_rows(screen(process)) }

pub fn is_asking(process: HostProcess, left: Str, right: Str) -> Bool {
  screen(process).lines().any(line => squeeze_spaces(line) == "│ {left} │ │ {right} │")
}

// Types the keys, and waits for the screen to show the text.
pub fn press(process: HostProcess, keys: Str, expected: Str) {
  process.type_text(keys)
  expect becomes_true(3s, () => screen(process).contains(expected))
}

// Types the keys, and gives the program time to handle them all.
pub fn type_all(process: HostProcess, keys: Str) {
  process.type_text(keys)
  scenarios.wait(3s)
}

// Gives the window this size, types the keys and returns the screen.
pub fn screen_at(process: HostProcess, size: (Int, Int), keys: Str = "") -> Text {
  (columns, rows) = size
  process.resize(columns, rows)
  type_all(process, keys)
  screen(process, columns, rows)
}

pub fn launch(arguments: Str = "plans") -> HostProcess {
  process = start_command(arguments, has_terminal: true)
  press(process, "", "This One or That")
  process
}

pub fn write_list_of_four() {
  write_file("list.txt", samples.four_projects.join("\n") + "\n")
}

pub fn launch_with_four(arguments: Str = "plans") -> HostProcess {
  write_list_of_four()
  launch("{arguments} --add list.txt")
}

pub type Stop = quit | ctrl_c | terminate | hang_up | kill | power_cut

// Stops the program in this way, and returns its exit code. It has to end within a second.
pub fn Stop.end(self, process: HostProcess) -> Int {
  match self {
    :quit => process.type_text("q")
    :ctrl_c => process.type_text(ctrl_c)
    :terminate => process.signal(:term)
    :hang_up => process.signal(:hup)
    :kill => process.signal(:kill)
    :power_cut => power_loss()
  }

  process.wait_for_exit(1s) else panic("it's still running after {self}")
}

pub fn quit(process: HostProcess) -> Int { Stop.quit.end(process) }

pub fn kill(process: HostProcess) { _ = Stop.kill.end(process) }

pub fn saved_work() -> Survey {
  saved.decode(read_file(answers_file) else panic("nothing was saved"))
}

pub fn saved_answers() -> List<Text> {
  work = saved_work()
  work.known.answers.map(answer => report.answer_text(work, answer))
}

pub fn answer_count(path: Str) -> Int? { saved.decode(try read_file(path)).known.answers.size }

pub fn files_with(work: Survey) -> List<Text> {
  (spare_names + ["answers.json"]).filter(name => read_file("plans/{name}") == saved.encode(work))
}

// Whether ranking.txt has the screen's count, and then its rows.
pub fn is_ranking_shown(shown: Str) -> Bool {
  file = read_file(ranking_file) else return false
  [count, "", ..] = file.lines() else return false
  rows = file.lines()[2..].split_where(line => line.is_empty() or line == "Set aside:")[0]
  shown.lines()[0].ends_with("  {count}")
    and rows.map(row => squeeze_spaces(row)) == reader.ranking_rows(shown)
}

pub fn all_files() -> Map<Text, List<u8>> {
  scenarios.main_host().edit_disk(disk => copy disk.files)
}
