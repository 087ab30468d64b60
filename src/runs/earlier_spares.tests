// The spare files that earlier runs left, and the notice that names them.
import server/scenarios { HostProcess, read_file, write_file }
import /src/keyboard { escape }
import /src/reader { squeeze_spaces }
import ./machine {
  answer_count, answers_file, files_with, first_spare, launch, launch_with_four, press, quit,
  saved_work, screen, second_spare, spare_names, type_all,
}
import ./mishaps { Mishap, Move, SpareIndex, edit_answers_file, remove_folder, rename_file }

// The screen's words, wherever its lines wrap.
fn wording(process: HostProcess) -> Text { squeeze_spaces(screen(process)) }

test "a run says which spare files are there, along with what it has added" with scenarios {
  machine.run(() => {
    for middle in ["0", "01", "-1", "old", ""] {
      write_file("plans/answers-unsaved-{middle}.json", "not a spare file")
    }

    numbers = each(List<Int>(), [1], [2, 3, 4, 10])
    for number in numbers { write_file("plans/answers-unsaved-{number}.json", "unread") }
    shown = screen(launch_with_four())
    expect shown.contains("Added 4 projects.") and not shown.contains("Not saved")
    expect shown.count("answers-unsaved") == numbers.size
    expect numbers.all(number => shown.contains("answers-unsaved-{number}.json"))
  })
}

test "the notice stops naming a spare file that goes, even if it comes back" with scenarios {
  machine.run(() => {
    write_file(first_spare, "an earlier run's")
    write_file(second_spare, "another's")
    process = launch_with_four()
    expect wording(process)
      .contains("in answers-unsaved-1.json, answers-unsaved-2.json. Quit before renaming one")

    for (from, to) in [(first_spare, "moved.json"), ("moved.json", first_spare)] {
      rename_file(from, to)
      scenarios.wait(2s)
      expect wording(process).contains("in answers-unsaved-2.json. Quit before renaming it")
      expect not screen(process).contains("answers-unsaved-1.json")
    }

    expect quit(process) == 0
    expect read_file(first_spare) == "an earlier run's" and read_file(second_spare) == "another's"
  })
}

test "opening a dialog clears the notice" with scenarios {
  machine.run(() => {
    write_file(first_spare, "an earlier run's")
    process = launch_with_four()
    expect screen(process).contains("answers-unsaved-1.json")
    type_all(process, "{each("a", "w", "l")}{escape}")
    expect screen(process).contains("q quit") and not screen(process).contains("answers-unsaved")
  })
}

test "an earlier run's spare file that's renamed during a run keeps its answers" with scenarios {
  machine.run(() => {
    first = launch_with_four()
    press(first, "1", "Search > Billing")
    _ = edit_answers_file()
    press(first, "21", "Search > Dark mode")
    expect quit(first) == 1

    second = launch()
    notice = wording(second)
    rename_file(first_spare, answers_file)
    press(second, "", "Your work is kept in answers-unsaved-2.json")
    expect answer_count(second_spare) == 1 and read_file(first_spare) is none
    expect not screen(second).contains("answers-unsaved-1.json")
    expect wording(second).contains("quit and start again to open that file")
    expect notice.contains("answers-unsaved-1.json") and notice.contains("Quit before renaming")
    expect notice.contains("replaces the work now shown")
    expect quit(second) == 1

    shown = screen(launch())
    expect shown.contains("4 projects, 3 answers,")
    expect shown.contains("Export") and not shown.contains("Exports")
  })
}

type SpareFate = stays | removed | brought_back
data LaterTurn { spare: SpareIndex, fate: SpareFate, to_answers: Mishap, move: Move }
type LaterTurns = List<LaterTurn> where it.size <= 6

test "an earlier run's spare name never gets this run's work, and no name outlasts its file" (
  were_there: [Bool; 3],
  turns: LaterTurns,
) with scenarios {
  set_time_limit(120s)
  machine.run(() => {
    var earlier = List<Text>()
    for index, was_there in were_there {
      if was_there { earlier.push(spare_names[index]) }
    }

    for name in earlier { write_file("plans/{name}", "an earlier run's") }
    own = spare_names.first_where(name => not earlier.has(name)) else panic("none is free")
    process = launch_with_four()
    var work = saved_work(), is_first_notice = true
    for turn in turns {
      target = "plans/{spare_names[turn.spare]}"
      if turn.fate is not :stays and read_file(target) is not none {
        destination = if turn.fate is :removed { "elsewhere.json" } else { answers_file }
        remove_folder(destination)
        rename_file(target, destination)
        earlier.retain(name => name != spare_names[turn.spare])
      }

      turn.to_answers.befall(answers_file)
      process.type_text(turn.move.make(edit work))
      if turn.move is not :scroll { is_first_notice = false }
      scenarios.wait(2s)

      shown = screen(process)
      is_unsaved = shown.contains("Not saved")
      expect files_with(work) == [if is_unsaved { own } else { "answers.json" }]
      expect shown.contains("Added 4 projects.") == is_first_notice
      for name in spare_names {
        is_named = if name == own { is_unsaved } else { is_first_notice and earlier.has(name) }
        expect shown.contains(name) == is_named
      }
    }
  })
}
