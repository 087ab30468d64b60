// The spare file in which a run keeps its work while answers.json can't be saved.
import server/scenarios { becomes_true, read_file, remove_file, set_disk_fault, write_file }
import ./machine {
  Stop, answer_count, answers_file, files_with, first_spare, is_ranking_shown, launch,
  launch_with_four, leave_full_screen, loss_warning, press, quit, ranking_file, ranking_warning,
  saved_work, screen, screen_at, second_spare, spare_names,
}
import ./mishaps { Mishap, Move, SpareIndex, edit_answers_file, make_link, rename_file }

test "answers given under the warning outlast a kill, and come back by a rename" with scenarios {
  machine.run(() => {
    first = launch_with_four()
    press(first, "1", "Search > Billing")
    edited = edit_answers_file()
    press(first, "21", "Search > Dark mode")
    expect screen(first).contains("Not saved") and screen(first).contains("answers-unsaved-1.json")
    _ = each(Stop.kill, Stop.hang_up, Stop.power_cut).end(first)
    expect read_file(answers_file) == edited

    second = launch()
    press(second, "", "4 projects, 1 answer,")
    expect screen(second).contains("answers-unsaved-1.json") and quit(second) == 0

    rename_file(first_spare, answers_file)
    third = launch()
    press(third, "", "4 projects, 3 answers,")
    expect screen(third).contains("Export") and not screen(third).contains("Exports")
  })
}

test "leaving under the warning fails, and names the spare file in place of printing the answers"
    with scenarios {
  machine.run(() => {
    process = launch_with_four()
    press(process, "1", "Search > Billing")
    _ = edit_answers_file()
    press(process, "21", "Search > Dark mode")
    expect each(Stop.quit, Stop.ctrl_c).end(process) == 1 and answer_count(first_spare) == 3

    printed = process.terminal_output().cut_text(leave_full_screen).1 else panic("it didn't leave")
    expect printed.contains("answers-unsaved-1.json") and not printed.contains("Billing")
  })
}

test "a short window names the spare file, however long the folder's name is" with scenarios {
  machine.run(() => {
    folder = "p".repeat(200)
    first = launch_with_four(folder)
    press(first, "1", "Search > Billing")
    _ = edit_answers_file("{folder}/answers.json")
    expect screen_at(first, each((80, 16), (40, 8)), "2").contains("answers-unsaved-1.json")
    expect quit(first) == 1
    expect screen_at(launch_with_four(folder), (80, 14)).contains("answers-unsaved-1.json")
  })
}

test "a run takes the lowest free spare file, and removes only that one" with scenarios {
  machine.run(() => {
    write_file(first_spare, "an earlier run's")
    write_file("plans/answers-unsaved-3.json", "another's")
    process = launch_with_four()
    press(process, "1", "Search > Billing")
    _ = edit_answers_file()
    press(process, "2", "answers-unsaved-2.json")
    expect answer_count(second_spare) == 2

    rename_file(answers_file, "moved.json")
    expect becomes_true(3s, () => not screen(process).contains("Not saved"))
    expect answer_count(answers_file) == 2 and read_file(second_spare) is none
    expect read_file(first_spare) == "an earlier run's"
    expect read_file("plans/answers-unsaved-3.json") == "another's"
  })
}

test "a link that has a spare file's name only takes up that name" with scenarios {
  machine.run(() => {
    write_file("outside.json", "someone else's")
    write_file(ranking_file, "")  // This makes the folder.
    target: Path = each("../outside.json", "missing.json", "answers-unsaved-1.json")
    make_link(target, "plans/answers-unsaved-1.json")
    process = launch_with_four()
    press(process, "1", "Search > Billing")
    expect not screen(process).contains(ranking_warning)
    _ = edit_answers_file()
    press(process, "2", "answers-unsaved-2.json")
    expect read_file("outside.json") == "someone else's" and read_file("plans/missing.json") is none
  })
}

test "the spare file can be renamed to answers.json while the run goes on" with scenarios {
  machine.run(() => {
    process = launch_with_four()
    press(process, "1", "Search > Billing")
    _ = edit_answers_file()
    press(process, "2", "answers-unsaved-1.json")
    rename_file(first_spare, answers_file)
    (keys, count) = each(("", 2), ("1", 3))
    process.type_text(keys)
    expect becomes_true(3s, () => not screen(process).contains("Not saved"))
    expect answer_count(answers_file) == count and read_file(first_spare) is none
    expect quit(process) == 0
  })
}

test "a spare file isn't changed or removed because answers.json is a link to it" with scenarios {
  machine.run(() => {
    first = launch_with_four()
    press(first, "1", "Search > Billing")
    _ = edit_answers_file()
    press(first, "2", "answers-unsaved-1.json")
    remove_file(answers_file)
    make_link("answers-unsaved-1.json", "plans/answers.json")
    expect quit(first) == 1 and answer_count(first_spare) == 2

    second = launch()
    press(second, "1", "Search > Dark mode")
    expect quit(second) == 1 and answer_count(first_spare) == 2 and answer_count(second_spare) == 3
  })
}

test "it says so for as long as its spare file can't be removed" with scenarios {
  machine.run(() => {
    process = launch_with_four()
    _ = edit_answers_file()
    press(process, "1", "answers-unsaved-1.json")
    scenarios.main_host().edit_disk(disk => { disk.denied = [first_spare] })
    remove_file(answers_file)
    press(process, "2", "Can't remove the spare file")
    scenarios.wait(500ms)
    expect answer_count(answers_file) == 2 and is_ranking_shown(screen(process))

    if each(true, false) {
      expect quit(process) == 1 and process.terminal_output().contains("the spare file is left")
    } else {
      scenarios.main_host().edit_disk(disk => { disk.denied = [] })
      expect becomes_true(3s, () => not screen(process).contains("Can't remove"))
      expect read_file(first_spare) is none and quit(process) == 0
    }
  })
}

data SpareTurn {
  to_answers: Mishap,
  to_spare: Mishap,
  spare: SpareIndex,
  is_disk_full: Bool,
  move: Move,
}

type SpareTurns = List<SpareTurn> where it.size <= 8

test "the work is in a file unless the screen says that it isn't, and nobody else's file changes" (
  turns: SpareTurns,
  stop: Stop,
) with scenarios {
  set_time_limit(120s)
  machine.run(() => {
    process = launch_with_four()
    var work = saved_work(), theirs = Map<Text, Text?>()
    for turn in turns {
      set_disk_fault(:ok)
      mishaps = [(Text("answers.json"), turn.to_answers), (spare_names[turn.spare], turn.to_spare)]
      for (name, mishap) in mishaps {
        mishap.befall("plans/{name}")
        if mishap is :removed { _ = theirs.swap_remove(name) }
        if mishap is :overwritten(_) | :blocked { theirs[name] = read_file("plans/{name}") }
      }

      if turn.is_disk_full { set_disk_fault(:full, optional: true) }
      process.type_text(turn.move.make(edit work))
      scenarios.wait(500ms)
      shown = screen(process)
      expect shown.contains(loss_warning) or not files_with(work).is_empty()
      expect theirs.all((name, contents) => read_file("plans/{name}") == contents)
      if turn.is_disk_full { continue }

      // With room on the disk there's just one copy, and any spare file is named.
      own = spare_names.filter(
        name => not theirs.has(name) and read_file("plans/{name}") is not none
      )
      expect not shown.contains(loss_warning)
      if theirs.has("answers.json") {
        expect own.size == 1 and files_with(work) == own and shown.contains(own[0])
      } else {
        expect own.is_empty() and files_with(work) == ["answers.json"]
        expect not shown.contains("Not saved")
      }
    }

    was_warned = screen(process).contains(loss_warning)
    _ = stop.end(process)
    expect was_warned or not files_with(work).is_empty()
    expect theirs.all((name, contents) => read_file("plans/{name}") == contents)
  })
}
