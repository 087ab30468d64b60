// Keeping answers.json up to date, through full disks and outside changes.
import io
import server/scenarios { becomes_true, read_file, remove_file, set_disk_fault, write_file }
import /src/keyboard { add_three }
import /src/samples
import /src/saved
import ./machine {
  Stop, answers_file, files_with, first_spare, kill, launch, launch_with_four, loss_warning, press,
  quit, ranking_file, saved_answers, saved_work, screen, screen_at,
}
import ./mishaps { Mishap, Move }

test "a change that leaves the file the same size is saved too" with scenarios {
  machine.run(() => {
    process = launch("plans --top 1")
    press(process, add_three, "of the top 1")
    press(process, "+", "of the top 2")
    expect saved_work().top == 2
  })
}

test "on a full disk it warns, and saves once there's room" with scenarios {
  machine.run(() => {
    process = launch()
    press(process, add_three, "3 projects")
    set_disk_fault(:full)
    press(process, "2", "Not saved")
    set_disk_fault(:ok)
    expect becomes_true(3s, () => not screen(process).contains("Not saved"))
    expect saved_answers() == ["Billing > Search"] and quit(process) == 0
  })
}

test "answers that can't be saved in any file are printed at the end" with scenarios {
  machine.run(() => {
    process = launch()
    set_disk_fault(:full)
    press(process, "{add_three}2", "Not saved")
    expect screen(process).contains(loss_warning)
    expect quit(process) == 1 and process.terminal_output().contains(`"first": "Billing"`)
  })
}

test "they're printed after Ctrl-C or a signal too" with scenarios {
  machine.run(() => {
    process = launch()
    set_disk_fault(:full)
    press(process, "{add_three}2", "Not saved")
    _ = each(Stop.ctrl_c, Stop.terminate).end(process)
    expect process.terminal_output().contains(`"first": "Billing"`)
  })
}

test "a short window says that the answers aren't on the disk, in a dialog too" with scenarios {
  machine.run(() => {
    process = launch_with_four()
    press(process, "1", "Search > Billing")
    scenarios.main_host().run_function(() => {
      io.rename("plans", "moved") catch e { panic("{e}") }
    })

    shown = screen_at(process, each((80, 15), (40, 8)), "2{each("", "a", "w", "l")}")
    expect shown.contains("Your answers aren't on the disk")
  })
}

test "answers.json is written again if it's removed during a run" with scenarios {
  machine.run(() => {
    process = launch()
    press(process, "{add_three}2", "Billing > Search")
    remove_file(answers_file)
    expect quit(process) == 0 and saved_answers() == ["Billing > Search"]
  })
}

test "if answers.json is replaced during a run, neither side's work is lost" with scenarios {
  machine.run(() => {
    process = launch()
    press(process, "{add_three}2", "Billing > Search")
    theirs = saved.encode(samples.survey_of(["Quotas", "Themes"], [samples.over(0, 1)]))
    write_file(answers_file, theirs)
    process.type_text(each("1", ""))
    exit_code = quit(process)
    expect read_file(answers_file) == theirs
    expect exit_code == 1 and scenarios.holds(read_file(first_spare), `"first": "Billing"`)
  })
}

// An editor that was opened before an answer writes the file back without it.
test "whatever happens to the files while no key is pressed, they soon have the work again"
    with scenarios {
  machine.run(() => {
    process = launch_with_four()
    press(process, "1", "Search > Billing")
    work = saved_work()
    mishap = each(Mishap.removed, Mishap.overwritten(:junk))
    mishap.befall(each(answers_file, ranking_file))
    scenarios.wait(2s)
    kill(process)
    expect not files_with(work).is_empty() and read_file(ranking_file) == samples.document_of(work)
  })
}

data AnswersTurn { to_answers: Mishap, is_disk_full: Bool, move: Move }
type AnswersTurns = List<AnswersTurn> where it.size <= 12

test "whatever happens to answers.json, the work is in it or I'm told, and nobody else's is lost" (
  turns: AnswersTurns,
) with scenarios {
  set_time_limit(120s)
  machine.run(() => {
    process = launch()
    press(process, add_three, "3 projects")
    var work = saved_work(), is_in_the_way = false, theirs: Text? = none
    for turn in turns {
      set_disk_fault(:ok)
      turn.to_answers.befall(answers_file)
      if turn.to_answers is not :nothing {
        (is_in_the_way, theirs) = (turn.to_answers is not :removed, read_file(answers_file))
      }

      if turn.is_disk_full { set_disk_fault(:full, optional: true) }
      process.type_text(turn.move.make(edit work))
      scenarios.wait(2s)
      is_saved = read_file(answers_file) == saved.encode(work)
      if turn.is_disk_full and not is_in_the_way {
        expect is_saved or screen(process).contains("Not saved")
      } else {
        expect if is_in_the_way { read_file(answers_file) == theirs } else { is_saved }
        expect screen(process).contains("Not saved") == not is_saved
      }
    }

    set_disk_fault(:ok)
    exit_code = quit(process)
    if is_in_the_way {
      expect exit_code == 1 and read_file(answers_file) == theirs
      expect read_file(first_spare) == saved.encode(work)
    } else {
      expect exit_code == 0 and read_file(answers_file) == saved.encode(work)
      expect read_file(first_spare) is none
    }

    expect not process.terminal_output().contains(`"projects": [`)
  })
}
