// Keeping ranking.txt up to date, and what it mustn't be saved over.
import sim
import server/scenarios { power_loss, read_file, remove_file, set_disk_fault, write_file }
import /src/keyboard { add_three, ctrl_r, escape, up }
import /src/samples
import /src/saved
import ./machine {
  Stop, answer_count, answers_file, first_spare, is_ranking_shown, kill, launch, launch_with_four,
  press, quit, ranking_file, ranking_warning, saved_answers, saved_work, screen, type_all,
}
import ./mishaps {
  Mishap, edit_answers_file, make_link, make_read_only, put_folder_at, remove_folder,
}

test "ranking.txt is kept up to date without s" with scenarios {
  machine.run(() => {
    process = launch_with_four()
    expect scenarios.holds(read_file(ranking_file), "4 projects, 0 answers, 0 of the top 4")
    press(process, "121", "Search > Dark mode")
    expect read_file(ranking_file) == """
      4 projects, 3 answers, 1 of the top 4 settled

      1     Search
      2-3?  Dark mode
      2-4?  Billing
      3-4?  Export

      ? marks an unsettled place, which could be anywhere in the range shown.

      """

    press(process, "-", "of the top 3")
    expect read_file(ranking_file)?.lines().first()
      == "4 projects, 3 answers, 1 of the top 3 settled"
  })
}

test "s saves the ranking, and leaving brings it up to date" with scenarios {
  machine.run(() => {
    process = launch()
    press(process, "{add_three}21s", "Saved the ranking in plans/ranking.txt")
    expect scenarios.holds(read_file(ranking_file), "1     Billing\n2-3?  Search\n")

    press(process, "uu11", "Search > Export")
    _ = each(Stop.quit, Stop.terminate).end(process)
    expect scenarios.holds(read_file(ranking_file), "1     Search\n2-3?  Billing\n")
  })
}

test "ranking.txt follows a reversed answer, even if the program is then killed" with scenarios {
  machine.run(() => {
    write_file("list.txt", "Search\nBilling\n")
    process = launch("plans --add list.txt")
    press(process, "1s", "Saved the ranking in plans/ranking.txt")
    press(process, "u2", "Billing > Search")
    if each(true, false) { kill(process) } else { power_loss() }
    expect scenarios.holds(read_file(ranking_file), "\n1  Billing\n2  Search\n")
  })
}

test "a ranking that a kill left out of date is replaced by the next run" with scenarios {
  machine.run(() => {
    first = launch()
    press(first, "{add_three}21s", "Saved the ranking")
    press(first, "uu11", "Search > Export")
    kill(first)

    second = launch()
    _ = each(Stop.quit, Stop.ctrl_c).end(second)
    expect read_file(ranking_file) == samples.document_of(saved_work())
    expect saved_answers() == ["Search > Billing", "Search > Export"]
  })
}

test "a run begins by saving the ranking, even if it can't save the answers" with scenarios {
  machine.run(() => {
    work = samples.survey_of(["Search", "Billing"], [samples.over(1, 0)])
    write_file(answers_file, saved.encode(work))
    write_file(ranking_file, "1  Search\n2  Billing\n")
    is_read_only = each(false, true)
    if is_read_only { make_read_only("plans/answers.json") }
    expect screen(launch()).contains("Not saved") == is_read_only
    expect scenarios.holds(read_file(ranking_file), "\n1  Billing\n2  Search\n")
  })
}

test "while the work goes to a spare file, ranking.txt waits for s, even on leaving"
    with scenarios {
  machine.run(() => {
    process = launch_with_four()
    press(process, "1", "Search > Billing")
    edited = edit_answers_file()
    type_all(process, "2")
    expect read_file(ranking_file)?.starts_with("4 projects, 1 answer,") == true

    press(process, "s", "Saved the ranking in plans/ranking.txt")
    expect read_file(ranking_file)?.starts_with("4 projects, 2 answers,") == true
    expect screen(process).contains("answers-unsaved-1.json")

    type_all(process, "1")
    expect quit(process) == 1 and answer_count(first_spare) == 3
    expect read_file(ranking_file)?.starts_with("4 projects, 2 answers,") == true
    expect read_file(answers_file) == edited
  })
}

test "it says so if the ranking can't be saved" with scenarios {
  machine.run(() => {
    process = launch()
    press(process, add_three, "3 projects")
    set_disk_fault(:full)
    press(process, "s", "Can't save the ranking")
    expect quit(process) == 1 and process.terminal_output().contains("thisorthat: ")
  })
}

test "while ranking.txt can't be written the screen says so, and the answers are saved"
    with scenarios {
  machine.run(() => {
    put_folder_at(ranking_file)
    process = launch_with_four()
    press(process, "1", "Search > Billing")
    expect saved_answers() == ["Search > Billing"] and read_file(first_spare) is none
    expect screen(process).contains(ranking_warning) and not screen(process).contains("Not saved")

    remove_folder(ranking_file)
    press(process, "2", "Dark mode > Export")
    expect scenarios.holds(read_file(ranking_file), "4 projects, 2 answers")
    expect not screen(process).contains(ranking_warning)
  })
}

test "the ranking isn't saved over the answers through a link" with scenarios {
  machine.run(() => {
    first = launch()
    press(first, "{add_three}2", "Billing > Search")
    expect quit(first) == 0
    remove_file(ranking_file)
    make_link("answers.json", "plans/ranking.txt")

    second = launch()
    second.type_text(each("s", ""))
    exit_code = quit(second)
    expect saved_answers() == ["Billing > Search"]
    expect exit_code == 1 and second.terminal_output().contains("are the same file")
  })
}

test "the ranking isn't saved over a spare file through a link" with scenarios {
  machine.run(() => {
    write_file(first_spare, "an earlier run's")
    make_link("answers-unsaved-1.json", "plans/ranking.txt")
    process = launch()
    expect screen(process).contains(ranking_warning)
    expect quit(process) == 1 and read_file(first_spare) == "an earlier run's"
  })
}

// One of each kind of thing that the user can do.
table Keys | text: Str {
  left     | "1"
  right    | "2"
  equal    | "="
  postpone | "p"
  undo     | "u"
  withdraw | "w\r{escape}"
  reverse  | "w{ctrl_r}{escape}"
  add      | "aQuotas\r{escape}"
  aside    | "l\r{escape}"
  more     | "+"
  fewer    | "-"
  save     | "s"
  scroll   | up
}

data RankingTurn { to_ranking: Mishap, to_answers: Mishap, is_disk_full: Bool, keys: Keys }
type RankingTurns = List<RankingTurn> where it.size <= 8

test "unless the screen warns of a failed save, ranking.txt has the ranking that it shows" (
  turns: RankingTurns,
) with scenarios {
  set_time_limit(120s)
  sim.set_max_delay(0ms)  // Otherwise the disk calls for a whole name outlast a turn's short wait.
  machine.run(() => {
    process = launch_with_four()
    var is_ranking_blocked = false, are_answers_blocked = false
    for turn in turns {
      set_disk_fault(:ok)
      turn.to_ranking.befall(ranking_file)
      turn.to_answers.befall(answers_file)
      if turn.to_ranking is not :nothing { is_ranking_blocked = turn.to_ranking is :blocked }
      if turn.to_answers is not :nothing { are_answers_blocked = turn.to_answers is not :removed }
      if turn.is_disk_full { set_disk_fault(:full, optional: true) }
      process.type_text(turn.keys.text)

      // This is too soon for a retry, so the key has to bring the file up to date.
      scenarios.wait(100ms)
      shown = screen(process)
      has_warning = shown.contains("Not saved") or shown.contains(ranking_warning)
      expect has_warning or is_ranking_shown(shown)
      if not turn.is_disk_full {
        expect has_warning == (is_ranking_blocked or are_answers_blocked)
      }
    }

    // Once nothing is in the way, it catches up with no key.
    set_disk_fault(:ok)
    if is_ranking_blocked { remove_folder(ranking_file) }
    if are_answers_blocked { Mishap.removed.befall(answers_file) }
    scenarios.wait(2s)
    shown = screen(process)
    expect is_ranking_shown(shown)
    expect not shown.contains("Not saved") and not shown.contains(ranking_warning)
  })
}
