// What the files have after a run is stopped, or a fault cuts a save short.
import server/scenarios { HostProcess, becomes_true, power_loss, read_file, remove_file }
import /src/keyboard { add_three, ctrl_r, up }
import /src/samples
import /src/saved
import ./machine {
  Stop, answer_count, answers_file, first_spare, is_ranking_shown, launch, launch_with_four,
  leave_full_screen, loss_warning, press, quit, saved_answers, saved_work, screen,
}
import ./mishaps { edit_answers_file }

test "however it's stopped, the next run carries on with every answer" with scenarios {
  machine.run(() => {
    first = launch()
    press(first, "{add_three}2", "Billing > Search")
    stop = each(Stop.all)
    exit_code = stop.end(first)
    if stop is :quit { expect exit_code == 0 }
    if stop is :ctrl_c { expect exit_code == 130 }
    if stop is not :kill | :power_cut { expect first.terminal_output().contains(leave_full_screen) }
    second = launch()
    press(second, "1", "Billing > Export")
    expect quit(second) == 0 and saved_answers() == ["Billing > Search", "Billing > Export"]
  })
}

test "every kind of change outlasts a power cut, as soon as the screen shows it" with scenarios {
  machine.run(() => {
    process = launch()
    press(process, "{add_three}2", "Billing > Search")

    // The last item is how many projects, answers, postponed pairs and top places there should be.
    (keys, shown, expected) = each(
      ("aQuotas\r", "Added Quotas.", (4, 1, 0, 10)),
      ("=", "Billing = Export", (3, 2, 0, 10)),
      ("u", "Withdrew", (3, 0, 0, 10)),
      ("w\r", "Withdrew", (3, 0, 0, 10)),
      ("p", "Postponed", (3, 1, 1, 10)),
      ("-", "of the top 2", (3, 1, 0, 2)),
    )
    press(process, keys, shown)
    power_loss()
    work = saved_work()
    expect (work.known.count(), work.known.answers.size, work.postponed.size, work.top) == expected
  })
}

test "a project is set aside in a file as soon as the dialog says so" with scenarios {
  machine.run(() => {
    process = launch_with_four()
    path = each(answers_file, first_spare)
    if path == first_spare { _ = edit_answers_file() }
    press(process, "lbill\r", "Billing is set aside.")
    expect screen(process).contains("Not saved") == (path == first_spare)
    power_loss()
    expect saved.decode(read_file(path) else panic("it's gone")).names_aside() == ["Billing"]
  })
}

test "a rename is in a file as soon as the dialog says so" with scenarios {
  machine.run(() => {
    process = launch_with_four()
    path = each(answers_file, first_spare)
    if path == first_spare { _ = edit_answers_file() }
    press(process, "l{ctrl_r}es\r", "Renamed Search to Searches.")
    power_loss()
    expect saved.decode(read_file(path) else panic("it's gone")).name(0) == "Searches"
  })
}

test "a reversal is in a file as soon as the screen says so" with scenarios {
  machine.run(() => {
    process = launch_with_four()
    press(process, "1", "Search > Billing")
    path = each(answers_file, first_spare)
    if path == first_spare { _ = edit_answers_file() }
    press(process, "w{ctrl_r}", "Reversed. Now Billing > Search.")
    power_loss()
    work = saved.decode(read_file(path) else panic("it's gone"))
    expect work.known.answers == [samples.over(1, 0)]
  })
}

test "whatever fails, an answer that's confirmed with no warning is kept" with scenarios {
  machine.run(() => {
    process = launch()
    press(process, "{add_three}2", "Billing > Search")
    simulate(() => {
      process.type_text("1")
      scenarios.wait(200ms)
    })

    shown = screen(process)
    process.signal(:kill)
    power_loss()
    both: List<Text> = ["Billing > Search", "Billing > Export"]
    if shown.contains("Billing > Export") and not shown.contains("Not saved") {
      expect saved_answers() == both
    } else {
      expect saved_answers() == both or saved_answers() == both[..1]
    }
  })
}

test "whatever fails, a confirmed answer is in a file unless the screen says that it isn't"
    with scenarios {
  set_time_limit(120s)
  machine.run(() => {
    process = launch_with_four()
    press(process, "1", "Search > Billing")

    // The next save is to answers.json, to a new spare file, to that again, or back from it.
    stage = each(0..4)
    if stage >= 1 { _ = edit_answers_file() }
    if stage >= 2 { press(process, up, "Not saved") }
    if stage >= 3 { remove_file(answers_file) }
    simulate(() => {
      process.type_text("2")
      scenarios.wait(200ms)
    })

    shown = screen(process)
    process.signal(:kill)
    power_loss()
    most = [answers_file, first_spare].filter_map(path => answer_count(path)).max()
    if shown.contains("Dark mode > Export") and not shown.contains(loss_warning) {
      expect most == 2
    } else {
      expect most == 1 or most == 2
    }
  })
}

test "whatever fails during a reversal, the next run has the old answer or the reversed one"
    with scenarios {
  set_time_limit(120s)
  machine.run(() => {
    first = launch_with_four()
    press(first, "121wbilling", "│ billing")
    simulate(() => {
      first.type_text(ctrl_r)
      scenarios.wait(200ms)
    })

    shown = screen(first)
    first.signal(:kill)
    power_loss()
    press(launch(), "", "4 projects, 3 answers,")
    others: List<Text> = ["Dark mode > Export", "Search > Dark mode"]
    if shown.contains("Reversed.") and not shown.contains("Not saved") {
      expect saved_answers() == others + ["Billing > Search"]
    } else {
      expect saved_answers() == others + ["Billing > Search"]
        or saved_answers() == ["Search > Billing"] + others
    }
  })
}

// A save can fail after it has replaced the file, so going back to what was saved needs a save too.
fn expect_second_answer_can_be_taken_back(process: HostProcess) {
  scenarios.wait(1m)
  if process.exit_code() is not none { return }

  // If the key's event panicked, the screen has already gone back to one answer.
  if screen(process).contains("2 answers") { press(process, "u", "Withdrew Billing > Export") }
  expect becomes_true(3s, () => not screen(process).contains("Not saved"))

  // Even after a panic, the files follow with no further key.
  expect saved_answers() == ["Billing > Search"] and is_ranking_shown(screen(process))
  expect quit(process) == 0 and saved_answers() == ["Billing > Search"]
}

test "whatever fails, an answer that's gone from the screen doesn't stay in the file"
    with scenarios {
  machine.run(() => {
    process = launch()
    press(process, "{add_three}2", "Billing > Search")
    simulate(() => {
      process.type_text("1")
      scenarios.wait(200ms)
    })

    expect_second_answer_can_be_taken_back(process)
  })
}

test "nor does one whose event panicked once the file had been replaced" with scenarios {
  machine.run(() => {
    process = launch()
    press(process, "{add_three}2", "Billing > Search")
    simulate(replay: "cancel(Disk.sync_yielding, 2), task_panic(Disk.sync, 1)", () => {
      process.type_text("1")
      scenarios.wait(200ms)
    })

    expect_second_answer_can_be_taken_back(process)
  })
}
