// Adding projects, from the lists that --add names and in the Add dialog.
import server/scenarios {
  becomes_true, read_file, remove_file, run_command, start_command, write_file,
}
import /src/keyboard { add_three, ctrl_z, escape, marked_paste, plain_escape, toggle }
import /src/samples
import /src/saved
import ./machine {
  all_files, answers_file, is_asking, launch, launch_with_four, leave_full_screen, press, quit,
  ranking_file, saved_answers, saved_work, screen, second_spare, type_all,
}
import ./mishaps { make_link }

test "a list can be added again after it has grown, and --top is remembered" with scenarios {
  machine.run(() => {
    write_file("list.txt", "\u{feff}Search\r\n\r\nBilling\r\n")
    first = launch("plans --add list.txt --top 1")
    press(first, "", "Added 2 projects.")
    press(first, "2", "The top 1 is settled.")
    expect quit(first) == 0

    write_file("list.txt", "Export\nsearch\nBilling")
    second = launch("plans --add list.txt")
    press(second, "", "Added 1 project, and skipped 2 already on the list.")
    press(second, "1", "The top 1 is settled.")
    expect quit(second) == 0 and saved_answers() == ["Billing > Search", "Billing > Export"]
  })
}

test "two lists are added in order, with one count" with scenarios {
  machine.run(() => {
    write_file("a.txt", "Search\nBilling")
    write_file("b.txt", "billing\nExport\nDark mode\n")
    process = launch("plans --add a.txt --add b.txt")
    expect saved_work().list.names == samples.four_projects
    expect screen(process).contains("Added 4 projects, and skipped 1 already on the list.")
    expect is_asking(process, "Search", "Billing")
  })
}

test "a list whose lines end in a bare CR has a project for each" with scenarios {
  machine.run(() => {
    write_file("list.txt", "Search\rBilling\rExport\r")
    expect quit(launch("plans --add list.txt")) == 0
    expect saved_work().list.names == ["Search", "Billing", "Export"]
  })
}

// These are the line breaks that Unicode has.
table Break | text: Str {
  lf        | "\n"
  cr_lf     | "\r\n"
  cr        | "\r"
  vertical  | "\x0b"
  page      | "\x0c"
  next_line | "\u{85}"
  line      | "\u{2028}"
  paragraph | "\u{2029}"
}

type Breaks = List<Break> where 1 <= it.size <= 5

test "each line of a list is a project, however it ends and whether it's read or pasted" (
  breaks: Breaks,
) with scenarios {
  machine.run(() => {
    names = List.filled_by(breaks.size + 1, number => "Project {number}")
    var list = copy names[0]
    for index, ending in breaks { list.add("{ending.text}{names[index + 1]}") }

    is_pasted = each(false, true)
    write_file("list.txt", if is_pasted { "" } else { list })
    process = launch("plans --add list.txt")
    if is_pasted { process.type_text("a{marked_paste(list)}\r{escape}") }
    expect quit(process) == 0 and saved_work().list.names == names
  })
}

test "the lines of answers.json aren't added as projects" with scenarios {
  machine.run(() => {
    first = launch()
    press(first, add_three, "3 projects")
    expect quit(first) == 0

    list = each("plans/answers.json", "./plans/answers.json")
    second = start_command("plans --add {list}", has_terminal: true)
    exit_code = second.wait_for_exit(1s)
    expect saved_work().known.count() == 3
    expect exit_code == 1 and second.terminal_output().contains("isn't a list of projects")
  })
}

test "the lines of a spare file aren't added as projects" with scenarios {
  machine.run(() => {
    write_file(second_spare, saved.encode(samples.survey_of(["Search"], [])))
    make_link("plans/answers-unsaved-2.json", "list.txt")
    result = run_command("plans --add {each(second_spare, "./{second_spare}", "list.txt")}")
    expect result.exit_code == 1 and result.stderr.contains("isn't a list of projects")
    expect read_file(answers_file) is none
  })
}

test "if either of two lists is bad, it's named and no file changes" with scenarios {
  machine.run(() => {
    first = launch_with_four()
    press(first, "1", "Search > Billing")
    expect quit(first) == 0
    write_file("c.txt", "Alerts\n")
    before = all_files()

    bad = each("none.txt", ranking_file)
    lists = each("--add {bad} --add c.txt", "--add c.txt --add {bad}")
    second = start_command("plans {lists}", has_terminal: true)
    expect second.wait_for_exit(1s) == 1 and second.terminal_output().contains(bad)
    expect all_files() == before
  })
}

type Flaw = missing | not_utf8 | unprintable
type ProjectNumber = Int where 0 <= it < 6
type ProjectNumbers = List<ProjectNumber> where it.size <= 4
data ListFile { numbers: ProjectNumbers, has_last_break: Bool }
type ListFiles = List<ListFile> where 1 <= it.size <= 4

test "every name in every list is added or counted, or else the bad list is named and none is" (
  lists: ListFiles,
  flawed: (u8, Flaw)?,
) with scenarios {
  machine.run(() => {
    var arguments = "plans", distinct = List<Text>()
    for index, list in lists {
      names = list.numbers.map(number => "Project {number}")
      write_file("list{index}.txt", names.join("\n") + if list.has_last_break { "\n" } else { "" })
      arguments.add(" --add list{index}.txt")
      for name in names { distinct.push_unique(name) }
    }

    if flawed is some((choice, flaw)) {
      bad = "list{Int(choice) % lists.size}.txt"
      match flaw {
        :missing => remove_file(bad)
        :not_utf8 => write_file(bad, [0xff])
        :unprintable => write_file(bad, "Alerts\n\x1b[2J")
      }

      result = run_command(arguments)
      expect result.exit_code == 1 and result.stderr.contains(bad)
      expect read_file(answers_file) is none
    } else {
      shown = screen(launch(arguments))
      expect saved_work().list.names == distinct
      skipped = lists.sum(list => list.numbers.size) - distinct.size
      ending = if skipped == 0 { "." } else { ", and skipped {skipped} " }
      expect shown.contains("Added {distinct.size.with_noun("project", "projects")}{ending}")
    }
  })
}

test "a blank line in the Add dialog doesn't turn the next name into commands" with scenarios {
  machine.run(() => {
    process = launch_with_four()
    (keys, added) = each(
      ("Alerts\r\rMenu\r", "Alerts, Menu"),
      ("\r  \rqueue\r\ruser guide\r", "queue, user guide"),
    )
    process.type_text("1a{keys}")
    scenarios.wait(1s)
    expect saved_answers() == ["Search > Billing"]
    expect saved_work().list.names[4..].join(", ") == added
    expect process.exit_code() is none and screen(process).contains("Add projects")

    process.type_text(plain_escape)
    expect becomes_true(1s, () => not screen(process).contains("Add projects"))
  })
}

// A terminal sends Alt-Backspace as Esc and Backspace.
test "Alt-Backspace in a name doesn't turn the rest of it into answers" with scenarios {
  machine.run(() => {
    process = launch()
    press(process, "{add_three}2", "Billing > Search")
    process.type_text("aNew\x1b\x7fQueue\r")
    scenarios.wait(1s)
    expect saved_answers() == ["Billing > Search"]
    expect saved_work().list.names.last() == "Queue"
  })
}

test "the Add dialog carries on after Ctrl-Z" with scenarios {
  machine.run(() => {
    process = launch_with_four()
    press(process, "1aMe", "Add projects")
    process.type_text(ctrl_z)
    expect becomes_true(1s, () => process.terminal_output().contains(leave_full_screen))
    process.signal(:cont)
    press(process, "nu\r", "Added Menu.")
    press(process, escape, "q quit")
    expect saved_answers() == ["Search > Billing"]
  })
}

const empty_name_field = "Type a name, or paste a list"

test "a name that's already listed doesn't swallow the next one" with scenarios {
  machine.run(() => {
    process = launch_with_four()
    lines = "Alpha\rSearch\rBeta\rGamma\r"
    type_all(process, each("a{lines}", "a{marked_paste(lines)}\r"))
    expect saved_work().list.names[4..] == ["Alpha", "Beta", "Gamma"]
    shown = screen(process)
    expect shown.contains(empty_name_field) and shown.contains("1 name was refused: Search")
    expect shown.contains("already on the list")

    type_all(process, "{escape}a")
    expect screen(process).contains(empty_name_field) and not screen(process).contains("refused")
    expect not screen(process).contains("Not added")
  })
}

test "nor does one that has a direction mark or is set aside" with scenarios {
  machine.run(() => {
    process = launch_with_four()
    type_all(process, toggle("billing"))
    type_all(process, "aBe\u{202e}ta\rGamma\rbilling\r\rDelta\r")
    expect saved_work().list.names[4..] == ["Gamma", "Delta"]
    expect saved_work().names_aside() == ["Billing"]
    expect screen(process).contains("2 names were refused. The latest: billing")
    expect screen(process).contains("that project is on the list, but set aside")
    expect not process.terminal_output().contains("\u{202e}")
  })
}
