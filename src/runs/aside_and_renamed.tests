// Setting projects aside and renaming them, as the screen, the files and the next run show it.
import server/scenarios { read_file, write_file }
import /src/keyboard { ctrl_r, ctrl_u, down, escape, plain_escape, toggle, up }
import /src/questions
import /src/saved
import /src/survey { Survey }
import ./machine {
  answers_file, is_asking, is_ranking_shown, kill, launch, launch_with_four, places, press, quit,
  ranking_file, saved_answers, saved_work, screen, type_all,
}

test "what follows through a project that's set aside isn't asked, and it returns with its answers"
    with scenarios {
  machine.run(() => {
    process = launch_with_four()
    type_all(process, "121{toggle("dark")}")
    expect is_asking(process, "Billing", "Export")
    expect read_file(ranking_file) == """
      3 projects, 3 answers, 1 of the top 3 settled

      1     Search
      2-3?  Billing
      2-3?  Export

      ? marks an unsettled place, which could be anywhere in the range shown.

      Set aside:
        Dark mode

      """

    press(process, "1", "Every place is settled.")
    type_all(process, toggle("dark"))
    expect places(process) == ["1 Search", "2-3? Billing", "2-3? Dark mode", "4 Export"]
    expect is_asking(process, "Billing", "Dark mode") and is_ranking_shown(screen(process))
    expect not scenarios.holds(read_file(ranking_file), "Set aside:")
  })
}

test "the questions resume if the top needs filling" with scenarios {
  machine.run(() => {
    process = launch_with_four("plans --top 1")
    press(process, "121", "The top 1 is settled.")
    type_all(process, toggle("search"))
    expect is_asking(process, "Billing", "Dark mode")
    expect places(process) == ["1-2? Dark mode", "1-3? Billing", "2-3? Export"]
    expect read_file(ranking_file)?.lines().first()
      == "3 projects, 3 answers, 0 of the top 1 settled"
  })
}

test "every project can be set aside, and bringing them back restores the ranking" with scenarios {
  machine.run(() => {
    process = launch_with_four()
    type_all(process, "=21")
    expect places(process)[..2] == ["1= Search", "1= Billing"]
    before = read_file(ranking_file)

    type_all(process, toggle("search"))
    expect screen(process).contains("Every place is settled.")
    expect read_file(ranking_file)
      == "3 projects, 3 answers, 3 of the top 3 settled\n\n1  Billing\n2  Dark mode\n3  Export\n\n"
        + "Set aside:\n  Search\n"

    type_all(process, toggle("export") + toggle("dark") + toggle("billing"))
    expect screen(process).contains("l to bring some back")
      and screen(process).contains("4 set aside")
    expect read_file(ranking_file) == """
      0 projects, 3 answers, 0 of the top 0 settled

      Set aside:
        Search
        Billing
        Export
        Dark mode

      """

    for name in each("search billing export dark", "dark search export billing").words() {
      type_all(process, toggle(name))
    }

    expect read_file(ranking_file) == before
  })
}

test "a project stays aside through a kill and --add, and its postponed pair keeps waiting"
    with scenarios {
  machine.run(() => {
    first = launch_with_four()
    press(first, "p", "Postponed: Search or Billing")
    press(first, "lbill\r", "Billing is set aside.")
    kill(first)

    second = launch("plans --add list.txt")
    press(second, "", "Added 0 projects, and skipped 4")
    expect saved_work().names_aside() == ["Billing"] and is_asking(second, "Search", "Export")
    press(second, "abilling\r", "Not added: that project is on the list, but set aside.")
    type_all(second, escape + toggle("bill"))
    expect saved_work().postponed == [questions.Pair(0, 1)] and saved_work().known.count() == 4
    expect is_asking(second, "Export", "Dark mode")
  })
}

test "renamed projects keep their answers and places, in the next run too" with scenarios {
  machine.run(() => {
    first = launch_with_four()
    press(first, "121l{down}\r", "Billing is set aside.")
    press(first, "{down}{ctrl_r}{ctrl_u}billing\r", "Not renamed: that project is on the list, but")
    expect screen(first).contains("│ billing ")
    press(first, "{ctrl_u}CSV  export\r", "Renamed Export to CSV export.")
    press(first, "{up}{up}{ctrl_r}{ctrl_u}SEARCH\r", "Renamed Search to SEARCH.")
    press(first, "{down}{down}{down}{ctrl_r}queue", "Dark modequeue")
    press(first, plain_escape, "Ctrl-R rename")
    press(first, plain_escape, "q quit")

    expected: List<Text> = ["1 SEARCH", "2 Dark mode", "3 CSV export"]
    expect places(first) == expected and is_ranking_shown(screen(first))
    kill(first)
    expect saved_answers() == ["SEARCH > Billing", "Dark mode > CSV export", "SEARCH > Dark mode"]
    second = launch()
    expect places(second) == expected and quit(second) == 0

    // The old name is free again.
    press(launch("plans --add list.txt"), "", "Added 1 project, and skipped 3")
    expect saved_work().list.names.last() == "Export"
  })
}

test "a name is refused as set aside only if every other project that looks like it is"
    with scenarios {
  machine.run(() => {
    names: List<Text> = ["Search", "Search\u{200b}", "Export"]
    var work = Survey.new()
    for name in names { work.restore_project(name) }
    work.toggle_aside(0)
    write_file(answers_file, saved.encode(work))

    process = launch()
    press(process, "asearch\r", "Not added: that project is already on the list.")
    type_all(process, "{escape}l{down}{ctrl_r}{ctrl_u}")
    press(process, "search\r", "Not renamed: that project is on the list, but set aside.")
    type_all(process, "{escape}\r{escape}")
    press(process, "asearch\r", "Not added: that project is on the list, but set aside.")
    expect saved_work().list.names == names and saved_work().names_aside() == names[..2]
  })
}
