// Reversing an answer, as the screen, the files and the next run show it.
import server/scenarios { read_file }
import /src/keyboard { ctrl_r, down, escape, toggle }
import ./machine {
  answers_file, is_asking, is_ranking_shown, kill, launch, launch_with_four, places, press,
  ranking_file, saved_answers, saved_work, screen, type_all,
}

const ranking_after_reversal = """
  4 projects, 3 answers, 1 of the top 4 settled

  1     Dark mode
  2-3?  Search
  2-4?  Export
  3-4?  Billing

  ? marks an unsettled place, which could be anywhere in the range shown.

  """

test "the places, the question and ranking.txt follow a reversal at once" with scenarios {
  machine.run(() => {
    process = launch_with_four()
    press(process, "121w{ctrl_r}", "Reversed. Now Dark mode > Search.")
    expect not screen(process).contains("Withdraw an answer")
    expect is_asking(process, "Search", "Export")
    expect read_file(ranking_file) == ranking_after_reversal and is_ranking_shown(screen(process))
  })
}

test "a reversed answer is the newest in the next run too, and u doesn't bring the old one back"
    with scenarios {
  machine.run(() => {
    first = launch_with_four()
    press(first, "121wbilling{ctrl_r}", "Reversed. Now Billing > Search.")
    expected: List<Text> = ["1 Billing", "2 Search", "3 Dark mode", "4 Export"]
    expect places(first) == expected and not screen(first).contains("Which matters more?")
    kill(first)

    second = launch()
    expect places(second) == expected
    press(second, "w", "Withdraw an answer")
    rows = screen(second).lines().filter(line => line.contains(" > "))
    expect rows.map(row => Text(row.replace("│", "").trim()))
      == ["3  Billing > Search", "2  Search > Dark mode", "1  Dark mode > Export"]

    press(second, "{escape}u", "Withdrew Billing > Search. 3 pairs are open again.")
    expect saved_answers() == ["Dark mode > Export", "Search > Dark mode"]
    expect places(second) == ["1-2? Search", "1-4? Billing", "2-3? Dark mode", "3-4? Export"]
  })
}

test "a reversal resumes the questions if it unsettles the top, and stops them if it settles it"
    with scenarios {
  machine.run(() => {
    process = launch_with_four("plans --top 1")
    press(process, "121", "The top 1 is settled.")
    press(process, "w{down}{ctrl_r}", "Reversed. Now Export > Dark mode.")
    expect is_asking(process, "Search", "Export")
    expect read_file(ranking_file)?.lines().first()
      == "4 projects, 3 answers, 0 of the top 1 settled"

    press(process, "w{ctrl_r}", "Reversed. Now Dark mode > Export.")
    expect screen(process).contains("The top 1 is settled.") and places(process)[0] == "1 Search"
  })
}

test "an answer about a project that's set aside is reversed, and the project stays aside"
    with scenarios {
  machine.run(() => {
    process = launch_with_four()
    press(process, "121p", "Postponed: Billing or Dark mode")
    press(process, "{toggle("dark")}w{ctrl_r}", "Reversed. Now Dark mode > Search.")
    expect saved_work().names_aside() == ["Dark mode"] and saved_work().postponed.is_empty()
    expect places(process) == ["1-2? Search", "1-3? Export", "2-3? Billing"]

    type_all(process, toggle("dark"))
    expect read_file(ranking_file) == ranking_after_reversal
  })
}

test "a Ctrl-R that reverses nothing changes no file" with scenarios {
  machine.run(() => {
    process = launch_with_four()
    type_all(process, "=21")
    expect places(process)[..2] == ["1= Search", "1= Billing"]
    before = (read_file(answers_file), read_file(ranking_file))

    press(process, "w={ctrl_r}", `An answer of "equal" can't be reversed`)
    expect screen(process).contains("Withdraw an answer")
    type_all(process, "zzz{ctrl_r}")
    expect screen(process).contains("No answers found.")
    type_all(process, "{escape}{ctrl_r}")
    expect not screen(process).contains("Withdraw an answer")
    expect (read_file(answers_file), read_file(ranking_file)) == before
  })
}
