// The command line, and whether a run may start. The other tests of whole runs are in runs/.
import server/scenarios { read_file, run_command, start_command, write_file }
import ./keyboard { add_three }
import ./runs/machine {
  Stop, all_files, answers_file, is_ranking_shown, launch, launch_with_four, press, quit,
  ranking_file, saved_answers, saved_work, screen, type_all, write_list_of_four,
}
import ./runs/mishaps { make_link, put_folder_at, rename_file }

test "a run makes its folder, has nothing to ask about one project, and says where the ranking is"
    with scenarios {
  machine.run(() => {
    write_file("list.txt", "Search\n")
    first = launch("a/b/p --add list.txt")
    expect screen(first).contains("It takes two projects to choose between.")
    expect read_file("a/b/p/ranking.txt")
      == "1 project, 0 answers, 1 of the top 1 settled\n\n1  Search\n"
    expect saved.decode(read_file("a/b/p/answers.json") else panic("nothing was saved")).top == 10

    before = all_files()
    for key in ["1", "2", "=", "p", "+", "-"] {
      type_all(first, key)
      expect all_files() == before
    }

    farewell = "The ranking is in a/b/p/ranking.txt"
    expect quit(first) == 0 and first.terminal_output().contains(farewell)
    second = launch("a/b/p")
    expect Stop.ctrl_c.end(second) == 130 and not second.terminal_output().contains(farewell)
  })
}

test "--help says that --add can be repeated" with scenarios {
  machine.run(() => {
    help = run_command("--help").stdout
    expect help.lines().any(line => line.contains("--add") and line.contains("can be repeated"))
  })
}

test "--top can ask for more places than were remembered" with scenarios {
  machine.run(() => {
    expect quit(launch()) == 0 and saved_work().top == 10
    expect quit(launch("plans --top 25")) == 0 and saved_work().top == 25
  })
}

test "a bad list or option is reported, and nothing is saved" with scenarios {
  machine.run(() => {
    write_file("escape.txt", "Search{each("\n", "\r\n", "\r")}\x1b[2J\n")
    write_file("binary.txt", [0xff, 0xfe])
    write_file(ranking_file, "Search\n")
    (arguments, exit_code, message) = each(
      ("--add escape.txt", 1, "line 2 of escape.txt: a name can't have control characters"),
      ("--add binary.txt", 1, "UTF-8"),
      ("--add missing.txt", 1, "no such file"),
      ("--add plans/ranking.txt", 1, "would be overwritten"),
      ("--top 0", 2, "--top"),
    )
    result = run_command("plans {arguments}")
    expect result.exit_code == exit_code and result.stderr.contains(message)
    expect read_file(answers_file) is none and read_file(ranking_file) == "Search\n"
  })
}

test "it says so if there's no terminal" with scenarios {
  machine.run(() => {
    result = run_command("plans")
    expect result.exit_code == 1 and result.stderr.contains("can't use the terminal")
  })
}

test "a damaged file is left alone" with scenarios {
  machine.run(() => {
    write_file(answers_file, "shopping list")
    result = run_command("plans")
    expect result.exit_code == 1 and result.stderr.contains("plans/answers.json")
    expect read_file(answers_file) == "shopping list"
  })
}

test "of two runs that start on one folder at once, one is turned away" with scenarios {
  machine.run(() => {
    runs = [0, 1].map(_ => start_command("plans", has_terminal: true))
    scenarios.wait(1s)
    refused = runs.find_where(process => process.exit_code() == 1) else panic("both are running")
    expect runs[refused].terminal_output().contains("another run is using")
    press(runs[1 - refused], "{add_three}2", "Billing > Search")
    expect quit(runs[1 - refused]) == 0 and saved_answers() == ["Billing > Search"]
  })
}

test "a first run doesn't replace a ranking.txt of mine, but a later one does" with scenarios {
  machine.run(() => {
    write_file(ranking_file, "My notes\n")
    write_list_of_four()
    refused = start_command("plans --add list.txt", has_terminal: true)
    exit_code = refused.wait_for_exit(1s)
    expect read_file(ranking_file) == "My notes\n" and read_file(answers_file) is none
    expect exit_code == 1 and refused.terminal_output().contains(ranking_file)
    expect refused.terminal_output().contains("move it away or choose another folder")

    rename_file(ranking_file, "notes.txt")
    expect quit(launch_with_four()) == 0
    write_file(ranking_file, "My notes\n")
    expect is_ranking_shown(screen(launch_with_four()))
  })
}

// What a run may find under the name ranking.txt.
type Found = nothing | empty | notes | link_to_notes | broken_link | link_out | link_loop | folder

fn Found.put(self) {
  match self {
    :nothing => {}
    :empty => write_file(ranking_file, "")
    :notes => write_file(ranking_file, each("\n", "My notes\n"))
    :link_to_notes => make_link("notes.txt", "plans/ranking.txt")
    :broken_link => make_link("missing.txt", "plans/ranking.txt")
    :link_out => make_link("../notes.txt", "plans/ranking.txt")
    :link_loop => make_link("ranking.txt", "plans/ranking.txt")
    :folder => put_folder_at(ranking_file)
  }
}

test "in a folder with no work, a run is refused exactly when it would destroy something"
    with scenarios {
  machine.run(() => {
    for path in ["notes.txt", "plans/notes.txt"] { write_file(path, "My notes\n") }
    found = each(Found.all)
    found.put()
    (beside, is_work) = each(
      ("answers.json", true),
      ("answers-unsaved-7.json", true),
      ("answers-unsaved-old.json", false),
    )
    write_file("plans/{beside}", saved.encode(Survey.new()))
    before = all_files()

    exit_code = start_command("plans", has_terminal: true).wait_for_exit(2s)
    after = all_files()
    if not is_work {
      for path, contents in before { expect contents.is_empty() or after.get(path) == contents }
    }

    if not is_work and found is :notes | :link_to_notes {
      expect exit_code == 1 and after == before
    } else {
      expect exit_code is none and read_file(answers_file) is not none
    }
  })
}
