// What holds for every dialog.
import server/scenarios
import /src/keyboard { add_three, ctrl_r, escape }
import /src/samples
import ./machine { launch, launch_with_four, press, saved_work, screen }

test "nothing that's typed in one dialog is left for the next" with scenarios {
  machine.run(() => {
    process = launch_with_four()
    press(process, "1aAlerts", "│ Alerts")
    press(process, "{escape}w", "Withdraw an answer")
    expect screen(process).contains("Type to search")
    expect screen(process).contains("1  Search > Billing")

    press(process, "zzz", "No answers found.")
    press(process, "{escape}l", "Ctrl-R rename")
    expect screen(process).contains("Type to search")

    press(process, "exp", "│ exp")
    press(process, "{escape}a", "Type a name, or paste a list")
    press(process, "\r{escape}", "q quit")
    expect saved_work().list.names == samples.four_projects
  })
}

// What a terminal sends for Alt and each ASCII key, and what some send for Alt and an arrow. After
// Esc, the bytes [ and O begin other keys, and a second Esc is just Esc pressed twice.
fn alt_keys() -> List<Text> {
  var keys: List<Text> = ["\x1b\x1b[C", "\x1b\x1b[D"]
  for byte in 0..128 {
    if byte is not '[' | 'O' | 0x1b { keys.push("\x1b{Char(u8(byte))}") }
  }

  keys
}

test "no key with Alt closes a dialog or changes the work" with scenarios {
  machine.run(() => {
    process = launch()
    press(process, "{add_three}2", "Billing > Search")
    before = saved_work()
    (opening, title) = each(
      ("", "Ranking"),
      ("aa", "Add projects"),
      ("wa", "Withdraw an answer"),
      ("la", "Projects"),
      ("l{ctrl_r}", "Rename a project"),
    )
    press(process, opening, title)
    for key in alt_keys() {
      process.type_text(key)
      scenarios.wait(200ms)
      expect screen(process).contains(title) and saved_work() == before
    }
  })
}
