// What holds for every dialog.
import server/scenarios
import /src/keyboard { add_three, ctrl_r }
import ./machine { launch, press, saved_work, screen }

// What a terminal sends for Alt and each ASCII key, and what some send for Alt and an arrow. After
// Esc, the bytes [ and O begin other keys, and a second Esc is just Esc pressed twice.
fn alt_keys() -> List<Text> {
  var keys: List<Text> = ["\x1b\x1b[C", "\x1b\x1b[D"]
  for byte in 0..128 {
    if byte is not '[' | 'O' | 0x1b { keys.push("\x1b{Char(u8(byte))}") }
  }

  keys
}

test "no key with Alt closes a dialog or changes the work" with scenarios {
  machine.run(() => {
    process = launch()
    press(process, "{add_three}2", "Billing > Search")
    before = saved_work()
    (opening, title) = each(
      ("", "Ranking"),
      ("aa", "Add projects"),
      ("wa", "Withdraw an answer"),
      ("la", "Projects"),
      ("l{ctrl_r}", "Rename a project"),
    )
    press(process, opening, title)
    for key in alt_keys() {
      process.type_text(key)
      scenarios.wait(200ms)
      expect screen(process).contains(title) and saved_work() == before
    }
  })
}
