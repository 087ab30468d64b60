// What a terminal sends for each key, and for some common runs of keys.

// Esc as kitty's protocol sends it, so that another key can follow at once.
pub const escape = "\x1b[27u"

// Esc as other terminals send it. Without a pause, it makes the next key count as Alt.
pub const plain_escape = "\x1b"

pub const ctrl_c = "\x03"
pub const ctrl_r = "\x12"
pub const ctrl_u = "\x15"
pub const ctrl_z = "\x1a"
pub const up = "\x1b[A"
pub const down = "\x1b[B"
pub const right = "\x1b[C"
pub const left = "\x1b[D"
pub const page_up = "\x1b[5~"
pub const page_down = "\x1b[6~"

// A paste arrives as plain keys unless the terminal marks it.
pub fn marked_paste(text: Str) -> Text { "\x1b[200~{text}\x1b[201~" }

pub const add_three = "aSearch\rBilling\rExport\r{escape}"

// Sets the first project that the search finds aside, or brings it back.
pub fn toggle(search: Str) -> Text { "l{search}\r{escape}" }

pub type Ascii = u8 where it < 128

// Anything that can be typed or pasted without leaving a dialog.
pub type Typing = key(Ascii) | enter | sequence(u8) | text(Text) | marked_paste(Text)

// Esc and Ctrl-C are the two ways out of a dialog.
fn without_exits(keys: Str) -> Text { keys.replace(plain_escape, "").replace(ctrl_c, "") }

pub fn Typing.keys(self) -> Text {
  sequences = [up, down, left, right, page_up, page_down, "\x1b[3~", "\x1b[Z", "\x1b\r", "\x1b\x7f"]
  match self {
    :key(byte) => without_exits("{Char(byte)}")
    :enter => "\r"
    :sequence(choice) => sequences[choice % sequences.size]
    :text(text) => without_exits(text)
    :marked_paste(text) => marked_paste(text.replace("\x1b[201~", ""))
  }
}
