// What a terminal sends for each key, for the tests that type.
import extra/tui

pub const up = "\x1b[A"
pub const down = "\x1b[B"
pub const right = "\x1b[C"
pub const left = "\x1b[D"
pub const home = "\x1b[H"
pub const end = "\x1b[F"
pub const escape = "\x1b"
pub const page_up = "\x1b[5~"
pub const page_down = "\x1b[6~"
pub const tab = "\t"
pub const shift_tab = "\x1b[Z"
pub const ctrl_c = "\x03"
pub const ctrl_j = "\n"

pub const moving_keys = [up, down, left, right, page_up, page_down, home, end, tab, shift_tab]

pub fn pasted(text: Str) -> Text { "\x1b[200~{text}\x1b[201~" }

// What a terminal sends for one of the first eight `moving_keys`, with these keys held.
pub fn held(key: Str, mods: tui.Mods) -> Text {
  code = Int(mods) + 1
  if key.strip_suffix("~") is some(start) { "{start};{code}~" } else { "\x1b[1;{code}{key[2..]}" }
}

// The same for a key that's a character, on a terminal that tells Shift-Enter from Enter.
pub fn held_char(char: Char, mods: tui.Mods) -> Text { "\x1b[{Int(char)};{Int(mods) + 1}u" }
