// How traces and messages show tokens.
must only panic explicitly

import codec
import printf
import ./lexicon { Lexicon }
import ./terminals { Builtin }

pub fn reduction_line(rule: u32) -> Text { "reduce {rule}\n" }

pub fn shift_line(lexicon: Lexicon, terminal: u32, spelling: [u8]) -> Text {
  "shift {describe(lexicon, terminal, spelling)}\n"
}

pub fn describe(lexicon: Lexicon, terminal: u32, bytes: [u8]) -> Text {
  match Builtin.all.get(terminal) {
    some(:name | :number | :string) => { "{title(lexicon, terminal)} {safe_to_show(bytes)}" }
    some(:invalid) => match bytes {
      ['"'] => "a string with no closing quote"
      ['!'..='~'] => "the stray character {bytes.utf8_lossy()}"
      else => "the stray byte 0x{codec.hex(bytes)}"
    }
    some(:end | :newline) | none => title(lexicon, terminal)
  }
}

pub fn safe_to_show(spelling: [u8]) -> Text { printf.replace_control_chars(spelling.utf8_lossy()) }

// Returns a terminal as a grammar writes it.
pub fn title(lexicon: Lexicon, terminal: u32) -> Text {
  if Builtin.all.get(terminal) is some(builtin) { return builtin.title }
  spelling = lexicon.spelling(terminal) else panic("every terminal comes from the lexicon")
  "\"{spelling.utf8_lossy()}\""
}

pub fn one_of(choices: [Text]) -> Text {
  match choices {
    [] => "nothing that the grammar's precedences allow"
    [only] => only
    [.., last] => "{choices[..choices.size - 1].join(", ")} or {last}"
  }
}
