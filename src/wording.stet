// How traces and messages show tokens.
must not panic

import codec
import printf
import ./lexicon { Lexicon }
import ./terminals { Builtin, error_title, first_literal, is_spelled_out }

// A trace is passed on once there's this much of it, while it's still in the nearest cache.
pub const flush_size = 16 << 10

// Lines of a trace that haven't been passed on yet.
pub data Lines { bytes: List<u8> = [] }

pub fn Lines.reduce(edit self, rule: u32) {
  @bytes.extend("reduce ")
  @bytes.extend_number(rule, 10)
  @bytes.push('\n')
}

// Shows the token as `describe` does. That makes a new Text, which is too slow for every line of a
// trace, so the tokens that are always safe to show are written here directly. The plain parser
// uses `describe` for all of them, so the tests compare the two.
pub fn Lines.shift(edit self, lexicon: Lexicon, terminal: u32, spelling: [u8]) {
  proved require terminal < lexicon.job_terminal_count()
  claim @bytes.size > 0

  @bytes.extend("shift ")
  match Builtin.all.get(terminal) {
    none => {
      @bytes.push('"')
      @bytes.extend(literal(lexicon, terminal))
      @bytes.push('"')
    }
    some(:string | :invalid) => @bytes.extend(describe(lexicon, terminal, spelling))
    some(builtin) => {
      @bytes.extend(builtin.title)
      if is_spelled_out(terminal) {
        @bytes.push(' ')
        @bytes.extend(spelling)
      }
    }
  }

  @bytes.push('\n')
}

pub fn Lines.pop(edit self, count: Size) { @bytes.extend("pop {count}\n") }

pub fn Lines.shift_error(edit self) { @bytes.extend("shift {error_title}\n") }

pub fn Lines.skip(edit self, lexicon: Lexicon, terminal: u32, spelling: [u8]) {
  proved require terminal < lexicon.job_terminal_count()

  @bytes.extend("skip {describe(lexicon, terminal, spelling)}\n")
}

pub inline fn Lines.flush_if_long<E>(edit self, add: fn([u8]) fails E) fails E {
  if @bytes.size >= flush_size { @flush(add) }
}

pub fn Lines.flush<E>(edit self, add: fn([u8]) fails E) fails E {
  if not @bytes.is_empty() { add(@bytes) }
  @bytes.clear()
}

pub fn describe(lexicon: Lexicon, terminal: u32, bytes: [u8]) -> Text {
  proved require terminal < lexicon.job_terminal_count()

  if is_spelled_out(terminal) { return "{title(lexicon, terminal)} {safe_to_show(bytes)}" }
  if terminal != Int(Builtin.invalid) { return title(lexicon, terminal) }
  match bytes {
    ['"'] => "a string with no closing quote"
    ['!'..='~'] => "the stray character {bytes.utf8_lossy()}"
    else => "the stray byte 0x{codec.hex(bytes)}"
  }
}

pub fn safe_to_show(spelling: [u8]) -> Text { printf.replace_control_chars(spelling.utf8_lossy()) }

// Returns a terminal as a grammar writes it.
pub fn title(lexicon: Lexicon, terminal: u32) -> Text {
  proved require terminal < lexicon.job_terminal_count()

  if Builtin.all.get(terminal) is some(builtin) { return builtin.title }
  "\"{literal(lexicon, terminal).utf8_lossy()}\""
}

fn literal(lexicon: Lexicon, terminal: u32) -> [u8] {
  proved require first_literal <= terminal < lexicon.job_terminal_count()

  lexicon.spelling(terminal) else never
}

// Joins them as in "a, b or c".
pub fn one_of(choices: [Text]) -> Text {
  require choices.size >= 1

  last = choices.size - 1
  if last == 0 { choices[last] } else { "{choices[..last].join(", ")} or {choices[last]}" }
}
