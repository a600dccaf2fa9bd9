// The simulated controller, which parses a job and says how that went.
must only panic explicitly

import codec
import printf
import ./lexicon { Lexicon }
import ./parser { Outcome, Step }
import ./sections { Malformed }
import ./tables { Tables }
import ./terminals { Builtin }
import ./tokeniser { Token }

// `message` begins with the token's line and column.
pub data Rejection { message: Text }

// Returns a summary of an accepted job. With `is_traced`, it passes `add` a line for each step.
pub fn run<T: Tables, E>(
  tables: T,
  lexicon: Lexicon,
  job: [u8],
  is_traced: Bool,
  add: fn([u8]) fails E,
) -> Text fails E | Malformed | Rejection {
  outcome = parser.parse(tables, lexicon, job, step => {
    if is_traced { add(trace_line(lexicon, job, step)) }
  })

  if outcome.stop is some(token) {
    possible = parser.expected(tables, lexicon, job, outcome.tokens)
    wanted = one_of(possible.map(terminal => title(lexicon, terminal)))
    (line, column) = position(job, token)
    message = "{line}:{column}: found {describe(lexicon, job, token)}, but expected {wanted}"
    fail Rejection { message }
  }

  tokens = outcome.tokens.with_noun("token", "tokens")
  "accepted, with {tokens} and {outcome.reductions.with_noun("reduction", "reductions")}"
}

fn trace_line(lexicon: Lexicon, job: [u8], step: Step) -> Text {
  match step {
    :shift(token) => "shift {describe(lexicon, job, token)}\n"
    :reduce(rule) => "reduce {rule}\n"
  }
}

fn describe(lexicon: Lexicon, job: [u8], token: Token) -> Text {
  bytes = job.slice(token.start, token.end) else panic("a token is inside its job")
  match Builtin.all.get(token.terminal) {
    some(:name | :number | :string) => {
      "{title(lexicon, token.terminal)} {printf.replace_control_chars(bytes.utf8_lossy())}"
    }
    some(:invalid) => match bytes {
      ['"'] => "a string with no closing quote"
      ['!'..='~'] => "the stray character {bytes.utf8_lossy()}"
      else => "the stray byte 0x{codec.hex(bytes)}"
    }
    some(:end | :newline) | none => title(lexicon, token.terminal)
  }
}

// Returns a terminal as a grammar writes it.
fn title(lexicon: Lexicon, terminal: u32) -> Text {
  if Builtin.all.get(terminal) is some(builtin) { return builtin.title }
  spelling = lexicon.spelling(terminal) else panic("every terminal comes from the lexicon")
  "\"{spelling.utf8_lossy()}\""
}

fn one_of(choices: [Text]) -> Text {
  match choices {
    [] => "nothing that the grammar's precedences allow"
    [only] => only
    [.., last] => "{choices[..choices.size - 1].join(", ")} or {last}"
  }
}

// Returns the line and the column, which both count from 1. A column counts bytes.
fn position(job: [u8], token: Token) -> (Int, Int) {
  before = job.slice(0, token.start) else panic("a token is inside its job")
  (before.count(byte => byte == '\n') + 1, before.size - (before.find_last('\n') else -1))
}
