// The simulated controller, which parses a job and says how that went.
must only panic explicitly

import ./counts { total }
import ./lexicon { Lexicon }
import ./memo { Parsed }
import ./parser { Stack }
import ./sections { Malformed }
import ./shortcut { Shortcut }
import ./tables { Tables }
import ./terminals { Builtin }
import ./tokeniser { Token, Tokeniser }
import ./trials
import ./wording { Lines, describe, one_of, title }

// `message` begins with the token's line and column.
pub data Rejection { message: Text }

// How much of a job has been parsed. That's `lines` whole lines, and `ahead` tokens after them.
pub data Progress {
  stack: Stack = Stack(),
  lines: Int = 0,
  ahead: Int = 0,
  tokens: Int = 0,
  reductions: Int = 0,
}

// Counts what the memo parsed of some lines. Returns false if it stopped before their end.
pub fn Progress.advance(edit self, parsed: Parsed, line_count: Int) -> Bool {
  @tokens = total(@tokens, parsed.tokens)
  @reductions = total(@reductions, parsed.reductions)
  if parsed.is_whole { @lines = total(@lines, line_count) } else { @ahead = parsed.tokens }
  parsed.is_whole
}

// Takes a job in pieces, as it's read. No token spans lines, so those are cut between lines.
//
// It parses by phrases where it can, and by tokens wherever that stops. So it's always the parser
// itself that rejects a job, or accepts it.
pub type Controller {
  is_traced: Bool,
  progress: Progress,
  by_phrases: Shortcut? = none,  // A short job never needs one.
}

pub fn Controller.new(is_traced: Bool, take progress: Progress = Progress {}) -> Controller {
  Controller { is_traced, progress }
}

// Only a huge line makes a piece this long. Its list of phrases could be far larger than it is.
const max_size_by_phrases = 1 << 20

// Parses some whole lines. If it's traced, it passes `add` a line for each step.
pub fn Controller.parse_lines<T: Tables, E>(
  edit self,
  tables: T,
  lexicon: Lexicon,
  lines: [u8],
  add: fn([u8]) fails E,
) fails E | Malformed | Rejection {
  claim never panics except [total]

  if shortcut.suits(lexicon) and lines.size <= max_size_by_phrases and @progress.ahead == 0 {
    if @by_phrases?.is_for(lexicon) != true { @by_phrases = Shortcut(lexicon, @is_traced) }
    edit by_phrases = @by_phrases else never
    by_phrases.split(lexicon, lines)
    parsed = if by_phrases.is_traced() {
      by_phrases.trace(tables, lexicon, lines, edit @progress.stack, add)
    } else {
      by_phrases.parse(tables, edit @progress.stack)
    }

    if @progress.advance(parsed, by_phrases.line_count) { return }
  }

  @parse_tokens(tables, lexicon, lines, is_last: false, add)
}

// Parses the rest of the job, and returns a summary if it's accepted.
pub fn Controller.finish<T: Tables, E>(
  edit self,
  tables: T,
  lexicon: Lexicon,
  rest: [u8],
  add: fn([u8]) fails E,
) -> Text fails E | Malformed | Rejection {
  claim never panics except [total]

  @parse_tokens(tables, lexicon, rest, is_last: true, add)
  tokens = @progress.tokens.with_noun("token", "tokens")
  "accepted, with {tokens} and {@progress.reductions.with_noun("reduction", "reductions")}"
}

// Parses a token at a time. Unless the text `is_last`, it has to be whole lines.
pub fn Controller.parse_tokens<T: Tables, E>(
  edit self,
  tables: T,
  lexicon: Lexicon,
  text: [u8],
  is_last: Bool,
  add: fn([u8]) fails E,
) fails E | Malformed | Rejection {
  edit progress = @progress
  is_traced = @is_traced
  var tokeniser = Tokeniser(lexicon, text), reductions = progress.reductions, trace = Lines {}
  loop {
    token = tokeniser.next()
    if token.terminal == Int(Builtin.end) and not is_last { break }
    if progress.ahead > 0 {
      progress.ahead -= 1
      continue
    }

    progress.stack.mark()
    fed = progress.stack.feed(tables, token.terminal, (rule, _) => {
      if is_traced {
        trace.reduce(rule)
        trace.flush_if_long(add)
      }
    }) catch e {
      trace.flush(add)
      fail e
    }

    reductions = total(reductions, fed.reductions)
    if fed.fate != :shifted {
      trace.flush(add)
      if fed.fate == :accepted { break }
      fail rejection(tables, lexicon, text, token, edit progress)
    }

    if is_traced {
      trace.shift(lexicon, token.terminal, text[token.start..token.end])
      trace.flush_if_long(add)
    }

    progress.tokens = total(progress.tokens, 1)
  }

  trace.flush(add)
  progress.reductions = reductions
  progress.lines = lines_after(progress.lines, text)
}

fn rejection<T: Tables>(
  tables: T,
  lexicon: Lexicon,
  text: [u8],
  token: Token,
  edit progress: Progress,
) -> Rejection {
  proved require token.start <= token.end <= text.size and token.terminal < lexicon.terminal_count()

  // The state in which the parser stopped can't tell what was expected, as the reductions that it
  // made on the bad token may have ruled some terminals out.
  progress.stack.undo()
  possible = trials.expected(tables, progress.stack.states, lexicon.terminal_count())
  var wanted = one_of(possible.map(terminal => title(lexicon, terminal)))
  if possible.is_empty() and lexicon.error_terminal() is some(error) {
    if progress.stack.feed(tables, error, (_, _) => {}).fate == :shifted { wanted = "nothing" }
    progress.stack.undo()
  }

  // The line and the column both count from 1. A column counts bytes.
  before = text[..token.start]
  line = total(lines_after(progress.lines, before), 1)
  column = before.size - (before.find_last('\n') else -1)
  found = describe(lexicon, token.terminal, text[token.start..token.end])
  Rejection { message: "{line}:{column}: found {found}, but expected {wanted}" }
}

fn lines_after(lines: Int, text: [u8]) -> Int { total(lines, text.count(byte => byte == '\n')) }
