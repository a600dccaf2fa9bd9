// The simulated controller, which parses a job and says how that went.
must only panic explicitly

import ./complaints { complaint_about }
import ./counts { total }
import ./lexicon { Lexicon }
import ./locator { Locator }
import ./parser { Fed, Stack }
import ./progress { Progress }
import ./recovery { Mistakes, Recovery }
import ./sections { Malformed }
import ./shortcut { Shortcut }
import ./tables { Tables }
import ./terminals { Builtin }
import ./tokeniser { Token }
import ./wording { Lines, flush_size }

// `message` begins with the token's line and column.
pub data Rejection { message: Text }

// Unless it `finds_all` of a job's mistakes, the controller fails with a Rejection at the first.
pub data Mode { is_traced: Bool = false, finds_all: Bool = false }

// Takes a job in pieces, as it's read. No token spans lines, so those are cut between lines.
//
// It parses by phrases where it can, and by tokens wherever that stops. So it's always the parser
// itself that rejects a job, or accepts it.
pub type Controller {
  mode: Mode,
  progress: Progress,
  recovery: Recovery = Recovery(),
  by_phrases: Shortcut? = none,  // A short job never needs one.
}

pub fn Controller.new(mode: Mode, take progress: Progress = Progress {}) -> Controller {
  Controller { mode, progress }
}

// Only a huge line makes a piece this long. Its list of phrases could be far larger than it is.
const max_size_by_phrases = 1 << 20

// Parses some whole lines. If it's traced, it passes `add` a line for each step. If it finds all
// mistakes, it passes `report` each one's message.
pub fn Controller.parse_lines<T: Tables, E>(
  edit self,
  tables: T,
  lexicon: Lexicon,
  lines: [u8],
  add: fn([u8]) fails E,
  report: fn(Str),
) fails E | Malformed | Rejection | Mistakes {
  claim never panics except [total]
  claim @recovery.mistakes >= old @recovery.mistakes

  is_in_step = @progress.ahead == 0 and not @recovery.is_skipping()
  if shortcut.suits(lexicon) and lines.size <= max_size_by_phrases and is_in_step {
    if @by_phrases?.is_for(lexicon) != true { @by_phrases = Shortcut(lexicon, @mode.is_traced) }
    edit by_phrases = @by_phrases else never
    by_phrases.split(lexicon, lines)
    parsed = if by_phrases.is_traced() {
      by_phrases.trace(tables, lexicon, lines, edit @progress.stack, add)
    } else {
      by_phrases.parse(tables, edit @progress.stack)
    }

    if @progress.advance(parsed, by_phrases.line_count) { return }
  }

  @parse_tokens(tables, lexicon, lines, is_last: false, add, report)
}

// Parses the rest of the job, and returns a summary if it's accepted.
pub fn Controller.finish<T: Tables, E>(
  edit self,
  tables: T,
  lexicon: Lexicon,
  rest: [u8],
  add: fn([u8]) fails E,
  report: fn(Str),
) -> Text fails E | Malformed | Rejection | Mistakes {
  claim never panics except [total]

  // Recovery never leads to a bad job being accepted.
  claim if old @recovery.mistakes > 0 { fails }
  claim if succeeds { @recovery.mistakes == 0 }

  @parse_tokens(tables, lexicon, rest, is_last: true, add, report)
  if @recovery.mistakes > 0 {
    fail Mistakes { count: @recovery.mistakes, has_given_up: false }
  }

  @progress.summary()
}

// Parses a token at a time. Unless the text `is_last`, it has to be whole lines.
pub fn Controller.parse_tokens<T: Tables, E>(
  edit self,
  tables: T,
  lexicon: Lexicon,
  text: [u8],
  is_last: Bool,
  add: fn([u8]) fails E,
  report: fn(Str),
) fails E | Malformed | Rejection | Mistakes {
  claim @recovery.mistakes >= old @recovery.mistakes

  var tokeniser = @progress.unparsed_tokens(lexicon, text)
  var locator = Locator(text, @progress.lines), trace = Lines {}
  {
    loop {
      invariant locator.text == text and locator.offset <= tokeniser.offset

      token = tokeniser.next()
      is_end = token.terminal == Int(Builtin.end)
      if is_end and not is_last { break }
      spelling = text[token.start..token.end]
      @parse_token(tables, lexicon, token, spelling, edit locator, edit trace, add, report)
      if is_end { break }
    }
  } catch e {
    trace.flush(add)
    fail e
  }

  trace.flush(add)
  locator.move_to(text.size)
  @progress.lines = locator.lines
}

// Shifts a token, accepts the job at it, or skips it. If it's a mistake, that's reported first.
inline fn Controller.parse_token<T: Tables, E>(
  edit self,
  tables: T,
  lexicon: Lexicon,
  token: Token,
  spelling: [u8],
  edit locator: Locator,
  edit trace: Lines,
  add: fn([u8]) fails E,
  report: fn(Str),
) fails E | Malformed | Rejection | Mistakes {
  proved require token.terminal < lexicon.terminal_count()
  proved require locator.offset <= token.start <= locator.text.size
  claim locator.text == old locator.text and locator.offset <= token.start

  // No token gets two messages, and each message is counted.
  claim complaint_about.calls.size <= 1
  claim if succeeds {
    @recovery.mistakes == old @recovery.mistakes + complaint_about.calls.size
  }

  claim if old @recovery.is_skipping() { complaint_about never called }

  terminal = token.terminal
  if not @recovery.is_skipping() {
    if @offer(tables, lexicon, terminal, spelling, edit trace, add) { return }
    trace.flush(add)
    complaint = complaint_about(tables, lexicon, terminal, spelling, @progress.stack.states)
    locator.move_to(token.start)
    message = "{locator.place()}: {complaint}"
    if not @mode.finds_all { fail Rejection { message } }
    report(message)
    @recover(tables, lexicon, edit trace, add)
  }

  @resume_or_skip(tables, lexicon, terminal, spelling, edit trace, add)
}

fn Controller.recover<T: Tables, E>(
  edit self,
  tables: T,
  lexicon: Lexicon,
  edit trace: Lines,
  add: fn([u8]) fails E,
) fails E | Malformed | Mistakes {
  is_traced = @mode.is_traced
  @recovery.begin(tables, lexicon, edit @progress.stack, step => {
    if not is_traced { return }
    match step {
      :pop(count) => trace.pop(count)
      :reduce(rule) => trace.reduce(rule)
      :shift_error => trace.shift_error()
    }

    trace.flush_if_long(add)
  })
}

fn Controller.resume_or_skip<T: Tables, E>(
  edit self,
  tables: T,
  lexicon: Lexicon,
  terminal: u32,
  spelling: [u8],
  edit trace: Lines,
  add: fn([u8]) fails E,
) fails E | Malformed | Mistakes {
  proved require terminal < lexicon.terminal_count()

  if @recovery.awaits(terminal) and @offer(tables, lexicon, terminal, spelling, edit trace, add) {
    @recovery.stop_skipping()
  } else if terminal == Int(Builtin.end) {
    fail @recovery.given_up()
  } else if @mode.is_traced {
    trace.skip(lexicon, terminal, spelling)
    trace.flush_if_long(add)
  }
}

// Gives the parser a token. If that can't come next, it returns false and leaves the stack alone.
inline fn Controller.offer<T: Tables, E>(
  edit self,
  tables: T,
  lexicon: Lexicon,
  terminal: u32,
  spelling: [u8],
  edit trace: Lines,
  add: fn([u8]) fails E,
) -> Bool fails E | Malformed {
  proved require terminal < lexicon.terminal_count()
  claim if succeeds and not result { @progress.stack.states == old @progress.stack.states }

  edit stack = @progress.stack
  stack.mark()
  fed = if not @mode.is_traced {
    stack.feed(tables, terminal, _ => {})
  } else if @mode.finds_all {
    feed_and_trace_if_taken(tables, edit stack, terminal, edit trace, add)
  } else {
    feed_and_trace(tables, edit stack, terminal, edit trace, add)
  }

  if fed.fate == :rejected {
    stack.undo()
    return false
  }

  @progress.reductions = total(@progress.reductions, fed.reductions)
  if fed.fate == :shifted {
    @progress.tokens = total(@progress.tokens, 1)
    if @mode.is_traced {
      trace.shift(lexicon, terminal, spelling)
      trace.flush_if_long(add)
    }
  }

  true
}

inline fn feed_and_trace<T: Tables, E>(
  tables: T,
  edit stack: Stack,
  terminal: u32,
  edit trace: Lines,
  add: fn([u8]) fails E,
) -> Fed fails E | Malformed {
  stack.feed(tables, terminal, rule => {
    trace.reduce(rule)
    trace.flush_if_long(add)
  })
}

const max_held_size = 4 * flush_size

// Holds the reductions back until they're known to count. If there are too many to hold, they're
// made again, from the stack's mark.
inline fn feed_and_trace_if_taken<T: Tables, E>(
  tables: T,
  edit stack: Stack,
  terminal: u32,
  edit trace: Lines,
  add: fn([u8]) fails E,
) -> Fed fails E | Malformed {
  size_before = trace.bytes.size
  fed = stack.feed(tables, terminal, rule => {
    if trace.bytes.size < max_held_size { trace.reduce(rule) }
  }) catch Malformed {} {
    trace.bytes.truncate(size_before)
    fail Malformed {}
  }

  if fed.fate != :rejected and trace.bytes.size < max_held_size { return fed }
  trace.bytes.truncate(size_before)
  if fed.fate == :rejected { return fed }
  stack.undo()
  feed_and_trace(tables, edit stack, terminal, edit trace, add)
}
