// Parses a job a token at a time. Whatever is done for speed, it's always this that reports a
// mistake, recovers from it, or accepts the job.
must only panic explicitly

import ./complaints { complaint_about }
import ./counts { total }
import ./lexicon { Lexicon }
import ./locator { Locator }
import ./progress { Progress }
import ./recovery { Mistakes, Recovery }
import ./sections { Malformed }
import ./tables { Tables }
import ./terminals { Builtin }
import ./tokeniser { Token }
import ./traced_feed { feed_and_trace, feed_and_trace_if_taken }
import ./wording { Lines }

// `message` begins with the token's line and column.
pub data Rejection { message: Text }

// Unless it `finds_all` of a job's mistakes, the parser fails with a Rejection at the first.
pub data Mode { is_traced: Bool = false, finds_all: Bool = false }

pub type TokenParser {
  pub readonly mode: Mode,
  pub progress: Progress,
  pub readonly recovery: Recovery = Recovery(),
}

pub fn TokenParser.new(mode: Mode, take progress: Progress) -> TokenParser {
  TokenParser { mode, progress }
}

// Whether the job's next token is the first of a line, and is to be parsed in the usual way.
pub fn TokenParser.is_in_step(self) -> Bool { @progress.ahead == 0 and not @recovery.is_skipping() }

// Parses a piece of the job. Unless the text `is_last`, it has to be whole lines.
pub fn TokenParser.parse<T: Tables, E>(
  edit self,
  tables: T,
  lexicon: Lexicon,
  text: [u8],
  is_last: Bool,
  add: fn([u8]) fails E,
  report: fn(Str),
) fails E | Malformed | Rejection | Mistakes {
  claim @recovery.mistakes >= old @recovery.mistakes

  var tokeniser = @progress.unparsed_tokens(lexicon, text)
  var locator = Locator(text, @progress.lines), trace = Lines {}
  {
    loop {
      invariant locator.text == text and locator.offset <= tokeniser.offset

      token = tokeniser.next()
      is_end = token.terminal == Int(Builtin.end)
      if is_end and not is_last { break }
      spelling = text[token.start..token.end]
      @parse_token(tables, lexicon, token, spelling, edit locator, edit trace, add, report)
      if is_end { break }
    }
  } catch e {
    trace.flush(add)
    fail e
  }

  trace.flush(add)
  locator.move_to(text.size)
  @progress.lines = locator.lines
}

// Shifts a token, accepts the job at it, or skips it. If it's a mistake, that's reported first.
inline fn TokenParser.parse_token<T: Tables, E>(
  edit self,
  tables: T,
  lexicon: Lexicon,
  token: Token,
  spelling: [u8],
  edit locator: Locator,
  edit trace: Lines,
  add: fn([u8]) fails E,
  report: fn(Str),
) fails E | Malformed | Rejection | Mistakes {
  proved require token.terminal < lexicon.job_terminal_count()
  proved require locator.offset <= token.start <= locator.text.size
  claim locator.text == old locator.text and locator.offset <= token.start

  // No token gets two messages, and each message is counted.
  claim complaint_about.calls.size <= 1
  claim if succeeds {
    @recovery.mistakes == old @recovery.mistakes + complaint_about.calls.size
  }

  claim if old @recovery.is_skipping() { complaint_about never called }

  terminal = token.terminal
  if not @recovery.is_skipping() {
    if @offer(tables, lexicon, terminal, spelling, edit trace, add) { return }
    trace.flush(add)
    complaint = complaint_about(tables, lexicon, terminal, spelling, @progress.stack.states)
    locator.move_to(token.start)
    message = "{locator.place()}: {complaint}"
    if not @mode.finds_all { fail Rejection { message } }
    report(message)
    @recover(tables, lexicon, edit trace, add)
  }

  @resume_or_skip(tables, lexicon, terminal, spelling, edit trace, add)
}

fn TokenParser.recover<T: Tables, E>(
  edit self,
  tables: T,
  lexicon: Lexicon,
  edit trace: Lines,
  add: fn([u8]) fails E,
) fails E | Malformed | Mistakes {
  is_traced = @mode.is_traced
  @recovery.begin(tables, lexicon, edit @progress.stack, step => {
    if not is_traced { return }
    match step {
      :pop(count) => trace.pop(count)
      :reduce(rule) => trace.reduce(rule)
      :shift_error => trace.shift_error()
    }

    trace.flush_if_long(add)
  })
}

fn TokenParser.resume_or_skip<T: Tables, E>(
  edit self,
  tables: T,
  lexicon: Lexicon,
  terminal: u32,
  spelling: [u8],
  edit trace: Lines,
  add: fn([u8]) fails E,
) fails E | Malformed | Mistakes {
  proved require terminal < lexicon.job_terminal_count()

  if @recovery.awaits(terminal) and @offer(tables, lexicon, terminal, spelling, edit trace, add) {
    @recovery.stop_skipping()
  } else if terminal == Int(Builtin.end) {
    fail @recovery.given_up()
  } else if @mode.is_traced {
    trace.skip(lexicon, terminal, spelling)
    trace.flush_if_long(add)
  }
}

// Gives the parser a token. If that can't come next, it returns false and leaves the stack alone.
inline fn TokenParser.offer<T: Tables, E>(
  edit self,
  tables: T,
  lexicon: Lexicon,
  terminal: u32,
  spelling: [u8],
  edit trace: Lines,
  add: fn([u8]) fails E,
) -> Bool fails E | Malformed {
  proved require terminal < lexicon.job_terminal_count()
  claim if succeeds and not result { @progress.stack.states == old @progress.stack.states }

  edit stack = @progress.stack
  stack.mark()
  fed = if not @mode.is_traced {
    stack.feed(tables, terminal, _ => {})
  } else if @mode.finds_all {
    feed_and_trace_if_taken(tables, edit stack, terminal, edit trace, add)
  } else {
    feed_and_trace(tables, edit stack, terminal, edit trace, add)
  }

  if fed.fate == :rejected {
    stack.undo()
    return false
  }

  @progress.reductions = total(@progress.reductions, fed.reductions)
  if fed.fate == :shifted {
    @progress.tokens = total(@progress.tokens, 1)
    if @mode.is_traced {
      trace.shift(lexicon, terminal, spelling)
      trace.flush_if_long(add)
    }
  }

  true
}
