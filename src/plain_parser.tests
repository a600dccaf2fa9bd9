// Parses a whole job a token at a time, and parses it again to explain a mistake. It's what
// controller.stet has to agree with.
import ./lexicon { Lexicon }
import ./parser { Fate, LoopWatch }
import ./recovery { Mistakes }
import ./sections { Malformed }
import ./tables { Tables }
import ./terminals { Builtin }
import ./token_parser { Rejection }
import ./tokeniser { Token, Tokeniser }
import ./wording { one_of, title }

// Returns a summary of an accepted job. With `is_traced`, it passes `add` a line for each step.
pub fn run<T: Tables, E>(
  tables: T,
  lexicon: Lexicon,
  job: [u8],
  is_traced: Bool,
  add: fn([u8]) fails E,
) -> Text fails E | Malformed | Rejection {
  outcome = parse(tables, lexicon, job, step => {
    if is_traced { add(trace_line(lexicon, job, step)) }
  })

  if outcome.stop is some(token) {
    possible = expected(tables, lexicon, job, outcome.tokens)
    fail Rejection { message: message(lexicon, job, token, possible) }
  }

  summary(outcome.tokens, outcome.reductions)
}

// Like `run`, but with `--all`. It passes `add` the messages too. Everything is tried on a copy of
// the stack first.
pub fn run_all<T: Tables>(
  tables: T,
  lexicon: Lexicon,
  job: [u8],
  is_traced: Bool,
  add: fn([u8]),
) -> Text fails Malformed | Mistakes {
  var tokeniser = Tokeniser(lexicon, job), stack = Stack {}
  var tokens = 0, reductions = 0, count = 0
  loop {
    var token = tokeniser.next()
    if not stack.takes(tables, token.terminal) {
      add("{message(lexicon, job, token, stack.possible(tables, lexicon))}\n")
      count += 1
      given_up = Mistakes { count, has_given_up: true }
      if count == 100 { fail given_up }

      error = lexicon.error_terminal() else fail given_up
      var pops = 0
      while not stack.takes(tables, error) {
        stack.top = stack.below.pop() else fail given_up
        pops += 1
      }

      if is_traced { add("pop {pops}\n") }
      _ = stack.feed(tables, error, rule => if is_traced { add("reduce {rule}\n") })
      if is_traced { add("shift %error\n") }

      possible = stack.possible_in_job(tables, lexicon)
      while not possible.has(token.terminal) {
        if token.terminal == Int(Builtin.end) { fail given_up }
        if is_traced { add("skip {describe(lexicon, job, token)}\n") }
        token = tokeniser.next()
      }
    }

    fate = stack.feed(tables, token.terminal, rule => {
      reductions += 1
      if is_traced { add("reduce {rule}\n") }
    })

    if fate == :accepted { break }
    if is_traced { add(trace_line(lexicon, job, :shift(token))) }
    tokens += 1
  }

  if count > 0 { fail Mistakes { count, has_given_up: false } }
  summary(tokens, reductions)
}

fn summary(token_count: Int, reductions: Int) -> Text {
  tokens = token_count.with_noun("token", "tokens")
  "accepted, with {tokens} and {reductions.with_noun("reduction", "reductions")}"
}

fn message(lexicon: Lexicon, job: [u8], token: Token, possible: [u32]) -> Text {
  is_only_error = possible.size == 1 and lexicon.error_terminal() == possible[0]
  wanted = if is_only_error {
    "nothing"
  } else if possible.is_empty() {
    "nothing that the grammar's precedences allow"
  } else {
    one_of(possible.map(each => title(lexicon, each)))
  }

  (line, column) = position(job, token)
  "{line}:{column}: found {describe(lexicon, job, token)}, but expected {wanted}"
}

fn trace_line(lexicon: Lexicon, job: [u8], step: Step) -> Text {
  match step {
    :shift(token) => "shift {describe(lexicon, job, token)}\n"
    :reduce(rule) => "reduce {rule}\n"
  }
}

fn describe(lexicon: Lexicon, job: [u8], token: Token) -> Text {
  wording.describe(lexicon, token.terminal, job[token.start..token.end])
}

// Returns the line and the column, which both count from 1. A column counts bytes.
fn position(job: [u8], token: Token) -> (Int, Int) {
  before = job.slice(0, token.start) else panic("a token is inside its job")
  (before.count(byte => byte == '\n') + 1, before.size - (before.find_last('\n') else -1))
}

pub type Step = shift(Token) | reduce(u32)

// `tokens` counts those that were shifted. `stop` is the next one, if the job was rejected there.
pub data Outcome { tokens: Int, reductions: Int, stop: Token? }

// Parses a job, and calls `on_step` for each shift and reduction.
pub inline fn parse<T: Tables, E>(
  tables: T,
  lexicon: Lexicon,
  job: [u8],
  on_step: fn(Step) fails E,
) -> Outcome fails E | Malformed {
  var tokeniser = Tokeniser(lexicon, job), stack = Stack {}, tokens = 0, reductions = 0
  loop {
    token = tokeniser.next()
    fate = stack.feed(tables, token.terminal, rule => {
      reductions += 1
      on_step(:reduce(rule))
    })

    match fate {
      :shifted => on_step(:shift(token))
      :accepted => return Outcome { tokens, reductions, stop: none }
      :rejected => return Outcome { tokens, reductions, stop: token }
    }

    tokens += 1
  }
}

// Returns the terminals that could follow a job's first `tokens` tokens. The state in which the
// parser stopped can't tell, as the reductions that it made on the bad token may have ruled some
// out. So this parses the job again, up to that token, and tries each terminal in its place.
pub fn expected<T: Tables>(tables: T, lexicon: Lexicon, job: [u8], tokens: Int) -> List<u32> {
  var tokeniser = Tokeniser(lexicon, job), stack = Stack {}
  for _ in 0..tokens {
    _ = stack.feed(tables, tokeniser.next().terminal, _ => {})
  }

  stack.possible(tables, lexicon)
}

type Stack { below: List<u32> = [], top: u32 = 0 }

// This has `%error` only if nothing else can come next.
fn Stack.possible<T: Tables>(self, tables: T, lexicon: Lexicon) -> List<u32> {
  in_job = @possible_in_job(tables, lexicon)
  error = lexicon.error_terminal() else return in_job
  if in_job.is_empty() and @takes(tables, error) { [error] } else { in_job }
}

fn Stack.possible_in_job<T: Tables>(self, tables: T, lexicon: Lexicon) -> List<u32> {
  terminals = List.filled_by(lexicon.job_terminal_count(), number => u32(number))
  terminals.filter(terminal => @takes(tables, terminal))
}

// Whether the terminal can come next.
fn Stack.takes<T: Tables>(self, tables: T, terminal: u32) -> Bool {
  var trial = copy self
  trial.feed(tables, terminal, _ => {}) != :rejected
}

// Makes all the reductions that a terminal calls for, and then shifts it if it can.
inline fn Stack.feed<T: Tables, E>(
  edit self,
  tables: T,
  terminal: u32,
  on_reduce: fn(u32) fails E,
) -> Fate fails E | Malformed {
  is_end = terminal == Int(Builtin.end)
  var watch = LoopWatch()
  loop {
    match tables.action(@top, terminal) else fail Malformed {} {
      :shift(state) => {
        if is_end or terminal == Int(Builtin.invalid) { fail Malformed {} }
        @below.push(@top)
        @top = state
        return :shifted
      }
      :reduce(rule) => {
        shape = tables.rule(rule) else fail Malformed {}
        if shape.size > @below.size { fail Malformed {} }
        if shape.size == 0 {
          @below.push(@top)
        } else {
          @below.truncate(@below.size + 1 - shape.size)
        }

        exposed = @below[@below.size - 1]
        @top = tables.goto(exposed, shape.nonterminal) else fail Malformed {}
        if watch.sees_loop(@below.size, exposed, @top) { fail Malformed {} }
        on_reduce(rule)
      }
      :accept => return if is_end { :accepted } else { fail Malformed {} }
      :error | :forbidden => return :rejected
    }
  }
}
