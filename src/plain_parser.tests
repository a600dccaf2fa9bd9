// Parses a whole job a token at a time, and parses it again to explain a mistake. It's what
// controller.stet has to agree with.
import ./controller { Rejection }
import ./lexicon { Lexicon }
import ./parser { Fate, LoopWatch }
import ./sections { Malformed }
import ./tables { Tables }
import ./terminals { Builtin }
import ./tokeniser { Token, Tokeniser }
import ./wording { one_of, title }

// Returns a summary of an accepted job. With `is_traced`, it passes `add` a line for each step.
pub fn run<T: Tables, E>(
  tables: T,
  lexicon: Lexicon,
  job: [u8],
  is_traced: Bool,
  add: fn([u8]) fails E,
) -> Text fails E | Malformed | Rejection {
  outcome = parse(tables, lexicon, job, step => {
    if is_traced { add(trace_line(lexicon, job, step)) }
  })

  if outcome.stop is some(token) {
    possible = expected(tables, lexicon, job, outcome.tokens)
    listed = possible.filter(terminal => terminal < lexicon.terminal_count())
    is_only_error = listed.is_empty() and not possible.is_empty()
    wanted = if is_only_error {
      "nothing"
    } else {
      one_of(listed.map(each => title(lexicon, each)))
    }

    (line, column) = position(job, token)
    message = "{line}:{column}: found {describe(lexicon, job, token)}, but expected {wanted}"
    fail Rejection { message }
  }

  tokens = outcome.tokens.with_noun("token", "tokens")
  "accepted, with {tokens} and {outcome.reductions.with_noun("reduction", "reductions")}"
}

fn trace_line(lexicon: Lexicon, job: [u8], step: Step) -> Text {
  match step {
    :shift(token) => "shift {describe(lexicon, job, token)}\n"
    :reduce(rule) => "reduce {rule}\n"
  }
}

fn describe(lexicon: Lexicon, job: [u8], token: Token) -> Text {
  wording.describe(lexicon, token.terminal, job[token.start..token.end])
}

// Returns the line and the column, which both count from 1. A column counts bytes.
fn position(job: [u8], token: Token) -> (Int, Int) {
  before = job.slice(0, token.start) else panic("a token is inside its job")
  (before.count(byte => byte == '\n') + 1, before.size - (before.find_last('\n') else -1))
}

pub type Step = shift(Token) | reduce(u32)

// `tokens` counts those that were shifted. `stop` is the next one, if the job was rejected there.
pub data Outcome { tokens: Int, reductions: Int, stop: Token? }

// Parses a job, and calls `on_step` for each shift and reduction.
pub inline fn parse<T: Tables, E>(
  tables: T,
  lexicon: Lexicon,
  job: [u8],
  on_step: fn(Step) fails E,
) -> Outcome fails E | Malformed {
  var tokeniser = Tokeniser(lexicon, job), stack = Stack {}, tokens = 0, reductions = 0
  loop {
    token = tokeniser.next()
    fate = stack.feed(tables, token.terminal, rule => {
      reductions += 1
      on_step(:reduce(rule))
    })

    match fate {
      :shifted => on_step(:shift(token))
      :accepted => return Outcome { tokens, reductions, stop: none }
      :rejected => return Outcome { tokens, reductions, stop: token }
    }

    tokens += 1
  }
}

// Returns the terminals that could follow a job's first `tokens` tokens. The state in which the
// parser stopped can't tell, as the reductions that it made on the bad token may have ruled some
// out. So this parses the job again, up to that token, and tries each terminal in its place.
pub fn expected<T: Tables>(tables: T, lexicon: Lexicon, job: [u8], tokens: Int) -> List<u32> {
  var tokeniser = Tokeniser(lexicon, job), stack = Stack {}
  for _ in 0..tokens {
    _ = stack.feed(tables, tokeniser.next().terminal, _ => {})
  }

  var possible = List<u32>()
  for number in 0..lexicon.terminal_count() + Int(lexicon.error_terminal() is not none) {
    terminal = u32.of(number) else fail Malformed {}
    var trial = copy stack
    if trial.feed(tables, terminal, _ => {}) != :rejected { possible.push(terminal) }
  }

  possible
}

type Stack { below: List<u32> = [], top: u32 = 0 }

// Makes all the reductions that a terminal calls for, and then shifts it if it can.
inline fn Stack.feed<T: Tables, E>(
  edit self,
  tables: T,
  terminal: u32,
  on_reduce: fn(u32) fails E,
) -> Fate fails E | Malformed {
  is_end = terminal == Int(Builtin.end)
  var watch = LoopWatch()
  loop {
    match tables.action(@top, terminal) else fail Malformed {} {
      :shift(state) => {
        if is_end or terminal == Int(Builtin.invalid) { fail Malformed {} }
        @below.push(@top)
        @top = state
        return :shifted
      }
      :reduce(rule) => {
        shape = tables.rule(rule) else fail Malformed {}
        if shape.size > @below.size { fail Malformed {} }
        if shape.size == 0 {
          @below.push(@top)
        } else {
          @below.truncate(@below.size + 1 - shape.size)
        }

        exposed = @below[@below.size - 1]
        @top = tables.goto(exposed, shape.nonterminal) else fail Malformed {}
        if watch.sees_loop(@below.size, exposed, @top) { fail Malformed {} }
        on_reduce(rule)
      }
      :accept => return if is_end { :accepted } else { fail Malformed {} }
      :error | :forbidden => return :rejected
    }
  }
}
