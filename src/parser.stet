// The LR parser, which runs on full tables and on an image alike.
//
// An image with the right checksum may still not have come from a grammar, so the parser trusts
// nothing that the tables say, and fails with Malformed if they lead it somewhere impossible.
must only panic explicitly

import ./lexicon { Lexicon }
import ./sections { Malformed }
import ./tables { Tables }
import ./terminals { Builtin }
import ./tokeniser { Token, Tokeniser }

pub type Step = shift(Token) | reduce(u32)

// `tokens` counts those that were shifted. `stop` is the next one, if the job was rejected there.
pub data Outcome { tokens: Int, reductions: Int, stop: Token? }

// Parses a job, and calls `on_step` for each shift and reduction.
pub inline fn parse<T: Tables, E>(
  tables: T,
  lexicon: Lexicon,
  job: [u8],
  on_step: fn(Step) fails E,
) -> Outcome fails E | Malformed {
  var tokeniser = Tokeniser(lexicon, job), stack = Stack {}, tokens = 0, reductions = 0
  loop {
    token = tokeniser.next()
    fate = stack.feed(tables, token.terminal, rule => {
      reductions += 1
      on_step(:reduce(rule))
    })

    match fate {
      :shifted => on_step(:shift(token))
      :accepted => return Outcome { tokens, reductions, stop: none }
      :rejected => return Outcome { tokens, reductions, stop: token }
    }

    tokens += 1
  }
}

// Returns the terminals that could follow a job's first `tokens` tokens. The state in which the
// parser stopped can't tell, as the reductions that it made on the bad token may have ruled some
// out. So this parses the job again, up to that token, and tries each terminal in its place.
pub fn expected<T: Tables>(tables: T, lexicon: Lexicon, job: [u8], tokens: Int) -> List<u32> {
  var tokeniser = Tokeniser(lexicon, job), stack = Stack {}
  for _ in 0..tokens {
    _ = stack.feed(tables, tokeniser.next().terminal, _ => {})
  }

  var possible = List<u32>()
  for number in 0..lexicon.terminal_count() {
    terminal = u32.of(number) else fail Malformed {}
    var trial = copy stack
    if trial.feed(tables, terminal, _ => {}) != :rejected { possible.push(terminal) }
  }

  possible
}

type Fate = shifted | accepted | rejected

type Stack { below: List<u32> = [], top: u32 = 0 }

// Makes all the reductions that a terminal calls for, and then shifts it if it can.
inline fn Stack.feed<T: Tables, E>(
  edit self,
  tables: T,
  terminal: u32,
  on_reduce: fn(u32) fails E,
) -> Fate fails E | Malformed {
  is_end = terminal == Int(Builtin.end)
  var watch = LoopWatch {}
  loop {
    match tables.action(@top, terminal) else fail Malformed {} {
      :shift(state) => {
        if is_end { fail Malformed {} }
        @below.push(@top)
        @top = state
        return :shifted
      }
      :reduce(rule) => {
        shape = tables.rule(rule) else fail Malformed {}
        if shape.size > @below.size { fail Malformed {} }
        if shape.size == 0 {
          @below.push(@top)
        } else {
          @below.truncate(@below.size + 1 - shape.size)
        }

        exposed = @below[@below.size - 1]
        @top = tables.goto(exposed, shape.nonterminal) else fail Malformed {}
        if watch.sees_loop(@below.size, exposed, @top) { fail Malformed {} }
        on_reduce(rule)
      }
      :accept => return if is_end { :accepted } else { fail Malformed {} }
      :error | :forbidden => return :rejected
    }
  }
}

// Finds a run of reductions that would never end, by Brent's method. It marks the top two states of
// the stack now and then. Until the lower one is popped, what happens depends only on that pair, so
// if the pair is on top again by then, it will keep coming back.
type LoopWatch { reductions: Int = 0, marked_depth: Size = 0, marked: (u32, u32) = (0, 0) }

// Few tokens take this many reductions. It's a power of two, so that the watch starts with a mark.
const unwatched_reductions = 32

inline fn LoopWatch.sees_loop(edit self, depth: Size, exposed: u32, top: u32) -> Bool {
  @reductions += 1
  if @reductions < unwatched_reductions { return false }
  if depth >= @marked_depth and not @reductions.is_power_of_two() {
    return (exposed, top) == @marked
  }

  @marked_depth = depth
  @marked = (exposed, top)
  false
}
