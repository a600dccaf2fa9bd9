// The LR parser, which runs on full tables and on an image alike.
//
// An image with the right checksum may still not have come from a grammar, so the parser trusts
// nothing that the tables say, and fails with Malformed if they lead it somewhere impossible.
must only panic explicitly

part parser_proofs

import ./counts { total }
import ./model { Position, leads, next_action, reduces }
import ./sections { Malformed }
import ./tables { Action, Tables }
import ./terminals { Builtin, can_be_shifted }

pub type Fate = shifted | accepted | rejected

// What became of a terminal, and how many reductions came before that.
pub data Fed { fate: Fate, reductions: Int } where reductions >= 0

// A stack of states, whose changes since the last `mark` can be undone. The first `intact` states
// haven't changed, and `popped` has those that were above them, from the top down.
pub type Stack {
  pub readonly states: List<u32> = [0],
  pub readonly intact: Size = 1,
  popped: List<u32> = [],
} where 1 <= intact <= states.size

// The states as they were at the last `mark`.
pub spec fn Stack.marked(self) -> [u32] { @states[..@intact] + @popped.reversed() }

pub fn Stack.new() -> Stack { Stack {} }

pub inline fn Stack.mark(edit self) {
  claim @states == old @states and @marked() == @states and @intact == @states.size

  @intact = @states.size
  @popped.clear()
}

// Keeps the first `floor` states, puts others on them, and marks the result.
pub inline fn Stack.replace_above(edit self, floor: Size, states: [u32]) {
  require floor <= @states.size, states.size > 0
  claim @states == (old @states)[..floor] + states
  claim @marked() == @states and @intact == @states.size

  @intact = 1
  @states.truncate(floor + states.size)
  @states.grow_to(floor + states.size, 0)
  @states[floor..].copy_from(states)
  @mark()
}

pub fn Stack.undo(edit self) {
  claim @states == old @marked() and @marked() == @states and @intact == @states.size

  @states.truncate(@intact)
  for state in reverse @popped { @states.push(state) }
  @mark()
}

// Becomes the other stack as it was at its mark, but only from the last state that's intact. That's
// all that it takes to do again what has been done since.
pub fn Stack.rewind_from(edit self, other: Stack) {
  claim @states == other.marked()[other.intact - 1..]

  @replace_above(0, other.states[other.intact - 1..other.intact])
  for state in reverse other.popped { @states.push(state) }
}

// Whether the model takes a terminal from one stack to the other, in the way that `fed` says.
pub spec fn goes<T: Tables>(tables: T, from: [u32], terminal: u32, fed: Fed, to: [u32]) -> Bool {
  action = next_action(tables, Position { stack: to, rest: [terminal] })
  has_stopped = reduces(tables, from, terminal, fed.reductions, to)
  match fed.fate {
    :shifted => leads(tables, from, [terminal], fed.reductions, to)
    :accepted => has_stopped and action == Action.accept and terminal == Int(Builtin.end)
    :rejected => has_stopped and action is some(:error | :forbidden)
  }
}

// Makes all the reductions that a terminal calls for, and then shifts it if it can. `on_reduce`
// gets each one's rule.
pub inline fn Stack.feed<T: Tables, E>(
  edit self,
  tables: T,
  terminal: u32,
  on_reduce: fn(u32) fails E,
) -> Fed fails E | Malformed {
  // However it ends, it can be undone.
  claim @marked() == old @marked()
  claim @intact <= old @intact and @states[..@intact] == (old @states)[..@intact]

  // It does what the model does, and doesn't look below the last state that it leaves intact.
  claim if succeeds {
    every floor in 0..@intact {
      goes(tables, (old @states)[floor..], terminal, result, @states[floor..])
    }
  }

  claim if succeeds and result.fate == :shifted { @states.size > @intact }

  // It refuses the tables only if the model would get stuck, or would never finish.
  claim if fails Malformed {} {
    model.never_settles(tables, Position { stack: old @states, rest: [terminal] })
  }

  is_end = terminal == Int(Builtin.end)
  var watch = LoopWatch(), top = @states[@states.size - 1]
  loop {
    invariant 1 <= @intact <= @states.size and top == @states[@states.size - 1]

    // The model has made the same reductions on the stack.
    invariant reduces_above(tables, @intact, old @states, terminal, watch.reductions, @states)

    // So it has on the watch's marked pair, which is why a loop that's seen is a real one.
    invariant watch.follows(tables, terminal, @states)

    spec before = @states
    spec was_intact = @intact
    proof stopping_here(tables, @intact, old @states, terminal, watch.reductions, @states)
    match tables.action(top, terminal) else fail Malformed {} {
      :shift(state) => {
        if not can_be_shifted(terminal) { fail Malformed {} }
        @states.push(state)
        proof shifting(tables, @intact, old @states, terminal, watch.reductions, before, state)
        return Fed { fate: :shifted, reductions: watch.reductions }
      }
      :reduce(rule) => {
        shape = tables.rule(rule) else fail Malformed {}
        depth = @states.size - shape.size
        if depth < 1 { fail Malformed {} }
        @pop_to(depth)

        exposed = @states[depth - 1]
        top = tables.goto(exposed, shape.nonterminal) else fail Malformed {}
        @states.push(top)
        proof reducing(tables, was_intact, old @states, terminal, watch.reductions, before, @states)
        spec watched = watch
        is_loop = watch.sees_loop(depth, exposed, top)
        proof watching(tables, old @states, terminal, watched, before, watch, @states, is_loop)
        if is_loop { fail Malformed {} }
        on_reduce(rule)
      }
      :accept => {
        if not is_end { fail Malformed {} }
        return Fed { fate: :accepted, reductions: watch.reductions }
      }
      :error | :forbidden => return Fed { fate: :rejected, reductions: watch.reductions }
    }
  }
}

// Marks the stack and shifts every terminal, and returns how many reductions that took. If one
// can't be shifted, it returns none, and leaves the stack as it was.
pub inline fn Stack.feed_all<T: Tables>(edit self, tables: T, terminals: [u32]) -> Int? {
  claim @marked() == old @states and @intact <= (old @states).size
  claim @states[..@intact] == (old @states)[..@intact]
  claim if result is some(reductions) {
    every floor in 0..@intact {
      leads(tables, (old @states)[floor..], terminals, reductions, @states[floor..])
    }
  } else {
    @states == old @states
  }

  @mark()
  var reductions = 0
  for at, terminal in terminals {
    invariant @marked() == old @states and 1 <= @intact <= min((old @states).size, @states.size)

    spec before = @states
    fed = @feed(tables, terminal, _ => {}) catch Malformed {} {
      Fed { fate: :rejected, reductions: 0 }
    }

    if fed.fate != :shifted {
      @undo()
      return none
    }

    prove every floor in 0..@intact {
      leads(
        tables,
        (old @states)[floor..],
        terminals[..at + 1],
        reductions + fed.reductions,
        @states[floor..],
      )
    } by {
      model.leads_further(
        tables,
        (old @states)[floor..],
        terminals[..at],
        reductions,
        before[floor..],
        [terminal],
        fed.reductions,
        @states[floor..],
      )
    }

    reductions = total(reductions, fed.reductions)
  }

  reductions
}

pub inline fn Stack.pop_to(edit self, depth: Size) {
  require 1 <= depth <= @states.size
  claim @states == (old @states)[..depth] and @intact == min(old @intact, depth)
  claim @marked() == old @marked()

  if depth < @intact {
    for at in reverse depth..@intact { @popped.push(@states[at]) }
    @intact = depth
  }

  @states.truncate(depth)
}

// Whether a state that doesn't reduce on a terminal shifts it or accepts.
pub fn takes<T: Tables>(tables: T, state: u32, terminal: u32) -> Bool {
  var stack = Stack { states: [state] }
  stack.feed(tables, terminal, _ => {}).fate != :rejected
}

// Finds a run of reductions that would never end, by Brent's method. It marks the top two states of
// the stack now and then. Until the lower one is popped, what happens depends only on that pair, so
// if the pair is on top again by then, it will keep coming back.
pub type LoopWatch {
  reductions: Int = 0,
  marked_at: ProofOnly<Int> = proof_only(0),  // how many reductions came before the mark
  marked_depth: Size = 0,
  marked: (u32, u32) = (0, 0),
} where reductions >= 0

pub fn LoopWatch.new() -> LoopWatch { LoopWatch {} }

// Few tokens take this many reductions. It's a power of two, so that the watch starts with a mark.
const unwatched_reductions = 32

pub inline fn LoopWatch.sees_loop(edit self, depth: Size, exposed: u32, top: u32) -> Bool {
  claim (old self).moves_to(self, depth, (exposed, top), result)

  @reductions = total(@reductions, 1)
  if @reductions < unwatched_reductions { return false }
  if depth >= @marked_depth and not @reductions.is_power_of_two() {
    return (exposed, top) == @marked
  }

  @marked_at = proof_only(@reductions)
  @marked_depth = depth
  @marked = (exposed, top)
  false
}
