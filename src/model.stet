// The textbook LR parser, a step at a time. It's never run: the real parser and the shortcuts
// around it are proved to do what this does.
import ./tables { Action, Tables }
import ./terminals { Builtin, can_be_shifted }

// A stack of states, and the terminals that haven't been shifted yet.
pub spec data Position { stack: List<u32>, rest: List<u32> }

pub spec fn next_action<T: Tables>(tables: T, at: Position) -> Action? {
  if at.stack.size == 0 or at.rest.size == 0 { return none }
  tables.action(at.stack[at.stack.size - 1], at.rest[0])
}

// Makes one shift or reduction. Returns none if the tables call for neither, or can't be followed.
pub spec fn step<T: Tables>(tables: T, at: Position) -> Position? {
  match try next_action(tables, at) {
    :shift(state) => {
      if not can_be_shifted(at.rest[0]) { return none }
      Position { stack: at.stack + [state], rest: at.rest[1..] }
    }
    :reduce(rule) => {
      shape = try tables.rule(rule)
      depth = at.stack.size - shape.size
      if depth < 1 { return none }
      state = try tables.goto(at.stack[depth - 1], shape.nonterminal)
      Position { stack: at.stack[..depth] + [state], rest: at.rest }
    }
    :accept | :error | :forbidden => none
  }
}

pub spec fn after<T: Tables>(tables: T, start: Position, steps: Int) -> Position? {
  if steps <= 0 { return start }
  step(tables, try after(tables, start, steps - 1))
}

// The parser goes from one stack to the other by shifting all the terminals, with this many
// reductions on the way.
pub spec fn leads<T: Tables>(
  tables: T,
  from: [u32],
  terminals: [u32],
  reductions: Int,
  to: [u32],
) -> Bool {
  reductions >= 0
    and after(tables, Position { stack: from, rest: terminals }, terminals.size + reductions)
      == Position { stack: to, rest: [] }
}

// The parser goes from one stack to the other by this many reductions, with the terminal next.
pub spec fn reduces<T: Tables>(
  tables: T,
  from: [u32],
  terminal: u32,
  reductions: Int,
  to: [u32],
) -> Bool {
  reductions >= 0
    and after(tables, Position { stack: from, rest: [terminal] }, reductions)
      == Position { stack: to, rest: [terminal] }
}

// The parser has shifted every terminal, or its tables tell it to accept or to reject.
pub spec fn is_settled<T: Tables>(tables: T, at: Position) -> Bool {
  at.rest.size == 0
    or next_action(tables, at) is some(:error | :forbidden)
    or next_action(tables, at) == Action.accept and at.rest[0] == Int(Builtin.end)
}

// The tables lead somewhere impossible, or round and round.
pub spec fn never_settles<T: Tables>(tables: T, start: Position) -> Bool {
  every steps: Int {
    not (after(tables, start, steps) is some(at) and is_settled(tables, at))
  }
}

pub proof fn steps_add_up<T: Tables>(tables: T, start: Position, first: Int, then: Int) {
  require first >= 0, then >= 0
  claim after(tables, start, first + then)
    == if after(tables, start, first) is some(middle) { after(tables, middle, then) } else { none }

  if then > 0 { steps_add_up(tables, start, first, then - 1) }
}

// What the parser does depends neither on states that it doesn't uncover, nor on later terminals.
pub proof fn surroundings_are_ignored<T: Tables>(
  tables: T,
  below: [u32],
  start: Position,
  more: [u32],
  steps: Int,
) {
  claim if after(tables, start, steps) is some(end) {
    after(tables, Position { stack: below + start.stack, rest: start.rest + more }, steps)
      == Position { stack: below + end.stack, rest: end.rest + more }
  }

  if steps > 0 {
    surroundings_are_ignored(tables, below, start, more, steps - 1)
  }
}

pub proof fn leads_on_any_stack<T: Tables>(
  tables: T,
  below: [u32],
  from: [u32],
  terminals: [u32],
  reductions: Int,
  to: [u32],
) {
  require leads(tables, from, terminals, reductions, to)
  claim leads(tables, below + from, terminals, reductions, below + to)

  start = Position { stack: from, rest: terminals }
  surroundings_are_ignored(tables, below, start, [], terminals.size + reductions)
}

pub proof fn leads_further<T: Tables>(
  tables: T,
  from: [u32],
  first: [u32],
  first_reductions: Int,
  middle: [u32],
  then: [u32],
  then_reductions: Int,
  to: [u32],
) {
  require leads(tables, from, first, first_reductions, middle)
  require leads(tables, middle, then, then_reductions, to)
  claim leads(tables, from, first + then, first_reductions + then_reductions, to)

  steps = first.size + first_reductions
  surroundings_are_ignored(tables, [], Position { stack: from, rest: first }, then, steps)
  start = Position { stack: from, rest: first + then }
  steps_add_up(tables, start, steps, then.size + then_reductions)
}

pub proof fn a_dead_end_never_settles<T: Tables>(
  tables: T,
  from: [u32],
  terminal: u32,
  reductions: Int,
  to: [u32],
) {
  spec start = Position { stack: from, rest: [terminal] }
  spec end = Position { stack: to, rest: [terminal] }

  require reduces(tables, from, terminal, reductions, to)

  claim if step(tables, end) is none and not is_settled(tables, end) {
    never_settles(tables, start)
  }

  if step(tables, end) is none and not is_settled(tables, end) {
    prove every steps: Int {
      not (after(tables, start, steps) is some(at) and is_settled(tables, at))
    } by {
      if steps < reductions {
        earlier_steps_were_made(tables, start, max(steps, 0) + 1, reductions)
      }

      if steps > reductions {
        earlier_steps_were_made(tables, start, reductions + 1, steps)
      }
    }
  }
}

pub proof fn earlier_steps_were_made<T: Tables>(
  tables: T,
  start: Position,
  earlier: Int,
  later: Int,
) {
  claim if earlier <= later and after(tables, start, later) is not none {
    after(tables, start, earlier) is not none
  }
}

// Some reductions take the states `top` to a stack that has them on top again.
pub proof fn a_loop_never_settles<T: Tables>(
  tables: T,
  start: Position,
  before: Int,
  below: [u32],
  top: [u32],
  lap: Int,
  between: [u32],
) {
  require before >= 0,
    after(tables, start, before) == Position { stack: below + top, rest: start.rest }
  require lap > 0
  require after(tables, Position { stack: top, rest: start.rest }, lap)
    == Position { stack: between + top, rest: start.rest }
  claim never_settles(tables, start)

  prove every steps: Int {
    not (after(tables, start, steps) is some(at) and is_settled(tables, at))
  } by {
    next = max(steps, 0) + 1
    a_loop_goes_on(tables, start.rest, below, top, lap, between, next)
    steps_add_up(tables, start, before, next)
    earlier_steps_were_made(tables, start, next, before + next)
  }
}

proof fn a_loop_goes_on<T: Tables>(
  tables: T,
  rest: [u32],
  below: [u32],
  top: [u32],
  lap: Int,
  between: [u32],
  steps: Int,
) {
  require lap > 0, steps >= 0
  require after(tables, Position { stack: top, rest }, lap)
    == Position { stack: between + top, rest }
  decreases steps
  claim after(tables, Position { stack: below + top, rest }, steps) is not none

  start = Position { stack: below + top, rest }
  surroundings_are_ignored(tables, below, Position { stack: top, rest }, [], lap)
  if steps <= lap {
    earlier_steps_were_made(tables, start, steps, lap)
  } else {
    a_loop_goes_on(tables, rest, below + between, top, lap, between, steps - lap)
    steps_add_up(tables, start, lap, steps - lap)
  }
}
