// The textbook LR parser, a step at a time. It's never run: the real parser and the shortcuts
// around it are proved to do what this does.
import ./tables { Action, Tables }
import ./terminals { Builtin }

// A stack of states, and the terminals that haven't been shifted yet.
pub spec data Position { stack: List<u32>, rest: List<u32> }

pub spec fn next_action<T: Tables>(tables: T, at: Position) -> Action? {
  if at.stack.size == 0 or at.rest.size == 0 { return none }
  tables.action(at.stack[at.stack.size - 1], at.rest[0])
}

// Makes one shift or reduction. Returns none if the tables call for neither, or can't be followed.
pub spec fn step<T: Tables>(tables: T, at: Position) -> Position? {
  match try next_action(tables, at) {
    :shift(state) => {
      if at.rest[0] == Int(Builtin.end) { return none }
      Position { stack: at.stack + [state], rest: at.rest[1..] }
    }
    :reduce(rule) => {
      shape = try tables.rule(rule)
      depth = at.stack.size - shape.size
      if depth < 1 { return none }
      state = try tables.goto(at.stack[depth - 1], shape.nonterminal)
      Position { stack: at.stack[..depth] + [state], rest: at.rest }
    }
    :accept | :error | :forbidden => none
  }
}

pub spec fn after<T: Tables>(tables: T, start: Position, steps: Int) -> Position? {
  if steps <= 0 { return start }
  step(tables, try after(tables, start, steps - 1))
}

// The parser goes from one stack to the other by shifting all the terminals, with this many
// reductions on the way.
pub spec fn leads<T: Tables>(
  tables: T,
  from: [u32],
  terminals: [u32],
  reductions: Int,
  to: [u32],
) -> Bool {
  reductions >= 0
    and after(tables, Position { stack: from, rest: terminals }, terminals.size + reductions)
      == Position { stack: to, rest: [] }
}

// The parser goes from one stack to the other by this many reductions, with the terminal next.
pub spec fn reduces<T: Tables>(
  tables: T,
  from: [u32],
  terminal: u32,
  reductions: Int,
  to: [u32],
) -> Bool {
  reductions >= 0
    and after(tables, Position { stack: from, rest: [terminal] }, reductions)
      == Position { stack: to, rest: [terminal] }
}

pub proof fn steps_add_up<T: Tables>(tables: T, start: Position, first: Int, then: Int) {
  require first >= 0, then >= 0
  claim after(tables, start, first + then)
    == if after(tables, start, first) is some(middle) { after(tables, middle, then) } else { none }

  if then > 0 { steps_add_up(tables, start, first, then - 1) }
}

// What the parser does depends neither on states that it doesn't uncover, nor on later terminals.
pub proof fn surroundings_are_ignored<T: Tables>(
  tables: T,
  below: [u32],
  start: Position,
  more: [u32],
  steps: Int,
) {
  claim if after(tables, start, steps) is some(end) {
    after(tables, Position { stack: below + start.stack, rest: start.rest + more }, steps)
      == Position { stack: below + end.stack, rest: end.rest + more }
  }

  if steps > 0 {
    surroundings_are_ignored(tables, below, start, more, steps - 1)
    if after(tables, start, steps - 1) is some(at) { step_ignores(tables, below, at, more) }
  }
}

proof fn step_ignores<T: Tables>(tables: T, below: [u32], at: Position, more: [u32]) {
  claim if step(tables, at) is some(next) {
    step(tables, Position { stack: below + at.stack, rest: at.rest + more })
      == Position { stack: below + next.stack, rest: next.rest + more }
  }
}

pub proof fn leads_on_any_stack<T: Tables>(
  tables: T,
  below: [u32],
  from: [u32],
  terminals: [u32],
  reductions: Int,
  to: [u32],
) {
  require leads(tables, from, terminals, reductions, to)
  claim leads(tables, below + from, terminals, reductions, below + to)

  start = Position { stack: from, rest: terminals }
  surroundings_are_ignored(tables, below, start, [], terminals.size + reductions)
}

pub proof fn leads_further<T: Tables>(
  tables: T,
  from: [u32],
  first: [u32],
  first_reductions: Int,
  middle: [u32],
  then: [u32],
  then_reductions: Int,
  to: [u32],
) {
  require leads(tables, from, first, first_reductions, middle)
  require leads(tables, middle, then, then_reductions, to)
  claim leads(tables, from, first + then, first_reductions + then_reductions, to)

  steps = first.size + first_reductions
  surroundings_are_ignored(tables, [], Position { stack: from, rest: first }, then, steps)
  start = Position { stack: from, rest: first + then }
  steps_add_up(tables, start, steps, then.size + then_reductions)
}
