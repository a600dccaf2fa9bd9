// Shows, for one image and every job, that its default reductions never get past a bad token.
//
// That doesn't follow from the cells alone, since it also takes lookaheads that miss nothing. So
// this follows each default through every stack that could be under it. It takes far longer than
// packing does, so only the tests call it.
import ./agreement { agree }
import ./equivalence
import ./full { FullTables }
import ./image { Image }
import ./model { Position, after, next_action }
import ./tables { Action }

// If the full tables have a plain error at this step of a job, the image may go on reducing, but it
// never shifts that token or accepts the job.
pub spec fn stops_too(full: FullTables, packed: Image, job: [u32], steps: Int) -> Bool {
  start = Position { stack: [0], rest: job }
  if after(full, start, steps) is some(at) and next_action(full, at) == Action.error {
    every later: Int {
      later < steps or is_held_at(packed, after(packed, start, later), at.rest)
    }
  }
}

spec fn is_held_at(packed: Image, position: Position?, rest: [u32]) -> Bool {
  if position is some(at) { at.rest == rest and next_action(packed, at) != Action.accept }
}

pub fn are_harmless(full: FullTables, packed: Image) -> Bool {
  claim if result and agree(full, packed) {
    every job: List<u32>, steps: Size { stops_too(full, packed, job, steps) }
  }

  sources = sources_of(full)
  for terminal in 0..full.terminal_count {
    windows = windows_after_errors(full, packed, sources, u32(terminal)) else return false
    proof closed_windows_hold(full, packed, sources, u32(terminal), windows)
  }

  proof if agree(full, packed) {
    prove every job: List<u32>, steps: Size { stops_too(full, packed, job, steps) } by {
      an_image_stops_too(full, packed, job, steps)
    }
  }

  true
}

spec fn is_transition(full: FullTables, from: u32, to: u32) -> Bool {
  any column: u32 {
    full.action(from, column) == Action.shift(to) or full.goto(from, column) == to
  }
}

spec fn is_path(full: FullTables, stack: [u32]) -> Bool {
  stack.size > 0 and every at in 1..stack.size { is_transition(full, stack[at - 1], stack[at]) }
}

type Sources = Map<u32, List<u32>>

spec fn has_source(sources: Sources, from: u32, to: u32) -> Bool {
  sources.get(to) is some(states) and states.has(from)
}

spec fn has_all_sources(full: FullTables, sources: Sources) -> Bool {
  every from: u32, to: u32 {
    if is_transition(full, from, to) { has_source(sources, from, to) }
  }
}

spec fn has_cell(full: FullTables, sources: Sources, from: u32, column: u32) -> Bool {
  (if full.action(from, column) is some(:shift(to)) { has_source(sources, from, to) })
    and if full.goto(from, column) is some(to) { has_source(sources, from, to) }
}

// By state, the states that can be just under it.
fn sources_of(full: FullTables) -> Sources {
  claim has_all_sources(full, result)

  var sources = Sources()
  for state in 0..full.state_count() {
    from = u32(state)
    for number in 0..max(full.terminal_count, full.nonterminal_count) {
      invariant every done: u32, column: u32 {
        if done < from or done == from and column < number { has_cell(full, sources, done, column) }
      }

      if full.action(from, u32(number)) is some(:shift(to)) { add_source(edit sources, from, to) }
      if full.goto(from, u32(number)) is some(to) { add_source(edit sources, from, to) }
    }
  }

  sources
}

fn add_source(edit sources: Sources, from: u32, to: u32) {
  claim has_source(sources, from, to)
  claim every a: u32, b: u32 {
    if has_source(old sources, a, b) { has_source(sources, a, b) }
  }

  sources.get_or_insert(to, []).push(from)
}

// The top few states of a stack.
type Windows = Set<List<u32>>

// The image doesn't take the terminal here, and every window that this leads to is in the set. If a
// reduction reaches below the window, those are the ones with one more state.
spec fn leads_within(
  packed: Image,
  sources: Sources,
  terminal: u32,
  window: [u32],
  windows: Windows,
) -> Bool {
  if window.size == 0 { return false }
  match packed.action(window[window.size - 1], terminal) {
    some(:error | :forbidden) => true
    some(:reduce(rule)) => {
      shape = packed.rule(rule) else return false
      depth = window.size - shape.size
      if depth < 1 {
        return every under: u32 {
          if has_source(sources, under, window[0]) { windows.has([under] + window) }
        }
      }

      packed.goto(window[depth - 1], shape.nonterminal) is some(state)
        and windows.has(window[..depth] + [state])
    }
    some(:shift(_) | :accept) | none => false
  }
}

spec fn are_closed(
  full: FullTables,
  packed: Image,
  sources: Sources,
  terminal: u32,
  windows: Windows,
) -> Bool {
  (every state: u32 {
    if full.action(state, terminal) == Action.error { windows.has([state]) }
  }) and every window in windows { leads_within(packed, sources, terminal, window, windows) }
}

// Finds all that the image can go on to where the full tables have an error. Returns none if it
// could then take the terminal.
fn windows_after_errors(
  full: FullTables,
  packed: Image,
  sources: Sources,
  terminal: u32,
) -> Windows? {
  claim if result is some(windows) { are_closed(full, packed, sources, terminal, windows) }

  var search = Search {}
  for state in 0..full.state_count() {
    invariant every done: u32 {
      if done < state and full.action(done, terminal) == Action.error { search.seen.has([done]) }
    }

    invariant every window in search.seen { search.pending.has(window) }

    if full.action(u32(state), terminal) == Action.error { search.add([u32(state)]) }
  }

  while search.pending.pop() is some(window) {
    invariant every state: u32 {
      if full.action(state, terminal) == Action.error { search.seen.has([state]) }
    }

    invariant every seen in search.seen {
      search.pending.has(seen) or leads_within(packed, sources, terminal, seen, search.seen)
    }

    spec before = search.seen
    if not search.follow(packed, sources, terminal, window) { return none }
    prove every seen in before {
      if leads_within(packed, sources, terminal, seen, before) {
        leads_within(packed, sources, terminal, seen, search.seen)
      }
    }
  }

  search.seen
}

data Search { seen: Windows = Set(), pending: List<List<u32>> = [] }

// Nothing is lost, and whatever is new is pending.
spec fn Search.grew_from(self, before: Search) -> Bool {
  (every window in before.seen { @seen.has(window) })
    and (every window in before.pending { @pending.has(window) })
    and every window in @seen { before.seen.has(window) or @pending.has(window) }
}

fn Search.add(edit self, take window: List<u32>) {
  claim @grew_from(old self) and @seen.has(window)

  if not @seen.has(window) {
    @seen.add(window)
    @pending.push(window)
  }
}

fn Search.follow(edit self, packed: Image, sources: Sources, terminal: u32, window: [u32]) -> Bool {
  claim @grew_from(old self)
  claim if result { leads_within(packed, sources, terminal, window, @seen) }

  action = packed.action(window[window.size - 1], terminal) else return false
  :reduce(rule) = action else return action is :error | :forbidden
  shape = packed.rule(rule) else return false
  depth = window.size - shape.size
  if depth >= 1 {
    state = packed.goto(window[depth - 1], shape.nonterminal) else return false
    @add(window[..depth].list() + [state])
  } else if sources.get(window[0]) is some(states) {
    for at, under in states {
      invariant @grew_from(old self)
        and every earlier in 0..at { @seen.has([states[earlier]] + window) }

      @add([under].list() + window.list())
    }
  }

  true
}

spec fn is_never_passed(full: FullTables, packed: Image, terminal: u32) -> Bool {
  opaque
  every at: Position, steps: Int {
    if is_path(full, at.stack)
        and next_action(full, at) == Action.error
        and at.rest[0] == terminal {
      is_held_at(packed, after(packed, at, steps), at.rest)
    }
  }
}

proof fn closed_windows_hold(
  full: FullTables,
  packed: Image,
  sources: Sources,
  terminal: u32,
  windows: Windows,
) {
  require has_all_sources(full, sources), are_closed(full, packed, sources, terminal, windows)
  claim is_never_passed(full, packed, terminal)

  prove every at: Position, steps: Int {
    if is_path(full, at.stack)
        and next_action(full, at) == Action.error
        and at.rest[0] == terminal {
      is_held_at(packed, after(packed, at, steps), at.rest)
    }
  } by {
    top = at.stack.size - 1
    a_window_holds(
      full,
      packed,
      sources,
      windows,
      at.stack[..top],
      [at.stack[top]],
      at.rest,
      max(steps, 0),
    )
  }
}

proof fn a_window_holds(
  full: FullTables,
  packed: Image,
  sources: Sources,
  windows: Windows,
  below: [u32],
  window: [u32],
  rest: [u32],
  steps: Int,
) {
  require rest.size > 0,
    steps >= 0,
    window.size > 0,
    windows.has(window),
    is_path(full, below + [window[0]])
  require has_all_sources(full, sources), are_closed(full, packed, sources, rest[0], windows)
  decreases (steps, below.size)
  claim is_held_at(packed, after(packed, Position { stack: below + window, rest }, steps), rest)

  start = Position { stack: below + window, rest }
  prove leads_within(packed, sources, rest[0], window, windows)
  if steps > 0 {
    model.steps_add_up(packed, start, 1, steps - 1)
    if next_action(packed, start) is some(:reduce(rule)) and packed.rule(rule) is some(shape) {
      depth = window.size - shape.size
      if depth >= 1 and packed.goto(window[depth - 1], shape.nonterminal) is some(state) {
        next = window[..depth] + [state]
        a_window_holds(full, packed, sources, windows, below, next, rest, steps - 1)
      }

      if depth < 1 and below.last() is some(under) {
        lower = below[..below.size - 1]
        a_window_holds(full, packed, sources, windows, lower, [under] + window, rest, steps)
      }
    }
  }
}

proof fn stacks_are_paths(full: FullTables, job: [u32], steps: Int) {
  claim if after(full, Position { stack: [0], rest: job }, steps) is some(at) {
    is_path(full, at.stack)
  }

  if steps > 0 { stacks_are_paths(full, job, steps - 1) }
}

proof fn an_image_stops_too(full: FullTables, packed: Image, job: [u32], steps: Size) {
  require agree(full, packed),
    every terminal: u32 {
      terminal >= full.terminal_count or is_never_passed(full, packed, terminal)
    }

  claim stops_too(full, packed, job, steps)

  start = Position { stack: [0], rest: job }
  if after(full, start, steps) is some(at) and next_action(full, at) == Action.error {
    stacks_are_paths(full, job, steps)
    equivalence.an_image_keeps_up(full, packed, job, steps)
    prove is_never_passed(full, packed, at.rest[0])
    prove every later: Int {
      later < steps or is_held_at(packed, after(packed, start, later), at.rest)
    } by {
      if later >= steps { model.steps_add_up(packed, start, steps, later - steps) }
    }
  }
}
