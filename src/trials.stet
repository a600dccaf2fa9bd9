// Finds out what could come next on a stack of states, without changing it.
//
// A terminal's reductions can go all the way down a deep stack. So trials that would make the same
// ones make them together, and only once.
must only panic explicitly

import ./parser { LoopWatch }
import ./sections { Malformed }
import ./tables { Tables }

// A stack that has the real one's first `floor` states, then `between`, and then `top`.
data Trial { floor: Size, between: List<u32> = [], top: u32, watch: LoopWatch = LoopWatch() }

fn Trial.new(states: [u32]) -> Trial {
  require states.size >= 1
  claim result.floor < states.size

  Trial { floor: states.size - 1, top: states[states.size - 1] }
}

inline fn Trial.reduce<T: Tables>(edit self, tables: T, states: [u32], rule: u32) {
  proved require @floor <= states.size
  claim @floor <= old @floor

  shape = tables.rule(rule) else fail Malformed {}
  @between.push(@top)
  depth = @floor + @between.size - shape.size
  if depth < 1 { fail Malformed {} }
  @floor = min(@floor, depth)
  @between.truncate(depth - @floor)

  exposed = @between.last() else states[depth - 1]
  @top = tables.goto(exposed, shape.nonterminal) else fail Malformed {}
  if @watch.sees_loop(depth, exposed, @top) { fail Malformed {} }
}

// Whether the terminal would be shifted or accepted, after its reductions.
pub fn can_come_next<T: Tables>(tables: T, states: [u32], terminal: u32) -> Bool {
  require states.size >= 1

  var trial = Trial(states)
  while tables.action(trial.top, terminal) is some(:reduce(rule)) {
    trial.reduce(tables, states, rule)
  }

  parser.takes(tables, trial.top, terminal)
}

// Terminals that have all called for the same reductions so far.
data Group { terminals: List<u32>, trial: Trial }

spec fn Group.fits(self, depth: Int, terminal_count: Int) -> Bool {
  @trial.floor <= depth and are_below(@terminals, terminal_count)
}

spec fn are_below(terminals: [u32], count: Int) -> Bool {
  every terminal in terminals { terminal < count }
}

// Returns those of the first `count` terminals that can come next, in order.
pub fn expected<T: Tables>(tables: T, states: [u32], count: Size) -> List<u32> {
  require states.size >= 1
  claim if succeeds {
    every terminal in result { terminal < count }
  }

  var terminals = List<u32>()
  for number in 0..count { terminals.push(u32.of(number) else fail Malformed {}) }
  var taken = List<u32>(), groups: List<Group> = [Group { terminals, trial: Trial(states) }]
  while groups.pop() is some(group) {
    invariant every each in groups { each.fits(states.size, count) }

    groups.append(group.follow(tables, states, proof_only(count), edit taken))
  }

  taken.sorted()
}

// Reduces for as long as the terminals agree, and returns the groups that they then part into. Any
// that's shifted or accepted on the way is added to `taken`.
fn Group.follow<T: Tables>(
  take self,
  tables: T,
  states: [u32],
  _count: ProofOnly<Int>,
  edit taken: List<u32>,
) -> List<Group> {
  proved require @fits(states.size, _count) and are_below(taken, _count)
  claim if succeeds {
    are_below(taken, _count) and every group in result { group.fits(states.size, _count) }
  }

  var agreed = Map<u32, u32>()  // by state, the rule that they all reduce by
  loop {
    invariant @fits(states.size, _count) and are_below(taken, _count)

    top = @trial.top
    if agreed.get(top) is some(rule) {
      @trial.reduce(tables, states, rule)
      continue
    }

    var by_rule = Map<u32, List<u32>>()
    for terminal in @terminals {
      invariant are_below(taken, _count) and every _, alike in by_rule { are_below(alike, _count) }

      if tables.action(top, terminal) is some(:reduce(rule)) {
        by_rule.get_or_insert(rule, []).push(terminal)
      } else if parser.takes(tables, top, terminal) {
        taken.push(terminal)
      }
    }

    [only] = by_rule.entry_list()
      else return by_rule.values().map(terminals => Group { terminals, trial: @trial })

    agreed[top] = only.key
    @terminals = only.value
  }
}

// Returns the fewest states to pop that let the terminal come next, or none if no number will do.
//
// It tries every number in one sweep down the stack. Trials that come to have the same state on the
// same floor will end alike, so only the one with the fewest pops goes on.
pub fn fewest_pops<T: Tables>(tables: T, states: [u32], terminal: u32) -> Size? fails Malformed {
  claim if succeeds and result is some(pops) { pops < states.size }

  var fewest: Size = states.size, is_malformed = false
  var waiting = Map<Size, Map<u32, Size>>()  // pops, by floor and then by the state on it
  for floor in reverse 0..states.size {
    var here = waiting.swap_remove(floor) else Map()
    _ = here.get_or_insert(states[floor], states.size - 1 - floor)
    for top, pops in here {
      if pops > fewest { continue }
      descent = descend(tables, states[..floor], top, terminal) catch Malformed {} {
        Descent.malformed
      }

      match descent {
        :lower(next_floor, next_top) => {
          edit least = waiting.get_or_insert(next_floor, Map()).get_or_insert(next_top, pops)
          least = min(least, pops)
        }
        :taken | :malformed => {
          fewest = pops
          is_malformed = descent == :malformed
        }
        :rejected => {}
      }
    }

    if fewest < states.size and waiting.is_empty() { break }
  }

  if is_malformed { fail Malformed {} }
  if fewest < states.size { fewest } else { none }
}

type Descent = lower(floor: Size, top: u32) | taken | rejected | malformed

// Makes a terminal's reductions until one of them pops a state that's `below`.
fn descend<T: Tables>(tables: T, below: [u32], top: u32, terminal: u32) -> Descent {
  var trial = Trial { floor: below.size, top }
  while tables.action(trial.top, terminal) is some(:reduce(rule)) {
    trial.reduce(tables, below, rule)
    if trial.floor < below.size { return :lower(trial.floor, trial.top) }
  }

  if parser.takes(tables, trial.top, terminal) { :taken } else { :rejected }
}
