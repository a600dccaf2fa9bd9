// LALR(1) lookaheads, by the method of DeRemer and Pennello (1982).
//
// A "goto" is a state's transition on a nonterminal. What can follow one is what can be read
// straight after it, together with what can follow each goto whose rule it ends. A rule is reduced
// on whatever can follow the gotos that lead to it.
import graph { Graph }
import ./analysis
import ./automaton { Automaton, position }
import ./grammar { Grammar, start_rule }
import ./lists { Lists }
import ./sparse_sets { Builder, Word }
import ./terminals { Builtin }

// `numbers` says which of `sets` has the lookaheads for each of the automaton's finished rules.
pub data Lookaheads { sets: Lists<Word>, numbers: List<u32> }

// These are the numbers of the first two sets.
const empty_set: u32 = 0
const just_end: u32 = 1

pub fn find(grammar: Grammar, machine: Automaton) -> Lookaheads {
  var sets = Lists<Word>(), union = Builder(grammar.terminal_count())
  sets.reserve(machine.state_count(), 2 * machine.state_count())
  sets.end_list()
  sets.add([Word { index: 0, bits: u64(1) << Int(Builtin.end) }])

  nullable = analysis.nullable_symbols(grammar)
  readable = read_sets(grammar, machine, nullable, edit sets, edit union)
  (includes, lookbacks) = follow_rules(grammar, machine, nullable)
  own = machine.gotos.items.map(goto => readable[goto.target])
  follows = gather(includes.reversed(), own, edit sets, edit union)

  // Sort the gotos' sets by the finished rules that they're for.
  var ends = List.filled(machine.finished.items.size, u32(0)), total = u32(0)
  for finished in lookbacks.items { ends[finished] += 1 }
  for edit end in ends { total += replace(edit end, total) }
  var sorted = List.filled(total, empty_set)
  for goto, set in follows {
    for finished in lookbacks.at(goto) {
      sorted[ends[finished]] = set
      ends[finished] += 1
    }
  }

  // The rules of one nonterminal mostly have the same sets, which are then only joined once.
  var joined = List.filled(grammar.symbol_count(), Joined {})
  var numbers = List.filled_by(ends.size, finished => {
    (start, end) = (ends.get(finished - 1) else 0, ends[finished])
    edit last = joined[grammar.rules[machine.finished.items[finished]].left]
    if sorted[start..end] != sorted[last.start..last.end] {
      var join = Join {}
      for set in sorted[start..end] { join.add(set, sets, edit union) }
      last = Joined { start, end, set: join.finish(edit sets, edit union) }
    }

    last.set
  })

  numbers[finished_at(machine, final_state(grammar, machine), start_rule)] = just_end
  Lookaheads { sets, numbers }
}

// A run of set numbers, and the number of their union.
data Joined { start: u32 = 0, end: u32 = 0, set: u32 = empty_set }

// The state that has read a whole job.
fn final_state(grammar: Grammar, machine: Automaton) -> u32 {
  gotos = machine.gotos.at(0)
  gotos[position(gotos, grammar.rules[start_rule].right[0])].target
}

// Returns the position of one of a state's finished rules among those of all the states.
inline fn finished_at(machine: Automaton, state: u32, rule: Int) -> Int {
  var at = machine.finished.start_of(state)
  while machine.finished.items[at] != rule { at += 1 }
  at
}

// For each state that a goto leads to, returns the set of the terminals that it can shift, perhaps
// after some empty reductions.
fn read_sets(
  grammar: Grammar,
  machine: Automaton,
  nullable: [Bool],
  edit sets: Lists<Word>,
  edit union: Builder,
) -> List<u32> {
  final = final_state(grammar, machine)
  var shifted = List.filled(machine.state_count(), empty_set)
  for goto in machine.gotos.items {
    if shifted[goto.target] != empty_set { continue }
    for shift in machine.shifts.at(goto.target) { union.add(shift.symbol) }
    if goto.target == final { union.add_all(sets.at(just_end)) }
    union.drain(word => sets.push(word))
    shifted[goto.target] = sets.end_list()
  }

  reads = Graph.filled_by(machine.state_count(), (edit reads, state) => {
    for goto in machine.gotos.at(state) {
      if nullable[goto.symbol] { reads.add(goto.target) }
    }
  })

  gather(reads, shifted, edit sets, edit union)
}

// Follows each rule from each goto on its left side, to the state that reduces it. Returns a graph
// from each goto to those that can end its rules, and for each goto the finished rules it reaches.
fn follow_rules(grammar: Grammar, machine: Automaton, nullable: [Bool]) -> (Graph, Lists<u32>) {
  var edges = Graph.new(), lookbacks = Lists<u32>(), paths = last_paths(grammar, nullable)
  all_gotos = machine.gotos.items
  lookbacks.reserve(all_gotos.size, all_gotos.sum(goto => grammar.rules_of[goto.symbol].size))

  // By symbol, the origin's transition on it.
  var first_steps = List.filled(grammar.symbol_count(), Step {})
  for origin in 0..machine.state_count() {
    gotos = machine.gotos.at(origin)
    if gotos.is_empty() { continue }
    for shift in machine.shifts.at(origin) { first_steps[shift.symbol].target = shift.target }
    for at, goto in gotos {
      first_steps[goto.symbol] = Step {
        target: goto.target,
        goto: u32(machine.gotos.start_of(origin) + at),
      }
    }

    for goto in gotos {
      for rule in grammar.rules_of[goto.symbol] {
        edit path = paths.steps[paths.starts[rule]..paths.starts[rule + 1]]
        var state = u32(origin), is_known = false
        for at, edit known in path {
          if not is_known {
            step = if at == 0 {
              first_steps[known.symbol]
            } else {
              step_on(grammar, machine, state, known.symbol)
            }

            is_known = step.target == known.step.target
            known.step = step
            state = step.target
          }

          if known.can_end_rule { edges.add(known.step.goto) }
        }

        if not is_known {
          paths.finished[rule] = u32(finished_at(machine, state, rule))
        }

        lookbacks.push(paths.finished[rule])
      }

      edges.end_node()
      lookbacks.end_list()
    }
  }

  (edges, lookbacks)
}

// A transition. `goto` is its position among all the gotos, if it's one of those.
data Step { target: u32 = 0, goto: u32 = 0 }

inline fn step_on(grammar: Grammar, machine: Automaton, state: u32, symbol: u32) -> Step {
  transitions = if grammar.is_terminal(symbol) { machine.shifts } else { machine.gotos }
  at = transitions.start_of(state) + position(transitions.at(state), symbol)
  Step { target: transitions.items[at].target, goto: u32(at) }
}

// `can_end_rule` is true of a nonterminal if the rest of its rule can be empty.
data PathStep { symbol: u32, can_end_rule: Bool, step: Step = Step {} }

// The path that each rule took when it was last followed, and where it was finished. Paths
// from different states soon meet, and from there on they're the same. No step leads to state 0.
data Paths { steps: List<PathStep> = [], starts: List<u32> = [0], finished: List<u32> }

fn last_paths(grammar: Grammar, nullable: [Bool]) -> Paths {
  var paths = Paths { finished: List.filled(grammar.rules.size, 0) }
  paths.steps.reserve(grammar.rules.sum(rule => rule.right.size))
  for rule in grammar.rules {
    last_needed = rule.right.find_last_where(symbol => not nullable[symbol]) else 0
    for at, symbol in rule.right {
      can_end_rule = at >= last_needed and not grammar.is_terminal(symbol)
      paths.steps.push(PathStep { symbol: u32(symbol), can_end_rule })
    }

    paths.starts.push(u32(paths.steps.size))
  }

  paths
}

// Takes the number of each node's set, and adds to that set those of all the nodes that it reaches.
fn gather(
  edges: Graph,
  take numbers: List<u32>,
  edit sets: Lists<Word>,
  edit union: Builder,
) -> List<u32> {
  // A component comes after all those that it can reach, so their sets are complete by then.
  components = edges.strongly_connected_components()
  for component in 0..components.count {
    var join = Join {}
    for node in components.members(component) {
      join.add(numbers[node], sets, edit union)
      for successor in edges.successors(node) { join.add(numbers[successor], sets, edit union) }
    }

    set = join.finish(edit sets, edit union)
    for node in components.members(component) { numbers[node] = set }
  }

  numbers
}

// A union of sets. It's just the first of them, until there's another to add to that.
type Join { first: u32 = empty_set, has_others: Bool = false }

inline fn Join.add(edit self, set: u32, sets: Lists<Word>, edit others: Builder) {
  if @first == empty_set {
    @first = set
  } else if set != @first and set != empty_set {
    others.add_all(sets.at(set))
    @has_others = true
  }
}

inline fn Join.finish(self, edit sets: Lists<Word>, edit others: Builder) -> u32 {
  if not @has_others { return @first }
  others.add_all(sets.at(@first))
  others.drain(word => sets.push(word))
  sets.end_list()
}
