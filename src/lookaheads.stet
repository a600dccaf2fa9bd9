// LALR(1) lookaheads, by the method of DeRemer and Pennello (1982).
//
// A "goto" is a state's transition on a nonterminal. What can follow one is what can be read
// straight after it, together with what can follow each goto whose rule it ends. A rule is reduced
// on whatever can follow the gotos that lead to it.
import graph { Graph }
import ./analysis
import ./automaton { Automaton, position }
import ./grammar { Grammar, start_rule }
import ./lists { Lists }
import ./sparse_sets { Builder, Word }
import ./terminals { Builtin }

// `numbers` says which of `sets` has the lookaheads for each of the automaton's finished rules.
pub data Lookaheads { sets: Lists<Word>, numbers: List<u32> }

// These are the numbers of the first two sets.
const empty_set: u32 = 0
const just_end: u32 = 1

pub fn find(grammar: Grammar, machine: Automaton) -> Lookaheads {
  var sets = Lists<Word>(), union = Builder(grammar.terminal_count())
  sets.end_list()
  sets.add([Word { index: 0, bits: u64(1) << Int(Builtin.end) }])

  nullable = analysis.nullable_symbols(grammar)
  readable = read_sets(grammar, machine, nullable, edit sets, edit union)
  goto_count = machine.gotos.items.size
  var own = machine.gotos.items.map(goto => readable[goto.target])
  own.grow_by(machine.finished.items.size, empty_set)
  own[goto_count + finished_at(machine, final_state(grammar, machine), start_rule)] = just_end

  var numbers = gather(flows(grammar, machine, nullable).reversed(), own, edit sets, edit union)
  Lookaheads { sets, numbers: numbers.split_off(goto_count) }
}

// The state that has read a whole job.
fn final_state(grammar: Grammar, machine: Automaton) -> u32 {
  gotos = machine.gotos.at(0)
  gotos[position(gotos, grammar.rules[start_rule].right[0])].target
}

// Returns the position of one of a state's finished rules among those of all the states.
inline fn finished_at(machine: Automaton, state: u32, rule: Int) -> Int {
  var at = machine.finished.start_of(state)
  while machine.finished.items[at] != rule { at += 1 }
  at
}

// For each state that a goto leads to, returns the set of the terminals that it can shift, perhaps
// after some empty reductions.
fn read_sets(
  grammar: Grammar,
  machine: Automaton,
  nullable: [Bool],
  edit sets: Lists<Word>,
  edit union: Builder,
) -> List<u32> {
  final = final_state(grammar, machine)
  var shifted = List.filled(machine.state_count(), empty_set)
  for goto in machine.gotos.items {
    if shifted[goto.target] != empty_set { continue }
    for shift in machine.shifts.at(goto.target) { union.add(shift.symbol) }
    if goto.target == final { union.add_all(sets.at(just_end)) }
    union.drain(word => sets.push(word))
    shifted[goto.target] = sets.end_list()
  }

  reads = Graph.filled_by(machine.state_count(), (edit reads, state) => {
    for goto in machine.gotos.at(state) {
      if nullable[goto.symbol] { reads.add(goto.target) }
    }
  })

  gather(reads, shifted, edit sets, edit union)
}

// Returns a graph of the gotos and then the finished rules. An edge leads from a goto to each one
// that whatever follows it can also follow. They're found by following each of its nonterminal's
// rules to the state that reduces it.
fn flows(grammar: Grammar, machine: Automaton, nullable: [Bool]) -> Graph {
  (shifts, gotos) = (machine.shifts.items[..], machine.gotos.items[..])
  last_needed = grammar.rules.map(rule => {
    rule.right.find_last_where(symbol => not nullable[symbol]) else 0
  })

  // By symbol, where the origin's transition is in `shifts` or `gotos`.
  var edges = Graph.new(), first_steps = List.filled(grammar.symbol_count(), u32(0))
  for origin in 0..machine.state_count() {
    if machine.gotos.at(origin).is_empty() { continue }
    for at, shift in machine.shifts.at(origin) {
      first_steps[shift.symbol] = u32(machine.shifts.start_of(origin) + at)
    }

    for at, goto in machine.gotos.at(origin) {
      first_steps[goto.symbol] = u32(machine.gotos.start_of(origin) + at)
    }

    for goto in machine.gotos.at(origin) {
      for rule in grammar.rules_of[goto.symbol] {
        var state = u32(origin)
        for at, symbol in grammar.rules[rule].right {
          if grammar.is_terminal(symbol) {
            step = if at == 0 {
              Int(first_steps[symbol])
            } else {
              step_on(machine.shifts, state, symbol)
            }

            state = shifts[step].target
          } else {
            step = if at == 0 {
              Int(first_steps[symbol])
            } else {
              step_on(machine.gotos, state, symbol)
            }

            if at >= last_needed[rule] { edges.add(step) }
            state = gotos[step].target
          }
        }

        edges.add(gotos.size + finished_at(machine, state, rule))
      }

      edges.end_node()
    }
  }

  for _ in machine.finished.items { edges.end_node() }
  edges
}

inline fn step_on(transitions: Lists<automaton.Transition>, state: u32, symbol: Int) -> Int {
  transitions.start_of(state) + position(transitions.at(state), symbol)
}

// Takes the number of each node's set, and adds to that set those of all the nodes that it reaches.
fn gather(
  edges: Graph,
  take numbers: List<u32>,
  edit sets: Lists<Word>,
  edit union: Builder,
) -> List<u32> {
  // A component comes after all those that it can reach, so their sets are complete by then.
  components = edges.strongly_connected_components()
  for component in 0..components.count {
    // A set is shared for as long as there's no other to add to it.
    var first = empty_set, is_shared = true
    for node in components.members(component) {
      include(numbers[node], sets, edit first, edit is_shared, edit union)
      for successor in edges.successors(node) {
        include(numbers[successor], sets, edit first, edit is_shared, edit union)
      }
    }

    if not is_shared {
      union.add_all(sets.at(first))
      union.drain(word => sets.push(word))
      first = sets.end_list()
    }

    for node in components.members(component) { numbers[node] = first }
  }

  numbers
}

inline fn include(
  set: u32,
  sets: Lists<Word>,
  edit first: u32,
  edit is_shared: Bool,
  edit union: Builder,
) {
  if first == empty_set {
    first = set
  } else if set != first and set != empty_set {
    union.add_all(sets.at(set))
    is_shared = false
  }
}
