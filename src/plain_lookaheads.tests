// DeRemer and Pennello's method on maps and bit sets. lookaheads.stet has to give the same sets.
import bitset { BitSet }
import graph { Graph }
import ./analysis
import ./automaton { State }
import ./grammar { Grammar, Symbol, start_rule }
import ./terminals { Builtin }

// The terminals on which a state can reduce each of its finished rules.
pub type Reductions = Map<Int, BitSet>

// Numbers each goto, by its state and its nonterminal.
type Gotos = Map<(Int, Symbol), Int>

// Returns each state's reductions.
pub fn find(grammar: Grammar, states: [State]) -> List<Reductions> {
  var gotos = Gotos()
  for number, state in states {
    for symbol, _ in state.successors {
      if not grammar.is_terminal(symbol) { gotos[(number, symbol)] = gotos.size }
    }
  }

  // Follow each rule from each goto on its left side, to the state that reduces it.
  nullable = analysis.nullable_symbols(grammar)
  var includes = List.filled(gotos.size, List<Int>()), lookbacks = List<Lookback>()
  for (origin, left), goto in gotos {
    for rule in grammar.rules_of[left] {
      right = grammar.rules[rule].right
      last_needed = right.find_last_where(symbol => not nullable[symbol]) else 0
      var state = origin
      for at, symbol in right {
        if at >= last_needed and not grammar.is_terminal(symbol) {
          includes[gotos[(state, symbol)]].push(goto)
        }

        state = states[state].successors[symbol]
      }

      lookbacks.push(Lookback { state, rule, goto })
    }
  }

  follows = gather(includes, read_sets(grammar, states, gotos, nullable))
  var reductions = List.filled(states.size, Reductions())
  for lookback in lookbacks {
    reductions[lookback.state]
      .get_or_insert_by(lookback.rule, () => BitSet.new())
      .add_all(follows[lookback.goto])
  }

  final_state = states[0].successors[start_symbol(grammar)]
  reductions[final_state][start_rule] = BitSet.of([Int(Builtin.end)])
  reductions
}

// Reducing the rule in the state can lead to the goto.
data Lookback { state: Int, rule: Int, goto: Int }

fn start_symbol(grammar: Grammar) -> Symbol { grammar.rules[start_rule].right[0] }

// Returns the terminals that can be shifted after each goto, perhaps after some empty reductions.
fn read_sets(grammar: Grammar, states: [State], gotos: Gotos, nullable: [Bool]) -> List<BitSet> {
  var shifted = List.filled(gotos.size, BitSet.new()), reads = List.filled(gotos.size, List<Int>())
  for (origin, nonterminal), goto in gotos {
    target = states[origin].successors[nonterminal]
    for symbol, _ in states[target].successors {
      if grammar.is_terminal(symbol) {
        shifted[goto].add(symbol)
      } else if nullable[symbol] {
        reads[goto].push(gotos[(target, symbol)])
      }
    }
  }

  shifted[gotos[(0, start_symbol(grammar))]].add(Int(Builtin.end))
  gather(reads, shifted)
}

// Adds to each node's set those of all the nodes that it can reach.
fn gather(successors: [List<Int>], take sets: List<BitSet>) -> List<BitSet> {
  // A component comes after all those that it can reach, so their sets are complete by then.
  components = Graph.of_lists(successors).strongly_connected_components()
  for component in 0..components.count {
    var union = BitSet.new()
    for node in components.members(component) {
      union.add_all(sets[node])
      for successor in successors[node] { union.add_all(sets[successor]) }
    }

    for node in components.members(component) { sets[node] = union }
  }

  sets
}
