import random
import ./automaton
import ./fixtures { states_of }
import ./lr1_model
import ./notation
import ./plain_automaton
import ./plain_lookaheads
import ./random_grammars

// Each reduction as (state, rule, terminal).
fn real_reductions(grammar: Grammar) -> Set<(Int, Int, Int)> {
  machine = automaton.build(grammar)
  lookaheads = find(grammar, machine)
  var found = Set<(Int, Int, Int)>()
  for state in 0..machine.state_count() {
    for rule in machine.finished.at(state) {
      set = lookaheads.sets.at(lookaheads.numbers[finished_at(machine, u32(state), rule)])
      sparse_sets.for_each(set, terminal => found.add((state, rule, terminal)))
    }
  }

  found
}

fn plain_reductions(grammar: Grammar) -> Set<(Int, Int, Int)> {
  var found = Set<(Int, Int, Int)>()
  for state, reductions in plain_lookaheads.find(grammar, plain_automaton.build(grammar)) {
    for rule, lookaheads in reductions {
      for terminal in lookaheads.iter() { found.add((state, rule, terminal)) }
    }
  }

  found
}

// LALR(1) by its definition: the canonical LR(1) states, merged where they have the same rules and
// dots. It also checks that each LR(0) state has those rules and dots.
fn merged_reductions(grammar: Grammar) -> Set<(Int, Int, Int)> {
  states = states_of(grammar)
  cores = states.map(state => Set.of(state.items.map(item => (item.rule, item.dot))))
  var found = Set<(Int, Int, Int)>()
  for items in lr1_model.all_states(grammar) {
    core = Set.of(items.map(item => (item.rule, item.dot)))
    state = cores.find(core) else panic("the LR(0) automaton lacks a state")
    for item in items {
      if item.dot == grammar.rules[item.rule].right.size {
        found.add((state, item.rule, item.lookahead))
      }
    }
  }

  found
}

test "a grammar that's LALR(1) but not SLR(1) doesn't reduce on = at the start of a job" {
  grammar = notation.read(`s : l "=" r | r ; l : "*" r | NAME ; r : l ;`)
  states = states_of(grammar)
  after_l = states[0].successors[try grammar.names.find("l")]
  found =
    real_reductions(grammar).keys().filter(((state, rule, _)) => (state, rule) == (after_l, 5))
  expect found == [(after_l, 5, Int(Builtin.end))]
  expect real_reductions(grammar) == merged_reductions(grammar)
}

test "the lookaheads are those of the merged canonical LR(1) states" (seed: u64) {
  var rng = random.new(seed)
  for _ in 0..5 {
    grammar = random_grammars.any_grammar(edit rng)
    expect real_reductions(grammar) == merged_reductions(grammar)
    expect real_reductions(grammar) == plain_reductions(grammar)
  }
}
