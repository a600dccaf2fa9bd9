// The full tables with every cell written out. full.stet has to give the same cells and conflicts.
import ./analysis
import ./full { Choices, Conflict, Conflicts, choose }
import ./grammar { Grammar }
import ./plain_automaton
import ./plain_lookaheads
import ./tables { Action, RuleShape, Tables }

pub data Row {
  actions: List<Action>,  // by terminal
  gotos: List<u32?>,      // by nonterminal
}

pub data PlainTables { rows: List<Row>, rules: List<RuleShape> }

pub PlainTables is Tables {
  fn action(self, state: u32, terminal: u32) -> Action? {
    (try @rows.get(state)).actions.get(terminal)
  }

  fn goto(self, state: u32, nonterminal: u32) -> u32? {
    try (try @rows.get(state)).gotos.get(nonterminal)
  }

  fn rule(self, rule: u32) -> RuleShape? { @rules.get(rule) }
}

pub fn build(grammar: Grammar) -> PlainTables fails Conflicts | analysis.Flaw {
  states = plain_automaton.build(grammar)
  terminal_count = grammar.terminal_count()
  var rows = List<Row>(), conflicts = List<Conflict>()
  for state, reductions in plain_lookaheads.find(grammar, states) {
    targets = List.filled_by(grammar.symbol_count(), symbol => {
      states[state].successors.get(symbol).map(target => u32(target))
    })

    var actions = List<Action>()
    for terminal in 0..terminal_count {
      rules = reductions.filter_map((rule, set) => if set.has(terminal) { rule } else { none })
      choices = Choices { shift: targets[terminal], rules: rules.sorted() }
      if choose(grammar, terminal, choices) is some(action) {
        actions.push(action)
      } else {
        conflicts.push(Conflict { state, terminal, choices })
      }
    }

    rows.push(Row { actions, gotos: targets[terminal_count..] })
  }

  if not conflicts.is_empty() { fail Conflicts { all: conflicts } }
  if analysis.find_loop(grammar) is some(flaw) { fail flaw }
  rules = grammar.rules.map(rule => {
    RuleShape { nonterminal: u32(rule.left - terminal_count), size: u32(rule.right.size) }
  })

  PlainTables { rows, rules }
}
