// The full LALR(1) tables, with a cell for every state and symbol.
import ./analysis
import ./automaton { Automaton }
import ./grammar { Grammar, Precedence, Symbol, start_rule }
import ./lookaheads
import ./sparse_sets
import ./tables { Action, RuleShape, Tables }

pub data Row {
  actions: List<Action>,  // by terminal
  gotos: List<u32?>,      // by nonterminal
}

pub data FullTables { rows: List<Row>, rules: List<RuleShape> }

pub FullTables is Tables {
  fn action(self, state: u32, terminal: u32) -> Action? {
    (try @rows.get(state)).actions.get(terminal)
  }

  fn goto(self, state: u32, nonterminal: u32) -> u32? {
    try (try @rows.get(state)).gotos.get(nonterminal)
  }

  fn rule(self, rule: u32) -> RuleShape? { @rules.get(rule) }
}

// The size of a plain array of all the cells, each in as few whole bytes as any action fits in.
pub fn FullTables.byte_size(self) -> Int {
  cell_size = u64(@rows.size + @rules.size - 1).bit_width().ceil_div(8)
  cell_size * @rows.sum(row => row.actions.size + row.gotos.size)
}

// All that a state could do on one terminal.
pub data Choices { shift: u32?, rules: List<Int> }

pub data Conflict { state: Int, terminal: Symbol, choices: Choices }
pub data Conflicts { all: List<Conflict> }

// `machine` has to be the grammar's automaton.
pub fn build(grammar: Grammar, machine: Automaton) -> FullTables fails Conflicts | analysis.Flaw {
  states = machine.states(grammar)
  terminal_count = grammar.terminal_count()
  var rows = List<Row>(), conflicts = List<Conflict>()
  found = lookaheads.find(grammar, machine)
  for state in 0..states.size {
    targets = List.filled_by(grammar.symbol_count(), symbol => {
      states[state].successors.get(symbol).map(target => u32(target))
    })

    var actions = List<Action>()
    for terminal in 0..terminal_count {
      var choices = Choices { shift: targets[terminal], rules: [] }
      for at, rule in machine.finished.at(state) {
        set = found.sets.at(found.numbers[machine.finished.start_of(state) + at])
        if sparse_sets.has(set, u32(terminal)) { choices.rules.push(rule) }
      }

      if choose(grammar, terminal, choices) is some(action) {
        actions.push(action)
      } else {
        conflicts.push(Conflict { state, terminal, choices })
      }
    }

    rows.push(Row { actions, gotos: targets[terminal_count..] })
  }

  if not conflicts.is_empty() { fail Conflicts { all: conflicts } }
  if analysis.find_loop(grammar) is some(flaw) { fail flaw }
  rules = grammar.rules.map(rule => {
    RuleShape { nonterminal: u32(rule.left - terminal_count), size: u32(rule.right.size) }
  })

  FullTables { rows, rules }
}

// Returns none for a conflict.
fn choose(grammar: Grammar, terminal: Symbol, choices: Choices) -> Action? {
  // It's a conflict exactly when there are two reductions, or there's a reduction and a shift that
  // don't both have a declared precedence.
  claim (result is none)
    == (choices.rules.size > 1
      or choices.rules.size == 1
        and choices.shift is not none
        and (grammar.rules[choices.rules[0]].precedence is none
          or grammar.precedences[terminal] is none))

  // A token that the state has some use for never gets a plain error, which packing would replace.
  claim (result == Action.error) == (choices.shift is none and choices.rules.is_empty())

  match (choices.shift, choices.rules[..]) {
    (none, []) => :error
    (some(target), []) => :shift(target)
    (none, [rule]) => if rule == start_rule { :accept } else { :reduce(u32(rule)) }
    (some(target), [rule]) => {
      match winner(try grammar.rules[rule].precedence, try grammar.precedences[terminal]) {
        :rule => :reduce(u32(rule))
        :token => :shift(target)
        :neither => :forbidden
      }
    }
    else => none
  }
}

type Winner = rule | token | neither

fn winner(rule: Precedence, token: Precedence) -> Winner {
  if rule.level != token.level {
    return if rule.level > token.level { :rule } else { :token }
  }

  match token.associativity {
    :left => :rule
    :right => :token
    :nonassoc => :neither
  }
}
