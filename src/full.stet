// The full LALR(1) tables, which have no defaults. Nearly all of their cells are errors, and those
// aren't stored.
import ./analysis
import ./automaton { Automaton, Transition }
import ./grammar { Grammar, Precedence, Symbol, start_rule }
import ./lists { Lists }
import ./lookaheads { Lookaheads }
import ./sparse_sets { Word }
import ./tables { Action, RuleShape, Tables }

pub data Cell { terminal: u32, action: Action }

// A state's only reduction, and the number of the set of terminals that it's made on. Most states
// that reduce have one of these, which saves listing a cell for each terminal.
pub data SoleReduction { rule: u32, set: u32 }

pub data FullTables {
  terminal_count: Size,
  nonterminal_count: Size,
  rules: List<RuleShape>,
  cells: Lists<Cell>,                     // by state, in order
  sole_reductions: List<SoleReduction?>,  // by state
  sets: Lists<Word>,
  gotos: Lists<Transition>,  // by state, in order
}

pub fn FullTables.state_count(self) -> Size { @sole_reductions.size }

pub FullTables is Tables {
  fn action(self, state: u32, terminal: u32) -> Action? {
    if state >= @state_count() or terminal >= @terminal_count { return none }
    cells = try @cells.get(state)
    at = cells.partition_point(cell => cell.terminal < terminal)
    if cells.get(at) is some(cell) and cell.terminal == terminal { return cell.action }
    sole = @sole_reductions[state] else return Action.error
    if sparse_sets.has(try @sets.get(sole.set), terminal) { :reduce(sole.rule) } else { :error }
  }

  fn goto(self, state: u32, nonterminal: u32) -> u32? {
    if state >= @state_count() or nonterminal >= @nonterminal_count { return none }
    (gotos, symbol) = (try @gotos.get(state), @terminal_count + nonterminal)
    goto = try gotos.get(gotos.partition_point(goto => goto.symbol < symbol))
    if goto.symbol == symbol { goto.target } else { none }
  }

  fn rule(self, rule: u32) -> RuleShape? { @rules.get(rule) }
}

// The size of a plain array of all the cells, each in as few whole bytes as any action fits in.
pub fn FullTables.byte_size(self) -> Int {
  cell_size = u64(@state_count() + @rules.size - 1).bit_width().ceil_div(8)
  cell_size * @state_count() * (@terminal_count + @nonterminal_count)
}

// All that a state could do on one terminal.
pub data Choices { shift: u32?, rules: List<Int> }

pub data Conflict { state: Int, terminal: Symbol, choices: Choices }
pub data Conflicts { all: List<Conflict> }

// `machine` has to be the grammar's automaton.
pub fn build(grammar: Grammar, machine: Automaton) -> FullTables fails Conflicts | analysis.Flaw {
  found = lookaheads.find(grammar, machine)
  var cells = Lists<Cell>(), conflicts = List<Conflict>()
  var terminals = sparse_sets.Builder(grammar.terminal_count())
  cells.reserve(machine.state_count(), machine.shifts.items.size * 5 / 4)
  sole_reductions = List.filled_by(machine.state_count(), state => {
    sole = sole_reduction(machine, found, state)
    if sole is not none or machine.finished.at(state).is_empty() {
      for shift in machine.shifts.at(state) {
        cells.push(Cell { terminal: shift.symbol, action: :shift(shift.target) })
      }
    } else {
      for_each_choice(machine, found, state, edit terminals, (terminal, choices) => {
        if choose(grammar, terminal, choices) is some(action) {
          cells.push(Cell { terminal, action })
        } else {
          conflicts.push(Conflict { state, terminal, choices })
        }
      })
    }

    cells.end_list()
    sole
  })

  if not conflicts.is_empty() { fail Conflicts { all: conflicts } }
  if analysis.find_loop(grammar) is some(flaw) { fail flaw }
  terminal_count = grammar.terminal_count()
  FullTables {
    terminal_count,
    nonterminal_count: grammar.symbol_count() - terminal_count,
    rules: grammar.rules.map(rule => {
      RuleShape { nonterminal: u32(rule.left - terminal_count), size: u32(rule.right.size) }
    }),
    cells,
    sole_reductions,
    sets: found.sets,
    gotos: machine.gotos,
  }
}

// Returns none unless the state has just one reduction, and can't shift any of its lookaheads.
fn sole_reduction(machine: Automaton, found: Lookaheads, state: Int) -> SoleReduction? {
  [rule] = machine.finished.at(state) else return none
  set = found.numbers[machine.finished.start_of(state)]
  words = found.sets.at(set)
  if rule == start_rule or words.is_empty() { return none }
  if machine.shifts.at(state).any(shift => sparse_sets.has(words, shift.symbol)) { return none }
  SoleReduction { rule, set }
}

// Visits each terminal that the state has a use for, in order. `terminals` is scratch space.
fn for_each_choice(
  machine: Automaton,
  found: Lookaheads,
  state: Int,
  edit terminals: sparse_sets.Builder,
  visit: fn(u32, Choices),
) {
  (shifts, rules) = (machine.shifts.at(state), machine.finished.at(state))
  sets = found.numbers[machine.finished.start_of(state)..][..rules.size]
  for shift in shifts { terminals.add(shift.symbol) }
  for set in sets { terminals.add_all(found.sets.at(set)) }

  var choices = Choices { shift: none, rules: [] }, next_shift = 0
  terminals.drain(word => sparse_sets.for_each([word], terminal => {
    choices.shift = none
    if shifts.get(next_shift) is some(shift) and shift.symbol == terminal {
      choices.shift = shift.target
      next_shift += 1
    }

    choices.rules.clear()
    for at, rule in rules {
      if sparse_sets.has(found.sets.at(sets[at]), terminal) { choices.rules.push(rule) }
    }

    visit(terminal, choices)
  }))
}

// Returns none for a conflict.
pub fn choose(grammar: Grammar, terminal: Symbol, choices: Choices) -> Action? {
  // It's a conflict exactly when there are two reductions, or there's a reduction and a shift that
  // don't both have a declared precedence.
  claim (result is none)
    == (choices.rules.size > 1
      or choices.rules.size == 1
        and choices.shift is not none
        and (grammar.rules[choices.rules[0]].precedence is none
          or grammar.precedences[terminal] is none))

  // A token that the state has some use for never gets a plain error, which packing would replace.
  claim (result == Action.error) == (choices.shift is none and choices.rules.is_empty())

  match (choices.shift, choices.rules[..]) {
    (none, []) => :error
    (some(target), []) => :shift(target)
    (none, [rule]) => if rule == start_rule { :accept } else { :reduce(u32(rule)) }
    (some(target), [rule]) => {
      match winner(try grammar.rules[rule].precedence, try grammar.precedences[terminal]) {
        :rule => :reduce(u32(rule))
        :token => :shift(target)
        :neither => :forbidden
      }
    }
    else => none
  }
}

type Winner = rule | token | neither

fn winner(rule: Precedence, token: Precedence) -> Winner {
  if rule.level != token.level {
    return if rule.level > token.level { :rule } else { :token }
  }

  match token.associativity {
    :left => :rule
    :right => :token
    :nonassoc => :neither
  }
}
