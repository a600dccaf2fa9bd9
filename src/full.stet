// The full LALR(1) tables, which have no defaults. Nearly all of their cells are errors, and those
// aren't stored.
import ./analysis
import ./automaton { Automaton, Transition }
import ./grammar { Grammar, Precedence, Symbol, start_rule }
import ./lists { Lists }
import ./lookaheads { Lookaheads }
import ./sparse_sets { Word }
import ./tables { Action, RuleShape, Tables }

pub data Cell { terminal: u32, action: Action }

// A state's only reduction, and the number of the set of terminals that it's made on. Most states
// that reduce have one of these, which saves listing a cell for each terminal.
pub data SoleReduction { rule: u32, set: u32 }

pub data FullTables {
  terminal_count: Size,
  nonterminal_count: Size,
  rules: List<RuleShape>,
  cells: Lists<Cell>,                     // by state, in order
  sole_reductions: List<SoleReduction?>,  // by state
  sets: Lists<Word>,
  gotos: Lists<Transition>,  // by state, in order
}

pub fn FullTables.state_count(self) -> Size { @sole_reductions.size }

pub FullTables is Tables {
  fn action(self, state: u32, terminal: u32) -> Action? {
    if state >= @state_count() or terminal >= @terminal_count { return none }
    cells = try @cells.get(state)
    at = cells.partition_point(cell => cell.terminal < terminal)
    if cells.get(at) is some(cell) and cell.terminal == terminal { return cell.action }
    sole = @sole_reductions[state] else return Action.error
    if sparse_sets.has(try @sets.get(sole.set), terminal) { :reduce(sole.rule) } else { :error }
  }

  fn goto(self, state: u32, nonterminal: u32) -> u32? {
    if state >= @state_count() or nonterminal >= @nonterminal_count { return none }
    (gotos, symbol) = (try @gotos.get(state), @terminal_count + nonterminal)
    goto = try gotos.get(gotos.partition_point(goto => goto.symbol < symbol))
    if goto.symbol == symbol { goto.target } else { none }
  }

  fn rule(self, rule: u32) -> RuleShape? { @rules.get(rule) }
}

// The size of a plain array of all the cells, each in as few whole bytes as any action fits in.
pub fn FullTables.byte_size(self) -> Int {
  cell_size = u64(@state_count() + @rules.size - 1).bit_width().ceil_div(8)
  cell_size * @state_count() * (@terminal_count + @nonterminal_count)
}

// All that a state could do on one terminal.
pub data Choices { shift: u32?, rules: List<Int> }

pub data Conflict { state: Int, terminal: Symbol, choices: Choices }
pub data Conflicts { all: List<Conflict> }

// The terminal is a lookahead of one of the rules that the state has finished, by its position.
spec fn is_lookahead(
  machine: Automaton,
  found: Lookaheads,
  state: Int,
  at: Int,
  terminal: u32,
) -> Bool {
  require 0 <= state < machine.finished.size()

  found.numbers.get(machine.finished.start_of(state) + at) is some(set)
    and set < found.sets.size()
    and sparse_sets.has(found.sets.at(set), terminal)
}

// The state could reduce by two rules, or it could both shift and reduce, and precedence is silent.
spec fn has_conflict(
  grammar: Grammar,
  machine: Automaton,
  found: Lookaheads,
  state: Int,
  terminal: u32,
) -> Bool {
  if not 0 <= state < min(machine.finished.size(), machine.shifts.size()) { return false }
  can_shift = any shift in machine.shifts.at(state) { shift.symbol == terminal }
  any at, rule in machine.finished.at(state) {
    is_lookahead(machine, found, state, at, terminal)
      and ((any other in 0..at { is_lookahead(machine, found, state, other, terminal) })
        or can_shift and not have_precedences(grammar, rule, terminal))
  }
}

spec fn have_precedences(grammar: Grammar, rule: Int, terminal: Int) -> Bool {
  0 <= rule < grammar.rules.size
    and grammar.rules[rule].precedence is not none
    and 0 <= terminal < grammar.precedences.size
    and grammar.precedences[terminal] is not none
}

spec fn has_no_conflict(
  grammar: Grammar,
  machine: Automaton,
  found: Lookaheads,
  state: Int,
) -> Bool {
  every terminal: u32 { not has_conflict(grammar, machine, found, state, terminal) }
}

// `machine` has to be the grammar's automaton.
pub fn build(grammar: Grammar, machine: Automaton) -> FullTables fails Conflicts | analysis.Flaw {
  // No conflict is settled silently, whichever way a state's row is made.
  claim if succeeds {
    every state in 0..machine.state_count() {
      has_no_conflict(grammar, machine, lookaheads.find(grammar, machine), state)
    }
  }

  found = lookaheads.find(grammar, machine)
  var cells = Lists<Cell>(), conflicts = List<Conflict>(), sole_reductions = List<SoleReduction?>()
  var chooser = Chooser(grammar.terminal_count())
  cells.reserve(machine.state_count(), machine.shifts.items.size * 5 / 4)
  sole_reductions.reserve(machine.state_count())
  for state in 0..machine.state_count() {
    // Until a conflict is listed, no state so far has had one.
    invariant if conflicts.is_empty() {
      every done in 0..state { has_no_conflict(grammar, machine, found, done) }
    }

    sole = sole_reduction(machine, found, state)
    if sole is not none or machine.finished.at(state).is_empty() {
      for shift in machine.shifts.at(state) {
        cells.push(Cell { terminal: shift.symbol, action: :shift(shift.target) })
      }
    } else {
      chooser.add_row(grammar, machine, found, state, edit cells, edit conflicts)
    }

    cells.end_list()
    sole_reductions.push(sole)
  }

  if not conflicts.is_empty() { fail Conflicts { all: conflicts } }
  if analysis.find_loop(grammar) is some(flaw) { fail flaw }
  terminal_count = grammar.terminal_count()
  FullTables {
    terminal_count,
    nonterminal_count: grammar.symbol_count() - terminal_count,
    rules: grammar.rules.map(rule => {
      RuleShape { nonterminal: u32(rule.left - terminal_count), size: u32(rule.right.size) }
    }),
    cells,
    sole_reductions,
    sets: found.sets,
    gotos: machine.gotos,
  }
}

// Returns none unless the state has just one reduction, and can't shift any of its lookaheads.
fn sole_reduction(machine: Automaton, found: Lookaheads, state: Int) -> SoleReduction? {
  require 0 <= state < min(machine.finished.size(), machine.shifts.size())
  claim if result is some(sole) {
    machine.finished.at(state) == [sole.rule] and every shift in machine.shifts.at(state) {
      not is_lookahead(machine, found, state, 0, shift.symbol)
    }
  }

  [rule] = machine.finished.at(state) else return none
  set = found.numbers[machine.finished.start_of(state)]
  words = found.sets.at(set)
  if rule == start_rule or words.is_empty() { return none }
  if machine.shifts.at(state).any(shift => sparse_sets.has(words, shift.symbol)) { return none }
  SoleReduction { rule, set }
}

// Scratch space. `targets` is by terminal, and is all none between one row and the next.
type Chooser {
  wanted: sparse_sets.Builder,
  terminals: List<u32> = [],
  targets: List<u32?>,
  choices: Choices = Choices { shift: none, rules: [] },
}

fn Chooser.new(terminal_count: Size) -> Chooser {
  Chooser {
    wanted: sparse_sets.Builder(terminal_count),
    targets: List.filled(terminal_count, none),
  }
}

// Adds a cell or a conflict for each terminal that the state has a use for, in order.
fn Chooser.add_row(
  edit self,
  grammar: Grammar,
  machine: Automaton,
  found: Lookaheads,
  state: Int,
  edit cells: Lists<Cell>,
  edit conflicts: List<Conflict>,
) {
  require 0 <= state < min(machine.finished.size(), machine.shifts.size())
  claim if conflicts.is_empty() {
    (old conflicts).is_empty() and has_no_conflict(grammar, machine, found, state)
  }

  shifts = machine.shifts.at(state)
  for at, shift in shifts {
    invariant every earlier in 0..at { @targets.get(shifts[earlier].symbol) is some(some(_)) }

    @wanted.add(shift.symbol)
    @targets[shift.symbol] = shift.target
  }

  add_lookaheads(machine, found, state, edit @wanted)
  @wanted.drain_symbols(edit @terminals)
  for at, terminal in @terminals {
    invariant if conflicts.is_empty() {
      (old conflicts).is_empty() and every earlier in 0..at {
        not has_conflict(grammar, machine, found, state, @terminals[earlier])
      }
    }

    @choices.shift = @targets[terminal]
    list_reductions(machine, found, state, terminal, edit @choices.rules)
    if choose(grammar, terminal, @choices) is some(action) {
      cells.push(Cell { terminal, action })
    } else {
      conflicts.push(Conflict { state, terminal, choices: @choices })
    }
  }

  for shift in shifts { @targets[shift.symbol] = none }
}

inline fn add_lookaheads(
  machine: Automaton,
  found: Lookaheads,
  state: Int,
  edit wanted: sparse_sets.Builder,
) {
  require 0 <= state < machine.finished.size()
  claim every at in 0..machine.finished.at(state).size {
    every terminal: u32 {
      if is_lookahead(machine, found, state, at, terminal) { wanted.holds(terminal) }
    }
  }

  for at in 0..machine.finished.at(state).size {
    wanted.add_all(found.sets.at(found.numbers[machine.finished.start_of(state) + at]))
  }
}

// Of the first `count` finished rules, these are all that have the terminal as a lookahead.
spec fn are_reductions(
  machine: Automaton,
  found: Lookaheads,
  state: Int,
  terminal: u32,
  count: Int,
  rules: [Int],
) -> Bool {
  require 0 <= state < machine.finished.size(), count <= machine.finished.at(state).size

  every at in 0..count {
    if is_lookahead(machine, found, state, at, terminal) {
      rules.has(machine.finished.at(state)[at]) and every other in 0..at {
        if is_lookahead(machine, found, state, other, terminal) { rules.size > 1 }
      }
    }
  }
}

inline fn list_reductions(
  machine: Automaton,
  found: Lookaheads,
  state: Int,
  terminal: u32,
  edit rules: List<Int>,
) {
  require 0 <= state < machine.finished.size()
  claim are_reductions(machine, found, state, terminal, machine.finished.at(state).size, rules)

  rules.clear()
  for at, rule in machine.finished.at(state) {
    set = found.numbers[machine.finished.start_of(state) + at]
    if sparse_sets.has(found.sets.at(set), terminal) { rules.push(rule) }
  }
}

// Returns none for a conflict.
pub fn choose(grammar: Grammar, terminal: Symbol, choices: Choices) -> Action? {
  // It's a conflict exactly when there are two reductions, or there's a reduction and a shift that
  // don't both have a declared precedence.
  claim (result is none)
    == (choices.rules.size > 1
      or choices.rules.size == 1
        and choices.shift is not none
        and (grammar.rules[choices.rules[0]].precedence is none
          or grammar.precedences[terminal] is none))

  // A token that the state has some use for never gets a plain error, which packing would replace.
  claim (result == Action.error) == (choices.shift is none and choices.rules.is_empty())

  // Between a shift and a reduction, the higher precedence wins, and a tie goes by associativity.
  claim if choices.shift is some(target)
      and choices.rules.size == 1
      and grammar.rules[choices.rules[0]].precedence is some(rule)
      and grammar.precedences[terminal] is some(token) {
    (result == Action.shift(target))
        == (token.level > rule.level or token.level == rule.level and token.associativity == :right)
      and (result == Action.forbidden)
        == (token.level == rule.level and token.associativity == :nonassoc)
  }

  // It does nothing that wasn't one of the choices.
  claim match result {
    some(:shift(target)) => choices.shift == target
    some(:reduce(rule)) => choices.rules == [Int(rule)]
    some(:accept) => choices.rules == [start_rule] and choices.shift is none
    some(:forbidden) => choices.rules.size == 1 and choices.shift is not none
    some(:error) | none => true
  }

  match (choices.shift, choices.rules[..]) {
    (none, []) => :error
    (some(target), []) => :shift(target)
    (none, [rule]) => if rule == start_rule { :accept } else { :reduce(u32(rule)) }
    (some(target), [rule]) => {
      match winner(try grammar.rules[rule].precedence, try grammar.precedences[terminal]) {
        :rule => :reduce(u32(rule))
        :token => :shift(target)
        :neither => :forbidden
      }
    }
    else => none
  }
}

type Winner = rule | token | neither

fn winner(rule: Precedence, token: Precedence) -> Winner {
  if rule.level != token.level {
    return if rule.level > token.level { :rule } else { :token }
  }

  match token.associativity {
    :left => :rule
    :right => :token
    :nonassoc => :neither
  }
}
