import random
import ./fixtures { conflicts_of, states_of }
import ./full { Conflict }
import ./lr1_model
import ./notation
import ./random_grammars

type Items = Set<lr1_model.Item>

fn Finder.items_after(self, symbols: [Symbol]) -> Items {
  var items = lr1_model.start(@grammar)
  for symbol in symbols { items = lr1_model.after(@grammar, items, symbol) }
  items
}

// Returns the LR(0) state that a canonical LR(1) state belongs to.
fn Finder.state_of(self, items: Items) -> Int? {
  core = Set.of(items.map(item => (item.rule, item.dot)))
  @states.find_where(state => Set.of(state.items.map(item => (item.rule, item.dot))) == core)
}

fn Finder.reduces_all(self, items: Items, rules: [Int], lookahead: Symbol) -> Bool {
  rules.all(rule => {
    items.has(lr1_model.Item { rule, dot: @grammar.rules[rule].right.size, lookahead })
  })
}

// Returns the state that the example leads to, where all of the rules have to be possible.
fn Finder.checked_state(self, example: Example, rules: [Int]) -> Int? {
  items = @items_after(example.symbols)
  expect @reduces_all(items, rules, example.terminal) and @state_of(items) is not none
  @state_of(items)
}

// Returns the states in which some input leaves both rules possible.
fn Finder.in_doubt(self, canonical: [Items], rules: [Int], terminal: Symbol) -> List<Int> {
  doubtful = canonical.filter(items => @reduces_all(items, rules, terminal))
  doubtful.filter_map(items => @state_of(items))
}

// A search from the conflict's own state finds an example exactly when that state has one.
fn Finder.check_state(self, canonical: [Items], conflict: Conflict, rules: [Int; 2]) {
  terminals = [conflict.terminal]
  var search = @new_search(terminals)
  found = @meet_first([@need_of(conflict.state, rules)], edit search, Int.max_value())
  expect (found is not none) == @in_doubt(canonical, rules, conflict.terminal).has(conflict.state)
  if found is some(example) { expect @checked_state(example, rules) == conflict.state }
}

// The earliest state in doubt on the first terminal is shown, or else the earliest on any other.
fn Finder.check_doubt(self, canonical: [Items], terminals: [Symbol], rules: [Int; 2]) {
  on_first = @in_doubt(canonical, rules, terminals[0]).min()
  on_any = terminals.flat_map(terminal => @in_doubt(canonical, rules, terminal)).min()
  var budget = 1_000_000
  doubt = @doubt(terminals, rules, edit budget)
  :shown(example) = doubt else {
    expect doubt == :ruled_out and on_any is none
    return
  }

  expect @checked_state(example, rules) == (on_first else on_any)
  expect terminals.has(example.terminal)
    and (example.terminal == terminals[0]) == (on_first is not none)
}

fn check_conflicts(grammar: Grammar) {
  states = states_of(grammar)
  finder = Finder(grammar, states)
  conflicts = conflicts_of(grammar)
  has_pairs = conflicts.any(conflict => conflict.choices.rules.size > 1)
  canonical = if has_pairs { lr1_model.all_states(grammar) } else { [] }
  var terminals_by_pair = Map<[Int; 2], Set<Symbol>>()
  for conflict in conflicts {
    (state, terminal, rules) = (conflict.state, conflict.terminal, conflict.choices.rules[..])
    for rule in rules {
      example = Example { symbols: finder.context(state, terminal, rule), terminal }
      expect finder.checked_state(example, [rule]) == state
    }

    for rule in rules[1..] {
      finder.check_state(canonical, conflict, [rules[0], rule])
      terminals_by_pair.get_or_insert([rules[0], rule], Set()).add(terminal)
    }
  }

  for pair, terminals in terminals_by_pair { finder.check_doubt(canonical, terminals.keys(), pair) }
}

test "canonical LR(1) agrees with each context and each doubt" (seed: u64) {
  var rng = random.new(seed)
  for _ in 0..3 {
    grammar = random_grammars.any_grammar(edit rng)
    check_conflicts(grammar) catch analysis.Flaw(flaw) { panic("no conflict, yet {flaw.message}") }
  }
}

test "a conflict that only comes from merging states leaves no input in doubt" {
  check_conflicts(notation.read("""
    s : "a" e "c" | "a" f "d" | "b" f "c" | "b" e "d" ;
    e : NAME ;
    f : NAME ;
    """))
}
