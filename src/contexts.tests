import random
import ./fixtures { conflicts_of, states_of }
import ./full
import ./lr1_model
import ./notation
import ./random_grammars

// Whether a canonical LR(1) state belongs to the LR(0) state, and reduces each rule on the
// terminal.
fn Finder.suits(self, items: Set<lr1_model.Item>, conflict: full.Conflict, rules: [Int]) -> Bool {
  core = Set.of(@states[conflict.state].items.map(item => (item.rule, item.dot)))
  Set.of(items.map(item => (item.rule, item.dot))) == core and rules.all(rule => {
    dot = @grammar.rules[rule].right.size
    items.has(lr1_model.Item { rule, dot, lookahead: conflict.terminal })
  })
}

fn Finder.check(self, conflict: full.Conflict, rules: [Int]) {
  if @context(conflict.state, conflict.terminal, rules) is some(symbols) {
    var items = lr1_model.start(@grammar)
    for symbol in symbols { items = lr1_model.after(@grammar, items, symbol) }
    expect @suits(items, conflict, rules)
  } else {
    expect rules.size > 1
    expect not lr1_model.all_states(@grammar).any(items => @suits(items, conflict, rules))
  }
}

fn check_conflicts(grammar: Grammar) {
  states = states_of(grammar)
  finder = Finder(grammar, states)
  for conflict in conflicts_of(grammar) {
    rules = conflict.choices.rules
    for rule in rules { finder.check(conflict, [rule]) }
    for rule in rules[1..] { finder.check(conflict, [rules[0], rule]) }
  }
}

test "canonical LR(1) agrees with each context" (seed: u64) {
  var rng = random.new(seed)
  for _ in 0..3 {
    grammar = random_grammars.any_grammar(edit rng)
    check_conflicts(grammar) catch analysis.Flaw(flaw) { panic("no conflict, yet {flaw.message}") }
  }
}

test "a conflict that only comes from merging states has no context" {
  check_conflicts(notation.read("""
    s : "a" e "c" | "a" f "d" | "b" f "c" | "b" e "d" ;
    e : NAME ;
    f : NAME ;
    """))
}
