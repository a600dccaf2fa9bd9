import random
import ./notation
import ./plain_automaton
import ./random_grammars

test "the dragon book's expression grammar has its twelve states" {
  grammar = notation.read(`e : e "+" t | t ; t : t "*" f | f ; f : "(" e ")" | NAME ;`)
  states = build(grammar).states(grammar)
  expect states.size == 12
  expect states.sum(state => state.successors.size) == 22

  open = try grammar.names.find(`"("`)
  inside = states[0].successors[open]
  expect states[inside].items.size == 7
  expect states[inside].successors[open] == inside
}

test "the same items, found in another order, are one state" {
  grammar = notation.read("""
    s : "p" x | "q" y ;
    x : a | b ;
    y : b | a ;
    a : NAME "m" ;
    b : NAME "n" ;
    """)
  states = build(grammar).states(grammar)
  after_name = Item { rule: 7, dot: 1 }
  expect states.count(state => state.items.has(after_name)) == 1
}

test "the states are the plain automaton's, in the same order" (seed: u64) {
  var rng = random.new(seed)
  for _ in 0..5 {
    grammar = random_grammars.any_grammar(edit rng)
    expect build(grammar).states(grammar) == plain_automaton.build(grammar)
  }
}
