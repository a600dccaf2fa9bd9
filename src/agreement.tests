import ./automaton
import ./fixtures { image_of, states_of, tables_of }
import ./lists { Lists }
import ./notation
import ./packer

type Change = rule_size | action | error | default_reduction | other_reduction | goto

fn changed<T: Plain>(lists: Lists<T>, change: fn(T) -> T?) -> Lists<T> {
  var result = Lists<T>()
  for list in 0..lists.size() { result.add(lists.at(list).filter_map(change)) }
  result
}

test "an image doesn't agree with tables that differ from its own in one way" {
  grammar = notation.read(`e : e "+" NAME | NAME ;`)
  states = states_of(grammar)
  var tables = tables_of(grammar)
  packed = image.open(packer.pack(grammar, tables))
  expect check(tables, packed)

  name = try grammar.names.find("NAME")
  after_name = states[0].successors[name]
  match each(Change.all) {
    :rule_size => tables.rules[1].size = 2
    :action => tables.cells = changed(tables.cells, cell => Cell { ..cell, action: :shift(9) })
    :error =>
      tables.cells = changed(tables.cells, cell => if cell.terminal == name { none } else { cell })
    :default_reduction => tables.sole_reductions[after_name] = none
    :other_reduction => tables.sole_reductions[after_name] = full.SoleReduction { rule: 1, set: 1 }
    :goto =>
      tables.gotos = changed(tables.gotos, goto => automaton.Transition { ..goto, target: 9 })
  }

  expect not check(tables, packed)
}

test "an image doesn't know the tokens of another grammar" {
  text = `e : "cut" "<=" ;`
  words = image.open(image_of(text)).lexicon
  expect check_lexicon(notation.read(text), words)

  other = each(
    `e : "cut" ;`,
    `e : "<=" "cut" ;`,
    `e : "cut" "<" ;`,
    `e : "cut" "<=" "x" ;`,
    `e : "cut" "<=" NEWLINE ;`,
    `e : "cut" "<=" %error ;`,
  )
  expect not check_lexicon(notation.read(other), words)
}
