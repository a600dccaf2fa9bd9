import ./automaton
import ./notation
import ./packer

type Change = rule_size | action | error | default_reduction | goto

test "an image doesn't agree with tables that differ from its own in one way" {
  grammar = notation.read(`e : e "+" NAME | NAME ;`)
  states = automaton.build(grammar).states(grammar)
  var tables = full.build(grammar, automaton.build(grammar))
  bytes = packer.pack(grammar, tables)
  packed = image.open(bytes)
  expect check(tables, packed)

  name = try grammar.names.find("NAME")
  after_name = states[0].successors[name]
  match each(Change.all) {
    :rule_size => tables.rules[1].size = 2
    :action => tables.rows[0].actions[name] = :shift(9)
    :error => tables.rows[0].actions[name] = :error
    :default_reduction => tables.rows[after_name].actions.fill(:error)
    :goto => tables.rows[0].gotos[1] = 9
  }

  expect not check(tables, packed)
}
