import random
import ./fixtures { sample_grammar, tables_of }
import ./image
import ./lists { Lists }
import ./notation
import ./packer
import ./random_grammars
import ./sparse_sets { Word }

test "the lathe's image stops every bad job at the token where its full tables do" {
  set_time_limit(120s)
  grammar = notation.read(sample_grammar)
  tables = tables_of(grammar)
  bytes = packer.pack(grammar, tables)
  expect are_harmless(tables, image.open(bytes))
}

test "so does any grammar's" (seed: u64, has_precedence: Bool, has_error: Bool) {
  var rng = random.new(seed)
  for _ in 0..5 {
    (grammar, tables) = random_grammars.good_grammar(edit rng, has_precedence, has_error)
    bytes = packer.pack(grammar, tables)
    expect are_harmless(tables, image.open(bytes))
  }
}

test "a lookahead that's missing is found, though the image still agrees cell by cell" {
  grammar =
    notation.read(`s : list "x" | list "y" ; list : %empty | list item ; item : "(" NAME ")" ;`)
  var tables = tables_of(grammar)
  missing = u64(1) << try grammar.names.find(each(`"x"`, `"y"`, `"("`))
  var sets = Lists<Word>()
  for set in 0..tables.sets.size() {
    sets.add(tables.sets.at(set).map(word => Word { ..word, bits: word.bits & ~missing }))
  }

  tables.sets = sets
  bytes = packer.pack(grammar, tables)
  expect not are_harmless(tables, image.open(bytes))
}
