// Tests of the lathe's own job language, in examples/.
import random
import ./automaton
import ./controller { checked_verdict }
import ./full { FullTables }
import ./image
import ./notation
import ./packer
import ./plain_packer
import ./plain_tables

const grammar_file: [u8] = embed "../examples/lathe.grammar"
const job_file: [u8] = embed "../examples/spindle.job"

test "the lathe's grammar packs small, and its image judges edited jobs as its tables do" {
  set_time_limit(120s)
  grammar = notation.read(grammar_file.utf8_lossy())
  tables = full.build(grammar, automaton.build(grammar))
  bytes = packer.pack(grammar, tables)
  expect grammar.rules.size > 300 and bytes.size * 40 < tables.byte_size()
  expect bytes == plain_packer.pack(grammar, plain_tables.build(grammar))

  packed = image.open(bytes)
  expect checked_verdict(packed, packed.lexicon, job_file)
    == "accepted, with 286 tokens and 359 reductions"

  var rng = random.new(1), accepted = 0
  words = job_file.split(' ').list()
  for _ in 0..300 {
    var edited = copy words
    edited[rng.below(words.size)] = words[rng.below(words.size)]
    job = edited.map(word => word.list()).join(" ")
    answer = checked_verdict(packed, packed.lexicon, job)
    expect answer == checked_verdict(tables, packed.lexicon, job)
    accepted += Int(answer.starts_with("accepted"))
  }

  expect 10 < accepted < 290
}
