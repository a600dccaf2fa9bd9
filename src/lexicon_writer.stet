// Writes the sections that lexicon.stet describes.
import ./grammar { Grammar }
import ./lexicon
import ./section_writer { put_bytes, put_numbers }
import ./sections
import ./terminals { Builtin }

pub fn put_lexicon(edit out: List<u8>, grammar: Grammar) {
  var spellings = List<u8>(), ends: List<u32> = [0]

  // With a third of the slots free, a search takes few probes.
  var slots = List.filled(grammar.literals.size * 3 / 2 + 1, u32(0))
  for index, literal in grammar.literals {
    spellings.extend(literal)
    ends.push(u32(spellings.size))

    var slot = lexicon.home_slot(literal, u32(slots.size))
    while slots[slot] != 0 { slot = (slot + 1) % slots.size }
    slots[slot] = u32(index + 1)
  }

  has_newline = grammar.rules.any(rule => rule.right.has(Int(Builtin.newline)))
  var flags: List<u32> = [u32(Int(has_newline))]
  if grammar.error_terminal() is not none { flags.push(1) }
  put_numbers(edit out, flags)
  put_bytes(edit out, spellings)
  put_numbers(edit out, ends)
  put_numbers(edit out, slots)
}

// Returns a lexicon with no image around it, for use with the full tables.
pub fn lexicon_alone(grammar: Grammar) -> List<u8> {
  var out = List<u8>()
  put_lexicon(edit out, grammar)
  out.grow_by(sections.margin, 0)
  out
}
