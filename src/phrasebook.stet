// Numbers phrases, which are runs of terminals.
must not panic

import ./interner { Interner }

pub type Phrase = u16

const max_phrases = 1 << 16

// The memo counts a phrase's terminals in a byte.
pub const max_phrase_size = 255

// A lexicon with more terminals than this leaves too few numbers for its phrases.
pub const max_terminals = 1 << 15

// The first phrases are the terminals by themselves.
pub type Phrasebook { pub readonly terminal_count: Size, phrases: Interner<u32> }
  claim 1 <= @terminal_count <= min(@phrases.size(), max_terminals)
    and @phrases.size() <= max_phrases
  claim @phrases.lists.items.size <= @phrases.size() * max_phrase_size
  claim every terminal in 0..@terminal_count { @phrases.at(terminal) == [u32(terminal)] }
  claim every phrase in 0..@phrases.size() { is_phrase(@phrases.at(phrase), @terminal_count) }

pub spec fn is_phrase(terminals: [u32], terminal_count: Int) -> Bool {
  terminals.size <= max_phrase_size and every terminal in terminals { terminal < terminal_count }
}

pub fn Phrasebook.new(terminal_count: Size) -> Phrasebook {
  require 1 <= terminal_count <= max_terminals
  claim result.terminal_count == terminal_count

  var phrases = Interner<u32>()
  for terminal in 0..terminal_count {
    invariant phrases.size() == terminal and phrases.lists.items.size == terminal
    invariant every earlier in 0..terminal { phrases.at(earlier) == [u32(earlier)] }

    _ = phrases.number([u32(terminal)], each => each)
  }

  Phrasebook { terminal_count, phrases }
}

pub fn Phrasebook.size(self) -> Int {
  claim @terminal_count <= result <= max_phrases

  @phrases.size()
}

pub inline fn Phrasebook.terminals(self, phrase: Int) -> [u32] {
  require 0 <= phrase < @size()
  claim is_phrase(result, @terminal_count)

  @phrases.at(phrase)
}

// The terminals of some phrases, one after another.
pub spec fn Phrasebook.spell_out(self, phrases: [Phrase]) -> [u32] {
  last = phrases.last() else return []
  @spell_out(phrases[..phrases.size - 1]) + if last < @size() { @terminals(last) } else { [] }
}

// This has all of the other's phrases, by the same numbers.
pub spec fn Phrasebook.extends(self, other: Phrasebook) -> Bool {
  @terminal_count == other.terminal_count
    and @size() >= other.size()
    and every phrase in 0..other.size() { @terminals(phrase) == other.terminals(phrase) }
}

// Returns none if the book is full, or the terminals don't make a phrase that it can hold.
pub fn Phrasebook.number(edit self, terminals: [u32]) -> Phrase? {
  claim @extends(old self)
  claim (result is not none)
    == (old @size() < max_phrases and is_phrase(terminals, @terminal_count))
  claim if result is some(phrase) { phrase < @size() and @terminals(phrase) == terminals }

  if @size() == max_phrases or terminals.size > max_phrase_size { return none }
  if terminals.any(terminal => terminal >= @terminal_count) { return none }
  u16(@phrases.number(terminals, terminal => terminal))
}
