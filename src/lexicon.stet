// A grammar's literals, as the controller looks them up in an image. They take four sections:
//
//   numbers   1 if the grammar uses NEWLINE, and 0 if line breaks are blanks. Only if it uses
//             `%error` is there a second number, which is 1
//   bytes     the literals' spellings, one after another
//   numbers   0, and then where each spelling ends
//   numbers   a hash table with linear probing, of literals counted from 1, with 0 for a free slot
must not panic

import fnv
import ./sections { Malformed, Numbers, Reader }
import ./terminals { Builtin, first_literal, punctuation }

pub type Lexicon {
  pub readonly has_newline: Bool,
  has_error: Bool,
  pub readonly longest_punctuation: Size,
  spellings: [u8],
  ends: Numbers,
  slots: Numbers,
} where ends.size >= 1
  claim every literal in 0..@ends.size - 1 {
    is_sound(@spellings, @ends, literal, @longest_punctuation)
  }

spec fn is_sound(spellings: [u8], ends: Numbers, literal: Size, longest_punctuation: Int) -> Bool {
  spelling_of(spellings, ends, literal) is some(spelling)
    and (spelling.size <= longest_punctuation or spelling.find_in(punctuation) is none)
}

pub fn read(edit reader: Reader) -> Lexicon fails Malformed {
  flags = reader.numbers()
  has_newline = (flags.get(0) else fail Malformed {}) == 1
  has_error = flags.get(1) == 1
  spellings = reader.bytes()
  ends = reader.numbers()
  slots = reader.numbers()
  if ends.size == 0 { fail Malformed {} }

  var longest_punctuation: Size = 0
  for literal in 0..Int(ends.size) - 1 {
    spelling = spelling_of(spellings, ends, literal) else fail Malformed {}
    if not terminals.is_literal(spelling) { fail Malformed {} }
    if spelling.find_in(punctuation) is not none and spelling.size > longest_punctuation {
      longest_punctuation = spelling.size
    }
  }

  Lexicon { has_newline, has_error, longest_punctuation, spellings, ends, slots }
}

// Opens a lexicon that has no image around it.
pub fn open(bytes: [u8]) -> Lexicon fails Malformed {
  var reader = Reader(bytes)
  read(edit reader)
}

// Counts the terminals that a job's tokens can be, which leaves out `%error`.
pub fn Lexicon.job_terminal_count(self) -> Size { first_literal + Int(@ends.size) - 1 }

// Returns none unless the grammar uses `%error`.
pub fn Lexicon.error_terminal(self) -> u32? {
  // So the tokeniser never finds it, and it's never among the terminals that are expected.
  claim if result is some(terminal) { terminal >= @job_terminal_count() }

  if @has_error { u32.of(@job_terminal_count()) } else { none }
}

// Returns none unless the terminal is a literal.
pub inline fn Lexicon.spelling(self, terminal: Size) -> [u8]? {
  claim (result is not none) == (first_literal <= terminal < @job_terminal_count())

  if terminal < first_literal {
    none
  } else {
    spelling_of(@spellings, @ends, terminal - first_literal)
  }
}

inline fn spelling_of(spellings: [u8], ends: Numbers, literal: Size) -> [u8]? {
  from spellings

  spellings.slice(try ends.get(literal), try ends.get(literal + 1))
}

// Where the search for a spelling starts.
pub inline fn home_slot(spelling: [u8], slot_count: u32) -> Size {
  // FNV's high bits hardly depend on the last byte, so they're mixed once more.
  hash = fnv.hash_32(spelling) *% 0x9e37_79b1
  Int((u64(hash) * u64(slot_count)) >> 32)
}

// Returns the terminal of the literal that's spelled this way.
pub inline fn Lexicon.find(self, spelling: [u8]) -> u32? {
  claim if result is some(terminal) {
    first_literal <= terminal < @job_terminal_count() and @spelling(terminal) == spelling
  }

  claim if spelling.size > @longest_punctuation and punctuation.has(spelling[0]) { result is none }

  var slot = home_slot(spelling, @slots.size)
  for _ in 0..@slots.size {
    entry = try @slots.get(slot)
    if entry == 0 { break }
    terminal = Int(entry) - 1 + first_literal
    if @spelling(terminal) == spelling { return u32.of(terminal) }
    slot = if slot + 1 == @slots.size { 0 } else { slot + 1 }
  }

  none
}
