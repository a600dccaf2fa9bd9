// Sets of symbols, as the words of a bit set that aren't zero, in order. A large grammar has
// thousands of symbols, but those in one set are mostly near each other.

import masks

// Bit k stands for the symbol 64 * index + k.
pub data Word { index: u32, bits: u64 }

spec fn Word.has(self, symbol: u32) -> Bool {
  @index == symbol / 64 and has_bit(@bits, symbol % 64)
}

pub inline fn for_each(set: [Word], visit: fn(u32)) {
  for word in set {
    var bits = word.bits
    while bits != 0 {
      visit(word.index * 64 + u32(bits.trailing_zeros()))
      bits &= bits - 1
    }
  }
}

pub fn has(set: [Word], symbol: u32) -> Bool {
  claim if result {
    any word in set { word.has(symbol) }
  }

  word = set.get(set.partition_point(word => word.index < symbol / 64)) else return false
  word.index == symbol / 64 and (word.bits >> (symbol % 64)) & 1 == 1
}

// A set that's being put together. `used` has a bit for each of `words` that may not be zero.
pub type Builder { words: List<u64>, used: List<u64> }

pub spec fn Builder.holds(self, symbol: u32) -> Bool {
  symbol / 64 < @words.size and has_bit(@words[symbol / 64], symbol % 64)
}

pub fn Builder.new(symbol_count: Size) -> Builder {
  word_count = symbol_count.ceil_div(64)
  Builder { words: List.filled(word_count, 0), used: List.filled(word_count.ceil_div(64), 0) }
}

pub inline fn Builder.has(self, symbol: u32) -> Bool {
  (@words[symbol / 64] >> (symbol % 64)) & 1 == 1
}

pub inline fn Builder.add(edit self, symbol: u32) {
  @add_word(Word { index: symbol / 64, bits: u64(1) << (symbol % 64) })
}

pub inline fn Builder.remove(edit self, symbol: u32) {
  @words[symbol / 64] &= ~(u64(1) << (symbol % 64))
}

pub inline fn Builder.add_all(edit self, set: [Word]) {
  claim every symbol: u32 {
    if (old self).holds(symbol) or has(set, symbol) { @holds(symbol) }
  }

  for at, word in set {
    invariant every earlier in 0..at {
      every symbol: u32 {
        if set[earlier].has(symbol) { @holds(symbol) }
      }
    }

    @add_word(word)
  }
}

inline fn Builder.add_word(edit self, word: Word) {
  claim every symbol: u32 {
    if (old self).holds(symbol) or word.has(symbol) { @holds(symbol) }
  }

  @used[word.index / 64] |= u64(1) << (word.index % 64)
  @words[word.index] |= word.bits
}

// Passes on the set's words in order, and leaves it empty.
pub inline fn Builder.drain(edit self, visit: fn(Word)) {
  for group in 0..@used.size {
    for_each([Word { index: u32(group), bits: replace(edit @used[group], 0) }], index => {
      bits = replace(edit @words[index], 0)
      if bits != 0 { visit(Word { index, bits }) }
    })
  }
}

// Like `drain`, but lists the symbols themselves. It looks at every word.
pub fn Builder.drain_symbols(edit self, edit symbols: List<u32>) {
  claim every symbol: u32 {
    if (old self).holds(symbol) { symbols.has(symbol) }
  }

  symbols.clear()
  for index, bits in @words {
    if bits != 0 { push_symbols(Word { index: u32(index), bits }, edit symbols) }
  }

  @drain(_ => {})
}

inline fn push_symbols(word: Word, edit symbols: List<u32>) {
  claim every symbol: u32 {
    if (old symbols).has(symbol) or word.has(symbol) { symbols.has(symbol) }
  }

  var left = word.bits
  while left != 0 {
    invariant every symbol: u32 {
      if (old symbols).has(symbol) or word.has(symbol) and not has_bit(left, symbol % 64) {
        symbols.has(symbol)
      }
    }

    symbols.push(word.index * 64 + u32(masks.first_set_bit(left)))
    left = masks.clear_first_set_bit(left)
  }
}

test "a set has what was added and not removed, in order" (added: List<u16>, removed: u16) {
  var builder = Builder(1 << 16), set = List<Word>(), found = List<u16>()
  for symbol in added + [removed] { builder.add(symbol) }
  builder.remove(removed)
  var other = copy builder, symbols = List<u32>()
  other.drain_symbols(edit symbols)
  other.drain(_ => panic("a drained set is empty"))
  builder.drain(word => set.push(word))
  builder.drain(_ => panic("a drained set is empty"))
  for_each(set, symbol => found.push(u16(symbol)))
  expect found == Set.of(added.filter(symbol => symbol != removed)).keys().sorted()
  expect found.all(symbol => has(set, symbol))
  expect symbols == found.map(symbol => u32(symbol))
  expect not has(set, removed)
}
