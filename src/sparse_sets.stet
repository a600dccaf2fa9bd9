// Sets of symbols, as the words of a bit set that aren't zero, in order. A large grammar has
// thousands of symbols, but those in one set are mostly near each other.

// Bit k stands for the symbol 64 * index + k.
pub data Word { index: u32, bits: u64 }

pub inline fn for_each(set: [Word], visit: fn(u32)) {
  for word in set {
    var bits = word.bits
    while bits != 0 {
      visit(word.index * 64 + u32(bits.trailing_zeros()))
      bits &= bits - 1
    }
  }
}

pub fn has(set: [Word], symbol: u32) -> Bool {
  word = set.get(set.partition_point(word => word.index < symbol / 64)) else return false
  word.index == symbol / 64 and (word.bits >> (symbol % 64)) & 1 == 1
}

// A set that's being put together. `used` has a bit for each of `words` that may not be zero.
pub type Builder { words: List<u64>, used: List<u64> }

pub fn Builder.new(symbol_count: Size) -> Builder {
  word_count = symbol_count.ceil_div(64)
  Builder { words: List.filled(word_count, 0), used: List.filled(word_count.ceil_div(64), 0) }
}

pub inline fn Builder.has(self, symbol: u32) -> Bool {
  (@words[symbol / 64] >> (symbol % 64)) & 1 == 1
}

pub inline fn Builder.add(edit self, symbol: u32) {
  @add_word(Word { index: symbol / 64, bits: u64(1) << (symbol % 64) })
}

pub inline fn Builder.remove(edit self, symbol: u32) {
  @words[symbol / 64] &= ~(u64(1) << (symbol % 64))
}

pub inline fn Builder.add_all(edit self, set: [Word]) {
  for word in set { @add_word(word) }
}

inline fn Builder.add_word(edit self, word: Word) {
  @used[word.index / 64] |= u64(1) << (word.index % 64)
  @words[word.index] |= word.bits
}

// Passes on the set's words in order, and leaves it empty.
pub inline fn Builder.drain(edit self, visit: fn(Word)) {
  for group in 0..@used.size {
    for_each([Word { index: u32(group), bits: replace(edit @used[group], 0) }], index => {
      bits = replace(edit @words[index], 0)
      if bits != 0 { visit(Word { index, bits }) }
    })
  }
}

test "a set has what was added and not removed, in order" (added: List<u16>, removed: u16) {
  var builder = Builder(1 << 16), set = List<Word>(), found = List<u16>()
  for symbol in added + [removed] { builder.add(symbol) }
  builder.remove(removed)
  builder.drain(word => set.push(word))
  builder.drain(_ => panic("a drained set is empty"))
  for_each(set, symbol => found.push(u16(symbol)))
  expect found == Set.of(added.filter(symbol => symbol != removed)).keys().sorted()
  expect found.all(symbol => has(set, symbol))
  expect not has(set, removed)
}
