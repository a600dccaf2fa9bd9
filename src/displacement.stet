// Row displacement: sparse rows are slid over one another until their entries fall in free slots
// of one shared array. A row's entry for a column is in the slot at the row's base plus the column,
// and it's the row's own if that slot's check byte is the column's.
import ./image { check_byte, free_check }
import ./interner { Interner }

pub data Entry { column: u32, value: u32 }

// The rows to overlay. Equal rows share a base, so only one of them is kept.
pub type Rows { distinct: Interner<Entry> = Interner(), numbers: List<u32> = [] }

pub fn Rows.new() -> Rows { Rows {} }

// The entries have to be in the order of their columns.
pub inline fn Rows.add(edit self, row: [Entry]) {
  @numbers.push(@distinct.number(row, entry => (u64(entry.column) << 32) | entry.value))
}

// `bases` is by row, and the others are by slot. Any slot past their end is free.
pub data Overlay { bases: List<u32>, checks: List<u8>, values: List<u32> }

// Each row's columns have to be below `width`.
pub fn overlay(rows: Rows, width: Size) -> Overlay {
  distinct = rows.distinct
  var space = Space(width), bases = List.filled(distinct.size(), u32(0)), slot_count = 0

  // The space only gets fuller, so a row can't fit below an earlier one with the same columns.
  var patterns = Interner<u32>(), lowest = List<u32>(), columns = List<u32>()

  // The fullest rows are the hardest to fit, so they go first and the rest fill their gaps.
  var order = List.filled_by(distinct.size(), number => u32(number))
  order.sort_by_int(number => width - distinct.at(number).size)
  for number in order {
    columns.clear()
    for entry in distinct.at(number) { columns.push(entry.column) }
    pattern = patterns.number(columns, column => column)
    lowest.grow_to(pattern + 1, 0)

    base = space.first_fit(columns, lowest[pattern])
    space.occupy(columns, base)
    bases[number] = u32(base)
    lowest[pattern] = u32(base)
    if columns.last() is some(last) { slot_count = max(slot_count, base + last + 1) }
  }

  var checks = List.filled(slot_count, u8(free_check)), values = List.filled(slot_count, u32(0))
  for number, base in bases {
    for entry in distinct.at(number) {
      checks[base + entry.column] = check_byte(entry.column)
      values[base + entry.column] = entry.value
    }
  }

  Overlay { bases: rows.numbers.map(number => bases[number]), checks, values }
}

// Bases are tried a block at a time, with a bit for each in this many words.
const block_words = 8
const block_size = 64 * block_words

// A bit for each slot that's full, and for each base that no other row may have. Both lists reach
// far enough past the last of those for any row to fit. No word of `bases` before `first_open` has
// a clear bit.
type Space { width: Size, slots: List<u64> = [], bases: List<u64> = [], first_open: Size = 0 }

fn Space.new(width: Size) -> Space {
  var space = Space { width }
  space.reach_past(0)
  space
}

inline fn Space.reach_past(edit self, base: Size) {
  size = (base + 2 * @width + block_size) / 64 + 2
  if size > @slots.size {
    @slots.grow_to(size * 2, 0)
    @bases.grow_to(size * 2, 0)
  }
}

// Returns the lowest base at which the columns fit. None below `lowest` may.
simd fn Space.first_fit(self, columns: [u32], lowest: Size) -> Size {
  var first = max(lowest / 64, @first_open)
  loop {
    var taken = [u64(0); block_words]
    bases = @bases[first..][..block_words]
    for k in 0..block_words { taken[k] = bases[k] }

    var at = 0
    while at < columns.size and not is_full(taken) {
      mark_clashes(edit taken, @slots, first, columns[at])
      at += 1
    }

    if not is_full(taken) {
      for k in 0..block_words {
        if ~taken[k] != 0 { return (first + k) * 64 + (~taken[k]).trailing_zeros() }
      }
    }

    first += block_words
  }
}

inline fn is_full(block: [u64; block_words]) -> Bool {
  var clear = u64(0)
  for k in 0..block_words { clear |= ~block[k] }
  clear == 0
}

// Marks each base, in the block that begins at word `first`, that puts the column in a full slot.
inline fn mark_clashes(edit taken: [u64; block_words], slots: [u64], first: Size, column: u32) {
  words = slots[first + column / 64..][..block_words + 1]
  shift = Int(column % 64)
  for k in 0..block_words {
    taken[k] |= (words[k] >> shift) | ((words[k + 1] <<% 1) <<% (63 - shift))
  }
}

fn Space.occupy(edit self, columns: [u32], base: Size) {
  @reach_past(base)
  for column in columns { set_bit(edit @slots, base + column) }

  // Two rows would mistake each other's entries if they had the same base. Check bytes repeat every
  // 255 columns, so they also would if they overlapped and their bases were a multiple of 255
  // apart.
  below = min(base, max(@width - 1, 0)) / free_check * free_check
  for blocked in base - below..base + max(@width, 1) by free_check { set_bit(edit @bases, blocked) }
  while ~@bases[@first_open] == 0 { @first_open += 1 }
}

inline fn set_bit(edit words: [u64], at: Size) { words[at / 64] |= u64(1) << (at % 64) }
