// Row displacement that searches from the start for every row. displacement.stet has to agree.
import ./displacement { Entry, Overlay }
import ./image { check_byte, free_check }

// Each row's columns have to be below `width`.
pub fn overlay(rows: [List<Entry>], width: Size) -> Overlay {
  var overlay = Overlay { bases: List.filled(rows.size, u32(0)), checks: [], values: [] }
  var space = Space { width }, base_of = Map<List<Entry>, u32>()

  // The fullest rows are the hardest to fit, so they go first and the rest fill their gaps. Equal
  // rows share a base.
  for number in rows.sorted_indexes((a, b) => a.size > b.size) {
    row = rows[number]
    overlay.bases[number] = base_of.get_or_insert_by(row, () => {
      base = space.first_fit(row)
      space.occupy(row, base)
      store(edit overlay, row, base)
      u32(base)
    })
  }

  overlay
}

fn store(edit overlay: Overlay, row: [Entry], base: Size) {
  for entry in row {
    slot = base + entry.column
    overlay.checks.grow_to(slot + 1, free_check)
    overlay.values.grow_to(slot + 1, 0)
    overlay.checks[slot] = check_byte(entry.column)
    overlay.values[slot] = entry.value
  }
}

// The slots that are full, and the bases that no other row may have.
type Space { width: Size, slots: Bits = Bits {}, bases: Bits = Bits {} }

// Returns the lowest base at which the row fits. It tries 64 bases at a time.
fn Space.first_fit(self, row: [Entry]) -> Size {
  var first: Size = 0
  loop {
    var fitting = ~@bases.window(first)
    for entry in row {
      if fitting == 0 { break }
      fitting &= ~@slots.window(first + entry.column)
    }

    if fitting != 0 { return first + fitting.trailing_zeros() }
    first += 64
  }
}

fn Space.occupy(edit self, row: [Entry], base: Size) {
  for entry in row { @slots.set(base + entry.column) }

  // Two rows would mistake each other's entries if they had the same base. Check bytes repeat every
  // 255 columns, so they also would if they overlapped and their bases were a multiple of 255
  // apart.
  @bases.set(base)
  for distance in free_check..@width by free_check {
    @bases.set(base + distance)
    if distance <= base { @bases.set(base - distance) }
  }
}

// An endless string of bits, which start out clear. A BitSet can't read 64 of them at once.
type Bits { words: List<u64> = [] }

fn Bits.set(edit self, at: Size) {
  // The spare word lets `window` read two at a time.
  @words.grow_to(at / 64 + 2, 0)
  @words[at / 64] |= u64(1) << (at % 64)
}

// Returns the 64 bits from `first` on.
inline fn Bits.window(self, first: Size) -> u64 {
  word = first / 64
  if word + 1 >= @words.size { return 0 }
  shift = first % 64
  (@words[word] >> shift) | ((@words[word + 1] <<% 1) <<% (63 - shift))
}
