import random
import ./plain_displacement

// Overlays the rows, and compares that with the plain version.
fn overlay_of(rows: [List<Entry>], width: Size) -> Overlay {
  var added = Rows()
  for row in rows { added.add(row) }
  packed = overlay(added, width)
  expect packed == plain_displacement.overlay(rows, width)
  packed
}

fn row_of(columns: [Size]) -> List<Entry> {
  columns.map(column => Entry { column: u32(column), value: u32(100 + column) })
}

test "an overlay, worked by hand" {
  rows = [row_of([1]), row_of([0, 2, 5]), row_of([]), row_of([0, 2]), row_of([1])]
  expect overlay_of(rows, 6) == Overlay {
    bases: [3, 0, 2, 1, 3],
    checks: [0, 0, 2, 2, 1, 5],
    values: [100, 100, 102, 102, 101, 105],
  }
}

fn expect_exact(rows: [List<Entry>], width: Size) {
  packed = overlay_of(rows, width)
  for number, row in rows {
    found = List.filled_by(width, column => column).filter_map(column => {
      slot = Int(packed.bases[number]) + column
      if packed.checks.get(slot) != u8(column % 255) { return none }
      Entry { column: u32(column), value: packed.values[slot] }
    })

    expect found == row
  }
}

test "a row finds all of its own entries, and none of another's" (seed: u64) {
  var rng = random.new(seed), rows = List<List<Entry>>()
  width = [1, 7, 64, 255, 256, 600][rng.below(6)]
  for _ in 0..rng.below(25) {
    var row = List<Entry>()
    density = rng.float().powi(3)
    for column in 0..width {
      if rng.chance(density) {
        row.push(Entry { column: u32(column), value: u32(rng.below(3)) })
      }
    }

    rows.push(row)
  }

  expect_exact(rows, width)
}

test "rows that are wider than a check byte can count aren't mixed up" {
  // Side by side, these would take every base in turn, and so be 255 apart.
  column = each(0, 255, 599)
  expect_exact(
    List.filled_by(300, value => [Entry { column: u32(column), value: u32(value) }].list()),
    600,
  )
}
