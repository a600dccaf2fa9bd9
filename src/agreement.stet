// Compares an image with the full tables, so that no cell of either goes unchecked. The packer can
// then be as clever as it likes, since nothing that it gets wrong is written out.
import ./full { Cell, FullTables }
import ./image { Image, check_byte }
import ./tables { Action }

// The image has every rule, action and goto of the full tables. Where they have a plain error, it
// has the state's default, which is an error too, or one of that state's own reductions.
pub spec fn agree(full: FullTables, packed: Image) -> Bool {
  (every rule in 0..full.rules.size { packed.rule(u32.wrap(rule)) == full.rules[rule] })
    and every state in 0..full.state_count() { row_agrees(full, packed, u32.wrap(state)) }
}

spec fn row_agrees(full: FullTables, packed: Image, state: u32) -> Bool {
  (every terminal in 0..full.terminal_count {
    wanted = full.action(state, u32.wrap(terminal))
    found = packed.action(state, u32.wrap(terminal))
    found == wanted
      or wanted == Action.error
        and found is some(:reduce(_))
        and any other in 0..full.terminal_count { full.action(state, u32.wrap(other)) == found }
  })
    and every nonterminal in 0..full.nonterminal_count {
      if full.goto(state, u32.wrap(nonterminal)) is some(target) {
        packed.goto(state, u32.wrap(nonterminal)) == target
      }
    }
}

pub fn check(full: FullTables, packed: Image) -> Bool {
  tested claim if result { agree(full, packed) }

  for rule, shape in full.rules {
    if packed.rule(u32(rule)) != shape { return false }
  }

  var columns = Columns(full.terminal_count)
  for state in 0..full.state_count() {
    if not check_row(full, packed, u32(state), edit columns) { return false }
  }

  true
}

// The cells that the full tables list are looked up as the parser would. All the others have to be
// left to the default, so none of their slots may have its column's check byte.
inline fn check_row(full: FullTables, packed: Image, state: u32, edit columns: Columns) -> Bool {
  cells = full.cells.at(state)
  default = packed.default_action(state) else return false
  is_right_default = match full.sole_reductions[state] {
    some(sole) => default == :reduce(sole.rule) and not full.sets.at(sole.set).is_empty()
    none => default == :error or cells.any(cell => cell.action == default)
  }

  is_right_default
    and cells.all(cell => packed.action(state, cell.terminal) == cell.action)
    and not columns.has_stray(packed.action_checks(state) else return false, cells)
    and full.gotos.at(state).all(goto => {
      packed.goto(state, u32(goto.symbol - full.terminal_count)) == goto.target
    })
}

// By terminal, its check byte, and a 1 unless the row that's being checked lists it.
// Half of all rows list nothing and share a place, so `empty_row` remembers one that passed.
type Columns { checks: List<u8>, is_unlisted: List<u8>, empty_row: Size? = none }

fn Columns.new(count: Size) -> Columns {
  checks = List.filled_by(count, terminal => check_byte(u32(terminal)))
  Columns { checks, is_unlisted: List.filled(count, 1) }
}

// `slots` has the image's check bytes from the row's base to their end, so its size tells the base.
inline fn Columns.has_stray(edit self, slots: [u8], cells: [Cell]) -> Bool {
  if cells.is_empty() and @empty_row == slots.size { return false }
  for cell in cells { @is_unlisted[cell.terminal] = 0 }
  size = min(slots.size, @checks.size)
  has_stray = matches_any(slots[..size], @checks[..size], @is_unlisted[..size])
  for cell in cells { @is_unlisted[cell.terminal] = 1 }
  if cells.is_empty() and not has_stray { @empty_row = slots.size }
  has_stray
}

simd fn matches_any(slots: [u8], checks: [u8], counts: [u8]) -> Bool {
  require checks.size == slots.size, counts.size == slots.size

  var found = u8(0)
  for at in 0..slots.size {
    found |= if slots[at] == checks[at] { counts[at] } else { 0 }
  }

  found != 0
}
