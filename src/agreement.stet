// Compares an image with the full tables, so that no cell of either goes unchecked. The packer can
// then be as clever as it likes, since nothing that it gets wrong is written out.
import ./full { Cell, FullTables }
import ./grammar { Grammar }
import ./image { Image, check_byte }
import ./lexicon { Lexicon }
import ./tables { Action }
import ./terminals { Builtin, first_literal }

// The image has every rule, action and goto of the full tables. Where they have a plain error, it
// has the state's default, which is an error too, or one of that state's own reductions.
pub spec fn agree(full: FullTables, packed: Image) -> Bool {
  (every rule in 0..full.rules.size { packed.rule(u32.wrap(rule)) == full.rules[rule] })
    and every state in 0..full.state_count() { row_agrees(full, packed, u32.wrap(state)) }
}

spec fn row_agrees(full: FullTables, packed: Image, state: u32) -> Bool {
  (every terminal in 0..full.terminal_count {
    cell_agrees(full, packed, state, u32.wrap(terminal))
  })
    and every nonterminal in 0..full.nonterminal_count {
      if full.goto(state, u32.wrap(nonterminal)) is some(target) {
        packed.goto(state, u32.wrap(nonterminal)) == target
      }
    }
}

spec fn cell_agrees(full: FullTables, packed: Image, state: u32, terminal: u32) -> Bool {
  wanted = full.action(state, terminal)
  found = packed.action(state, terminal)
  found == wanted
    or wanted == Action.error and found is some(:reduce(rule)) and reduces(full, state, rule)
}

spec fn reduces(full: FullTables, state: u32, rule: u32) -> Bool {
  any terminal: u32 { full.action(state, terminal) == Action.reduce(rule) }
}

pub proof fn actions_agree(full: FullTables, packed: Image, state: u32, terminal: u32) {
  require agree(full, packed)
  claim if full.action(state, terminal) is some(action) and action != :error {
    packed.action(state, terminal) == action
  }

  if state < full.state_count() and terminal < full.terminal_count {
    prove row_agrees(full, packed, u32.wrap(Int(state)))
  }
}

pub proof fn gotos_agree(full: FullTables, packed: Image, state: u32, nonterminal: u32) {
  require agree(full, packed)
  claim if full.goto(state, nonterminal) is some(target) {
    packed.goto(state, nonterminal) == target
  }

  if state < full.state_count() { prove row_agrees(full, packed, u32.wrap(Int(state))) }
}

pub fn check(full: FullTables, packed: Image) -> Bool {
  claim if result { agree(full, packed) }

  for rule, shape in full.rules {
    if packed.rule(u32(rule)) != shape { return false }
  }

  var slots = Slots(packed.checks, full.terminal_count)
  for state in 0..full.state_count() {
    if not check_row(full, packed, u32(state), edit slots) { return false }
  }

  true
}

// The cells that the full tables list are looked up as the parser would. All the others have to be
// left to the default, so none of their slots may have its column's check byte.
fn check_row(full: FullTables, packed: Image, state: u32, edit slots: Slots) -> Bool {
  proved require state < full.state_count()
  proved require slots.checks == packed.checks and slots.wanted.size == full.terminal_count
  claim slots.checks == packed.checks and slots.wanted.size == full.terminal_count
  claim if result { row_agrees(full, packed, state) }

  cells = full.cells.get(state) else return false
  default = packed.default_action(state) else return false
  base = packed.action_base(state) else return false
  is_own_default(full, state, default)
    and has_cells(full, packed, state, cells)
    and not slots.has_stray(base, cells)
    and has_gotos(full, packed, state)
}

spec fn suits_as_default(full: FullTables, state: u32, default: Action) -> Bool {
  (default == :error or default is :reduce(rule) and reduces(full, state, rule))
    and if full.sole_reductions[state] is some(sole) {
      default == :reduce(sole.rule) and full.sets.get(sole.set) is not none
    }
}

spec fn is_listed(cells: [Cell], terminal: Int) -> Bool {
  any cell in cells { cell.terminal == terminal }
}

spec fn lists_alike(full: FullTables, packed: Image, state: u32, cells: [Cell]) -> Bool {
  every cell in cells {
    packed.action(state, cell.terminal) == full.action(state, cell.terminal)
  }
}

inline fn is_own_default(full: FullTables, state: u32, default: Action) -> Bool {
  claim if result { suits_as_default(full, state, default) }

  if full.sole_reductions[state] is some(sole) {
    word = full.sets.get(sole.set)?.first() else return false
    first = word.index * 64 + u32(word.bits.trailing_zeros())
    return default == :reduce(sole.rule) and full.action(state, first) == default
  }

  if default is not :reduce(_) { return default == :error }
  cell = full.cells.at(state).first_where(cell => cell.action == default) else return false
  full.action(state, cell.terminal) == default
}

// The cells have to be in order, or the full tables' own search could miss one.
inline fn has_cells(full: FullTables, packed: Image, state: u32, cells: [Cell]) -> Bool {
  proved require state < full.state_count(), full.cells.get(state) == cells
  claim if result { lists_alike(full, packed, state, cells) }

  var last = -1
  for at, cell in cells {
    invariant every i in 0..at {
      cells[i].terminal <= last < full.terminal_count
        and packed.action(state, cells[i].terminal) == cells[i].action
    }

    invariant every i in 0..at {
      every j in 0..i { cells[j].terminal < cells[i].terminal }
    }

    if not last < cell.terminal < full.terminal_count { return false }
    if packed.action(state, cell.terminal) != cell.action { return false }
    last = cell.terminal
  }

  true
}

inline fn has_gotos(full: FullTables, packed: Image, state: u32) -> Bool {
  claim if result {
    every nonterminal: u32 {
      if full.goto(state, nonterminal) is some(target) { packed.goto(state, nonterminal) == target }
    }
  }

  full.gotos.at(state).all(goto => {
    packed.goto(state, u32(goto.symbol - full.terminal_count)) == goto.target
  })
}

// Of a row's first `width` slots, only those of its listed cells have their columns' check bytes.
spec fn has_no_stray(checks: [u8], base: Int, width: Int, cells: [Cell]) -> Bool {
  every terminal in 0..width {
    checks.get(base + terminal) != check_byte(u32.wrap(terminal)) or is_listed(cells, terminal)
  }
}

// `wanted` has each terminal's check byte. `is_unlisted` is all ones, except while a row is being
// checked. Half of all rows list nothing and share a base, so `empty_base` remembers one that
// passed.
type Slots { checks: [u8], wanted: List<u8>, is_unlisted: List<u8>, empty_base: u32? = none }
  claim @is_unlisted.size == @wanted.size
  claim every terminal in 0..@wanted.size {
    @wanted[terminal] == check_byte(u32.wrap(terminal)) and @is_unlisted[terminal] == 1
  }
  claim if @empty_base is some(base) { has_no_stray(@checks, base, @wanted.size, []) }

fn Slots.new(checks: [u8], width: Size) -> Slots {
  claim result.checks == checks and result.wanted.size == width

  wanted = List.filled_by(width, terminal => check_byte(u32(terminal)))
  Slots { checks, wanted, is_unlisted: List.filled(width, 1) }
}

inline fn Slots.has_stray(edit self, base: u32, cells: [Cell]) -> Bool {
  claim @checks == old @checks and @wanted == old @wanted
  claim if not result { has_no_stray(@checks, base, @wanted.size, cells) }

  if cells.is_empty() and @empty_base == base { return false }
  row = @checks[min(Int(base), @checks.size)..].first_items(@wanted.size)
  mark(edit @is_unlisted, cells, 0)
  has_stray = matches_any(row, @wanted[..row.size], @is_unlisted[..row.size])
  mark(edit @is_unlisted, cells, 1)
  if cells.is_empty() and not has_stray { @empty_base = base }
  has_stray
}

inline fn mark(edit marks: [u8], cells: [Cell], value: u8) {
  claim every terminal in 0..marks.size {
    marks[terminal] == if is_listed(cells, terminal) { value } else { (old marks)[terminal] }
  }

  for cell in cells { marks[cell.terminal] = value }
}

simd fn matches_any(row: [u8], wanted: [u8], counts: [u8]) -> Bool {
  require wanted.size == row.size, counts.size == row.size
  claim result or every at in 0..row.size { row[at] != wanted[at] or counts[at] == 0 }

  var found = u8(0)
  for at in 0..row.size {
    found = max(found, if row[at] == wanted[at] { counts[at] } else { 0 })
  }

  found != 0
}

// The lexicon finds each of the grammar's literals as its own terminal, and finds nothing else.
pub spec fn knows_literals(grammar: Grammar, lexicon: Lexicon) -> Bool {
  (every at, literal in grammar.literals { lexicon.find(literal) == first_literal + at })
    and every word: List<u8> {
      if lexicon.find(word) is some(terminal) {
        first_literal <= terminal < first_literal + grammar.literals.size
          and word == grammar.literals[terminal - first_literal].bytes
      }
    }
}

// The lexicon makes line breaks tokens exactly when a rule has one.
pub spec fn knows_newline(grammar: Grammar, lexicon: Lexicon) -> Bool {
  lexicon.has_newline == any rule in grammar.rules { rule.right.has(Int(Builtin.newline)) }
}

// The lexicon has `%error` exactly when the grammar does, and by the same number.
pub spec fn knows_error(grammar: Grammar, lexicon: Lexicon) -> Bool {
  match lexicon.error_terminal() {
    some(terminal) => grammar.error_terminal() == Int(terminal)
    none => grammar.error_terminal() is none
  }
}

pub fn check_lexicon(grammar: Grammar, lexicon: Lexicon) -> Bool {
  claim if result {
    knows_literals(grammar, lexicon)
      and knows_newline(grammar, lexicon)
      and knows_error(grammar, lexicon)
  }

  has_newline = grammar.rules.any(rule => rule.right.has(Int(Builtin.newline)))
  if lexicon.has_newline != has_newline { return false }
  if lexicon.error_terminal().map(terminal => Int(terminal)) != grammar.error_terminal() {
    return false
  }

  for at, literal in grammar.literals {
    terminal = lexicon.find(literal) else return false
    if terminal != first_literal + at { return false }
  }

  lexicon.job_terminal_count() == first_literal + grammar.literals.size
}
