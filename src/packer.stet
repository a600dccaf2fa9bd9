// Packs full tables into the image that image.stet describes.
import ./agreement
import ./displacement { Entry }
import ./equivalence
import ./full { Cell, FullTables }
import ./grammar { Grammar }
import ./image
import ./lexicon_writer { put_lexicon }
import ./seal
import ./section_writer { put_bytes, put_numbers }
import ./sections { fill_byte }

pub type PageSize = Int where 1 <= it <= 1_048_576

// Returns an image that's a whole number of pages.
pub fn pack(grammar: Grammar, tables: FullTables, page: PageSize = 1) -> List<u8> {
  claim result == seal_in_pages(sections_of(grammar, tables), page)
  claim agreement.agree(tables, image.open(result))
  claim agreement.knows_literals(grammar, image.open(result).lexicon)
  claim agreement.knows_newline(grammar, image.open(result).lexicon)
  claim agreement.knows_error(grammar, image.open(result).lexicon)
  claim every job: List<u32>, steps: Int {
    equivalence.keeps_up(tables, image.open(result), job, steps)
  } by {
    equivalence.an_image_keeps_up(tables, image.open(result), job, steps)
  }

  bytes = seal_in_pages(sections_of(grammar, tables), page)
  packed = image.open(bytes) catch _ { panic("a new image can be opened") }
  if not agreement.check(tables, packed) { panic("a new image agrees with its tables") }
  if not agreement.check_lexicon(grammar, packed.lexicon) { panic("a new image has its tokens") }
  bytes
}

fn seal_in_pages(take contents: List<u8>, page: PageSize) -> List<u8> {
  // It takes the fewest pages that hold the unfilled image, which is left alone if it fills them.
  spec unfilled = seal.seal(old contents)
  claim result.size % page == 0 and unfilled.size <= result.size < unfilled.size + page
  claim if unfilled.size % page == 0 { result == unfilled }

  // The contents are unchanged, and all that's added is 0xFF, between them and the checksum.
  claim seal.is_intact(result) and result[8..unfilled.size - 8] == old contents
  claim every at in unfilled.size - 8..result.size - 8 { result[at] == 0xff }

  size = seal.frame_size + contents.size
  contents.grow_by(size.round_up(page) - size, fill_byte)
  seal.seal(contents)
}

fn sections_of(grammar: Grammar, tables: FullTables) -> List<u8> {
  state_count = tables.state_count()
  default_rules = List.filled_by(state_count, state => default_rule(tables, state))
  default_gotos = commonest_gotos(tables)
  var rows = displacement.Rows(), row = List<Entry>()
  for state in 0..state_count {
    fill_actions(edit row, tables.cells.at(state), default_rules[state], u32(state_count))
    rows.add(row)
  }

  for state in 0..state_count {
    fill_gotos(edit row, tables, state, default_gotos)
    rows.add(row)
  }

  shared = displacement.overlay(rows, max(tables.terminal_count, tables.nonterminal_count))

  var out = List<u8>()
  put_lexicon(edit out, grammar)
  put_numbers(edit out, tables.rules.map(rule => rule.nonterminal))
  put_numbers(edit out, tables.rules.map(rule => rule.size))
  put_numbers(edit out, default_gotos)
  put_numbers(edit out, default_rules)
  put_numbers(edit out, shared.bases[..state_count])
  put_numbers(edit out, shared.bases[state_count..])
  put_bytes(edit out, shared.checks)
  put_numbers(edit out, shared.values)
  out
}

// Returns the state's commonest reduction, or 0 if it has none. A tie goes to the one that comes
// first. Accepting doesn't count as a reduction here, or a job could end with anything.
fn default_rule(tables: FullTables, state: Int) -> u32 {
  if tables.sole_reductions[state] is some(sole) { return sole.rule }
  cells = tables.cells.at(state)
  if not cells.any(cell => cell.action is :reduce(_)) { return 0 }

  var counts = Map<u32, Int>()
  for cell in cells {
    if cell.action is :reduce(rule) { counts.increment(rule) }
  }

  counts.entry_list().max_by(entry => entry.value)?.key else 0
}

// Returns each nonterminal's commonest goto, or 0 if it has none. A tie goes to the first.
fn commonest_gotos(tables: FullTables) -> List<u32> {
  // All the gotos to one state are on the same nonterminal.
  var counts = List.filled(tables.state_count(), u32(0))
  for goto in tables.gotos.items { counts[goto.target] += 1 }

  var commonest = List.filled(tables.nonterminal_count, u32(0))
  for goto in tables.gotos.items {
    edit best = commonest[goto.symbol - tables.terminal_count]
    if counts[goto.target] > counts[best] { best = goto.target }
  }

  commonest
}

fn fill_actions(edit row: List<Entry>, cells: [Cell], default_rule: u32, state_count: u32) {
  row.clear()
  for cell in cells {
    value: u32 = match cell.action {
      :error => continue
      :reduce(rule) if rule == default_rule => continue
      :forbidden => 0
      :shift(state) => state
      :reduce(rule) => state_count + rule
      :accept => state_count
    }

    row.push(Entry { column: cell.terminal, value })
  }
}

// A parser never asks for a goto that the full tables lack, so those can be the default too.
fn fill_gotos(edit row: List<Entry>, tables: FullTables, state: Int, defaults: [u32]) {
  row.clear()
  for goto in tables.gotos.at(state) {
    column = u32(goto.symbol - tables.terminal_count)
    if goto.target != defaults[column] { row.push(Entry { column, value: goto.target }) }
  }
}
