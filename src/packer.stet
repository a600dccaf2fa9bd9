// Packs full tables into the image that image.stet describes.
import ./agreement
import ./displacement { Entry }
import ./full { Cell, FullTables }
import ./grammar { Grammar }
import ./image
import ./lexicon_writer { put_lexicon }
import ./seal
import ./section_writer { put_bytes, put_numbers }

pub fn pack(grammar: Grammar, tables: FullTables) -> List<u8> {
  tested claim agreement.agree(tables, image.open(result))

  bytes = seal.seal(sections_of(grammar, tables))
  packed = image.open(bytes) catch _ { panic("a new image can be opened") }
  if not agreement.check(tables, packed) { panic("a new image agrees with its tables") }
  bytes
}

fn sections_of(grammar: Grammar, tables: FullTables) -> List<u8> {
  state_count = tables.state_count()
  default_rules = List.filled_by(state_count, state => default_rule(tables, state))
  default_gotos = commonest_gotos(tables)
  action_rows = List.filled_by(state_count, state => {
    action_entries(tables.cells.at(state), default_rules[state], u32(state_count))
  })

  goto_rows = List.filled_by(state_count, state => goto_entries(tables, state, default_gotos))
  width = max(tables.terminal_count, tables.nonterminal_count)
  shared = displacement.overlay(action_rows + goto_rows, width)

  var out = List<u8>()
  put_lexicon(edit out, grammar)
  put_numbers(edit out, tables.rules.map(rule => rule.nonterminal))
  put_numbers(edit out, tables.rules.map(rule => rule.size))
  put_numbers(edit out, default_gotos)
  put_numbers(edit out, default_rules)
  put_numbers(edit out, shared.bases[..state_count])
  put_numbers(edit out, shared.bases[state_count..])
  put_bytes(edit out, shared.checks)
  put_numbers(edit out, shared.values)
  out
}

// Returns the state's commonest reduction, or 0 if it has none. A tie goes to the one that comes
// first. Accepting doesn't count as a reduction here, or a job could end with anything.
fn default_rule(tables: FullTables, state: Int) -> u32 {
  if tables.sole_reductions[state] is some(sole) { return sole.rule }
  cells = tables.cells.at(state)
  if not cells.any(cell => cell.action is :reduce(_)) { return 0 }

  var counts = Map<u32, Int>()
  for cell in cells {
    if cell.action is :reduce(rule) { counts.increment(rule) }
  }

  counts.entry_list().max_by(entry => entry.value)?.key else 0
}

// Returns each nonterminal's commonest goto, or 0 if it has none. A tie goes to the first.
fn commonest_gotos(tables: FullTables) -> List<u32> {
  // All the gotos to one state are on the same nonterminal.
  var counts = List.filled(tables.state_count(), u32(0))
  for goto in tables.gotos.items { counts[goto.target] += 1 }

  var commonest = List.filled(tables.nonterminal_count, u32(0))
  for goto in tables.gotos.items {
    edit best = commonest[goto.symbol - tables.terminal_count]
    if counts[goto.target] > counts[best] { best = goto.target }
  }

  commonest
}

fn action_entries(cells: [Cell], default_rule: u32, state_count: u32) -> List<Entry> {
  var entries = List<Entry>()
  for cell in cells {
    value: u32 = match cell.action {
      :error => continue
      :reduce(rule) if rule == default_rule => continue
      :forbidden => 0
      :shift(state) => state
      :reduce(rule) => state_count + rule
      :accept => state_count
    }

    entries.push(Entry { column: cell.terminal, value })
  }

  entries
}

// A parser never asks for a goto that the full tables lack, so those can be the default too.
fn goto_entries(tables: FullTables, state: Int, defaults: [u32]) -> List<Entry> {
  var entries = List<Entry>()
  for goto in tables.gotos.at(state) {
    column = goto.symbol - tables.terminal_count
    if goto.target != defaults[column] { entries.push(Entry { column, value: goto.target }) }
  }

  entries
}
