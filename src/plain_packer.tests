// Packs tables whose every cell is written out. packer.stet has to give the same bytes.
import ./displacement { Entry }
import ./grammar { Grammar }
import ./lexicon_writer { put_lexicon }
import ./plain_displacement
import ./plain_tables { PlainTables, Row }
import ./seal
import ./section_writer { put_bytes, put_numbers }

pub fn pack(grammar: Grammar, tables: PlainTables, page: Int = 1) -> List<u8> {
  rows = tables.rows
  terminal_count = grammar.terminal_count()
  nonterminal_count = grammar.symbol_count() - terminal_count
  default_rules = rows.map(row => default_rule(row))
  default_gotos = List.filled_by(nonterminal_count, nonterminal => {
    commonest(rows.filter_map(row => row.gotos[nonterminal])) else 0
  })

  action_rows = List.filled_by(rows.size, state => {
    action_entries(rows[state], default_rules[state], u32(rows.size))
  })

  goto_rows = rows.map(row => goto_entries(row, default_gotos))
  shared =
    plain_displacement.overlay(action_rows + goto_rows, max(terminal_count, nonterminal_count))

  var out = List<u8>()
  put_lexicon(edit out, grammar)
  put_numbers(edit out, tables.rules.map(rule => rule.nonterminal))
  put_numbers(edit out, tables.rules.map(rule => rule.size))
  put_numbers(edit out, default_gotos)
  put_numbers(edit out, default_rules.map(rule => rule else 0))
  put_numbers(edit out, shared.bases[..rows.size])
  put_numbers(edit out, shared.bases[rows.size..])
  put_bytes(edit out, shared.checks)
  put_numbers(edit out, shared.values)
  while seal.seal(out).size % page != 0 { out.push(0xff) }
  seal.seal(out)
}

// Accepting doesn't count as a reduction here, or a job could end with anything.
fn default_rule(row: Row) -> u32? {
  commonest(row.actions.filter_map(action => if action is :reduce(rule) { rule } else { none }))
}

// A tie goes to the number that comes first.
fn commonest(numbers: [u32]) -> u32? {
  var counts = Map<u32, Int>()
  for number in numbers { counts.increment(number) }
  (try counts.entry_list().max_by(entry => entry.value)).key
}

fn action_entries(row: Row, default_rule: u32?, state_count: u32) -> List<Entry> {
  var entries = List<Entry>()
  for column, action in row.actions {
    value: u32 = match action {
      :error => continue
      :reduce(rule) if rule == default_rule => continue
      :forbidden => 0
      :shift(state) => state
      :reduce(rule) => state_count + rule
      :accept => state_count
    }

    entries.push(Entry { column: u32(column), value })
  }

  entries
}

// A parser never asks for a goto that the full tables lack, so those can be the default too.
fn goto_entries(row: Row, defaults: [u32]) -> List<Entry> {
  var entries = List<Entry>()
  for column, goto in row.gotos {
    if goto is some(value) and value != defaults[column] {
      entries.push(Entry { column: u32(column), value })
    }
  }

  entries
}
