// Compares an image with the full tables, cell by cell, through the lookups that the parser uses.
// The packer can then be as clever as it likes, since nothing that it gets wrong is written out.
import ./full { FullTables, Row }
import ./image { Image }
import ./tables { Action }

// The image has every rule, action and goto of the full tables. Where they have a plain error, it
// has the state's default, which is an error too, or one of that state's own reductions.
pub spec fn agree(full: FullTables, packed: Image) -> Bool {
  (every rule in 0..full.rules.size { packed.rule(u32.wrap(rule)) == full.rules[rule] })
    and every state in 0..full.rows.size { row_agrees(full.rows[state], packed, u32.wrap(state)) }
}

spec fn row_agrees(row: Row, packed: Image, state: u32) -> Bool {
  (every terminal in 0..row.actions.size {
    found = packed.action(state, u32.wrap(terminal))
    if row.actions[terminal] == :error {
      found == Action.error or (found is some(:reduce(rule)) and row.actions.has(:reduce(rule)))
    } else {
      found == row.actions[terminal]
    }
  })
    and every nonterminal in 0..row.gotos.size {
      if row.gotos[nonterminal] is some(target) {
        packed.goto(state, u32.wrap(nonterminal)) == target
      }
    }
}

pub fn check(full: FullTables, packed: Image) -> Bool {
  claim if result { agree(full, packed) }

  for rule, shape in full.rules {
    if packed.rule(u32(rule)) != shape { return false }
  }

  for state, row in full.rows {
    if not check_row(row, packed, u32(state)) { return false }
  }

  true
}

fn check_row(row: Row, packed: Image, state: u32) -> Bool {
  claim if result { row_agrees(row, packed, state) }

  default = packed.default_action(state) else return false
  if default != :error and not (default is :reduce(_) and row.actions.has(default)) { return false }
  for terminal, action in row.actions {
    wanted = if action == :error { default } else { action }
    if packed.action(state, u32(terminal)) != wanted { return false }
  }

  for nonterminal, goto in row.gotos {
    if goto is some(target) and packed.goto(state, u32(nonterminal)) != target { return false }
  }

  true
}
