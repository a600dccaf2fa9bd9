// Tables that no grammar gives, as a forged image might hold, and jobs to try on them.
import random { Rng }
import ./fixtures { image_of }
import ./image
import ./lexicon { Lexicon }
import ./plain_tables { PlainTables, Row }
import ./tables { Action, RuleShape }
import ./terminals { Builtin }

// Returns tables for this many terminals. Most of their cells shift.
pub fn forged_tables(edit rng: Rng, terminal_count: Size) -> PlainTables {
  state_count = rng.between(1, 6)
  rules =
    List.filled_by(4, _ => RuleShape { nonterminal: u32(rng.below(2)), size: u32(rng.below(3)) })
  rows = List.filled_by(state_count, _ => {
    actions = List.filled_by(terminal_count, terminal => {
      if rng.chance(if terminal == Int(Builtin.invalid) { 0.8 } else { 0.02 }) {
        return Action.error
      }

      if rng.chance(0.2) { return Action.reduce(u32(rng.below(rules.size))) }
      if terminal == Int(Builtin.end) { :accept } else { :shift(u32(rng.below(state_count))) }
    })

    Row { actions, gotos: List.filled_by(2, _ => u32(rng.below(state_count))) }
  })

  PlainTables { rows, rules }
}

// Returns lines that often repeat, and that now and then have an invalid token.
pub fn lines_for_forged_tables(edit rng: Rng) -> Text {
  lines = ["cut 1.5\n", "a \"b\" # c\n", "\n", "cut cut\n"]
  List.filled_by(200, _ => if rng.chance(0.005) { "x ? 2\n" } else { lines[rng.below(4)] }).join("")
}

// Passes on the lexicon of those lines.
pub fn with_forged_words<E>(use: fn(Lexicon) fails E) {
  use(image.open(image_of(`s : "cut" NEWLINE ;`)).lexicon)
}
