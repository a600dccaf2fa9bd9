// Builds a grammar's states, tables and image in one step each, for the tests that start there.
import ./automaton { State }
import ./full { Conflict, FullTables }
import ./grammar { Grammar }
import ./notation
import ./packer

pub const sample_grammar: Str = embed "../examples/lathe.grammar"

pub fn states_of(grammar: Grammar) -> List<State> { automaton.build(grammar).states(grammar) }

pub fn tables_of(grammar: Grammar) -> FullTables { full.build(grammar, automaton.build(grammar)) }

// Fails if the grammar has no conflicts, but is refused for a flaw.
pub fn conflicts_of(grammar: Grammar) -> List<Conflict> {
  _ = tables_of(grammar) catch full.Conflicts(found) { return found.all }
  []
}

pub fn image_of(grammar_text: Str) -> List<u8> {
  grammar = notation.read(grammar_text)
  packer.pack(grammar, tables_of(grammar))
}
