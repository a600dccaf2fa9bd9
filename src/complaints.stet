// Words the message for a token that can't come next.
must only panic explicitly

import ./lexicon { Lexicon }
import ./tables { Tables }
import ./trials
import ./wording { describe, one_of, title }

// Says what was found, and what could have come in its place on this stack of states.
pub fn complaint_about<T: Tables>(
  tables: T,
  lexicon: Lexicon,
  terminal: u32,
  spelling: [u8],
  states: [u32],
) -> Text {
  require states.size >= 1
  proved require terminal < lexicon.job_terminal_count()

  "found {describe(lexicon, terminal, spelling)}, but expected {wanted(tables, lexicon, states)}"
}

fn wanted<T: Tables>(tables: T, lexicon: Lexicon, states: [u32]) -> Text {
  require states.size >= 1

  possible = trials.expected(tables, states, lexicon.job_terminal_count())
  if not possible.is_empty() { return one_of(possible.map(each => title(lexicon, each))) }

  // No job contains `%error`, so it's never listed.
  if lexicon.error_terminal() is some(error) and trials.can_come_next(tables, states, error) {
    return "nothing"
  }

  "nothing that the grammar's precedences allow"
}
