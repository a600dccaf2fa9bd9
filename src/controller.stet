// The simulated controller. It picks the way to parse each piece of a job, and gives the verdict.
must only panic explicitly

import ./counts { total }
import ./lexicon { Lexicon }
import ./progress { Progress }
import ./recovery { Mistakes }
import ./sections { Malformed }
import ./shortcut { Shortcut }
import ./tables { Tables }
import ./token_parser { Mode, Rejection, TokenParser }

// Takes a job in pieces, as it's read. No token spans lines, so those are cut between lines.
//
// It parses by phrases where it can, and by tokens wherever that stops.
pub type Controller {
  by_tokens: TokenParser,
  by_phrases: Shortcut? = none,  // A short job never needs one.
}

pub fn Controller.new(mode: Mode, take progress: Progress = Progress {}) -> Controller {
  Controller { by_tokens: TokenParser(mode, progress) }
}

inline fn Controller.mistakes(self) -> Int { @by_tokens.recovery.mistakes }

// Only a huge line makes a piece this long. Its list of phrases could be far larger than it is.
const max_size_by_phrases = 1 << 20

// Parses some whole lines. If it's traced, it passes `add` a line for each step. If it finds all
// mistakes, it passes `report` each one's message.
pub fn Controller.parse_lines<T: Tables, E>(
  edit self,
  tables: T,
  lexicon: Lexicon,
  lines: [u8],
  add: fn([u8]) fails E,
  report: fn(Str),
) fails E | Malformed | Rejection | Mistakes {
  claim never panics except [total]
  claim @mistakes() >= old @mistakes()

  if shortcut.suits(lexicon) and lines.size <= max_size_by_phrases and @by_tokens.is_in_step() {
    if @by_phrases?.is_for(lexicon) != true {
      @by_phrases = Shortcut(lexicon, @by_tokens.mode.is_traced)
    }

    edit by_phrases = @by_phrases else never
    edit progress = @by_tokens.progress
    by_phrases.split(lexicon, lines)
    parsed = if by_phrases.is_traced() {
      by_phrases.trace(tables, lexicon, lines, edit progress.stack, add)
    } else {
      by_phrases.parse(tables, edit progress.stack)
    }

    if progress.advance(parsed, by_phrases.line_count) { return }
  }

  @parse_tokens(tables, lexicon, lines, add, report)
}

// Like `parse_lines`, but never by phrases.
pub fn Controller.parse_tokens<T: Tables, E>(
  edit self,
  tables: T,
  lexicon: Lexicon,
  lines: [u8],
  add: fn([u8]) fails E,
  report: fn(Str),
) fails E | Malformed | Rejection | Mistakes {
  claim @mistakes() >= old @mistakes()

  @by_tokens.parse(tables, lexicon, lines, is_last: false, add, report)
}

// Parses the rest of the job, and returns a summary if it's accepted.
pub fn Controller.finish<T: Tables, E>(
  edit self,
  tables: T,
  lexicon: Lexicon,
  rest: [u8],
  add: fn([u8]) fails E,
  report: fn(Str),
) -> Text fails E | Malformed | Rejection | Mistakes {
  claim never panics except [total]

  // Recovery never leads to a bad job being accepted.
  claim if old @mistakes() > 0 { fails }
  claim if succeeds { @mistakes() == 0 }

  @by_tokens.parse(tables, lexicon, rest, is_last: true, add, report)
  if @mistakes() > 0 { fail Mistakes { count: @mistakes(), has_given_up: false } }
  @by_tokens.progress.summary()
}
