// How far a job has got. skim.stet and relay.stet hand this to the controller, which carries on.
must only panic explicitly

import ./counts { total }
import ./lexicon { Lexicon }
import ./memo { Parsed }
import ./parser { Stack }
import ./terminals { Builtin }
import ./tokeniser { Tokeniser }

// What has been parsed is `lines` whole lines, and `ahead` tokens after them.
pub data Progress {
  stack: Stack = Stack(),
  lines: Int = 0,
  ahead: Int = 0,
  tokens: Int = 0,
  reductions: Int = 0,
}

// Counts what the memo parsed of some lines. Returns false if it stopped before their end.
pub fn Progress.advance(edit self, parsed: Parsed, line_count: Int) -> Bool {
  @tokens = total(@tokens, parsed.tokens)
  @reductions = total(@reductions, parsed.reductions)
  if parsed.is_whole { @lines = total(@lines, line_count) } else { @ahead = parsed.tokens }
  parsed.is_whole
}

// Returns a tokeniser for the job's next lines that has passed the tokens already parsed. If those
// go on beyond the text, the rest of them are still `ahead`.
pub fn Progress.unparsed_tokens(edit self, lexicon: Lexicon, text: [u8]) -> Tokeniser {
  from lexicon, text
  claim result.job == text and identical(result.lexicon, lexicon)

  var tokeniser = Tokeniser(lexicon, text)
  while @ahead > 0 and tokeniser.next().terminal != Int(Builtin.end) { @ahead -= 1 }
  tokeniser
}

pub fn Progress.summary(self) -> Text {
  tokens = @tokens.with_noun("token", "tokens")
  "accepted, with {tokens} and {@reductions.with_noun("reduction", "reductions")}"
}
