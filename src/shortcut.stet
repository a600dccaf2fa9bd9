// Parses a job by phrases, a piece at a time. It keeps what it has learned from piece to piece.
must only panic explicitly

import ./lexicon { Lexicon }
import ./memo { Memo, Parsed }
import ./parser { Stack }
import ./phrasebook
import ./phrases { Found, Splitter }
import ./sections { Malformed }
import ./tables { Tables }
import ./trace { Tracer }

// `line_count`, `found` and `text_size` are about the piece that was split last.
pub type Shortcut {
  splitter: Splitter,
  memo: Memo = Memo(),
  tracer: Tracer?,
  pub readonly line_count: Int = 0,
  found: Found,
  text_size: Size = 0,
}
  claim @found.fits(@splitter, @text_size)
  claim @found.has_places == (@tracer is not none)

// Whether a job with these terminals can be parsed by phrases at all.
pub fn suits(lexicon: Lexicon) -> Bool { lexicon.job_terminal_count() <= phrasebook.max_terminals }

pub fn Shortcut.new(lexicon: Lexicon, is_traced: Bool) -> Shortcut {
  require suits(lexicon)
  claim result.is_for(lexicon) and result.is_traced() == is_traced

  Shortcut {
    splitter: Splitter(lexicon),
    tracer: if is_traced { Tracer() } else { none },
    found: Found { has_places: is_traced },
  }
}

pub fn Shortcut.is_for(self, lexicon: Lexicon) -> Bool { @splitter.is_for(lexicon) }

pub fn Shortcut.is_traced(self) -> Bool { @tracer is not none }

// Takes the next piece, which is some whole lines.
pub fn Shortcut.split(edit self, lexicon: Lexicon, lines: [u8]) {
  proved require @is_for(lexicon)
  claim @is_for(lexicon) and @is_traced() == old @is_traced() and @text_size == lines.size

  @line_count = @splitter.split(lexicon, lines, edit @found)
  @text_size = lines.size
}

// Parses the piece, up to any phrase that the parser can't get past.
pub fn Shortcut.parse<T: Tables>(edit self, tables: T, edit stack: Stack) -> Parsed {
  @memo.parse(tables, @splitter.book, edit stack, @found.phrases)
}

// It was made for a trace, and these are as long as the lines that it split last.
pub spec fn Shortcut.can_trace(self, lines: [u8]) -> Bool {
  @is_traced() and lines.size == @text_size
}

// Like `parse`, and passes `add` the trace. `lines` is the piece again.
pub fn Shortcut.trace<T: Tables, E>(
  edit self,
  tables: T,
  lexicon: Lexicon,
  lines: [u8],
  edit stack: Stack,
  add: fn([u8]) fails E,
) -> Parsed fails E | Malformed {
  proved require @is_for(lexicon) and @can_trace(lines)
  claim @can_trace(lines)

  edit tracer = @tracer else never
  piece = trace.Piece { text: lines, found: @found, splitter: @splitter }

  tracer.parse(tables, lexicon, edit stack, piece, add)
}
