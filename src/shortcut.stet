// Parses a job by phrases, a piece at a time. It keeps what it has learned from piece to piece.
import ./lexicon { Lexicon }
import ./memo { Memo, Parsed }
import ./parser { Stack }
import ./phrases { Phrase, Place, Splitter }
import ./sections { Malformed }
import ./tables { Tables }
import ./trace { Tracer }

// `line_count`, `found` and `places` are about the piece that was split last.
pub type Shortcut {
  splitter: Splitter,
  memo: Memo = Memo(),
  tracer: Tracer?,
  pub readonly line_count: Int = 0,
  found: List<Phrase> = [],
  places: List<Place> = [],  // only for a trace
}

pub fn suits(lexicon: Lexicon) -> Bool { lexicon.terminal_count() <= phrases.max_terminals }

pub fn Shortcut.new(lexicon: Lexicon, is_traced: Bool) -> Shortcut {
  require suits(lexicon)

  Shortcut { splitter: Splitter(lexicon), tracer: if is_traced { Tracer() } else { none } }
}

// Takes the next piece, which is some whole lines.
pub fn Shortcut.split(edit self, lexicon: Lexicon, lines: [u8]) {
  edit found = @found
  edit places = @places
  found.clear()
  places.clear()
  @line_count = if @tracer is none {
    @splitter.split(lexicon, lines, (phrase, _) => found.push(phrase))
  } else {
    @splitter.split(lexicon, lines, (phrase, place) => {
      found.push(phrase)
      places.push(place)
    })
  }
}

// Parses the piece, up to any phrase that the parser can't get past.
pub fn Shortcut.parse<T: Tables>(edit self, tables: T, edit stack: Stack) -> Parsed {
  @memo.parse(tables, @splitter.book, edit stack, @found)
}

// Like `parse`, and passes `add` the trace. `lines` is the piece again.
pub fn Shortcut.trace<T: Tables, E>(
  edit self,
  tables: T,
  lexicon: Lexicon,
  lines: [u8],
  edit stack: Stack,
  add: fn([u8]) fails E,
) -> Parsed fails E | Malformed {
  edit tracer = @tracer else panic("only a traced job has a trace")
  piece = trace.Piece { text: lines, phrases: @found, places: @places, splitter: @splitter }
  tracer.parse(tables, lexicon, edit stack, piece, add)
}
