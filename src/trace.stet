// Writes the trace of a job that's parsed by phrases.
//
// A remembered move prints the same lines every time, apart from how the job spells its names,
// numbers and strings. So each gets a template, which is the text between those spellings.
import ./lexicon { Lexicon }
import ./memo { Memo, Parsed }
import ./parser { Stack }
import ./phrasebook { Phrase }
import ./phrases { Place, Spellings, Splitter, is_spelled_out, lone_token }
import ./section_writer { put_bytes }
import ./sections { Malformed }
import ./tables { Tables }
import ./wording { Lines, flush_size }

// Some lines, as the splitter found them.
pub data Piece { text: [u8], phrases: [Phrase], places: [Place], splitter: read Splitter }

// Text is copied in whole blocks of this size, so each buffer has one to spare.
const block = 128

// A template is a run of `parts`, each of which is a 32-bit size and then that much text. The first
// `size` bytes of `out` are yet to be passed on, and it has room for any one move after a flush.
type Writer {
  templates: List<Size> = List.filled(memo.slot_count, 0),  // where each starts, by its move's slot
  parts: List<u8> = [],
  out: List<u8> = [],
  size: Size = 0,
  scratch: Lines = Lines {},
  stack: Stack = Stack(),  // for making a move again
}

// The memo is its own, since it has to see every move that one learns.
pub type Tracer { moves: Memo = Memo(), writer: Writer = Writer {} }

pub fn Tracer.new() -> Tracer { Tracer {} }

// Parses a piece as `Memo.parse` does, and passes `add` its trace.
pub simd fn Tracer.parse<T: Tables, E>(
  edit self,
  tables: T,
  lexicon: Lexicon,
  edit stack: Stack,
  piece: Piece,
  add: fn([u8]) fails E,
) -> Parsed fails E | Malformed {
  proved require every phrase in piece.phrases { phrase < piece.splitter.book.size() }

  edit writer = @writer
  parsed = @moves.parse_watched(
    tables,
    piece.splitter.book,
    edit stack,
    piece.phrases,
    (at, event, moved) => {
      if event is :learned(slot, is_first) {
        writer.parts.truncate(if is_first { 0 } else { writer.parts.size - block })
        writer.add_template(
          tables,
          lexicon,
          moved,
          piece.splitter.book.terminals(piece.phrases[at]),
          slot,
        )
      }

      match event {
        :recalled(slot) | :learned(slot, _) => writer.write_move(piece, at, slot, add)
        :forgotten => {
          writer.flush(add)
          writer.write_steps(tables, lexicon, moved, piece, at, add)
        }
      }
    },
  )

  writer.flush(add)
  parsed
}

// Makes the last move again, to see its steps.
fn Writer.add_template<T: Tables>(
  edit self,
  tables: T,
  lexicon: Lexicon,
  moved: Stack,
  terminals: [u32],
  slot: u16,
) {
  @stack.rewind_from(moved)
  @templates[slot] = @parts.size
  edit part = @scratch
  for terminal in terminals {
    _ = @stack.feed(tables, terminal, rule => part.reduce(rule))
    part.shift(lexicon, terminal, "")
    if is_spelled_out(terminal) {
      // The spelling goes before the line break.
      put_bytes(edit @parts, part.bytes[..part.bytes.size - 1])
      part.bytes.remove_range(0, part.bytes.size - 1)
    }
  }

  put_bytes(edit @parts, part.bytes)
  part.bytes.clear()
  @parts.grow_by(block, 0)
  @out.grow_to(flush_size + @parts.size - @templates[slot] + phrases.width, 0)
}

inline fn Writer.write_move<E>(edit self, piece: Piece, at: Int, slot: u16, add: fn([u8]) fails E)
    fails E {
  place = piece.places[at]
  var left = copy piece.splitter.spellings[place.shape], from = @templates[slot], to = @size
  if place.shape == lone_token and is_spelled_out(piece.phrases[at]) {
    (from, to) = copy_part(@parts, from, edit @out, to)
    to = @write_lone_spelling(piece.text[place.start..][..place.size], to, add)
  }

  edit out = @out[..]
  while left.starts != 0 {
    (from, to) = copy_part(@parts, from, edit out, to)
    (start, end) = left.pop()
    spelling = piece.text[place.start + start..]
    if end - start <= 16 <= spelling.size {
      out[to..][..16].copy_from(spelling[..16])
    } else {
      out[to..][..end - start].copy_from(spelling[..end - start])
    }

    to += end - start
  }

  @size = copy_part(@parts, from, edit out, to).1
  if @size >= flush_size { @flush(add) }
}

// Returns where the next part is, and where the copy ends.
inline fn copy_part(parts: [u8], at: Size, edit out: [u8], to: Size) -> (Size, Size) {
  size = Int(parts.load_le32(at))
  var done = 0
  loop {
    out[to + done..][..block].copy_from(parts[at + 4 + done..][..block])
    done += block
    if done >= size { return (at + 4 + size, to + size) }
  }
}

// This can be of any size, and may not be safe to show. Returns where `out` then ends.
fn Writer.write_lone_spelling<E>(edit self, spelling: [u8], to: Size, add: fn([u8]) fails E) -> Size
    fails E {
  if spelling.size <= phrases.width and not spelling.starts_with("\"") {
    @out[to..][..spelling.size].copy_from(spelling)
    return to + spelling.size
  }

  add(@out[..to])
  add(wording.safe_to_show(spelling))
  0
}

fn Writer.flush<E>(edit self, add: fn([u8]) fails E) fails E {
  if @size > 0 { add(@out[..replace(edit @size, 0)]) }
}

// Makes the last move again. It has no template, and may have any number of reductions.
fn Writer.write_steps<T: Tables, E>(
  edit self,
  tables: T,
  lexicon: Lexicon,
  moved: Stack,
  piece: Piece,
  at: Int,
  add: fn([u8]) fails E,
) fails E | Malformed {
  @stack.rewind_from(moved)
  place = piece.places[at]
  var left = copy piece.splitter.spellings[place.shape]
  for terminal in piece.splitter.book.terminals(piece.phrases[at]) {
    _ = @stack.feed(tables, terminal, rule => {
      @scratch.reduce(rule)
      @scratch.flush_if_long(add)
    })

    is_in_shape = place.shape != lone_token and is_spelled_out(terminal)
    (start, end) = if is_in_shape { left.pop() } else { (0, place.size) }
    @scratch.shift(lexicon, terminal, piece.text[place.start + start..place.start + end])
  }

  @scratch.flush(add)
}
