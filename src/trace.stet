// Writes the trace of a job that's parsed by phrases.
//
// A remembered move prints the same lines every time, apart from how the job spells its names,
// numbers and strings. So each gets a template, which is the text between those spellings.
must only panic explicitly

import ./lexicon { Lexicon }
import ./memo { Event, Memo, Parsed }
import ./parser { Stack }
import ./phrasebook { Phrasebook, is_phrase }
import ./phrases { Found, Place, Spellings, Splitter, lone_token, width }
import ./sections { Malformed }
import ./tables { Tables }
import ./terminals { is_spelled_out }
import ./wording { Lines, flush_size }

// Some lines, as the splitter found them.
pub data Piece { text: [u8], found: read Found, splitter: read Splitter }

pub spec fn Piece.is_sound(self, lexicon: Lexicon) -> Bool {
  @found.has_places and @found.fits(@splitter, @text.size) and @splitter.is_for(lexicon)
}

// Text is copied in whole blocks of this size, so each buffer has one to spare.
const block = 128

// Its parts are the text between one cut and the next, from its first cut to its last.
data Template { first: Size = 0, last: Size = 0 }

type Templates {
  by_slot: List<Template> = List.filled(memo.slot_count, Template {}),
  cuts: List<Size> = [0],
  text: List<u8> = List.filled(block, 0),
} where by_slot.size == memo.slot_count, cuts.size >= 1, text.size >= block
  claim every template in @by_slot { template.first <= template.last < @cuts.size }
  claim are_cuts(@cuts, @text.size)

spec fn are_cuts(cuts: [Size], text_size: Int) -> Bool {
  every later in 0..cuts.size {
    cuts[later] + block <= text_size and every earlier in 0..later { cuts[earlier] <= cuts[later] }
  }
}

// The first `size` bytes are yet to be passed on.
type Output { bytes: List<u8> = [], size: Size = 0 } where size <= bytes.size

// `stack` and `lines` are for making a move again, to see its steps.
type Writer {
  templates: Templates = Templates {},
  out: Output = Output {},
  stack: Stack = Stack(),
  lines: Lines = Lines {},
}

// The memo is its own, since it has to see every move that one learns.
pub type Tracer { moves: Memo = Memo(), writer: Writer = Writer {} }

pub fn Tracer.new() -> Tracer { Tracer {} }

pub spec fn Tracer.is_right<T: Tables>(self, tables: T, book: Phrasebook) -> Bool {
  @moves.is_right(tables, book)
}

// Parses a piece as `Memo.parse` does, and passes `add` its trace.
pub simd fn Tracer.parse<T: Tables, E>(
  edit self,
  tables: T,
  lexicon: Lexicon,
  edit stack: Stack,
  piece: Piece,
  add: fn([u8]) fails E,
) -> Parsed fails E | Malformed {
  spec book = piece.splitter.book
  proved require piece.is_sound(lexicon)
  claim if succeeds and (old self).is_right(tables, book) {
    @is_right(tables, book)
      and result.is_right(tables, book, piece.found.phrases, old stack.states, stack.states)
  }

  found = piece.found.phrases[..]
  var run = @moves.start(tables, piece.splitter.book, stack, found)
  loop {
    invariant @moves.is_running(run, stack, found) and run.from == old stack.states
    invariant if (old self).is_right(tables, book) {
      @moves.is_on_course(tables, book, run, found, stack)
    }

    at = run.at
    event = @moves.advance(tables, piece.splitter.book, edit stack, found, edit run) else break
    @writer.write(tables, lexicon, stack, piece, at, event, add)
  }

  @writer.out.flush(add)
  @moves.finish(edit stack, found, run)
}

inline fn Writer.write<T: Tables, E>(
  edit self,
  tables: T,
  lexicon: Lexicon,
  moved: Stack,
  piece: Piece,
  at: Size,
  event: Event,
  add: fn([u8]) fails E,
) fails E | Malformed {
  proved require piece.is_sound(lexicon) and at < piece.found.phrases.size

  place = piece.found.places[at]
  if event is :learned(slot, is_first) {
    if is_first { @templates.clear() }
    @add_template(tables, lexicon, moved, piece.terminals(at), slot)
  }

  match event {
    :recalled(slot) | :learned(slot, _) => @write_move(piece, place, slot, add)
    :forgotten => {
      @out.flush(add)
      @write_steps(tables, lexicon, moved, piece, piece.terminals(at), place, add)
    }
  }
}

inline fn Piece.terminals(self, at: Size) -> [u32] { @splitter.book.terminals(@found.phrases[at]) }

fn Templates.clear(edit self) {
  if @cuts.size > 1 { self = Templates {} }
}

fn Templates.add_part(edit self, part: [u8]) {
  claim @cuts.size == old @cuts.size + 1

  @text.truncate(@text.size - block)
  @text.extend(part)
  @cuts.push(@text.size)
  @text.grow_by(block, 0)
}

fn Writer.add_template<T: Tables>(
  edit self,
  tables: T,
  lexicon: Lexicon,
  moved: Stack,
  terminals: [u32],
  slot: u16,
) {
  proved require is_phrase(terminals, lexicon.job_terminal_count())

  @stack.rewind_from(moved)
  first = @templates.cuts.size - 1
  edit part = @lines
  for terminal in terminals {
    _ = @stack.feed(tables, terminal, rule => part.reduce(rule))
    part.shift(lexicon, terminal, "")
    if is_spelled_out(terminal) {
      // The spelling goes before the line break.
      @templates.add_part(part.bytes[..part.bytes.size - 1])
      part.bytes.remove_range(0, part.bytes.size - 1)
    }
  }

  @templates.add_part(part.bytes)
  part.bytes.clear()
  @templates.by_slot[slot] = Template { first, last: @templates.cuts.size - 1 }
}

inline fn Writer.write_move<E>(
  edit self,
  piece: Piece,
  place: Place,
  slot: u16,
  add: fn([u8]) fails E,
) fails E {
  proved require place.is_within(piece.splitter.spellings.size, piece.text.size)

  template = @templates.by_slot[slot]
  cuts = @templates.cuts[template.first..template.last + 1]
  text = piece.text[place.start..]
  if place.shape == lone_token {
    for at in 1..cuts.size {
      if at > 1 { @out.add_lone_spelling(text[..place.size], add) }
      @out.add_parts(@templates.text, cuts[at - 1..at + 1], [], Spellings {})
    }
  } else {
    @out.add_parts(@templates.text, cuts, text, piece.splitter.spellings[place.shape])
  }

  if @out.size >= flush_size { @out.flush(add) }
}

// Adds the parts of some text, with the shape's spellings between them.
inline fn Output.add_parts(edit self, text: [u8], cuts: [Size], shape: [u8], spellings: Spellings) {
  require cuts.size >= 1, cuts.size <= 2 or shape.size >= width
  proved require are_cuts(cuts, text.size)

  room = @size + (cuts[cuts.size - 1] - cuts[0]) + cuts.size * width + block
  if room > @bytes.size { @bytes.grow_to(room, 0) }
  edit bytes = @bytes[..]
  var left = copy spellings, from = cuts[0], to = Int(@size)
  for at, cut in cuts[1..] {
    invariant from == cuts[at] and 0 <= to <= @size + (from - cuts[0]) + at * width

    if at > 0 {
      (start, end) = left.pop()
      copy_spelling(shape[start..], end - start, edit bytes[to..][..width])
      to += end - start
    }

    copy_blocks(text, from, cut, edit bytes, to)
    to += cut - from
    from = cut
  }

  @size = to
}

// This and the next may copy more than they have to.
inline fn copy_blocks(text: [u8], from: Size, end: Size, edit out: [u8], to: Int) {
  proved require from <= end <= text.size - block and 0 <= to <= out.size - block - (end - from)

  var done = 0
  loop {
    out[to + done..][..block].copy_from(text[from + done..][..block])
    done += block
    if done >= end - from { return }
  }
}

inline fn copy_spelling(text: [u8], size: Size, edit out: [u8]) {
  proved require size <= min(text.size, width) and width <= out.size

  if size <= 16 <= text.size {
    out[..16].copy_from(text[..16])
  } else {
    out[..size].copy_from(text[..size])
  }
}

// This can be of any size, and may not be safe to show.
fn Output.add_lone_spelling<E>(edit self, spelling: [u8], add: fn([u8]) fails E) fails E {
  if spelling.size <= @bytes.size - @size and not spelling.starts_with("\"") {
    @bytes[@size..][..spelling.size].copy_from(spelling)
    @size += spelling.size
    return
  }

  @flush(add)
  add(wording.safe_to_show(spelling))
}

fn Output.flush<E>(edit self, add: fn([u8]) fails E) fails E {
  if @size > 0 { add(@bytes[..replace(edit @size, 0)]) }
}

// Writes a move that has no template, and may have any number of reductions.
fn Writer.write_steps<T: Tables, E>(
  edit self,
  tables: T,
  lexicon: Lexicon,
  moved: Stack,
  piece: Piece,
  terminals: [u32],
  place: Place,
  add: fn([u8]) fails E,
) fails E | Malformed {
  proved require is_phrase(terminals, lexicon.job_terminal_count())
  proved require place.is_within(piece.splitter.spellings.size, piece.text.size)

  @stack.rewind_from(moved)
  var left = copy piece.splitter.spellings[place.shape]
  for terminal in terminals {
    _ = @stack.feed(tables, terminal, rule => {
      @lines.reduce(rule)
      @lines.flush_if_long(add)
    })

    is_in_shape = place.shape != lone_token and is_spelled_out(terminal)
    (start, end) = if is_in_shape { left.pop() } else { (0, place.size) }
    @lines.shift(lexicon, terminal, piece.text[place.start + start..place.start + end])
  }

  @lines.flush(add)
}
