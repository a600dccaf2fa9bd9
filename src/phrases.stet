// Splits lines into phrases, which are numbered runs of terminals.
//
// A job's lines mostly differ only in their digits and comments. What's left without those is a
// line's shape, and lines with the same shape have the same terminals. So each shape is tokenised
// once, and after that it's only looked up. A long line is cut at blanks into several shapes.
must not panic

part phrases_proofs

import masks
import ./lexicon { Lexicon }
import ./phrasebook { Phrase, Phrasebook, max_terminals }
import ./shapes
import ./terminals { Builtin, first_literal, is_spelled_out }
import ./token_rules
import ./tokeniser { Token, Tokeniser }

// These bound the memory that's used. Past them, text is split a token at a time.
const max_shapes = 1 << 14
const max_new_phrases = 1 << 13

pub const width = 64

// Up to `width` bytes of a line, with every digit made the same, and then zeros. It ends with the
// line break, the first `#` or a blank, so no shape is another with zeros added.
type Shape = [u8; width]

// Where the text has a phrase. `shape` is `lone_token`, or else can be passed to `spellings`.
pub data Place { start: Size, size: Size, shape: u16 }

pub const lone_token = 0

// The phrases of some lines, and their places too if it `has_places`.
pub data Found { has_places: Bool = false, phrases: List<Phrase> = [], places: List<Place> = [] }

// Everything that was found is known to the splitter, and is inside the text.
pub spec fn Found.fits(self, splitter: Splitter, text_size: Int) -> Bool {
  @is_within(splitter.book.size(), splitter.spellings.size, text_size)
}

spec fn Found.is_within(self, phrase_count: Int, shape_count: Int, text_size: Int) -> Bool {
  (every phrase in @phrases { phrase < phrase_count })
    and (every place in @places { place.is_within(shape_count, text_size) })
    and @places.size == if @has_places { @phrases.size } else { 0 }
}

pub spec fn Place.is_within(self, shape_count: Int, text_size: Int) -> Bool {
  @shape < shape_count
    and @start + @size <= text_size
    and (@shape == lone_token or @start + width <= text_size)
}

inline fn Found.add(edit self, phrase: Phrase, place: Place) {
  @phrases.push(phrase)
  if @has_places { @places.push(place) }
}

// A bit for where each NAME, NUMBER and STRING in a shape starts, and one for where it ends.
pub data Spellings { starts: u64 = 0, ends: u64 = 0 }

// Removes the first, and returns where in the shape it starts and ends. It's empty if there's none.
pub inline fn Spellings.pop(edit self) -> (Size, Size) {
  claim result.0 <= result.1 <= width

  after_start = ~(@starts ^ (@starts -% 1))
  span = (masks.first_set_bit(@starts), masks.first_set_bit(@ends & after_start))
  @starts &= after_start
  span
}

data Slot { shape: u16 = lone_token, phrase: Phrase = 0 }

const slot_count = 1 << 16

// `slots` is a hash table of `shapes`, with linear probing.
pub type Splitter {
  pub readonly book: Phrasebook,
  pub readonly spellings: List<Spellings> = [Spellings {}],  // by shape
  shapes: List<Shape> = [[0; width]],
  slots: List<Slot> = List.filled(slot_count, Slot {}),
  has_digits_in_keywords: Bool,
  terminals: List<u32> = [],  // scratch space
} where slots.size == slot_count
  claim 1 <= @shapes.size <= max_shapes and @spellings.size == @shapes.size
  claim every slot in @slots { slot.shape < @shapes.size and slot.phrase < @book.size() }

pub fn Splitter.new(lexicon: Lexicon) -> Splitter {
  require lexicon.job_terminal_count() <= max_terminals
  claim result.is_for(lexicon) and result.is_right(lexicon)

  var has_digits_in_keywords = false
  for terminal in first_literal..lexicon.job_terminal_count() {
    if lexicon.spelling(terminal) is some(spelling) and has_digit(spelling) {
      has_digits_in_keywords = true
    }
  }

  Splitter { book: Phrasebook(lexicon.job_terminal_count()), has_digits_in_keywords }
}

// Whether its book has the lexicon's terminals.
pub fn Splitter.is_for(self, lexicon: Lexicon) -> Bool {
  @book.terminal_count == lexicon.job_terminal_count()
}

// Each shape that it knows has a phrase that's right for any job which begins with that shape.
pub spec fn Splitter.is_right(self, lexicon: Lexicon) -> Bool {
  opaque
  (@has_digits_in_keywords or shapes.has_no_digits_in_literals(lexicon)) and every slot in @slots {
    slot.shape == lone_token
      or stands_for(lexicon, @shapes[slot.shape], @book.terminals(slot.phrase))
  }
}

spec fn stands_for(lexicon: Lexicon, shape: Shape, phrase: [u32]) -> Bool {
  opaque
  every job: List<u8>, size: Size {
    if size <= job.size and shapes.is_cut_cleanly(job[..size]) and is_shape_of(shape, job[..size]) {
      shapes.reads_as(lexicon, job, size, phrase)
    }
  }
}

spec fn is_shape_of(shape: Shape, text: [u8]) -> Bool {
  text.size <= width and every k in 0..width {
    shape[k] == if k >= text.size { 0 } else if text[k].is_digit() { '3' } else { text[k] }
  }
}

// It knows all that it did before, by the same numbers, and has learned nothing that's wrong.
pub spec fn Splitter.grew_from(self, before: Splitter, lexicon: Lexicon) -> Bool {
  @book.extends(before.book)
    and @spellings.size >= before.spellings.size
    and if before.is_right(lexicon) { @is_right(lexicon) }
}

fn has_digit(word: [u8]) -> Bool { word.any(byte => byte.is_digit()) }

// Line breaks are found in this many bytes at a time, which then stay in the nearest cache.
const stretch = 8 << 10

// How many lines are looked up side by side.
const batch_size = 64

// Scratch space, for each of those lines.
data Batch {
  shapes: [Shape; batch_size] = [[0; width]; batch_size],
  homes: [u16; batch_size] = [0; batch_size],
  sizes: [u8; batch_size] = [0; batch_size],
}

// Puts the phrases of some whole lines in `found`, and returns how many lines there were.
pub simd fn Splitter.split(edit self, lexicon: Lexicon, lines: [u8], edit found: Found) -> Int {
  proved require @is_for(lexicon)
  claim @grew_from(old self, lexicon)
    and found.fits(self, lines.size)
    and found.has_places == old found.has_places

  found.phrases.clear()
  found.places.clear()

  // A shape is loaded as a whole block, which the last few lines have no room for.
  roomy = max(lines.size - width, 0) / width * width
  var breaks = [u16(0); stretch + 4], batch = Batch {}, start: Size = 0, line_count = 0
  for offset in 0..roomy by stretch {
    invariant start <= min(offset, roomy) and 0 <= line_count <= min(offset, roomy)

    text = lines[offset..min(offset + stretch, roomy)]
    count = find_breaks(text, edit breaks)
    for first in 0..count by batch_size {
      invariant start <= offset + text.size and (first >= count or start <= offset + breaks[first])

      ends = breaks[first..min(first + batch_size, count)]
      @split_batch(lexicon, lines, start, offset, ends, edit batch, edit found)
      start = offset + ends[ends.size - 1] + 1
    }

    line_count += count
  }

  @split_into_tokens(lexicon, lines, start, lines.size, edit found)
  line_count + lines[start..].count(byte => byte == '\n')
}

// The first `count` numbers are in order, and are all below the limit.
spec fn are_rising(numbers: [u16], count: Int, limit: Int) -> Bool {
  0 <= count <= numbers.size
    and (every at in 0..count { numbers[at] < limit })
    and every at in 1..count { numbers[at - 1] < numbers[at] }
}

// Splits the lines that begin at `from`, and whose breaks are at `ends`, counting from `offset`.
inline fn Splitter.split_batch(
  edit self,
  lexicon: Lexicon,
  lines: [u8],
  from: Size,
  offset: Size,
  ends: [u16],
  edit batch: Batch,
  edit found: Found,
) {
  require 1 <= ends.size <= batch_size
  proved require from <= offset + ends[0]
    and are_rising(ends, ends.size, lines.size - width - offset)
  proved require @is_for(lexicon) and found.fits(self, lines.size)
  claim @grew_from(old self, lexicon)
    and found.fits(self, lines.size)
    and found.has_places == old found.has_places

  // A lookup is a long chain of steps. Doing it in two passes lets more of them overlap.
  var start = from
  for k, line_break in ends {
    invariant k == ends.size or start <= offset + ends[k]

    end = offset + line_break + 1
    block = lines[start..][..width]
    size = size_before_comment(block, end - start)
    shape = shape_of(block, u8(size))
    batch.shapes[k] = shape
    batch.homes[k] = home_slot(shape)
    batch.sizes[k] = u8(size)
    start = end
  }

  start = from
  for k, line_break in ends {
    invariant k == ends.size or start <= offset + ends[k]
    invariant @grew_from(old self, lexicon)
      and found.fits(self, lines.size)
      and found.has_places == old found.has_places

    end = offset + line_break + 1
    slot = @slots[batch.homes[k]]
    if batch.sizes[k] <= width and is_same(batch.shapes[k], @shapes[slot.shape]) {
      found.add(slot.phrase, Place { start, size: batch.sizes[k], shape: slot.shape })
    } else {
      @split_line(lexicon, lines, start, end, edit found)
    }

    start = end
  }
}

// Lists where the line breaks are in some whole blocks, and returns how many there are.
inline fn find_breaks(text: [u8], edit breaks: [u16; stretch + 4]) -> Int {
  proved require text.size <= stretch and text.size % width == 0
  claim result <= text.size and are_rising(breaks, result, text.size)

  var count = 0
  for at in 0..text.size by width {
    block = text[at..][..width]
    count = list_bits(masks.bitmask_x64(k => block[k] == '\n'), at, edit breaks, count)
  }

  count
}

// Adds `at` plus each bit's position to the first `count` breaks, and returns how many that makes.
inline fn list_bits(mask: u64, at: Size, edit breaks: [u16; stretch + 4], count: Size) -> Size {
  proved require count <= at <= stretch - width and are_rising(breaks, count, at)
  claim result <= at + width and are_rising(breaks, result, at + width)

  total = count + mask.count_ones()
  var left = mask, next = count

  // Writing four at a time, even if some are spare, saves a branch that's hard to predict.
  loop {
    invariant are_rising(breaks, next, at + masks.first_set_bit(left))

    for k in 0..4 {
      invariant left.count_ones() == max(total - next - k, 0)
      invariant are_rising(breaks, min(next + k, total), at + masks.first_set_bit(left))

      proof clearing_a_bit(left)
      breaks[next + k] = u16(at + masks.first_set_bit(left))
      left = masks.clear_first_set_bit(left)
    }

    proof clearing_a_bit(left)
    if left == 0 { return total }
    next += 4
  }
}

// Counts up to the end of the line or its first `#`. It's over `width` if the block has neither.
inline fn size_before_comment(block: [u8], rest_of_line: Size) -> Size {
  min(masks.first_set_bit(masks.bitmask_x64(k => block[k] == '#')) + 1, rest_of_line)
}

// The digit is 3 because its low bits differ from those of a blank, a point and a minus sign.
inline fn shape_of(block: [u8], size: u8) -> Shape {
  require block.size == width
  claim if size <= width { is_shape_of(result, block[..size]) }

  var shape = [u8(0); width]
  for k in 0..width {
    byte: u8 = if block[k] -% '0' < 10 { '3' } else { block[k] }
    shape[k] = if u8(k) < size { byte } else { 0 }
  }

  shape
}

// The two lowest bits of each byte tell nearly all shapes apart.
inline fn home_slot(shape: Shape) -> u16 {
  ones = masks.bitmask_x64(k => shape[k] & 1 != 0)
  twos = masks.bitmask_x64(k => shape[k] & 2 != 0)
  mixed = (ones *% 0x9e37_79b9_7f4a_7c15) ^ twos
  u16((mixed *% 0xd6e8_feb8_6659_fd93) >> 48)
}

inline fn is_same(a: Shape, b: Shape) -> Bool { masks.bitmask_x64(k => a[k] != b[k]) == 0 }

// Splits a line that's long, or new, or whose shape isn't in its home slot.
inline fn Splitter.split_line(
  edit self,
  lexicon: Lexicon,
  lines: [u8],
  from: Size,
  end: Size,
  edit found: Found,
) {
  proved require from <= end <= lines.size - width
  proved require @is_for(lexicon) and found.fits(self, lines.size)
  claim @grew_from(old self, lexicon)
    and found.fits(self, lines.size)
    and found.has_places == old found.has_places

  var start = from
  loop {
    block = lines[start..][..width]
    whole = size_before_comment(block, end - start)
    size = if whole <= width { whole } else { masks.bitmask_x64(k => block[k] == ' ').bit_width() }
    slot = if size == 0 {
      none
    } else {
      @slot_for(lexicon, block[..size], shape_of(block, u8(size)))
    }

    some(Slot { shape, phrase }) =
      slot else return @split_into_tokens(lexicon, lines, start, end, edit found)
    found.add(phrase, Place { start, size, shape })
    if whole <= width { return }
    start += size
  }
}

// Text could be made up whose shapes all have one home, so a search gives up after this many slots.
const max_probes = 8

// Finds the text's shape, or else learns it. Returns none if it can't be learned.
inline fn Splitter.slot_for(edit self, lexicon: Lexicon, text: [u8], shape: Shape) -> Slot? {
  require text.size <= width
  proved require is_shape_of(shape, text)
  claim @grew_from(old self, lexicon)
  claim if result is some(slot) { slot.shape < @spellings.size and slot.phrase < @book.size() }

  var at = home_slot(shape)
  for _ in 0..max_probes {
    slot = @slots[at]
    if slot.shape == lone_token { return @learn(lexicon, text, shape, at) }
    if is_same(shape, @shapes[slot.shape]) { return slot }
    at +%= 1
  }

  none
}

fn Splitter.learn(edit self, lexicon: Lexicon, text: [u8], shape: Shape, at: u16) -> Slot? {
  require text.size <= width
  proved require is_shape_of(shape, text)
  claim @grew_from(old self, lexicon)
  claim if result is some(slot) { slot.shape < @spellings.size and slot.phrase < @book.size() }

  if @shapes.size == max_shapes or @book.size() == lexicon.job_terminal_count() + max_new_phrases {
    return none
  }

  spellings =
    try read_phrase(lexicon, @has_digits_in_keywords, text, proof_only(shape), edit @terminals)

  phrase = try @book.number(@terminals)
  slot = Slot { shape: u16(@shapes.size), phrase }
  @slots[at] = slot
  @shapes.push(shape)
  @spellings.push(spellings)
  slot
}

// Lists the text's terminals. Returns none if other text with its shape might have other ones.
fn read_phrase(
  lexicon: Lexicon,
  has_digits_in_keywords: Bool,
  text: [u8],
  _shape: ProofOnly<Shape>,
  edit terminals: List<u32>,
) -> Spellings? {
  spec knows_keywords = has_digits_in_keywords or shapes.has_no_digits_in_literals(lexicon)
  require text.size <= width
  proved require is_shape_of(_shape, text)
  claim if result is not none and knows_keywords { stands_for(lexicon, _shape, terminals) }

  last = try text.last()
  if last is not '\n' | ' ' | '#' or text[..text.size - 1].has('#') { return none }

  var tokeniser = Tokeniser(lexicon, text), spellings = Spellings {}
  terminals.clear()
  loop {
    // Every job that begins like the text has had the same terminals so far.
    invariant if knows_keywords {
      shapes.all_begin_with(lexicon, text, tokeniser.offset, terminals)
    }

    spec offset = tokeniser.offset
    token = tokeniser.next()
    if token.start == text.size {
      proof if knows_keywords {
        shapes.no_more_tokens(lexicon, text, offset, terminals)
        a_shape_has_its_phrase(lexicon, text, _shape, terminals)
      }

      // The line break is further on, after the comment.
      if last == '#' and lexicon.has_newline { terminals.push(u32(Int(Builtin.newline))) }
      return spellings
    }

    if not is_token_fixed_by_shape(token, text[token.start..token.end], has_digits_in_keywords) {
      return none
    }

    proof if knows_keywords { shapes.one_more_token(lexicon, text, offset, terminals) }
    terminals.push(token.terminal)
    if is_spelled_out(token.terminal) {
      spellings.starts |= u64(1) << token.start
      spellings.ends |= u64(2) <<% (token.end - 1)
    }
  }
}

// Whether every text with this token's shape has the same token there, and can be shown as it is.
// An invalid token may be the start of a string that has the shape's last blank or `#` inside it.
fn is_token_fixed_by_shape(token: Token, spelling: [u8], has_digits_in_keywords: Bool) -> Bool {
  match Builtin.all.get(token.terminal) {
    some(:invalid) => false
    some(:string) => spelling.all(byte => byte is ' '..='~')
    some(:name) | none => not (has_digits_in_keywords and has_digit(spelling))
    some(:end | :newline | :number) => true
  }
}

// Adds each token from `start` to the end of a line, as a phrase of its own.
fn Splitter.split_into_tokens(
  self,
  lexicon: Lexicon,
  lines: [u8],
  start: Size,
  end: Size,
  edit found: Found,
) {
  require start <= end <= lines.size
  proved require @is_for(lexicon) and found.fits(self, lines.size)
  claim found.fits(self, lines.size) and found.has_places == old found.has_places

  var tokeniser = Tokeniser(lexicon, lines[start..end])
  loop {
    token = tokeniser.next()
    if token.terminal == Int(Builtin.end) { return }
    place = Place { start: start + token.start, size: token.end - token.start, shape: lone_token }
    found.add(u16(token.terminal), place)
  }
}
