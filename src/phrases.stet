// Splits lines into phrases, which are numbered runs of terminals.
//
// A job's lines mostly differ only in their digits and comments. What's left without those is a
// line's shape, and lines with the same shape have the same terminals. So each shape is tokenised
// once, and after that it's only looked up. A long line is cut at blanks into several shapes.
import masks
import ./interner { Interner }
import ./lexicon { Lexicon }
import ./terminals { Builtin, first_literal }
import ./tokeniser { Token, Tokeniser }

pub type Phrase = u16

// These bound the memory that's used. Past them, text is split a token at a time.
const max_shapes = 1 << 14
const max_new_phrases = 1 << 13

// A lexicon with more terminals than this leaves too few numbers for its phrases.
pub const max_terminals = 1 << 15

// The first phrases are the terminals by themselves.
pub type Phrasebook { phrases: Interner<u32> = Interner() }

pub fn Phrasebook.new(lexicon: Lexicon) -> Phrasebook {
  var book = Phrasebook {}
  for terminal in 0..lexicon.terminal_count() { _ = book.number([u32(terminal)]) }
  book
}

pub fn Phrasebook.size(self) -> Int { @phrases.size() }

pub inline fn Phrasebook.terminals(self, phrase: Int) -> [u32] { @phrases.at(phrase) }

pub fn Phrasebook.number(edit self, terminals: [u32]) -> Phrase {
  u16(@phrases.number(terminals, terminal => terminal))
}

pub const width = 64

// Up to `width` bytes of a line, with every digit made the same, and then zeros. It ends with the
// line break, the first `#` or a blank, so no shape is another with zeros added.
type Shape = [u8; width]

// Where the text has a phrase. `shape` is `lone_token`, or else can be passed to `spellings`.
pub data Place { start: Size, size: Size, shape: u16 }

pub const lone_token = 0

// A bit for the first byte, and one for the last, of each NAME, NUMBER and STRING in a shape.
pub data Spellings { firsts: u64 = 0, lasts: u64 = 0 }

// Removes the first, and returns where in the shape it starts and ends.
pub inline fn Spellings.pop(edit self) -> (Size, Size) {
  span = (masks.first_set_bit(@firsts), masks.first_set_bit(@lasts) + 1)
  self = Spellings {
    firsts: masks.clear_first_set_bit(@firsts),
    lasts: masks.clear_first_set_bit(@lasts),
  }

  span
}

data Slot { shape: u16 = lone_token, phrase: Phrase = 0 }

// `slots` is a hash table of `shapes`, with linear probing.
pub type Splitter {
  pub readonly book: Phrasebook,
  pub readonly spellings: List<Spellings> = [Spellings {}],  // by shape
  shapes: List<Shape> = [[0; width]],
  slots: List<Slot> = List.filled(1 << 16, Slot {}),
  has_digits_in_keywords: Bool,
  terminals: List<u32> = [],  // scratch space
}

pub fn Splitter.new(lexicon: Lexicon) -> Splitter {
  require lexicon.terminal_count() <= max_terminals

  var has_digits_in_keywords = false
  for terminal in first_literal..lexicon.terminal_count() {
    if lexicon.spelling(terminal) is some(spelling) and has_digit(spelling) {
      has_digits_in_keywords = true
    }
  }

  Splitter { book: Phrasebook(lexicon), has_digits_in_keywords }
}

fn has_digit(word: [u8]) -> Bool { word.any(byte => byte.is_digit()) }

// Line breaks are found in this many bytes at a time, which then stay in the nearest cache.
const stretch = 8 << 10

// How many lines are looked up side by side.
const batch = 64

// Visits the phrases of some whole lines, and returns how many lines there were.
pub simd fn Splitter.split(
  edit self,
  lexicon: Lexicon,
  lines: [u8],
  visit: fn(Phrase, Place),
) -> Int {
  // A shape is loaded as a whole block, which the last few lines have no room for.
  roomy = max(lines.size - width, 0) / width * width
  var breaks = [u16(0); stretch + 4], start = 0, line_count = 0
  var shapes = [[u8(0); width]; batch], homes = [u16(0); batch], sizes = [u8(0); batch]
  for offset in 0..roomy by stretch {
    count = find_breaks(lines[offset..min(offset + stretch, roomy)], edit breaks)
    for first in 0..count by batch {
      ends = breaks[first..min(first + batch, count)]

      // A lookup is a long chain of steps. Doing it in two passes lets more of them overlap.
      var next = start
      for k, line_break in ends {
        end = offset + line_break + 1
        block = lines[next..][..width]
        size = size_before_comment(block, end - next)
        shape = shape_of(block, u8(size))
        shapes[k] = shape
        homes[k] = home_slot(shape)
        sizes[k] = u8(size)
        next = end
      }

      for k, line_break in ends {
        end = offset + line_break + 1
        slot = @slots[homes[k]]
        if sizes[k] <= width and is_same(shapes[k], @shapes[slot.shape]) {
          visit(slot.phrase, Place { start, size: sizes[k], shape: slot.shape })
        } else {
          @split_line(lexicon, lines, start, end, visit)
        }

        start = end
      }
    }

    line_count += count
  }

  split_into_tokens(lexicon, lines, start, lines.size, visit)
  line_count + lines[start..].count(byte => byte == '\n')
}

// Lists where the line breaks are in some whole blocks, and returns how many there are.
inline fn find_breaks(text: [u8], edit breaks: [u16; stretch + 4]) -> Int {
  var count = 0
  for at in 0..text.size by width {
    block = text[at..][..width]
    var found = masks.bitmask_x64(k => block[k] == '\n'), next = count
    count += found.count_ones()

    // Writing four at a time, even if some are spare, saves a branch that's hard to predict.
    loop {
      edit four = breaks[next..][..4]
      for k in 0..4 {
        four[k] = u16(at + masks.first_set_bit(found))
        found = masks.clear_first_set_bit(found)
      }

      if found == 0 { break }
      next += 4
    }
  }

  count
}

// Counts up to the end of the line or its first `#`. It's over `width` if the block has neither.
inline fn size_before_comment(block: [u8], rest_of_line: Size) -> Size {
  min(masks.first_set_bit(masks.bitmask_x64(k => block[k] == '#')) + 1, rest_of_line)
}

// The digit is 3 because its low bits differ from those of a blank, a point and a minus sign.
inline fn shape_of(block: [u8], size: u8) -> Shape {
  var shape = [u8(0); width]
  for k in 0..width {
    byte: u8 = if block[k] -% '0' < 10 { '3' } else { block[k] }
    shape[k] = if u8(k) < size { byte } else { 0 }
  }

  shape
}

// The two lowest bits of each byte tell nearly all shapes apart.
inline fn home_slot(shape: Shape) -> u16 {
  ones = masks.bitmask_x64(k => shape[k] & 1 != 0)
  twos = masks.bitmask_x64(k => shape[k] & 2 != 0)
  mixed = (ones *% 0x9e37_79b9_7f4a_7c15) ^ twos
  u16((mixed *% 0xd6e8_feb8_6659_fd93) >> 48)
}

inline fn is_same(a: Shape, b: Shape) -> Bool { masks.bitmask_x64(k => a[k] != b[k]) == 0 }

// Splits a line that's long, or new, or whose shape isn't in its home slot.
inline fn Splitter.split_line(
  edit self,
  lexicon: Lexicon,
  lines: [u8],
  from: Size,
  end: Size,
  visit: fn(Phrase, Place),
) {
  var start = from
  loop {
    block = lines[start..][..width]
    whole = size_before_comment(block, end - start)
    size = if whole <= width { whole } else { masks.bitmask_x64(k => block[k] == ' ').bit_width() }
    slot = if size == 0 {
      none
    } else {
      @slot_for(lexicon, block[..size], shape_of(block, u8(size)))
    }

    some(Slot { shape, phrase }) =
      slot else return split_into_tokens(lexicon, lines, start, end, visit)
    visit(phrase, Place { start, size, shape })
    if whole <= width { return }
    start += size
  }
}

// Text could be made up whose shapes all have one home, so a search gives up after this many slots.
const max_probes = 8

// Finds the text's shape, or else learns it. Returns none if it can't be learned.
inline fn Splitter.slot_for(edit self, lexicon: Lexicon, text: [u8], shape: Shape) -> Slot? {
  var at = home_slot(shape)
  for _ in 0..max_probes {
    slot = @slots[at]
    if slot.shape == lone_token { return @learn(lexicon, text, shape, at) }
    if is_same(shape, @shapes[slot.shape]) { return slot }
    at +%= 1
  }

  none
}

fn Splitter.learn(edit self, lexicon: Lexicon, text: [u8], shape: Shape, at: u16) -> Slot? {
  if @shapes.size == max_shapes or @book.size() == lexicon.terminal_count() + max_new_phrases {
    return none
  }

  // After a `#`, the tokeniser supplies the NEWLINE that's further on. After a blank, it mustn't.
  var tokeniser = Tokeniser(lexicon, text), spellings = Spellings {}
  @terminals.clear()
  loop {
    token = tokeniser.next()
    if token.terminal == Int(Builtin.end) or token.start == text.size and text.ends_with(" ") {
      break
    }

    if not @is_settled_by_shape(token, text[token.start..token.end]) { return none }
    @terminals.push(token.terminal)
    if is_spelled_out(token.terminal) {
      spellings.firsts |= u64(1) << token.start
      spellings.lasts |= u64(1) << (token.end - 1)
    }
  }

  slot = Slot { shape: u16(@shapes.size), phrase: @book.number(@terminals) }
  @slots[at] = slot
  @shapes.push(shape)
  @spellings.push(spellings)
  slot
}

// Whether a trace shows how the job spells this terminal.
pub fn is_spelled_out(terminal: u32) -> Bool {
  Builtin.all.get(terminal) is some(:name | :number | :string)
}

// Whether every text with this token's shape has the same token there, and can be shown as it is.
// An invalid token may be the start of a string that has the shape's last blank or `#` inside it.
fn Splitter.is_settled_by_shape(self, token: Token, spelling: [u8]) -> Bool {
  match Builtin.all.get(token.terminal) {
    some(:invalid) => false
    some(:string) => spelling.all(byte => byte is ' '..='~')
    some(:name) | none => not (@has_digits_in_keywords and has_digit(spelling))
    some(:end | :newline | :number) => true
  }
}

// Visits each token from `start` to the end of a line, as a phrase of its own.
fn split_into_tokens(
  lexicon: Lexicon,
  lines: [u8],
  start: Size,
  end: Size,
  visit: fn(Phrase, Place),
) {
  var tokeniser = Tokeniser(lexicon, lines[start..end])
  loop {
    token = tokeniser.next()
    if token.terminal == Int(Builtin.end) { return }
    place = Place { start: start + token.start, size: token.end - token.start, shape: lone_token }
    visit(u16(token.terminal), place)
  }
}
