// The two kinds of section that an image is made of, which are both read in place.
//
//   bytes     a 32-bit count, and then the bytes
//   numbers   a 32-bit count, a byte with a width from 1 to 32, and then the numbers, each of that
//             many bits, padded with zeros to a whole byte
//
// Everything has its lowest byte and bit first. The width is the least that holds every number, so
// a small grammar doesn't pay for the sizes that a large one needs.
//
// The last section can be followed by fill, which has no count, since it may be a single byte.
must not panic

// How many bytes have to follow the last section, so that one 64-bit load can fetch any number. In
// an image, the checksum is there.
pub const margin = 8

// This is what erased flash holds.
pub const fill_byte: u8 = 0xff

// The sections don't fit together, though the checksum may be right.
pub data Malformed {}

type Width = Int where 1 <= it <= 32

pub type Numbers { bytes: [u8], pub readonly size: u32, width: Width }
  where Int(size) * width / 8 + margin <= bytes.size

pub inline fn Numbers.get(self, index: Int) -> u32? {
  claim (result is not none) == (0 <= index < @size)

  if not 0 <= index < @size { return none }
  first_bit = index * @width
  word = @bytes.load_le64(first_bit >> 3)
  u32.wrap((word >> (first_bit & 7)) & ((u64(1) << @width) - 1))
}

pub type Reader { rest: [u8] }

// `sections` includes the margin.
pub fn Reader.new(sections: [u8]) -> Reader { Reader { rest: sections } }

pub fn Reader.is_at_end(self) -> Bool { @rest.size == margin }

pub fn Reader.bytes(edit self) -> [u8] fails Malformed {
  size = @rest.le32(0) else fail Malformed {}
  @skip_over(4, size)[..size]
}

pub fn Reader.numbers(edit self) -> Numbers fails Malformed {
  size = @rest.le32(0) else fail Malformed {}
  width = Width.of(@rest.get(4) else fail Malformed {}) else fail Malformed {}
  Numbers { bytes: @skip_over(5, (Int(size) * width + 7) / 8), size, width }
}

// Moves past any fill, and returns its size. The margin isn't fill, whatever it holds.
pub fn Reader.fill(edit self) -> Size fails Malformed {
  room = @rest.slice(0, @rest.size - margin) else fail Malformed {}
  size = room.find_where(byte => byte != fill_byte) else room.size
  @rest = @rest[size..]
  size
}

// Moves past a section, and returns everything from the start of its contents.
inline fn Reader.skip_over(edit self, header_size: Size, size: Size) -> [u8] fails Malformed {
  if @rest.size - margin - header_size < size { fail Malformed {} }
  contents = @rest[header_size..]
  @rest = contents[size..]
  contents
}
