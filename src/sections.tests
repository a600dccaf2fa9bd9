import ./section_writer { put_bytes, put_numbers }

fn written(numbers: [u32], bytes: [u8]) -> List<u8> {
  var out = List<u8>()
  put_numbers(edit out, numbers)
  put_bytes(edit out, bytes)
  out + List.filled(margin, u8(0xff))
}

test "the layout, worked by hand" {
  sections = written([6, 1, 4], "ab")
  expect sections[..sections.size - margin]
    == [3, 0, 0, 0, 3, 0b00_001_110, 0b1, 2, 0, 0, 0, 'a', 'b']
}

test "what's written reads back, at every width" (raw: List<u32>, width: Width, bytes: List<u8>) {
  numbers = raw.map(number => number >> (32 - width))
  sections = written(numbers, bytes)
  var reader = Reader(sections)
  found = reader.numbers()
  expect found.size == numbers.size
  for index in -1..=numbers.size { expect found.get(index) == numbers.get(index) }
  expect not reader.is_at_end()
  expect reader.bytes() == bytes and reader.is_at_end()
}

test "fill runs up to the margin, or to a byte that isn't 0xFF" (size: u8, other: u8) {
  erased = List.filled(Int(size) + margin, u8(0xff))
  var reader = Reader(erased)
  expect reader.fill() == size and reader.is_at_end()

  spoilt = List.filled(size, u8(0xff)) + [other] + List.filled(margin, u8(0xff))
  reader = Reader(spoilt)
  _ = reader.fill()
  expect reader.is_at_end() == (other == 0xff)
}

fn read_both(sections: [u8]) {
  var reader = Reader(sections)
  _ = reader.numbers()
  _ = reader.bytes()
}

test "a section that runs into the margin is refused" {
  sections = written([1000, 2000, 3000], "abc")
  expect read_both(sections) succeeds
  for size in 0..sections.size { expect read_both(sections[..size]) fails Malformed {} }
}

test "an impossible width is refused" {
  var sections = written([], "")
  sections[4] = each(0, 33)
  expect read_both(sections) fails Malformed {}
}
