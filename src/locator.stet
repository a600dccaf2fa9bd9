// Finds the line and column of each mistake in a piece of a job.
//
// It only moves forward, so each byte is counted once, however many mistakes a piece has.
must only panic explicitly

import ./counts { total }

// `offset` is in the line that begins at `line_start`, which has `lines` of the job before it.
pub type Locator {
  pub readonly text: [u8],
  pub readonly offset: Size = 0,
  pub readonly lines: Int,
  line_start: Size = 0,
} where line_start <= offset <= text.size

// The text has to begin a line.
pub fn Locator.new(text: [u8], lines_before: Int) -> Locator {
  claim result.text == text and result.offset == 0

  Locator { text, lines: lines_before }
}

pub fn Locator.move_to(edit self, offset: Size) {
  require @offset <= offset <= @text.size
  claim @text == old @text and @offset == offset

  from = replace(edit @offset, offset)
  passed = @text[from..offset]
  @lines = total(@lines, passed.count(byte => byte == '\n'))
  if passed.find_last('\n') is some(at) { @line_start = from + at + 1 }
}

// The line and the column, which both count from 1.
pub fn Locator.place(self) -> Text { "{total(@lines, 1)}:{@offset - @line_start + 1}" }

test "a place counts the lines before the text, and the bytes since its line began" {
  var locator = Locator("ab\n\ncdé f", 10)
  for (offset, place) in [(0, "11:1"), (2, "11:3"), (2, "11:3"), (5, "13:2"), (9, "13:6")] {
    locator.move_to(offset)
    expect locator.place() == place
  }
}
