// Feeds a terminal to the parser, and traces its reductions.
must only panic explicitly

import ./parser { Fed, Stack }
import ./sections { Malformed }
import ./tables { Tables }
import ./wording { Lines, flush_size }

// Traces each reduction as it's made, even if the terminal is then rejected.
pub inline fn feed_and_trace<T: Tables, E>(
  tables: T,
  edit stack: Stack,
  terminal: u32,
  edit trace: Lines,
  add: fn([u8]) fails E,
) -> Fed fails E | Malformed {
  stack.feed(tables, terminal, rule => {
    trace.reduce(rule)
    trace.flush_if_long(add)
  })
}

const max_held_size = 4 * flush_size

// Holds the reductions back until they're known to count. If there are too many to hold, they're
// made again, from the stack's mark.
pub inline fn feed_and_trace_if_taken<T: Tables, E>(
  tables: T,
  edit stack: Stack,
  terminal: u32,
  edit trace: Lines,
  add: fn([u8]) fails E,
) -> Fed fails E | Malformed {
  size_before = trace.bytes.size
  fed = stack.feed(tables, terminal, rule => {
    if trace.bytes.size < max_held_size { trace.reduce(rule) }
  }) catch Malformed {} {
    trace.bytes.truncate(size_before)
    fail Malformed {}
  }

  if fed.fate != :rejected and trace.bytes.size < max_held_size { return fed }
  trace.bytes.truncate(size_before)
  if fed.fate == :rejected { return fed }
  stack.undo()
  feed_and_trace(tables, edit stack, terminal, edit trace, add)
}
