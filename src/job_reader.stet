// Reads a job, and hands it to the controller. skim.stet or relay.stet may take its start.
import io
import ./arrival
import ./controller { Controller }
import ./counts
import ./lexicon { Lexicon }
import ./progress { Progress }
import ./relay
import ./skim
import ./tables { Tables }

// Below this size, starting the other cores costs more than it saves.
pub const min_size_to_skim = 2 << 20

// Returns a reader for the rest of the job, after any part that could be parsed on several cores.
// A job with no name is on standard input.
pub fn open<T: Tables>(
  tables: T,
  words: Lexicon,
  name: Path?,
  is_traced: Bool,
) -> (io.Reader, Progress) {
  claim never panics except [counts.total, relay.trace_of]

  opened = if name is some(path) { io.open(path) } else { io.open_stdin() }
  some(file) = take opened else return open_stream(tables, words, io.stdin(), is_traced)
  stat = file.stat()

  // Only a sparse file can be this large. A reader would take it for a pipe, and read it to its
  // end.
  size = Size.of(stat.size) else fail file.error(:too_large)
  if is_traced or stat.kind != :file or size < min_size_to_skim {
    return open_stream(tables, words, file.into_reader(), is_traced)
  }

  reached = skim.skim(tables, words, file, size)

  // A reader notices if its file shrinks from now on, but not if it did while it was skimmed.
  shrunk = file.error(:busy)
  rest = file.into_reader(at: reached.offset)
  if rest.size() is some(size_now) and size_now < size { fail shrunk }
  (rest, reached.progress)
}

fn open_stream<T: Tables>(
  tables: T,
  words: Lexicon,
  take job: io.Reader,
  is_traced: Bool,
) -> (io.Reader, Progress) {
  if is_traced { relay.print_trace(tables, words, job) } else { (job, Progress {}) }
}

// Below this size, setting up to parse by phrases costs more than it saves.
const min_size_by_phrases = 64 << 10

// Parses the rest of the job as it arrives, and returns a summary if it's accepted.
pub fn parse<T: Tables>(
  tables: T,
  words: Lexicon,
  edit job: io.Reader,
  take lathe: Controller,
  add: fn([u8]) fails io.Error,
  report: fn(Str),
) -> Text {
  claim never panics except [counts.total]

  while arrival.wait_for_line(edit job) {
    size = (job.buffered().find_last('\n') else -1) + 1
    if job.position() + size < min_size_by_phrases {
      lathe.parse_tokens(tables, words, job.buffered()[..size], add, report)
    } else {
      lathe.parse_lines(tables, words, job.buffered()[..size], add, report)
    }

    job.skip(size)
  }

  lathe.finish(tables, words, job.buffered(), add, report)
}
