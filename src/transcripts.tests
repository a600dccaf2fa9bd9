// Collects what the controller prints for a job, and compares that with the plain parser.
import ./controller { Controller }
import ./lexicon { Lexicon }
import ./plain_parser
import ./recovery { Mistakes }
import ./sections { Malformed }
import ./tables { Tables }
import ./token_parser { Mode, Rejection }

pub const all_traced = Mode { is_traced: true, finds_all: true }

// All that a run prints: its trace, and then its verdict.
pub fn printed(run: fn(fn([u8])) -> Text fails Malformed | Rejection | Mistakes) -> Text {
  var trace = List<u8>()
  verdict = run(bytes => trace.extend(bytes)) catch e {
    match e {
      Rejection(rejection) => rejection.message
      Mistakes(mistakes) => mistakes.summary()
      Malformed(_) => "malformed"
    }
  }

  trace.utf8_lossy() + verdict
}

// Hands over a job in pieces of about this size. Any messages from `--all` are among the trace's
// lines.
pub fn printed_in_pieces<T: Tables>(
  tables: T,
  words: Lexicon,
  job: [u8],
  mode: Mode,
  piece_size: Size = 9999,
) -> Text {
  printed(add => {
    var controller = Controller(mode), at = 0
    while job[at..].find_last('\n') is some(last) {
      end = at + min(piece_size, last)
      lines = job[at..end + job[end..].find_or_end('\n') + 1]
      controller.parse_lines(tables, words, lines, add, message => add("{message}\n"))
      at += lines.size
    }

    controller.finish(tables, words, job[at..], add, message => add("{message}\n"))
  })
}

pub fn printed_plainly<T: Tables>(tables: T, words: Lexicon, job: [u8], mode: Mode) -> Text {
  printed(add => {
    if mode.finds_all {
      return plain_parser.run_all(tables, words, job, mode.is_traced, add)
    }

    plain_parser.run(tables, words, job, mode.is_traced, add)
  })
}

// Returns what's printed in this mode. It has to be what the plain parser prints, both with and
// without a trace.
pub fn checked_answer<T: Tables>(
  tables: T,
  words: Lexicon,
  job: [u8],
  mode: Mode = Mode {},
  piece_size: Size = 9999,
) -> Text {
  answers = [mode, Mode { ..mode, is_traced: not mode.is_traced }].map(tried => {
    answer = printed_in_pieces(tables, words, job, tried, piece_size)
    expect answer == printed_plainly(tables, words, job, tried)
    answer
  })

  answers[0]
}
