import random { Rng }
import ./image
import ./packer
import ./plain_parser
import ./random_grammars

// All that a run prints: its trace, and then its verdict.
fn printed(run: fn(fn([u8])) -> Text fails Malformed | Rejection) -> Text {
  var trace = List<u8>()
  verdict = run(bytes => trace.extend(bytes)) catch e {
    match e {
      Rejection(rejection) => rejection.message
      Malformed(_) => "malformed"
    }
  }

  trace.utf8_lossy() + verdict
}

// Hands over a job in pieces of about this size, and compares what's printed with the plain
// parser's, with and without a trace. Returns the verdict.
pub fn checked_verdict<T: Tables>(
  tables: T,
  words: Lexicon,
  job: [u8],
  piece_size: Size = 9999,
) -> Text {
  answers = [true, false].map(is_traced => {
    answer = printed(add => {
      var controller = Controller(is_traced), at = 0
      while job[at..].find_last('\n') is some(last) {
        end = at + min(piece_size, last)
        lines = job[at..end + job[end..].find_or_end('\n') + 1]
        controller.parse_lines(tables, words, lines, add)
        at += lines.size
      }

      controller.finish(tables, words, job[at..], add)
    })

    expect answer == printed(add => plain_parser.run(tables, words, job, is_traced, add))
    answer
  })

  answers[1]
}

fn spread_out(edit rng: Rng, job: Str) -> Text {
  gaps = [" ", " ", "\n", " # a b\n", "\r\n\n", " ".repeat(30)]
  job.words().map(word => "{word}{gaps[rng.below(gaps.size)]}").join("")
}

test "a job in pieces gets the plain parser's trace and verdict" (seed: u64, has_precedence: Bool) {
  var rng = random.new(seed)
  (grammar, tables) = random_grammars.good_grammar(edit rng, has_precedence)
  bytes = packer.pack(grammar, tables)
  packed = image.open(bytes)
  for _ in 0..4 {
    job = spread_out(
      edit rng,
      random_grammars.job_text(grammar, random_grammars.any_job(edit rng, grammar)),
    )
    verdict = checked_verdict(packed, packed.lexicon, job, rng.below(200))
    expect verdict == checked_verdict(tables, packed.lexicon, job, rng.below(200))
  }
}
