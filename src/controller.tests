import random { Rng }
import ./fixtures { image_of }
import ./forgeries { forged_tables, lines_for_forged_tables, with_forged_words }
import ./image
import ./packer
import ./random_grammars
import ./random_jobs { spread_out }
import ./transcripts { checked_answer }

test "a job in pieces gets the plain parser's trace and verdict" (
  seed: u64,
  has_precedence: Bool,
  has_error: Bool,
) {
  var rng = random.new(seed)
  (grammar, tables) = random_grammars.good_grammar(edit rng, has_precedence, has_error)
  packed = image.open(packer.pack(grammar, tables))
  for _ in 0..4 {
    job = spread_out(
      edit rng,
      random_grammars.job_text(grammar, random_grammars.any_job(edit rng, grammar)),
    )
    verdict = checked_answer(packed, packed.lexicon, job, piece_size: rng.below(200))
    expect verdict == checked_answer(tables, packed.lexicon, job, piece_size: rng.below(200))
  }
}

fn verdicts(grammar_text: Str, jobs: [Text]) -> List<Text> {
  packed = image.open(image_of(grammar_text))
  jobs.map(job => checked_answer(packed, packed.lexicon, job))
}

const brackets = `s : %empty | s NAME | s "(" s ")" | s "[" s "]" | s "<" r ; r : ">" | NUMBER r ;`

// Returns lines of brackets that match, and that wander up and down to about this depth.
fn nested(edit rng: Rng, line_count: Int, depth: Int) -> Text {
  var job = "", open = List<Int>()
  for _ in 0..line_count {
    for _ in 0..rng.between(1, 3) {
      if rng.below(2 * depth) >= open.size {
        open.push(rng.below(2))
        job.add(["(", "[a "][open[open.size - 1]])
      } else if open.pop() is some(kind) {
        job.add([")", "]"][kind])
      }
    }

    job.add("\n")
  }

  job + open.reversed().map(kind => "{[")", "]"][kind]}\n").join("")
}

test "nesting is followed beyond the memo's window, to a wrong bracket" (seed: u64, depth: u8) {
  var rng = random.new(seed)
  job = nested(edit rng, 150, depth % 40 + 1)
  at = rng.below(job.size)
  answers = verdicts(brackets, [job, "{job.first_bytes(at)} ) {job.last_bytes(job.size - at)}"])
  expect answers[0].starts_with("accepted") and not answers[1].starts_with("accepted")
}

test "a job with more windows than the memo has room for" {
  set_time_limit(120s)
  var rng = random.new(1)
  expect verdicts(brackets, [nested(edit rng, 20_000, 30)])[0].starts_with("accepted")
}

test "a trace spells out tokens of any length, and makes strings safe to show" {
  long = "{"w".repeat(each(15, 16, 17, 61, 64, 65, 20_000))}"
  line = "a1 {long} 2.50 {long.replace("w", "7")} \"b#\" \"é\t\u{202e}\" \"{long}\" k{long}\n"
  grammar = `s : %empty | s NAME | s NUMBER | s STRING | s NEWLINE | s ` + "\"k{long}\" ;"
  expect verdicts(grammar, [line.repeat(3) + line.replace(" ", "\n")])[0].starts_with("accepted")
}

test "a phrase with more reductions than a move can count" {
  job = "< {"1 ".repeat(each(250, 300))}>\n".repeat(3)
  expect verdicts(brackets, [job])[0].starts_with("accepted")

  doubling = List.filled_by(8, n => "n{n} : n{n + 1} n{n + 1} ;").join("") + "n8 : %empty ;"
  expect verdicts("s : %empty | s n0 NAME ;" + doubling, ["a\n".repeat(70)])
    == ["accepted, with 70 tokens and 35,841 reductions"]
}

test "forged tables get the plain parser's trace and verdict too" (seed: u64) {
  var rng = random.new(seed)
  with_forged_words(words => {
    tables = forged_tables(edit rng, words.job_terminal_count())
    _ = checked_answer(tables, words, lines_for_forged_tables(edit rng), piece_size: rng.below(400))
  })
}
