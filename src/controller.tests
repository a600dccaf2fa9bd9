import random { Rng }
import ./fixtures { image_of }
import ./image
import ./packer
import ./plain_parser
import ./plain_tables { PlainTables, Row }
import ./random_grammars
import ./tables { Action, RuleShape }

// All that a run prints: its trace, and then its verdict.
pub fn printed(run: fn(fn([u8])) -> Text fails Malformed | Rejection | Mistakes) -> Text {
  var trace = List<u8>()
  verdict = run(bytes => trace.extend(bytes)) catch e {
    match e {
      Rejection(rejection) => rejection.message
      Mistakes(mistakes) => mistakes.summary()
      Malformed(_) => "malformed"
    }
  }

  trace.utf8_lossy() + verdict
}

// Any messages from `--all` are among the trace's lines.
pub fn printed_in_pieces<T: Tables>(
  tables: T,
  words: Lexicon,
  job: [u8],
  mode: Mode,
  piece_size: Size,
) -> Text {
  printed(add => {
    var controller = Controller(mode), at = 0
    while job[at..].find_last('\n') is some(last) {
      end = at + min(piece_size, last)
      lines = job[at..end + job[end..].find_or_end('\n') + 1]
      controller.parse_lines(tables, words, lines, add, message => add("{message}\n"))
      at += lines.size
    }

    controller.finish(tables, words, job[at..], add, message => add("{message}\n"))
  })
}

// Hands over a job in pieces of about this size, and compares what's printed with the plain
// parser's, with and without a trace. Returns the verdict.
pub fn checked_verdict<T: Tables>(
  tables: T,
  words: Lexicon,
  job: [u8],
  piece_size: Size = 9999,
) -> Text {
  answers = [true, false].map(is_traced => {
    answer = printed_in_pieces(tables, words, job, Mode { is_traced }, piece_size)
    expect answer == printed(add => plain_parser.run(tables, words, job, is_traced, add))
    answer
  })

  answers[1]
}

pub fn spread_out(edit rng: Rng, job: Str) -> Text {
  gaps = [" ", " ", "\n", " # a b\n", "\r\n\n", " ".repeat(30)]
  job.words().map(word => "{word}{gaps[rng.below(gaps.size)]}").join("")
}

test "a job in pieces gets the plain parser's trace and verdict" (
  seed: u64,
  has_precedence: Bool,
  has_error: Bool,
) {
  var rng = random.new(seed)
  (grammar, tables) = random_grammars.good_grammar(edit rng, has_precedence, has_error)
  packed = image.open(packer.pack(grammar, tables))
  for _ in 0..4 {
    job = spread_out(
      edit rng,
      random_grammars.job_text(grammar, random_grammars.any_job(edit rng, grammar)),
    )
    verdict = checked_verdict(packed, packed.lexicon, job, rng.below(200))
    expect verdict == checked_verdict(tables, packed.lexicon, job, rng.below(200))
  }
}

fn verdicts(grammar_text: Str, jobs: [Text]) -> List<Text> {
  packed = image.open(image_of(grammar_text))
  jobs.map(job => checked_verdict(packed, packed.lexicon, job))
}

const brackets = `s : %empty | s NAME | s "(" s ")" | s "[" s "]" | s "<" r ; r : ">" | NUMBER r ;`

// Returns lines of brackets that match, and that wander up and down to about this depth.
fn nested(edit rng: Rng, line_count: Int, depth: Int) -> Text {
  var job = "", open = List<Int>()
  for _ in 0..line_count {
    for _ in 0..rng.between(1, 3) {
      if rng.below(2 * depth) >= open.size {
        open.push(rng.below(2))
        job.add(["(", "[a "][open[open.size - 1]])
      } else if open.pop() is some(kind) {
        job.add([")", "]"][kind])
      }
    }

    job.add("\n")
  }

  job + open.reversed().map(kind => "{[")", "]"][kind]}\n").join("")
}

test "nesting is followed beyond the memo's window, to a wrong bracket" (seed: u64, depth: u8) {
  var rng = random.new(seed)
  job = nested(edit rng, 150, depth % 40 + 1)
  at = rng.below(job.size)
  answers = verdicts(brackets, [job, "{job.first_bytes(at)} ) {job.last_bytes(job.size - at)}"])
  expect answers[0].starts_with("accepted") and not answers[1].starts_with("accepted")
}

test "a job with more windows than the memo has room for" {
  set_time_limit(120s)
  var rng = random.new(1)
  expect verdicts(brackets, [nested(edit rng, 20_000, 30)])[0].starts_with("accepted")
}

test "a trace spells out tokens of any length, and makes strings safe to show" {
  long = "{"w".repeat(each(15, 16, 17, 61, 64, 65, 20_000))}"
  line = "a1 {long} 2.50 {long.replace("w", "7")} \"b#\" \"é\t\u{202e}\" \"{long}\" k{long}\n"
  grammar = `s : %empty | s NAME | s NUMBER | s STRING | s NEWLINE | s ` + "\"k{long}\" ;"
  expect verdicts(grammar, [line.repeat(3) + line.replace(" ", "\n")])[0].starts_with("accepted")
}

test "a phrase with more reductions than a move can count" {
  job = "< {"1 ".repeat(each(250, 300))}>\n".repeat(3)
  expect verdicts(brackets, [job])[0].starts_with("accepted")

  doubling = List.filled_by(8, n => "n{n} : n{n + 1} n{n + 1} ;").join("") + "n8 : %empty ;"
  expect verdicts("s : %empty | s n0 NAME ;" + doubling, ["a\n".repeat(70)])
    == ["accepted, with 70 tokens and 35,841 reductions"]
}

// Returns tables that no grammar gives, for this many terminals. Most of their cells shift.
pub fn forged_tables(edit rng: Rng, terminal_count: Size) -> PlainTables {
  state_count = rng.between(1, 6)
  rules =
    List.filled_by(4, _ => RuleShape { nonterminal: u32(rng.below(2)), size: u32(rng.below(3)) })
  rows = List.filled_by(state_count, _ => {
    actions = List.filled_by(terminal_count, terminal => {
      if rng.chance(if terminal == Int(Builtin.invalid) { 0.8 } else { 0.02 }) {
        return Action.error
      }

      if rng.chance(0.2) { return Action.reduce(u32(rng.below(rules.size))) }
      if terminal == Int(Builtin.end) { :accept } else { :shift(u32(rng.below(state_count))) }
    })

    Row { actions, gotos: List.filled_by(2, _ => u32(rng.below(state_count))) }
  })

  PlainTables { rows, rules }
}

// Returns lines that often repeat, and that now and then have an invalid token.
pub fn lines_for_forged_tables(edit rng: Rng) -> Text {
  lines = ["cut 1.5\n", "a \"b\" # c\n", "\n", "cut cut\n"]
  List.filled_by(200, _ => if rng.chance(0.005) { "x ? 2\n" } else { lines[rng.below(4)] }).join("")
}

// Passes on the lexicon of those lines.
pub fn with_forged_words<E>(use: fn(Lexicon) fails E) {
  use(image.open(image_of(`s : "cut" NEWLINE ;`)).lexicon)
}

test "forged tables get the plain parser's trace and verdict too" (seed: u64) {
  var rng = random.new(seed)
  with_forged_words(words => {
    tables = forged_tables(edit rng, words.terminal_count())
    _ = checked_verdict(tables, words, lines_for_forged_tables(edit rng), rng.below(400))
  })
}
