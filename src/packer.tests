import random
import ./fixtures { image_of, states_of, tables_of }
import ./image
import ./lexicon { Lexicon }
import ./lexicon_writer { lexicon_alone }
import ./notation
import ./plain_parser { Step }
import ./plain_packer
import ./plain_tables
import ./random_grammars
import ./sections
import ./tables { Action, Tables }
import ./token_parser { Mode }
import ./transcripts { all_traced, checked_answer, printed_in_pieces }

data Parse { steps: List<Step>, outcome: plain_parser.Outcome, expected: List<u32> }

fn parse_with<T: Tables>(tables: T, words: Lexicon, job: Str) -> Parse {
  var steps = List<Step>()
  outcome = plain_parser.parse(tables, words, job, step => steps.push(step))
  Parse { steps, outcome, expected: plain_parser.expected(tables, words, job, outcome.tokens) }
}

// Returns how many more reductions the image made than the full tables.
fn expect_same(grammar: Grammar, tables: FullTables, jobs: [Text]) -> List<Int> {
  bytes = pack(grammar, tables)
  expect bytes == plain_packer.pack(grammar, plain_tables.build(grammar))
  opened = image.open(bytes)
  words = lexicon.open(lexicon_alone(grammar))
  jobs.map(job => {
    plain = parse_with(tables, words, job)
    packed = parse_with(opened, opened.lexicon, job)
    expect packed.outcome.stop == plain.outcome.stop and packed.expected == plain.expected
    expect packed.steps.starts_with(plain.steps)

    extra = packed.steps[plain.steps.size..]
    expect extra.all(step => step is :reduce(_) and plain.outcome.stop is not none)
    extra.size
  })
}

fn extra_reductions(grammar_text: Str, jobs: [Text]) -> List<Int> {
  grammar = notation.read(grammar_text)
  expect_same(grammar, tables_of(grammar), jobs)
}

test "an image gives the same parses as the full tables, and stops at the same token" (
  seed: u64,
  has_precedence: Bool,
  has_error: Bool,
) {
  var rng = random.new(seed)
  for _ in 0..5 {
    (grammar, tables) = random_grammars.good_grammar(edit rng, has_precedence, has_error)
    jobs = List.filled_by(20, _ => {
      random_grammars.job_text(grammar, random_grammars.any_job(edit rng, grammar))
    })

    _ = expect_same(grammar, tables, jobs)
  }
}

// Returns all that's printed for a job, with and without `--all` and `--trace`.
fn answers_from(bytes: [u8], job: Str) -> List<Text> {
  opened = image.open(bytes)
  [(false, false), (false, true), (true, false), (true, true)].map(((is_traced, finds_all)) => {
    mode = Mode { is_traced, finds_all }
    printed_in_pieces(opened, opened.lexicon, job, mode)
  })
}

test "a filled image gives the verdicts, messages and traces of the unfilled one" (
  seed: u64,
  has_precedence: Bool,
  has_error: Bool,
) {
  var rng = random.new(seed)
  (grammar, tables) = random_grammars.good_grammar(edit rng, has_precedence, has_error)
  page = rng.between(1, 300)
  (unfilled, filled) = (pack(grammar, tables), pack(grammar, tables, page))
  expect filled == plain_packer.pack(grammar, plain_tables.build(grammar), page)
  expect image.open(filled).fill_size == filled.size - unfilled.size
  for _ in 0..10 {
    job = random_grammars.job_text(grammar, random_grammars.any_job(edit rng, grammar))
    expect answers_from(filled, job) == answers_from(unfilled, job)
  }
}

test "a filled image is refused if it's cut short, changed or added to, even in its fill" {
  grammar = notation.read("s : NAME ;")
  filled = pack(grammar, tables_of(grammar), page: 264)
  expect image.open(filled).fill_size > 100
  expect image.open(filled + [0xff]) fails :too_long
  for at in 0..filled.size {
    expect image.open(filled[..at]) fails :truncated

    var flipped = copy filled
    flipped[at] ^= 1
    expect image.open(flipped) fails seal.Damage(_)
  }
}

test "defaults make extra reductions before an error" {
  grammar = `e : e "+" t | t ; t : t "*" f | f ; f : "(" e ")" | NAME ;`
  expect extra_reductions(grammar, ["a + b", "a b", "a + b ?", "a +"]) == [0, 3, 3, 0]
}

test "a default doesn't replace the error that %nonassoc asks for" {
  grammar = "%nonassoc \"<\"\ne : NAME | e \"<\" e ;"
  expect extra_reductions(grammar, ["a < b", "a < b < c"]) == [0, 0]
}

test "a state's commonest reduction is its default" {
  grammar = notation.read(`s : a "x" | b "y" | b "z" ; a : NAME ; b : NAME ;`)
  states = states_of(grammar)
  bytes = pack(grammar, tables_of(grammar))
  after_name = states[0].successors[try grammar.names.find("NAME")]
  expect image.open(bytes).default_action(u32(after_name)) == Action.reduce(5)
  expect image.open(bytes).default_action(0) == Action.error
}

test "a grammar can have more terminals and nonterminals than a check byte counts" {
  numbers = List.filled_by(300, n => n)
  grammar = "s : {numbers.map(n => "\"k{n}\" n{n}").join(" | ")} ;"
    + numbers.map(n => "n{n} : \"k{299 - n}\" | NUMBER n{n} ;").join("")
  jobs: List<Text> = ["k0 k299", "k0 k44", "k255 1 2 k44", "k255 1 k299", "k299 k255"]
  expect extra_reductions(grammar, jobs) == [0, 0, 0, 0, 0]
}

test "an image that was changed and sealed again can't crash or hang the controller" {
  set_time_limit(120s)
  good = image_of("""
    %nonassoc "<="
    job : %empty | job e NEWLINE {each("", "| job %error NEWLINE")} ;
    e : NAME | "cut" STRING | e "<=" e | "(" e ")" ;
    """)
  good_sections = seal.unseal(good)[..good.size - 16]
  job = "(a <= cut \"b\")\nc{" ".repeat(130)}\nc"
  var answers = Set<Text>()
  for bit in 0..good_sections.size * 8 {
    var forged = good_sections.list()
    forged[bit / 8] ^= u8(1) << (bit % 8)
    bytes = seal.seal(forged)
    answers.add(
      {
        packed = image.open(bytes)
        _ = checked_answer(packed, packed.lexicon, "a ) ? (\n( ( b\n{job}", all_traced)
        verdict = checked_answer(packed, packed.lexicon, job)
        if verdict.contains("expected") { "rejected" } else { "{verdict.cut(',').0}" }
      } catch e {
        match e {
          sections.Malformed(_) => "malformed"
          seal.Damage(_) => "damaged"
        }
      }
    )
  }

  expect answers.keys().sorted() == ["accepted", "malformed", "rejected"]
}
