import random
import ./earley_model
import ./fixtures { tables_of }
import ./grammar { Grammar }
import ./lexicon_writer { lexicon_alone }
import ./notation
import ./plain_parser { Step, expected, parse }
import ./plain_tables { PlainTables, Row }
import ./random_grammars
import ./tables { Action, RuleShape }
import ./lexicon

// Returns the rules that were reduced, or else where the job was stopped and what could be there.
fn parse_with<T: Tables>(tables: T, grammar_text: Str, job: Str) -> Text {
  grammar = notation.read(grammar_text)
  words = lexicon.open(lexicon_alone(grammar))
  var rules = List<u32>()
  outcome = parse(tables, words, job, step => if step is :reduce(rule) { rules.push(rule) })
  expect outcome.reductions == rules.size
  if outcome.stop is none { return "{rules}" }
  names = expected(tables, words, job, outcome.tokens).map(terminal => grammar.names[terminal])
  "after {outcome.tokens}: {names.join(" ")}"
}

fn parse_by(grammar_text: Str, job: Str) -> Text {
  parse_with(tables_of(notation.read(grammar_text)), grammar_text, job)
}

const operators = """
  %nonassoc "<"
  %left "-"
  %right "^"
  e : NAME | e "<" e | e "-" e | e "^" e | "(" e ")" ;
  """

fn formula(job: Str) -> Text { parse_by(operators, job) }

test formula {
  "a - b - c"   => "[1, 1, 3, 1, 3]"
  "a ^ b ^ c"   => "[1, 1, 1, 4, 4]"
  "a - b ^ c"   => "[1, 1, 1, 4, 3]"
  "(a - b) ^ c" => "[1, 1, 3, 5, 1, 4]"
  ""            => `after 0: NAME "("`
  "a < b < c"   => `after 3: the end of the job "-" "^"`
  "(a"          => `after 2: "<" "-" "^" ")"`
  "a ? b"       => `after 1: the end of the job "<" "-" "^"`
}

// Whether the steps read the whole job, and reduce it to the start symbol by the grammar's rules.
fn is_derivation(grammar: Grammar, job: [Int], steps: [Step]) -> Bool {
  var symbols = List<Int>(), shifted = List<Int>()
  for step in steps {
    match step {
      :shift(token) => {
        symbols.push(token.terminal)
        shifted.push(token.terminal)
      }
      :reduce(number) => {
        rule = grammar.rules[number]
        if not symbols.ends_with(rule.right) { return false }
        symbols.truncate(symbols.size - rule.right.size)
        symbols.push(rule.left)
      }
    }
  }

  shifted == job and symbols == grammar.rules[0].right
}

test "the full tables agree with Earley's recogniser" (seed: u64, has_precedence: Bool) {
  var rng = random.new(seed)
  (grammar, tables) = random_grammars.good_grammar(edit rng, has_precedence)
  words = lexicon.open(lexicon_alone(grammar))
  for _ in 0..10 {
    job = random_grammars.any_job(edit rng, grammar)
    var steps = List<Step>()
    outcome = parse(tables, words, random_grammars.job_text(grammar, job), step => steps.push(step))
    bad_token = earley_model.first_bad_token(grammar, job)
    if outcome.stop is none {
      expect bad_token is none and is_derivation(grammar, job, steps)
    } else if has_precedence {
      // Settling a conflict can rule out jobs that the rules allow, so it may stop sooner.
      expect outcome.tokens <= (bad_token else job.size)
    } else {
      expect bad_token == outcome.tokens
    }
  }
}

test "a long run of reductions isn't taken for a loop" {
  expect parse_by("s : NAME | NAME s ;", "a ".repeat(1000)).count(",") == 999

  // These 255 reductions all come before the first token, and visit the same states many times.
  doubling = List.filled_by(7, n => "n{n} : n{n + 1} n{n + 1} ;").join("") + "n7 : %empty ;"
  expect parse_by(doubling, "").count(",") == 254
}

// Parses a job with tables that no grammar gives, in which every state does the same on any token.
fn parse_forged(actions: [Action], gotos: [u32], rule_size: u32, job: Str) -> Text {
  rows = List.filled_by(actions.size, state => {
    Row { actions: List.filled(terminals.first_literal, actions[state]), gotos: [gotos[state]] }
  })

  tables = PlainTables { rows, rules: [RuleShape { nonterminal: 0, size: rule_size }] }
  parse_with(tables, "s : NAME ;", job)
}

test "impossible tables are refused" {
  // A missing state, a missing rule, and popping more than the stack has.
  expect parse_forged([:shift(1)], [0], 0, "a") fails Malformed {}
  expect parse_forged([:reduce(1)], [0], 0, "a") fails Malformed {}
  expect parse_forged([:reduce(0)], [0], 1, "a") fails Malformed {}

  // Shifting the end of the job, and accepting before it.
  expect parse_forged([:shift(0)], [0], 0, "a") fails Malformed {}
  expect parse_forged([:accept], [0], 0, "a") fails Malformed {}

  // Shifting a character that begins no token, in tables that would then accept the job.
  tables = PlainTables {
    rows: [Row { actions: [:accept, :shift(0), :error, :error, :error, :error], gotos: [] }],
    rules: [],
  }

  expect parse_with(tables, "s : NAME ;", "?") fails Malformed {}

  // Reducing forever, on the spot or with a stack that grows.
  expect parse_forged([:shift(1), :reduce(0)], [1, 1], 1, "a") fails Malformed {}
  expect parse_forged([:reduce(0), :reduce(0), :reduce(0)], [1, 2, 0], 0, "") fails Malformed {}
}

test "a loop of any length is found, however many reductions lead into it" {
  (lead, lap) = (each(0, 31, 32, 33, 500), each(1, 2, 31, 32, 33, 500))

  // Each state reduces by an empty rule to the next, and the last goes back to the loop's start.
  count = lead + lap
  gotos = List.filled_by(count, state => u32(if state + 1 == count { lead } else { state + 1 }))
  expect parse_forged(List.filled(count, Action.reduce(0)), gotos, 0, "") fails Malformed {}
}

type Cell = shift | reduce | error
type Few = u32 where it < 4

test "whatever the tables say, parsing ends" (cells: [(Cell, Few, Few); 4], sizes: [Few; 4]) {
  rows = cells.map(((cell, number, goto)) => {
    action: Action = match cell {
      :shift => :shift(number)
      :reduce => :reduce(number)
      :error => :error
    }

    Row {
      actions: List.filled(terminals.first_literal, action),
      gotos: [goto, (goto + number) % 4],
    }
  })

  rules = List.filled_by(4, rule => RuleShape { nonterminal: u32(rule % 2), size: sizes[rule] })

  // Nothing in these tables accepts.
  answer = parse_with(PlainTables { rows, rules }, "s : NAME ;", "a a a") catch Malformed {} {
    "malformed"
  }

  expect answer == "malformed" or answer.starts_with("after")
}
