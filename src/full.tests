import random
import ./fixtures { conflicts_of, states_of, tables_of }
import ./notation
import ./plain_tables
import ./random_grammars

// Returns what the tables do on a token, after they've read the symbols from the start.
fn action_after(text: Str, symbols: Str, token: Str) -> Action? {
  grammar = notation.read(text)
  states = states_of(grammar)
  var state = 0
  for name in symbols.words() {
    state = states[state].successors[try grammar.names.find(name)]
  }

  tables_of(grammar).action(u32(state), u32(try grammar.names.find(token)))
}

const operators = """
  %nonassoc "<"
  %left "+"
  %right "^"
  e : NAME | e "<" e | e "+" e | e "^" e ;
  """

test "a state shifts, reduces, accepts or stops" {
  expect action_after(operators, "", "NAME") is some(:shift(_))
  expect action_after(operators, "NAME", `"+"`) == Action.reduce(1)
  expect action_after(operators, "NAME", "NAME") == Action.error
  expect action_after(operators, "e", "the end of the job") == Action.accept
}

test "precedence settles a shift against a reduction" {
  expect action_after(operators, `e "+" e`, `"^"`) is some(:shift(_))
  expect action_after(operators, `e "+" e`, `"<"`) == Action.reduce(3)
  expect action_after(operators, `e "+" e`, `"+"`) == Action.reduce(3)
  expect action_after(operators, `e "^" e`, `"^"`) is some(:shift(_))
  expect action_after(operators, `e "<" e`, `"<"`) == Action.forbidden
}

fn conflict_count(text: Str) -> Int { conflicts_of(notation.read(text)).size }

test conflict_count {
  `e : NAME | e "+" e ;`                            => 1
  "%left \"+\"\ne : NAME | e \"+\" e ;"             => 0
  "%left \"+\"\ne : NAME | e \"+\" e | e \"*\" e ;" => 3
  "%left NAME\ns : a | b ; a : NAME ; b : NAME ;"   => 1
}

test "a grammar that could loop is refused, even if precedence settles its conflicts" {
  grammar = notation.read("%left NAME\ns : e s NUMBER | NAME ; e : %empty %prec NAME ;")
  expect tables_of(grammar) fails analysis.Flaw { line: 2, .. }
}

fn refusal_of(build_tables: fn() fails Conflicts | analysis.Flaw) -> Text? {
  build_tables() catch e {
    return match e {
      Conflicts(conflicts) => "{conflicts}"
      analysis.Flaw(flaw) => "{flaw}"
    }
  }

  none
}

test "every cell and every conflict is as in the plain tables" (
  seed: u64,
  has_precedence: Bool,
  has_error: Bool,
) {
  var rng = random.new(seed)
  for _ in 0..10 {
    grammar = random_grammars.any_grammar(edit rng, has_precedence, has_error)
    refusal = refusal_of(() => { _ = tables_of(grammar) })
    expect refusal == refusal_of(() => { _ = plain_tables.build(grammar) })
    if refusal is not none { continue }

    plain = plain_tables.build(grammar)
    tables = tables_of(grammar)
    expect tables.rules == plain.rules and tables.state_count() == plain.rows.size
    for state in 0..=u32(plain.rows.size) {
      for column in 0..u32(grammar.symbol_count()) {
        expect tables.action(state, column) == plain.action(state, column)
        expect tables.goto(state, column) == plain.goto(state, column)
      }
    }
  }
}
