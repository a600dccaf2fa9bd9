import random
import ./analysis
import ./fixtures { conflicts_of, states_of }
import ./lr1_model
import ./notation
import ./random_grammars

fn explanations(grammar: Grammar, budget: Size = search_budget) -> List<Text> {
  explain(grammar, states_of(grammar), conflicts_of(grammar), budget: budget).paragraphs
}

test "the example for a dangling else has both of its ifs" {
  expected = """
    1: shift/reduce conflict on "else"
      After "if" NAME "if" NAME s, with "else" next, the parser could
        shift for rule 2, s : "if" NAME s . "else" s
        reduce by rule 1, s : "if" NAME s .
      Give "else" and rule 1 a precedence, or rewrite the rules.
    """
  grammar = notation.read(`s : "if" NAME s | "if" NAME s "else" s | "stop" ;`)
  expect explanations(grammar) == [expected]
}

test "the advice names only what has no precedence" {
  paragraphs = explanations(notation.read("%left \"+\"\ne : NAME | e \"+\" e | e \"*\" e ;"))
  expect paragraphs.map(paragraph => paragraph.cut_last('\n').1 else "") == [
    `  Give "*" a precedence, or rewrite the rules.`,
    `  Give rule 3 a precedence, or rewrite the rules.`,
  ]
  expect paragraphs[1].starts_with(`2: shift/reduce conflict on "+", "*"`)
}

test "a rule that's in doubt in several states is explained once" {
  paragraphs = explanations(notation.read("""
    s : "p" e "x" | "p" NAME "x" | "q" e "y" | "q" NAME "y" ;
    e : NAME ;
    """))
  expect paragraphs.size == 1
  expect paragraphs[0].starts_with("2: shift/reduce conflict on \"x\", \"y\"\n  After \"p\" NAME,")
}

test "two reductions of the same symbols" {
  expected = """
    3: reduce/reduce conflict on NAME
      At the start, with NAME next, the parser could
        reduce by rule 3, a : .
        reduce by rule 4, b : .
      Rewrite the rules so that the next token tells them apart.
    """
  grammar = notation.read("s : a NAME | b NAME NAME ;\na : %empty ;\nb : %empty ;")
  expect explanations(grammar) == [expected]
}

test "a conflict that comes from merging states shows both places" {
  expected = """
    3: reduce/reduce conflict on "c", "d"
      After "a" NAME, with "c" next, the parser could
        reduce by rule 5, e : NAME .
      After "b" NAME, with "c" next, the parser could
        reduce by rule 6, f : NAME .
      Neither place is in doubt by itself, but LALR(1) gives them one state. Write out
      separate rules for one of them.
    """
  grammar = notation.read("""
    s : "a" e "c" | "a" f "d" | "b" f "c" | "b" e "d" ;
    e : NAME ;
    f : NAME ;
    """)
  expect explanations(grammar) == [expected]
}

test "an input in doubt is found even where its conflict is counted for an earlier rule" {
  expected = """
    5: reduce/reduce conflict on "c", "d"
      After "k" NAME, with "d" next, the parser could
        reduce by rule 9, e : NAME .
        reduce by rule 10, f : NAME .
      Rewrite the rules so that the next token tells them apart.
    """
  grammar = notation.read("""
    s : "a" e "c" | "a" f "d" | "b" f "c" | "b" e "d"
      | "k" earlier "d" | "k" e "d" | "k" f "d" ;
    earlier : NAME ;
    e : NAME ;
    f : NAME ;
    """)
  expect explanations(grammar)[0] == expected
}

const undecided = "It would take too long to find out whether one input leaves both rules possible."

test "a conflict that's too costly to decide shows both places, and blames neither cause" {
  expected = """
    3: reduce/reduce conflict on "c", "d"
      After "a" NAME, with "c" next, the parser could
        reduce by rule 5, e : NAME .
      After "b" NAME, with "c" next, the parser could
        reduce by rule 6, f : NAME .
      {undecided}
    """
  grammar = notation.read("""
    s : "a" e "c" | "a" f "d" | "b" f "c" | "b" e "d" ;
    e : NAME ;
    f : NAME ;
    """)
  expect explanations(grammar, budget: 1) == [expected]
}

test "every conflict gets an explanation" (seed: u64, has_precedence: Bool) {
  var rng = random.new(seed)
  grammar = random_grammars.any_grammar(edit rng, has_precedence)
  states = states_of(grammar)
  found = conflicts_of(grammar) catch analysis.Flaw(_) { return }
  for conflict in found {
    expect not explain(grammar, states, [conflict]).paragraphs.is_empty()
  }
}

test "a limit changes neither the count nor the paragraphs that are left" (
  seed: u64,
  has_precedence: Bool,
) {
  var rng = random.new(seed)
  grammar = random_grammars.any_grammar(edit rng, has_precedence)
  states = states_of(grammar)
  found = conflicts_of(grammar) catch analysis.Flaw(_) { return }
  all = explain(grammar, states, found, Size.largest()).paragraphs
  limit = rng.below(all.size + 1)
  expect explain(grammar, states, found, limit)
    == Explanation { count: all.size, paragraphs: all[..limit] }
}

fn symbol_named(grammar: Grammar, name: Str) -> Symbol {
  grammar.names.find(name) else panic("an explanation names {name}, which isn't in the grammar")
}

fn between(line: Str, opening: Str, closing: Str) -> Str? {
  from line

  (try line.cut_text(opening).1).cut_text(closing).0
}

fn can_reduce(grammar: Grammar, items: Set<lr1_model.Item>, rule: Int, lookahead: Symbol) -> Bool {
  items.has(lr1_model.Item { rule, dot: grammar.rules[rule].right.size, lookahead })
}

// Reads a paragraph as the grammar's author would, and checks all that it says by canonical LR(1).
fn expect_true(grammar: Grammar, paragraph: Str) {
  names = between(paragraph, " conflict on ", "\n") else panic("a conflict lists its tokens")
  listed = names.split_text(", ").map(name => symbol_named(grammar, name))
  var items = Set<lr1_model.Item>(), token = 0, cores = List<Set<(Int, Int)>>(), rules = List<Int>()
  for line in paragraph.lines() {
    if between(line, ", with ", " next") is some(name) {
      token = symbol_named(grammar, name)
      expect listed.has(token)
      items = lr1_model.start(grammar)
      for word in (between(line, "After ", ", with ") else "").words() {
        items = lr1_model.after(grammar, items, symbol_named(grammar, word))
      }

      cores.push(Set.of(items.map(item => (item.rule, item.dot))))
    } else if between(line, "reduce by rule ", ",")?.to_int() is some(rule) {
      expect can_reduce(grammar, items, rule, token)
      rules.push(rule)
    } else if between(line, "shift for rule ", ",")?.to_int() is some(rule) {
      expect items.any(
        item => item.rule == rule and grammar.rules[rule].right.get(item.dot) == token
      )
    }
  }

  if paragraph.ends_with("rewrite the rules.") or paragraph.ends_with("tells them apart.") {
    expect cores.size == 1
    return
  }

  expect cores.size == 2 and cores[0] == cores[1]
  if paragraph.ends_with(undecided) { return }
  expect not lr1_model.all_states(grammar).any(state => {
    listed.any(terminal => rules.all(rule => can_reduce(grammar, state, rule, terminal)))
  })
}

// Its names have much the same rules and come in several places, so that LALR(1) is often to blame.
fn crossed_grammar(edit rng: random.Rng) -> Grammar {
  loop {
    var text = ""
    for _ in 0..rng.between(4, 7) {
      opening = [`"p"`, `"q"`, `"r" "p"`][rng.below(3)]
      closing = [`"x"`, `"y"`, `"z"`, ""][rng.below(4)]
      text.add("s : {opening} n{rng.below(3)} {closing} ;\n")
    }

    for left in 0..3 {
      other = "n{rng.below(3)}"
      more = ["", "", "| \"k\" {other}", "| {other} \"x\"", "| {other}", "| %empty"][rng.below(6)]
      text.add("n{left} : NAME {more} ;\n")
    }

    grammar = notation.read(text)
    if analysis.find_useless(grammar) is none { return grammar }
  }
}

test "all that an explanation says is true of the grammar" (seed: u64, has_precedence: Bool) {
  set_time_limit(120s)
  var rng = random.new(seed)
  for grammar in [
    random_grammars.any_grammar(edit rng, has_precedence),
    crossed_grammar(edit rng),
    crossed_grammar(edit rng),
  ] {
    paragraphs = explanations(grammar) catch analysis.Flaw(_) { continue }
    expect not paragraphs.any(paragraph => paragraph.ends_with(undecided))
    for paragraph in paragraphs { expect_true(grammar, paragraph) }

    // So it is wherever the search is cut short.
    for paragraph in explanations(grammar, rng.below(300)) {
      if not paragraphs.has(paragraph) { expect_true(grammar, paragraph) }
    }
  }
}
