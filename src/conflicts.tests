import random
import ./automaton
import ./notation
import ./random_grammars

fn explanations(grammar: Grammar) -> List<Text> {
  states = automaton.build(grammar).states(grammar)
  _ = full.build(grammar, automaton.build(grammar)) catch full.Conflicts(found) {
    return explain(grammar, states, found.all).paragraphs
  }

  []
}

test "the example for a dangling else has both of its ifs" {
  expected = """
    1: shift/reduce conflict on "else"
      After "if" NAME "if" NAME s, with "else" next, the parser could
        shift for rule 2, s : "if" NAME s . "else" s
        reduce by rule 1, s : "if" NAME s .
      Give "else" and rule 1 a precedence, or rewrite the rules.
    """
  grammar = notation.read(`s : "if" NAME s | "if" NAME s "else" s | "stop" ;`)
  expect explanations(grammar) == [expected]
}

test "the advice names only what has no precedence" {
  paragraphs = explanations(notation.read("%left \"+\"\ne : NAME | e \"+\" e | e \"*\" e ;"))
  expect paragraphs.map(paragraph => paragraph.cut_last('\n').1 else "") == [
    `  Give "*" a precedence, or rewrite the rules.`,
    `  Give rule 3 a precedence, or rewrite the rules.`,
  ]
  expect paragraphs[1].starts_with(`2: shift/reduce conflict on "+", "*"`)
}

test "a rule that's in doubt in several states is explained once" {
  paragraphs = explanations(notation.read("""
    s : "p" e "x" | "p" NAME "x" | "q" e "y" | "q" NAME "y" ;
    e : NAME ;
    """))
  expect paragraphs.size == 1
  expect paragraphs[0].starts_with("2: shift/reduce conflict on \"x\", \"y\"\n  After \"p\" NAME,")
}

test "two reductions of the same symbols" {
  expected = """
    3: reduce/reduce conflict on NAME
      At the start, with NAME next, the parser could
        reduce by rule 3, a : .
        reduce by rule 4, b : .
      Rewrite the rules so that the next token tells them apart.
    """
  grammar = notation.read("s : a NAME | b NAME NAME ;\na : %empty ;\nb : %empty ;")
  expect explanations(grammar) == [expected]
}

test "a conflict that comes from merging states shows both places" {
  expected = """
    3: reduce/reduce conflict on "c", "d"
      After "a" NAME, with "c" next, the parser could
        reduce by rule 5, e : NAME .
      After "b" NAME, with "c" next, the parser could
        reduce by rule 6, f : NAME .
      Neither place is in doubt by itself, but LALR(1) gives them one state. Write out
      separate rules for one of them.
    """
  grammar = notation.read("""
    s : "a" e "c" | "a" f "d" | "b" f "c" | "b" e "d" ;
    e : NAME ;
    f : NAME ;
    """)
  expect explanations(grammar) == [expected]
}

test "every conflict gets an explanation" (seed: u64, has_precedence: Bool) {
  var rng = random.new(seed)
  grammar = random_grammars.any_grammar(edit rng, has_precedence)
  states = automaton.build(grammar).states(grammar)
  _ = full.build(grammar, automaton.build(grammar)) catch e {
    full.Conflicts(found) = e else return
    for conflict in found.all {
      expect not explain(grammar, states, [conflict]).paragraphs.is_empty()
    }
  }
}

test "a limit changes neither the count nor the paragraphs that are left" (
  seed: u64,
  has_precedence: Bool,
) {
  var rng = random.new(seed)
  grammar = random_grammars.any_grammar(edit rng, has_precedence)
  states = automaton.build(grammar).states(grammar)
  _ = full.build(grammar, automaton.build(grammar)) catch e {
    full.Conflicts(found) = e else return
    all = explain(grammar, states, found.all, Size.largest()).paragraphs
    limit = rng.below(all.size + 1)
    expect explain(grammar, states, found.all, limit)
      == Explanation { count: all.size, paragraphs: all[..limit] }
  }
}
