import random
import ./fixtures { sample_grammar }
import ./notation

test "a symbol is nullable if all of one of its rules is" {
  grammar = notation.read("a : b c NAME ; b : c c | NAME ; c : %empty ;")
  nullable = nullable_symbols(grammar)
  expect grammar.names.filter(name => nullable[grammar.names.find(name) else 0]) == ["b", "c"]
}

fn flaw_of(text: Str) -> Text {
  grammar = notation.read(text)
  flaw = (find_useless(grammar) else find_loop(grammar)) else return "none"
  "{flaw.line}: {flaw.message}"
}

test "a nonterminal that no job can have is a flaw" {
  expect flaw_of("a : NAME | b ;\nb : b NAME ;")
    == "2: b can never end, since each of its rules needs one that can't"
  expect flaw_of("a : NAME ;\nb : c ; c : b | NAME ;")
    == "2: b can't be reached from the first rule"
}

fn endless(line: Int, name: Str) -> Text {
  "{line}: {name} can never end, since each of its rules needs one that can't"
}

test "the name that can never end is the one to mend, and not one that only uses it" {
  blocks = """
    file : job ;
    job : "begin" block "end" ;
    block : block line ;
    line : "cut" NUMBER | "pass" block "end" ;
    """
  expect flaw_of(blocks) == endless(3, "block")

  values = """
    job : "cut" value | "pass" moves ;
    moves : moves "," value | value ;
    value : value "+" term | term ;
    term : "(" value ")" ;
    """
  expect flaw_of(values) == endless(3, "value")

  lists = """
    job : feeds tools ;
    tools : tools "tool" ;
    feeds : feeds "feed" ;
    """
  expect flaw_of(lists) == endless(2, "tools")

  expect flaw_of(sample_grammar.replace("block : %empty |", "block :")) == endless(21, "block")
}

// Returns the symbols that can never end, if those in `mended` could.
fn plain_endless(grammar: Grammar, mended: [Int]) -> Set<Int> {
  var names = Set.of(grammar.rules.map(rule => rule.left).filter(name => not mended.has(name)))
  for _ in grammar.rules {
    for rule in grammar.rules {
      if not rule.right.any(symbol => names.has(symbol)) { _ = names.swap_remove(rule.left) }
    }
  }

  names
}

// One name needs another if the other is in one of its rules, or is needed by one that is.
fn plain_needs(grammar: Grammar, names: Set<Int>) -> Set<(Int, Int)> {
  var needs = Set<(Int, Int)>()
  for _ in names {
    for rule in grammar.rules.filter(rule => names.has(rule.left)) {
      for used in rule.right.filter(symbol => names.has(symbol)) {
        for other in names {
          if other == used or needs.has((used, other)) { needs.add((rule.left, other)) }
        }
      }
    }
  }

  needs
}

test "of the names that can never end, the first that's at fault is reported" (seed: u64) {
  var rng = random.new(seed)
  count = rng.between(1, 8)
  var lines = List.filled_by(count + rng.below(count), at => {
    right = List.filled_by(rng.below(3), _ => "n{rng.below(count)}")
    "n{at % count} : NAME {right.join(" ")} ;\n"
  })

  rng.shuffle(edit lines)
  text = lines.join("")
  grammar = notation.read(text)
  names = plain_endless(grammar, [])
  needs = plain_needs(grammar, names)
  culprit = grammar.rules.first_where(rule => {
    names.has(rule.left)
      and names.all(other => not needs.has((rule.left, other)) or needs.has((other, rule.left)))
  })

  some(rule) = culprit else {
    expect names.is_empty() and not flaw_of(text).contains("can never end")
    return
  }

  expect flaw_of(text) == endless(rule.line, grammar.names[rule.left])

  // It still couldn't end if every name that doesn't need it were mended.
  others = names.keys().filter(other => not needs.has((other, rule.left)))
  expect plain_endless(grammar, others).has(rule.left)
}

test "a rule that can be reduced forever is a flaw" {
  expect flaw_of("a : NAME\n| a ;") == "2: a can consist of just itself"
  expect flaw_of("a : NAME | b e ; b : a ; e : %empty ;") == "1: a can consist of just itself"
  expect flaw_of("a : NAME | e b NAME ; b : a NUMBER ; e : %empty ;")
    == "1: a can begin with itself after a part that may be empty"
}

test "ordinary recursion is no flaw" {
  expect flaw_of("a : %empty | a NAME ;") == "none"
  expect flaw_of("a : %empty | NAME a ;") == "none"
  expect flaw_of("a : NAME | e NUMBER a e ; e : %empty ;") == "none"
}
