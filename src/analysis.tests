import ./notation

test "a symbol is nullable if all of one of its rules is" {
  grammar = notation.read("a : b c NAME ; b : c c | NAME ; c : %empty ;")
  nullable = nullable_symbols(grammar)
  expect grammar.names.filter(name => nullable[grammar.names.find(name) else 0]) == ["b", "c"]
}

fn flaw_of(text: Str) -> Text {
  grammar = notation.read(text)
  flaw = (find_useless(grammar) else find_loop(grammar)) else return "none"
  "{flaw.line}: {flaw.message}"
}

test "a nonterminal that no job can have is a flaw" {
  expect flaw_of("a : NAME | b ;\nb : b NAME ;")
    == "2: b can never end, since each of its rules needs one that can't"
  expect flaw_of("a : NAME ;\nb : c ; c : b | NAME ;")
    == "2: b can't be reached from the first rule"
}

test "a rule that can be reduced forever is a flaw" {
  expect flaw_of("a : NAME\n| a ;") == "2: a can consist of just itself"
  expect flaw_of("a : NAME | b e ; b : a ; e : %empty ;") == "1: a can consist of just itself"
  expect flaw_of("a : NAME | e b NAME ; b : a NUMBER ; e : %empty ;")
    == "1: a can begin with itself after a part that may be empty"
}

test "ordinary recursion is no flaw" {
  expect flaw_of("a : %empty | a NAME ;") == "none"
  expect flaw_of("a : %empty | NAME a ;") == "none"
  expect flaw_of("a : NAME | e NUMBER a e ; e : %empty ;") == "none"
}
