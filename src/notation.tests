const sample = """
  # Every part of the notation.
  %left "+" "-"  # the loosest
  %right negation
  %nonassoc "<"
  sums : %empty | sums sum NEWLINE ;
  sum : NUMBER | sum "+" sum
      | "-" sum %prec negation ;
  sum : sum "<" sum "then" NAME ;
  """

test "rules are numbered in the order that they're written" {
  grammar = read(sample)
  expect grammar.rule_text(start_rule) == "$accept : sums"
  expect grammar.listing().lines() == [
    `1 sums : %empty`,
    `2 sums : sums sum NEWLINE`,
    `3 sum : NUMBER`,
    `4 sum : sum "+" sum`,
    `5 sum : "-" sum`,
    `6 sum : sum "<" sum "then" NAME`,
  ]
  expect grammar.literals == ["+", "-", "<", "then"]
  expect grammar.rules[1..].map(rule => rule.line) == [5, 5, 6, 6, 7, 8]
}

test "a rule has the precedence that it names, or else that of its last token" {
  rules = read(sample).rules
  plus = try rules[4].precedence
  negation = try rules[5].precedence
  expect plus.associativity == :left and negation.associativity == :right
  expect plus.level < negation.level
  expect rules[6].precedence is none
}

test "%error is the last terminal if a rule uses it, and has a precedence like any other" {
  grammar = read("%right %error\ns : \"a\" %error | %error \"b\" | %empty %prec %error ;")
  expect grammar.rule_text(1) == `s : "a" %error`
  expect grammar.literals == ["a", "b"] and grammar.error_terminal() == grammar.terminal_count() - 1
  expect grammar.rules[1..].map(rule => rule.precedence is not none) == [true, false, true]
  expect read("%left %error\nerror : \"error\" %prec %error ;").error_terminal() is none
}

fn mistake_in(text: Str) -> Text {
  _ = read(text) catch e { return "{e.line}:{e.column}: {e.message}" }
  "none"
}

test mistake_in {
  "# nothing"            => "1:10: the grammar has no rules"
  "a : b ;"              => "1:5: b has no rules"
  "a NAME ;"             => "1:3: expected `:`"
  "a : NAME\nb : NAME ;" => "2:1: expected `;` before this rule"
  "a : NAME"             => "1:9: expected `;`"
  "a : NAME | ;"         => "1:12: expected a token, a name or %empty"
  "a : %empty NAME ;"    => "1:12: expected `;`"
  ": NAME ;"             => "1:1: expected the name of a rule"
  "NAME : NUMBER ;"      => "1:1: NAME is a token, so it can't have rules"
  `"a" : NUMBER ;`       => `1:1: "a" is a token, so it can't have rules`
  `a : "x ;`             => "1:5: this literal has no closing quote"
  `a : "x y" ;`          => "1:5: a literal is either one word, or punctuation other than #"
  `a : NAME %prec b ;`   => "1:16: b has no precedence"
  `a : NAME %prec ;`     => "1:16: expected a token or a name"
  `a : %errors ;`        => "1:5: expected a token, a name or %empty"
  `a : %empty %error ;`  => "1:12: expected `;`"
  `%error : NAME ;`      => "1:1: expected %left, %right or %nonassoc"
  `%token x`             => "1:1: expected %left, %right or %nonassoc"
  "%left\na : NAME ;"    => "1:6: expected a token or a name"
  `%left "+" ;`          => "1:11: expected a token or a name"
  `%left "+" "+"`        => `1:11: "+" already has a precedence`
  "%left a\na : NAME ;"  => "2:1: a has a precedence, so it can't have rules"
}
