import ./lexicon_writer { lexicon_alone }
import ./notation

// Shows each token as its terminal's name, with its text unless it's a literal or a line break.
fn tokens(grammar_text: Str, job: Str) -> Text {
  grammar = notation.read(grammar_text)
  words = lexicon.open(lexicon_alone(grammar))
  var tokeniser = Tokeniser(words, job), shown = List<Text>()
  loop {
    token = tokeniser.next()
    text = job.bytes[token.start..token.end].utf8_lossy()
    shown.push(match Builtin.all.get(token.terminal) {
      some(:end) => return shown.join(" ")
      some(:newline) => "newline"
      some(builtin) => "{builtin.name}({text})"
      none => grammar.names[token.terminal]
    })
  }
}

fn free_form(job: Str) -> Text { tokens(`a : "cut" "G01" "<" "<=" "<=>>" "-" "." ;`, job) }

test free_form {
  ""                         => ""
  "cut cuts cu Cut G01 G011" => `"cut" name(cuts) name(cu) name(Cut) "G01" name(G011)`
  "1 2.50 3. .4 5x"          => `number(1) number(2.50) number(3) "." "." number(4) number(5) name(x)`
  "<<=<=>>-<=>"              => `"<" "<=" "<=>>" "-" "<=" invalid(>)`
  `"a # b""" cut`            => `string("a # b") string("") "cut"`
  "\"open\ncut\""            => `invalid(") name(open) "cut" invalid(")`
  " cut\r\n\t# cut\ncut#"    => `"cut" "cut"`
  "cut ? cut"                => `"cut" invalid(?) "cut"`
}

fn by_lines(job: Str) -> Text { tokens(`a : "cut" NEWLINE ;`, job) }

test by_lines {
  ""               => ""
  "cut\r\n\n"      => `"cut" newline newline`
  "cut # why\ncut" => `"cut" newline "cut" newline`
  "# why"          => "newline"
}

test "each of many literals is found, and nothing else is" {
  count = each(0, 1, 2, 255, 700)
  literals = List.filled_by(count, n => "\"k{n}\"").join(" ")
  grammar = "a : NAME {literals} ;"
  expect tokens(grammar, literals.replace("\"", "")) == literals
  expect tokens(grammar, "k k{count} k00") == "name(k) name(k{count}) name(k00)"
}
