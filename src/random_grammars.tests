// Small random grammars, for the tests that compare the real code with a plain model.
import random { Rng }
import ./analysis
import ./grammar { Grammar }
import ./notation

pub const tokens: List<Text> = ["a", "b", "c"]

// Returns a grammar over `tokens` with no useless nonterminals. Most have conflicts.
pub fn any_grammar(edit rng: Rng, has_precedence: Bool = false) -> Grammar {
  loop {
    declarations = if has_precedence { precedences(edit rng) } else { "" }
    grammar = notation.read(declarations + rules(edit rng))
    if analysis.find_useless(grammar) is none { return grammar }
  }
}

fn precedences(edit rng: Rng) -> Text {
  tokens.map(token => "%{["left", "right", "nonassoc"][rng.below(3)]} \"{token}\"\n").join("")
}

fn rules(edit rng: Rng) -> Text {
  nonterminal_count = rng.between(1, 4)
  var text = ""
  for left in 0..nonterminal_count {
    for _ in 0..rng.between(1, 3) {
      right = List.filled_by(rng.below(4), _ => {
        if rng.chance(0.55) {
          "\"{tokens[rng.below(tokens.size)]}\""
        } else {
          "n{rng.below(nonterminal_count)}"
        }
      })

      text.add("n{left} : {if right.is_empty() { "%empty" } else { right.join(" ") }} ;\n")
    }
  }

  text
}
