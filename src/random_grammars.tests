// Small random grammars, for the tests that compare the real code with a plain model.
import random { Rng }
import ./analysis
import ./fixtures { tables_of }
import ./full { FullTables }
import ./grammar { Grammar }
import ./notation
import ./terminals { first_literal }

pub const tokens: List<Text> = ["a", "b", "c"]

// Returns a grammar over `tokens` with no useless nonterminals. Most have conflicts.
pub fn any_grammar(
  edit rng: Rng,
  has_precedence: Bool = false,
  has_error: Bool = false,
) -> Grammar {
  var names = tokens.map(token => "\"{token}\"")
  if has_error { names.push("%error") }
  loop {
    declarations = if has_precedence { precedences(edit rng, names) } else { "" }
    grammar = notation.read(declarations + rules(edit rng, names))
    if has_error and grammar.error_terminal() is none { continue }
    if analysis.find_useless(grammar) is none { return grammar }
  }
}

// Returns a grammar that has no conflicts left, and isn't trivial, with its tables.
pub fn good_grammar(
  edit rng: Rng,
  has_precedence: Bool,
  has_error: Bool = false,
) -> (Grammar, FullTables) {
  loop {
    grammar = any_grammar(edit rng, has_precedence, has_error)
    if grammar.rules.size <= 3 or grammar.literals.is_empty() { continue }
    return (grammar, tables_of(grammar) catch _ { continue })
  }
}

// Returns a job's terminals. It's derived from the grammar, and half of the time it's then edited.
pub fn any_job(edit rng: Rng, grammar: Grammar) -> List<Int> {
  var job = List<Int>(), pending = [grammar.rules[0].left].list()
  for _ in 0..40 {
    symbol = pending.pop() else break
    if rng.choice(grammar.rules_of[symbol]) is some(rule) {
      pending.append(grammar.rules[rule].right.reversed())
    } else {
      job.push(symbol)
    }
  }

  while rng.chance(0.5) {
    at = rng.below(job.size + 1)
    if at < job.size and rng.chance(0.5) {
      _ = job.remove(at)
    } else {
      job.insert(at, first_literal + rng.below(grammar.literals.size))
    }
  }

  job
}

// Where the job has `%error`, its text has a stray character.
pub fn job_text(grammar: Grammar, job: [Int]) -> Text {
  spellings = grammar.literals + ["?"]
  job.map(terminal => spellings[terminal - first_literal]).join(" ")
}

fn precedences(edit rng: Rng, names: [Text]) -> Text {
  names.map(name => "%{["left", "right", "nonassoc"][rng.below(3)]} {name}\n").join("")
}

fn rules(edit rng: Rng, names: [Text]) -> Text {
  nonterminal_count = rng.between(1, 4)
  var text = ""
  for left in 0..nonterminal_count {
    for _ in 0..rng.between(1, 3) {
      right = List.filled_by(rng.below(4), _ => {
        if rng.chance(0.55) {
          names[rng.below(names.size)]
        } else {
          "n{rng.below(nonterminal_count)}"
        }
      })

      text.add("n{left} : {if right.is_empty() { "%empty" } else { right.join(" ") }} ;\n")
    }
  }

  text
}
