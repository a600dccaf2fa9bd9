// Explains a grammar's conflicts to its author.
import ./automaton { Item, State }
import ./contexts { Finder }
import ./full { Conflict }
import ./grammar { Grammar, Symbol }

// Two things that the parser can't choose between.
type Dilemma = shift_or_reduce(Int) | reduce_either(Int, Int)

// The first state that has a dilemma, and every terminal that any state has it on.
data Sighting { state: Int, terminals: Set<Symbol> = Set() }

// `count` is of all the dilemmas. Each paragraph begins with the number of a line in the grammar.
pub data Explanation { count: Size, paragraphs: List<Text> }

// How far to search for input that leaves two rules possible. This much takes a few seconds.
const search_budget = 100_000_000

// Gives a paragraph to each of the first `limit` dilemmas, since finding their examples is slow.
// One mistake can give a conflict in thousands of cells, so only one of them is the example.
pub fn explain(
  grammar: Grammar,
  states: [State],
  conflicts: [Conflict],
  limit: Size = 20,
  budget: Size = search_budget,
) -> Explanation {
  claim result.paragraphs.size == min(result.count, limit)

  var sightings = Map<Dilemma, Sighting>()
  for conflict in conflicts {
    for dilemma in dilemmas(grammar, conflict) {
      edit sighting = sightings.get_or_insert_by(dilemma, () => Sighting { state: conflict.state })
      sighting.terminals.add(conflict.terminal)
    }
  }

  finder = Finder(grammar, states)
  all = sightings.entry_list()
  var paragraphs = List<Text>(), left: Int = budget
  for entry in all.first_items(limit) {
    // Half is kept back, so that a costly dilemma doesn't leave the later ones undecided.
    kept = left / 2
    left -= kept
    paragraphs.push(paragraph(finder, entry.key, entry.value, edit left))
    left += kept
  }

  Explanation { count: all.size, paragraphs }
}

fn paragraph(finder: Finder, dilemma: Dilemma, sighting: Sighting, edit budget: Int) -> Text {
  grammar = finder.grammar
  state = sighting.state
  terminals = sighting.terminals.keys()
  names = terminals.map(terminal => grammar.names[terminal]).join(", ")
  match dilemma {
    :shift_or_reduce(rule) => {
      "{grammar.rules[rule].line}: shift/reduce conflict on {names}\n"
        + explain_shift(finder, state, terminals[0], rule)
    }
    :reduce_either(first, second) => {
      "{grammar.rules[second].line}: reduce/reduce conflict on {names}\n"
        + explain_reductions(finder, state, terminals, [first, second], edit budget)
    }
  }
}

fn dilemmas(grammar: Grammar, conflict: Conflict) -> List<Dilemma> {
  rules = conflict.choices.rules
  var found = rules[1..].map(rule => Dilemma.reduce_either(rules[0], rule))
  if conflict.choices.shift is none { return found }
  for rule in rules {
    if grammar.rules[rule].precedence is none or grammar.precedences[conflict.terminal] is none {
      found.push(:shift_or_reduce(rule))
    }
  }

  found
}

fn explain_shift(finder: Finder, state: Int, terminal: Symbol, rule: Int) -> Text {
  grammar = finder.grammar
  var text = situation(grammar, finder.context(state, terminal, rule), terminal)
  for item in finder.states[state].items {
    if item.next_symbol(grammar) == terminal {
      text.add("    shift for rule {item.rule}, {item_text(grammar, item)}\n")
    }
  }

  var unranked = List<Text>()
  if grammar.precedences[terminal] is none { unranked.push(grammar.names[terminal]) }
  if grammar.rules[rule].precedence is none { unranked.push("rule {rule}") }
  text.add(reduction(grammar, rule))
  text + "  Give {unranked.join(" and ")} a precedence, or rewrite the rules."
}

// The state is one that has the conflict on the first terminal.
fn explain_reductions(
  finder: Finder,
  state: Int,
  terminals: [Symbol],
  rules: [Int; 2],
  edit budget: Int,
) -> Text {
  grammar = finder.grammar
  conclusion = match finder.doubt(terminals, rules, edit budget) {
    :shown(example) => {
      return situation(grammar, example.symbols, example.terminal)
        + rules.map(rule => reduction(grammar, rule)).join("")
        + "  Rewrite the rules so that the next token tells them apart."
    }
    :ruled_out => {
      "  Neither place is in doubt by itself, but LALR(1) gives them one state. Write out\n"
        + "  separate rules for one of them."
    }
    :undecided =>
      "  It would take too long to find out whether one input leaves both rules possible."
  }

  terminal = terminals[0]
  cases = rules.map(rule => {
    situation(grammar, finder.context(state, terminal, rule), terminal) + reduction(grammar, rule)
  })

  cases.join("") + conclusion
}

fn situation(grammar: Grammar, context: [Symbol], terminal: Symbol) -> Text {
  names = context.map(symbol => grammar.names[symbol]).join(" ")
  place = if context.is_empty() { "At the start" } else { "After {names}" }
  "  {place}, with {grammar.names[terminal]} next, the parser could\n"
}

fn reduction(grammar: Grammar, rule: Int) -> Text {
  item = Item { rule, dot: grammar.rules[rule].right.size }
  "    reduce by rule {rule}, {item_text(grammar, item)}\n"
}

// Shows a rule with a dot at the place that the parser has reached.
fn item_text(grammar: Grammar, item: Item) -> Text {
  rule = grammar.rules[item.rule]
  var words = rule.right.map(symbol => grammar.names[symbol])
  words.insert(item.dot, ".")
  "{grammar.names[rule.left]} : {words.join(" ")}"
}
