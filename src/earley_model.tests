// Earley's recogniser, which works straight from a grammar's rules, with no tables.
import ./grammar { Grammar }

data Item { rule: Int, dot: Int, origin: Int }

// Returns the position of the first token that no job could have there, which is `tokens.size` if
// the job ends too soon. It returns none for a job that the grammar describes.
pub fn first_bad_token(grammar: Grammar, tokens: [Int]) -> Int? {
  var chart: List<Set<Item>> = [Set.of([Item { rule: 0, dot: 0, origin: 0 }])]
  for at, token in tokens {
    complete_last(grammar, edit chart)
    scanned = moved_over(grammar, chart[at], token)
    if scanned.is_empty() { return at }
    chart.push(Set.of(scanned))
  }

  complete_last(grammar, edit chart)
  if chart[tokens.size].has(Item { rule: 0, dot: 1, origin: 0 }) { none } else { tokens.size }
}

// Predicts and completes in the chart's last set, until nothing more is added.
fn complete_last(grammar: Grammar, edit chart: List<Set<Item>>) {
  here = chart.size - 1
  loop {
    items = chart[here].keys()
    for item in items {
      rule = grammar.rules[item.rule]
      if rule.right.get(item.dot) is some(next) {
        for number, other in grammar.rules {
          if other.left == next { chart[here].add(Item { rule: number, dot: 0, origin: here }) }
        }
      } else {
        completed = moved_over(grammar, chart[item.origin], rule.left)
        chart[here].extend(completed)
      }
    }

    if chart[here].size == items.size { return }
  }
}

fn moved_over(grammar: Grammar, items: Set<Item>, symbol: Int) -> List<Item> {
  waiting = items.keys().filter(item => grammar.rules[item.rule].right.get(item.dot) == symbol)
  waiting.map(item => Item { ..item, dot: item.dot + 1 })
}
