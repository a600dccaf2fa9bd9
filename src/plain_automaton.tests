// The LR(0) automaton, built in the plainest way. automaton.stet has to give the same states.
import ./automaton { Item, State }
import ./grammar { Grammar, Symbol, start_rule }

pub fn build(grammar: Grammar) -> List<State> {
  var kernels: List<List<Item>> = [[Item { rule: start_rule, dot: 0 }]]
  var numbers = Map<List<Item>, Int>(), states = List<State>()
  while states.size < kernels.size {
    items = closure(grammar, kernels[states.size])
    var successors = Map<Symbol, Int>()
    for symbol, kernel in next_kernels(grammar, items) {
      successors[symbol] = numbers.get_or_insert_by(kernel, () => {
        kernels.push(kernel)
        kernels.size - 1
      })
    }

    states.push(State { items, successors })
  }

  states
}

// Adds the rules of each nonterminal that could come next.
fn closure(grammar: Grammar, kernel: [Item]) -> List<Item> {
  var items = kernel.list(), is_added = List.filled(grammar.symbol_count(), false), at = 0
  while at < items.size {
    if items[at].next_symbol(grammar) is some(symbol) and not is_added[symbol] {
      is_added[symbol] = true
      for rule in grammar.rules_of[symbol] { items.push(Item { rule, dot: 0 }) }
    }

    at += 1
  }

  items
}

// Each kernel is sorted, so that two with the same items are equal.
fn next_kernels(grammar: Grammar, items: [Item]) -> Map<Symbol, List<Item>> {
  var kernels = Map<Symbol, List<Item>>()
  for item in items {
    symbol = item.next_symbol(grammar) else continue
    kernels.get_or_insert(symbol, []).push(Item { ..item, dot: item.dot + 1 })
  }

  for _, edit kernel in kernels { kernel.sort_by(item => (item.rule, item.dot)) }
  kernels
}
