// Canonical LR(1), straight from the textbook. It's slow, and shares no code with the generator.
import ./grammar { Grammar }

pub data Item { rule: Int, dot: Int, lookahead: Int }

// Terminal 0 is the end of the job.
pub fn start(grammar: Grammar) -> Set<Item> {
  closure(grammar, [Item { rule: 0, dot: 0, lookahead: 0 }])
}

pub fn after(grammar: Grammar, items: Set<Item>, symbol: Int) -> Set<Item> {
  moving = items.keys().filter(item => grammar.rules[item.rule].right.get(item.dot) == symbol)
  closure(grammar, moving.map(item => Item { ..item, dot: item.dot + 1 }))
}

pub fn all_states(grammar: Grammar) -> List<Set<Item>> {
  var states = [start(grammar)].list(), at = 0
  while at < states.size {
    for symbol in 0..grammar.names.size {
      next = after(grammar, states[at], symbol)
      if not next.is_empty() { _ = states.push_unique(next) }
    }

    at += 1
  }

  states
}

fn closure(grammar: Grammar, kernel: [Item]) -> Set<Item> {
  if kernel.is_empty() { return Set() }
  firsts = first_sets(grammar)
  var items = Set.of(kernel), pending = kernel.list()
  while pending.pop() is some(item) {
    rest = grammar.rules[item.rule].right[item.dot..]
    next = rest.first() else continue
    for lookahead in first_of(rest[1..].list() + [item.lookahead], firsts) {
      for number, rule in grammar.rules {
        added = Item { rule: number, dot: 0, lookahead }
        if rule.left == next and items.add(added) { pending.push(added) }
      }
    }
  }

  items
}

// Stands for the empty string, in a set of first terminals.
const empty = -1

fn first_sets(grammar: Grammar) -> List<Set<Int>> {
  var firsts = List.filled(grammar.names.size, Set<Int>())
  for terminal in 0..grammar.terminal_count() { firsts[terminal].add(terminal) }
  loop {
    before = firsts.sum(first => first.size)
    for rule in grammar.rules {
      first = first_of(rule.right, firsts)
      firsts[rule.left].add_all(first)
    }

    if firsts.sum(first => first.size) == before { return firsts }
  }
}

fn first_of(symbols: [Int], firsts: [Set<Int>]) -> Set<Int> {
  var first = Set<Int>()
  for symbol in symbols {
    first.extend(firsts[symbol].keys().filter(terminal => terminal != empty))
    if not firsts[symbol].has(empty) { return first }
  }

  first.add(empty)
  first
}
