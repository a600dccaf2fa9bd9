// Finds an example of what a parser has read when it meets a conflict.
//
// The shortest path to a conflict's state won't do, because the token may not be able to follow the
// rule there. So this searches backward from the state, through the rules that enclose each
// reduction, until it finds the ones that supply the token.
import ./analysis
import ./automaton { Item, State }
import ./grammar { Grammar, Symbol, start_rule }
import ./terminals { Builtin }

pub type Finder {
  pub readonly grammar: read Grammar,
  pub readonly states: [State],
  predecessors: List<List<Int>>,
}

pub fn Finder.new(grammar: Grammar, states: [State]) -> Finder {
  var predecessors = List.filled(states.size, List<Int>())
  for number, state in states {
    for _, successor in state.successors { predecessors[successor].push(number) }
  }

  Finder { grammar, states, predecessors }
}

// A point in the search. The token still has to be shown to follow each of the items' rules.
data Goal { state: Int, items: List<Item> }

// Returns symbols that lead to the state, and after which it's right to reduce any of the rules
// when the terminal is next. It returns none if no symbols suit all of the rules at once.
pub fn Finder.context(self, state: Int, terminal: Symbol, rules: [Int]) -> List<Symbol>? {
  nullable = analysis.nullable_symbols(@grammar)
  can_begin = analysis.symbols_beginning_with(@grammar, nullable, terminal)
  finished = rules.map(rule => Item { rule, dot: @grammar.rules[rule].right.size })

  // Each goal is queued with the symbols that lie between its state and the conflict.
  var queue = Deque<(Goal, List<Symbol>)>(), seen = Set<Goal>()
  queue.push_back((Goal { state, items: finished }, []))
  while queue.pop_front() is some((goal, symbols)) {
    if goal.items.is_empty() { return @shortest_path(goal.state) + symbols }
    if not seen.add(goal) { continue }

    at = goal.items.find_where(item => item.dot == 0) else {
      items = goal.items.map(item => Item { ..item, dot: item.dot - 1 })
      longer = [@symbol_into(goal.state)].list() + symbols
      for earlier in @predecessors[goal.state] {
        queue.push_back((Goal { state: earlier, items }, longer))
      }

      continue
    }

    var others = copy goal.items
    rule = others.remove(at).rule
    if rule == start_rule and terminal == Int(Builtin.end) {
      queue.push_back((Goal { ..goal, items: others }, symbols))
    }

    for parent in @states[goal.state].items {
      if parent.next_symbol(@grammar) != @grammar.rules[rule].left { continue }
      rest = @grammar.rules[parent.rule].right[parent.dot + 1..]
      needed = rest.find_where(symbol => not nullable[symbol]) else rest.size
      if rest.first_items(needed + 1).any(symbol => can_begin[symbol]) {
        queue.push_back((Goal { ..goal, items: others }, symbols))
      } else if needed == rest.size {
        queue.push_back((Goal { ..goal, items: others + [parent] }, symbols))
      }
    }
  }

  none
}

// The states are in breadth-first order, so a state's first predecessor is nearest to the start.
fn Finder.shortest_path(self, to: Int) -> List<Symbol> {
  var path = List<Symbol>(), state = to
  while state != 0 {
    path.push(@symbol_into(state))
    state = @predecessors[state][0]
  }

  path.reversed()
}

// Every transition into a state is on the same symbol.
fn Finder.symbol_into(self, state: Int) -> Symbol {
  item = @states[state].items[0]
  @grammar.rules[item.rule].right[item.dot - 1]
}
