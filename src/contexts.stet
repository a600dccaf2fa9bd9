// Finds an example of what a parser has read when it meets a conflict.
//
// The shortest path to a conflict's state won't do, because the token may not be able to follow the
// rule there. So this searches backward from the state, through the rules that enclose each
// reduction, until it finds the ones that supply the token.
import ./analysis
import ./automaton { Item, State }
import ./grammar { Grammar, Symbol, start_rule }
import ./terminals { Builtin }

pub type Finder {
  pub readonly grammar: read Grammar,
  pub readonly states: [State],
  predecessors: List<List<Int>>,
  nullable: List<Bool>,
}

pub fn Finder.new(grammar: Grammar, states: [State]) -> Finder {
  var predecessors = List.filled(states.size, List<Int>())
  for number, state in states {
    for _, successor in state.successors { predecessors[successor].push(number) }
  }

  Finder { grammar, states, predecessors, nullable: analysis.nullable_symbols(grammar) }
}

// What the parser has read, and the token that's next.
pub data Example { symbols: List<Symbol>, terminal: Symbol }

// Finds input after which it's right to reduce by either rule, with one of the terminals next.
pub fn Finder.shared_example(self, terminals: [Symbol], rules: [Int]) -> Example? {
  states = @states_that_finish(rules)
  for terminal in terminals {
    for state in states {
      if @context(state, terminal, rules) is some(symbols) { return Example { symbols, terminal } }
    }
  }

  none
}

fn Finder.states_that_finish(self, rules: [Int]) -> List<Int> {
  finished = rules.map(rule => Item { rule, dot: @grammar.rules[rule].right.size })
  var found = List<Int>()
  for number, state in @states {
    if finished.all(item => state.items.has(item)) { found.push(number) }
  }

  found
}

// A point in the search. It has a list of items for each reduction that's still in need of the
// token. That need is met if the token can follow the rule of any item in the list.
data Goal { state: Int, needs: List<List<Item>> }

// Returns symbols that lead to the state, and after which it's right to reduce any of the rules
// when the terminal is next. It returns none if no symbols suit all of the rules at once.
pub fn Finder.context(self, state: Int, terminal: Symbol, rules: [Int]) -> List<Symbol>? {
  can_begin = analysis.symbols_beginning_with(@grammar, @nullable, terminal)
  finished = rules.map(rule => [Item { rule, dot: @grammar.rules[rule].right.size }].list())

  // Each goal is queued with the symbols that lie between its state and the conflict.
  var queue = Deque<(Goal, List<Symbol>)>(), seen = Set<Goal>()
  queue.push_back((Goal { state, needs: finished }, []))
  while queue.pop_front() is some((goal, symbols)) {
    unmet = goal.needs.filter_map(items => @unmet_need(goal.state, items, can_begin))
    if unmet.is_empty() { return @shortest_path(goal.state) + symbols }
    if unmet.any(items => items.is_empty()) { continue }

    needs = unmet.map(items => items.map(item => Item { ..item, dot: item.dot - 1 }))
    longer = [@symbol_into(goal.state)].list() + symbols
    for predecessor in @predecessors[goal.state] {
      earlier = Goal { state: predecessor, needs }
      if seen.add(earlier) { queue.push_back((earlier, longer)) }
    }
  }

  none
}

// Replaces each item that begins in this state by the enclosing items that could end with it. That
// leaves only items that began in earlier states. It returns none if it finds the token instead.
fn Finder.unmet_need(self, state: Int, items: [Item], can_begin: [Bool]) -> List<Item>? {
  var pending = items.list(), unmet = List<Item>(), replaced = Set<Symbol>()
  while pending.pop() is some(item) {
    left = @grammar.rules[item.rule].left
    if item.dot > 0 {
      unmet.push(item)
    } else if item.rule == start_rule {
      if can_begin[Int(Builtin.end)] { return none }
    } else if replaced.add(left) {
      for parent in @states[state].items {
        if parent.next_symbol(@grammar) != left { continue }
        rest = @grammar.rules[parent.rule].right[parent.dot + 1..]
        first_needed = rest.find_where(symbol => not @nullable[symbol]) else rest.size
        if rest.first_items(first_needed + 1).any(symbol => can_begin[symbol]) { return none }
        if first_needed == rest.size { pending.push(parent) }
      }
    }
  }

  unmet.sort_by(item => (item.rule, item.dot))
  unmet.dedup()
  unmet
}

// The states are in breadth-first order, so a state's first predecessor is nearest to the start.
fn Finder.shortest_path(self, to: Int) -> List<Symbol> {
  var path = List<Symbol>(), state = to
  while state != 0 {
    path.push(@symbol_into(state))
    state = @predecessors[state][0]
  }

  path.reversed()
}

// Every transition into a state is on the same symbol.
fn Finder.symbol_into(self, state: Int) -> Symbol {
  item = @states[state].items[0]
  @grammar.rules[item.rule].right[item.dot - 1]
}
