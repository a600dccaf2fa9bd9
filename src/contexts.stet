// Finds an example of what a parser has read when it meets a conflict.
//
// The shortest path to a conflict's state won't do, because the token may not be able to follow the
// rule there. So this searches backward from the state, through the rules that enclose each
// reduction, until it finds the ones that supply the token.
//
// A search visits each spot, or each pair of spots in one state, only once. Remembering whole sets
// of them instead would take exponential time.
import bitset { BitSet }
import graph { Components, Graph }
import ./analysis
import ./automaton { Item, State }
import ./grammar { Grammar, Symbol, start_rule }
import ./terminals { Builtin }

// A state's items that have this left side and dot. The same tokens can follow all of their rules.
data Spot { state: Int, left: Symbol, dot: Int }

// Whatever can follow one of a spot's `sources` can follow it too. If its dot is at the start,
// those are the spots that enclose it and can end with it. Otherwise, it has one in each of the
// state's predecessors, in their order.
pub type Finder {
  pub readonly grammar: read Grammar,
  pub readonly states: [State],
  predecessors: List<List<Int>>,
  nullable: List<Bool>,
  spots: List<Spot>,       // state by state
  first_spots: List<Int>,  // by state
  numbers: Map<Spot, Int>,
  next_symbols: List<List<Symbol>>,  // by spot, those that its enclosing items can have after it
  sources: Graph,
  components: Components,
}

pub fn Finder.new(grammar: Grammar, states: [State]) -> Finder {
  var predecessors = List.filled(states.size, List<Int>()), numbers = Map<Spot, Int>()
  var first_spots = List<Int>()
  for number, state in states {
    first_spots.push(numbers.size)
    for _, successor in state.successors { predecessors[successor].push(number) }
    for item in state.items {
      _ = numbers.get_or_insert(spot_of(grammar, number, item), numbers.size)
    }
  }

  spots = numbers.keys()
  var source_lists = spots.map(spot => {
    if spot.dot == 0 { return List<Int>() }
    predecessors[spot.state].map(state => numbers[Spot { ..spot, state, dot: spot.dot - 1 }])
  })

  nullable = analysis.nullable_symbols(grammar)
  var next_symbols = List.filled(spots.size, List<Symbol>())
  next_symbols[numbers[spot_of(grammar, 0, Item { rule: start_rule, dot: 0 })]] = [Int(Builtin.end)]
  for number, state in states {
    for item in state.items {
      left = item.next_symbol(grammar) else continue
      if grammar.is_terminal(left) { continue }
      inner = numbers[Spot { state: number, left, dot: 0 }]
      rest = grammar.rules[item.rule].right[item.dot + 1..]
      first_needed = rest.find_where(symbol => not nullable[symbol]) else rest.size
      next_symbols[inner].extend(rest.first_items(first_needed + 1))
      if first_needed == rest.size {
        source_lists[inner].push(numbers[spot_of(grammar, number, item)])
      }
    }
  }

  sources = Graph.of_lists(source_lists)
  components = sources.strongly_connected_components()
  Finder {
    grammar,
    states,
    predecessors,
    nullable,
    spots,
    first_spots,
    numbers,
    next_symbols,
    sources,
    components,
  }
}

fn spot_of(grammar: Grammar, state: Int, item: Item) -> Spot {
  Spot { state, left: grammar.rules[item.rule].left, dot: item.dot }
}

// What the parser has read, and the token that's next.
pub data Example { symbols: List<Symbol>, terminal: Symbol }

// One spot, or two in one state, that the token still has to be able to follow.
data Need { spot: Int, other: Int? }

// Returns symbols that lead to the state, and after which it's right to reduce by the rule when the
// terminal is next. The terminal has to be one of the rule's lookaheads there.
pub fn Finder.context(self, state: Int, terminal: Symbol, rule: Int) -> List<Symbol> {
  @context_of_spot(@finished_spot(state, rule), terminal)
}

// This needs no budget, since it looks for one spot and not for a pair.
fn Finder.context_of_spot(self, spot: Int, terminal: Symbol) -> List<Symbol> {
  var search = @new_search([terminal])
  search.start_from(Need { spot, other: none })
  loop {
    goal = search.goals.pop_front() else panic("every lookahead comes from some context")
    if @pursue(goal, edit search) is some(example) { return example.symbols }
  }
}

// Whether some input leaves two rules possible.
pub type Doubt = shown(Example) | ruled_out | undecided

// Looks for input after which it's right to reduce by either rule, with one of the terminals next.
// It prefers the first terminal, and then the earliest state. Each search's cost is taken from the
// budget, and it stops soon after that has run out.
pub fn Finder.doubt(self, terminals: [Symbol], rules: [Int; 2], edit budget: Int) -> Doubt {
  needs = @states_that_finish(rules).map(state => @need_of(state, rules))
  var batches = [terminals[..1]].list()
  for others in terminals[1..].chunks(max_search_terminals) { batches.push(others) }
  for batch in batches {
    var search = @new_search(batch)
    example = @meet_first(needs, edit search, max_cost: budget)
    budget -= search.cost
    if example is some(found) { return :shown(found) }
    if budget <= 0 { return :undecided }
  }

  :ruled_out
}

fn Finder.states_that_finish(self, rules: [Int]) -> List<Int> {
  finished = rules.map(rule => @finished(rule))
  var found = List<Int>()
  for number, state in @states {
    if finished.all(item => state.items.has(item)) { found.push(number) }
  }

  found
}

fn Finder.finished(self, rule: Int) -> Item { Item { rule, dot: @grammar.rules[rule].right.size } }

fn Finder.finished_spot(self, state: Int, rule: Int) -> Int {
  @numbers[spot_of(@grammar, state, @finished(rule))]
}

fn Finder.need_of(self, state: Int, rules: [Int; 2]) -> Need {
  Need { spot: @finished_spot(state, rules[0]), other: @finished_spot(state, rules[1]) }
}

// Returns an example for the first of the needs that any of the search's terminals can meet.
fn Finder.meet_first(self, needs: [Need], edit search: Search, max_cost: Int) -> Example? {
  for need in needs {
    search.start_from(need)
    while search.cost < max_cost and search.goals.pop_front() is some(goal) {
      if @pursue(goal, edit search) is some(example) { return example }
    }
  }

  none
}

// A mask has one bit for each of them.
const max_search_terminals = 64

// Each mask is by spot, with a bit for each of `terminals`. A terminal is `supplied` if it can come
// next in an enclosing item, and `possible` if it can follow after some input that leads there.
data Search {
  terminals: [Symbol],
  supplied: List<u64>,
  possible: List<u64>,
  seen: List<BitSet>,  // by spot, its partners so far, counted from its state's first spot
  cost: Int,           // 1 for each spot's masks, and 1 for each need that has been looked at
  goals: Deque<Goal> = Deque(),
  steps: List<Step> = [],
}

// The needs that one path leads back to, and that path's first step. Meeting any of them will do.
data Goal { needs: List<Need>, next: Int? }

// The symbols that lie between a state and the conflict: this one, and then those of another step.
data Step { symbol: Symbol, next: Int? }

fn Finder.new_search(self, terminals: [Symbol]) -> Search {
  from terminals

  firsts = analysis.first_terminals(@grammar, @nullable, terminals)
  supplied = @next_symbols.map(symbols => {
    var bits = u64(0)
    for symbol in symbols { bits |= firsts[symbol] }
    bits
  })

  Search {
    terminals,
    supplied,
    possible: @sources.gather_bits(@components, supplied),
    seen: List.filled(@spots.size, BitSet()),
    cost: @spots.size,
  }
}

// What has been `seen` is kept, since none of it led to an example.
fn Search.start_from(edit self, need: Need) {
  @goals.clear()
  @steps.clear()
  @goals.push_back(Goal { needs: [need], next: none })
}

// Returns an example if the goal is met in its own state. Otherwise it adds a goal for each of the
// state's predecessors, unless no need is left.
fn Finder.pursue(self, take goal: Goal, edit search: Search) -> Example? {
  Goal { needs, next } = take goal
  match @look_within_state(needs, edit search) {
    :met(example) => {
      Example { ..example, symbols: example.symbols + symbols_from(search.steps, next) }
    }
    :unmet(unmet) => {
      state = @spots[(try unmet.first()).spot].state
      search.steps.push(Step { symbol: @symbol_into(state), next })
      for at in 0..@predecessors[state].size {
        earlier = unmet.map(need => {
          Need { spot: @source(need.spot, at), other: need.other.map(spot => @source(spot, at)) }
        })

        search.goals.push_back(Goal { needs: earlier, next: search.steps.size - 1 })
      }

      none
    }
  }
}

fn Finder.source(self, spot: Int, at: Int) -> Int { @sources.successors(spot)[at] }

fn symbols_from(steps: [Step], first: Int?) -> List<Symbol> {
  var symbols = List<Symbol>(), next = first
  while next is some(at) {
    symbols.push(steps[at].symbol)
    next = steps[at].next
  }

  symbols
}

// An example that leads to the state, or else the new needs whose rules all began in earlier
// states.
type Finding = met(Example) | unmet(List<Need>)

// Replaces each spot that begins in this state by its sources, until one is supplied with a token.
fn Finder.look_within_state(self, take pending: List<Need>, edit search: Search) -> Finding {
  var unmet = List<Need>()
  while pending.pop() is some(need) {
    search.cost += 1
    Need { spot, other } = need
    partner = other else spot
    wanted = search.possible[spot] & search.possible[partner]
    if wanted == 0 or not search.seen[spot].add(partner - @first_spots[@spots[spot].state]) {
      continue
    }

    supplied = search.supplied[spot] & wanted
    if supplied != 0 {
      return :met(@example_of(need, search.terminals[supplied.trailing_zeros()]))
    } else if @spots[spot].dot == 0 {
      for source in @sources.successors(spot) { pending.push(Need { spot: source, other }) }
    } else if other is some(beginning) and @spots[beginning].dot == 0 {
      // Only a need's first spot is ever replaced, so they change places to give the other its
      // turn. Both have to be past their rules' starts before they can step back to an earlier
      // state.
      pending.push(Need { spot: beginning, other: spot })
    } else {
      unmet.push(need)
    }
  }

  :unmet(unmet)
}

// The terminal follows the first spot whatever came before, so only the other limits the input.
fn Finder.example_of(self, need: Need, terminal: Symbol) -> Example {
  symbols = match need.other {
    some(other) => @context_of_spot(other, terminal)
    none => @shortest_path(@spots[need.spot].state)
  }

  Example { symbols, terminal }
}

// The states are in breadth-first order, so a state's first predecessor is nearest to the start.
fn Finder.shortest_path(self, to: Int) -> List<Symbol> {
  var path = List<Symbol>(), state = to
  while state != 0 {
    path.push(@symbol_into(state))
    state = @predecessors[state][0]
  }

  path.reversed()
}

// Every transition into a state is on the same symbol.
fn Finder.symbol_into(self, state: Int) -> Symbol {
  item = @states[state].items[0]
  @grammar.rules[item.rule].right[item.dot - 1]
}
