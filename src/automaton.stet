// A grammar's LR(0) automaton, whose states become the rows of its tables.
import ./grammar { Grammar, Symbol, start_rule }
import ./interner { Interner }
import ./lists { Lists }
import ./sparse_sets

pub data Transition { symbol: u32, target: u32 }

// State 0 is the start. The states are in breadth-first order, and none leads back to the start.
// Each of these has a sorted list for each state.
pub type Automaton {
  pub readonly shifts: Lists<Transition> = Lists(),  // on terminals
  pub readonly gotos: Lists<Transition> = Lists(),   // on nonterminals
  pub readonly finished: Lists<u32> = Lists(),       // the rules that it has read the whole of
  kernels: Lists<u32> = Lists(),                     // the items that it was entered with
}

pub fn Automaton.state_count(self) -> Int { @kernels.size() }

// Returns the position of the transition on a symbol, which has to be one of them.
pub inline fn position(transitions: [Transition], symbol: Symbol) -> Int {
  var low = 0, size = transitions.size
  while size > 1 {
    half = size / 2
    low += half * Int(transitions[low + half].symbol <= symbol)
    size -= half
  }

  low
}

pub fn build(grammar: Grammar) -> Automaton {
  items = Items(grammar)
  symbol_count = grammar.symbol_count()
  var automaton = Automaton {}, numbering = Numbering(items), closure = Closure(grammar)
  var symbols = sparse_sets.Builder(symbol_count), order = List<u32>(), finished = List<u32>()

  // By symbol, the items that have just moved over it, and then the state that they make.
  var moved = List.filled(symbol_count, List<u32>()), targets = List.filled(symbol_count, u32(0))

  // Most grammars have fewer states than items, and a few transitions for each item.
  item_count = items.rules.size
  automaton.shifts.reserve(item_count, 4 * item_count)
  automaton.gotos.reserve(item_count, item_count)
  automaton.finished.reserve(item_count, item_count)
  automaton.kernels.reserve(item_count, 4 * item_count)

  _ = numbering.state_of([items.first_of[start_rule]], edit automaton.kernels)
  var state = 0
  while state < automaton.state_count() {
    closure.fill(items, automaton.kernels.at(state))
    for item in closure.items {
      symbol = items.next_symbols[item]
      if symbol == no_symbol {
        insert_in_order(edit finished, items.rules[item])
        continue
      }

      if moved[symbol].is_empty() { order.push(symbol) }
      insert_in_order(edit moved[symbol], item + 1)
    }

    for symbol in order {
      targets[symbol] = numbering.state_of(moved[symbol], edit automaton.kernels)
      moved[symbol].clear()
      symbols.add(symbol)
    }

    symbols.drain(word => sparse_sets.for_each([word], symbol => {
      transition = Transition { symbol, target: targets[symbol] }
      if grammar.is_terminal(symbol) {
        automaton.shifts.push(transition)
      } else {
        automaton.gotos.push(transition)
      }
    }))

    automaton.shifts.end_list()
    automaton.gotos.end_list()
    for rule in finished { automaton.finished.push(rule) }
    automaton.finished.end_list()
    order.clear()
    finished.clear()
    state += 1
  }

  automaton
}

// The numbers nearly always come in order already.
inline fn insert_in_order(edit sorted: List<u32>, number: u32) {
  var at = sorted.size
  sorted.push(number)
  while at > 0 and sorted[at - 1] > number {
    sorted.swap(at - 1, at)
    at -= 1
  }
}

const no_symbol = u32.max_value()

// Numbers every item, rule by rule and dot by dot, so that reading a symbol adds 1.
data Items {
  next_symbols: List<u32> = [],   // by item
  rules: List<u32> = [],          // by item
  first_of: List<u32> = [],       // by rule
  openers: Lists<u32> = Lists(),  // by symbol, the first item of each of its rules
}

fn Items.new(grammar: Grammar) -> Items {
  var items = Items {}
  count = grammar.rules.sum(rule => rule.right.size + 1)
  items.next_symbols.reserve(count)
  items.rules.reserve(count)
  for number, rule in grammar.rules {
    items.first_of.push(u32(items.rules.size))
    for symbol in rule.right { items.next_symbols.push(u32(symbol)) }
    items.next_symbols.push(no_symbol)
    items.rules.grow_to(items.next_symbols.size, u32(number))
  }

  for rules in grammar.rules_of {
    for rule in rules { items.openers.push(items.first_of[rule]) }
    items.openers.end_list()
  }

  items
}

// A state's items. `added_in` says which call of `fill` last added each nonterminal's rules.
type Closure { items: List<u32> = [], added_in: List<u32>, fills: u32 = 0, terminal_count: Size }

fn Closure.new(grammar: Grammar) -> Closure {
  added_in = List.filled(grammar.symbol_count(), u32(0))
  Closure { added_in, terminal_count: grammar.terminal_count() }
}

// Takes a kernel, and adds the rules of each nonterminal that could come next.
inline fn Closure.fill(edit self, all: Items, kernel: [u32]) {
  @fills += 1
  @items.clear()
  for item in kernel { @items.push(item) }
  var at = 0
  while at < @items.size {
    symbol = all.next_symbols[@items[at]]
    if @terminal_count <= symbol < no_symbol and @added_in[symbol] != @fills {
      @added_in[symbol] = @fills
      @items.extend(all.openers.at(symbol))
    }

    at += 1
  }
}

// Finds states by their kernels. Most have one item, and so need no hashing.
type Numbering {
  by_item: List<u32?>,
  longer: Interner<u32> = Interner(),
  by_longer: List<u32> = [],
}

fn Numbering.new(items: Items) -> Numbering {
  Numbering { by_item: List.filled(items.rules.size, none) }
}

// Adds the kernel to `kernels` if it's new.
inline fn Numbering.state_of(edit self, kernel: [u32], edit kernels: Lists<u32>) -> u32 {
  [item] = kernel else {
    number = @longer.number(kernel, item => item)
    if number == @by_longer.size { @by_longer.push(kernels.add(kernel)) }
    return @by_longer[number]
  }

  if @by_item[item] is some(state) { return state }
  kernels.push(item)
  state = kernels.end_list()
  @by_item[item] = state
  state
}

// A rule, of which the first `dot` symbols have been read.
pub data Item { rule: Int, dot: Int }

pub fn Item.next_symbol(self, grammar: Grammar) -> Symbol? { grammar.rules[@rule].right.get(@dot) }

pub data State { items: List<Item>, successors: Map<Symbol, Int> }

// Writes each state out in full, as explaining a conflict needs.
pub fn Automaton.states(self, grammar: Grammar) -> List<State> {
  items = Items(grammar)
  var closure = Closure(grammar)
  List.filled_by(@state_count(), state => {
    closure.fill(items, @kernels.at(state))
    transitions = @shifts.at(state).list() + @gotos.at(state)
    State {
      items: closure.items.map(item => {
        rule = items.rules[item]
        Item { rule, dot: item - items.first_of[rule] }
      }),
      successors: Map.of(transitions, next => (Int(next.symbol), Int(next.target))),
    }
  })
}
