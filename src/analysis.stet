// What a grammar's symbols can derive, and the flaws that this shows.
import graph { Graph }
import ./grammar { Grammar, Rule, start_rule }

pub data Flaw { line: Int, message: Text }

// Says, for each symbol, whether it can derive nothing at all.
pub fn nullable_symbols(grammar: Grammar) -> List<Bool> {
  deriving_only(grammar, List.filled(grammar.symbol_count(), false))
}

// Adds a mark to each symbol that derives some string of marked symbols.
fn deriving_only(grammar: Grammar, take marked: List<Bool>) -> List<Bool> {
  loop {
    var has_grown = false
    for rule in grammar.rules {
      if not marked[rule.left] and rule.right.all(symbol => marked[symbol]) {
        marked[rule.left] = true
        has_grown = true
      }
    }

    if not has_grown { return marked }
  }
}

// Finds a nonterminal that can't be part of any job.
pub fn find_useless(grammar: Grammar) -> Flaw? {
  if first_endless(grammar) is some(rule) {
    return flaw_in(grammar, rule, "can never end, since each of its rules needs one that can't")
  }

  // allow(slow-guard): the check is of a list of one symbol.
  is_used = leads_to(grammar, (_, _) => true).reached([grammar.rules[start_rule].left])
  unused = try grammar.rules.first_where(rule => not is_used[rule.left])
  flaw_in(grammar, unused, "can't be reached from the first rule")
}

// Of the names that can never end, finds the first that's needed in turn by all those that it
// needs. A name that only uses one of those may be right as it is.
fn first_endless(grammar: Grammar) -> Rule? {
  terminals = List.filled_by(grammar.symbol_count(), symbol => grammar.is_terminal(symbol))
  can_end = deriving_only(grammar, terminals)
  if can_end.all(it_can => it_can) { return none }

  needs = leads_to(grammar, (rule, at) => not can_end[rule.left] and not can_end[rule.right[at]])
  groups = needs.strongly_connected_components()
  needs_others = List.filled_by(groups.count, group => {
    groups.members(group).any(name => needs.successors(name).any(to => groups.labels[to] != group))
  })

  grammar.rules.first_where(
    rule => not can_end[rule.left] and not needs_others[groups.labels[rule.left]]
  )
}

// Finds a rule that could make a parser reduce forever without reading a token. Such a grammar has
// conflicts, but precedence may have settled them all. A default reduction could then loop on a
// token at which the full tables stop.
pub fn find_loop(grammar: Grammar) -> Flaw? {
  nullable = nullable_symbols(grammar)
  is_whole = leads_to(grammar, (rule, at) => {
    can_vanish(rule.right[..at], nullable) and can_vanish(rule.right[at + 1..], nullable)
  })

  wholes = is_whole.strongly_connected_components()
  firsts = begins_with(grammar, nullable).strongly_connected_components()
  for rule in grammar.rules {
    for at, symbol in rule.right {
      if at > 0 and firsts.root_of(symbol) == firsts.root_of(rule.left) {
        return flaw_in(grammar, rule, "can begin with itself after a part that may be empty")
      }

      is_cycle = wholes.root_of(symbol) == wholes.root_of(rule.left)
      if is_cycle and can_vanish(rule.right[at + 1..], nullable) {
        return flaw_in(grammar, rule, "can consist of just itself")
      }

      if not nullable[symbol] { break }
    }
  }

  none
}

// Returns a mask for each symbol. It has a bit for each of the terminals, which is set if the
// symbol can derive a string that begins with that one.
pub fn first_terminals(grammar: Grammar, nullable: [Bool], terminals: [Int]) -> List<u64> {
  require terminals.size <= 64

  var own = List.filled(grammar.symbol_count(), u64(0))
  for at, terminal in terminals { own[terminal] = u64(1) << at }
  firsts = begins_with(grammar, nullable)
  firsts.gather_bits(firsts.strongly_connected_components(), own)
}

// Returns the graph from each nonterminal to the symbols that one of its rules can begin with.
fn begins_with(grammar: Grammar, nullable: [Bool]) -> Graph {
  leads_to(grammar, (rule, at) => can_vanish(rule.right[..at], nullable))
}

fn can_vanish(symbols: [Int], nullable: [Bool]) -> Bool { symbols.all(symbol => nullable[symbol]) }

// Returns the graph from each rule's left side to the symbols at the positions that `counts` picks.
fn leads_to(grammar: Grammar, counts: fn(Rule, Int) -> Bool) -> Graph {
  var successors = List.filled(grammar.symbol_count(), List<Int>())
  for rule in grammar.rules {
    for at, symbol in rule.right {
      if counts(rule, at) { successors[rule.left].push(symbol) }
    }
  }

  Graph.of_lists(successors)
}

fn flaw_in(grammar: Grammar, rule: Rule, complaint: Str) -> Flaw {
  Flaw { line: rule.line, message: "{grammar.names[rule.left]} {complaint}" }
}
