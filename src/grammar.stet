// A context-free grammar, with its symbols and rules numbered.
import ./terminals { error_title }

// The terminals come first, and then the nonterminals.
pub type Symbol = Int

pub type Associativity = left | right | nonassoc

// A higher level binds more tightly.
pub data Precedence { level: Int, associativity: Associativity }

pub data Rule { left: Symbol, right: List<Symbol>, precedence: Precedence?, line: Int }

// This rule is added to every grammar. It derives the start symbol, and reducing it accepts a job.
pub const start_rule = 0

pub data Grammar {
  names: List<Text>,               // by symbol, as a grammar writes it
  literals: List<Text>,            // their spellings, in the order of their terminals
  precedences: List<Precedence?>,  // by terminal
  rules: List<Rule>,
  rules_of: List<List<Int>>,  // by symbol, the rules that have it on the left
}

pub fn Grammar.symbol_count(self) -> Size { @names.size }

// This includes `%error`, if a rule uses it.
pub fn Grammar.terminal_count(self) -> Size { @precedences.size }

pub fn Grammar.is_terminal(self, symbol: Symbol) -> Bool { symbol < @terminal_count() }

// Returns none unless a rule uses `%error`.
pub fn Grammar.error_terminal(self) -> Symbol? { @names.find(error_title) }

pub fn Grammar.rule_text(self, rule: Int) -> Text {
  right = @rules[rule].right
  body = if right.is_empty() { "%empty" } else { right.map(symbol => @names[symbol]).join(" ") }
  "{@names[@rules[rule].left]} : {body}"
}

// Lists the rules that the grammar's author wrote, each after its number.
pub fn Grammar.listing(self) -> Text {
  var listing = ""
  for rule in start_rule + 1..@rules.size { listing.add("{rule} {@rule_text(rule)}\n") }
  listing
}
