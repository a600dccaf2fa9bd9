// What a parser asks of its tables, whether they're full or packed.

pub type Action =
  | shift(u32)   // to this state
  | reduce(u32)  // by this rule
  | accept
  | error
  | forbidden  // an error that %nonassoc asks for, which a default reduction mustn't replace

// All that a parser needs to know of a rule. Here nonterminals are numbered from 0.
pub data RuleShape { nonterminal: u32, size: u32 }

// Each of these returns none for a state, a symbol or a rule that the tables don't have.
pub trait Tables {
  action(self, state: u32, terminal: u32) -> Action?
  goto(self, state: u32, nonterminal: u32) -> u32?
  rule(self, rule: u32) -> RuleShape?
}
