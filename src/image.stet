// A table image, read in place. Inside its seal are the lexicon's sections, and then these:
//
//   numbers   by rule, its nonterminal
//   numbers   by rule, how many symbols it pops
//   numbers   by nonterminal, its default goto
//   numbers   by state, its default reduction, or 0 if its default is an error
//   numbers   by state, the base of its row of actions, whose columns are terminals
//   numbers   by state, the base of its row of gotos, whose columns are nonterminals
//   bytes     by slot of the shared array, its check byte
//   numbers   by slot, its value
//   fill      any number of bytes of 0xFF, to make the sealed image a whole number of flash pages
//
// The fill is inside the seal, so that an image that has lost any of it is refused.
//
// A goto's value is a state. An action's is 0 for `forbidden`, a state to shift to, or the number
// of states plus a rule to reduce by. No state shifts to state 0, and reducing by rule 0 accepts.
must not panic

import ./lexicon { Lexicon }
import ./seal { Damage }
import ./sections { Malformed, Numbers }
import ./tables { Action, RuleShape, Tables }

// The check byte of a free slot, which is no column's.
pub const free_check = 255

pub inline fn check_byte(column: u32) -> u8 { u8(column % free_check) }

pub type Image {
  pub readonly lexicon: Lexicon,
  rule_nonterminals: Numbers,
  rule_sizes: Numbers,
  default_gotos: Numbers,
  default_rules: Numbers,
  action_bases: Numbers,
  goto_bases: Numbers,
  pub readonly checks: [u8],
  values: Numbers,
  pub readonly fill_size: Size,
}

// Only finds where each section is. Nothing is copied or unpacked.
pub fn open(bytes: [u8]) -> Image fails Damage | Malformed {
  claim if succeeds { seal.is_intact(bytes) }

  var reader = sections.Reader(seal.unseal(bytes))
  image = Image {
    lexicon: lexicon.read(edit reader),
    rule_nonterminals: reader.numbers(),
    rule_sizes: reader.numbers(),
    default_gotos: reader.numbers(),
    default_rules: reader.numbers(),
    action_bases: reader.numbers(),
    goto_bases: reader.numbers(),
    checks: reader.bytes(),
    values: reader.numbers(),
    fill_size: reader.fill(),
  }

  fits_together = reader.is_at_end()
    and image.rule_sizes.size == image.rule_nonterminals.size
    and image.action_bases.size == image.default_rules.size
    and image.goto_bases.size == image.default_rules.size
    and image.values.size == image.checks.size
  if not fits_together { fail Malformed {} }
  image
}

pub Image is Tables {
  inline fn action(self, state: u32, terminal: u32) -> Action? {
    value = @own_value(try @action_bases.get(state), terminal) else return @default_action(state)
    state_count = @action_bases.size
    if value == 0 { return :forbidden }
    if value < state_count { return :shift(value) }
    if value == state_count { :accept } else { :reduce(value - state_count) }
  }

  inline fn goto(self, state: u32, nonterminal: u32) -> u32? {
    @own_value(try @goto_bases.get(state), nonterminal) else @default_gotos.get(nonterminal)
  }

  inline fn rule(self, rule: u32) -> RuleShape? {
    RuleShape { nonterminal: try @rule_nonterminals.get(rule), size: try @rule_sizes.get(rule) }
  }
}

pub inline fn Image.default_action(self, state: u32) -> Action? {
  rule = try @default_rules.get(state)
  if rule == 0 { :error } else { :reduce(rule) }
}

pub inline fn Image.action_base(self, state: u32) -> u32? {
  // A terminal whose slot has another check byte is left to the default.
  claim if result is some(base) {
    every terminal: u32 {
      if @checks.get(Int(base) + terminal) != check_byte(terminal) {
        @action(state, terminal) == @default_action(state)
      }
    }
  }

  @action_bases.get(state)
}

// Returns none if the slot is free, or belongs to a neighbouring row.
inline fn Image.own_value(self, base: u32, column: u32) -> u32? {
  slot = Int(base) + column
  if @checks.get(slot) == check_byte(column) { @values.get(slot) } else { none }
}
