import random
import ./forgeries { forged_tables }
import ./image
import ./packer
import ./parser { Stack }
import ./random_grammars
import ./tables { Action }

fn parser_takes<T: Tables>(tables: T, states: [u32], terminal: u32) -> Bool {
  var stack = Stack()
  stack.replace_above(0, states)
  stack.feed(tables, terminal, _ => {}).fate != :rejected
}

// Compares with feeding each terminal to the parser, after each number of pops in turn.
fn expect_plain_answers<T: Tables>(tables: T, states: [u32], count: Size) {
  terminals = List.filled_by(count, number => u32(number))
  expect unless_malformed(() => expected(tables, states, count))
    == unless_malformed(() => terminals.filter(each => parser_takes(tables, states, each)))

  numbers = List.filled_by(states.size, pops => pops)
  for terminal in terminals {
    expect unless_malformed(() => can_come_next(tables, states, terminal))
      == unless_malformed(() => parser_takes(tables, states, terminal))

    plain = unless_malformed(() => {
      numbers.find_where(pops => parser_takes(tables, states[..states.size - pops], terminal))
        else -1
    })

    expect plain == unless_malformed(() => fewest_pops(tables, states, terminal) else -1)
  }
}

fn unless_malformed<A>(answer: fn() -> A fails Malformed) -> A? {
  answer() catch Malformed {} { return none }
}

test "trials find what the parser would, at each point of a job" (seed: u64, has_precedence: Bool) {
  var rng = random.new(seed)
  (grammar, tables) = random_grammars.good_grammar(edit rng, has_precedence, has_error: true)
  bytes = packer.pack(grammar, tables)
  var stack = Stack()
  for terminal in random_grammars.any_job(edit rng, grammar) {
    _ = stack.feed_all(tables, [u32(terminal)])
    expect_plain_answers(tables, stack.states, grammar.terminal_count())
    expect_plain_answers(image.open(bytes), stack.states, grammar.terminal_count())
  }
}

test "so they do on any stack, with forged tables" (seed: u64) {
  var rng = random.new(seed)
  for _ in 0..10 {
    var tables = forged_tables(edit rng, 6)
    for edit row in tables.rows {
      for edit action in row.actions {
        if rng.chance(0.7) {
          action = [Action.error, :reduce(u32(rng.below(4)))][rng.below(2)]
        }
      }
    }

    for edit rule in tables.rules { rule.size += u32(rng.below(3)) }
    states = List.filled_by(rng.between(1, 30), _ => u32(rng.below(tables.rows.size)))
    expect_plain_answers(tables, states, 6)
  }
}
