// Gets the parser past a job's mistakes, by the grammar's `%error` rules.
must only panic explicitly

import ./lexicon { Lexicon }
import ./parser { Stack }
import ./sections { Malformed }
import ./tables { Tables }
import ./trials

const max_mistakes = 100

// How a bad job ended, when all of its mistakes were looked for.
pub data Mistakes { count: Int, has_given_up: Bool }

pub fn Mistakes.summary(self) -> Text {
  count = @count.with_noun("mistake", "mistakes")
  if @has_given_up { "gave up after {count}" } else { count }
}

// While tokens are being skipped, `awaited` has the terminals that can come next, in order. The
// stack doesn't change meanwhile, so they're only worked out once.
pub type Recovery { pub readonly mistakes: Int = 0, awaited: List<u32>? = none }
  where 0 <= mistakes < max_mistakes

pub fn Recovery.new() -> Recovery { Recovery {} }

pub type Step = pop(Size) | reduce(u32) | shift_error

// Counts a mistake, shifts `%error` and begins to skip, or else gives up. The stack has to be as it
// was just after the last shift.
pub fn Recovery.begin<T: Tables, E>(
  edit self,
  tables: T,
  lexicon: Lexicon,
  edit stack: Stack,
  on_step: fn(Step) fails E,
) fails E | Malformed | Mistakes {
  claim if succeeds { @mistakes == old @mistakes + 1 and @is_skipping() }

  if @mistakes + 1 == max_mistakes { fail Mistakes { count: max_mistakes, has_given_up: true } }
  @mistakes += 1
  error = lexicon.error_terminal() else fail @given_up()
  pops = trials.fewest_pops(tables, stack.states, error) else fail @given_up()

  stack.pop_to(stack.states.size - pops)
  on_step(:pop(pops))
  _ = stack.feed(tables, error, rule => on_step(:reduce(rule)))
  on_step(:shift_error)
  @awaited = trials.expected(tables, stack.states, lexicon.job_terminal_count())
}

pub inline fn Recovery.is_skipping(self) -> Bool { @awaited is not none }

pub fn Recovery.awaits(self, terminal: u32) -> Bool {
  awaited = @awaited else return false
  awaited.get(awaited.partition_point(each => each < terminal)) == terminal
}

pub fn Recovery.stop_skipping(edit self) { @awaited = none }

pub fn Recovery.given_up(self) -> Mistakes { Mistakes { count: @mistakes, has_given_up: true } }
