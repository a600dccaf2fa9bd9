// Remembers what the parser did with each phrase, so that a repeat takes one lookup.
//
// What a phrase does depends only on the top few states of the stack, which are called the window.
// A move leads from one window to the next. Each is worked out by the parser, from the tables, when
// a job first needs it, and the stack itself is only brought up to date then.
must only panic explicitly

part memo_proofs

import ./counts { total }
import ./interner { Interner }
import ./model { leads }
import ./parser { Stack }
import ./phrasebook { Phrase, Phrasebook, max_phrase_size }
import ./tables { Tables }

// These bound the memory that's used. When either is reached, everything is forgotten.
const max_moves = 1 << 14
const max_windows = 1 << 13

const max_window_size = 32
pub const slot_count = 1 << 16

// A window's number, scrambled so that it can be the start of a hash. It's never 0.
type Window = u16

const scramble: u16 = 0x9e37
const unscramble: u16 = 0x7787

inline fn window_of(number: u32) -> Window {
  require number < max_windows
  claim result != 0 and number_of(result) == number

  u16(number + 1) *% scramble
}

inline fn number_of(window: Window) -> Int { Int(window *% unscramble) - 1 }

// `key` is the window and the phrase. It's 0 in a free slot.
data Move { key: u32 = 0, to: Window = 0, tokens: u8 = 0, reductions: u8 = 0 }

// `moves` is a hash table. The window is all of the stack but its first `floor` states.
pub type Memo {
  moves: List<Move> = List.filled(slot_count, Move {}),
  move_count: Int = 0,
  windows: Interner<u32> = Interner(),
  floor: Size = 0,
} where moves.size == slot_count
  claim @windows.size() <= max_windows
    and @windows.lists.items.size <= @windows.size() * max_window_size
  claim every number in 0..@windows.size() { @windows.at(number).size > 0 }
  claim every move in @moves {
    move.key == 0 or move.to != 0 and 0 <= number_of(move.to) < @windows.size()
  }

spec fn Memo.has(self, window: Window) -> Bool {
  window != 0 and 0 <= number_of(window) < @windows.size()
}

// Every move is what the parser does with its phrase, when its window is the whole stack. It then
// does the same on any stack that has that window on top, as `model.leads_on_any_stack` shows.
pub spec fn Memo.is_right<T: Tables>(self, tables: T, book: Phrasebook) -> Bool {
  opaque
  every move in @moves { move.key == 0 or move.is_right(tables, book, @windows) }
}

spec fn Move.is_right<T: Tables>(
  self,
  tables: T,
  book: Phrasebook,
  windows: Interner<u32>,
) -> Bool {
  opaque
  from = number_of(u16(@key >> 16))
  to = number_of(@to)
  phrase = u16.wrap(@key)
  0 <= from < windows.size()
    and 0 <= to < windows.size()
    and phrase < book.size()
    and @tokens == book.terminals(phrase).size
    and leads(tables, windows.at(from), book.terminals(phrase), @reductions, windows.at(to))
}

pub fn Memo.new() -> Memo {
  claim result.is_empty() and result.windows.size() == 0

  Memo {}
}

pub spec fn Memo.is_empty(self) -> Bool {
  every move in @moves { move.key == 0 }
}

// How many phrases were parsed, and how many tokens and reductions those had.
pub data Parsed { phrases: Size, tokens: Int, reductions: Int, is_whole: Bool }

// The parser takes the first phrases from one stack to the other, with just those counts.
pub spec fn Parsed.is_right<T: Tables>(
  self,
  tables: T,
  book: Phrasebook,
  found: [Phrase],
  from: [u32],
  to: [u32],
) -> Bool {
  @is_whole == (@phrases == found.size)
    and has_parsed(tables, book, found, @phrases, from, @tokens, @reductions, to)
}

spec fn has_parsed<T: Tables>(
  tables: T,
  book: Phrasebook,
  found: [Phrase],
  count: Int,
  from: [u32],
  tokens: Int,
  reductions: Int,
  to: [u32],
) -> Bool {
  opaque
  0 <= count <= found.size
    and tokens == book.spell_out(found[..count]).size
    and leads(tables, from, book.spell_out(found[..count]), reductions, to)
}

// Parses phrases, and returns what that took. It stops before one that the parser can't get past.
pub inline fn Memo.parse<T: Tables>(
  edit self,
  tables: T,
  book: Phrasebook,
  edit stack: Stack,
  found: [Phrase],
) -> Parsed {
  proved require every phrase in found { phrase < book.size() }
  claim if (old self).is_right(tables, book) {
    @is_right(tables, book) and result.is_right(tables, book, found, old stack.states, stack.states)
  }

  var run = @start(tables, book, stack, found)
  loop {
    invariant @is_running(run, stack, found) and run.from == old stack.states
    invariant if (old self).is_right(tables, book) {
      @is_on_course(tables, book, run, found, stack)
    }

    // Nearly every move is recalled, so that has a loop of its own, in which the memo can't change.
    while @recall(tables, book, stack, found, edit run) is not none {}
    if @advance(tables, book, edit stack, found, edit run) is none { break }
  }

  @finish(edit stack, found, run)
}

// A parse that has got past `at` phrases. Its stack is only up to date below the window.
pub type Run {
  pub readonly from: ProofOnly<List<u32>>,  // the states that it began with
  window: Window,
  pub readonly at: Size = 0,
  tokens: Int = 0,
  recalled: Int = 0,    // reductions
  worked_out: Int = 0,  // reductions
}

pub spec fn Memo.is_running(self, run: Run, stack: Stack, found: [Phrase]) -> Bool {
  @has(run.window)
    and @floor <= stack.states.size
    and run.at <= found.size
    and 0 <= run.tokens <= max_phrase_size * run.at
    and 0 <= run.recalled <= u8.max_value() * run.at
}

// So far, the run has done as the model does.
pub spec fn Memo.is_on_course<T: Tables>(
  self,
  tables: T,
  book: Phrasebook,
  run: Run,
  found: [Phrase],
  stack: Stack,
) -> Bool {
  @is_running(run, stack, found)
    and @is_right(tables, book)
    and has_parsed(
      tables,
      book,
      found,
      run.at,
      run.from,
      run.tokens,
      run.recalled + run.worked_out,
      @whole_stack(stack, run.window),
    )
}

pub inline fn Memo.start<T: Tables>(
  edit self,
  _tables: T,
  _book: Phrasebook,
  stack: Stack,
  _found: [Phrase],
) -> Run {
  claim @is_running(result, stack, _found) and result.from == stack.states
  claim if (old self).is_right(_tables, _book) {
    @is_on_course(_tables, _book, result, _found, stack)
  }

  if @is_full() { self = Memo() }
  window = @window_on(stack)
  Run { from: proof_only(stack.states), window }
}

// How a phrase was parsed. A move has its slot until another is learned that `is_first`.
pub type Event = recalled(slot: u16) | learned(slot: u16, is_first: Bool) | forgotten

// Parses the next phrase, unless there's none or the parser can't get past it. If the move wasn't
// recalled, it's what has been done to the stack since its mark.
pub inline fn Memo.advance<T: Tables>(
  edit self,
  tables: T,
  book: Phrasebook,
  edit stack: Stack,
  found: [Phrase],
  edit run: Run,
) -> Event? {
  proved require @is_running(run, stack, found) and every phrase in found { phrase < book.size() }
  claim @is_running(run, stack, found) and run.at == old run.at + Int(result is not none)
  claim run.from == old run.from
  claim if old @is_on_course(tables, book, run, found, stack) {
    @is_on_course(tables, book, run, found, stack)
  }

  if @recall(tables, book, stack, found, edit run) is some(slot) { return Event.recalled(slot) }

  spec was_on_course = @is_on_course(tables, book, run, found, stack)
  spec before = @whole_stack(stack, run.window)
  phrase = try found.get(run.at)
  worked = try @work_out(tables, book, edit stack, run.window, phrase)
  proof if was_on_course {
    parsing_one_more(
      tables,
      book,
      found,
      run,
      before,
      worked.reductions,
      @whole_stack(stack, worked.to),
    )
  }

  run.window = worked.to
  run.at += 1
  run.tokens += book.terminals(phrase).size
  run.worked_out = total(run.worked_out, worked.reductions)
  worked.event
}

// Makes the next phrase's move if it's remembered, and returns its slot.
inline fn Memo.recall<T: Tables>(
  self,
  _tables: T,
  _book: Phrasebook,
  _stack: Stack,
  found: [Phrase],
  edit run: Run,
) -> u16? {
  proved require @is_running(run, _stack, found) and every phrase in found { phrase < _book.size() }
  claim @is_running(run, _stack, found) and run.at == old run.at + Int(result is not none)
  claim run.from == old run.from
  claim if @is_on_course(_tables, _book, old run, found, _stack) {
    @is_on_course(_tables, _book, run, found, _stack)
  }

  phrase = try found.get(run.at)
  (slot, move) = try look_up(@moves, run.window, phrase)
  proof if @is_on_course(_tables, _book, run, found, _stack) {
    recalling(_tables, self, _book, _stack, slot, run.window, phrase)
    parsing_one_more(
      _tables,
      _book,
      found,
      run,
      @whole_stack(_stack, run.window),
      move.reductions,
      @whole_stack(_stack, move.to),
    )
  }

  run.window = move.to
  run.at += 1
  run.tokens += move.tokens
  run.recalled += move.reductions
  slot
}

// Brings the stack up to date.
pub inline fn Memo.finish(self, edit stack: Stack, found: [Phrase], run: Run) -> Parsed {
  proved require @is_running(run, stack, found)
  claim stack.states == @whole_stack(old stack, run.window)
  claim result.phrases == run.at
    and result.tokens == run.tokens
    and result.reductions == run.recalled + run.worked_out
    and result.is_whole == (run.at == found.size)

  stack.replace_above(@floor, @states_in(run.window))
  Parsed {
    phrases: run.at,
    tokens: run.tokens,
    reductions: total(run.recalled, run.worked_out),
    is_whole: run.at == found.size,
  }
}

fn Memo.is_full(self) -> Bool { @move_count >= max_moves or @windows.size() >= max_windows }

inline fn key_of(window: Window, phrase: Phrase) -> u32 { (u32(window) << 16) | phrase }

// A window's moves are side by side, so the very next slot would seldom be free.
const probe_step = scramble

inline fn look_up(moves: [Move], window: Window, phrase: Phrase) -> (u16, Move)? {
  require moves.size == slot_count
  claim if result is some((slot, move)) {
    move == moves[slot] and move.key == key_of(window, phrase)
  }

  var slot = window ^ phrase
  while moves[slot].key != key_of(window, phrase) {
    if moves[slot].key == 0 { return none }
    slot +%= probe_step
  }

  (slot, moves[slot])
}

inline fn Memo.states_in(self, window: Window) -> [u32] {
  proved require @has(window)

  @windows.at(number_of(window))
}

// While moves are recalled, the stack's states above the floor are out of date.
spec fn Memo.whole_stack(self, stack: Stack, window: Window) -> [u32] {
  require @has(window) and @floor <= stack.states.size

  stack.states[..@floor] + @windows.at(number_of(window))
}

// The floor stays where it is if it can, so that the same windows keep coming back.
fn Memo.window_on(edit self, stack: Stack) -> Window {
  require @windows.size() < max_windows
  claim @has(result) and @floor < stack.states.size and @states_in(result) == stack.states[@floor..]
  claim @moves == old @moves
    and @move_count == old @move_count
    and @windows.lists.extends(old @windows.lists)

  size = stack.states.size
  if not 0 < size - @floor <= max_window_size { @floor = max(size - max_window_size / 2, 0) }
  window_of(@windows.number(stack.states[@floor..], state => state))
}

data Worked { to: Window, reductions: Int, event: Event = :forgotten }

fn Memo.work_out<T: Tables>(
  edit self,
  tables: T,
  book: Phrasebook,
  edit stack: Stack,
  window: Window,
  phrase: Phrase,
) -> Worked? {
  proved require @has(window) and @floor <= stack.states.size and phrase < book.size()
  claim @floor <= stack.states.size
  claim if result is some(worked) { @has(worked.to) } else { @has(window) }
  claim if (old self).is_right(tables, book) { @is_right(tables, book) }
  claim if result is some(worked) {
    leads(
      tables,
      old @whole_stack(stack, window),
      book.terminals(phrase),
      worked.reductions,
      @whole_stack(stack, worked.to),
    )
  } else {
    @whole_stack(stack, window) == old @whole_stack(stack, window)
  }

  stack.replace_above(@floor, @states_in(window))
  terminals = book.terminals(phrase)
  spec before = stack.states
  reductions = try stack.feed_all(tables, terminals)
  prove leads(tables, before[0..], terminals, reductions, stack.states[0..])
  if @is_full() {
    self = Memo()
    return Worked { to: @window_on(stack), reductions }
  }

  // The parser has looked at the last state that it left intact, and at none below that.
  floor = @floor
  is_inside_window = stack.intact > floor
  if not is_inside_window { @floor = max(stack.intact - max_window_size / 2, 0) }
  to = @window_on(stack)
  proof staying_right(tables, old self, book, self, book)
  if not is_inside_window or @floor != floor or reductions > u8.max_value() {
    return Worked { to, reductions }
  }

  move = Move {
    key: key_of(window, phrase),
    to,
    tokens: u8(terminals.size),
    reductions: u8(reductions),
  }

  slot = @learn(move, window ^ phrase)
  Worked { to, reductions, event: :learned(slot, is_first: @move_count == 1) }
}

// Puts a move in the first free slot from its home, and returns that slot.
inline fn Memo.learn(edit self, move: Move, home: u16) -> u16 {
  proved require @has(move.to) and @move_count < max_moves
  claim @moves == (old @moves).with_item_at(result, move)
  claim identical(@windows, old @windows) and @floor == old @floor

  var slot = home
  while @moves[slot].key != 0 { slot +%= probe_step }
  @moves[slot] = move
  @move_count += 1
  slot
}
