// Remembers what the parser did with each phrase, so that a repeat takes one lookup.
//
// What a phrase does depends only on the top few states of the stack, which are called the window.
// A move leads from one window to the next. Each is worked out by the parser, from the tables, when
// a job first needs it, and the stack itself is only brought up to date then.
must only panic explicitly

import ./counts { total }
import ./interner { Interner }
import ./parser { Stack }
import ./phrasebook { Phrase, Phrasebook }
import ./tables { Tables }

// These bound the memory that's used. When either is reached, everything is forgotten.
const max_moves = 1 << 14
const max_windows = 1 << 13

const max_window_size = 32
pub const slot_count = 1 << 16

// A window's number, scrambled so that it can be the start of a hash. It's never 0.
type Window = u16

const scramble: u16 = 0x9e37
const unscramble: u16 = 0x7787

inline fn window_of(number: u32) -> Window {
  require number < max_windows
  claim result != 0 and number_of(result) == number

  u16(number + 1) *% scramble
}

inline fn number_of(window: Window) -> Int { Int(window *% unscramble) - 1 }

// `key` is the window and the phrase. It's 0 in a free slot.
data Move { key: u32 = 0, to: Window = 0, tokens: u8 = 0, reductions: u8 = 0 }

// `moves` is a hash table. The window is all of the stack but its first `floor` states.
pub type Memo {
  moves: List<Move> = List.filled(slot_count, Move {}),
  move_count: Int = 0,
  windows: Interner<u32> = Interner(),
  floor: Size = 0,
} where moves.size == slot_count
  claim @windows.size() <= max_windows
    and @windows.lists.items.size <= @windows.size() * max_window_size
  claim every number in 0..@windows.size() { @windows.at(number).size > 0 }
  claim every move in @moves {
    move.key == 0 or move.to != 0 and 0 <= number_of(move.to) < @windows.size()
  }

spec fn Memo.has(self, window: Window) -> Bool {
  window != 0 and 0 <= number_of(window) < @windows.size()
}

pub fn Memo.new() -> Memo { Memo {} }

pub data Parsed { tokens: Int, reductions: Int, is_whole: Bool }

// Parses phrases, and returns what that took. It stops before one that the parser can't get past.
pub inline fn Memo.parse<T: Tables>(
  edit self,
  tables: T,
  book: Phrasebook,
  edit stack: Stack,
  found: [Phrase],
) -> Parsed {
  proved require every phrase in found { phrase < book.size() }

  @parse_watched(tables, book, edit stack, found, (_, _, _) => {})
}

// How a phrase was parsed. A move has its slot until another is learned that `is_first`.
pub type Event = recalled(slot: u16) | learned(slot: u16, is_first: Bool) | forgotten

// Like `parse`, and calls `watch` with the position of each phrase that it gets past. Unless the
// move was recalled, it's what has been done to the stack since its mark.
pub inline fn Memo.parse_watched<T: Tables, E>(
  edit self,
  tables: T,
  book: Phrasebook,
  edit stack: Stack,
  found: [Phrase],
  watch: fn(Int, Event, Stack) fails E,
) -> Parsed fails E {
  proved require every phrase in found { phrase < book.size() }

  if @is_full() { self = Memo() }
  var window = @window_on(stack), tokens = 0, recalled = 0, worked_out = 0, at = 0
  loop {
    invariant @has(window) and @floor <= stack.states.size
    invariant 0 <= at <= found.size and 0 <= tokens <= 255 * at and 0 <= recalled <= 255 * at

    moves = @moves[..slot_count]
    while at < found.size {
      invariant @has(window)
      invariant 0 <= at <= found.size and 0 <= tokens <= 255 * at and 0 <= recalled <= 255 * at

      (slot, move) = look_up(moves, window, found[at]) else break
      watch(at, :recalled(slot), stack)
      window = move.to
      tokens += move.tokens
      recalled += move.reductions
      at += 1
    }

    phrase = found.get(at) else break
    worked = @work_out(tables, book, edit stack, window, phrase) else break
    watch(at, worked.event, stack)
    window = worked.to
    tokens += book.terminals(phrase).size
    worked_out = total(worked_out, worked.reductions)
    at += 1
  }

  stack.replace_above(@floor, @states_in(window))
  Parsed { tokens, reductions: total(recalled, worked_out), is_whole: at == found.size }
}

fn Memo.is_full(self) -> Bool { @move_count >= max_moves or @windows.size() >= max_windows }

inline fn key_of(window: Window, phrase: Phrase) -> u32 { (u32(window) << 16) | phrase }

// A window's moves are side by side, so the very next slot would seldom be free.
const probe_step = scramble

inline fn look_up(moves: [Move], window: Window, phrase: Phrase) -> (u16, Move)? {
  require moves.size == slot_count
  claim if result is some((slot, move)) {
    move == moves[slot] and move.key == key_of(window, phrase)
  }

  var slot = window ^ phrase
  while moves[slot].key != key_of(window, phrase) {
    if moves[slot].key == 0 { return none }
    slot +%= probe_step
  }

  (slot, moves[slot])
}

inline fn Memo.states_in(self, window: Window) -> [u32] {
  proved require @has(window)

  @windows.at(number_of(window))
}

// The floor stays where it is if it can, so that the same windows keep coming back.
fn Memo.window_on(edit self, stack: Stack) -> Window {
  require @windows.size() < max_windows
  claim @has(result) and @floor < stack.states.size and @states_in(result) == stack.states[@floor..]
  claim @moves == old @moves
    and @move_count == old @move_count
    and @windows.lists.extends(old @windows.lists)

  size = stack.states.size
  if not 0 < size - @floor <= max_window_size { @floor = max(size - max_window_size / 2, 0) }
  window_of(@windows.number(stack.states[@floor..], state => state))
}

data Worked { to: Window, reductions: Int, event: Event = :forgotten }

fn Memo.work_out<T: Tables>(
  edit self,
  tables: T,
  book: Phrasebook,
  edit stack: Stack,
  window: Window,
  phrase: Phrase,
) -> Worked? {
  proved require @has(window) and @floor <= stack.states.size and phrase < book.size()
  claim @floor <= stack.states.size
  claim if result is some(worked) { @has(worked.to) } else { @has(window) }

  stack.replace_above(@floor, @states_in(window))
  terminals = book.terminals(phrase)
  reductions = try stack.feed_all(tables, terminals)
  if @is_full() {
    self = Memo()
    return Worked { to: @window_on(stack), reductions }
  }

  // The parser has looked at the last state that it left intact, and at none below that.
  floor = @floor
  is_inside_window = stack.intact > floor
  if not is_inside_window { @floor = max(stack.intact - max_window_size / 2, 0) }
  to = @window_on(stack)
  if not is_inside_window or @floor != floor or reductions > u8.max_value() {
    return Worked { to, reductions }
  }

  var slot = window ^ phrase
  while @moves[slot].key != 0 { slot +%= probe_step }
  key = key_of(window, phrase)
  @moves[slot] = Move { key, to, tokens: u8(terminals.size), reductions: u8(reductions) }
  @move_count += 1
  Worked { to, reductions, event: :learned(slot, is_first: @move_count == 1) }
}
