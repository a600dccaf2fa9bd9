// Remembers what the parser did with each phrase, so that a repeat takes one lookup.
//
// What a phrase does depends only on the top few states of the stack, which are called the window.
// A move leads from one window to the next. Each is worked out by the parser, from the tables, when
// a job first needs it, and the stack itself is only brought up to date then.
import ./interner { Interner }
import ./parser { Fed, Stack }
import ./phrasebook { Phrase, Phrasebook }
import ./sections { Malformed }
import ./tables { Tables }

// These bound the memory that's used. When either is reached, everything is forgotten.
const max_moves = 1 << 14
const max_windows = 1 << 13

const max_window_size = 32
pub const slot_count = 1 << 16

// A window's number, scrambled so that it can be the start of a hash.
type Window = u16

const scramble: u16 = 0x9e37
const unscramble: u16 = 0x7787

// `key` is the window and the phrase. It's 0 in a free slot, as phrase 0 is the end of the job.
data Move { key: u32 = 0, to: Window = 0, tokens: u8 = 0, reductions: u8 = 0 }

// `moves` is a hash table. The window is all of the stack but its first `floor` states.
pub type Memo {
  moves: List<Move> = List.filled(slot_count, Move {}),
  move_count: Int = 0,
  windows: Interner<u32> = Interner(),
  floor: Size = 0,
}

pub fn Memo.new() -> Memo { Memo {} }

pub data Parsed { tokens: Int, reductions: Int, is_whole: Bool }

// Parses phrases, and returns what that took. It stops before one that the parser can't get past.
pub inline fn Memo.parse<T: Tables>(
  edit self,
  tables: T,
  book: Phrasebook,
  edit stack: Stack,
  found: [Phrase],
) -> Parsed {
  @parse_watched(tables, book, edit stack, found, (_, _, edit _stack) => {})
}

// How a phrase was parsed. A move has its slot until another is learned that `is_first`.
pub type Event = recalled(slot: u16) | learned(slot: u16, is_first: Bool) | forgotten

// Like `parse`, and calls `watch` with the position of each phrase that it gets past. Unless the
// move was recalled, it has just been made on the stack, and `watch` may undo it and make it again.
pub inline fn Memo.parse_watched<T: Tables, E>(
  edit self,
  tables: T,
  book: Phrasebook,
  edit stack: Stack,
  found: [Phrase],
  watch: fn(Int, Event, edit Stack) fails E,
) -> Parsed fails E {
  if @is_full() { self = Memo {} }
  var window = @window_on(stack), tokens = 0, reductions = 0, at = 0
  loop {
    moves = @moves[..slot_count]
    while at < found.size {
      (slot, move) = look_up(moves, window, found[at]) else break
      watch(at, :recalled(slot), edit stack)
      window = move.to
      tokens += move.tokens
      reductions += move.reductions
      at += 1
    }

    phrase = found.get(at) else break
    worked = @work_out(tables, book, edit stack, window, phrase) else break
    watch(at, worked.event, edit stack)
    window = worked.to
    tokens += book.terminals(phrase).size
    reductions += worked.reductions
    at += 1
  }

  stack.replace_above(@floor, @states_in(window))
  Parsed { tokens, reductions, is_whole: at == found.size }
}

fn Memo.is_full(self) -> Bool { @move_count >= max_moves or @windows.size() >= max_windows }

inline fn key_of(window: Window, phrase: Phrase) -> u32 { (u32(window) << 16) | phrase }

// A window's moves are side by side, so the very next slot would seldom be free.
const probe_step = scramble

inline fn look_up(moves: [Move], window: Window, phrase: Phrase) -> (u16, Move)? {
  require moves.size == slot_count

  var slot = window ^ phrase
  while moves[slot].key != key_of(window, phrase) {
    if moves[slot].key == 0 { return none }
    slot +%= probe_step
  }

  (slot, moves[slot])
}

inline fn Memo.states_in(self, window: Window) -> [u32] { @windows.at(window *% unscramble) }

// The floor stays where it is if it can, so that the same windows keep coming back.
fn Memo.window_on(edit self, stack: Stack) -> Window {
  size = stack.states.size
  if not 0 < size - @floor <= max_window_size { @floor = max(size - max_window_size / 2, 0) }
  u16(@windows.number(stack.states[@floor..], state => state)) *% scramble
}

data Worked { to: Window, reductions: Int, event: Event = :forgotten }

fn Memo.work_out<T: Tables>(
  edit self,
  tables: T,
  book: Phrasebook,
  edit stack: Stack,
  window: Window,
  phrase: Phrase,
) -> Worked? {
  stack.replace_above(@floor, @states_in(window))
  terminals = book.terminals(phrase)
  var reductions = 0
  for terminal in terminals {
    fed = stack.feed(tables, terminal, _ => {}) catch Malformed {} {
      Fed { fate: :rejected, reductions: 0 }
    }

    if fed.fate != :shifted {
      stack.undo()
      return none
    }

    reductions += fed.reductions
  }

  if @is_full() {
    self = Memo {}
    return Worked { to: @window_on(stack), reductions }
  }

  // The parser has looked at the last state that it left intact, and at none below that.
  floor = @floor
  is_inside_window = stack.intact > floor
  if not is_inside_window { @floor = max(stack.intact - max_window_size / 2, 0) }
  to = @window_on(stack)
  if not is_inside_window or @floor != floor or reductions > u8.max_value() {
    return Worked { to, reductions }
  }

  var slot = window ^ phrase
  while @moves[slot].key != 0 { slot +%= probe_step }
  key = key_of(window, phrase)
  @moves[slot] = Move { key, to, tokens: u8(terminals.size), reductions: u8(reductions) }
  @move_count += 1
  Worked { to, reductions, event: :learned(slot, is_first: @move_count == 1) }
}
