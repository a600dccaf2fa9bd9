// Parses as much of a large file as it can on several cores, ahead of the controller.
//
// Each core reads pieces of the file and splits them into phrases, and the pieces then take turns
// to go through one memo. It stops at anything that needs more care, such as a mistake, a very long
// line or the end of the file, and the controller carries on from there.
import cores
import io
import ./controller { Progress }
import ./lexicon { Lexicon }
import ./memo { Memo }
import ./phrasebook { Phrase, Phrasebook }
import ./phrases { Found, Splitter }
import ./tables { Tables }

// `offset` is the start of the line that `progress` has reached.
pub data Reached { offset: Size = 0, progress: Progress = Progress {} }

// The memo's turns keep about this many cores busy. Their phrases all have to fit in one book.
const max_cores = 4

// A piece has the lines that begin in one stretch of the file. Its last may run on by `overhang`.
pub data Sizes { piece: Size = 124 << 10, overhang: Size = 4 << 10 }

pub fn skim<T: Tables>(
  tables: T,
  lexicon: Lexicon,
  file: io.File,
  file_size: Size,
  sizes: Sizes = Sizes {},
) -> Reached {
  if lexicon.terminal_count() > phrasebook.max_terminals { return Reached {} }
  cores.at_most(max_cores)
  with Idle = IdleWorkers {} {
    (parsing, _) = cores.fold_stream(
      Dealer { piece_count: max(file_size - sizes.overhang, 0) / sizes.piece },
      Dealer.next,
      :in_order,
      Parsing { book: Phrasebook(lexicon.terminal_count()) },
      (take number) => split_piece(lexicon, file, sizes, number),
      (edit parsing, take piece) => parsing.add(tables, piece),
    ) catch Reached(reached) {
      return reached
    }

    parsing.reached
  }
}

data Dealer { piece_count: Int, dealt: Int = 0 }

fn Dealer.next(edit self) -> Int? {
  if @dealt == @piece_count { return none }
  @dealt += 1
  @dealt - 1
}

// What a core keeps from one piece to the next. `told` counts the phrases that it has passed on.
data Worker { number: Int, splitter: Splitter, buffer: List<u8>, told: Int = 0 }

locked port Idle = IdleWorkers { borrow, give_back }

type IdleWorkers { by_core: [Worker?; max_cores] = [none; max_cores] }

fn IdleWorkers.borrow(edit self, core: Int) -> Worker? { @by_core[core].take() }

fn IdleWorkers.give_back(edit self, take worker: Worker) {
  core = worker.number
  @by_core[core] = worker
}

// `phrases` are by the worker's own numbers, and `new_phrases` have those from `first_new` on.
data Piece {
  start: Size,
  end: Size,
  line_count: Int,
  worker: Int,
  phrases: List<Phrase>,
  first_new: Int,
  new_phrases: List<List<u32>>,
}

// Returns none if the piece's first or last line break is too far off.
fn split_piece(lexicon: Lexicon, file: io.File, sizes: Sizes, number: Int) -> Piece? {
  core = ThisCore.me()
  var worker = match take Idle.borrow(core) {
    some(idle) if idle.splitter.is_for(lexicon) => idle
    else => Worker {
      number: core,
      splitter: Splitter(lexicon),
      buffer: List.filled(sizes.piece + sizes.overhang, 0),
    }
  }

  piece = worker.split(lexicon, file, sizes, number)
  Idle.give_back(worker)
  piece
}

fn Worker.split(edit self, lexicon: Lexicon, file: io.File, sizes: Sizes, number: Int) -> Piece? {
  proved require @splitter.is_for(lexicon)

  offset = number * sizes.piece
  text = @buffer[..file.read_at(offset, edit @buffer)]
  if text.size < sizes.piece { return none }
  start = if number == 0 { 0 } else { try text.find('\n') + 1 }
  end = sizes.piece + try text[sizes.piece..].find('\n') + 1

  var found = Found {}
  found.phrases.reserve(sizes.piece / 16)
  line_count = @splitter.split(lexicon, text[start..end], edit found)
  book = @splitter.book
  first_new = replace(edit @told, book.size())
  new_phrases = List.filled_by(book.size() - first_new, n => book.terminals(first_new + n).list())
  Piece {
    start: offset + start,
    end: offset + end,
    line_count,
    worker: @number,
    phrases: found.phrases,
    first_new,
    new_phrases,
  }
}

// `in_book` has each worker's phrases, by their numbers in `book`.
type Parsing {
  book: Phrasebook,
  in_book: List<List<Phrase>> = List.filled(max_cores, []),
  memo: Memo = Memo(),
  reached: Reached = Reached {},
}
  claim every numbers in @in_book { numbers.all(phrase => phrase < @book.size()) }

// Fails with how far it got, if that isn't the piece's end.
fn Parsing.add<T: Tables>(edit self, tables: T, take next: Piece?) fails Reached {
  var piece = take next else fail @reached

  // Its start is wrong if the file has changed, and its phrases if a core took two pieces at once.
  if piece.start != @reached.offset or piece.first_new != @in_book[piece.worker].size {
    fail @reached
  }

  for terminals in piece.new_phrases {
    @in_book[piece.worker].push(@book.number(terminals) else fail @reached)
  }

  renumber(edit piece.phrases, @in_book[piece.worker], proof_only(@book.size()))
  edit progress = @reached.progress
  parsed = @memo.parse(tables, @book, edit progress.stack, piece.phrases)
  if not progress.advance(parsed, piece.line_count) { fail @reached }
  @reached.offset = piece.end
}

inline fn renumber(edit phrases: [Phrase], numbers: [Phrase], limit: ProofOnly<Int>) {
  proved require numbers.all(number => number < limit)
  claim every phrase in phrases { phrase < limit }

  for edit phrase in phrases { phrase = numbers[phrase] }
}
