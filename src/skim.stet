// Parses as much of a large file as it can on several cores, ahead of the controller.
//
// Each core reads pieces of the file and splits them into phrases, and the pieces then take turns
// to go through one memo. It stops at anything that needs more care, such as a mistake, a very long
// line or the end of the file, and the controller carries on from there.
must only panic explicitly

import cores
import io
import ./counts
import ./lexicon { Lexicon }
import ./memo { Memo }
import ./phrasebook { Phrase, Phrasebook }
import ./phrases { Found, Splitter }
import ./progress { Progress }
import ./shortcut
import ./tables { Tables }
import ./workers { Core, IdleWorkers, max_cores }

// `offset` is the start of the line that `progress` has reached.
pub data Reached { offset: Size = 0, progress: Progress = Progress {} }

// A piece has the lines that begin in one stretch of the file. Its last may run on by `overhang`.
pub data Sizes { piece: u32 = 124 << 10, overhang: u32 = 4 << 10 }

pub fn skim<T: Tables>(
  tables: T,
  lexicon: Lexicon,
  file: io.File,
  file_size: Size,
  sizes: Sizes = Sizes {},
) -> Reached {
  claim never panics except [counts.total]

  if not shortcut.suits(lexicon) { return Reached {} }
  cores.at_most(max_cores)
  with Idle = IdleWorkers<Worker>() {
    (parsing, _) = cores.fold_stream(
      Dealer { file_size, sizes },
      Dealer.next,
      :in_order,
      Parsing { book: Phrasebook(lexicon.job_terminal_count()) },
      (take offset) => split_piece(lexicon, file, sizes, offset),
      (edit parsing, take piece) => parsing.add(tables, piece),
    ) catch Reached(reached) {
      return reached
    }

    parsing.reached
  }
}

// Deals out the offsets of the pieces that the file has all of.
data Dealer { file_size: Size, sizes: Sizes, offset: Size = 0 }

fn Dealer.next(edit self) -> Size? {
  if @file_size - @offset < Int(@sizes.piece) + @sizes.overhang { return none }
  replace(edit @offset, @offset + @sizes.piece)
}

// What a core keeps from one piece to the next. `told` counts the phrases that it has passed on.
type Worker { core: Core, splitter: Splitter, buffer: List<u8>, told: Size = 0 }
  claim @told <= @splitter.book.size()

locked port Idle = IdleWorkers<Worker> { borrow, give_back }

// `phrases` are by the worker's own numbers, and `new_phrases` have those from `first_new` on.
type Piece {
  start: Int,
  end: Size,
  line_count: Int,
  core: Core,
  phrases: List<Phrase>,
  first_new: Size,
  new_phrases: List<List<u32>>,
}
  claim every phrase in @phrases { phrase < @first_new + @new_phrases.size }

// Returns none if the piece's first or last line break is too far off.
fn split_piece(lexicon: Lexicon, file: io.File, sizes: Sizes, offset: Size) -> Piece? {
  require shortcut.suits(lexicon)

  core = try Core.of(ThisCore.me())
  var worker = match take Idle.borrow(core) {
    some(idle) if idle.splitter.is_for(lexicon) => idle
    else => Worker {
      core,
      splitter: Splitter(lexicon),
      buffer: List.filled(Int(sizes.piece) + sizes.overhang, 0),
    }
  }

  piece = worker.split(lexicon, file, sizes, offset)
  Idle.give_back(core, worker)
  piece
}

fn Worker.split(edit self, lexicon: Lexicon, file: io.File, sizes: Sizes, offset: Size) -> Piece? {
  proved require @splitter.is_for(lexicon)

  text = @buffer[..file.read_at(offset, edit @buffer)]
  if text.size < sizes.piece { return none }
  start = if offset == 0 { 0 } else { try text.find('\n') + 1 }
  end = sizes.piece + try text[sizes.piece..].find('\n') + 1

  var found = Found {}
  found.phrases.reserve(sizes.piece / 16)
  line_count = @splitter.split(lexicon, text[start..end], edit found)
  book = @splitter.book
  first_new = replace(edit @told, book.size())
  new_phrases = List.filled_by(book.size() - first_new, n => book.terminals(first_new + n).list())
  Piece {
    start: offset + start,
    end: try Size.of(offset + end),
    line_count,
    core: @core,
    phrases: found.phrases,
    first_new,
    new_phrases,
  }
}

// `in_book` has each worker's phrases, by their numbers in `book`.
type Parsing {
  book: Phrasebook,
  in_book: [List<Phrase>; max_cores] = [[]; max_cores],
  memo: Memo = Memo(),
  reached: Reached = Reached {},
}
  claim every numbers in @in_book { numbers.all(phrase => phrase < @book.size()) }

// Fails with how far it got, if that isn't the piece's end.
fn Parsing.add<T: Tables>(edit self, tables: T, take next: Piece?) fails Reached {
  Piece { start, end, line_count, core, phrases, first_new, new_phrases } =
    take next else fail @reached

  // Its start is wrong if the file has changed, and its phrases if a core took two pieces at once.
  if start != @reached.offset or first_new != @in_book[core].size { fail @reached }
  for at, terminals in new_phrases {
    invariant @in_book[core].size == first_new + at

    @in_book[core].push(@book.number(terminals) else fail @reached)
  }

  renumbered = renumber(phrases, @in_book[core], proof_only(@book.size()))
  edit progress = @reached.progress
  parsed = @memo.parse(tables, @book, edit progress.stack, renumbered)
  if not progress.advance(parsed, line_count) { fail @reached }
  @reached.offset = end
}

inline fn renumber(
  take phrases: List<Phrase>,
  numbers: [Phrase],
  limit: ProofOnly<Int>,
) -> List<Phrase> {
  proved require every phrase in phrases { phrase < numbers.size }
  proved require numbers.all(number => number < limit)
  claim every phrase in result { phrase < limit }

  for edit phrase in phrases { phrase = numbers[phrase] }
  phrases
}
