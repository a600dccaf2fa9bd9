// Prints as much of a long job's trace as it can on several cores, so that the writing never waits.
//
// The cores take turns to read a piece and parse it with no trace, which is quick. Each then goes
// over its own piece again from a copy of the stack. It all stops at anything that needs more care,
// such as a mistake or the end of the job, and the controller carries on from there.
must only panic explicitly

import cores
import io
import ./arrival
import ./counts
import ./lexicon { Lexicon }
import ./parser { Stack }
import ./progress { Progress }
import ./shortcut { Shortcut }
import ./tables { Tables }
import ./workers { Core, IdleWorkers, max_cores }

// A trace is printed in whole blocks, since a file is written fastest that way.
pub data Sizes { piece: Size = 128 << 10, block: Block = 64 << 10 }

pub type Block = Size where it > 0

// Each piece has its own copy of the stack, and its whole trace is kept until it's printed.
const max_depth = 4096
const max_reductions_per_byte = 8

// Returns the rest of the job, and the progress up to there.
pub fn print_trace<T: Tables>(
  tables: T,
  lexicon: Lexicon,
  take job: io.Reader,
  sizes: Sizes = Sizes {},
) -> (io.Reader, Progress) {
  claim never panics except [counts.total, trace_of]

  if not shortcut.suits(lexicon) or (job.size() is some(size) and size < sizes.piece) {
    return (job, Progress {})
  }

  cores.at_most(max_cores)
  with Idle = IdleWorkers<Shortcut>(), Buffers = SpareBuffers {} {
    (unprinted, source) = cores.fold_stream(
      Source { job },
      (edit source) => source.next(tables, lexicon, sizes.piece),
      :in_order,
      Unprinted { block: sizes.block },
      (take piece) => trace_of(tables, lexicon, piece),
      (edit unprinted, take trace) => {
        unprinted.add(trace)
        Buffers.give_back(trace)
      },
    )

    io.with_stdout(add => add(unprinted.bytes))
    Source { job: rest, progress } = take source
    (rest, progress)
  }
}

type Source { job: io.Reader, progress: Progress = Progress {} }

// `worker` has split the lines, and `stack` is as it was before them.
type Piece { lines: List<u8>, core: Core, worker: Shortcut, stack: Stack }
  claim @worker.can_trace(@lines)

fn Source.next<T: Tables>(edit self, tables: T, lexicon: Lexicon, size: Size) -> Piece? {
  require shortcut.suits(lexicon)

  core = try Core.of(ThisCore.me())
  if @progress.stack.states.size > max_depth or not arrival.wait_for_line(edit @job) { return none }
  lines = @job.buffered()[..try @job.buffered().first_items(size).find_last('\n') + 1].list()
  var worker = match take Idle.borrow(core) {
    some(idle) if idle.is_for(lexicon) and idle.is_traced() => idle
    else => Shortcut(lexicon, is_traced: true)
  }

  worker.split(lexicon, lines)

  var stack = copy @progress.stack
  parsed = worker.parse(tables, edit stack)
  if not parsed.is_whole or parsed.reductions > max_reductions_per_byte * size { return none }
  _ = @progress.advance(parsed, worker.line_count)
  @job.skip(lines.size)
  Piece { lines, core, worker, stack: replace(edit @progress.stack, stack) }
}

fn trace_of<T: Tables>(tables: T, lexicon: Lexicon, take piece: Piece) -> List<u8> {
  if not piece.worker.is_for(lexicon) { panic("a job has one lexicon") }
  var trace = Buffers.borrow()
  _ = piece.worker.trace(
    tables,
    lexicon,
    piece.lines,
    edit piece.stack,
    bytes => trace.extend(bytes),
  )
  Idle.give_back(piece.core, piece.worker)
  trace
}

type Unprinted { block: Block, bytes: List<u8> = [] } where bytes.size < block

// Prints as many whole blocks as it can, and keeps the rest.
fn Unprinted.add(edit self, trace: [u8]) {
  missing = @block - @bytes.size
  if trace.size < missing { return @bytes.extend(trace) }

  end = trace.size - (trace.size - missing) % @block
  var buffer = replace(edit @bytes, [])
  buffer.extend(trace[..missing])
  io.with_stdout(add => {
    add(buffer)
    add(trace[missing..end])
  })

  buffer.clear()
  buffer.extend(trace[end..])
  @bytes = buffer
}

locked port Idle = IdleWorkers<Shortcut> { borrow, give_back }

locked port Buffers = SpareBuffers { borrow, give_back }

// These have held traces that are now printed.
type SpareBuffers { buffers: List<List<u8>> = [] }

fn SpareBuffers.borrow(edit self) -> List<u8> { @buffers.pop() else [] }

fn SpareBuffers.give_back(edit self, take buffer: List<u8>) {
  buffer.clear()
  @buffers.push(buffer)
}
