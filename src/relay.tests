import random
import system { FakeDisk, FakeStdin, FakeStdout }
import ./controller { Controller }
import ./fixtures { image_of }
import ./forgeries { forged_tables, lines_for_forged_tables, with_forged_words }
import ./image
import ./random_jobs { any_block_job, blocks }
import ./token_parser { Mode }
import ./transcripts { printed, printed_plainly }

with Fs, Disk, FileInfo, FileControl = FakeDisk.new()
with Stdin = FakeStdin.new("")

const small = Sizes { piece: 300, block: 500 }

// Relays a job and then finishes it, and returns how many of its bytes were relayed.
fn relayed(grammar_text: Str, job: Str, sizes: Sizes = small) -> Int {
  packed = image.open(image_of(grammar_text))
  relayed_by(packed, packed.lexicon, job, sizes)
}

fn relayed_by<T: Tables>(tables: T, words: Lexicon, job: Str, sizes: Sizes) -> Int {
  io.save("job", job)
  with Stdout, Console = FakeStdout.new() {
    (reader, progress) = print_trace(tables, words, io.reader("job"), sizes)
    rest = reader.read_all()
    mode = Mode { is_traced: true }
    ending = printed(add => Controller(mode, progress).finish(tables, words, rest, add, _ => {}))
    expect Stdout.out.utf8_lossy() + ending == printed_plainly(tables, words, job, mode)
    job.size - rest.size
  }
}

test "a good job is relayed nearly to its end, and a bad one to its mistake" (seed: u64) {
  var rng = random.new(seed)
  job = any_block_job(edit rng, 100)
  expect relayed(blocks, job) > job.size - small.piece

  at = rng.below(job.size)
  _ = relayed(blocks, "{job.first_bytes(at)} ? {job.last_bytes(job.size - at)}")
}

test "relaying stops at a long line, a deep stack or a piece with a huge trace" {
  expect relayed(blocks, "cut 1\ncut{" 1".repeat(400)}\n{"cut 2\n".repeat(200)}") == 6

  right_recursive = "s : NUMBER | NAME s ;"
  job = "a\n".repeat(2 * max_depth) + "1\n" + "\n".repeat(small.piece)
  expect 2 * max_depth <= relayed(right_recursive, job) <= 2 * max_depth + small.piece

  doubling = List.filled_by(11, n => "n{n} : n{n + 1} n{n + 1} ;").join("") + "n11 : %empty ;"
  expect relayed("s : n0 NAME ;" + doubling, "a" + "\n".repeat(2 * small.piece)) == 0
}

test "forged tables give the plain parser's trace too" (seed: u64) {
  var rng = random.new(seed)
  with_forged_words(words => {
    tables = forged_tables(edit rng, words.job_terminal_count())
    _ = relayed_by(tables, words, lines_for_forged_tables(edit rng), small)
  })
}

test "the cores can take their turns in any order" {
  var rng = random.new(1)
  job = any_block_job(edit rng, 60)
  simulate(() => {
    _ = relayed(blocks, job) catch io.Error(_) { 0 }  // A failing disk is part of the simulation.
  })
}
