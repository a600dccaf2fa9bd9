import random
import system { FakeDisk }
import ./controller { Controller }
import ./fixtures { image_of }
import ./forgeries { forged_tables, lines_for_forged_tables, with_forged_words }
import ./image
import ./random_jobs { any_block_job, blocks }
import ./token_parser { Mode }
import ./transcripts { printed, printed_plainly }

with Fs, Disk, FileInfo, FileControl = FakeDisk.new()

const small = Sizes { piece: 300, overhang: 120 }

// Skims a job and then finishes it, and returns how many of its bytes were skimmed.
fn skimmed(job: Str) -> Int {
  packed = image.open(image_of(blocks))
  skimmed_by(packed, packed.lexicon, job)
}

fn skimmed_by<T: Tables>(tables: T, words: Lexicon, job: Str) -> Int {
  io.save("job", job)
  reached = skim(tables, words, io.open("job"), job.size, small)

  rest = job.bytes[reached.offset..]
  expect printed(
    add => Controller(Mode {}, reached.progress).finish(tables, words, rest, add, _ => {})
  ) == printed_plainly(tables, words, job, Mode {})
  reached.offset
}

test "a good job is skimmed nearly to its end, and a bad one to its mistake" (seed: u64) {
  var rng = random.new(seed)
  job = any_block_job(edit rng, 150)
  expect skimmed(job) > job.size - small.piece - small.overhang

  at = rng.below(job.size)
  _ = skimmed("{job.first_bytes(at)} ? {job.last_bytes(job.size - at)}")
}

test "skimming stops at a line that's too long, wherever it is" {
  before = "cut 1\n".repeat(each(0, 49, 50, 51, 120))
  expect skimmed("{before}cut{" 1".repeat(400)}\n{"cut 2\n".repeat(200)}") <= before.size
}

test "forged tables give the plain parser's verdict too" (seed: u64) {
  var rng = random.new(seed)
  with_forged_words(words => {
    tables = forged_tables(edit rng, words.job_terminal_count())
    _ = skimmed_by(tables, words, lines_for_forged_tables(edit rng))
  })
}

test "the cores can take their turns in any order" {
  var rng = random.new(1)
  job = any_block_job(edit rng, 100)
  simulate(() => {
    _ = skimmed(job) catch io.Error(_) { 0 }  // A failing disk is part of the simulation.
  })
}
