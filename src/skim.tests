import random { Rng }
import system { FakeDisk }
import ./controller {
  Controller, Mode, forged_tables, lines_for_forged_tables, printed, with_forged_words,
}
import ./fixtures { image_of }
import ./image
import ./plain_parser

with Fs, Disk, FileInfo, FileControl = FakeDisk.new()

pub const blocks = """
  job : %empty | job NEWLINE | job statement NEWLINE ;
  statement : "cut" numbers | NAME STRING | "if" NAME NEWLINE job "end" ;
  numbers : NUMBER | numbers NUMBER ;
  """

const small = Sizes { piece: 300, overhang: 120 }

// Skims a job and then finishes it, and returns how many of its bytes were skimmed.
fn skimmed(job: Str) -> Int {
  packed = image.open(image_of(blocks))
  skimmed_by(packed, packed.lexicon, job)
}

fn skimmed_by<T: Tables>(tables: T, words: Lexicon, job: Str) -> Int {
  io.save("job", job)
  reached = skim(tables, words, io.open("job"), job.size, small)

  rest = job.bytes[reached.offset..]
  expect printed(
    add => Controller(Mode {}, reached.progress).finish(tables, words, rest, add, _ => {})
  ) == printed(add => plain_parser.run(tables, words, job, false, add))
  reached.offset
}

pub fn any_job(edit rng: Rng, line_count: Int) -> Text {
  var job = "", depth = 0
  for _ in 0..line_count {
    match rng.below(6) {
      0 => {
        job.add("if worn\n")
        depth += 1
      }
      1 if depth > 0 => {
        job.add("end\n")
        depth -= 1
      }
      2 => job.add("say \"part #{rng.below(20)}\"  # why\n")
      else => job.add("cut{" {rng.below(200)}".repeat(rng.between(1, 20))}\n")
    }
  }

  job + "end\n".repeat(depth)
}

test "a good job is skimmed nearly to its end, and a bad one to its mistake" (seed: u64) {
  var rng = random.new(seed)
  job = any_job(edit rng, 150)
  expect skimmed(job) > job.size - small.piece - small.overhang

  at = rng.below(job.size)
  _ = skimmed("{job.first_bytes(at)} ? {job.last_bytes(job.size - at)}")
}

test "skimming stops at a line that's too long, wherever it is" {
  before = "cut 1\n".repeat(each(0, 49, 50, 51, 120))
  expect skimmed("{before}cut{" 1".repeat(400)}\n{"cut 2\n".repeat(200)}") <= before.size
}

test "forged tables give the plain parser's verdict too" (seed: u64) {
  var rng = random.new(seed)
  with_forged_words(words => {
    tables = forged_tables(edit rng, words.terminal_count())
    _ = skimmed_by(tables, words, lines_for_forged_tables(edit rng))
  })
}

test "the cores can take their turns in any order" {
  var rng = random.new(1)
  job = any_job(edit rng, 100)
  simulate(() => {
    _ = skimmed(job) catch io.Error(_) { 0 }  // A failing disk is part of the simulation.
  })
}
