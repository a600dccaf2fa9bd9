// Random jobs as text, with lines, blanks and comments.
import random { Rng }

// A grammar for `any_block_job`.
pub const blocks = """
  job : %empty | job NEWLINE | job statement NEWLINE ;
  statement : "cut" numbers | NAME STRING | "if" NAME NEWLINE job "end" ;
  numbers : NUMBER | numbers NUMBER ;
  """

// This takes the same jobs as `blocks`, but its line breaks are blanks.
pub const free_blocks = """
  job : %empty | job "cut" numbers | job NAME STRING | job "if" NAME job "end" ;
  numbers : NUMBER | numbers NUMBER ;
  """

// Returns a good job for those grammars.
pub fn any_block_job(edit rng: Rng, line_count: Int) -> Text {
  var job = "", depth = 0
  for _ in 0..line_count {
    match rng.below(6) {
      0 => {
        job.add("if worn\n")
        depth += 1
      }
      1 if depth > 0 => {
        job.add("end\n")
        depth -= 1
      }
      2 => job.add("say \"part #{rng.below(20)}\"  # why\n")
      else => job.add("cut{" {rng.below(200)}".repeat(rng.between(1, 20))}\n")
    }
  }

  job + "end\n".repeat(depth)
}

// Returns one that may be several pieces long, and usually has a mistake.
pub fn any_edited_job(edit rng: Rng) -> Text {
  comment = "# {"-".repeat([0, 3000, 70_000][rng.below(3)])}\n"
  job = any_block_job(edit rng, 5) + comment.repeat(rng.below(5)) + any_block_job(edit rng, 20)
  at = job.size - rng.below(min(job.size, 500))
  job.first_bytes(at) + ["", " ? ", " end ", "\nif worn\n"][rng.below(4)] + job[at..]
}

// Puts blanks, line breaks and comments between a job's words.
pub fn spread_out(edit rng: Rng, job: Str) -> Text {
  gaps = [" ", " ", "\n", " # a b\n", "\r\n\n", " ".repeat(30)]
  job.words().map(word => "{word}{gaps[rng.below(gaps.size)]}").join("")
}
