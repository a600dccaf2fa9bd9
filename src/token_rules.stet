// Which token comes next in a job, a byte at a time, as README.md and NOTES.md describe it. This is
// never run. The tokeniser is proved to follow it, and shares none of its sets of characters.
import ./lexicon { Lexicon }
import ./terminals { Builtin }

// The most items that any list in a Stet program can have, so no job in memory is left out. A
// proof's lists have no such limit, and need one before they're passed to real code, such as
// `Lexicon.find`.
pub const max_job_size = 1 << 48

pub spec data Match { terminal: u32, end: Int }

pub spec fn terminal_of(builtin: Builtin) -> u32 { u32(Int(builtin)) }

pub spec type Run = word | digits | punctuation | string_body | comment

pub spec fn Run.has(self, byte: u8) -> Bool {
  match self {
    :word => byte is 'a'..='z' | 'A'..='Z' | '_' | '0'..='9'
    :digits => byte is '0'..='9'
    :punctuation =>
      byte is '!'..='~' and byte is not 'a'..='z' | 'A'..='Z' | '_' | '0'..='9' | '"' | '#'
    :string_body => byte is not '"' | '\n'
    :comment => byte != '\n'
  }
}

pub spec fn Run.is_at(self, job: [u8], at: Int) -> Bool { 0 <= at < job.size and @has(job[at]) }

// Where the run that's at `from` ends.
pub spec fn Run.end(self, job: [u8], from: Int) -> Int {
  require 0 <= from <= job.size
  decreases job.size - from
  claim from <= result <= job.size and not @is_at(job, result)
  claim every at in from..result { @has(job[at]) }

  if @is_at(job, from) { @end(job, from + 1) } else { from }
}

// Passes over blanks and comments. A line break is a blank unless the grammar uses NEWLINE.
pub spec fn next_start(job: [u8], from: Int, has_newline: Bool) -> Int {
  require 0 <= from <= job.size
  decreases job.size - from
  claim from <= result <= job.size

  if from == job.size { return from }
  match job[from] {
    ' ' | '\t' | '\r' => next_start(job, from + 1, has_newline)
    '\n' if not has_newline => next_start(job, from + 1, has_newline)
    '#' => next_start(job, Run.comment.end(job, from + 1), has_newline)
    else => from
  }
}

pub spec fn match_at(lexicon: Lexicon, job: [u8], start: Int) -> Match {
  require 0 <= start < job.size <= max_job_size
  claim start < result.end <= job.size

  match job[start] {
    '0'..='9' => Match { terminal: terminal_of(:number), end: number_end(job, start) }
    'a'..='z' | 'A'..='Z' | '_' => {
      end = Run.word.end(job, start + 1)
      Match {
        terminal: if lexicon.find(job[start..end]) is some(keyword) {
          keyword
        } else {
          terminal_of(:name)
        },
        end,
      }
    }
    '\n' => Match { terminal: terminal_of(:newline), end: start + 1 }
    '"' => {
      close = Run.string_body.end(job, start + 1)
      if close == job.size or job[close] != '"' { return invalid_at(start) }
      Match { terminal: terminal_of(:string), end: close + 1 }
    }
    else => longest_literal(lexicon, job, start, Run.punctuation.end(job, start))
  }
}

// A point is part of a number only if a digit follows it.
pub spec fn number_end(job: [u8], start: Int) -> Int {
  require 0 <= start < job.size

  point = Run.digits.end(job, start + 1)
  has_fraction = Run.digits.is_at(job, point + 1) and job[point] == '.'
  if has_fraction { Run.digits.end(job, point + 1) } else { point }
}

// The longest literal that begins at `start`, and goes no further than `end`.
pub spec fn longest_literal(lexicon: Lexicon, job: [u8], start: Int, end: Int) -> Match {
  require 0 <= start <= end <= job.size <= max_job_size
  decreases end
  claim start < result.end <= max(end, start + 1)

  if end == start { return invalid_at(start) }
  terminal = lexicon.find(job[start..end]) else return longest_literal(lexicon, job, start, end - 1)
  Match { terminal, end }
}

spec fn invalid_at(start: Int) -> Match {
  Match { terminal: terminal_of(:invalid), end: start + 1 }
}

// The terminals from some point on, without a NEWLINE that's supplied for an unfinished last line.
pub spec fn terminals_from(lexicon: Lexicon, job: [u8], from: Int) -> [u32] {
  require 0 <= from <= job.size <= max_job_size
  decreases job.size - from

  start = next_start(job, from, lexicon.has_newline)
  if start == job.size { return [] }
  found = match_at(lexicon, job, start)
  [found.terminal] + terminals_from(lexicon, job, found.end)
}
