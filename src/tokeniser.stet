// Splits a job into tokens. Blanks and comments, from # to the end of the line, separate them.
must not panic

import ./lexicon { Lexicon }
import ./terminals { Builtin, punctuation, word_bytes, word_starts }
import ./token_rules { Match, Run, longest_literal, match_at, next_start }

const blanks = ascii_set(" \t\r")
const digits = ascii_set("0123456789")
const string_ends = ascii_set("\"\n")

pub data Token { terminal: u32, start: Size, end: Size }

pub spec fn Token.as_match(self) -> Match { Match { terminal: @terminal, end: @end } }

pub type Tokeniser {
  pub readonly lexicon: read Lexicon,
  pub readonly job: [u8],
  pub readonly offset: Size,
  pub readonly owes_newline: Bool,  // whether to end a last line that has no line break
} where offset <= job.size

pub fn Tokeniser.new(lexicon: Lexicon, job: [u8]) -> Tokeniser {
  claim result.job == job and identical(result.lexicon, lexicon) and result.offset == 0
  claim result.owes_newline == (lexicon.has_newline and job.size > 0 and job[job.size - 1] != '\n')

  owes_newline = lexicon.has_newline and not job.is_empty() and not job.ends_with("\n")
  Tokeniser { lexicon, job, offset: 0, owes_newline }
}

// After the last token, this returns `end` every time.
pub inline fn Tokeniser.next(edit self) -> Token {
  claim @job == old @job and identical(@lexicon, old @lexicon)
  claim old @offset <= result.start <= result.end <= @job.size and @offset == result.end
  claim result.terminal < @lexicon.job_terminal_count()
  claim result.start == next_start(@job, old @offset, @lexicon.has_newline)
  claim if result.start < @job.size {
    result.as_match() == match_at(@lexicon, @job, result.start)
      and result.terminal != Int(Builtin.end)
      and @owes_newline == old @owes_newline
  } else {
    result.terminal == Int(if old @owes_newline { Builtin.newline } else { Builtin.end })
      and not @owes_newline
  }

  start = after_blanks(@job, @offset, @lexicon.has_newline)
  if start == @job.size {
    builtin: Builtin = if replace(edit @owes_newline, false) { :newline } else { :end }
    @offset = start
    return token_of(builtin, start, start)
  }

  token = token_at(@lexicon, @job, start)
  @offset = token.end
  token
}

inline fn after_blanks(job: [u8], offset: Size, has_newline: Bool) -> Size {
  require offset <= job.size
  claim offset <= result <= job.size
  claim result == next_start(job, offset, has_newline)

  var at = offset
  while at < job.size {
    if blanks.has(job[at]) or job[at] == '\n' and not has_newline {
      at += 1
    } else if job[at] == '#' {
      at += 1 + job[at + 1..].find_or_end('\n')
    } else {
      break
    }
  }

  at
}

inline fn token_at(lexicon: Lexicon, job: [u8], start: Size) -> Token {
  require start < job.size

  // A token is never empty, so a job always comes to its end.
  claim result.start == start and start < result.end <= job.size
  claim Int(Builtin.end) < result.terminal < lexicon.job_terminal_count()
  claim result.as_match() == match_at(lexicon, job, start)

  first = job[start]
  if word_starts.has(first) {
    end = job.skip(start + 1, word_bytes)
    return Token { terminal: lexicon.find(job[start..end]) else u32(Int(Builtin.name)), start, end }
  }

  if digits.has(first) {
    point = job.skip(start + 1, digits)
    has_fraction = point + 1 < job.size and job[point] == '.' and digits.has(job[point + 1])
    return token_of(:number, start, if has_fraction { job.skip(point + 1, digits) } else { point })
  }

  if first == '\n' { return token_of(:newline, start, start + 1) }
  if first == '"' {
    close = start + 1 + job[start + 1..].find_in_or_end(string_ends)
    if close < job.size and job[close] == '"' { return token_of(:string, start, close + 1) }
  }

  punctuation_at(lexicon, job, start)
}

// The longest literal wins, so "<=" is one token if the grammar has it, and otherwise two.
inline fn punctuation_at(lexicon: Lexicon, job: [u8], start: Size) -> Token {
  spec run_end = Run.punctuation.end(job, start)
  require start < job.size
  claim result.start == start and Int(Builtin.end) < result.terminal < lexicon.job_terminal_count()
  claim result.as_match() == longest_literal(lexicon, job, start, run_end)

  var token = token_of(:invalid, start, start + 1)
  limit = min(start + lexicon.longest_punctuation, job.size)
  for last in start..limit {
    invariant last <= run_end and token.as_match() == longest_literal(lexicon, job, start, last)

    if not punctuation.has(job[last]) { break }
    if lexicon.find(job[start..last + 1]) is some(terminal) {
      token = Token { terminal, start, end: last + 1 }
    }
  }

  // Nothing that's longer than the longest literal is one.
  prove every end in limit..run_end + 1 {
    longest_literal(lexicon, job, start, end) == longest_literal(lexicon, job, start, limit)
  }

  token
}

inline fn token_of(builtin: Builtin, start: Size, end: Size) -> Token {
  Token { terminal: u32(Int(builtin)), start, end }
}
