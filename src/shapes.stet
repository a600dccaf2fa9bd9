// Why a job that begins like some text, apart from its digits, begins with that text's tokens.
import ./lexicon { Lexicon }
import ./terminals { Builtin }
import ./token_rules {
  Run, longest_literal, match_at, max_job_size, next_start, terminal_of, terminals_from,
}

// It ends with a line break, a blank or its first `#`.
pub spec fn is_cut_cleanly(text: [u8]) -> Bool {
  text.size > 0
    and text[text.size - 1] is '\n' | ' ' | '#'
    and every at in 0..text.size - 1 { text[at] != '#' }
}

pub spec fn begins_like(job: [u8], text: [u8]) -> Bool {
  text.size <= job.size <= max_job_size and is_cut_cleanly(text) and every at in 0..text.size {
    job[at] == text[at] or job[at].is_digit() and text[at].is_digit()
  }
}

// Where a job goes on after the text. A comment is passed over as a whole.
pub spec fn resumption(text: [u8]) -> Int {
  if text.last() == '#' { text.size - 1 } else { text.size }
}

pub spec fn has_no_digits_in_literals(lexicon: Lexicon) -> Bool {
  every terminal in 0..lexicon.job_terminal_count() {
    if lexicon.spelling(terminal) is some(spelling) {
      every byte in spelling { not byte.is_digit() }
    }
  }
}

// The token here is valid, and if it's a word, no choice of digits could make it another keyword.
pub spec fn is_fixed_by_shape(lexicon: Lexicon, text: [u8], start: Int) -> Bool {
  require 0 <= start < text.size <= max_job_size

  found = match_at(lexicon, text, start)
  is_word = text[start] is 'a'..='z' | 'A'..='Z' | '_'
  found.terminal != Int(Builtin.invalid)
    and (not is_word
      or has_no_digits_in_literals(lexicon)
      or every at in start..found.end { not text[at].is_digit() })
}

// The tokeniser reads the job's first `size` bytes as the phrase, and then goes on after them. If
// they end where a comment begins, the phrase also has the NEWLINE that comes after that.
pub spec fn reads_as(lexicon: Lexicon, job: [u8], size: Int, phrase: [u32]) -> Bool {
  require 1 <= size <= job.size <= max_job_size

  all = terminals_from(lexicon, job, 0)
  rest = terminals_from(lexicon, job, resumption(job[..size]))
  if job[size - 1] == '#' and lexicon.has_newline {
    phrase.last() == terminal_of(:newline) and all == phrase[..phrase.size - 1] + rest
  } else {
    all == phrase + rest
  }
}

// Up to `end`, every job that begins like the text has these terminals.
pub spec fn all_begin_with(lexicon: Lexicon, text: [u8], end: Int, terminals: [u32]) -> Bool {
  opaque
  0 <= end <= resumption(text) and every job: List<u8> {
    if begins_like(job, text) {
      terminals_from(lexicon, job, 0) == terminals + terminals_from(lexicon, job, end)
    }
  }
}

pub proof fn one_more_token(lexicon: Lexicon, text: [u8], end: Int, terminals: [u32]) {
  spec start = next_start(text, end, lexicon.has_newline)
  spec found = match_at(lexicon, text, start)

  require 0 <= end <= text.size <= max_job_size,
    is_cut_cleanly(text),
    all_begin_with(lexicon, text, end, terminals)
  require start < text.size, is_fixed_by_shape(lexicon, text, start)

  claim all_begin_with(lexicon, text, found.end, terminals + [found.terminal])

  prove every job: List<u8> {
    if begins_like(job, text) {
      terminals_from(lexicon, job, end)
        == [found.terminal] + terminals_from(lexicon, job, found.end)
    }
  } by {
    blanks_are_alike(job, text, end, lexicon.has_newline)
    tokens_are_alike(lexicon, job, text, start)
  }
}

pub proof fn no_more_tokens(lexicon: Lexicon, text: [u8], end: Int, terminals: [u32]) {
  require 0 <= end <= text.size, all_begin_with(lexicon, text, end, terminals)
  require next_start(text, end, lexicon.has_newline) == text.size
  claim all_begin_with(lexicon, text, resumption(text), terminals)
}

proof fn blanks_are_alike(job: [u8], text: [u8], from: Int, has_newline: Bool) {
  spec start = next_start(text, from, has_newline)

  require begins_like(job, text), 0 <= from <= resumption(text)
  decreases text.size - from

  claim next_start(job, from, has_newline)
    == if start < text.size { start } else { next_start(job, resumption(text), has_newline) }
  claim if start < text.size { text[start] is not ' ' | '#' }

  if from < resumption(text) { blanks_are_alike(job, text, from + 1, has_newline) }
}

proof fn literals_are_alike(lexicon: Lexicon, job: [u8], text: [u8], start: Int, end: Int) {
  require begins_like(job, text),
    0 <= start <= end <= text.size,
    every at in start..end { not text[at].is_digit() }
  decreases end
  claim longest_literal(lexicon, job, start, end) == longest_literal(lexicon, text, start, end)

  if end > start { literals_are_alike(lexicon, job, text, start, end - 1) }
}

proof fn tokens_are_alike(lexicon: Lexicon, job: [u8], text: [u8], start: Int) {
  require begins_like(job, text), 0 <= start < text.size, text[start] is not ' ' | '#'
  require is_fixed_by_shape(lexicon, text, start)
  claim match_at(lexicon, job, start) == match_at(lexicon, text, start)
  claim match_at(lexicon, text, start).end <= resumption(text)

  if Run.punctuation.has(text[start]) {
    literals_are_alike(lexicon, job, text, start, Run.punctuation.end(text, start))
  }
}
