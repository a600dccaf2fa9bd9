import random { Rng }
import ./lexicon_writer { lexicon_alone }
import ./notation

// A terminal, and where the text has it if a trace spells it out.
data Seen { terminal: u32, span: (Int, Int)? }

fn seen(terminal: u32, start: Int, end: Int) -> Seen {
  Seen { terminal, span: if is_spelled_out(terminal) { (start, end) } else { none } }
}

fn by_tokeniser(words: Lexicon, lines: [u8]) -> List<Seen> {
  var tokeniser = Tokeniser(words, lines), all = List<Seen>()
  loop {
    token = tokeniser.next()
    if token.terminal == Int(Builtin.end) { return all }
    all.push(seen(token.terminal, token.start, token.end))
  }
}

// Compares the phrases with the tokeniser's tokens, and returns how many phrases there were.
fn Splitter.check(edit self, words: Lexicon, lines: [u8]) -> Int {
  var found = Found { has_places: true }, all = List<Seen>()
  line_count = @split(words, lines, edit found)
  for at, phrase in found.phrases {
    place = found.places[at]
    if place.shape == lone_token {
      all.push(seen(phrase, place.start, place.start + place.size))
      continue
    }

    var left = copy @spellings[place.shape]
    for terminal in @book.terminals(phrase) {
      (start, end) = if is_spelled_out(terminal) { left.pop() } else { (0, 0) }
      all.push(seen(terminal, place.start + start, place.start + end))
    }
  }

  expect line_count == lines.count(byte => byte == '\n') and all == by_tokeniser(words, lines)
  found.phrases.size
}

fn with_lexicon(grammar_text: Str, use: fn(Lexicon)) {
  use(lexicon.open(lexicon_alone(notation.read(grammar_text))))
}

// The last lines of a text are split into tokens, so this comes after those that a test is about.
const padding = "#".repeat(2 * width) + "\n"

test "lines that differ only in digits and comments have one shape" {
  with_lexicon(`a : "cut" "x" NUMBER NEWLINE ;`, words => {
    var splitter = Splitter(words)
    expect splitter.check(words, "cut x 1.25 # one\ncut x 9.07 # another\n{padding}") == 3
    expect splitter.shapes.size == 2
    expect splitter.check(words, "{"cut x 1.5 ".repeat(10)}\n{padding}") == 3
  })
}

const pieces: List<Text> = [
  " ",
  " ",
  " ",
  "\t",
  "\r",
  "\n",
  "#",
  "\"",
  "\"a b\"",
  "\"#\"",
  "cut",
  "G",
  "G0",
  "x",
  "_",
  "0",
  "0",
  "0.0",
  ".",
  "<",
  "=",
  "-",
  "?",
  "\u{0}",
  "é",
  " ".repeat(25),
  "w".repeat(40),
]

// Returns lines of which many are alike, with other digits.
fn any_lines(edit rng: Rng) -> List<u8> {
  patterns = List.filled_by(6, _ => {
    List.filled_by(rng.below(rng.between(1, 40)), _ => pieces[rng.below(pieces.size)]).join("")
      + "\n"
  })

  text = List.filled_by(rng.below(30), _ => patterns[rng.below(patterns.size)]).join("")
  text.bytes.map(byte => if byte == '0' { byte + u8(rng.below(4)) } else { byte })
}

test "phrases have the tokeniser's tokens" (seed: u64, has_newline: Bool, has_codes: Bool) {
  var rng = random.new(seed)
  newline = if has_newline { "NEWLINE" } else { "" }
  codes = if has_codes { `"G1" "G3" "G02"` } else { "" }
  with_lexicon(`a : "cut" "x" "<" "<=" "-" "." ` + "{newline} {codes} ;", words => {
    var splitter = Splitter(words)
    for _ in 0..3 { _ = splitter.check(words, any_lines(edit rng)) }
  })
}

test "a line of any length is split rightly, wherever it ends" {
  with_lexicon(`a : "cut" NUMBER NEWLINE ;`, words => {
    var splitter = Splitter(words)
    for size in 0..3 * width {
      _ = splitter.check(words, "{"cut 12 ".repeat(30).first_bytes(size)}\n".repeat(3))
    }

    _ = splitter.check(words, "\n".repeat(stretch + 3 * width))
  })
}

test "more shapes or phrases than there's room for, and shapes with one home" {
  set_time_limit(120s)
  (count, zero, one) =
    each((max_shapes + 9, "a", "b"), (max_new_phrases + 9, "a ", "cut "), (50, "a", "e"))

  lines = List.filled_by(count, n => n.to_radix(2).replace("0", zero).replace("1", one) + "\n")
  with_lexicon(`a : "cut" NAME NEWLINE ;`, words => {
    var splitter = Splitter(words)
    expect splitter.check(words, lines.join("") + padding) > count + 1
  })
}
