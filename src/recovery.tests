import random
import ./fixtures { image_of, tables_of }
import ./forgeries { forged_tables, lines_for_forged_tables }
import ./full { FullTables }
import ./grammar { Grammar }
import ./image
import ./notation
import ./packer
import ./random_grammars { any_job, good_grammar, job_text }
import ./random_jobs { spread_out }
import ./token_parser { Mode }
import ./transcripts { all_traced, checked_answer, printed_in_pieces }

// Checks the rules that always hold, and returns the last line that's printed.
fn last_line(grammar: Grammar, tables: FullTables, job: Str, piece_size: Size) -> Text {
  packed = image.open(packer.pack(grammar, tables))
  words = packed.lexicon
  answer = checked_answer(packed, words, job, all_traced, piece_size)
  expect answer == checked_answer(tables, words, job, all_traced)

  without_all = printed_in_pieces(packed, words, job, Mode { is_traced: true }, piece_size)
  lines = answer.lines()
  messages = lines.filter(line => line.contains(": found "))
  if messages.is_empty() {
    expect answer == without_all and answer.contains("accepted")
  } else {
    expect without_all.lines().last() == messages[0] and not answer.contains("accepted")
  }

  places = messages.map(message => message.split(':').list()[..2].filter_map(part => part.to_int()))
  for at in 1..places.size { expect places[at - 1] < places[at] }
  lines[lines.size - 1]
}

test "any grammar's image and full tables recover as the plain parser does" (
  seed: u64,
  has_precedence: Bool,
) {
  var rng = random.new(seed)
  (grammar, tables) = good_grammar(edit rng, has_precedence, has_error: true)
  for parts in [1, 1, 1, 2, 4] {
    texts = List.filled_by(parts, _ => job_text(grammar, any_job(edit rng, grammar)))
    _ = last_line(grammar, tables, spread_out(edit rng, texts.join(" ")), rng.below(200))
  }
}

fn last_line_by(grammar_text: Str, job: Str) -> Text {
  grammar = notation.read(grammar_text)
  last_line(grammar, tables_of(grammar), job, 300)
}

test "a token can have more reductions than a trace holds back, whether or not they count" {
  grammar = `s : list ";" | "(" list ")" ; list : NAME | NAME list | %error ;`
  names = "a ".repeat(10_000)
  expect last_line_by(grammar, "{names};") == "accepted, with 10,001 tokens and 10,001 reductions"
  expect last_line_by(grammar, "{names}) ;") == "1 mistake"
}

test "skipping goes on through many pieces" {
  grammar = `s : %empty | s NAME NEWLINE | s %error ";" NEWLINE ;`
  job = "{"a\n".repeat(500)}?\n{"a\n".repeat(500)};\n".repeat(3)
  expect last_line_by(grammar, job) == "3 mistakes"
}

test "with forged tables, recovery ends as the plain parser's does" (seed: u64) {
  var rng = random.new(seed)
  text = `s : "cut" NEWLINE %error ;`
  var tables = forged_tables(edit rng, notation.read(text).terminal_count())
  for edit row in tables.rows { row.actions[rng.below(row.actions.size)] = :error }
  job = lines_for_forged_tables(edit rng)
  _ = checked_answer(tables, image.open(image_of(text)).lexicon, job, all_traced, rng.below(400))
}
