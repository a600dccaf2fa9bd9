// Tests of the lathe's own job language, in examples/.
import random
import ./fixtures { image_of, sample_grammar, tables_of }
import ./image
import ./notation
import ./packer
import ./plain_packer
import ./plain_tables
import ./transcripts { all_traced, checked_answer }

const job_file: [u8] = embed "../examples/spindle.job"

test "the lathe's grammar packs small, and its image judges edited jobs as its tables do" {
  set_time_limit(120s)
  grammar = notation.read(sample_grammar)
  tables = tables_of(grammar)
  bytes = packer.pack(grammar, tables)
  expect grammar.rules.size > 300 and bytes.size * 40 < tables.byte_size()
  expect bytes == plain_packer.pack(grammar, plain_tables.build(grammar))

  packed = image.open(bytes)
  expect checked_answer(packed, packed.lexicon, job_file)
    == "accepted, with 286 tokens and 359 reductions"

  var rng = random.new(1), accepted = 0
  words = job_file.split(' ').list()
  for _ in 0..300 {
    var edited = copy words
    edited[rng.below(words.size)] = words[rng.below(words.size)]
    job = edited.map(word => word.list()).join(" ")
    answer = checked_answer(packed, packed.lexicon, job)
    expect answer == checked_answer(tables, packed.lexicon, job)
    accepted += Int(answer.starts_with("accepted"))
  }

  expect 10 < accepted < 290
}

// This has each kind of line that recovery has a rule for.
const every_kind = """
  job "kinds"
  units mm
  stock bar diameter 25 length 90
  quantity 3
  tool 1 turning right nose 0.8
  const depth_of = - 22
  profile outline from x 0 z 0
  line x 12 chamfer 1
  end profile
  routine change ( number , metres )
  use tool number
  end routine
  begin
  if size > ( 1 + 2 )
  while worn
  check diameter at z 1 is 2 within 3 else stop
  end while
  else if worn
  repeat 3
  wait for input 1 on
  end repeat
  else
  for n from 1 to 9 step 2
  size += 1
  end for
  end if
  end job
  """

// Returns the ways to spoil a line at one word: with a stray character, or with a wrong ending.
fn slips(line: Str) -> List<Text> {
  words = line.words().map(word => "{word}")
  first = match words[0] {
    "job" | "begin" | "end" => return []
    "if" | "else" | "while" | "repeat" | "for" | "profile" | "routine" => 1
    else => 0
  }

  var spoilt = List<Text>()
  for at in first..=words.size {
    (before, after) = (words[..at].join(" "), words[at..].join(" "))
    spoilt.extend(["{before} ? {after}", "{before} flood", "{before} ] end if"])
  }

  spoilt
}

test "a slip in a line gives one message, and the next line is checked" {
  set_time_limit(120s)
  packed = image.open(image_of(sample_grammar))
  lines = every_kind.lines().map(line => "{line}")
  for at, line in lines {
    for slip in slips(line) {
      var job = copy lines
      job[at] = slip
      answer = checked_answer(packed, packed.lexicon, job.join("\n"), all_traced)
      expect answer.contains("\n{at + 1}:") and answer.ends_with("\n1 mistake")

      job[at + 1] = slips(lines[at + 1]).first() else continue
      both = checked_answer(packed, packed.lexicon, job.join("\n"), all_traced)
      expect both.contains("\n{at + 2}:") and both.ends_with("\n2 mistakes")
    }
  }
}

test "the rules for mistakes change no other rule's number, and no verdict or first message" {
  set_time_limit(120s)
  earlier_text = sample_grammar.cut_text("# Mistakes").0
  earlier_rules = notation.read(earlier_text).listing()
  expect earlier_rules.lines().size == 330
    and notation.read(sample_grammar).listing().starts_with(earlier_rules)

  // This is the image that was packed before there was any `%error`.
  (bytes, earlier_bytes) = (image_of(sample_grammar), image_of(earlier_text))
  expect earlier_bytes.size == 8528 and earlier_bytes.le64(8520) == 0xaf55_1664_6f7a_1a89

  (packed, earlier) = (image.open(bytes), image.open(earlier_bytes))
  lines = every_kind.lines().map(line => "{line}")
  for at, line in lines {
    for other in slips(line) + lines {
      var edited = copy lines
      edited[at] = other
      job = edited.join("\n")
      expect checked_answer(packed, packed.lexicon, job)
        == checked_answer(earlier, earlier.lexicon, job)
    }
  }
}
