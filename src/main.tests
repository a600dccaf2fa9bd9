// These tests run the real main on a simulated machine.
import random
import sim
import tasks
import server/scenarios {
  CommandResult, HostProcess, check_all_or_nothing, read_file, read_file_bytes, run_command,
  start_command, write_file,
}
import ./job_reader
import ./random_jobs { any_edited_job, blocks, free_blocks }

const moves = """
  job : %empty | job move NEWLINE ;
  move : "rapid" "x" NUMBER | "cut" "z" NUMBER ;
  """

fn with_tool(scene: fn()) {
  scenarios.run(main, autostart: false, files: [("moves", moves)], scene)
}

fn refused(exit_code: u8, message: Str) -> CommandResult {
  CommandResult { exit_code, stderr: "{message}\n" }
}

test "rules lists the rules by number" with scenarios {
  listing = """
    1 job : %empty
    2 job : job move NEWLINE
    3 move : "rapid" "x" NUMBER
    4 move : "cut" "z" NUMBER

    """
  with_tool(() => {
    expect run_command("rules moves") == CommandResult { stdout: listing }
  })
}

test "a mistake in a grammar, a missing file and a wrong command" with scenarios {
  with_tool(() => {
    write_file("bad", "job : move ;")
    expect run_command("rules bad") == refused(3, "bad:1:7: move has no rules")
    write_file("unused", "job : NAME ;\nmove : NAME ;")
    expect run_command("rules unused")
      == refused(3, "unused:2: move can't be reached from the first rule")
    expect run_command("rules x") == refused(2, `lathe: "x": no such file or folder`)
    expect run_command("polish").exit_code == 2
    expect run_command("--help").stdout.contains("usage")
  })
}

test "check passes a good grammar, and explains a bad one" with scenarios {
  explanation = """
    sums:1: shift/reduce conflict on "+"
      After sum "+" sum, with "+" next, the parser could
        shift for rule 2, sum : sum . "+" sum
        reduce by rule 2, sum : sum "+" sum .
      Give "+" and rule 2 a precedence, or rewrite the rules.

    sums: 1 conflict
    """
  with_tool(() => {
    expect run_command("check moves")
      == CommandResult { stdout: "moves: 4 rules, 10 states, no conflicts\n" }
    write_file("sums", `sum : NUMBER | sum "+" sum ;`)
    expect run_command("check sums") == refused(3, explanation)
    write_file("loops", "%left NAME\ns : e s NUMBER | NAME ; e : %empty %prec NAME ;")
    expect run_command("check loops")
      == refused(3, "loops:2: s can begin with itself after a part that may be empty")
  })
}

test "LALR(1) is blamed only if no input leaves both rules possible on a listed token"
    with scenarios {
  crossed = `job : "rough" outer "x" | "rough" inner "z" | "finish" outer "z" | "finish" inner "x"`
  on_a_later_token = """
    g:4: reduce/reduce conflict on "x", "z", "stop"
      After "rough" NAME, with "stop" next, the parser could
        reduce by rule 7, outer : NAME .
        reduce by rule 8, inner : NAME .
      Rewrite the rules so that the next token tells them apart.
    """
  in_a_later_state = """
    g:4: reduce/reduce conflict on "x", "z"
      After "face" "off" NAME, with "x" next, the parser could
        reduce by rule 8, outer : NAME .
        reduce by rule 9, inner : NAME .
      Rewrite the rules so that the next token tells them apart.
    """
  nowhere = """
    g:3: reduce/reduce conflict on "x", "z"
      After "rough" NAME, with "x" next, the parser could
        reduce by rule 5, outer : NAME .
      After "finish" NAME, with "x" next, the parser could
        reduce by rule 6, inner : NAME .
      Neither place is in doubt by itself, but LALR(1) gives them one state. Write out
      separate rules for one of them.
    """
  (more, explanation): (Text, Text) = each(
    ("\n" + `| "rough" outer "stop" | "rough" inner "stop"`, on_a_later_token),
    (
      "\n" + `| "face" "off" outer "x" | "face" "off" inner "x" | "face" "off" NAME "y"`,
      in_a_later_state,
    ),
    ("", nowhere),
  )
  with_tool(() => {
    write_file("g", "{crossed}{more} ;\nouter : NAME ;\ninner : NAME ;\n")
    for command in ["check g", "pack g -o image"] {
      expect run_command(command) == refused(3, "{explanation}\n\ng: 1 conflict")
    }
  })
}

// Returns a grammar with one conflict for each operator.
fn ambiguous_operators(count: Size) -> Text {
  numbers = List.filled_by(count, at => at + 1)
  "s : {numbers.map(n => "\"k{n}\" e{n}").join(" | ")} ;\n"
    + numbers.map(n => "e{n} : NUMBER | e{n} \"op{n}\" e{n} ;\n").join("")
}

fn operator_conflict(n: Int, count: Int) -> Text {
  rule = count + 2 * n
  """
    g:{n + 1}: shift/reduce conflict on "op{n}"
      After "k{n}" e{n} "op{n}" e{n}, with "op{n}" next, the parser could
        shift for rule {rule}, e{n} : e{n} . "op{n}" e{n}
        reduce by rule {rule}, e{n} : e{n} "op{n}" e{n} .
      Give "op{n}" and rule {rule} a precedence, or rewrite the rules.


    """
}

test "every conflict is counted and stops the command, and the first 20 are explained"
    with scenarios {
  (count, last_line) = each(
    (2, "2 conflicts"),
    (19, "19 conflicts"),
    (20, "20 conflicts"),
    (21, "21 conflicts, of which the first 20 are explained"),
    (1000, "1,000 conflicts, of which the first 20 are explained"),
  )
  paragraphs = List.filled_by(min(count, 20), at => operator_conflict(at + 1, count))
  with_tool(() => {
    write_file("g", ambiguous_operators(count))
    for command in ["check g", "pack g -o image", "full g -"] {
      expect run_command(command) == refused(3, "{paragraphs.join("")}g: {last_line}")
    }

    expect read_file_bytes("image") is none
  })
}

// These are the commands that parse a job by `moves`.
fn each_parser() -> Str { each("full moves", "run image") }

// Packs `moves`, and returns its image.
fn pack_moves() -> List<u8> {
  expect run_command("pack moves -o image").exit_code == 0
  read_file_bytes("image") else panic("pack writes -o its image")
}

test "an accepted job, and its trace" with scenarios {
  command = each_parser()
  steps = """
    reduce 1
    shift "cut"
    shift "z"
    shift NUMBER 1.5
    reduce 4
    shift NEWLINE
    reduce 2
    -: accepted, with 4 tokens and 3 reductions

    """
  with_tool(() => {
    _ = pack_moves()
    write_file("job", "rapid x 20  # clear of the bar\ncut z 3")
    expect run_command("{command} job")
      == CommandResult { stdout: "job: accepted, with 8 tokens and 5 reductions\n" }
    expect run_command("{command} - --trace", input: "cut z 1.5\n")
      == CommandResult { stdout: steps }
  })
}

test "a rejected job says where it stopped, and what could have been there" with scenarios {
  command = each_parser()
  any_move = `expected the end of the job, "rapid" or "cut"`
  cases = [
    ("cut z 1\ncut x 2\n", `2:5: found "x", but expected "z"`),
    ("cut z", "1:6: found NEWLINE, but expected NUMBER"),
    ("cut z 1\n  polish", "2:3: found NAME polish, but {any_move}"),
    ("cut z 1 \"\x1b\"", "1:9: found STRING \"\u{fffd}\", but expected NEWLINE"),
    ("\"oops", "1:1: found a string with no closing quote, but {any_move}"),
    ("cut z -1", "1:7: found the stray character -, but expected NUMBER"),
    ("cut z 1°", "1:8: found the stray byte 0xc2, but expected NEWLINE"),
  ]
  with_tool(() => {
    _ = pack_moves()
    for (job, message) in cases {
      expect run_command("{command} -", input: job) == refused(1, "-:{message}")
    }
  })
}

test "a piped job is stopped at its mistake, while the pipe is still open" with scenarios {
  command = "{each_parser()} -{each("", " --trace")}"
  with_tool(() => {
    _ = pack_moves()
    lathe = start_command(command)
    lathe.type_text("cut z 1\ncut x 2\n")
    expect lathe.wait_for_exit(1s) == 1
    expect lathe.stderr() == `-:2:5: found "x", but expected "z"` + "\n"
  })
}

// Returns the size of a job up to the break after the line that a message names, if there is one.
fn size_through_mistake(job: Str, message: Str) -> Int? {
  line = try (try message.split(':').get(1)).to_int()
  lines = job.split('\n').list()
  if line < lines.size { lines[..line].sum(text => text.size + 1) } else { none }
}

// Sends the bytes in bursts of any size, with pauses between some of them.
fn dribble(edit rng: random.Rng, lathe: HostProcess, bytes: [u8]) {
  var at = 0
  while at < bytes.size {
    burst = bytes[at..].first_items(rng.between(1, [3, 100, bytes.size][rng.below(3)]))
    lathe.type_bytes(burst)
    at += burst.size
    if rng.chance(0.7) { _ = tasks.sleep(1s) }
  }
}

test "however a job arrives, it gets a file's answer as soon as that's known" (
  seed: u64,
  is_traced: Bool,
) with scenarios {
  set_time_limit(120s)
  var rng = random.new(seed)
  job = any_edited_job(edit rng)
  command = "{["full moves", "run image"][rng.below(2)]} {if is_traced { "--trace" } else { "" }}"
  with_tool(() => {
    write_file("moves", [blocks, free_blocks][rng.below(2)])
    _ = pack_moves()
    write_file("saved", job)
    from_file = run_command("{command} saved")

    lathe = start_command("{command} -")
    if size_through_mistake(job, from_file.stderr) is some(size) {
      dribble(edit rng, lathe, job.bytes[..size - 1])
      lathe.type_text(["\n", "\ncut 1", "\n?\n", job[size - 1..]][rng.below(4)])
    } else {
      dribble(edit rng, lathe, job)
      expect lathe.wait_for_exit(1m) is none
      lathe.close_input()
    }

    expect lathe.wait_for_exit(1s) == from_file.exit_code
    expect lathe.stdout() == from_file.stdout.replace("saved:", "-:")
    expect lathe.stderr() == from_file.stderr.replace("saved:", "-:")
  })
}

test "a piped job's last line needs no line break, and its end can be its mistake" with scenarios {
  steps = """
    reduce 1
    shift "cut"
    shift "x"
    shift NUMBER 1
    shift NEWLINE
    reduce 2
    shift "cut"

    """
  with_tool(() => {
    write_file(
      "g",
      `job : %empty | job "cut" "x" NUMBER NEWLINE | job "pass" NEWLINE job "end" NEWLINE ;`,
    )
    expect run_command("full g - --trace", input: "cut x 1\ncut 2\ncut x 3\n")
      == CommandResult { ..refused(1, `-:2:5: found NUMBER 2, but expected "x"`), stdout: steps }
    expect run_command("full g -", input: "cut x 1\npass\ncut x 2.5\nend")
      == CommandResult { stdout: "-: accepted, with 12 tokens and 5 reductions\n" }
    expect run_command("full g -", input: "pass\ncut x 1\n")
      == refused(1, `-:3:1: found the end of the job, but expected "cut", "pass" or "end"`)
  })
}

const passes = """
  %left "+"
  job : %empty | job line ;
  line : "cut" "x" value NEWLINE
       | "pass" NUMBER NEWLINE job "end" NEWLINE
       | "pass" %error NEWLINE job "end" NEWLINE
       | %error NEWLINE ;
  value : NUMBER | "(" value ")" | value "+" value ;
  """

// Both the full tables and the image have to give this answer.
fn expect_answer(grammar: Str, options: Str, job: Str, answer: CommandResult) {
  with_tool(() => {
    write_file("moves", grammar)
    _ = pack_moves()
    expect run_command("full moves - {options}", input: job) == answer
    expect run_command("run image - {options}", input: job) == answer
  })
}

test "no job contains %error, and no message expects it" with scenarios {
  any_line = `expected the end of the job, "cut" or "pass"`
  ruled_out = "%nonassoc NAME\ns : e NAME | %error ; e : NAME | NAME NAME ;"
  (grammar, job, message): (Str, Str, Text) = each(
    (passes, "cut x 1\nx 2\ncut 3\n", "2:1: found \"x\", but {any_line}"),
    (passes, "%error\n", "1:1: found the stray character %, but {any_line}"),
    (`s : "skip" %error ";" ;`, "skip ;", `1:6: found ";", but expected nothing`),
    (
      ruled_out,
      "a b",
      "1:3: found NAME b, but expected nothing that the grammar's precedences allow",
    ),
  )
  expect_answer(grammar, "", job, refused(1, "-:{message}"))
}

test "a conflict on %error is explained like any other" with scenarios {
  explanation = """
    g:1: shift/reduce conflict on %error
      After s %error s, with %error next, the parser could
        shift for rule 2, s : s . %error s
        reduce by rule 2, s : s %error s .
      Give %error and rule 2 a precedence, or rewrite the rules.

    g: 1 conflict
    """
  with_tool(() => {
    write_file("g", "s : NAME | s %error s ;")
    expect run_command("check g") == refused(3, explanation)
    write_file("g", "%left %error\ns : NAME | s %error s ;")
    expect run_command("check g").exit_code == 0
  })
}

test "--all reports every mistake, and counts them" with scenarios {
  job = "cut 1\n? cut x 2\npass two\n  cut x (3 + \"4\nend\ncut x 5\ncut x"
  messages = """
    -:1:5: found NUMBER 1, but expected "x"
    -:2:1: found the stray character ?, but expected the end of the job, "cut" or "pass"
    -:3:6: found NAME two, but expected NUMBER
    -:4:14: found a string with no closing quote, but expected NUMBER or "("
    -:7:6: found NEWLINE, but expected NUMBER or "("
    -: 5 mistakes
    """
  expect_answer(passes, "--all", job, refused(1, messages))
}

fn expect_recovery(grammar: Str, job: Str, steps: Str, messages: Str) {
  stdout = steps.lines().map(step => "{step}\n").join("")
  expect_answer(grammar, "--all --trace", job, CommandResult { ..refused(1, messages), stdout })
}

test "a trace shows what recovery pops, reduces and skips" with scenarios {
  steps = """
    reduce 1
    shift "cut"
    shift "x"
    shift NUMBER 1
    reduce 7
    shift NEWLINE
    pop 0
    reduce 3
    reduce 2
    shift %error
    skip NUMBER 5
    skip the stray byte 0xc3
    skip the stray byte 0xa9
    shift NEWLINE
    reduce 6
    reduce 2
    shift "cut"
    shift "x"
    shift NUMBER 2
    reduce 7
    shift "+"
    shift NUMBER 3
    pop 5
    shift %error
    skip ")"
    skip NUMBER 4
    shift NEWLINE
    reduce 6
    reduce 2
    """
  messages = """
    -:2:1: found NUMBER 5, but expected the end of the job, "cut" or "pass"
    -:3:13: found ")", but expected NEWLINE or "+"
    -: 2 mistakes
    """
  expect_recovery(passes, "cut x 1\n5 é\ncut x 2 + 3 ) 4\n", steps, messages)
}

test "reductions on a bad token don't count" with scenarios {
  grammar = """
    list : item | list "," item ;
    item : word | "(" word ")" | NAME %error ;
    word : NAME ;
    """
  steps = """
    shift NAME a
    pop 0
    shift %error
    skip ")"
    skip NUMBER 7
    reduce 5
    reduce 1
    shift ","
    shift NAME b
    pop 0
    shift %error
    skip NAME c
    reduce 5
    reduce 2
    """
  messages = """
    -:1:3: found ")", but expected the end of the job or ","
    -:1:11: found NAME c, but expected the end of the job or ","
    -: 2 mistakes
    """
  expect_recovery(grammar, "a ) 7 , b c", steps, messages)
}

test "parsing can go on from the bad token itself, even if that's the end" with scenarios {
  (grammar, job, steps, message) = each(
    (
      `s : "go" ";" | "skip" %error ";" ;`,
      "skip ;",
      "shift \"skip\"\npop 0\nshift %error\nshift \";\"\nreduce 2",
      `-:1:6: found ";", but expected nothing`,
    ),
    (
      `s : "go" | %error ;`,
      "",
      "pop 0\nshift %error\nreduce 2",
      `-:1:1: found the end of the job, but expected "go"`,
    ),
  )
  expect_recovery(grammar, job, steps, "{message}\n-: 1 mistake")
}

test "--all gives up if no number of pops will do" with scenarios {
  grammar = each(`s : "go" ";" | "go" %error ";" ;`, `s : "go" ";" ;`)
  messages = """
    -:1:1: found NAME stop, but expected "go"
    -: gave up after 1 mistake
    """
  expect_recovery(grammar, "stop go ;", "", messages)
}

test "--all gives up at an end that can't come next" with scenarios {
  messages = """
    -:1:5: found NUMBER 1, but expected "x"
    -:4:1: found the end of the job, but expected "cut", "pass" or "end"
    -: gave up after 2 mistakes
    """
  expect_answer(passes, "--all", "cut 1\npass 2\ncut x 3\n", refused(1, messages))
}

test "--all gives up at the 100th mistake" with scenarios {
  (count, last_line) = each(
    (99, "99 mistakes"),
    (100, "gave up after 100 mistakes"),
    (101, "gave up after 100 mistakes"),
  )
  complaint = `found the stray character ?, but expected the end of the job, "cut" or "pass"`
  messages = List.filled_by(min(count, 100), at => "-:{at + 1}:1: {complaint}\n").join("")
  expect_answer(passes, "--all", "?\n".repeat(count), refused(1, "{messages}-: {last_line}"))
}

test "--all prints each message once its line has arrived, and gives up without waiting"
    with scenarios {
  command = "{each_parser()} - --all{each("", " --trace")}"
  with_tool(() => {
    write_file("moves", passes)
    _ = pack_moves()
    lathe = start_command(command)
    var messages = ""
    for count in 1..=100 {
      expect lathe.wait_for_exit(1s) is none
      expect lathe.stderr() == messages
      lathe.type_text("cut x 1\ncut 2\n")
      messages.add("-:{2 * count}:5: found NUMBER 2, but expected \"x\"\n")
    }

    expect lathe.wait_for_exit(1s) == 1
    expect lathe.stderr() == "{messages}-: gave up after 100 mistakes\n"
  })
}

test "with --all, the image gives the full tables' answer however a job arrives" (
  seed: u64,
  is_traced: Bool,
) with scenarios {
  set_time_limit(120s)
  var rng = random.new(seed)
  job = any_edited_job(edit rng) + any_edited_job(edit rng)
  options = if is_traced { "--all --trace" } else { "--all" }
  grammars = [blocks + "statement : %error ;", free_blocks + `job : job %error "cut" numbers ;`]
  with_tool(() => {
    write_file("moves", grammars[rng.below(2)])
    _ = pack_moves()
    write_file("saved", job)
    from_file = run_command("full moves saved {options}")

    lathe = start_command("run image - {options}")
    dribble(edit rng, lathe, job)
    lathe.close_input()
    expect lathe.wait_for_exit(1s) == from_file.exit_code
    expect lathe.stdout() == from_file.stdout.replace("saved:", "-:")
    expect lathe.stderr() == from_file.stderr.replace("saved:", "-:")
  })
}

test "pack says how large the image is" with scenarios {
  report = """
    moves: 4 rules, 10 states, no conflicts
    image: 128 bytes, 98.5% of the full tables' 130

    """
  with_tool(() => {
    expect run_command("pack moves -o image") == CommandResult { stdout: report }
    expect (try read_file_bytes("image")).size == 128
  })
}

// This packs to 126 bytes.
const stops = """
  job : %empty | job line ;
  line : "cut" "x" NUMBER NEWLINE | "stop" NEWLINE | %error NEWLINE ;
  """

test "--page fills the image out, and says how many pages it takes" with scenarios {
  (page, size, percent, pages) = each(
    (264, 264, "184.6", "1 page of 264 bytes, with 138 bytes"),
    (1_048_576, 1_048_576, "733269.9", "1 page of 1,048,576 bytes, with 1,048,450 bytes"),
    (1, 126, "88.1", "126 pages of 1 byte, with 0 bytes"),
    (125, 250, "174.8", "2 pages of 125 bytes, with 124 bytes"),
    (126, 126, "88.1", "1 page of 126 bytes, with 0 bytes"),
    (127, 127, "88.8", "1 page of 127 bytes, with 1 byte"),
  )
  report = """
    g: 5 rules, 11 states, no conflicts
    image: {size.with_commas()} bytes, {percent}% of the full tables' 143
    image: {pages} to spare

    """
  with_tool(() => {
    write_file("g", stops)
    expect run_command("pack g -o image --page {page}") == CommandResult { stdout: report }
    expect (try read_file_bytes("image")).size == size
  })
}

test "an image that's already a whole number of pages is saved as it is" with scenarios {
  page = each(1, 64, 128)
  with_tool(() => {
    unfilled = pack_moves()
    expect run_command("pack moves -o paged --page {page}").exit_code == 0
    expect read_file_bytes("paged") == unfilled
  })
}

test "run takes a filled image as it's saved, but not one that has lost its fill" with scenarios {
  page = each(127, 264, 1_048_576)
  steps = """
    reduce 1
    shift "cut"
    shift "x"
    shift NUMBER 12.5
    shift NEWLINE
    reduce 3
    reduce 2
    shift "stop"
    shift NEWLINE
    reduce 4
    reduce 2
    -: accepted, with 6 tokens and 5 reductions

    """
  messages = """
    -:1:5: found NUMBER 1, but expected "x"
    -:3:6: found NUMBER 2, but expected NEWLINE
    -: 2 mistakes
    """
  with_tool(() => {
    write_file("g", stops)
    expect run_command("pack g -o image --page {page}").exit_code == 0
    expect run_command("run image - --trace", input: "cut x 12.5\nstop\n")
      == CommandResult { stdout: steps }
    expect run_command("run image - --all", input: "cut 1\nstop\nstop 2\n") == refused(1, messages)

    filled = read_file_bytes("image") else panic("pack saves its image")
    for size in [126, page - 1] {
      write_file("image", filled[..size])
      expect run_command("run image missing") == refused(4, "image: the image is truncated")
    }
  })
}

test "a wrong page size is a wrong command, and nothing is saved" with scenarios {
  page = each("0", "1048577", "-256", "2.5", "4k", "99999999999999999999", "")
  with_tool(() => {
    run = run_command("pack moves -o image --page {page}")
    expect run.exit_code == 2 and run.stdout == "" and run.stderr.lines()[0].contains("--page")
    expect read_file_bytes("image") is none
  })
}

test "pack writes -o nothing for a grammar with conflicts, and never over the grammar"
    with scenarios {
  with_tool(() => {
    write_file("sums", `sum : NUMBER | sum "+" sum ;`)
    expect run_command("pack sums -o image") == run_command("check sums")
    expect read_file_bytes("image") is none
    expect run_command("pack moves -o ./moves") == refused(2, "./moves: this is the grammar itself")
    expect read_file("moves") == moves
  })
}

test "whatever fails, the image is the old one or the new one" with scenarios {
  with_tool(() => {
    _ = pack_moves()
    write_file("names", "job : NAME ;")
    write_file("job", "bar")
    check_all_or_nothing("pack names -o image", reads: ["run image job"])
  })
}

test "a damaged image is refused before the job is looked for" with scenarios {
  with_tool(() => {
    good = pack_moves()
    var flipped = copy good
    flipped[good.size / 2] ^= 1
    cases: List<(List<u8>, Text)> = [
      ([], "the image is truncated"),
      (good[..good.size - 1], "the image is truncated"),
      (good + [0], "the image is longer than its header says"),
      (flipped, "the image fails its checksum"),
      (copy moves.bytes, "this isn't a table image"),
      (seal.seal("no sections"), "the image's tables are malformed"),
    ]
    for (bytes, message) in cases {
      write_file("image", bytes)
      expect run_command("run image missing") == refused(4, "image: {message}")
    }
  })
}

test "only fill can come between an image's tables and its checksum" with scenarios {
  with_tool(() => {
    good = pack_moves()
    packed_tables = good[8..good.size - 8].list()
    write_file("image", seal.seal(packed_tables + [0xff, 0xff]))
    expect run_command("run image -", input: "cut z 1")
      == CommandResult { stdout: "-: accepted, with 4 tokens and 3 reductions\n" }
    write_file("image", seal.seal(packed_tables + [0xff, 0, 0xff]))
    expect run_command("run image missing") == refused(4, "image: the image's tables are malformed")
  })
}

// This is large enough to be skimmed, and has few tokens for its size.
fn long_job() -> Text {
  "cut z 1  # {"-".repeat(1000)}\n".repeat(job_reader.min_size_to_skim / 1000)
}

test "a long job that's emptied while it's being read isn't accepted" with scenarios {
  with_tool(() => {
    _ = pack_moves()
    write_file("job", long_job())
    (run, _) = sim.pause_at_file_operation(
      15,
      1m,
      () => run_command("run image job"),
      _ => write_file("job", ""),
    )

    expect run == refused(2, `lathe: "job": it's busy`)
  })
}

test "whenever a job is cut short, the verdict is on the job before or after, or there's none"
    with scenarios {
  set_time_limit(120s)
  job = long_job()
  command = "run image job{each("", " --trace")}"
  cut = job.first_bytes(each(0, job.size / 4))
  with_tool(() => {
    _ = pack_moves()
    right_answers = [cut, job].map(text => {
      write_file("job", text)
      run_command(command)
    })

    var operation = 0
    loop {
      operation += 1
      write_file("job", job)
      (run, paused) = sim.pause_at_file_operation(
        operation,
        1m,
        () => run_command(command),
        _ => write_file("job", cut),
      )

      is_refused = run.exit_code == 2 and run.stderr == `lathe: "job": it's busy` + "\n"
      expect right_answers.has(run) or is_refused
      if paused is none { return }
    }
  })
}
