// Tests of `run` and `full`: verdicts, messages, traces and refused images.
import server/scenarios { CommandResult, run_command, write_file }
import ./main {
  each_parser, expect_answer, formulas, moves, pack_moves, passes, refused, with_tool,
}
import ./seal

test "an accepted job, and its trace" with scenarios {
  command = each_parser()
  steps = """
    reduce 1
    shift "cut"
    shift "z"
    shift NUMBER 1.5
    reduce 4
    shift NEWLINE
    reduce 2
    -: accepted, with 4 tokens and 3 reductions

    """
  with_tool(() => {
    _ = pack_moves()
    write_file("job", "rapid x 20  # clear of the bar\ncut z 3")
    expect run_command("{command} job")
      == CommandResult { stdout: "job: accepted, with 8 tokens and 5 reductions\n" }
    expect run_command("{command} - --trace", input: "cut z 1.5\n")
      == CommandResult { stdout: steps }
  })
}

test "a trace follows each kind of precedence, and %nonassoc stops a job" with scenarios {
  steps = """
    reduce 1
    shift NUMBER 1
    reduce 3
    shift "-"
    shift NUMBER 2
    reduce 3
    reduce 5
    shift "-"
    shift "-"
    shift NUMBER 3
    reduce 3
    reduce 7
    shift "^"
    shift NUMBER 4
    reduce 3
    shift "^"
    shift NUMBER 5
    reduce 3
    reduce 6
    reduce 6
    reduce 5
    shift NEWLINE
    reduce 2
    shift NUMBER 6
    reduce 3
    shift "<"
    shift NUMBER 7
    reduce 3

    """
  message = `-:2:7: found "<", but expected NEWLINE, "-" or "^"`
  job = "1 - 2 - - 3 ^ 4 ^ 5\n6 < 7 < 8\n"
  expect_answer(formulas, "--trace", job, CommandResult { ..refused(1, message), stdout: steps })
}

test "a trace shows each kind of token, and a lone carriage return doesn't end a comment"
    with scenarios {
  grammar = """
    job : %empty | job word ;
    word : "say" STRING | "<" | "<=" | "." | NAME | NUMBER | NEWLINE ;
    """
  steps = """
    reduce 1
    shift "say"
    shift STRING "a\u{fffd}b"
    reduce 3
    reduce 2
    shift NEWLINE
    reduce 9
    reduce 2
    shift NAME x10
    reduce 7
    reduce 2
    shift "<"
    reduce 4
    reduce 2
    shift "<="
    reduce 5
    reduce 2
    shift NUMBER 2
    reduce 8
    reduce 2
    shift "."
    reduce 6
    reduce 2
    shift NEWLINE
    reduce 9
    reduce 2
    -: accepted, with 9 tokens and 17 reductions

    """
  job = "say \"a\tb\"\r\nx10<<=2.# old\rsay"
  expect_answer(grammar, "--trace", job, CommandResult { stdout: steps })
}

test "a rejected job says where it stopped, and what could have been there" with scenarios {
  command = each_parser()
  any_move = `expected the end of the job, "rapid" or "cut"`
  cases = [
    ("cut z 1\ncut x 2\n", `2:5: found "x", but expected "z"`),
    ("cut z", "1:6: found NEWLINE, but expected NUMBER"),
    ("cut z 1\n  polish", "2:3: found NAME polish, but {any_move}"),
    ("cut z 1 \"\x1b\"", "1:9: found STRING \"\u{fffd}\", but expected NEWLINE"),
    ("\"oops", "1:1: found a string with no closing quote, but {any_move}"),
    ("cut z -1", "1:7: found the stray character -, but expected NUMBER"),
    ("cut z 1°", "1:8: found the stray byte 0xc2, but expected NEWLINE"),
  ]
  with_tool(() => {
    _ = pack_moves()
    for (job, message) in cases {
      expect run_command("{command} -", input: job) == refused(1, "-:{message}")
    }
  })
}

test "no job contains %error, and no message expects it" with scenarios {
  any_line = `expected the end of the job, "cut" or "pass"`
  ruled_out = "%nonassoc NAME\ns : e NAME | %error ; e : NAME | NAME NAME ;"
  (grammar, job, message): (Str, Str, Text) = each(
    (passes, "cut x 1\nx 2\ncut 3\n", "2:1: found \"x\", but {any_line}"),
    (passes, "%error\n", "1:1: found the stray character %, but {any_line}"),
    (`s : "skip" %error ";" ;`, "skip ;", `1:6: found ";", but expected nothing`),
    (
      ruled_out,
      "a b",
      "1:3: found NAME b, but expected nothing that the grammar's precedences allow",
    ),
  )
  expect_answer(grammar, "", job, refused(1, "-:{message}"))
}

test "a damaged image is refused before the job is looked for" with scenarios {
  with_tool(() => {
    good = pack_moves()
    var flipped = copy good
    flipped[good.size / 2] ^= 1
    cases: List<(List<u8>, Text)> = [
      ([], "the image is truncated"),
      (copy "LPT1".bytes, "the image is truncated"),
      (good[..good.size - 1], "the image is truncated"),
      (good + [0], "the image is longer than its header says"),
      (flipped, "the image fails its checksum"),
      (copy moves.bytes, "this isn't a table image"),
      (seal.seal("no sections"), "the image's tables are malformed"),
    ]
    for (bytes, message) in cases {
      write_file("image", bytes)
      expect run_command("run image missing") == refused(4, "image: {message}")
    }
  })
}

test "only fill can come between an image's tables and its checksum" with scenarios {
  with_tool(() => {
    good = pack_moves()
    packed_tables = good[8..good.size - 8].list()
    write_file("image", seal.seal(packed_tables + [0xff, 0xff]))
    expect run_command("run image -", input: "cut z 1")
      == CommandResult { stdout: "-: accepted, with 4 tokens and 3 reductions\n" }
    write_file("image", seal.seal(packed_tables + [0xff, 0, 0xff]))
    expect run_command("run image missing") == refused(4, "image: the image's tables are malformed")
  })
}
