// Tests of `run` and `full` with `--all`.
import server/scenarios { CommandResult }
import ./main { expect_answer, passes, refused }

test "--all reports every mistake, and counts them" with scenarios {
  job = "cut 1\n? cut x 2\npass two\n  cut x (3 + \"4\nend\ncut x 5\ncut x"
  messages = """
    -:1:5: found NUMBER 1, but expected "x"
    -:2:1: found the stray character ?, but expected the end of the job, "cut" or "pass"
    -:3:6: found NAME two, but expected NUMBER
    -:4:14: found a string with no closing quote, but expected NUMBER or "("
    -:7:6: found NEWLINE, but expected NUMBER or "("
    -: 5 mistakes
    """
  expect_answer(passes, "--all", job, refused(1, messages))
}

fn expect_recovery(grammar: Str, job: Str, steps: Str, messages: Str) {
  stdout = steps.lines().map(step => "{step}\n").join("")
  expect_answer(grammar, "--all --trace", job, CommandResult { ..refused(1, messages), stdout })
}

test "a trace shows what recovery pops, reduces and skips" with scenarios {
  steps = """
    reduce 1
    shift "cut"
    shift "x"
    shift NUMBER 1
    reduce 7
    shift NEWLINE
    pop 0
    reduce 3
    reduce 2
    shift %error
    skip NUMBER 5
    skip the stray byte 0xc3
    skip the stray byte 0xa9
    shift NEWLINE
    reduce 6
    reduce 2
    shift "cut"
    shift "x"
    shift NUMBER 2
    reduce 7
    shift "+"
    shift NUMBER 3
    pop 5
    shift %error
    skip ")"
    skip NUMBER 4
    shift NEWLINE
    reduce 6
    reduce 2
    """
  messages = """
    -:2:1: found NUMBER 5, but expected the end of the job, "cut" or "pass"
    -:3:13: found ")", but expected NEWLINE or "+"
    -: 2 mistakes
    """
  expect_recovery(passes, "cut x 1\n5 é\ncut x 2 + 3 ) 4\n", steps, messages)
}

test "reductions on a bad token don't count" with scenarios {
  grammar = """
    list : item | list "," item ;
    item : word | "(" word ")" | NAME %error ;
    word : NAME ;
    """
  steps = """
    shift NAME a
    pop 0
    shift %error
    skip ")"
    skip NUMBER 7
    reduce 5
    reduce 1
    shift ","
    shift NAME b
    pop 0
    shift %error
    skip NAME c
    reduce 5
    reduce 2
    """
  messages = """
    -:1:3: found ")", but expected the end of the job or ","
    -:1:11: found NAME c, but expected the end of the job or ","
    -: 2 mistakes
    """
  expect_recovery(grammar, "a ) 7 , b c", steps, messages)
}

test "parsing can go on from the bad token itself, even if that's the end" with scenarios {
  (grammar, job, steps, message) = each(
    (
      `s : "go" ";" | "skip" %error ";" ;`,
      "skip ;",
      "shift \"skip\"\npop 0\nshift %error\nshift \";\"\nreduce 2",
      `-:1:6: found ";", but expected nothing`,
    ),
    (
      `s : "go" | %error ;`,
      "",
      "pop 0\nshift %error\nreduce 2",
      `-:1:1: found the end of the job, but expected "go"`,
    ),
  )
  expect_recovery(grammar, job, steps, "{message}\n-: 1 mistake")
}

test "--all gives up if no number of pops will do" with scenarios {
  grammar = each(`s : "go" ";" | "go" %error ";" ;`, `s : "go" ";" ;`)
  messages = """
    -:1:1: found NAME stop, but expected "go"
    -: gave up after 1 mistake
    """
  expect_recovery(grammar, "stop go ;", "", messages)
}

test "--all gives up at an end that can't come next" with scenarios {
  messages = """
    -:1:5: found NUMBER 1, but expected "x"
    -:4:1: found the end of the job, but expected "cut", "pass" or "end"
    -: gave up after 2 mistakes
    """
  expect_answer(passes, "--all", "cut 1\npass 2\ncut x 3\n", refused(1, messages))
}

test "--all gives up at the 100th mistake" with scenarios {
  (count, last_line) = each(
    (99, "99 mistakes"),
    (100, "gave up after 100 mistakes"),
    (101, "gave up after 100 mistakes"),
  )
  complaint = `found the stray character ?, but expected the end of the job, "cut" or "pass"`
  messages = List.filled_by(min(count, 100), at => "-:{at + 1}:1: {complaint}\n").join("")
  expect_answer(passes, "--all", "?\n".repeat(count), refused(1, "{messages}-: {last_line}"))
}
