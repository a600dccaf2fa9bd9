// Tests of `rules`, and of the refusals that every command shares.
import server/scenarios { CommandResult, run_command, write_file }
import ./main { formulas, refused, with_tool }

test "rules lists the rules by number" with scenarios {
  listing = """
    1 job : %empty
    2 job : job move NEWLINE
    3 move : "rapid" "x" NUMBER
    4 move : "cut" "z" NUMBER

    """
  with_tool(() => {
    expect run_command("rules moves") == CommandResult { stdout: listing }
  })
}

test "rules are numbered as they're written, even if a name has them in several places"
    with scenarios {
  listing = """
    1 job : %empty
    2 job : job value NEWLINE
    3 value : NUMBER
    4 value : value "<" value
    5 value : value "-" value
    6 value : value "^" value
    7 value : "-" value
    8 job : job %error NEWLINE

    """
  with_tool(() => {
    write_file("g", formulas)
    expect run_command("rules g") == CommandResult { stdout: listing }
  })
}

test "a mistake in a grammar, a missing file and a wrong command" with scenarios {
  with_tool(() => {
    write_file("bad", "job : move ;")
    expect run_command("rules bad") == refused(3, "bad:1:7: move has no rules")
    write_file("unused", "job : NAME ;\nmove : NAME ;")
    expect run_command("rules unused")
      == refused(3, "unused:2: move can't be reached from the first rule")
    expect run_command("rules x") == refused(2, `lathe: "x": no such file or folder`)
    expect run_command("polish").exit_code == 2
    expect run_command("--help").stdout.contains("usage")
  })
}
