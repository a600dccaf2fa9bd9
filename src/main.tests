// These tests run the real main on a simulated machine.
import server/scenarios { CommandResult, run_command, write_file }

const moves = """
  job : %empty | job move NEWLINE ;
  move : "rapid" "x" NUMBER | "cut" "z" NUMBER ;
  """

fn with_tool(scene: fn()) {
  scenarios.run(main, autostart: false, files: [("moves", moves)], scene)
}

fn refused(exit_code: u8, message: Str) -> CommandResult {
  CommandResult { exit_code, stderr: "{message}\n" }
}

test "rules lists the rules by number" with scenarios {
  listing = """
    1 job : %empty
    2 job : job move NEWLINE
    3 move : "rapid" "x" NUMBER
    4 move : "cut" "z" NUMBER

    """
  with_tool(() => {
    expect run_command("rules moves") == CommandResult { stdout: listing }
  })
}

test "a mistake in a grammar, a missing file and a wrong command" with scenarios {
  with_tool(() => {
    write_file("bad", "job : move ;")
    expect run_command("rules bad") == refused(3, "bad:1:7: move has no rules")
    write_file("unused", "job : NAME ;\nmove : NAME ;")
    expect run_command("rules unused")
      == refused(3, "unused:2: move can't be reached from the first rule")
    expect run_command("rules x") == refused(2, `lathe: "x": no such file or folder`)
    expect run_command("polish").exit_code == 2
    expect run_command("--help").stdout.contains("usage")
  })
}

test "check passes a good grammar, and explains a bad one" with scenarios {
  explanation = """
    sums:1: shift/reduce conflict on "+"
      After sum "+" sum, with "+" next, the parser could
        shift for rule 2, sum : sum . "+" sum
        reduce by rule 2, sum : sum "+" sum .
      Give "+" and rule 2 a precedence, or rewrite the rules.

    sums: 1 conflict
    """
  with_tool(() => {
    expect run_command("check moves")
      == CommandResult { stdout: "moves: 4 rules, 10 states, no conflicts\n" }
    write_file("sums", `sum : NUMBER | sum "+" sum ;`)
    expect run_command("check sums") == refused(3, explanation)
    write_file("loops", "%left NAME\ns : e s NUMBER | NAME ; e : %empty %prec NAME ;")
    expect run_command("check loops")
      == refused(3, "loops:2: s can begin with itself after a part that may be empty")
  })
}
