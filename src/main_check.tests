// Tests of `check`, and of the conflicts that stop `pack` and `full` too.
import server/scenarios { CommandResult, read_file_bytes, run_command, write_file }
import ./main { refused, with_tool }

test "check passes a good grammar, and explains a bad one" with scenarios {
  explanation = """
    sums:1: shift/reduce conflict on "+"
      After sum "+" sum, with "+" next, the parser could
        shift for rule 2, sum : sum . "+" sum
        reduce by rule 2, sum : sum "+" sum .
      Give "+" and rule 2 a precedence, or rewrite the rules.

    sums: 1 conflict
    """
  with_tool(() => {
    expect run_command("check moves")
      == CommandResult { stdout: "moves: 4 rules, 10 states, no conflicts\n" }
    write_file("sums", `sum : NUMBER | sum "+" sum ;`)
    expect run_command("check sums") == refused(3, explanation)
    write_file("loops", "%left NAME\ns : e s NUMBER | NAME ; e : %empty %prec NAME ;")
    expect run_command("check loops")
      == refused(3, "loops:2: s can begin with itself after a part that may be empty")
  })
}

test "check refuses a rule that can't be reached" with scenarios {
  with_tool(() => {
    write_file("g", `job : "cut" NUMBER ;` + "\n" + `spare : "stop" ;`)
    expect run_command("check g") == refused(3, "g:2: spare can't be reached from the first rule")
  })
}

test "LALR(1) is blamed only if no input leaves both rules possible on a listed token"
    with scenarios {
  crossed = `job : "rough" outer "x" | "rough" inner "z" | "finish" outer "z" | "finish" inner "x"`
  on_a_later_token = """
    g:4: reduce/reduce conflict on "x", "z", "stop"
      After "rough" NAME, with "stop" next, the parser could
        reduce by rule 7, outer : NAME .
        reduce by rule 8, inner : NAME .
      Rewrite the rules so that the next token tells them apart.
    """
  in_a_later_state = """
    g:4: reduce/reduce conflict on "x", "z"
      After "face" "off" NAME, with "x" next, the parser could
        reduce by rule 8, outer : NAME .
        reduce by rule 9, inner : NAME .
      Rewrite the rules so that the next token tells them apart.
    """
  nowhere = """
    g:3: reduce/reduce conflict on "x", "z"
      After "rough" NAME, with "x" next, the parser could
        reduce by rule 5, outer : NAME .
      After "finish" NAME, with "x" next, the parser could
        reduce by rule 6, inner : NAME .
      Neither place is in doubt by itself, but LALR(1) gives them one state. Write out
      separate rules for one of them.
    """
  (more, explanation): (Text, Text) = each(
    ("\n" + `| "rough" outer "stop" | "rough" inner "stop"`, on_a_later_token),
    (
      "\n" + `| "face" "off" outer "x" | "face" "off" inner "x" | "face" "off" NAME "y"`,
      in_a_later_state,
    ),
    ("", nowhere),
  )
  with_tool(() => {
    write_file("g", "{crossed}{more} ;\nouter : NAME ;\ninner : NAME ;\n")
    for command in ["check g", "pack g -o image"] {
      expect run_command(command) == refused(3, "{explanation}\n\ng: 1 conflict")
    }
  })
}

// Returns a grammar with one conflict for each operator.
fn ambiguous_operators(count: Size) -> Text {
  numbers = List.filled_by(count, at => at + 1)
  "s : {numbers.map(n => "\"k{n}\" e{n}").join(" | ")} ;\n"
    + numbers.map(n => "e{n} : NUMBER | e{n} \"op{n}\" e{n} ;\n").join("")
}

fn operator_conflict(n: Int, count: Int) -> Text {
  rule = count + 2 * n
  """
    g:{n + 1}: shift/reduce conflict on "op{n}"
      After "k{n}" e{n} "op{n}" e{n}, with "op{n}" next, the parser could
        shift for rule {rule}, e{n} : e{n} . "op{n}" e{n}
        reduce by rule {rule}, e{n} : e{n} "op{n}" e{n} .
      Give "op{n}" and rule {rule} a precedence, or rewrite the rules.


    """
}

test "every conflict is counted and stops the command, and the first 20 are explained"
    with scenarios {
  (count, last_line) = each(
    (2, "2 conflicts"),
    (19, "19 conflicts"),
    (20, "20 conflicts"),
    (21, "21 conflicts, of which the first 20 are explained"),
    (1000, "1,000 conflicts, of which the first 20 are explained"),
  )
  paragraphs = List.filled_by(min(count, 20), at => operator_conflict(at + 1, count))
  with_tool(() => {
    write_file("g", ambiguous_operators(count))
    for command in ["check g", "pack g -o image", "full g -"] {
      expect run_command(command) == refused(3, "{paragraphs.join("")}g: {last_line}")
    }

    expect read_file_bytes("image") is none
  })
}

test "a conflict on %error is explained like any other" with scenarios {
  explanation = """
    g:1: shift/reduce conflict on %error
      After s %error s, with %error next, the parser could
        shift for rule 2, s : s . %error s
        reduce by rule 2, s : s %error s .
      Give %error and rule 2 a precedence, or rewrite the rules.

    g: 1 conflict
    """
  with_tool(() => {
    write_file("g", "s : NAME | s %error s ;")
    expect run_command("check g") == refused(3, explanation)
    write_file("g", "%left %error\ns : NAME | s %error s ;")
    expect run_command("check g").exit_code == 0
  })
}
