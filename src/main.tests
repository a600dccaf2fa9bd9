// Runs the real main on a simulated machine. The tests that do so are in main_*.tests, by command.
import server/scenarios { CommandResult, read_file_bytes, run_command, write_file }

pub const moves = """
  job : %empty | job move NEWLINE ;
  move : "rapid" "x" NUMBER | "cut" "z" NUMBER ;
  """

pub fn with_tool(scene: fn()) {
  scenarios.run(main, autostart: false, files: [("moves", moves)], scene)
}

pub fn refused(exit_code: u8, message: Str) -> CommandResult {
  CommandResult { exit_code, stderr: "{message}\n" }
}

// These are the commands that parse a job by `moves`.
pub fn each_parser() -> Str { each("full moves", "run image") }

// Packs `moves`, and returns its image.
pub fn pack_moves() -> List<u8> {
  expect run_command("pack moves -o image").exit_code == 0
  read_file_bytes("image") else panic("pack saves its image")
}

pub const passes = """
  %left "+"
  job : %empty | job line ;
  line : "cut" "x" value NEWLINE
       | "pass" NUMBER NEWLINE job "end" NEWLINE
       | "pass" %error NEWLINE job "end" NEWLINE
       | %error NEWLINE ;
  value : NUMBER | "(" value ")" | value "+" value ;
  """

// This has each kind of precedence.
pub const formulas = """
  %nonassoc "<"
  %left "-"
  %right "^"
  %right negation
  job : %empty | job value NEWLINE ;
  value : NUMBER | value "<" value | value "-" value
        | value "^" value | "-" value %prec negation ;
  job : job %error NEWLINE ;    # A name can have its rules in several places.
  """

// Both the full tables and the image have to give this answer.
pub fn expect_answer(grammar: Str, options: Str, job: Str, answer: CommandResult) {
  with_tool(() => {
    write_file("moves", grammar)
    _ = pack_moves()
    expect run_command("full moves - {options}", input: job) == answer
    expect run_command("run image - {options}", input: job) == answer
  })
}
