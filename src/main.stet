// The command line. Only this module reads files or prints.
import cli
import io
import scan
import ./analysis
import ./automaton
import ./conflicts
import ./controller
import ./full { FullTables }
import ./grammar { Grammar }
import ./lexicon { Lexicon }
import ./lexicon_writer
import ./notation
import ./sections
import ./tables { Tables }

// Packs a grammar into a small image of LALR(1) tables, and parses lathe jobs from that image.
type Command =
  | rules(grammar: cli.File)  // list a grammar's rules by number
  | check(grammar: cli.File)  // explain a grammar's conflicts, if it has any
  | full(grammar: cli.File, job: cli.FileOrDash, Run)  // parse a job from a grammar's full tables

data Run {
  trace: Bool,  // print each shift and reduction
}

Command is cli.Cli
Run is cli.Cli

table Problem | exit_code: u8 {
  bad_job     | 1
  bad_grammar | 3
}

// A file that can't be read or written has the same code as a wrong command line.
const file_error_code = 2

data Refusal { problem: Problem, message: Text }

fn read_grammar(file: cli.File) -> Grammar {
  grammar = notation.read(io.read(file.path()).utf8_lossy()) catch scan.ParseError(e) {
    fail Refusal { problem: :bad_grammar, message: "{file}:{e.line}:{e.column}: {e.message}" }
  }

  if analysis.find_useless(grammar) is some(flaw) { fail flawed(file, flaw) }
  grammar
}

fn build_tables(file: cli.File, grammar: Grammar) -> FullTables {
  states = automaton.build(grammar)
  full.build(grammar, states) catch e {
    match e {
      analysis.Flaw(flaw) => fail flawed(file, flaw)
      full.Conflicts(found) => {
        paragraphs = conflicts.explain(grammar, states, found.all)
        message = paragraphs.map(paragraph => "{file}:{paragraph}\n\n").join("")
          + "{file}: {paragraphs.size.with_noun("conflict", "conflicts")}"
        fail Refusal { problem: :bad_grammar, message }
      }
    }
  }
}

fn flawed(file: cli.File, flaw: analysis.Flaw) -> Refusal {
  Refusal { problem: :bad_grammar, message: "{file}:{flaw.line}: {flaw.message}" }
}

fn check(file: cli.File) {
  grammar = read_grammar(file)
  state_count = build_tables(file, grammar).rows.size
  rules = (grammar.rules.size - 1).with_noun("rule", "rules")
  Console.print("{file}: {rules}, {state_count} states, no conflicts")
}

fn run_job<T: Tables>(tables: T, words: Lexicon, file: cli.FileOrDash, options: Run) {
  job = io.reader_or_stdin(file.path()).read_all()
  io.with_stdout(add => {
    summary = controller.run(tables, words, job, options.trace, add) catch controller.Rejection(e) {
      fail Refusal { problem: :bad_job, message: "{file}:{e.message}" }
    }

    add("{file}: {summary}\n")
  })
}

fn run_full(grammar_file: cli.File, job: cli.FileOrDash, options: Run) {
  grammar = read_grammar(grammar_file)
  tables = build_tables(grammar_file, grammar)
  bytes = lexicon_writer.lexicon_alone(grammar)
  var reader = sections.Reader(bytes)
  run_job(tables, lexicon.read(edit reader), job, options) catch sections.Malformed {} {
    panic("tables that were just built are well formed")
  }
}

fn perform(command: Command) {
  match command {
    :rules(file) => io.with_stdout(add => add(read_grammar(file).listing()))
    :check(file) => check(file)
    :full(grammar, job, options) => run_full(grammar, job, options)
  }
}

fn main() -> u8 {
  command = cli.read<Command>("lathe") catch e { return cli.report(e) }
  perform(command) catch e {
    match e {
      Refusal(refusal) => {
        io.print_error(refusal.message)
        return refusal.problem.exit_code
      }
      io.Error(error) => return io.report(file_error_code, "lathe: {error}")
    }
  }

  0
}
