// The command line. It runs each command, and words its report or its refusal.
import cli
import io
import scan
import ./analysis
import ./automaton
import ./conflicts
import ./controller { Controller }
import ./destination { ForbiddenPlace }
import ./full { FullTables }
import ./grammar { Grammar }
import ./image
import ./job_reader
import ./lexicon { Lexicon }
import ./lexicon_writer
import ./notation
import ./packer { PageSize }
import ./recovery
import ./seal
import ./sections
import ./tables { Tables }
import ./token_parser { Mode, Rejection }

// Packs a grammar into a small image of LALR(1) tables, and parses lathe jobs from that image.
type Command =
  | rules(grammar: cli.File)  // list a grammar's rules by number
  | check(grammar: cli.File)  // explain a grammar's conflicts, if it has any
  | pack(grammar: cli.File, Pack)  // pack a grammar's tables into an image
  | run(image: cli.File, job: cli.FileOrDash, Run)  // parse a job on the controller, from an image
  | full(grammar: cli.File, job: cli.FileOrDash, Run)  // parse a job from a grammar's full tables

data Pack {
  out: cli.File,    // where to save the image
  page: PageSize?,  // fill it out to a whole number of flash pages of N bytes
}

data Run {
  trace: Bool,  // print each shift and reduction
  all: Bool,    // go on past each mistake, by the grammar's %error rules
}

Command is cli.Cli
Pack is cli.Cli { out as "-o --out IMAGE", page as "--page N" }
Run is cli.Cli

table Problem | exit_code: u8 {
  bad_job     | 1
  bad_command | 2  // This includes a file that can't be read or written.
  bad_grammar | 3
  bad_image   | 4
}

data Refusal { problem: Problem, message: Text? }

fn read_grammar(file: cli.File) -> Grammar {
  grammar = notation.read(io.read(file.path()).utf8_lossy()) catch scan.ParseError(e) {
    fail Refusal { problem: :bad_grammar, message: "{file}:{e.line}:{e.column}: {e.message}" }
  }

  if analysis.find_useless(grammar) is some(flaw) { fail flawed(file, flaw) }
  grammar
}

fn build_tables(file: cli.File, grammar: Grammar) -> FullTables {
  machine = automaton.build(grammar)
  full.build(grammar, machine) catch e {
    match e {
      analysis.Flaw(flaw) => fail flawed(file, flaw)
      full.Conflicts(found) => {
        fail conflicted(file, conflicts.explain(grammar, machine.states(grammar), found.all))
      }
    }
  }
}

fn conflicted(file: cli.File, explanation: conflicts.Explanation) -> Refusal {
  shown = explanation.paragraphs.size
  var message = explanation.paragraphs.map(paragraph => "{file}:{paragraph}\n\n").join("")
  message.add("{file}: {explanation.count.with_noun("conflict", "conflicts")}")
  if shown < explanation.count { message.add(", of which the first {shown} are explained") }
  Refusal { problem: :bad_grammar, message }
}

fn flawed(file: cli.File, flaw: analysis.Flaw) -> Refusal {
  Refusal { problem: :bad_grammar, message: "{file}:{flaw.line}: {flaw.message}" }
}

fn check(file: cli.File) {
  grammar = read_grammar(file)
  tables = build_tables(file, grammar)
  io.with_stdout(add => add("{file}: {summary(grammar, tables)}\n"))
}

fn summary(grammar: Grammar, tables: FullTables) -> Text {
  rules = (grammar.rules.size - 1).with_noun("rule", "rules")
  "{rules}, {tables.state_count()} states, no conflicts"
}

fn pack(grammar_file: cli.File, image_file: cli.File, page: PageSize?) {
  // No image is saved for a grammar whose tables were refused, as they are if it has conflicts.
  claim before destination.save(_, _) { full.build returned _ }

  // What's saved is what the packer has checked, and nothing is written in any other way.
  claim before destination.save(_, saved) { packer.pack returned saved }
  claim never uses files except [files.read, destination.save]

  // The loader takes only whole pages. Pages of one byte need no fill.
  claim before packer.pack(_, _, size) { size == (page else 1) }
  claim before destination.save(_, saved) {
    if page is some(size) { saved.size % size == 0 }
  }

  // The report can't end up in the image.
  claim before destination.save(path, _) { destination.is_standard_output(path) returned false }

  place = image_file.path()
  destination.check(place, grammar_file.path()) catch ForbiddenPlace(kind) {
    fail forbidden(image_file, kind)
  }

  grammar = read_grammar(grammar_file)
  tables = build_tables(grammar_file, grammar)
  bytes = packer.pack(grammar, tables, page else 1)
  destination.save(place, bytes) catch ForbiddenPlace(kind) { fail forbidden(image_file, kind) }

  full_size = tables.byte_size()
  percent = (100.0 * F64(bytes.size) / F64(full_size)).to_fixed(1)
  io.with_stdout(add => {
    add("{grammar_file}: {summary(grammar, tables)}\n")
    add("{image_file}: {bytes.size.with_commas()} bytes, ")
    add("{percent}% of the full tables' {full_size.with_commas()}\n")
    if page is some(size) { add("{image_file}: {page_summary(bytes, size)}\n") }
  })
}

fn forbidden(file: cli.File, place: ForbiddenPlace) -> Refusal {
  Refusal { problem: :bad_command, message: place.message.map(reason => "{file}: {reason}") }
}

fn page_summary(bytes: [u8], page: PageSize) -> Text {
  packed = image.open(bytes) catch _ { panic("a new image can be opened") }
  pages = (bytes.size / page).with_noun("page", "pages")
  spare = packed.fill_size.with_noun("byte", "bytes")
  "{pages} of {page.with_noun("byte", "bytes")}, with {spare} to spare"
}

fn run_packed(image_file: cli.File, job: cli.FileOrDash, options: Run) {
  // The job isn't even opened until the image has passed its checks.
  claim before io.open(_) { image.open returned _ }
  claim before io.open_stdin() { image.open returned _ }
  claim before io.stdin() { image.open returned _ }
  claim never uses io.reader_or_stdin
  claim never uses io.reader except [read_image]

  // Either file could be larger than memory, so neither is read whole.
  claim never uses io.read
  claim never uses io.File.read_all
  claim never uses io.Reader.read_all

  bytes = read_image(image_file)
  {
    packed = image.open(bytes)
    run_job(packed, packed.lexicon, job, options)
  } catch e {
    match e {
      seal.Damage(damage) => fail bad_image(image_file, damage.message)
      sections.Malformed(_) => fail bad_image(image_file, "the image's tables are malformed")
      else => fail e
    }
  }
}

// Stops early if the image will be refused whatever follows.
fn read_image(file: cli.File) -> List<u8> {
  var reader = io.reader(file.path()), bytes = List<u8>()
  while not seal.is_hopeless(bytes) and reader.next() is some(chunk) { bytes.extend(chunk) }
  bytes
}

fn bad_image(file: cli.File, reason: Str) -> Refusal {
  Refusal { problem: :bad_image, message: "{file}: {reason}" }
}

fn run_job<T: Tables>(tables: T, words: Lexicon, file: cli.FileOrDash, options: Run) {
  // A read can wait for ever, so there's none while a whole line is waiting to be parsed, and none
  // insists on more than the next byte, which could end one.
  claim before io.Reader.fill(reader, size) {
    not reader.buffered().has('\n') and size <= reader.buffered().size + 1
  }

  claim never uses io.Reader.next

  var (job, progress) = job_reader.open(tables, words, file.path(), options.trace)
  io.with_stdout(add => {
    verdict = job_reader.parse(
      tables,
      words,
      edit job,
      Controller(Mode { is_traced: options.trace, finds_all: options.all }, progress),
      add,
      message => io.print_error("{file}:{message}"),
    ) catch e {
      match e {
        Rejection(first) => fail bad_job("{file}:{first.message}")
        recovery.Mistakes(all) => fail bad_job("{file}: {all.summary()}")
        else => fail e
      }
    }

    add("{file}: {verdict}\n")
  })
}

fn bad_job(message: Str) -> Refusal { Refusal { problem: :bad_job, message } }

fn run_full(grammar_file: cli.File, job: cli.FileOrDash, options: Run) {
  grammar = read_grammar(grammar_file)
  tables = build_tables(grammar_file, grammar)
  bytes = lexicon_writer.lexicon_alone(grammar)
  run_job(tables, lexicon.open(bytes), job, options) catch sections.Malformed {} {
    panic("tables that were just built are well formed")
  }
}

fn perform(command: Command) {
  match command {
    :rules(file) => io.with_stdout(add => add(read_grammar(file).listing()))
    :check(file) => check(file)
    :pack(grammar, options) => pack(grammar, options.out, options.page)
    :run(packed, job, options) => run_packed(packed, job, options)
    :full(grammar, job, options) => run_full(grammar, job, options)
  }
}

fn main() -> u8 {
  command = cli.read<Command>("lathe") catch e { return cli.report(e) }
  perform(command) catch e {
    match e {
      Refusal(refusal) => {
        if refusal.message is some(message) { io.print_error(message) }
        return refusal.problem.exit_code
      }
      io.Error(error) => return io.report(Problem.bad_command.exit_code, "lathe: {error}")
    }
  }

  0
}
