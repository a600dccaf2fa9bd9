// What a token can be. The grammar's reader and the controller's tokeniser both go by this.

// The terminals that every grammar has, which take the first numbers. Its literals follow them.
// No rule can name the first two. `invalid` stands for a character that begins no token, so a job
// that has one is stopped there like any other bad job.
pub table Builtin | title: Str {
  end             | "the end of the job"
  invalid         | "an invalid token"
  newline         | "NEWLINE"
  name            | "NAME"
  number          | "NUMBER"
  string          | "STRING"
}

pub const first_literal = Builtin.all.size

// The token that stands for a mistake. No job contains it. It's a terminal only if a rule uses it,
// and then it follows the literals, so it changes no other terminal's number.
pub const error_title = "%error"

// No rule names the first two terminals, so only forged tables would shift one.
pub inline fn can_be_shifted(terminal: u32) -> Bool {
  terminal != Int(Builtin.end) and terminal != Int(Builtin.invalid)
}

// Whether traces and messages show how the job spells this terminal, after its title.
pub inline fn is_spelled_out(terminal: u32) -> Bool {
  Builtin.all.get(terminal) is some(:name | :number | :string)
}

pub const word_starts = ascii_set_where(c => c is 'a'..='z' | 'A'..='Z' | '_')
pub const word_bytes = ascii_set_where(c => c is 'a'..='z' | 'A'..='Z' | '_' | '0'..='9')

// This leaves out `"` and `#`, which begin a string and a comment.
pub const punctuation = ascii_set("!$%&'()*+,-./:;<=>?@[\\]^`\{|}~")

// A literal is either a keyword or a run of punctuation, since the tokeniser finds nothing else.
pub fn is_literal(spelling: [u8]) -> Bool {
  first = spelling.first() else return false
  spelling.skip(0, if word_starts.has(first) { word_bytes } else { punctuation }) == spelling.size
}

test is_literal {
  "G01" => true
  "_"   => true
  "<="  => true
  ""    => false
  "1st" => false
  "a-b" => false
  "+#"  => false
}
