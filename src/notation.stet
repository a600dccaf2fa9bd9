// Reads a grammar, in a notation that's close to yacc's:
//
//   %left "+" "-"          # Each line binds more tightly than those above it.
//   %right negation
//   sum : NUMBER | sum "+" sum | sum "-" sum | "-" sum %prec negation ;
//
// The first rule's left side is the start symbol.
import scan { Scanner }
import ./grammar { Associativity, Grammar, Precedence, Rule, Symbol, start_rule }
import ./terminals { Builtin, error_title, first_literal, word_bytes, word_starts }

// A name, `%error` or a literal with its quotes, and where the text has it.
data Mention { name: Str, offset: Size }

data Alternative { left: Mention, right: List<Mention>, precedence: Mention?, offset: Size }

// A grammar as it's written, before its names are looked up.
data Draft { alternatives: List<Alternative>, precedences: Map<Text, Precedence> }

pub fn read(text: Str) -> Grammar fails scan.ParseError {
  var scanner = scan.new(text, scan.Comments { line: "#" })
  var draft = Draft { alternatives: [], precedences: Map() }
  while scanner.skip_to_token() is some(first) {
    if first == '%' {
      read_precedences(edit scanner, edit draft.precedences)
    } else {
      draft.alternatives.append(read_alternatives(edit scanner))
    }
  }

  if draft.alternatives.is_empty() { fail scanner.error("the grammar has no rules") }
  resolve(draft, scanner)
}

// Reads a declaration such as `%left "+" "-"`, which ends with its line.
fn read_precedences(edit scanner: Scanner, edit precedences: Map<Text, Precedence>) {
  start = scanner.offset()
  scanner.expect_token("%")
  associativity = Associativity.from_name(scanner.eat_while(word_bytes))
    else fail scanner.error_at(start, "expected %left, %right or %nonassoc")

  level = precedences.size
  loop {
    scanner.skip_while(ascii_set(" \t\r"))
    if scanner.peek_byte() is none | some('\n' | '#') { break }
    mention = read_mention(edit scanner) else fail scanner.error("expected a token or a name")
    if precedences.has(mention.name) {
      fail scanner.error_at(mention.offset, "{mention.name} already has a precedence")
    }

    precedences[mention.name] = Precedence { level, associativity }
  }

  if precedences.size == level { fail scanner.error("expected a token or a name") }
}

// Reads `name : … | … ;`.
fn read_alternatives(edit scanner: Scanner) -> List<Alternative> {
  left = read_mention(edit scanner) else fail scanner.error("expected the name of a rule")
  if left.name.starts_with("\"") or Builtin.all.any(builtin => builtin.title == left.name) {
    fail scanner.error_at(left.offset, "{left.name} is a token, so it can't have rules")
  }

  scanner.expect_token(":")
  var alternatives = [read_alternative(edit scanner, left)].list()
  while scanner.eat_token("|") { alternatives.push(read_alternative(edit scanner, left)) }
  scanner.expect_token(";")
  alternatives
}

fn read_alternative(edit scanner: Scanner, left: Mention) -> Alternative {
  _ = scanner.skip_to_token()
  offset = scanner.offset()
  var right = List<Mention>(), precedence: Mention? = none
  if not scanner.eat_keyword("%empty", word_bytes) {
    while read_mention(edit scanner) is some(mention) { right.push(mention) }
    if right.is_empty() { fail scanner.error("expected a token, a name or %empty") }
  }

  if right.last() is some(last) and scanner.eat_token(":") {
    fail scanner.error_at(last.offset, "expected `;` before this rule")
  }

  if scanner.eat_keyword("%prec", word_bytes) {
    precedence = read_mention(edit scanner) else fail scanner.error("expected a token or a name")
  }

  Alternative { left, right, precedence, offset }
}

// Returns none unless a name, `%error` or a literal comes next.
fn read_mention(edit scanner: Scanner) -> Mention? {
  first = try scanner.skip_to_token()
  offset = scanner.offset()
  if word_starts.has(first) {
    return Mention { name: scanner.eat_while(word_bytes), offset }
  }

  if scanner.eat_keyword(error_title, word_bytes) { return Mention { name: error_title, offset } }
  if not scanner.eat("\"") { return none }

  spelling = scanner.eat_until_one_of(ascii_set("\"\n"))
  if not scanner.eat("\"") {
    fail scanner.error_at(offset, "this literal has no closing quote")
  }

  if not terminals.is_literal(spelling) {
    fail scanner.error_at(offset, "a literal is either one word, or punctuation other than #")
  }

  Mention { name: scanner.text_since(offset), offset }
}

// Numbers the symbols and the rules. The scanner is only for placing errors.
fn resolve(draft: Draft, scanner: Scanner) -> Grammar {
  var symbols = Map<Text, Symbol>()
  for builtin in Builtin.all { symbols[builtin.title] = Int(builtin) }
  for alternative in draft.alternatives {
    for mention in alternative.right {
      if mention.name.starts_with("\"") { _ = symbols.get_or_insert(mention.name, symbols.size) }
    }
  }

  literals = symbols.keys()[first_literal..].map(name => "{name.trim_chars("\"")}")
  if draft.alternatives.any(each => each.right.any(mention => mention.name == error_title)) {
    symbols[error_title] = symbols.size
  }

  terminal_names = symbols.keys()
  top = symbols.size
  symbols["$accept"] = top
  for alternative in draft.alternatives {
    left = alternative.left
    if draft.precedences.has(left.name) {
      fail scanner.error_at(left.offset, "{left.name} has a precedence, so it can't have rules")
    }

    _ = symbols.get_or_insert(left.name, symbols.size)
  }

  precedences = terminal_names.map(name => draft.precedences.get(name))
  lines = scan.LineIndex.new(scanner.text)
  var rules = List<Rule>()
  rules.insert(start_rule, Rule { left: top, right: [top + 1], precedence: none, line: 1 })
  for alternative in draft.alternatives {
    right = alternative.right.map(mention => {
      symbols.get(mention.name)
        else fail scanner.error_at(mention.offset, "{mention.name} has no rules")
    })

    // As in yacc, a rule that has no %prec takes the precedence of its last token.
    var precedence: Precedence? = none
    if alternative.precedence is some(mention) {
      precedence = draft.precedences.get(mention.name)
        else fail scanner.error_at(mention.offset, "{mention.name} has no precedence")
    } else if right.last_where(symbol => symbol < top) is some(terminal) {
      precedence = precedences[terminal]
    }

    left = symbols[alternative.left.name]
    rules.push(Rule { left, right, precedence, line: lines.line_at(alternative.offset) })
  }

  var rules_of = List.filled(symbols.size, List<Int>())
  for number, rule in rules { rules_of[rule.left].push(number) }
  Grammar { names: symbols.keys(), literals, precedences, rules, rules_of }
}
