// Splits a file into statements, which both the standing orders and the record are made of.
//
// A statement is a line of bare words and quotations, with commas between them wherever they help.
// After a comma, or inside a quotation, it may run on to lines that are indented further than its
// first. That way a stray comma or quotation mark can't swallow the next statement.
import scan
import unicode

// Something in a file that the clerk has to correct.
pub data Mistake { line: Int, message: Text }

type Token = bare(Text) | quoted(Text)

// A statement is read from left to right, and `next` is the first token that hasn't been read.
pub type Statement {
  pub readonly line: Int,
  tokens: List<Token>,
  commas: Set<Size>,  // These are the positions of the tokens that follow a comma.
  next: Size = 0,
}

const blanks = ascii_set(" ")
const separators = ascii_set(" ,\"#")
const quotation_stops = ascii_set("\"\\")

pub fn split(file: [u8]) -> List<Statement> {
  lines = decode_lines(file)
  var statements = List<Statement>(), at = 0
  while at < lines.size {
    statement = read_statement(lines, edit at)
    if not statement.is_finished() { statements.push(statement) }
  }

  statements
}

fn decode_lines(file: [u8]) -> List<Text> {
  var lines = List<Text>()
  for bytes in file.split('\n') {
    line = lines.size + 1
    text = (bytes.strip_suffix("\r") else bytes).utf8()
      else fail Mistake { line, message: "this line isn't UTF-8 text" }
    if text.char_list().any(c => c != '\t' and c.is_unsafe_to_print()) {
      fail Mistake { line, message: "this line has a control character in it" }
    }

    lines.push(as_seen(text))
  }

  lines
}

// Names and quoted words are compared letter for letter, so what looks the same has to be spelled
// the same, even if it was pasted from a word processor.
fn as_seen(line: Str) -> Text {
  var seen = ""
  for c in line.chars {
    if not is_invisible(c) {
      seen.push_char(if c.is_space() { ' ' } else { c })
    }
  }

  unicode.nfc(seen)
}

// These only say where a line may break, apart from the last, which is a byte-order mark.
fn is_invisible(c: Char) -> Bool { c is '\u{ad}' | '\u{200b}' | '\u{2060}' | '\u{feff}' }

// Reads the statement that begins on line `at`, and leaves `at` on the line after it.
fn read_statement(lines: [Text], edit at: Int) -> Statement {
  margin = indent(lines[at])
  var statement = Statement { line: at + 1, tokens: [], commas: Set() }
  var scanner = scan.new(lines[at])
  loop {
    scanner.skip_while(blanks)
    if scanner.is_at_end() or scanner.eat("#") {
      at += 1
      ends_with_comma = statement.commas.has(statement.tokens.size)
      if not ends_with_comma or at == lines.size or indent(lines[at]) <= margin { return statement }
      scanner = scan.new(lines[at])
      continue
    }

    if scanner.eat(",") {
      statement.commas.add(statement.tokens.size)
      continue
    }

    if not scanner.eat("\"") {
      statement.tokens.push(:bare(scanner.eat_until_one_of(separators)))
      continue
    }

    line = at + 1
    var text = ""
    while not read_quotation(edit scanner, edit text) {
      at += 1
      if at == lines.size or indent(lines[at]) <= margin {
        fail Mistake {
          line,
          message: "this quotation isn't closed, or its next line isn't indented",
        }
      }

      scanner = scan.new(lines[at])
      text.push(' ')
    }

    statement.tokens.push(:quoted(text.words().list().join(" ")))
  }
}

fn indent(line: Str) -> Int { line.size - line.trim_start().size }

// Adds what this line has of a quotation to `text`, and returns whether the quotation closed.
fn read_quotation(edit scanner: scan.Scanner, edit text: Text) -> Bool {
  loop {
    text.add(scanner.eat_until_one_of(quotation_stops))
    if scanner.eat("\"") { return true }
    if not scanner.eat("\\") { return false }
    text.add(
      if scanner.eat("\"") {
        "\""
      } else {
        _ = scanner.eat("\\")
        "\\"
      }
    )
  }
}

pub fn Statement.is_finished(self) -> Bool { @next == @tokens.size }

pub fn Statement.is_at_comma(self) -> Bool { @commas.has(@next) }

pub fn Statement.mistake(self, message: Str) -> Mistake { Mistake { line: @line, message } }

pub fn Statement.expected(self, wanted: Str) -> Mistake {
  @mistake(match @tokens.get(@next) {
    some(:bare(text)) => "expected {wanted}, but found `{text}`"
    some(:quoted(text)) => "expected {wanted}, but found \"{text}\""
    none => "expected {wanted}, but the line ends"
  })
}

// Reads these keywords if all of them come next, and otherwise reads nothing.
pub fn Statement.eat(edit self, keywords: Str) -> Bool {
  var at = @next
  for keyword in keywords.words() {
    if not (@tokens.get(at) is some(:bare(text)) and text == keyword) { return false }
    at += 1
  }

  @next = at
  true
}

pub fn Statement.keyword(edit self, keywords: Str) {
  if not @eat(keywords) { fail @expected("`{keywords}`") }
}

// Reads the next token if it's a bare word that `parse` accepts.
pub fn Statement.eat_parsed<T: Owned>(edit self, parse: fn(Str) -> T?) -> T? {
  some(:bare(text)) = @tokens.get(@next) else return none
  value = try parse(text)
  @next += 1
  value
}

pub fn Statement.word(edit self, wanted: Str) -> Text {
  @eat_parsed<Text>(text => some(text)) else fail @expected(wanted)
}

pub fn Statement.eat_count(edit self) -> Size? {
  @eat_parsed(text => Size.of(try text.parse_digits(10)))
}

pub fn Statement.count(edit self, wanted: Str) -> Size { @eat_count() else fail @expected(wanted) }

pub fn Statement.eat_quotation(edit self) -> Text? {
  some(:quoted(text)) = @tokens.get(@next) else return none
  if text.is_empty() {
    fail @mistake("there are no words between the quotation marks")
  }

  @next += 1
  text
}

pub fn Statement.quotation(edit self, wanted: Str) -> Text {
  @eat_quotation() else fail @expected("{wanted} in quotation marks")
}

pub fn Statement.word_or_quotation(edit self, wanted: Str) -> Text {
  @eat_quotation() else @word(wanted)
}

pub fn Statement.finish(self) {
  if not @is_finished() { fail @expected("the end of the line") }
}
