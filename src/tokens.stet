// Splits a program into tokens, and reads them in order.
import scan
import ./patterns { Mistake }

pub type Kind = word | variable | number | symbol | line_end | file_end
pub data Token { kind: Kind, text: Text, line: Int }

const digits = ascii_set("0123456789")
const word_bytes = ascii_set_where(byte => byte.is_letter() or byte.is_digit() or byte == '_')
const blanks = ascii_set(" \t\r")

// A symbol comes before any that it starts with.
const symbols: List<Text> = [
  "!=",
  "<=",
  ">=",
  "=",
  "<",
  ">",
  "+",
  "-",
  "(",
  ")",
  "\{",
  "}",
  ",",
  ";",
]

fn read_token(edit input: scan.Scanner, line: Int) -> Token? {
  input.skip_while(blanks)
  if input.eat("#") { _ = input.eat_until('\n') }
  first = try input.peek()
  if input.eat("\n") { return Token { kind: :line_end, text: "", line } }
  if first is '0'..='9' {
    return Token { kind: :number, text: input.eat_while(digits), line }
  }

  if first is 'a'..='z' {
    return Token { kind: :word, text: input.eat_while(word_bytes), line }
  }

  if first is 'A'..='Z' | '_' {
    return Token { kind: :variable, text: input.eat_while(word_bytes), line }
  }

  for symbol in symbols {
    if input.eat(symbol) { return Token { kind: :symbol, text: symbol, line } }
  }

  fail Mistake { line, message: "unexpected character '{first}'" }
}

// A priority such as 1.5 never reaches the parser, so its message has to name it here. Any other
// mistake is left as it is.
fn blame_priority(mistake: Mistake, before: [Token]) -> Mistake {
  word = before.last_where(token => token.kind is :word | :line_end)
  if word?.text != "priority" { return mistake }
  Mistake { ..mistake, message: "{mistake.message} after 'priority'" }
}

// The list ends with a `file_end`, which is never passed.
pub type Tokens { all: List<Token>, position: Size = 0 }

pub fn Tokens.new(text: Str) -> Tokens {
  var input = scan.new(text.trim_prefix("\u{feff}")), all = List<Token>(), line = 1
  while (read_token(edit input, line) catch e { fail blame_priority(e, all) }) is some(token) {
    if token.kind is :line_end { line += 1 }
    all.push(token)
  }

  all.push(Token { kind: :file_end, text: "", line: all.last()?.line else 1 })
  Tokens { all }
}

pub fn Tokens.peek(self, ahead: Size = 0) -> read Token {
  @all[min(@position + ahead, @all.size - 1)]
}

pub fn Tokens.line(self) -> Int { @peek().line }

pub fn Tokens.eat(edit self, text: Str) -> Bool {
  if @peek().text != text { return false }
  @position += 1
  true
}

pub fn Tokens.is_next_across_lines(self, text: Str) -> Bool {
  var ahead = 0
  while @peek(ahead).kind is :line_end { ahead += 1 }
  @peek(ahead).text == text
}

// Like `eat`, for a word that may also begin a later line.
pub fn Tokens.eat_across_lines(edit self, text: Str) -> Bool {
  if @is_next_across_lines(text) { @skip_lines() }
  @eat(text)
}

pub fn Tokens.skip_lines(edit self) {
  while @peek().kind is :line_end { @position += 1 }
}

pub fn Tokens.mistake(self, message: Str) -> Mistake { Mistake { line: @line(), message } }

pub fn Tokens.expected(self, wanted: Str) -> Mistake {
  found = match @peek().kind {
    :line_end => "the end of the line"
    :file_end => "the end of the file"
    :word | :variable | :number | :symbol => "'{@peek().text}'"
  }

  @mistake("expected {wanted}, but found {found}")
}

pub fn Tokens.demand(edit self, text: Str) {
  if not @eat(text) { fail @expected("'{text}'") }
}

// Reads a token of one kind. `wanted` describes it for the message if it's missing.
pub fn Tokens.read(edit self, kind: Kind, wanted: Str) -> Text {
  if @peek().kind != kind { fail @expected(wanted) }
  text = copy @peek().text
  @position += 1
  text
}

pub fn Tokens.number(edit self, wanted: Str, sign: Str = "") -> Int {
  text = "{sign}{@read(:number, wanted)}"
  text.to_int() else fail @mistake("{text} doesn't fit in 64 bits")
}

// A statement ends at a semicolon, at the end of its line, or just before a closing brace.
pub fn Tokens.end_statement(edit self) {
  if not (@eat(";") or @peek().kind is :line_end | :file_end or @peek().text == "}") {
    fail @expected("the end of the line")
  }

  @skip_lines()
}

pub fn Tokens.open_block(edit self) {
  if not @eat_across_lines("\{") { fail @expected("'\{'") }
  @skip_lines()
}

test "comments and blanks are skipped, and lines are counted" {
  tokens = Tokens("\u{feff}go N2<=10 # é\r\n_")
  expect tokens.all.map(token => "{token.line} {token.kind.name} {token.text}").join("|")
    == "1 word go|1 variable N2|1 symbol <=|1 number 10|1 line_end |2 variable _|2 file_end "
  expect Tokens("\ngo é") fails Mistake { line: 2, message: "unexpected character 'é'" }
}
