// A pattern describes one line of output, as in "opened {handle:digits}". This module has its type
// and its syntax.
import scan

// What a hole can stand for.
pub table Kind | can_be_empty: Bool {
  text         | true
  word         | false
  digits       | false
  hex          | false
}

pub fn Kind.allows(self, byte: u8) -> Bool {
  match self {
    :text => true
    :word => byte is not ' ' | '\t'..='\r'
    :digits => byte is '0'..='9'
    :hex => byte is '0'..='9' | 'a'..='f' | 'A'..='F'
  }
}

pub fn Kind.describes(self, value: [u8]) -> Bool {
  (@can_be_empty or not value.is_empty()) and value.all(byte => @allows(byte))
}

// A literal is never empty.
pub type Piece = literal(List<u8>) | wildcard(Kind) | named(Text, Kind)

// `source` is the pattern as it was written, with its quotes, on the line `source_line`.
// `ignores_case` is about its literals. A name's value is always compared byte for byte.
pub data Pattern { pieces: List<Piece>, source: Text, source_line: Int, ignores_case: Bool = false }

// Returns each of the pattern's names once, in sorted order.
pub fn Pattern.names(self) -> List<Text> {
  var names = Set<Text>()
  for piece in @pieces {
    if piece is :named(name, _) { names.add(name) }
  }

  names.keys().sorted()
}

pub const name_bytes = ascii_set_where(c => c is 'a'..='z' | 'A'..='Z' | '0'..='9' | '_')
const special_bytes = ascii_set("\"\\\{\n")

// Reads a pattern in double quotes, which starts on the line `source_line`.
pub fn parse(edit input: scan.Scanner, source_line: Int) -> Pattern {
  start = input.offset()
  input.expect_token("\"")
  var pieces = List<Piece>(), literal = List<u8>()
  loop {
    literal.extend(input.eat_until_one_of(special_bytes))
    if input.eat("\\") {
      literal.push(parse_escape(edit input))
      continue
    }

    if not literal.is_empty() { pieces.push(:literal(replace(edit literal, []))) }
    if input.eat("\"") {
      return Pattern { pieces, source: input.text_since(start), source_line }
    }

    if not input.eat("\{") {
      fail input.error_at(start, "this pattern has no closing quote")
    }

    pieces.push(parse_hole(edit input))
  }
}

// Reads what follows a backslash.
fn parse_escape(edit input: scan.Scanner) -> u8 {
  start = input.offset()
  match input.next() {
    some('"') => '"'
    some('\\') => '\\'
    some('{') => '{'
    some('}') => '}'
    some('t') => '\t'
    some('r') => '\r'
    some('x') => {
      byte = parse_hex_digit(edit input) * 16 + parse_hex_digit(edit input)
      if byte == '\n' {
        fail input.error_at(start, "a line can't contain a line feed")
      }

      byte
    }
    else => fail input.error_at(start, `expected one of " \ { } t r x after the backslash`)
  }
}

fn parse_hex_digit(edit input: scan.Scanner) -> u8 {
  start = input.offset()
  digit = input.next()?.to_digit(16) else fail input.error_at(start, "expected a hex digit")
  u8(digit)
}

// Reads what follows an opening brace.
fn parse_hole(edit input: scan.Scanner) -> Piece {
  name = input.eat_while(name_bytes)
  if name.is_empty() {
    fail input.error(`expected a name or _ (for a plain brace, write \{)`)
  }

  var kind = Kind.text
  if input.eat(":") {
    start = input.offset()
    kind = Kind.from_name(input.eat_while(name_bytes))
      else fail input.error_at(start, "expected text, word, digits or hex")
  }

  if not input.eat("}") { fail input.error("expected } to close the hole") }
  if name == "_" { :wildcard(kind) } else { :named(name, kind) }
}
