fn pieces_of(source: Str) -> List<Piece> {
  var input = scan.new(source)
  parse(edit input, 1).pieces
}

fn error_in(source: Str) -> Text {
  _ = pieces_of(source) catch e { return "{e.column}: {e.message}" }
  "no error"
}

test "a pattern is literals and holes" {
  expect pieces_of(`""`).is_empty()
  expect pieces_of(`" a # b}"`) == [:literal(" a # b}".bytes)]
  expect pieces_of(`"id {id:digits}{_} {rest}"`) == [
    :literal("id ".bytes),
    :named("id", :digits),
    :wildcard(:text),
    :literal(" ".bytes),
    :named("rest", :text),
  ]
}

test "escapes stand for bytes" {
  expect pieces_of(`"\"\\\{\}\t\r\x00\xfF"`) == [:literal(['"', '\\', '{', '}', 9, 13, 0, 255])]
}

test "a mistake is reported with its column" {
  expect error_in(`"abc`) == "1: this pattern has no closing quote"
  expect error_in("\"a\nb\"") == "1: this pattern has no closing quote"
  expect error_in(`"{}"`) == `3: expected a name or _ (for a plain brace, write \{)`
  expect error_in(`"{a b}"`) == "4: expected } to close the hole"
  expect error_in(`"{a:float}"`) == "5: expected text, word, digits or hex"
  expect error_in(`"\n"`) == `3: expected one of " \ { } t r x after the backslash`
  expect error_in(`"\x4"`) == "5: expected a hex digit"
  expect error_in(`"\x0a"`) == "3: a line can't contain a line feed"
}
