// Reads an expectation file. README.md describes the language.
part each_lists

import scan
import unix
import ./expectation { Ending, Output, OwnName, Recommendation, Rounds, Shape, StatusRule }
import ./pattern { Pattern }

const keyword_bytes = ascii_set_where(c => c is 'a'..='z' | 'A'..='Z' | '0'..='9' | '_' | '-')
const digit_bytes = ascii_set("0123456789")
const label_ends = ascii_set("\"\n")
const byte_order_mark = "\u{feff}"

// `patterns` and `distinct_uses` are those of the stream that's being read, and `names` are those
// of its ending. `ignores_case` is true inside `any-case`.
type Parser {
  input: scan.Scanner,
  lines: scan.LineIndex,
  patterns: List<Pattern> = [],
  distinct_uses: Set<(Int, Text)> = Set(),
  names: NameUses = NameUses {},
  ignores_case: Bool = false,
}

pub fn parse(contents: Str) -> List<Ending> {
  text = contents.trim_prefix(byte_order_mark)
  var parser = Parser {
    input: scan.new(text, scan.Comments { line: "#" }),
    lines: scan.LineIndex.new(text),
  }

  var endings = List<Ending>(), names = Set<Text>()
  while endings.is_empty() or parser.input.skip_to_token() is not none {
    start = parser.token_start()
    ending = parser.ending()
    if not names.add(ending.name) {
      fail parser.input.error_at(start, "an earlier ending has the same name")
    }

    endings.push(ending)
  }

  endings
}

fn Parser.token_start(edit self) -> Size {
  _ = @input.skip_to_token()
  @input.offset()
}

fn Parser.ending(edit self) -> Ending {
  start = @token_start()
  if not @input.eat_keyword("ending", keyword_bytes) { fail @input.error("expected an ending") }
  name = @label()
  @input.expect_token("\{")

  var ending = Ending { name, statuses: [], stdout: Output {}, stderr: Output {} }
  var clauses = Set<Text>()
  while not @input.eat_token("}") {
    clause_start = @token_start()
    clause = @input.eat_word(keyword_bytes)
    if not clauses.add(clause) {
      fail @input.error_at(clause_start, "this ending already has `{clause}`")
    }

    match clause {
      "exit" => ending.statuses.append(@status_rules((edit parser) => parser.exit_codes()))
      "signal" => ending.statuses.append(@status_rules((edit parser) => parser.signal()))
      "stdout" => ending.stdout = @output()
      "stderr" => ending.stderr = @output()
      "discouraged" => ending.discouraged = @recommendation()
      else => {
        fail @input.error_at(
          clause_start,
          "expected exit, signal, stdout, stderr, discouraged or }",
        )
      }
    }
  }

  if ending.statuses.is_empty() {
    fail @input.error_at(start, "this ending needs an exit code or a signal")
  }

  @finish_names()
  ending
}

// Reads plain text in quotes, which has no escapes or holes.
fn Parser.label(edit self) -> Text {
  start = @token_start()
  @input.expect_token("\"")
  text = @input.eat_until_one_of(label_ends)
  if not @input.eat("\"") {
    fail @input.error_at(start, "this text has no closing quote")
  }

  text
}

fn Parser.recommendation(edit self) -> Recommendation {
  source_line = @lines.line_at(@token_start())
  @input.expect_token("(")
  reason = @label()
  @input.expect_token(")")
  Recommendation { reason, source_line }
}

// Reads one rule or more, with commas between them.
fn Parser.status_rules(
  edit self,
  read_rule: fn(edit Parser) -> StatusRule fails scan.ParseError,
) -> List<StatusRule> {
  var rules: List<StatusRule> = [read_rule(edit self)]
  while @input.eat_token(",") { rules.push(read_rule(edit self)) }
  rules
}

fn Parser.exit_codes(edit self) -> StatusRule {
  start = @token_start()
  (first, last) = @range() else fail @input.error("expected an exit code")
  (some(low), some(high)) = (u8.of(first), u8.of(last else 255))
    else fail @input.error_at(start, "exit codes are from 0 to 255")
  :exit(low, high)
}

fn Parser.signal(edit self) -> StatusRule {
  start = @token_start()
  name = @input.eat_word(keyword_bytes).lower_ascii()
  kind = unix.SignalKind.from_name(name.trim_prefix("sig"))
    else fail @input.error_at(start, "expected a signal's name, such as ABRT")
  :signal(kind)
}

// Reads N, N.. or N..M, if a number comes next.
fn Parser.range(edit self) -> (Int, Int?)? {
  start = @token_start()
  first = try @number()
  if not @input.eat_token("..") { return (first, first) }
  last = @number()
  if last is some(end) and end < first { fail @input.error_at(start, "this range is backward") }
  (first, last)
}

fn Parser.number(edit self) -> Int? {
  start = @token_start()
  digits = @input.eat_word(digit_bytes)
  if digits.is_empty() { return none }
  digits.to_int() else fail @input.error_at(start, "this number is too large")
}

fn Parser.output(edit self) -> Output {
  shape = @shape() catch TooDeep(_) { fail @input.error("this is nested too deeply") }
  Output {
    shape,
    patterns: replace(edit @patterns, []),
    distinct_uses: replace(edit @distinct_uses, Set()),
  }
}

fn Parser.shape(edit self) -> Shape {
  max_depth 500  // This is far more than a test needs, and keeps the search within the stack.

  start = @token_start()
  if @input.peek_byte() == '"' {
    line = pattern.parse(edit @input, @lines.line_at(start))
    @note_uses(line, @patterns.size)
    @patterns.push(Pattern { ..line, ignores_case: @ignores_case })
    return :line(@patterns.size - 1)
  }

  if @input.peek_byte() == '{' { return :sequence(@block()) }

  match @input.eat_word(keyword_bytes) {
    "optional" => :repeat(@shape(), 0, 1, Frozen.of(Rounds {}))
    "repeat" => @repetition(can_overlap: false)
    "overlapping" => @repetition(can_overlap: true)
    "one-of" => {
      choices = @block()
      if choices.is_empty() {
        fail @input.error_at(start, "one-of needs at least one choice")
      }

      :one_of(choices)
    }
    "unordered" => :unordered(@members())
    "interleaved" => :interleaved(@members())
    "any-case" => {
      outer = replace(edit @ignores_case, true)
      inner = @shape()
      @ignores_case = outer
      inner
    }
    "recommended" => {
      omitted = Shape.miss(@recommendation())
      :one_of([@shape(), omitted])
    }
    "discouraged" => {
      miss = Shape.miss(@recommendation())
      :sequence([miss, @shape()])
    }
    else => fail @input.error_at(start, expected_shape)
  }
}

const expected_shape = "expected a quoted line, a block, optional, repeat, overlapping, one-of, "
  + "unordered, interleaved, any-case, recommended or discouraged"

// Reads what follows `repeat` or `overlapping`.
fn Parser.repetition(edit self, can_overlap: Bool) -> Shape {
  (least, most) = @range() else (0, none)
  own_names = @begin_each()
  body = @shape()
  @end_each(own_names)
  :repeat(body, least, most, Frozen.of(Rounds {
    can_overlap,
    own_names: own_names.sorted_by(own => own.name),
  }))
}

fn Parser.block(edit self) -> List<Shape> { @written_block().map(((_, shape)) => shape) }

// Reads a block whose order doesn't matter. Members that are written alike all become the first of
// them, so that the search can see that swapping them changes nothing.
fn Parser.members(edit self) -> List<Shape> {
  var first_written = Map<Str, Shape>(), members = List<Shape>()
  for (source, shape) in @written_block() {
    members.push(first_written.get_or_insert(source, shape))
  }

  members
}

// Returns each shape in a pair of braces, with the text that it was read from.
fn Parser.written_block(edit self) -> List<(Str, Shape)> {
  opening = @token_start()
  @input.expect_token("\{")
  var shapes = List<(Str, Shape)>()
  while not @input.eat_token("}") {
    if @input.is_at_end() { fail @input.error_at(opening, "this brace is never closed") }
    start = @input.offset()
    shape = @shape()
    shapes.push((@input.text_since(start), shape))
  }

  shapes
}
