import ./one_ending { ending_with, output_of }

fn shape_of(source: Str) -> Shape { output_of(source).shape }

fn error_in(text: Str) -> Text {
  _ = parse(text) catch e { return "{e.line}:{e.column}: {e.message}" }
  "no error"
}

fn error_in_clause(clause: Str) -> Text { error_in("ending \"e\" \{\n{clause}\n}") }

test "each ending has its own statuses and streams" {
  endings = parse(
    [
      `# Two ways to finish.`,
      `ending "works" { exit 0 stdout { "a # b" } }  # no errors`,
      `ending "gives up" {`,
      `  discouraged ("should work") stderr "no"`,
      `  exit 1, 3..5, 200.. signal ABRT, SIGSEGV`,
      `}`,
    ].join("\n")
  )

  expect endings.map(ending => ending.name) == ["works", "gives up"]
  expect endings[0].statuses == [:exit(0, 0)]
  expect endings[0].stdout.patterns
    == [Pattern { pieces: [:literal("a # b".bytes)], source: `"a # b"`, source_line: 2 }]
  expect endings[0].stderr == Output {} and endings[1].stdout == Output {}
  expect endings[1].stderr.shape == :line(0)
  expect endings[1].statuses
    == [:exit(1, 1), :exit(3, 5), :exit(200, 255), :signal(:abrt), :signal(:segv)]
  expect endings[1].discouraged == Recommendation { reason: "should work", source_line: 4 }
}

test "each way to arrange lines" {
  expect shape_of(`{ "a" {} "b" }`) == :sequence([:line(0), :sequence([]), :line(1)])
  expect shape_of(`optional "a"`) == :repeat(:line(0), 0, 1, Frozen.of(Rounds {}))
  expect shape_of(`one-of { "a" "b" }`) == :one_of([:line(0), :line(1)])
  expect shape_of(`unordered { "a" "b" "a" }`) == :unordered([:line(0), :line(1), :line(0)])
  expect shape_of(`interleaved { "a" "b" }`) == :interleaved([:line(0), :line(1)])

  miss = Shape.miss(Recommendation { reason: "why", source_line: 1 })
  expect shape_of(`recommended ("why") "a"`) == :one_of([:line(0), miss])
  expect shape_of(`discouraged ("why") "a"`) == :sequence([miss, :line(0)])
}

test "`repeat` and `overlapping` take the same counts" {
  keyword = each("repeat", "overlapping")
  rounds = Frozen.of(Rounds { can_overlap: keyword == "overlapping" })
  expect shape_of(keyword + ` "a"`) == :repeat(:line(0), 0, none, rounds)
  expect shape_of(keyword + ` 3 "a"`) == :repeat(:line(0), 3, 3, rounds)
  expect shape_of(keyword + ` 1.. "a"`) == :repeat(:line(0), 1, none, rounds)
  expect shape_of(keyword + ` 2..5 "a"`) == :repeat(:line(0), 2, 5, rounds)
}

test "`any-case` arranges lines as the shape inside it does" {
  source =
    each(`"a"`, `{}`, `repeat 2 each (a) "{a}"`, `unordered { "a" recommended ("r") "b" "a" }`)
  expect shape_of(each("any-case ", "any-case any-case ") + source) == shape_of(source)
}

// Returns the letters of the one-letter patterns that ignore case, on both streams.
fn covered_in(clauses: Str) -> Text {
  ending = parse(ending_with(clauses))[0]
  covered = (ending.stdout.patterns + ending.stderr.patterns).filter(line => line.ignores_case)
  covered.map(line => line.source[1..2]).join("")
}

test covered_in {
  `stdout { "a" any-case "b" "c" }`                    => "b"
  `stdout any-case { "a" any-case "b" "c" }`           => "abc"
  `stdout any-case "a" stderr "b"`                     => "a"
  `stdout { any-case {} "a" repeat any-case"b" }`      => "b"
  `stderr any-case repeat one-of { "a" optional "b" }` => "ab"
}

test "the message for a missing or unknown shape names `any-case`" {
  expect error_in_clause("stdout any-case") == "3:1: {expected_shape}"
  expect error_in_clause(`stdout any-cases "a"`) == "2:8: {expected_shape}"
  expect error_in(`ending "ok" { exit 0 stdout { "a" optional } }`).contains(", any-case, ")
  expect error_in_clause("stdout " + "any-case ".repeat(9999))
    .ends_with("this is nested too deeply")
}

test "a mistake is reported with its place" {
  expect error_in("# nothing\n") == "2:1: expected an ending"
  expect error_in(`ending "a" { exit 0 } ending "a" { exit 1 }`)
    == "1:23: an earlier ending has the same name"
  expect error_in(`ending "a`) == "1:8: this text has no closing quote"
  expect error_in(`ending "a" { exit 0 stdout { "a"`) == "1:28: this brace is never closed"
  expect error_in_clause("") == "1:1: this ending needs an exit code or a signal"
  expect error_in_clause("stdout \{} stdout \{}") == "2:11: this ending already has `stdout`"
  expect error_in_clause("stdin") == "2:1: expected exit, signal, stdout, stderr, discouraged or }"
  expect error_in_clause("exit -1") == "2:6: expected an exit code"
  expect error_in_clause(each("exit 256", "exit 1..256")) == "2:6: exit codes are from 0 to 255"
  expect error_in_clause("exit 2..1") == "2:6: this range is backward"
  expect error_in_clause("exit 99999999999999999999") == "2:6: this number is too large"
  expect error_in_clause("signal 9") == "2:8: expected a signal's name, such as ABRT"
  expect error_in_clause("stdout one-of \{}") == "2:8: one-of needs at least one choice"
  expect error_in_clause(`stdout maybe "a"`) == "2:8: {expected_shape}"
  expect error_in_clause("stdout " + "\{".repeat(9999)).ends_with("this is nested too deeply")
}

fn own_names_of(source: Str) -> List<Text> {
  :repeat(_, _, _, rounds) = shape_of(source) else panic("expected a repeat")
  rounds.own_names.map(own => if own.is_distinct { "{own.name}!" } else { own.name })
}

test "`each` may follow a repeat's count" {
  start = each("repeat", "overlapping") + each(" ", " 2 ", " 1.. ", " 1..2 ")
  expect own_names_of(start + `each (size, distinct id) "{id}{size}"`) == ["id!", "size"]
  expect own_names_of(start + `each(1,distinct_2)"{1}{distinct_2}"`) == ["1", "distinct_2"]
}

test "`distinct` is itself a name unless another follows it" {
  expect own_names_of(`repeat each (distinct, a) "{a}{distinct}"`) == ["a", "distinct"]
  expect own_names_of(`repeat each (distinct distinct) "{distinct}"`) == ["distinct!"]
  expect own_names_of("repeat each (distinct # why\n a) \"\{a}\"") == ["a!"]
}

fn error_in_list(list: Str) -> Text { error_in_clause("stdout repeat each {list} \"\{a}\"") }

test error_in_list {
  "()"              => "2:20: each needs at least one name"
  "a"               => "2:20: expected `(`"
  "(a,)"            => "2:23: expected a name"
  "(a b)"           => "2:23: expected `)`"
  "(_)"             => "2:21: `_` isn't a name, so it can't be listed"
  "(a, distinct _)" => "2:33: `_` isn't a name, so it can't be listed"
  "(a, distinct a)" => "2:33: `a` is listed twice"
  "(a, b)"          => "2:24: `b` is listed, but no pattern in this shape uses it"
}

test "a listed name has to be used in its own shape, and can't be listed again there" {
  expect error_in_clause(`stdout { repeat each (a) "x" repeat each (a) "{a}" }`)
    == "2:23: `a` is listed, but no pattern in this shape uses it"
  expect error_in_clause(`stdout repeat each (a) { "{a}" overlapping each (a) "{a}" }`)
    == "2:50: `a` is listed by an enclosing each too"
}

test "an ending can't also use a listed name where no `each` lists it" {
  listing = `repeat each (a) "{a}"`
  text = each(
    "stdout \{\n{listing}\n\"\{a}\" }",
    "stdout\n{listing}\nstderr repeat \"\{a:hex}\"",
    "stderr\n{listing}\nstdout repeat each (b) \"\{a}\{b}\"",
  )
  expect error_in_clause(text + " exit 0")
    == "3:14: `a` is listed here, but line 4 uses it where no each lists it"
  expect error_in_clause("stdout \{ \"\{a}\"\n{listing} } exit 0")
    == "3:14: `a` is listed here, but line 2 uses it where no each lists it"
}

test "shapes that aren't inside one another may list a name, and other endings may use it" {
  listing = `repeat each (a) "{a}"`
  first = "ending \"1\" \{ exit 0 stdout \{ {listing} {listing} } stderr {listing} }"
  second = `ending "2" { exit 0 stdout "{a}" }`
  expect error_in(each(first + second, second + first)) == "no error"
}

const every_feature = `ending "e" { exit 1..2, 4 signal HUP discouraged ("d") stderr "\x41{_:hex}" `
  + `stdout { overlapping each (distinct b, c) "{b}{c}" `
  + `repeat 1..2 one-of { any-case "{a}é" } unordered { recommended ("r") "b" } } } # end`

test "damaged text is read or refused, and never causes a panic" (position: u8, new: Char?) {
  var chars = every_feature.char_list()
  at = position % chars.size
  if new is some(char) { chars[at] = char } else { chars.truncate(at) }
  _ = error_in(chars.map(char => "{char}").join(""))
}

test "a byte order mark at the start is ignored" {
  expect parse("\u{feff}" + every_feature) == parse(every_feature)
}

test "a byte order mark doesn't change a mistake or its place" {
  text = every_feature.first_bytes(each(0..every_feature.size))
  expect error_in("\u{feff}" + text) == error_in(text)
}

test "a byte order mark anywhere else is an ordinary character" {
  expect error_in(" \u{feff}" + every_feature) == "1:2: expected an ending"
  expect parse("ending \"e\" \{ exit 0 stdout \"\u{feff}\" }")[0].stdout.patterns[0].pieces
    == [:literal([0xef, 0xbb, 0xbf])]
}
