import scan
import ./budget { OutOfBudget }
import ./pattern

fn pattern_of(source: Str, ignores_case: Bool) -> Pattern {
  var input = scan.new(source)
  Pattern { ..pattern.parse(edit input, 1), ignores_case }
}

// Returns each way to fit as text such as "a=1 b=2".
fn ways(
  source: Str,
  line: [u8],
  known: Bindings = Bindings(),
  ignores_case: Bool = false,
) -> List<Text> {
  var allowance = Budget.new(100_000)
  fit(
    pattern_of(source, ignores_case),
    line,
    Known { shared: known, own: Bindings() },
    edit allowance,
  )
    .map(fresh => {
      fresh.entries.map(entry => "{entry.name}={entry.value.utf8_lossy()}").join(" ")
    })
}

test "a pattern has to cover the whole line" {
  expect ways(`"ok"`, "ok") == [""]
  expect ways(`""`, "") == [""]
  expect ways(`"ok"`, each("ok ", " ok", "o", "")).is_empty()
  expect ways(`""`, "x").is_empty()
}

test "each kind of hole takes only its own text" {
  expect ways(`"<{_}>"`, each("<>", "<a b>", "<>>")) == [""]
  expect ways(`"{w:word} {n:digits} {h:hex}"`, "é! 09 aF0") == ["h=aF0 n=09 w=é!"]
  expect ways(`"<{_:word}>"`, each("<>", "<a b>", "<a\tb>", "<a\r>")).is_empty()
  expect ways(`"{_:digits}"`, each("", "1a", "-1")).is_empty()
  expect ways(`"{_:hex}"`, each("", "g", "0x1")).is_empty()
}

test "every split of an ambiguous line is found, once" {
  expect ways(`"{a}-{b}"`, "1-2-3") == ["a=1 b=2-3", "a=1-2 b=3"]
  expect ways(`"{_}{a:digits}{_}"`, "1x1") == ["a=1"]
}

test "a name that has a value keeps it, and still has to be of the hole's kind" {
  expect ways(`"{a}{a}"`, "xyxy") == ["a=xy"]
  expect ways(`"{a}{a}"`, "xyx").is_empty()

  var known = Bindings()
  known.bind("a", "x")
  expect ways(`"{a}{b}"`, "xy", known) == ["b=y"]
  expect ways(`"{a}"`, "y", known).is_empty()
  expect ways(`"{a:digits}"`, "x", known).is_empty()
}

test "a pattern that ignores case does so in each literal, and keeps values as they were printed" {
  source = `"Id {a:word} of {_}X"`
  line = each("ID aB of x", "Id aB Of X", "Id aB of x", "id aB OF xX")
  expect ways(source, line, ignores_case: true) == ["a=aB"]
  expect ways(source, line).is_empty()
  expect ways(source, each("I", "ID aB O", "ID aB ON X", "ID aB OF X!"), ignores_case: true)
    .is_empty()
}

test "only the 26 ASCII letters have a case, wherever they stand" {
  letters = "abcdefghijklmnopqrstuvwxyzABCDEFGHIJKLMNOPQRSTUVWXYZ".bytes
  (hole, padding): (Str, Str) = (each("", `{_}`), each("", "-".repeat(40)))
  for written in 0..256 {
    if written == '\n' { continue }
    other_case = letters.find(u8(written)).map(at => letters[(at + 26) % 52])
    source = "\"{hole}\\x{written.hex(2)}{padding}\""
    for printed in 0..256 {
      fits = not ways(source, concat([[u8(printed)], padding]), ignores_case: true).is_empty()
      expect fits == (printed == written or other_case == u8(printed))
    }
  }
}

test "a name's value is compared byte for byte, even if its pattern ignores case" {
  expect ways(`"{a}x{a}"`, "bXb", ignores_case: true) == ["a=b"]
  expect ways(`"{a}x{a}"`, "bxB", ignores_case: true).is_empty()

  var known = Bindings()
  known.bind("a", "b")
  expect ways(`"x{a}"`, "Xb", known, ignores_case: true) == [""]
  expect ways(`"x{a}"`, "xB", known, ignores_case: true).is_empty()
}

test "many holes are cheap, unless their names fit in very many ways" {
  line = "a".repeat(2000)
  expect ways(`"{_}a{_}a{_}a{_}a{_}a{_}b"`, line).is_empty()
  expect ways(`"{p}a{q}a{r}a{s}a{t}a{u}b"`, line).is_empty()
  expect ways(`"{p}a{q}a{r}a{s}a{t}a{u}b"`, line + "b") fails OutOfBudget {}
}

test "a long line is cheap to turn away at its first word" {
  expect ways(`"{key:word}={_}"`, "a ".repeat(500_000)).is_empty()
}

test "columns are cheap if a kind or a known value is all that settles them" {
  var known = Bindings()
  known.bind("k", "77")
  (kind, rest, printed): (Str, Str, Str) = each(
    ("text", `,{n:digits},{rest}`, ",77,"),
    ("text", `,{k},{rest}`, ",77,"),
    ("word", ` {rest}`, " "),
  )
  columns = List.filled_by(40, number => "\{c{number}:{kind}}").join(",")
  values = "v" + ",v".repeat(39)
  expect ways("\"{columns}{rest}\"", "{values}{printed}{values} !", known).size == 1
}

fn cuts_of(source: Str, line: [u8], ignores_case: Bool = false) -> List<Int> {
  var allowance = Budget.new(1000), known = Bindings()
  known.bind("x", "ab")
  find_cuts(
    pattern_of(source, ignores_case),
    line,
    Known { shared: known, own: Bindings() },
    edit allowance,
  )
}

test cuts_of {
  `""`, ""                        => [0]
  `"{_}{x}{_}"`, "ab ab a"        => [0, 3, 5, 7]
  `"{_:digits}{_:hex}!"`, "12a3!" => [0, 2, 4, 5]
  `"{_}-{_:word}"`, "a-b-"        => [0, 1, 2, 4]
}

expect cuts_of(`"{_}a{x}{_}"`, "AabaAB", ignores_case: true) == [0, 0, 1, 3, 6]

table SamplePiece | source: Str {
  letter          | "a"
  two_bytes       | "a1"
  space           | " "
  any_text        | `{_}`
  any_word        | `{_:word}`
  any_digits      | `{_:digits}`
  x               | `{x}`
  x_digits        | `{x:digits}`
  y_word          | `{y:word}`
}

// Tries every cut of the line for every piece, and adds the values of each way that works.
fn try_all_cuts(
  pieces: [SamplePiece],
  line: Str,
  ignores_case: Bool,
  x: Str?,
  y: Str?,
  edit found: Set<Text>,
) {
  [piece, ..] = pieces else {
    shown = [x.map(value => "x={value}"), y.map(value => "y={value}")].filter_map(entry => entry)
    if line.is_empty() { found.add(shown.join(" ")) }
    return
  }

  for cut in 0..=line.size {
    part = line[..cut]
    is_word = part != "" and not part.has(' ')
    is_number = is_word and not part.has('a') and not part.has('A')
    is_right = match piece {
      :letter | :two_bytes | :space =>
        part == piece.source or (ignores_case and part.replace("A", "a") == piece.source)
      :any_text => true
      :any_word => is_word
      :any_digits => is_number
      :x => part == (x else part)
      :x_digits => is_number and part == (x else part)
      :y_word => is_word and part == (y else part)
    }

    if not is_right { continue }
    next_x = if piece is :x | :x_digits { part } else { x }
    next_y = if piece is :y_word { part } else { y }
    try_all_cuts(pieces[1..], line[cut..], ignores_case, next_x, next_y, edit found)
  }
}

type SamplePieces = List<SamplePiece> where it.size <= 5

// Tries every line of up to five of these bytes. `x` is the value that that name already has.
fn check_against_all_cuts(
  pieces: SamplePieces,
  alphabet: [Str],
  ignores_case: Bool,
  x: Str? = none,
) {
  var known = Bindings()
  if x is some(value) { known.bind("x", value) }
  source = "\"" + pieces.map(piece => piece.source).join("") + "\""
  var lines: List<Text> = [""]
  for _ in 0..=5 {
    for line in lines {
      var expected = Set<Text>()
      try_all_cuts(pieces, line, ignores_case, x, none, edit expected)
      found = ways(source, line, known, ignores_case).map(fresh => if x is some(value) {
        copy "x={value} {fresh}".trim_end()
      } else {
        copy fresh
      })

      expect found.sorted() == expected.keys().sorted()
    }

    lines = lines.flat_map(line => alphabet.map(last => "{line}{last}"))
  }
}

test "the ways to fit are those that trying every cut finds" (pieces: SamplePieces) {
  check_against_all_cuts(pieces, ["a", "1", " "], ignores_case: false)
}

test "a line in mixed case fits in the ways that trying every cut finds" (
  pieces: SamplePieces,
  ignores_case: Bool,
) {
  check_against_all_cuts(pieces, ["a", "A", "1"], ignores_case)
}

test "a line with a known value fits in the ways that trying every cut finds" (
  pieces: SamplePieces,
  ignores_case: Bool,
) {
  check_against_all_cuts(pieces, ["a", "A", "1"], ignores_case, each("", "a", "11"))
}
