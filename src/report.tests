import scan
import ./one_ending { ending_with, printing }
import ./pattern
import ./run { Stream }
import ./syntax
import ./verdict

const works_or_fails = [
  `ending "works" { exit 0 stdout {`,
  `  "open {id}"`,
  `  repeat discouraged ("don't retry") "retry"`,
  `  optional "close {id}" } }`,
  `ending "fails" { exit 1..3 signal ABRT discouraged ("should work") stdout "sorry" }`,
].join("\n")

// Judges a run by the test in `source`, and returns the lines of the report.
fn report_on(source: Str, observed: Run, steps: Int = 100_000) -> List<Text> {
  endings = syntax.parse(source)
  describe(verdict.judge(endings, observed, steps), endings, observed)
    .lines()
    .map(line => copy line)
}

// A run that prints these lines, which are written with commas between them, and exits with 0.
fn printed(stdout: Str = "", stderr: Str = "") -> Run {
  Run(stdout.replace(", ", "\n"), stderr.replace(", ", "\n"), :exited(0))
}

test "a match names its ending and its values" {
  expect report_on(works_or_fails, Run("open 7", "", :exited(0))) == [
    `conforms: ending "works"`,
    "status: exit 0",
    "furthest point: the end of the run",
    `bound: id = "7"`,
  ]
}

test "each missed recommendation is listed once" {
  expect report_on(works_or_fails, Run("open 7\nretry", "", :exited(0))).last()
    == "missed: don't retry (line 3), at stdout line 2"
  expect report_on(works_or_fails, Run("open 7\nretry\nretry", "", :exited(0)))[4..]
    == ["missed: don't retry (line 3), 2 times, first at stdout line 2"]
  expect report_on(works_or_fails, Run("sorry", "", :killed(6))) == [
    `missed recommendation: ending "fails"`,
    "status: signal ABRT",
    "furthest point: the end of the run",
    "missed: should work (line 5)",
  ]
}

test "a violation shows what was found and what was wanted" {
  expect report_on(works_or_fails, Run("open 7\nclose 8", "", :exited(0))) == [
    "violation: no permitted ending matches",
    "status: exit 0",
    "furthest point: stdout line 2",
    `  found:  "close 8"`,
    `  wanted: "retry" (line 3, ending "works")`,
    `  wanted: "close {id}" with id = "7" (line 4, ending "works")`,
    `  wanted: no more lines (ending "works")`,
  ]
  expect report_on(works_or_fails, Run("", "", :exited(0)))[2..] == [
    "furthest point: the end of stdout",
    `  wanted: "open {id}" (line 2, ending "works")`,
    `  wanted: "sorry" (line 5, ending "fails", which needs exit 1..3 or signal ABRT)`,
  ]
  expect report_on(works_or_fails, Run("open 7", "", :stopped(:time(2s)))) == [
    "violation: the run had to be stopped",
    "status: stopped, since it or a process that it started was still running after 2s",
    "furthest point: the status, after all of the output",
    `  wanted: exit 0 (ending "works")`,
  ]
}

test "an undecided search shows how far it got" {
  expect report_on(works_or_fails, Run("open 7", "", :killed(6)), steps: 0) == [
    "undecided: the search budget ran out",
    "status: signal ABRT",
    "furthest point: stdout line 1",
    `  found:  "open 7"`,
  ]
}

test "a violation whose explanation is cut short shows how far that got" {
  // This budget runs out among the many ways to read line 2.
  observed = Run("a\n{"b".repeat(400)}\n", "", :killed(32))
  expect report_on(printing(`"a" "{x}{y}"`), observed, steps: 1000) == [
    "violation: no permitted ending matches",
    "status: signal 32",
    "furthest point: at least stdout line 2",
    "  found:  \"{"b".repeat(400)}\"",
  ]
}

test "a line that was cut off isn't shown as the program's own" {
  source = `ending "ok" { exit 0 stdout repeat "hello world" }`
  expect report_on(source, Run("hello world\nhell", "", :stopped(:output(16)))) == [
    "violation: the run had to be stopped",
    "status: stopped, since it wrote more than 16 bytes to one stream",
    "furthest point: stdout line 2",
    `  found:  "hell" (unfinished when the run was stopped)`,
    `  wanted: "hello world" (line 1, ending "ok", which needs exit 0)`,
    `  wanted: no more lines (ending "ok", which needs exit 0)`,
  ]
  expect report_on(source, Run("hello\nhello\nhell", "", :stopped(:output(16))))[2..4]
    == ["furthest point: stdout line 1", `  found:  "hello"`]
  expect report_on(source, Run("hell", "", :exited(0)))[2..4]
    == ["furthest point: stdout line 1", `  found:  "hell"`]
}

test "a found line is called unfinished just when a stopped run's stream ends inside it" {
  finish: Finish =
    each(:exited(0), :killed(9), :stopped(:time(1s)), :stopped(:output(9)), :stopped(:terminal))
  stream = each(Stream.all)
  wrong_line = each("x", "x\r", "x".repeat(max_shown_bytes + 1))
  (before, after): (Str, Str) = (each("", "ok\n"), each("", "\n", "\nok", "\nok\n"))
  (written, other) = (before + wrong_line + after, each("", "ok", "ok\n"))
  observed = match stream {
    :stdout => Run(written, other, finish)
    :stderr => Run(other, written, finish)
  }

  endings = syntax.parse(ending_with(`stdout repeat "ok" stderr repeat "ok"`))
  :violation(dead_end) = verdict.judge(endings, observed, 100_000) else panic("a line is wrong")
  shown = each(dead_end, DeadEnd { ..dead_end, wanted: none })
  is_cut_off = finish is :stopped(_) and after.is_empty()
  expect describe(:violation(shown), endings, observed).lines()[3]
    == "  found:  {quoted(wrong_line)}"
      + (if is_cut_off { " (unfinished when the run was stopped)" } else { "" })
}

test "odd bytes are escaped, and a long line is cut short" {
  expect quoted(concat(["é\t\r\"\\\{", [27, 255]])) == `"é\t\r\"\\\{\x1b\xff"`
  expect quoted("a".repeat(402)) == "\"" + "a".repeat(400) + "\" and 2 more bytes"
}

test "an ending's long name is cut short between characters" {
  expect shortened("é".repeat(200)) == "é".repeat(200)
  expect shortened("a" + "é".repeat(200)) == "a" + "é".repeat(199) + "..."
}

test "a quoted line is the pattern for that line" (bytes: List<u8>) {
  line = bytes.first_items(max_shown_bytes).filter(byte => byte != '\n')
  text = quoted(line)
  expect printf.replace_control_chars(text) == text

  var input = scan.new(text)
  pieces = pattern.parse(edit input, 1).pieces
  expect if line.is_empty() { pieces.is_empty() } else { pieces == [:literal(line)] }
}

const ample_steps = 10_000_000

fn size_in_bytes(report: [Text]) -> Int { report.sum(line => line.size + 1) }

fn many_choices(count: Int, pattern: Str) -> Text { "one-of \{ {pattern.repeat(count)} }" }

test "a long list of statuses isn't repeated for each wanted line" {
  expectation = "ending \"e\" \{ exit 1{",1".repeat(2000)} stdout {many_choices(2000, `"a"`)} }"
  expect size_in_bytes(report_on(expectation, printed("?"), ample_steps)) < 2_000_000
}

// Every part of the test and the run grows with `size`, so any two that multiply show up.
fn report_size_at(size: Int, code: Int, stdout_shape: Str, last_line: Str) -> Int {
  long = "x".repeat(size)
  shape = stdout_shape.replace("LONG", long).replace("CHOICES", many_choices(size, `"a{value}"`))
  statuses = "{code}" + ",1".repeat(size)
  source = "ending \"{long}\" \{ exit {statuses} stdout \{ \"\{value}\" {shape} } }"
  observed = printed("{long}\n" + "\n".repeat(size) + last_line)
  size_in_bytes(report_on(source, observed, ample_steps))
}

test "doubling a test and its run no more than doubles the report" {
  code = each(0, 1)
  shape = each(`repeat "" CHOICES`, `repeat discouraged ("LONG") ""`, `repeat "" "LONG"`)
  last_line = each("", "?")

  // A tenth is allowed for longer line numbers and counts.
  expect 10 * report_size_at(2000, code, shape, last_line)
    <= 21 * report_size_at(1000, code, shape, last_line)
}

// Writes an ending over several lines, since a report gives line numbers. The clause is from
// line 3.
fn ending_in_lines(clause: [Str]) -> Text { "ending \"ok\" \{\nexit 0\n{clause.join("\n")}\n}" }

const conforming: List<Text> = [
  `conforms: ending "ok"`,
  "status: exit 0",
  "furthest point: the end of the run",
]

test "a round's own names aren't listed as bound, but are shown beside what's wanted" {
  source = ending_in_lines([
    `stdout repeat each (h) {`,
    `  "open {h:digits} in {db:word}"`,
    `  "close {h} in {db}"`,
    `}`,
  ])
  right = printed(
    "open 1 in main, close 1 in main, open 2 in main, close 2 in main, open 1 in main, close 1 in main"
  )
  expect report_on(source, right) == conforming + [`bound: db = "main"`]
  wrong = printed("open 1 in main, close 1 in main, open 2 in main, close 1 in main")
  expect report_on(source, wrong) == [
    `violation: no permitted ending matches`,
    `status: exit 0`,
    `furthest point: stdout line 4`,
    `  found:  "close 1 in main"`,
    `  wanted: "close {h} in {db}" with db = "main", h = "2" (line 5, ending "ok")`,
  ]
}

fn requests(count: Str) -> Text {
  ending_in_lines([
    "stdout overlapping {count} each (distinct id, size) \{",
    `  "request {id:digits} for {size:digits}"`,
    `  "reply {id} with {size}"`,
    "}",
  ])
}

test "replies may come in any order, and a reused id is told to be new" {
  shuffled = printed(
    "request 7 for 10, request 07 for 20, reply 07 with 20, request 8 for 10, "
      + "reply 7 with 10, reply 8 with 10"
  )
  expect report_on(requests("1.."), shuffled) == conforming
  reused = printed("request 1 for 10, reply 1 with 10, request 1 for 20, reply 1 with 20")
  expect report_on(requests("2.."), reused) == [
    `violation: no permitted ending matches`,
    `status: exit 0`,
    `furthest point: stdout line 3`,
    `  found:  "request 1 for 20"`,
    `  wanted: "request {id:digits} for {size:digits}" with id = a new value (line 4, ending "ok")`,
  ]
}

test "a recommendation is missed only if no dealing of the lines avoids it" {
  source = ending_in_lines([
    `stdout overlapping each (distinct id) {`,
    `  "begin {id:digits}"`,
    `  one-of {`,
    `    { recommended ("should lock before it commits") "lock" "commit {id}" }`,
    `    "abort {id}"`,
    `  }`,
    `}`,
  ])
  observed =
    printed("begin 1, begin 2, begin 3, lock, abort 1, commit 2, abort 3, begin 4, commit 4")
  expect report_on(source, observed) == [
    `missed recommendation: ending "ok"`,
    `status: exit 0`,
    `furthest point: the end of the run`,
    `missed: should lock before it commits (line 6), at stdout line 9`,
  ]
}

test "a handle may be reused once it's closed, and afresh in each outer round" {
  source = ending_in_lines([
    `stdout repeat each (distinct user) {`,
    `  "login {user:word}"`,
    `  overlapping each (distinct fd) repeat 1.. {`,
    `    "{user} opens {fd:digits}"`,
    `    "{user} closes {fd}"`,
    `  }`,
    `  "logout {user}"`,
    `}`,
  ])
  first = "login ann, ann opens 3, ann opens 4, ann closes 3, ann opens 3, ann closes 4, "
  second = "ann closes 3, logout ann, login bob, bob opens 3, bob closes 3, logout bob"
  expect report_on(source, printed(first + second)) == conforming
  expect report_on(source, printed(first + "ann opens 3"))[2] == "furthest point: stdout line 7"
}

const headers = ending_in_lines([
  `stdout {`,
  `  "HTTP/1.1 200 OK"`,
  `  any-case unordered {`,
  `    "Content-Length: {length:digits}"`,
  `    "Server: {server:word}"`,
  `    any-case "Connection: close"`,
  `  }`,
  `  any-case "Sent {length} bytes"`,
  `  "done"`,
  `}`,
])

const violating: List<Text> = ["violation: no permitted ending matches", "status: exit 0"]

test "lines may be in any case inside `any-case`, and values are shown as they were printed" {
  observed = printed(
    "HTTP/1.1 200 OK, SERVER: TinyWeb/1.2, connection: Close, content-LENGTH: 12, sent 12 BYTES, done"
  )
  expect report_on(headers, observed)
    == conforming + [`bound: length = "12"`, `bound: server = "TinyWeb/1.2"`]
}

test "a wanted pattern that's covered has `any-case` before it, once" {
  observed = printed("HTTP/1.1 200 OK, server: TinyWeb/1.2, Content_Length: 12")
  expect report_on(headers, observed)
    == violating + [
      `furthest point: stdout line 3`,
      `  found:  "Content_Length: 12"`,
      `  wanted: any-case "Content-Length: {length:digits}" (line 6, ending "ok")`,
      `  wanted: any-case "Connection: close" (line 8, ending "ok")`,
    ]
}

test "a pattern outside every `any-case` is exact, even if its text is inside one too" {
  observed = printed(
    "HTTP/1.1 200 OK, server: TinyWeb/1.2, content-length: 12, CONNECTION: CLOSE, SENT 12 BYTES, Done"
  )
  expect report_on(headers, observed)
    == violating + [
      `furthest point: stdout line 6`,
      `  found:  "Done"`,
      `  wanted: "done" (line 11, ending "ok")`,
    ]

  source =
    ending_in_lines([`stdout unordered {`, `any-case "ready"`, `"ready"`, `any-case "ready"`, `}`])
  expect report_on(source, printed("READY, Ready, readY"))
    == violating + [
      `furthest point: stdout line 3`,
      `  found:  "readY"`,
      `  wanted: "ready" (line 5, ending "ok")`,
    ]
}

test "an escaped letter has a case, and other bytes have none" {
  source = ending_in_lines([
    `stdout repeat one-of {`,
    `  any-case "é[\x41]"`,
    `  discouraged ("is another line") "{_}"`,
    `}`,
  ])
  expect report_on(source, printed(`é[a], é[A], É[a], é{a}, é[a]`)) == [
    `missed recommendation: ending "ok"`,
    `status: exit 0`,
    `furthest point: the end of the run`,
    `missed: is another line (line 5), 2 times, first at stdout line 3`,
  ]
}

test "any case can be permitted while one spelling is recommended" {
  source = ending_in_lines([
    `stdout repeat one-of {`,
    `  "Date: {_}"`,
    `  discouraged ("should be spelled Date") any-case "Date: {_}"`,
    `}`,
  ])
  expect report_on(source, printed("Date: Monday, DATE: Tuesday, Date: Friday")) == [
    `missed recommendation: ending "ok"`,
    `status: exit 0`,
    `furthest point: the end of the run`,
    `missed: should be spelled Date (line 5), at stdout line 2`,
  ]
}

test "`any-case` covers overlapping rounds, whose values are shown as before" {
  source = ending_in_lines([
    `stderr any-case overlapping 1.. each (distinct id) {`,
    `  "{_}request {id:digits}"`,
    `  "{_}reply {id} ok"`,
    `}`,
  ])
  observed = printed(stderr: "[a] REQUEST 1, [b] Request 2, [b] Reply 2 OK, [a] REPLY 2 OK")
  expect report_on(source, observed)
    == violating + [
      `furthest point: stderr line 4`,
      `  found:  "[a] REPLY 2 OK"`,
      `  wanted: any-case "{_}reply {id} ok" with id = "1" (line 5, ending "ok")`,
      `  wanted: any-case "{_}request {id:digits}" with id = a new value (line 4, ending "ok")`,
    ]
}

test "a name has one value inside `any-case` too" {
  source = ending_in_lines([`stdout any-case { "open {id}" "close {id}" }`])
  expect report_on(source, printed("OPEN aB, Close aB")) == conforming + [`bound: id = "aB"`]
  expect report_on(source, printed("open ab, close AB"))
    == violating + [
      `furthest point: stdout line 2`,
      `  found:  "close AB"`,
      `  wanted: any-case "close {id}" with id = "ab" (line 3, ending "ok")`,
    ]
}

test "values that differ only in case are distinct inside `any-case` too" {
  source =
    ending_in_lines([`stdout any-case overlapping each (distinct id) { "open {id}" "close {id}" }`])
  expect report_on(source, printed("open a, OPEN A, Close a, close A")) == conforming
  expect report_on(source, printed(each("open a, OPEN a", "open a, close A")))[2]
    == "furthest point: stdout line 2"
}
