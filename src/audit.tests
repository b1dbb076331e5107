import ./expectation { Recommendation }
import ./one_ending { ending_with }
import ./reading { Layout, Miss, Part }
import ./syntax

const source = `ending "ok" { exit 0 stdout { "id {id:digits}" "{_} done" } stderr "bye {id}" } `
  + `ending "bad" { exit 1 }`

fn id_fit() -> Fit { Fit { pattern: 0, cuts: [0, 3, 4] } }
fn done_fit() -> Fit { Fit { pattern: 1, cuts: [0, 3, 8] } }

// Gives each line to the member of a sequence that has its pattern's index.
fn in_turn(take fits: List<Fit>) -> Account {
  parts = List.filled_by(fits.size, at => Part { member: fits[at].pattern, layout: :line(at) })
  Account { fits, layout: :parts(parts) }
}

fn good_reading() -> Reading {
  Reading {
    ending: 0,
    values: Map.of_pairs([("id", copy "7".bytes)]),
    stdout: in_turn([id_fit(), done_fit()]),
    stderr: Account { fits: [Fit { pattern: 0, cuts: [0, 4, 5] }], layout: :line(0) },
    misses: [],
  }
}

test "a right reading passes, and each kind of wrong one is refused" {
  endings = syntax.parse(source)
  run = Run("id 7\nall done\n", "bye 7\n", :exited(0))
  expect is_sound(good_reading(), endings, run)

  wrong_run = each(
    Run("id 7\nall done\nmore\n", "bye 7\n", :exited(0)),
    Run("id 7\nall done!\n", "bye 7\n", :exited(0)),
    Run("id 7\nall done\n", "bye 8\n", :exited(0)),
    Run { ..run, finish: :exited(1) },
    Run { ..run, finish: :stopped(:terminal) },
  )
  expect not is_sound(good_reading(), endings, wrong_run)

  wrong_reading = each(
    Reading { ..good_reading(), ending: 1 },
    Reading { ..good_reading(), ending: 2 },
    Reading { ..good_reading(), stdout: in_turn([done_fit(), id_fit()]) },
    Reading { ..good_reading(), stdout: in_turn([id_fit(), Fit { ..done_fit(), pattern: 2 }]) },
    Reading { ..good_reading(), values: Map() },
  )
  expect not is_sound(wrong_reading, endings, run)
}

test "the cuts have to divide the whole line among the pieces" {
  run = Run("id 7\nall done\n", "bye 7\n", :exited(0))
  cuts: List<Int> = each([], [0, 8], [0, 3, 8, 8], [1, 3, 8], [0, 2, 8], [0, 9, 8], [0, -1, 8])
  reading = Reading { ..good_reading(), stdout: in_turn([id_fit(), Fit { pattern: 1, cuts }]) }
  expect not is_sound(reading, syntax.parse(source), run)
}

test "lines that all fit are refused if they're too few, too many or out of order" {
  (stdout, fits): (Str, List<Fit>) = each(
    ("", []),
    ("id 7\n", [id_fit()]),
    ("all done\nid 7\n", [done_fit(), id_fit()]),
    ("id 7\nall done\nall done\n", [id_fit(), done_fit(), done_fit()]),
  )
  reading = Reading { ..good_reading(), stdout: in_turn(fits) }
  expect not is_sound(reading, syntax.parse(source), Run(stdout, "bye 7\n", :exited(0)))
}

test "a missed recommendation can't be hidden or made up" {
  run = Run("id 7\nall done\n", "bye 7\n", :exited(0))
  miss = Miss { recommendation: Recommendation { reason: "old", source_line: 1 }, noticed_at: none }
  missing_one = Reading { ..good_reading(), misses: [miss] }
  discouraged = syntax.parse(source.replace("exit 0", `exit 0 discouraged ("old")`))
  expect is_sound(missing_one, discouraged, run)
  expect not is_sound(good_reading(), discouraged, run)
  expect not is_sound(missing_one, syntax.parse(source), run)
}

test "a pattern that ignores case does so in its letters, and not in a name's value" {
  var endings = syntax.parse(source.replace("id:digits", "id"))
  endings[0].stdout.patterns[0].ignores_case = true
  reading = Reading { ..good_reading(), values: Map.of_pairs([("id", copy "x".bytes)]) }
  expect is_sound(reading, endings, Run(each("id", "iD") + " x\nall done\n", "bye x\n", :exited(0)))

  wrong_stdout = each("ID X\nall done\n", "ID\u{0}x\nall done\n", "ID x\nall Done\n")
  expect not is_sound(reading, endings, Run(wrong_stdout, "bye x\n", :exited(0)))
}

fn rounds_of(layouts: [Layout]) -> Layout {
  :parts(layouts.map(layout => Part { member: 0, layout }))
}

// The rounds of a repeat of one pattern, which took these lines.
fn lines_at(indexes: [Int]) -> Layout { rounds_of(indexes.map(at => Layout.line(at))) }

// Audits a stream whose lines are the words of `stdout`, and all fit the shape's first pattern with
// one byte for each hole. The reading gives b the value "x".
fn accepts(shape: Str, stdout: Str, layout: Layout) -> Bool {
  run = Run(stdout.replace(" ", "\n"), "", :exited(0))
  fits = run.stdout.map(line => Fit { pattern: 0, cuts: List.filled_by(line.size + 1, at => at) })
  reading = Reading {
    ending: 0,
    values: Map.of_pairs([("b", copy "x".bytes)]),
    stdout: Account { fits, layout },
    stderr: Account { fits: [], layout: :left_out },
    misses: [],
  }

  is_sound(reading, syntax.parse(ending_with("stdout {shape}")), run)
}

test "a round's lines have its own values, and the ending's for other names" {
  shape = each("repeat", "overlapping") + ` each (a) repeat "{a}{b}"`
  pairs = rounds_of([lines_at([0, 1]), lines_at([2, 3])])
  expect accepts(shape, each("1x 1x 2x 2x", "1x 1x 1x 1x"), pairs)
  expect not accepts(shape, each("1x 2x 2x 2x", "1x 1x 2x 1x", "1x 1x 2y 2y"), pairs)
}

test "a line counts in the round that it was dealt to, with each of its holes" {
  shape = `overlapping each (a) repeat "{a}"`
  expect accepts(shape, "1 2 1 2", rounds_of([lines_at([0, 2]), lines_at([1, 3])]))
  expect not accepts(shape, "1 2 1 2", rounds_of([lines_at([0, 3]), lines_at([1, 2])]))
  expect accepts(`repeat each (a) "{a}{a}"`, "11 22", lines_at([0, 1]))
  expect not accepts(`repeat each (a) "{a}{a}"`, "11 21", lines_at([0, 1]))
}

test "no two rounds share a distinct value, and each name is checked by itself" {
  shape = each("repeat", "overlapping") + ` each (distinct a, distinct c, d) "{a}{c}{d}"`
  expect accepts(shape, "120 210 330", lines_at([0, 1, 2]))
  expect not accepts(shape, each("120 210 130", "120 210 320"), lines_at([0, 1, 2]))
}

test "a round that never binds a distinct name doesn't count" {
  layout = rounds_of([:left_out, lines_at([0, 1]), :left_out])
  expect accepts(`repeat each (distinct a) repeat "{a}"`, "1 1", layout)
}

test "distinct values start afresh in each outer round, whose own names reach inside" {
  shape = `repeat each (c) repeat each (distinct a) "{a}{c}"`
  pairs = rounds_of([lines_at([0, 1]), lines_at([2, 3])])
  expect accepts(shape, "1p 2p 1q 2q", pairs)
  expect not accepts(shape, each("1p 2p 1q 1q", "1p 2p 1q 2p"), pairs)
}
