import ./one_ending { output_of }

// Checks a layout for a stream whose lines fit these patterns.
fn accepts(source: Str, patterns: [Int], layout: Layout) -> Bool {
  shape = output_of(source).shape
  is_sound(layout, shape, patterns.map(pattern => Fit { pattern, cuts: [] }))
}

fn parts_of(members: [(Int, Layout)]) -> Layout {
  :parts(members.map(((member, layout)) => Part { member, layout }))
}

// Each part is one line, and is given as its member and the line's index.
fn flat(members: [(Int, Int)]) -> Layout {
  :parts(members.map(((member, at)) => Part { member, layout: :line(at) }))
}

test "a sequence needs each of its members, in order" {
  source = `{ "a" "b" }`
  expect accepts(source, [0, 1], flat([(0, 0), (1, 1)]))
  expect not accepts(source, [], each(flat([]), Layout.miss))
  expect not accepts(source, [0], each(flat([(0, 0)]), Layout.line(0)))
  expect not accepts(source, [1, 0], each(flat([(0, 1), (1, 0)]), flat([(1, 0), (0, 1)])))
  expect not accepts(source, [0, 0], flat([(0, 0), (1, 1)]))
}

test "only a shape that can be empty, and then misses nothing, may be left out" {
  (member, can_be): (Str, Bool) = each(
    (`optional "b"`, true),
    (`repeat 2 optional "b"`, true),
    (`one-of { "b" {} }`, true),
    (`unordered { repeat "b" interleaved { optional "c" {} } }`, true),
    (`"b"`, false),
    (`repeat 1.. "b"`, false),
    (`one-of { "b" "c" }`, false),
    (`{ optional "b" "c" }`, false),
    (`recommended ("r") "b"`, false),
    (`discouraged ("d") optional "b"`, false),
  )
  expect accepts(member, [], :left_out) == can_be

  source = each("", "unordered", "interleaved") + " \{ \"a\" {member} }"
  layout = each(flat([(0, 0)]), parts_of([(0, :line(0)), (1, :left_out)]))
  expect accepts(source, [0], layout) == can_be
}

test "members that may be left out still come at most once, and in order" {
  source = `{ optional "a" optional "b" }`
  (first, second) = (flat([(0, 0)]), flat([(0, 1)]))
  expect accepts(source, [1], parts_of([(1, first)]))
  expect accepts(source, [0, 1], parts_of([(0, first), (1, second)]))
  expect not accepts(source, [1, 0], parts_of([(1, first), (0, second)]))
  expect not accepts(source, [0], :left_out)

  twice = parts_of([(0, first), (0, second)])
  expect not accepts(each("", "unordered", "interleaved") + source, [0, 0], twice)
}

test "each line is used exactly once" {
  expect not accepts(`"a"`, [0, 0], :line(each(0, 1)))
  expect not accepts(`"a"`, [0], :line(each(-1, 1)))
  expect accepts(`interleaved { "a" "a" }`, [0, 0], flat([(0, 1), (1, 0)]))
  expect not accepts(`interleaved { "a" "a" }`, [0, 0], flat([(0, 0), (1, 0)]))
}

test "a choice takes one member, and a group takes each once" {
  expect accepts(`one-of { "a" "b" }`, [1], flat([(1, 0)]))
  expect not accepts(`one-of { "a" "b" }`, [0, 1], flat([(0, 0), (1, 1)]))
  expect not accepts(`one-of { "a" "b" }`, [], flat([]))

  source = each("unordered", "interleaved") + ` { "a" "b" }`
  expect accepts(source, [1, 0], flat([(1, 0), (0, 1)]))
  expect not accepts(source, [1, 1], flat([(1, 0), (1, 1)]))
  expect not accepts(source, [1], flat([(1, 0)]))
}

test "only an interleaved member can be split" {
  pair = flat([(0, 0), (1, 2)])
  layout = each(parts_of([(0, pair), (1, :line(1))]), parts_of([(1, :line(1)), (0, pair)]))
  expect accepts(`interleaved { { "a" "b" } "c" }`, [0, 2, 1], layout)
  expect not accepts(`unordered { { "a" "b" } "c" }`, [0, 2, 1], layout)
}

test "only overlapping rounds can be mixed, and each keeps its own order" {
  mixed = parts_of([(0, flat([(0, 0), (1, 2)])), (0, flat([(0, 1), (1, 3)]))])
  expect accepts(`overlapping { "a" "b" }`, [0, 0, 1, 1], mixed)
  expect not accepts(`repeat { "a" "b" }`, [0, 0, 1, 1], mixed)

  backward = parts_of([(0, flat([(0, 0), (1, 1)])), (0, flat([(0, 3), (1, 2)]))])
  expect not accepts(`overlapping { "a" "b" }`, [0, 1, 1, 0], backward)

  sharing = parts_of([(0, flat([(0, 0), (1, 2)])), (0, flat([(0, 1), (1, 2)]))])
  expect not accepts(`overlapping { "a" "b" }`, [0, 0, 1], sharing)
}

test "a repeat's rounds are counted" {
  count = each(0..5)
  layout = flat(List.filled_by(count, at => (0, at)))
  source = each("repeat", "overlapping") + ` 2..3 "a"`
  expect accepts(source, List.filled(count, 0), layout) == (2 <= count <= 3)
}

test "an empty round makes up a repeat's shortfall, and its miss is counted" {
  source = `repeat 5 recommended ("r") "a"`
  padded = parts_of([(0, flat([(0, 0)])), (0, parts_of([(1, :miss)]))])
  expect accepts(source, [0], padded) and count_misses(padded) == 1
  expect not accepts(source, [0], parts_of([(0, flat([(0, 0)]))]))
  expect not accepts(source, [0], parts_of([(0, flat([(0, 0)])), (0, flat([]))]))
}
