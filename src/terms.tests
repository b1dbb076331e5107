import ./one_ending { output_of }

// Takes one line for each letter, and returns what the best reading misses, or none if there's no
// reading. Each pattern in `source` is one letter.
fn misses(source: Str, letters: Str) -> Text? {
  output = output_of("\{ {source} }")
  var store = Terms(), allowance = Budget(100_000)
  var readings: List<(Term, Term)> = [(done, store.add_shape(output.shape))]
  for letter in letters.bytes {
    var next = Set<(Term, Term)>()
    for (skipped, term) in readings {
      moves = store.moves(term, scopes.empty, edit allowance, (pattern, _own, edit _budget) => {
        if output.patterns[pattern].source[1] == letter { [Bindings()] } else { [] }
      })

      for move in moves { next.add((store.then(skipped, move.skipped), move.rest)) }
    }

    readings = next.keys()
  }

  finished = readings
    .map(((skipped, rest)) => store.then(skipped, rest))
    .filter(term => store.empty_cost(term) is not none)
  best = try finished.min_by(term => store.empty_cost(term) else panic("it was filtered"))
  store.misses_if_empty(best, edit allowance).map(miss => miss.reason).join(" ")
}

test "sequences, choices and repeats" {
  source = `"a" optional "b" one-of { "c" { "d" "e" } } repeat 2..3 "f"`
  expect misses(source, each("acff", "abcff", "adefff")) == ""
  expect misses(source, each("", "acf", "acffff", "abbcff", "adff", "acdeff", "bacff")) is none
}

test "an unordered member stays in one piece, and an interleaved one needn't" {
  members = `{ { "a" "b" } "c" }`
  expect misses("unordered {members}", each("abc", "cab")) == ""
  expect misses("unordered {members}", each("acb", "bac", "ab", "abcc")) is none
  expect misses("interleaved {members}", each("abc", "cab", "acb")) == ""
  expect misses("interleaved {members}", each("bac", "ab", "abcc")) is none
}

test "overlapping rounds may be mixed, and each has to be complete when the shape ends" {
  source = `overlapping 2..3 { "a" "b" } "c"`
  expect misses(source, each("ababc", "aabbc", "aababbc")) == ""
  expect misses(source, each("abc", "abbac", "aabc", "aabcb", "aaaabbbbc")) is none
}

test "overlapping rounds each miss their own, and those that take no lines miss once" {
  expect misses(`overlapping { "a" recommended ("r") "b" }`, "aaab") == "r r"
  expect misses(`overlapping 3 recommended ("all") "a"`, each("", "a")) == "all"
}

test "a repeat of something that may be empty ends" {
  expect misses(`repeat 1000000000 repeat optional "a"`, each("", "aaa")) == ""
}

test "what's left out or discouraged is missed" {
  source = `recommended ("hello") "a" one-of { "b" discouraged ("new") "c" } `
    + `unordered { "d" recommended ("bye") "e" }`
  expect misses(source, "abed") == ""
  expect misses(source, "bde") == "hello"
  expect misses(source, "cd") == "hello new bye"
  expect misses(`repeat 3 recommended ("all") "a"`, "a") == "all"
}

test "of the choices that could be empty, the one that misses least is named" {
  choices = [`discouraged ("a") discouraged ("b") {}`, `discouraged ("c") {}`]
  source = "one-of \{ " + each(choices.join(" "), choices.reversed().join(" ")) + " }"
  expect misses(source, "") == "c"
}

test "members that are alike give one move" {
  var store = Terms(), allowance = Budget(1000)
  term = store.add_shape(:unordered([:line(0), :line(1), :line(0)]))
  moves =
    store.moves(term, scopes.empty, edit allowance, (_pattern, _own, edit _budget) => [Bindings()])
  expect moves.map(move => move.pattern) == [0, 1]
}
