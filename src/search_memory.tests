// Tests that the budget limits the memory that the search takes. test/budget.sh tests the time.
import random
import tasks
import ./one_ending { printing }
import ./run { Run }
import ./search { find_reading }
import ./syntax

// README.md gives about 1 GB for the default budget of a hundred million steps.
const max_bytes_per_step = 12

// The test fails if the search takes more memory than its budget has paid for.
fn search_within_memory(shapes: Str, stdout: Str) {
  steps = 2_000_000
  endings = syntax.parse(printing(shapes))
  observed = Run(stdout, "", :exited(0))
  limits = tasks.Limits { memory: steps * max_bytes_per_step }
  tasks.isolated(limits, () => { _ = find_reading(endings, observed, steps) })
}

// Returns 20 KB of random words of this size, with the separator after each.
fn random_words(size: Int, separator: Str) -> Text {
  var rng = random.new(1), text = ""
  while text.size < 20_000 {
    for _ in 0..size { text.add(rng.below(16).hex(1)) }
    text.add(separator)
  }

  text
}

test "a name that could be any part of any word stays within the budget's memory" {
  search_within_memory(`"{_}{x:word}{_}" "z"`, random_words(60, " "))
}

// Patterns that fit in many ways, in shapes that try them on many lines. Each @ is the pattern.
test "no search takes more memory than its budget pays for" {
  set_time_limit(120s)
  pattern = each(
    `"{_}"`,
    `"{_}{_}{_}{_}{_}{_}"`,
    `"{x}{_}"`,
    `"{x}{y}{z}"`,
    `"{_}{x}{_}"`,
    `"{_}{x:word}{_}"`,
    `"{_}{x:digits}{_}{y:digits}{_}"`,
  )
  shape = each(
    `@`,
    `repeat "{_}" @ repeat "{_}" @`,
    `interleaved { repeat "{_}" repeat 9 @ repeat 0..99 @ }`,
    `repeat 99 unordered { "{_}" recommended ("a") @ recommended ("b") @ }`,
    `overlapping { "{_}" @ }`,
    `repeat each (distinct v) { "{_}{v}{_}" optional @ }`,
    `overlapping each (distinct v) { "{v}" overlapping each (w) { @ "{w}{_}" } }`,
  )
  stdout = random_words(each(1, 20, 150), each(" ", "\n"))
  search_within_memory(shape.replace("@", pattern) + ` "never printed"`, stdout)
}
