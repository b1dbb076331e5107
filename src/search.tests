import random
import ./audit
import ./one_ending { ending_with, printing }
import ./run { Finish }
import ./syntax

// Lines are written with spaces between them.
pub fn search(source: Str, stdout: Str, stderr: Str = "", finish: Finish = :exited(0)) -> Outcome {
  observed = Run(stdout.replace(" ", "\n"), stderr.replace(" ", "\n"), finish)
  find_reading(syntax.parse(source), observed, 1_000_000)
}

pub fn reading_of(outcome: Outcome) -> Reading {
  :matched(found) = outcome else panic("expected a match")
  found
}

test "every line on both streams has to be accounted for" {
  source = printing(`"a" optional "b" repeat "c"`)
  expect reading_of(search(source, "a c c")).stdout.fits.map(fit => fit.pattern) == [0, 2, 2]
  expect search(source, each("", "x a", "a x c", "a c x", "a  c")) is :no_match(_)
  expect search(source, "a", stderr: "a") is :no_match(_)
}

test "a later line can settle a name, even on the other stream" {
  source = ending_with(`stdout unordered { "{a}" "{b}" } stderr "{a}"`)
  expect reading_of(search(source, "1 2", "2")).values["b"] == "1".bytes
  expect search(source, "1 2", "3") is :no_match(_)
}

test "a name keeps its value from one round to the next" {
  expect search(printing(`repeat "{a}"`), "1 1 1") is :matched(_)
  expect search(printing(`repeat "{a}"`), "1 1 2") is :no_match(_)
}

test "a listed name starts each round with no value, and keeps it in the shapes nested there" {
  source = printing(`repeat each (a) { "<{a}" repeat each (b) repeat 2 "{a}{b}" }`)
  expect search(source, "<1 1x 1x 1y 1y <2 <3 3x 3x") is :matched(_)
  expect search(source, each("<1 2x 2x", "<1 1x 1y", "<1 <2 1x 1x")) is :no_match(_)
}

test "a name that isn't listed keeps the value that a round gave it" {
  source = printing(each("repeat", "overlapping") + ` each (a) "{a}-{b}" "{b}"`)
  expect reading_of(search(source, "1-x 2-x x")).values.keys() == ["b"]
  expect search(source, each("1-x 2-y y", "1-x 2-x y")) is :no_match(_)
}

test "shapes that list the same name are independent" {
  pair = `repeat 1 each (a) { "<{a}" "{a}>" }`
  expect search(printing("interleaved \{ {pair} {pair} }"), "<1 <2 1> 2>") is :matched(_)
  expect search(printing("interleaved \{ {pair} {pair} }"), "<1 <2 1> 1>") is :no_match(_)
}

test "a later line can settle which round an earlier one belongs to" {
  source = printing(`overlapping each (a) { "<{a}" one-of { { "lock" "{a}!" } "{a}?" } }`)
  expect search(source, each("<1 <2 lock 1? 2!", "<1 <2 lock 2? 1!")) is :matched(_)
  expect search(source, "<1 <2 lock 1! 2!") is :no_match(_)
}

test "no two rounds give a distinct name the same bytes, even once the first is over" {
  source =
    printing(each("repeat", "overlapping") + ` each (distinct a, distinct b, c) "{a}-{b}-{c}"`)
  expect search(source, each("7-1-x 07-2-x", "1-2-x 2-1-x", "1-1-x -2-x")) is :matched(_)
  expect search(source, each("1-1-x 2-2-x 1-3-x", "1-1-x 2-1-y", "-1-x -2-x")) is :no_match(_)
}

test "a distinct value is taken when it's bound, and a round that never binds it takes none" {
  source = printing(`overlapping each (distinct a) { "<" optional "{a:digits}" ">" }`)
  expect search(source, "< > < < 1 > 2 > < >") is :matched(_)
  expect dead_end_of(search(source, "< < 1 1 > >")).0 == :line(:stdout, 3)
}

test "a line is read another way if one would reuse a value" {
  source = printing(`repeat each (distinct a) "{a:digits}{_}"`)
  expect search(source, "123 12 1") is :matched(_)
  expect search(source, "123 12 1 12") is :no_match(_)
}

test "only a name that's distinct in its own shape wants a new value" {
  source = printing(
    `repeat each (distinct a, c) "{c}-{b}-{a}" repeat each (a) "<{a}" `
      + `repeat each (distinct a) { "x" "{a}!" }`
  )
  expect dead_end_of(search(source, "1-2-3 ?")).1
    == [`0 "{c}-{b}-{a}" a=new b=2`, `0 "<{a}"`, `0 "x"`, "0 end"]
  expect dead_end_of(search(source, "x ?")).1 == [`0 "{a}!" a=new`]
}

test "an abandoned choice leaves no value behind" {
  expect search(printing(`one-of { { "{a}" "x" } { "1" "y" } } "{a}"`), "1 y 2") is :matched(_)
}

test "output goes only with its own ending's status" {
  source = `ending "ok" { exit 0 stdout "yes" } ending "bad" { exit 1..2 signal ABRT stdout "no" }`
  expect reading_of(search(source, "no", finish: each(:exited(2), :killed(6)))).ending == 1
  expect search(source, "no", finish: each(:exited(0), :exited(6), :killed(1))) is :no_match(_)
  expect search(source, "yes", finish: each(:exited(1), :stopped(:time(1s)))) is :no_match(_)
}

test "the reading that misses least is chosen, wherever it's written" {
  source = `ending "old" { exit 0 discouraged ("old") stdout repeat "{_}" } `
    + printing(`repeat "{_}" recommended ("a") "a" repeat "{_}"`)
  expect reading_of(search(source, "x a x")).misses.is_empty()

  found =
    reading_of(search(printing(`recommended ("a") "a" repeat "{_}" recommended ("b") "b"`), "a x"))
  expect found.misses.map(miss => (miss.recommendation.reason, miss.noticed_at))
    == [("b", :end(:stdout))]
}

test "equal members, and a catch-all among required ones, don't blow up" {
  expect search(printing("unordered \{" + `"{_}"`.repeat(40) + "}"), "x ".repeat(41))
    is :no_match(_)

  numbers = List.filled_by(40, number => "{number}")
  members = `repeat "{_}"` + numbers.map(number => "\"{number}\"").join(" ")
  expect search(printing("interleaved \{ {members} }"), numbers.join(" x ")) is :matched(_)
}

test "a group may have one member or none" {
  group = each("unordered", "interleaved")
  source = printing(`repeat { ` + group + ` {} ` + group + ` { repeat 2 "a" } }`)
  endings = syntax.parse(source)
  observed = Run("a\na\na\na\n", "", :exited(0))
  expect audit.is_sound(reading_of(find_reading(endings, observed, 10_000)), endings, observed)
  expect search(source, "a a a") is :no_match(_)
}

test "a search that's too large runs out of budget" {
  members = List.filled_by(12, number => "\"\{name{number}}\"").join(" ")
  expect search(printing("unordered \{ {members} }"), "a b c d e f g h i j k l m")
    is :out_of_budget(:line(:stdout, _))
}

// Returns the furthest point, and what each ending wanted there.
pub fn dead_end_of(outcome: Outcome) -> (Point, List<Text>) {
  :no_match(DeadEnd { point, wanted: some(wanted) }) = outcome else panic("expected a dead end")
  (
    point,
    wanted.map(each => match each.next {
      :line(pattern, values) => {
        shown = values.map(entry => " {entry.name}={entry.value?.utf8_lossy() else "new"}").join("")
        "{each.ending} {pattern.source}{shown}"
      }
      :end_of_stream => "{each.ending} end"
      :status => "{each.ending} status"
    }),
  )
}

test "the furthest point has all that was wanted there, and nothing from before it" {
  source = printing(`one-of { "x" "{a}-{b}" } optional "<{a}>" repeat "y"`)
  expect dead_end_of(search(source, "1-2 <2>"))
    == (:line(:stdout, 1), [`0 "<{a}>" a=1`, `0 "y"`, "0 end"])
  expect dead_end_of(search(source, "")) == (:end(:stdout), [`0 "x"`, `0 "{a}-{b}"`])
  expect dead_end_of(search(source, "x", "oops")) == (:line(:stderr, 0), ["0 end"])
}

test "a pattern is wanted once, with the values of one round among the ending's" {
  source = printing(`overlapping each (a, c) { "{a}-{b}-{c}" "{c}{b}{a}!" }`)
  expect dead_end_of(search(source, "1-x-2 3-x-4 ?"))
    == (:line(:stdout, 2), [`0 "{c}{b}{a}!" a=1 b=x c=2`, `0 "{a}-{b}-{c}" b=x`])
}

test "an ending with another status counts toward the furthest point" {
  source = `ending "ok" { exit 0 stdout "yes" } ending "bad" { exit 1 stdout { "no" "sorry" } }`
  expect dead_end_of(search(source, "no sorry")) == (:status, ["1 status"])
  expect dead_end_of(search(source, "no")) == (:end(:stdout), [`1 "sorry"`])
  expect dead_end_of(search(source, "?", finish: :exited(1)))
    == (:line(:stdout, 0), [`0 "yes"`, `1 "no"`])
}

test "explaining the answer is paid for" {
  long = "a".repeat(100_000)
  misses = printing(`repeat discouraged ("` + long + `") "x"`)
  expect search(misses, "x ".repeat(10)) is :matched(_)
  expect search(misses, "x ".repeat(100)) is :out_of_budget(:status)

  wanting = `"{a}" one-of { ` + `"<{a}>"`.repeat(10) + " }"
  expect search(printing(wanting), long) is :no_match(DeadEnd { wanted: some(_), .. })
  wanting_more = `"{a}" one-of { ` + `"<{a}>"`.repeat(100) + " }"
  expect search(printing(wanting_more), long)
    == :no_match(DeadEnd { point: :end(:stdout), wanted: none })
}

test "auditing each own name in every line of a round is paid for" {
  names = List.filled_by(100, number => "n{number}")
  unused = "optional \"-" + names.map(name => "\{{name}}").join("") + "\""
  body = "\{ repeat \"x\" {unused} }"
  expect search(printing("repeat 1 each ({names.join(", ")}) {body}"), "x ".repeat(1000))
    is :matched(_)
  expect search(printing("repeat 1 each ({names.join(", ")}) {body}"), "x ".repeat(5000))
    is :out_of_budget(:status)
}

// Returns `count` shapes that can each be left out, and that take no line "r".
fn random_padding(edit rng: random.Rng, count: Int, depth: Int) -> Text {
  List
    .filled_by(count, _ => {
      line = "\"f{rng.below(1_000_000)}\""
      match rng.below(if depth == 0 { 3 } else { 6 }) {
        0 => "optional {line}"
        1 => "repeat {line}"
        2 => "one-of \{ {line} \{} }"
        else => {
          keyword = rng.choice(["", "unordered", "interleaved", "one-of", "repeat 2"]) else ""
          "{keyword} \{ {random_padding(edit rng, 2 + rng.below(3), depth - 1)} }"
        }
      }
    })
    .join(" ")
}

test "a budget that finds a match can write it out, however much is left out" (seed: u32) {
  var rng = random.new(seed)
  var shape: Text = `"r"`
  for _ in 0..=rng.below(2) {
    keyword = rng.choice(["", "unordered", "interleaved"]) else ""
    before = random_padding(edit rng, rng.below(20), 2)
    after = random_padding(edit rng, rng.below(20), 2)
    shape = "{keyword} \{ {before} {shape} {after} }"
  }

  endings = syntax.parse(printing("repeat {shape}"))
  observed = Run("r\n".repeat(20), "", :exited(0))
  var steps = 1000
  while find_reading(endings, observed, steps) is :out_of_budget(furthest) {
    expect furthest is not :status
    steps += steps / 4
  }

  expect audit.is_sound(reading_of(find_reading(endings, observed, steps)), endings, observed)
}
