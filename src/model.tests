// Compares all that a verdict says with a slow model. For each choice of values, the model works
// out every set of lines that each shape could take. Unlike the one in verdict.tests, it only looks
// at one run, so that run can be longer.
import random
import ./reading { Reading }
import ./samples {
  Case, Leaf, Reason, Repetition, Sample, SampleEnding, Values, unbound, value_texts,
}
import ./search { DeadEnd, Wanted }
import ./syntax
import ./verdict { judge }

// `taken` has a bit for each line. A way that's unfinished has the pattern that it wants `next`,
// and its misses don't matter.
type Way { taken: Int = 0, next: Leaf? = none, misses: List<Text> = [] }

type Ways = Set<Way>

fn only(way: Way) -> Ways { Set.of([way]) }

fn missing(reason: Reason) -> Ways { only(Way { misses: [reason.name] }) }

fn joined(left: Way, right: Way, next: Leaf?) -> Way {
  misses: List<Text> = if next is none { (left.misses + right.misses).sorted() } else { [] }
  Way { taken: left.taken | right.taken, next, misses }
}

// `is_mixed` is true inside `interleaved` or `overlapping`, where other lines can come between a
// shape's own.
type Context { lines: [Text], values: Values, is_mixed: Bool = false }

fn Context.then(self, lefts: Ways, rights: Ways) -> Ways {
  var ways = Ways()
  for left in lefts {
    if left.next is not none {
      ways.add(left)
      continue
    }

    for right in rights {
      first_bit = right.taken & -right.taken
      is_after = first_bit > left.taken and (@is_mixed or (left.taken & (first_bit >> 1)) != 0)
      if left.taken == 0 or right.taken == 0 or is_after {
        ways.add(joined(left, right, right.next))
      }
    }
  }

  ways
}

fn mix(lefts: Ways, rights: Ways) -> Ways {
  groups = rights.keys().group_by(right => right.taken)
  var ways = Ways()
  for left in lefts {
    for taken, group in groups {
      if (left.taken & taken) != 0 { continue }
      for right in group {
        ways.add(joined(left, right, left.next else right.next))
        if right.next is not none { ways.add(joined(left, right, right.next)) }
      }
    }
  }

  ways
}

fn Context.in_any_order(self, members: [Ways]) -> Ways {
  if members.is_empty() { return only(Way {}) }
  var ways = Ways()
  for at, first in members {
    ways.add_all(@then(first, @in_any_order(copy members[..at] + members[at + 1..])))
  }

  ways
}

// Rounds that take no lines make up any shortfall, and what they miss is counted once.
fn Context.repeated(self, inner: Sample, repetition: Repetition) -> Ways {
  Repetition { least, most, can_overlap } = repetition
  body = Context { ..self, is_mixed: @is_mixed or can_overlap }.ways(inner)
  round = Set.of(body.keys().filter(way => way.taken != 0 or way.next is not none))
  padding = body.difference(round)
  var ways = Ways(), rounds = only(Way {})
  for count in 0..=(most else least + @lines.size + 1) {
    ways.add_all(if count < least { @then(rounds, padding) } else { rounds })
    rounds = if can_overlap {
      mix(rounds, round)
    } else {
      @then(Set.of(rounds.keys().filter(way => way.next is none)), round)
    }
  }

  ways
}

fn Context.ways(self, sample: Sample) -> Ways {
  var ways = only(Way {})
  match sample {
    :leaf(leaf) => {
      ways = only(Way { next: leaf })
      for at, line in @lines {
        if leaf.takes(line, @values) { ways.add(Way { taken: 1 << at }) }
      }
    }
    :sequence(members) => for member in members { ways = @then(ways, @ways(member)) }
    :one_of(members) => ways = Set.of(members.flat_map(member => @ways(member).keys()))
    :unordered(members) => ways = @in_any_order(members.map(member => @ways(member)))
    :interleaved(members) => for member in members {
      ways = mix(ways, Context { ..self, is_mixed: true }.ways(member))
    }
    :optional(inner) => ways.add_all(@ways(inner))
    :repeat(inner, repetition) => ways = @repeated(inner, repetition)
    :recommended(reason, inner) => ways = @ways(inner).union(missing(reason))
    :discouraged(reason, inner) => ways = @then(missing(reason), @ways(inner))
  }

  ways
}

// A place that a reading can get to, where it wants a pattern's source, "end" or "status".
// `position` counts the lines and stream ends that it has passed.
type Stop { ending: Int, values: Values, position: Int, wants: Text, misses: List<Text> }

fn stops_of(case: Case, index: Int, values: Values, edit cache: Cache) -> List<Stop> {
  ending = case.endings[index]
  var stops = List<Stop>(), start = 0
  var arrivals = if ending.discouraged is some(reason) { missing(reason) } else { only(Way {}) }
  for (sample, lines) in [(ending.stdout, case.stdout), (ending.stderr, case.stderr)] {
    prefixes = List.filled_by(lines.size + 1, size => (1 << size) - 1)
    var finished = Ways()
    for way in cached_ways(sample, Context { lines, values }, edit cache) {
      count = prefixes.find(way.taken) else continue
      wants = way.next?.source else "end"
      stops.push(Stop { ending: index, values, position: start + count, wants, misses: [] })
      if count == lines.size and way.next is none { finished.add(Way { misses: way.misses }) }
    }

    if finished.is_empty() { return stops }
    arrivals = mix(arrivals, finished)
    start += lines.size + 1
  }

  stops + arrivals.map(way => Stop {
    ending: index,
    values,
    position: start,
    wants: "status",
    misses: way.misses,
  })
}

// Most choices of values make no difference to which lines a shape's patterns take.
type Cache = Map<(Text, List<Bool>), Ways>

fn cached_ways(sample: Sample, context: Context, edit cache: Cache) -> Ways {
  source = sample.source()
  fitting = Leaf.all
    .filter(leaf => source.contains(leaf.source))
    .flat_map(leaf => context.lines.map(line => leaf.takes(line, context.values)))
  cache.get_or_insert_by((source, fitting), () => context.ways(sample))
}

fn all_stops(case: Case) -> List<Stop> {
  var stops = List<Stop>(), cache = Cache()
  for index in 0..case.endings.size {
    for x in value_texts {
      for y in value_texts {
        stops.append(stops_of(case, index, Values { x, y }, edit cache))
      }
    }
  }

  stops
}

fn is_best_match(reading: Reading, matches: [Stop]) -> Bool {
  values = Values {
    x: reading.values.get("x")?.utf8_lossy() else unbound,
    y: reading.values.get("y")?.utf8_lossy() else unbound,
  }

  misses = reading.misses.map(miss => miss.recommendation.reason).sorted()
  matches.all(stop => stop.misses.size >= misses.size)
    and matches.any(
      stop => (stop.ending, stop.values, stop.misses) == (reading.ending, values, misses)
    )
}

// The stop wants the same thing, and has the values that are shown beside it.
fn Stop.explains(self, wanted: Wanted) -> Bool {
  @ending == wanted.ending
    and @wants == wants_of(wanted)
    and [("x", @values.x), ("y", @values.y)].all(((name, value)) => {
      :line(pattern, shown) = wanted.next else return true
      binding = shown.first_where(entry => entry.name == name)
      if pattern.source.contains("\{{name}") {
        value == (binding?.value?.utf8_lossy() else unbound)
      } else {
        binding is none
      }
    })
}

fn wants_of(wanted: Wanted) -> Text {
  match wanted.next {
    :line(pattern, _) => pattern.source
    :end_of_stream => "end"
    :status => "status"
  }
}

fn is_furthest(dead_end: DeadEnd, case: Case, stops: [Stop]) -> Bool {
  position = stops.map(stop => stop.position).max() else panic("a reading always starts")
  furthest = stops.filter(stop => stop.position == position)
  all_wanted = dead_end.wanted else return false
  dead_end.point == case.run().point_at(position)
    and Set.of(all_wanted.map(wanted => (wanted.ending, wants_of(wanted))))
      == Set.of(furthest.map(stop => (stop.ending, stop.wants)))
    and all_wanted.all(wanted => furthest.any(stop => stop.explains(wanted)))
}

const ample_steps = 50_000_000

fn check_against_model(case: Case) {
  stops = all_stops(case)
  matches = stops.filter(stop => {
    stop.wants == "status" and case.endings[stop.ending].statuses.permitted().has(case.finish)
  })

  is_right = match judge(syntax.parse(case.source()), case.run(), ample_steps) {
    :conforms(reading) => reading.misses.is_empty() and is_best_match(reading, matches)
    :missed_recommendation(reading) =>
      not reading.misses.is_empty() and is_best_match(reading, matches)
    :violation(dead_end) => matches.is_empty() and is_furthest(dead_end, case, stops)
    :undecided(_) => false
  }

  if not is_right {
    panic(
      "the model disagrees on {case.stdout}, {case.stderr} and {case.finish} for {case.source()}"
    )
  }
}

test "a verdict's misses, values and wanted lines are the model's" (seed: u32) {
  set_time_limit(120s)
  var rng = random.new(seed)
  for _ in 0..3 { check_against_model(samples.random_case(edit rng)) }
}

test "the random cases reach each verdict with long output, signals and stopped runs" {
  var rng = random.new(1), seen = Set<Text>()
  for _ in 0..200 {
    case = samples.random_case(edit rng)
    name = match judge(syntax.parse(case.source()), case.run(), ample_steps) {
      :conforms(_) => "conforms"
      :missed_recommendation(_) => "missed"
      :violation(_) => "violation"
      :undecided(_) => "undecided"
    }

    if case.stdout.size > 5 { seen.add("long {name}") }
    if case.finish is :killed(_) { seen.add("killed {name}") }
    if case.finish is :stopped(_) { seen.add("stopped {name}") }
  }

  expect seen.keys().sorted() == [
    "killed conforms",
    "killed missed",
    "killed violation",
    "long conforms",
    "long missed",
    "long violation",
    "stopped violation",
  ]
}

test "no budget changes the verdict on a longer run, except to undecided" (seed: u32) {
  var rng = random.new(seed)
  case = samples.random_case(edit rng)
  samples.check_smaller_budgets(syntax.parse(case.source()), case.run(), steps => 1 + steps / 4)
}

test "endings with other statuses never make a violation undecided" (seed: u32) {
  var rng = random.new(seed)
  case = samples.random_case(edit rng)
  endings = syntax.parse(case.source())
  if judge(endings, case.run(), ample_steps) is not :violation(_) { return }

  with_right_status = endings.filter(ending => ending.permits(case.finish))
  var steps = 0
  while judge(with_right_status, case.run(), steps) is :undecided(_) { steps += 1 + steps / 4 }
  expect judge(endings, case.run(), steps) is :violation(_)
}
