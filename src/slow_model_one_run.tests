// Compares all that a verdict says with a slow model. For each choice of values, the model works
// out every set of lines that each shape could take. Unlike slow_model_all_outputs.tests, it only
// looks at one run, so that run can be longer.
import random
import ./reading { Reading }
import ./samples {
  Case, Leaf, Listed, OwnName, Reason, Repetition, Sample, SampleEnding, Values, awaited, unbound,
}
import ./search { DeadEnd, Wanted }
import ./syntax
import ./verdict { judge }

// `taken` has a bit for each line, and `binds` for each own name that those lines have. A way
// that's unfinished has the pattern that it wants `next`, and its misses don't matter.
type Way { taken: Int = 0, binds: Int = 0, next: Want? = none, misses: List<Text> = [] }

fn bit_for(name: OwnName) -> Int { 1 << Int(name) }

// A pattern as a report shows it, with the values that its round has for it.
type Want { shown: Text, p: Text, q: Text }

fn shown(source: Str, is_covered: Bool) -> Text {
  if is_covered { "any-case {source}" } else { source }
}

fn Want.new(leaf: Leaf, values: Values, is_covered: Bool) -> Want {
  Want {
    shown: shown(leaf.source, is_covered),
    p: if OwnName.p.is_in(leaf.source) { values.p } else { unbound },
    q: if OwnName.q.is_in(leaf.source) { values.q } else { unbound },
  }
}

type Ways = Set<Way>

fn only(way: Way) -> Ways { Set.of([way]) }

fn missing(reason: Reason) -> Ways { only(Way { misses: [reason.name] }) }

fn joined(left: Way, right: Way, next: Want?) -> Way {
  misses: List<Text> = if next is none { (left.misses + right.misses).sorted() } else { [] }
  Way { taken: left.taken | right.taken, binds: left.binds | right.binds, next, misses }
}

// `is_mixed` is true inside `interleaved` or `overlapping`, where other lines can come between a
// shape's own. `is_covered` is true inside `any-case`.
type Context { lines: [Text], values: Values, is_mixed: Bool = false, is_covered: Bool = false }

fn Context.then(self, lefts: Ways, rights: Ways) -> Ways {
  var ways = Ways()
  for left in lefts {
    if left.next is not none {
      ways.add(left)
      continue
    }

    for right in rights {
      first_bit = right.taken & -right.taken
      is_after = first_bit > left.taken and (@is_mixed or (left.taken & (first_bit >> 1)) != 0)
      if left.taken == 0 or right.taken == 0 or is_after {
        ways.add(joined(left, right, right.next))
      }
    }
  }

  ways
}

fn mix(lefts: Ways, rights: Ways) -> Ways {
  groups = rights.keys().group_by(right => right.taken)
  var ways = Ways()
  for left in lefts {
    for taken, group in groups {
      if (left.taken & taken) != 0 { continue }
      for right in group {
        ways.add(joined(left, right, left.next else right.next))
        if right.next is not none { ways.add(joined(left, right, right.next)) }
      }
    }
  }

  ways
}

fn Context.in_any_order(self, members: [Ways]) -> Ways {
  if members.is_empty() { return only(Way {}) }
  var ways = Ways()
  for at, first in members {
    ways.add_all(@then(first, @in_any_order(copy members[..at] + members[at + 1..])))
  }

  ways
}

// The values that rounds have given to distinct names.
type Used = List<(Text, Text)>

// Returns the ways for one round to go, by the distinct values that it uses. It has a value for
// just those of its names that its lines bind.
fn Context.one_round(self, inner: Sample, own: [Listed]) -> Map<Used, Ways> {
  [first, ..] = own else return Map.of_pairs([(Used(), @ways(inner))])
  no_value: Text = if first.is_distinct { awaited } else { unbound }
  var all_ways = Map<Used, Ways>()
  for value in first.name.values(@lines) + [no_value] {
    context = Context { ..self, values: @values.setting(first.name, value) }
    for used, ways in context.one_round(inner, own[1..]) {
      var now_used = copy used
      if first.is_distinct and value != no_value { now_used.push((first.name.name, value)) }
      for way in ways {
        if ((way.binds & bit_for(first.name)) == 0) != (value == no_value) { continue }
        all_ways.get_or_insert(now_used, Ways())
          .add(Way { ..way, binds: way.binds & ~bit_for(first.name) })
      }
    }
  }

  all_ways
}

// Rounds that take no lines make up any shortfall, and what they miss is counted once.
fn Context.repeated(self, inner: Sample, repetition: Repetition) -> Ways {
  context = Context { ..self, is_mixed: @is_mixed or repetition.can_overlap }
  var round = context.one_round(inner, repetition.own), padding = Ways()
  for _, edit ways in round {
    padding.add_all(ways.filter(way => way.taken == 0 and way.next is none))
    ways.remove_all(padding)
  }

  var ways = Ways(), so_far = Map.of_pairs([(Used(), only(Way {}))])
  for count in 0..=(repetition.most else repetition.least + @lines.size + 1) {
    var longer = Map<Used, Ways>()
    for used, rounds in so_far {
      ways.add_all(if count < repetition.least { @then(rounds, padding) } else { rounds })
      for also_used, next in round {
        if also_used.any(value => used.has(value)) { continue }
        longer.get_or_insert((used + also_used).sorted(), Ways()).add_all(
          if repetition.can_overlap {
            mix(rounds, next)
          } else {
            @then(rounds.filter(way => way.next is none), next)
          }
        )
      }
    }

    so_far = longer.filter((_, rounds) => not rounds.is_empty())
  }

  ways
}

fn Context.ways(self, sample: Sample) -> Ways {
  var ways = only(Way {})
  match sample {
    :leaf(leaf) => {
      ways = only(Way { next: Want(leaf, @values, @is_covered) })
      binds = OwnName.all.filter(name => name.is_in(leaf.source)).sum(bit_for)
      for at, line in @lines {
        if leaf.takes(line, @values, @is_covered) { ways.add(Way { taken: 1 << at, binds }) }
      }
    }
    :sequence(members) => for member in members { ways = @then(ways, @ways(member)) }
    :one_of(members) => ways = Set.of(members.flat_map(member => @ways(member).keys()))
    :unordered(members) => ways = @in_any_order(members.map(member => @ways(member)))
    :interleaved(members) => for member in members {
      ways = mix(ways, Context { ..self, is_mixed: true }.ways(member))
    }
    :optional(inner) => ways.add_all(@ways(inner))
    :repeat(inner, repetition) => ways = @repeated(inner, repetition)
    :recommended(reason, inner) => ways = @ways(inner).union(missing(reason))
    :discouraged(reason, inner) => ways = @then(missing(reason), @ways(inner))
    :any_case(inner) => ways = Context { ..self, is_covered: true }.ways(inner)
  }

  ways
}

// A place that a reading can get to, where it wants a pattern, "end" or "status".
// `position` counts the lines and stream ends that it has passed.
type Stop { ending: Int, values: Values, position: Int, wants: Text, misses: List<Text> }

fn stops_of(case: Case, index: Int, values: Values, edit cache: Cache) -> List<Stop> {
  ending = case.endings[index]
  var stops = List<Stop>(), start = 0
  var arrivals = if ending.discouraged is some(reason) { missing(reason) } else { only(Way {}) }
  for (sample, lines) in [(ending.stdout, case.stdout), (ending.stderr, case.stderr)] {
    prefixes = List.filled_by(lines.size + 1, size => (1 << size) - 1)
    var finished = Ways()
    for way in cached_ways(sample, Context { lines, values }, edit cache) {
      count = prefixes.find(way.taken) else continue
      wants = way.next?.shown else "end"
      seen = Values { ..values, p: way.next?.p else unbound, q: way.next?.q else unbound }
      stops.push(Stop { ending: index, values: seen, position: start + count, wants, misses: [] })
      if count == lines.size and way.next is none { finished.add(Way { misses: way.misses }) }
    }

    if finished.is_empty() { return stops }
    arrivals = mix(arrivals, finished)
    start += lines.size + 1
  }

  stops + arrivals.map(way => Stop {
    ending: index,
    values,
    position: start,
    wants: "status",
    misses: way.misses,
  })
}

// Most choices of values make no difference to which lines a shape's patterns take.
type Cache = Map<(Text, List<Text>, List<Bool>), Ways>

fn cached_ways(sample: Sample, context: Context, edit cache: Cache) -> Ways {
  source = sample.source()
  fitting = Leaf.all
    .filter(leaf => source.contains(leaf.source))
    .flat_map(leaf => (OwnName.p.values(context.lines) + [unbound]).flat_map(p => {
      values = context.values.setting(:p, p)
      context.lines.flat_map(
        line => [false, true].map(is_covered => leaf.takes(line, values, is_covered))
      )
    }))

  cache.get_or_insert_by((source, copy context.lines, fitting), () => context.ways(sample))
}

fn all_stops(case: Case) -> List<Stop> {
  var stops = List<Stop>(), cache = Cache()
  value_texts = samples.values_in(case.stdout + case.stderr)
  for index in 0..case.endings.size {
    for x in value_texts {
      for y in value_texts {
        stops.append(stops_of(case, index, Values { x, y }, edit cache))
      }
    }
  }

  stops
}

fn is_best_match(reading: Reading, matches: [Stop]) -> Bool {
  values = Values {
    x: reading.values.get("x")?.utf8_lossy() else unbound,
    y: reading.values.get("y")?.utf8_lossy() else unbound,
  }

  misses = reading.misses.map(miss => miss.recommendation.reason).sorted()
  reading.values.keys().all(name => name is "x" | "y")
    and matches.all(stop => stop.misses.size >= misses.size)
    and matches.any(
      stop => (stop.ending, stop.values, stop.misses) == (reading.ending, values, misses)
    )
}

// The stop wants the same thing, and has the values that are shown beside it.
fn Stop.explains(self, wanted: Wanted) -> Bool {
  @ending == wanted.ending
    and @wants == wants_of(wanted)
    and [("x", @values.x), ("y", @values.y), ("p", @values.p), ("q", @values.q)].all(
      ((name, value)) => {
        :line(pattern, entries) = wanted.next else return true
        binding = entries.first_where(entry => entry.name == name)
        if pattern.source.contains("\{{name}") {
          value == (binding.map(entry => entry.value?.utf8_lossy() else awaited) else unbound)
        } else {
          binding is none
        }
      }
    )
}

fn wants_of(wanted: Wanted) -> Text {
  match wanted.next {
    :line(pattern, _) => shown(pattern.source, pattern.ignores_case)
    :end_of_stream => "end"
    :status => "status"
  }
}

fn is_furthest(dead_end: DeadEnd, case: Case, stops: [Stop]) -> Bool {
  position = stops.map(stop => stop.position).max() else panic("a reading always starts")
  furthest = stops.filter(stop => stop.position == position)
  all_wanted = dead_end.wanted else return false
  dead_end.point == case.run().point_at(position)
    and Set.of(all_wanted.map(wanted => (wanted.ending, wants_of(wanted))))
      == Set.of(furthest.map(stop => (stop.ending, stop.wants)))
    and all_wanted.all(wanted => furthest.any(stop => stop.explains(wanted)))
}

const ample_steps = 50_000_000

fn check_against_model(case: Case) {
  stops = all_stops(case)
  matches = stops.filter(stop => {
    stop.wants == "status" and case.endings[stop.ending].statuses.permitted().has(case.finish)
  })

  is_right = match judge(syntax.parse(case.source()), case.run(), ample_steps) {
    :conforms(reading) => reading.misses.is_empty() and is_best_match(reading, matches)
    :missed_recommendation(reading) =>
      not reading.misses.is_empty() and is_best_match(reading, matches)
    :violation(dead_end) => matches.is_empty() and is_furthest(dead_end, case, stops)
    :undecided(_) => false
  }

  if not is_right {
    panic(
      "the model disagrees on {case.stdout}, {case.stderr} and {case.finish} for {case.source()}"
    )
  }
}

test "a verdict's misses, values and wanted lines are the model's" (seed: u32) {
  set_time_limit(120s)
  var rng = random.new(seed)
  for _ in 0..3 { check_against_model(samples.random_case(edit rng)) }
}

test "a verdict on rounds that have their own names is the model's" (seed: u32) {
  set_time_limit(120s)
  var rng = random.new(seed)
  for _ in 0..3 { check_against_model(samples.random_rounds_case(edit rng)) }
}

test "a verdict on mixed case, with some shapes inside `any-case`, is the model's" (seed: u32) {
  set_time_limit(120s)
  var rng = random.new(seed)
  for _ in 0..3 { check_against_model(samples.random_mixed_case(edit rng)) }
}

// Returns how many recommendations the run misses, or none if it's a violation.
fn miss_count(case: Case) -> Int? {
  match judge(syntax.parse(case.source()), case.run(), ample_steps) {
    :conforms(reading) | :missed_recommendation(reading) => reading.misses.size
    :violation(_) => none
    :undecided(_) => panic("the budget is ample")
  }
}

test "putting `any-case` before a shape never makes a violation, or misses more" (seed: u32) {
  set_time_limit(120s)
  var rng = random.new(seed)
  for _ in 0..10 {
    case = samples.random_mixed_case(edit rng)
    before = miss_count(case) else continue
    expect miss_count(case.partly_covered(edit rng)) is some(after) and after <= before
  }
}

test "the mixed cases reach each verdict, and `any-case` changes some" {
  var rng = random.new(1), seen = Set<(Text, Text)>()
  for _ in 0..300 {
    case = samples.random_mixed_case(edit rng)
    seen.add((verdict_name(case), verdict_name(case.partly_covered(edit rng))))
  }

  expect seen.has(("violation", each("conforms", "missed", "violation")))
}

test "the random rounds reach each verdict with distinct names, overlapping or not" {
  var rng = random.new(1), seen = Set<(Bool, Text)>()
  for _ in 0..300 {
    case = samples.random_rounds_case(edit rng)
    :repeat(_, repetition) = case.endings[0].stdout else panic("stdout is all rounds")
    if case.stdout.size > 3 and repetition.own.any(own => own.is_distinct) {
      seen.add((repetition.can_overlap, verdict_name(case)))
    }
  }

  expect seen.has((each(false, true), each("conforms", "missed", "violation")))
}

fn verdict_name(case: Case) -> Text {
  match judge(syntax.parse(case.source()), case.run(), ample_steps) {
    :conforms(_) => "conforms"
    :missed_recommendation(_) => "missed"
    :violation(_) => "violation"
    :undecided(_) => "undecided"
  }
}

test "the random cases reach each verdict with long output, signals and stopped runs" {
  var rng = random.new(1), seen = Set<Text>()
  for _ in 0..200 {
    case = samples.random_case(edit rng)
    name = verdict_name(case)
    if case.stdout.size > 5 { seen.add("long {name}") }
    if case.finish is :killed(_) { seen.add("killed {name}") }
    if case.finish is :stopped(_) { seen.add("stopped {name}") }
  }

  expect seen.keys().sorted() == [
    "killed conforms",
    "killed missed",
    "killed violation",
    "long conforms",
    "long missed",
    "long violation",
    "stopped violation",
  ]
}

test "no budget changes the verdict on a longer run, except to undecided" (seed: u32) {
  set_time_limit(120s)
  var rng = random.new(seed)
  for case in [
    samples.random_case(edit rng),
    samples.random_rounds_case(edit rng),
    samples.random_mixed_case(edit rng),
  ] {
    samples.check_smaller_budgets(syntax.parse(case.source()), case.run(), steps => 1 + steps / 4)
  }
}

test "endings with other statuses never make a violation undecided" (seed: u32) {
  var rng = random.new(seed)
  case = samples.random_case(edit rng)
  endings = syntax.parse(case.source())
  if judge(endings, case.run(), ample_steps) is not :violation(_) { return }

  with_right_status = endings.filter(ending => ending.permits(case.finish))
  var steps = 0
  while judge(with_right_status, case.run(), steps) is :undecided(_) { steps += 1 + steps / 4 }
  expect judge(endings, case.run(), steps) is :violation(_)
}
