// Random expectations, and runs that keep to them or nearly do. slow_model_one_run.tests judges
// these.
import random
import ./expectation { Ending }
import ./run { Finish, Run }
import ./search { DeadEnd }
import ./syntax
import ./verdict { judge }

pub table Leaf | source: Str {
  a            | `"a"`
  one          | `"1"`
  anything     | `"{_}"`
  word         | `"{_:word}"`
  digits       | `"{_:digits}"`
  hex          | `"{_:hex}"`
  x            | `"{x}"`
  x_digits     | `"{x:digits}"`
  y_word       | `"{y:word}"`
  y_then_x     | `"{y}{x:hex}"`
  then_a       | `"{_}a"`
  z_then_x     | `"z{x}"`
  p            | `"{p:hex}"`
  z_then_p     | `"z{p:hex}"`
  y_then_p     | `"{y}{p:hex}"`
  q            | `"{q:hex}"`
  q_then_p     | `"{q}{p:hex}"`
}

// A run prints these, and a mixed case then puts some of their letters in upper case.
const line_texts: List<Text> = ["a", "1", "z1", "za", " ", ""]

// Returns every part of these lines, which have at most two bytes, and then `unbound`.
pub fn values_in(lines: [Text]) -> List<Text> {
  var parts = Set<Text>()
  for line in lines {
    for cut in 0..=line.size { parts.extend([line[..cut], line[cut..]]) }
  }

  parts.keys() + [unbound]
}

// No line has this, so it stands for a name that has no value.
pub const unbound = "?"

// This stands for no value too, but for a name that's distinct.
pub const awaited = "!"

// x and y are never listed by an `each`. p and q are only used where they are.
pub data Values { x: Text, y: Text, p: Text = unbound, q: Text = unbound }

pub type OwnName = p | q

// Every value that a pattern can give to the name on these lines.
pub fn OwnName.values(self, lines: [Text]) -> List<Text> {
  values: List<Text> = match self {
    :p => ["a", "1", "A"]
    :q => ["a", "1", "z", "", "A", "Z"]
  }

  values.filter(value => lines.any(line => line.contains(value)))
}

pub fn OwnName.is_in(self, source: Str) -> Bool { source.contains("\{{@name}") }

pub fn Values.setting(self, name: OwnName, value: Str) -> Values {
  match name {
    :p => Values { ..self, p: value }
    :q => Values { ..self, q: value }
  }
}

pub fn Leaf.takes(self, line: Str, values: Values, is_covered: Bool = false) -> Bool {
  match self {
    :a => line == "a" or (is_covered and line == "A")
    :one | :digits => line == "1"
    :anything => true
    :word => line is not " " | ""
    :hex => line is "a" | "A" | "1"
    :x => line == values.x
    :x_digits => line == values.x and line == "1"
    :y_word => line == values.y and line is not " " | ""
    :y_then_x => line == values.y + values.x and values.x is "a" | "A" | "1"
    :then_a => line.ends_with("a") or (is_covered and line.ends_with("A"))
    :z_then_x => line == "z" + values.x or (is_covered and line == "Z" + values.x)
    :p => line == values.p
    :z_then_p => line == "z" + values.p or (is_covered and line == "Z" + values.p)
    :y_then_p => line == values.y + values.p
    :q => line == values.q and line is "a" | "A" | "1"
    :q_then_p => line == values.q + values.p
  }
}

pub type Reason = first | second | third

pub type Sample =
  | leaf(Leaf)
  | sequence(List<Sample>)
  | one_of(List<Sample>)
  | unordered(List<Sample>)
  | interleaved(List<Sample>)
  | optional(Sample)
  | repeat(Sample, Repetition)
  | recommended(Reason, Sample)
  | discouraged(Reason, Sample)
  | any_case(Sample)

pub data Repetition { least: Int, most: Int?, can_overlap: Bool, own: List<Listed> }

pub data Listed { name: OwnName, is_distinct: Bool }

fn pick<T: Copy>(edit rng: random.Rng, choices: [T]) -> T { choices[rng.below(choices.size)] }

// Makes a shape with `size` patterns, inside rounds that list these names.
fn random_sample(edit rng: random.Rng, size: Int, listed: [OwnName] = []) -> Sample {
  if size == 0 { return :sequence([]) }
  if size == 1 and rng.below(2) == 0 { return :leaf(random_leaf(edit rng, listed)) }
  if size == 1 or rng.below(3) == 0 {
    if rng.below(5) < 2 {
      return random_repeat(edit rng, size, listed, own_percent: 15)
    }

    inner = random_sample(edit rng, size, listed)
    return match rng.below(3) {
      0 => :optional(inner)
      1 => :recommended(pick(edit rng, Reason.all), inner)
      else => :discouraged(pick(edit rng, Reason.all), inner)
    }
  }

  var members = List<Sample>(), left = size
  while left > 0 {
    share = if members.is_empty() { rng.below(size) } else { 1 + rng.below(min(left, size - 1)) }
    member = random_sample(edit rng, share, listed)

    // The search treats members that are written alike as one, so those are made on purpose.
    copies = if share * 2 <= left and rng.below(3) == 0 { 2 } else { 1 }
    members.grow_by(copies, member)
    left -= share * copies
  }

  match rng.below(4) {
    0 => :sequence(members)
    1 => :one_of(members)
    2 => :unordered(members)
    else => :interleaved(members)
  }
}

fn random_leaf(edit rng: random.Rng, listed: [OwnName]) -> Leaf {
  wants_own = not listed.is_empty() and rng.below(3) > 0
  choices = Leaf.all.filter(leaf => {
    used = OwnName.all.filter(name => name.is_in(leaf.source))
    used.is_empty() != wants_own and used.all(name => listed.has(name))
  })

  pick(edit rng, choices)
}

fn random_repeat(edit rng: random.Rng, size: Int, listed: [OwnName], own_percent: Int) -> Sample {
  offered = OwnName.all.filter(name => not listed.has(name) and rng.below(100) < own_percent)
  inner = random_sample(edit rng, size, offered + listed)
  own = offered
    .filter(name => name.is_in(inner.source()))
    .map(name => Listed { name, is_distinct: rng.below(2) == 0 })
  least = rng.below(4)
  most: Int? = if rng.below(2) == 0 { none } else { least + rng.below(3) }
  :repeat(inner, Repetition { least, most, can_overlap: rng.below(2) == 0, own })
}

pub fn Sample.source(self) -> Text {
  match self {
    :leaf(leaf) => leaf.source
    :sequence(members) => block(members)
    :one_of(members) => "one-of {block(members)}"
    :unordered(members) => "unordered {block(members)}"
    :interleaved(members) => "interleaved {block(members)}"
    :optional(inner) => "optional {inner.source()}"
    :repeat(inner, repetition) => "{repetition.source()} {inner.source()}"
    :recommended(reason, inner) => "recommended (\"{reason.name}\") {inner.source()}"
    :discouraged(reason, inner) => "discouraged (\"{reason.name}\") {inner.source()}"
    :any_case(inner) => "any-case {inner.source()}"
  }
}

fn Repetition.source(self) -> Text {
  var source = "{if @can_overlap { "overlapping" } else { "repeat" }} {@least}.."
  if @most is some(most) { source.add("{most}") }
  names = @own.map(own => "{if own.is_distinct { "distinct " } else { "" }}{own.name.name}")
  if not names.is_empty() { source.add(" each ({names.join(", ")})") }
  source
}

fn block(members: [Sample]) -> Text { "\{ {members.map(member => member.source()).join(" ")} }" }

// Returns lines that the shape is likely to permit.
fn Sample.print(self, values: Values, edit rng: random.Rng) -> List<Text> {
  match self {
    :leaf(leaf) => {
      fitting = line_texts.filter(line => leaf.takes(line, values))
      [rng.choice(fitting) else "a"]
    }
    :sequence(members) => members.flat_map(member => member.print(values, edit rng))
    :one_of(members) => pick(edit rng, members).print(values, edit rng)
    :unordered(members) => {
      var pieces = members.map(member => member.print(values, edit rng))
      rng.shuffle(edit pieces)
      pieces.flat_map(piece => piece)
    }
    :interleaved(members) => mixed(members.map(member => member.print(values, edit rng)), edit rng)
    :optional(inner) | :recommended(_, inner) => if rng.below(3) == 0 {
      []
    } else {
      inner.print(values, edit rng)
    }
    :repeat(inner, repetition) => {
      count = min(repetition.least + rng.below(3), repetition.most else Int.max_value())
      first_choice = rng.below(4)
      rounds = List.filled_by(count, round => {
        var own_values = values
        for own in repetition.own {
          choices = own.name.values(line_texts)
          choice = if own.is_distinct { first_choice + round } else { rng.below(4) }
          own_values = own_values.setting(own.name, choices[choice % choices.size])
        }

        inner.print(own_values, edit rng)
      })

      if repetition.can_overlap { mixed(rounds, edit rng) } else { rounds.flat_map(round => round) }
    }
    :discouraged(_, inner) | :any_case(inner) => inner.print(values, edit rng)
  }
}

fn mixed(take pieces: List<List<Text>>, edit rng: random.Rng) -> List<Text> {
  var lines = List<Text>()
  while pieces.any(piece => not piece.is_empty()) {
    edit piece = pieces[rng.below(pieces.size)]
    if not piece.is_empty() { lines.push(piece.remove(0)) }
  }

  lines
}

// Exit code 6 is among these so that it can be mistaken for signal 6.
const finishes: List<Finish> = [
  :exited(0),
  :exited(1),
  :exited(6),
  :killed(6),
  :killed(9),
  :stopped(:time(1s)),
  :stopped(:output(1)),
]

pub table Statuses | source: Str {
  success          | "exit 0"
  low              | "exit 0..1"
  failure          | "exit 1.."
  aborted          | "signal ABRT"
  mixed            | "exit 0, 6 signal KILL"
}

pub fn Statuses.permitted(self) -> List<Finish> {
  match self {
    :success => [:exited(0)]
    :low => [:exited(0), :exited(1)]
    :failure => [:exited(1), :exited(6)]
    :aborted => [:killed(6)]
    :mixed => [:exited(0), :exited(6), :killed(9)]
  }
}

pub data SampleEnding { statuses: Statuses, stdout: Sample, stderr: Sample, discouraged: Reason? }

pub data Case {
  endings: List<SampleEnding>,
  stdout: List<Text>,
  stderr: List<Text>,
  finish: Finish,
}

// The ways to deal lines to rounds grow steeply, and README.md lets such a search be undecided.
table max_lines(overlapping_count: Int) -> Int {
  0    => 8
  1    => 6
  2    => 5
  else => 4
}

// Returns as many of the lines as the search can be expected to decide by any of these shapes.
fn shortened(lines: [Text], shapes: [Sample]) -> List<Text> {
  counts = shapes.map(shape => shape.source().count("overlapping"))
  lines.first_items(max_lines(counts.max() else 0))
}

pub fn random_case(edit rng: random.Rng) -> Case {
  var endings = List.filled_by(1 + rng.below(3), _ => SampleEnding {
    statuses: pick(edit rng, Statuses.all),
    stdout: random_sample(edit rng, rng.below(6)),
    stderr: random_sample(edit rng, rng.below(3)),
    discouraged: if rng.below(5) == 0 { pick(edit rng, Reason.all) } else { none },
  })

  played = pick(edit rng, endings)

  // A rival that takes the same output makes the search choose between two endings.
  if rng.below(4) == 0 {
    rival = SampleEnding { ..played, discouraged: pick(edit rng, Reason.all) }
    endings.insert(rng.below(endings.size + 1), rival)
  }

  values = Values { x: pick(edit rng, ["1", "a"]), y: pick(edit rng, ["z", "a", "z1"]) }
  likely_finishes = if rng.below(4) == 0 { finishes } else { played.statuses.permitted() }
  stdout = maybe_damaged(played.stdout.print(values, edit rng), edit rng)
  stderr = maybe_damaged(played.stderr.print(values, edit rng), edit rng)
  Case {
    endings,
    stdout: shortened(stdout, endings.map(ending => ending.stdout)),
    stderr: shortened(stderr, endings.map(ending => ending.stderr)),
    finish: pick(edit rng, likely_finishes),
  }
}

// Makes a case whose stdout is all rounds, which mostly have their own names.
pub fn random_rounds_case(edit rng: random.Rng) -> Case {
  stdout = random_repeat(edit rng, 1 + rng.below(4), [], own_percent: 70)
  values = Values { x: pick(edit rng, ["1", "a"]), y: pick(edit rng, ["z", "a"]) }
  lines = shortened(maybe_damaged(stdout.print(values, edit rng), edit rng), [stdout])
  ending = SampleEnding { statuses: :success, stdout, stderr: :sequence([]), discouraged: none }
  Case { endings: [ending], stdout: lines, stderr: [], finish: :exited(0) }
}

// Makes a case with some letters in upper case, and some shapes inside `any-case`.
pub fn random_mixed_case(edit rng: random.Rng) -> Case {
  case = if rng.below(2) == 0 { random_case(edit rng) } else { random_rounds_case(edit rng) }
  Case {
    ..case.partly_covered(edit rng),
    stdout: case.stdout.map(line => partly_upper(line, edit rng)),
    stderr: case.stderr.map(line => partly_upper(line, edit rng)),
  }
}

fn partly_upper(line: Str, edit rng: random.Rng) -> Text {
  var text = copy line
  if rng.below(2) == 0 { text = text.replace("z", "Z") }
  if rng.below(3) == 0 { text = text.replace("a", "A") }
  text
}

// Puts `any-case` before some of the shapes.
pub fn Case.partly_covered(self, edit rng: random.Rng) -> Case {
  endings = @endings.map(ending => SampleEnding {
    ..ending,
    stdout: ending.stdout.partly_covered(edit rng),
    stderr: ending.stderr.partly_covered(edit rng),
  })

  Case { ..self, endings }
}

fn Sample.partly_covered(self, edit rng: random.Rng) -> Sample {
  var sample = self
  match edit sample {
    :leaf(_) => {}
    :sequence(members) | :one_of(members) | :unordered(members) | :interleaved(members) =>
      members = members.map(member => member.partly_covered(edit rng))
    :optional(inner)
      | :repeat(inner, _)
      | :recommended(_, inner)
      | :discouraged(_, inner)
      | :any_case(inner) => inner = inner.partly_covered(edit rng)
  }

  if rng.below(4) == 0 { :any_case(sample) } else { sample }
}

fn maybe_damaged(take lines: List<Text>, edit rng: random.Rng) -> List<Text> {
  match rng.below(10) {
    0 => lines.insert(rng.below(lines.size + 1), pick(edit rng, line_texts))
    1 if not lines.is_empty() => _ = lines.remove(rng.below(lines.size))
    2 if not lines.is_empty() => lines.swap(rng.below(lines.size), rng.below(lines.size))
    else => {}
  }

  lines
}

pub fn Case.source(self) -> Text {
  var source = ""
  for at, ending in @endings {
    source.add("ending \"{at}\" \{ {ending.statuses.source} ")
    if ending.discouraged is some(reason) { source.add("discouraged (\"{reason.name}\") ") }
    source.add("stdout {ending.stdout.source()} stderr {ending.stderr.source()} }\n")
  }

  source
}

pub fn Case.run(self) -> Run {
  Run(@stdout.map(line => "{line}\n").join(""), @stderr.map(line => "{line}\n").join(""), @finish)
}

// As the budget grows from 0, a run is undecided if an ending permits its status. Then a violation
// may lack its explanation, and after that the verdict is all that it would be with any budget.
pub fn check_smaller_budgets(endings: [Ending], run: Run, increase: fn(Int) -> Int) {
  full = judge(endings, run, 50_000_000)
  var steps = 0
  while judge(endings, run, steps) is :undecided(_) { steps += increase(steps) }
  expect (steps > 0) == endings.any(ending => ending.permits(run.finish))

  points = List.filled_by(run.stdout.size + run.stderr.size + 3, position => run.point_at(position))
  while judge(endings, run, steps) is :violation(DeadEnd { point, wanted: none }) {
    :violation(dead_end) = full else panic("a small budget made up a violation")
    expect points.find(point) is some(so_far) and not points[..so_far].has(dead_end.point)
    steps += increase(steps)
  }

  expect steps > 0
  expect judge(endings, run, steps) == full
}

test "a random case can be read, and has the lines that it was given" (seed: u32) {
  var rng = random.new(seed)
  case = random_case(edit rng)
  expect syntax.parse(case.source()).size == case.endings.size
  expect case.run().stdout.size == case.stdout.size
}
