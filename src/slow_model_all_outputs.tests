// Compares `judge` with a slow model, which writes out every sequence of patterns that a random
// expectation permits, and tries every value for each name.
import random
import ./run { Run }
import ./samples
import ./syntax
import ./verdict { judge }

table Leaf | source: Str {
  a        | `"a"`
  b        | `"b"`
  upper_a  | `"A"`
  either_a | `any-case "A"`
  anything | `"{_}"`
  x        | `"{x}"`
  y        | `"{y}"`
  x_then_y | `"{x}{y}"`
}

const line_texts: List<Text> = ["a", "b", "ab"]
const value_texts: List<Text> = ["", "a", "b", "ab"]

fn Leaf.takes(self, line: Str, x: Str, y: Str) -> Bool {
  match self {
    :a | :either_a => line == "a"
    :upper_a => false
    :b => line == "b"
    :anything => true
    :x => line == x
    :y => line == y
    :x_then_y => line == "{x}{y}"
  }
}

// Each sequence of patterns that's permitted, with the fewest recommendations that it misses.
// Sequences are cut off at `word_limit`, which is more lines than any run here has.
type Words = Map<List<Leaf>, Int>

const word_limit = 4

fn add_word(edit words: Words, word: [Leaf], misses: Int) {
  edit fewest = words.get_or_insert(word.first_items(word_limit), misses)
  fewest = min(fewest, misses)
}

fn only_empty(misses: Int) -> Words { Map.of_pairs([(List<Leaf>(), misses)]) }

fn either(take words: Words, others: Words) -> Words {
  for word, misses in others { add_word(edit words, word, misses) }
  words
}

fn combine(lefts: Words, rights: Words, mix: fn([Leaf], [Leaf]) -> List<List<Leaf>>) -> Words {
  var words = Words()
  for left, left_misses in lefts {
    for right, right_misses in rights {
      for word in mix(left, right) { add_word(edit words, word, left_misses + right_misses) }
    }
  }

  words
}

fn in_order(parts: [Words]) -> Words {
  [first, ..] = parts else return only_empty(0)
  combine(first, in_order(parts[1..]), (left, right) => [copy left + right])
}

fn in_any_order(members: [Words]) -> Words {
  if members.is_empty() { return only_empty(0) }
  var words = Words()
  for at, first in members {
    words = either(words, in_order([first, in_any_order(copy members[..at] + members[at + 1..])]))
  }

  words
}

fn shuffles(left: [Leaf], right: [Leaf], room: Int) -> List<List<Leaf>> {
  if left.is_empty() or right.is_empty() or room == 0 { return [copy left + right] }
  shuffles(left[1..], right, room - 1).map(tail => copy left[..1] + tail)
    + shuffles(left, right[1..], room - 1).map(tail => copy right[..1] + tail)
}

fn mixed(members: [Words]) -> Words {
  [first, ..] = members else return only_empty(0)
  combine(first, mixed(members[1..]), (left, right) => shuffles(left, right, word_limit))
}

// Rounds that take no lines make up any shortfall, and what they miss is counted once.
fn repeated(body: Words, least: Int, most: Int, can_overlap: Bool) -> Words {
  round = body.filter((word, _) => not word.is_empty())
  padding = body.filter((word, _) => word.is_empty())
  var words = Words(), rounds = only_empty(0)
  for count in 0..=most {
    words = either(words, if count < least { in_order([rounds, padding]) } else { rounds })
    rounds = if can_overlap { mixed([rounds, round]) } else { in_order([rounds, round]) }
  }

  words
}

// The lines here are all in lower case, so only one pattern takes more inside `any-case`.
fn covered(words: Words) -> Words {
  var all = Words()
  for word, misses in words {
    add_word(
      edit all,
      word.map(leaf => if leaf is :upper_a { Leaf.either_a } else { leaf }),
      misses,
    )
  }

  all
}

data Sample { source: Text, words: Words }

// Makes a shape with at most `size` patterns.
fn random_shape(edit rng: random.Rng, size: Int) -> Sample {
  if size == 0 { return Sample { source: "\{}", words: only_empty(0) } }
  if size == 1 and rng.below(3) > 0 {
    leaf = Leaf.all[rng.below(Leaf.all.size)]
    return Sample { source: leaf.source, words: Map.of_pairs([(List.filled(1, leaf), 0)]) }
  }

  if size == 1 or rng.below(4) == 0 {
    random_wrapper(edit rng, size)
  } else {
    random_block(edit rng, size)
  }
}

fn random_wrapper(edit rng: random.Rng, size: Int) -> Sample {
  Sample { source, words } = random_shape(edit rng, size)
  least = rng.below(3)
  most = least + rng.below(2)
  can_overlap = rng.below(3) == 0
  keyword = if can_overlap { "overlapping" } else { "repeat" }
  (prefix, wrapped): (Text, Words) = match rng.below(6) {
    0 => ("optional", either(words, only_empty(0)))
    1 => ("{keyword} {least}..", repeated(words, least, word_limit, can_overlap))
    2 => ("{keyword} {least}..{most}", repeated(words, least, most, can_overlap))
    3 => (`recommended ("r")`, either(words, only_empty(1)))
    4 => ("any-case", covered(words))
    else => (`discouraged ("d")`, in_order([only_empty(1), words]))
  }

  Sample { source: "{prefix} {source}", words: wrapped }
}

fn random_block(edit rng: random.Rng, size: Int) -> Sample {
  var members = List<Sample>(), left = size
  while left > 0 {
    share = rng.below(min(left, size - 1) + 1)
    members.push(random_shape(edit rng, share))
    left -= share
  }

  parts = members.map(member => member.words)
  (keyword, words): (Text, Words) = match rng.below(4) {
    0 => ("", in_order(parts))
    1 => {
      var any_part = Words()
      for part in parts { any_part = either(any_part, part) }
      ("one-of", any_part)
    }
    2 if parts.size <= 4 => ("unordered", in_any_order(parts))
    else => ("interleaved", mixed(parts))
  }

  Sample { source: "{keyword} \{ {members.map(member => member.source).join(" ")} }", words }
}

data ModelEnding { code: Int, stdout: Sample, stderr: Sample, is_discouraged: Bool }

fn source_of(endings: [ModelEnding]) -> Text {
  var source = ""
  for at, ending in endings {
    source.add("ending \"{at}\" \{ exit {ending.code} stdout {ending.stdout.source} ")
    if ending.is_discouraged { source.add(`discouraged ("e") `) }
    source.add("stderr {ending.stderr.source} }\n")
  }

  source
}

// `misses` is none if nothing matches, and `furthest` counts the lines and stream ends passed.
data Answer { misses: Int?, furthest: Int }

fn best_of(answers: [Answer]) -> Answer {
  Answer {
    misses: answers.filter_map(answer => answer.misses).min(),
    furthest: answers.map(answer => answer.furthest).max() else 0,
  }
}

fn model_stream(words: Words, lines: [Text], x: Str, y: Str) -> Answer {
  best_of(words.map((word, misses) => {
    var taken = 0
    while taken < min(word.size, lines.size) and word[taken].takes(lines[taken], x, y) {
      taken += 1
    }

    if word.size == taken == lines.size {
      Answer { misses, furthest: taken + 1 }
    } else {
      Answer { misses: none, furthest: taken }
    }
  }))
}

fn model_ending(
  ending: ModelEnding,
  stdout: [Text],
  stderr: [Text],
  code: Int,
  x: Str,
  y: Str,
) -> Answer {
  out = model_stream(ending.stdout.words, stdout, x, y)
  out_misses = out.misses else return out
  err = model_stream(ending.stderr.words, stderr, x, y)
  misses = err.misses.map(count => count + out_misses + Int(ending.is_discouraged))
  Answer {
    misses: if code == ending.code { misses } else { none },
    furthest: out.furthest + err.furthest,
  }
}

fn run_of(stdout: [Text], stderr: [Text], code: Int) -> Run {
  Run(
    stdout.map(line => "{line}\n").join(""),
    stderr.map(line => "{line}\n").join(""),
    :exited(code),
  )
}

fn check_against_model(endings: [ModelEnding], stdout: [Text], stderr: [Text], code: Int) {
  expected = best_of(endings.flat_map(ending => value_texts.flat_map(x => {
    value_texts.map(y => model_ending(ending, stdout, stderr, code, x, y))
  })))

  source = source_of(endings)
  observed = run_of(stdout, stderr, code)
  is_right = match judge(syntax.parse(source), observed, 10_000_000) {
    :conforms(_) => expected.misses == 0
    :missed_recommendation(reading) =>
      expected.misses == reading.misses.size and expected.misses != 0
    :violation(dead_end) => expected.misses is none
      and dead_end.point == observed.point_at(expected.furthest)
      and dead_end.wanted is not none
    :undecided(_) => false
  }

  if not is_right {
    panic("the model disagrees on {stdout}, {stderr} and {code} for {source}")
  }
}

// Returns every output of up to `size` lines.
fn all_outputs(size: Int) -> List<List<Text>> {
  var outputs: List<List<Text>> = [[]]
  if size == 0 { return outputs }
  for tail in all_outputs(size - 1) {
    for line in line_texts { outputs.push(List.filled(1, line) + tail) }
  }

  outputs
}

test "one large shape agrees with the model on every short output" (seed: u32) {
  var rng = random.new(seed)
  stdout = random_shape(edit rng, 2 + rng.below(4))
  ending = ModelEnding { code: 0, stdout, stderr: random_shape(edit rng, 0), is_discouraged: false }
  for lines in all_outputs(word_limit - 1) { check_against_model([ending], lines, [], 0) }
}

fn random_endings(edit rng: random.Rng) -> List<ModelEnding> {
  List.filled_by(3, _ => ModelEnding {
    code: rng.below(2),
    stdout: random_shape(edit rng, rng.below(3)),
    stderr: random_shape(edit rng, rng.below(2)),
    is_discouraged: rng.below(4) == 0,
  })
}

test "several endings agree with the model on both streams and the status" (seed: u32) {
  var rng = random.new(seed)
  endings = random_endings(edit rng)
  for stdout in all_outputs(2) {
    for stderr in all_outputs(1) { check_against_model(endings, stdout, stderr, rng.below(2)) }
  }
}

test "a smaller budget gives undecided or explains less, and never gives another verdict" (
  seed: u32,
) {
  var rng = random.new(seed)
  endings = syntax.parse(source_of(random_endings(edit rng)))
  outputs = all_outputs(2)
  observed = run_of(outputs[rng.below(outputs.size)], [], rng.below(2))
  samples.check_smaller_budgets(endings, observed, _ => 7)
}
