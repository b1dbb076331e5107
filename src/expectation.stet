// What a test permits. syntax.stet reads it from a file.
import unix
import ./pattern { Pattern }
import ./run { Finish, Stream }

// One permitted way to finish: any of these statuses, together with this output. If `discouraged`
// is set, finishing this way misses that recommendation.
pub data Ending {
  name: Text,
  statuses: List<StatusRule>,
  stdout: Output,
  stderr: Output,
  discouraged: Recommendation? = none,
}

pub fn Ending.output(self, stream: Stream) -> read Output {
  match stream {
    :stdout => @stdout
    :stderr => @stderr
  }
}

pub fn Ending.permits(self, finish: Finish) -> Bool {
  @statuses.any(rule => match rule {
    :exit(low, high) => finish is :exited(code) and low <= code <= high
    :signal(kind) => finish is :killed(number) and number == kind.number
  })
}

// A range of exit codes includes both of its ends.
pub type StatusRule = exit(low: u8, high: u8) | signal(unix.SignalKind)

pub data Recommendation { reason: Text, source_line: Int }

// What one stream may hold. By default, that's nothing. For the report, `distinct_uses` has a
// pattern's index with each of its names that's listed as distinct.
pub data Output {
  shape: Shape = :sequence([]),
  patterns: List<Pattern> = [],
  distinct_uses: Set<(Int, Text)> = Set(),
}

// How lines may be arranged. `optional`, `overlapping` and `recommended` are written with these
// too. `any-case` arranges nothing, so it only marks the patterns inside it.
pub type Shape =
  | line(Int)  // a line that fits this one of the Output's patterns
  | sequence(List<Shape>)
  | one_of(List<Shape>)
  | repeat(Shape, least: Int, most: Int?, Frozen<Rounds>)
  | unordered(List<Shape>)    // all members in any order, each in one piece
  | interleaved(List<Shape>)  // all members, with their lines mixed
  | miss(Recommendation)      // no lines, but passing here misses a recommendation

// A repeat's one member is its body.
pub fn Shape.member_count(self) -> Size {
  match self {
    :line(_) | :miss(_) => 0
    :repeat(_, _, _, _) => 1
    :sequence(members) | :one_of(members) | :unordered(members) | :interleaved(members) =>
      members.size
  }
}

pub fn Shape.member(self, at: Int) -> read Shape {
  match self {
    :line(_) | :miss(_) => panic("this shape has no members")
    :repeat(body, _, _, _) => body
    :sequence(members) | :one_of(members) | :unordered(members) | :interleaved(members) =>
      members[at]
  }
}

// How the rounds of a repeat relate to each other. It's behind a pointer to keep every Shape small.
pub data Rounds { can_overlap: Bool = false, own_names: List<OwnName> = [] }

// A name that `each` lists, and that's a separate name in each round. A list of these is sorted by
// name.
pub data OwnName { name: Text, is_distinct: Bool }

pub fn Rounds.find(self, name: Str) -> read OwnName? {
  own = try @own_names.get(@own_names.partition_point(earlier => earlier.name < name))
  if own.name == name { own } else { none }
}
