// Finds where in a line a hole can end, by looking ahead at the piece that follows it.
//
// If that piece is a literal, an end is *likely* where the literal's first byte is, and *confirmed*
// where all of it is. The first test is quick, and rules out most offsets.
part of fitting

// A wildcard or a new name that's being tried on a line.
type Hole { kind: Kind, line: [u8], later_pieces: [Piece], ignores_case: Bool }

// Each value that a hole could take, with the offsets where it would then end.
type EndsByValue = Map<List<u8>, List<Int>>

// What it costs to keep a value that a name could have, apart from its bytes.
const value_steps = 20

// Returns what the hole could take, if it begins at one of `starts` and ends by `latest_end`.
fn Hole.values(self, starts: [Int], latest_end: Int, edit budget: Budget) -> EndsByValue {
  var values = EndsByValue()
  for start in starts {
    for end in @likely_ends([start], latest_end, edit budget) {
      budget.spend_bytes(end - start)
      edit ends = values.get_or_insert(@line[start..end], [])
      if ends.is_empty() { budget.spend(value_steps) }
      ends.push(end)
    }
  }

  // Every offset inside a separator such as "-----" is a likely end.
  if values.size > 1 {
    values.retain((_, ends) => @has_confirmed_end(ends, edit budget))
  }

  values
}

// A hole has at most one value if it has one start, and can't run on into the next piece.
fn Hole.may_have_several_values(self, starts: [Int]) -> Bool {
  if starts.size > 1 { return true }
  match @later_pieces {
    [] => false
    [:literal(text), ..] => @kind.allows(text[0])
    else => true
  }
}

// Returns the likely ends up to `latest_end`, if the hole begins at one of `starts`.
fn Hole.likely_ends(self, starts: [Int], latest_end: Int, edit budget: Budget) -> List<Int> {
  room = @line[..latest_end]
  var ends = List<Int>(), untried = 0
  for start in starts {
    if start > room.size { break }

    // A start inside the last run of allowed bytes can only reach ends that were already tried.
    if start < untried { continue }
    limit = start + run_size(room[start..], @kind)
    budget.spend_bytes(limit - start)
    for end in start + Int(not @kind.can_be_empty)..=limit {
      if @is_likely_end(end) {
        budget.spend(1)
        ends.push(end)
      }
    }

    untried = limit + 1
  }

  ends
}

// Unlike `likely_ends`, this reads the line only as far as the first one.
fn Hole.has_likely_end(self, starts: [Int], edit budget: Budget) -> Bool {
  starts.any(start => {
    var end = start
    while end < @line.size and @kind.allows(@line[end]) and not @is_likely_end(end) { end += 1 }
    budget.spend_bytes(end - start)
    @is_likely_end(end)
  })
}

fn Hole.is_likely_end(self, offset: Int) -> Bool {
  match @later_pieces {
    [] => offset == @line.size
    [:literal(text), ..] =>
      @line.get(offset) is some(byte) and could_begin(text, byte, @ignores_case)
    else => true
  }
}

fn Hole.has_confirmed_end(self, likely_ends: [Int], edit budget: Budget) -> Bool {
  [:literal(text), ..] = @later_pieces else return true
  not text_ends(@line, likely_ends, text, @ignores_case, edit budget).is_empty()
}

// Returns how many of the first bytes a hole of this kind could take.
fn run_size(bytes: [u8], kind: Kind) -> Int {
  bytes.find_where(byte => not kind.allows(byte)) else bytes.size
}
