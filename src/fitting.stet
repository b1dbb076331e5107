// Finds every way in which a line fits a pattern. Each is a choice of values for the pattern's new
// names, and a later line may be what settles the choice.
import ./bindings { Bindings, Known }
import ./budget { Budget }
import ./pattern { Kind, Pattern, Piece }

// With these values for the new names, the pieces so far can end at each of these offsets, which
// ascend. Keeping the offsets together stops several wildcards from multiplying the work.
type Partial { fresh: Bindings, offsets: List<Int> }

// What it costs to keep a value that a name could have, apart from its bytes.
const value_steps = 20

// Returns the values of the names that aren't in `known`, once for each way to fit.
pub fn fit(pattern: Pattern, line: [u8], known: Known, edit budget: Budget) -> List<Bindings> {
  Pattern { pieces, ignores_case, .. } = pattern

  // Most lines that don't fit are turned away here, before anything is allocated.
  if pieces is [:literal(prefix), ..] {
    budget.spend_bytes(min(prefix.size, line.size))
    if not starts_with(line, prefix, ignores_case) { return [] }
  }

  var partials: List<Partial> = [Partial { fresh: Bindings(), offsets: [0] }]
  for at, piece in pieces {
    place = Place { line, following: pieces[at + 1..], ignores_case }
    var next = List<Partial>()
    for partial in take partials { place.extend(partial, piece, known, edit next, edit budget) }
    if next.is_empty() { return [] }
    partials = next
  }

  partials.filter_map(partial => if partial.offsets.last() == line.size {
    partial.fresh
  } else {
    none
  })
}

// Returns where each piece begins, and then the line's size. The line has to fit with the values in
// `known`, which has all of the pattern's names.
pub fn find_cuts(pattern: Pattern, line: [u8], known: Known, edit budget: Budget) -> List<Int> {
  Pattern { pieces, ignores_case, .. } = pattern

  // With no new names, each piece adds just one Partial.
  var partials: List<Partial> = [Partial { fresh: Bindings(), offsets: [0] }]
  for at, piece in pieces {
    place = Place { line, following: pieces[at + 1..], ignores_case }
    place.extend(partials[at], piece, known, edit partials, edit budget)
  }

  // Going back from the end, each piece takes as little as it can.
  var cuts = List.filled(pieces.size + 1, line.size)
  for at, piece in reverse pieces {
    latest = cuts[at + 1] - least_size(piece, known)
    starts = partials[at].offsets
    cuts[at] = starts[starts.partition_point(start => start <= latest) - 1]
  }

  cuts
}

fn least_size(piece: Piece, known: Known) -> Int {
  match piece {
    :literal(text) => text.size
    :wildcard(kind) => Int(not kind.can_be_empty)
    :named(name, _) => (known.get(name) else panic("every name has a value")).size
  }
}

fn starts_with(bytes: [u8], text: [u8], ignores_case: Bool) -> Bool {
  if ignores_case {
    bytes.first_items(text.size).equals_no_case_ascii(text)
  } else {
    bytes.starts_with(text)
  }
}

// Where a piece is being tried: on this line, with these pieces still to come.
type Place { line: [u8], following: [Piece], ignores_case: Bool }

// Adds to `out` all that `partial` can become by taking one more piece.
fn Place.extend(
  self,
  take partial: Partial,
  piece: Piece,
  known: Known,
  edit out: List<Partial>,
  edit budget: Budget,
) {
  offsets = match piece {
    :literal(text) => @text_ends(partial.offsets, text, @ignores_case, edit budget)
    :wildcard(kind) => @hole_ends(partial.offsets, kind, edit budget)
    :named(name, kind) => {
      budget.spend_bytes(name.size)
      value = known.get(name)
        else partial.fresh.get(name)
        else return @bind(partial, name, kind, edit out, edit budget)
      budget.spend_bytes(value.size)
      if not kind.describes(value) { return }
      @text_ends(partial.offsets, value, ignores_case: false, edit budget)
    }
  }

  if not offsets.is_empty() { out.push(Partial { fresh: take partial.fresh, offsets }) }
}

// Adds a Partial to `out` for each value that a new name could have.
fn Place.bind(
  self,
  partial: Partial,
  name: Str,
  kind: Kind,
  edit out: List<Partial>,
  edit budget: Budget,
) {
  var ends_by_value = Map<List<u8>, List<Int>>()
  for start in partial.offsets {
    for end in @hole_ends([start], kind, edit budget) {
      budget.spend_bytes(end - start)
      edit ends = ends_by_value.get_or_insert(@line[start..end], [])
      if ends.is_empty() { budget.spend(value_steps) }
      ends.push(end)
    }
  }

  for value, offsets in ends_by_value {
    var fresh = partial.fresh
    fresh.bind(name, value)
    budget.spend_bytes(fresh.size_in_bytes())
    out.push(Partial { fresh, offsets })
  }
}

// Returns the offsets where `text` ends, if it begins at one of `starts`.
fn Place.text_ends(
  self,
  starts: [Int],
  text: [u8],
  ignores_case: Bool,
  edit budget: Budget,
) -> List<Int> {
  var ends = List<Int>()
  for start in starts {
    if text.size > @line.size - start { break }
    budget.spend_bytes(text.size)
    if starts_with(@line[start..], text, ignores_case) { ends.push(start + text.size) }
  }

  ends
}

// Returns the useful offsets where a hole can end, if it begins at one of `starts`.
fn Place.hole_ends(self, starts: [Int], kind: Kind, edit budget: Budget) -> List<Int> {
  var ends = List<Int>(), untried = 0
  for start in starts {
    // A start inside the last run of allowed bytes can only reach ends that were already tried.
    if start < untried { continue }
    limit =
      start + (@line[start..].find_where(byte => not kind.allows(byte)) else @line.size - start)
    budget.spend_bytes(limit - start)
    for end in start + Int(not kind.can_be_empty)..=limit {
      if @can_continue_at(end) {
        budget.spend(1)
        ends.push(end)
      }
    }

    untried = limit + 1
  }

  ends
}

// A quick look at the next piece, which rules out most of a hole's ends.
fn Place.can_continue_at(self, offset: Int) -> Bool {
  // A letter's two cases differ in just this bit. Masking it keeps a branch out of the hottest
  // loop, and any other byte that it lets by is turned away when the literal is compared.
  case_bit: u8 = if @ignores_case { 0x20 } else { 0 }
  match @following {
    [] => offset == @line.size
    [:literal(text), ..] =>
      @line.get(offset) is some(byte) and (byte | case_bit) == (text[0] | case_bit)
    else => true
  }
}
