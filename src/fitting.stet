// Finds every way in which a line fits a pattern. Each is a choice of values for the pattern's new
// names, and a later line may be what settles the choice.
part latest_cuts

import ./bindings { Bindings, Known }
import ./budget { Budget }
import ./pattern { Kind, Pattern, Piece }

// With these values for the new names, the pieces so far can end at each of these offsets, which
// ascend. Keeping the offsets together stops several wildcards from multiplying the work.
type Partial { fresh: Bindings, offsets: List<Int> }

// What it costs to keep a value that a name could have, apart from its bytes.
const value_steps = 20

// Returns the values of the names that aren't in `known`, once for each way to fit.
pub fn fit(pattern: Pattern, line: [u8], known: Known, edit budget: Budget) -> List<Bindings> {
  Pattern { pieces, ignores_case, .. } = pattern

  // Most lines that don't fit are turned away here, before anything is allocated.
  if pieces is [:literal(prefix), ..] {
    budget.spend_bytes(min(prefix.size, line.size))
    if not starts_with(line, prefix, ignores_case) { return [] }
  }

  var partials: List<Partial> = [Partial { fresh: Bindings(), offsets: [0] }]
  var place = Place { line, pieces, ignores_case }
  for at, piece in pieces {
    place.next = at + 1
    var next = List<Partial>()
    for partial in take partials { place.extend(partial, piece, known, edit next, edit budget) }
    if next.is_empty() { return [] }
    partials = next
  }

  partials.filter_map(partial => if partial.offsets.last() == line.size {
    partial.fresh
  } else {
    none
  })
}

// Returns where each piece begins, and then the line's size. The line has to fit with the values in
// `known`, which has all of the pattern's names.
pub fn find_cuts(pattern: Pattern, line: [u8], known: Known, edit budget: Budget) -> List<Int> {
  Pattern { pieces, ignores_case, .. } = pattern

  // With no new names, each piece adds just one Partial.
  var partials: List<Partial> = [Partial { fresh: Bindings(), offsets: [0] }]
  var place = Place { line, pieces, ignores_case }
  for at, piece in pieces {
    place.next = at + 1
    place.extend(partials[at], piece, known, edit partials, edit budget)
  }

  // Going back from the end, each piece takes as little as it can.
  var cuts = List.filled(pieces.size + 1, line.size)
  for at, piece in reverse pieces {
    latest = cuts[at + 1] - least_size(piece, known)
    starts = partials[at].offsets
    cuts[at] = starts[starts.partition_point(start => start <= latest) - 1]
  }

  cuts
}

fn least_size(piece: Piece, known: Known) -> Int {
  match piece {
    :literal(text) => text.size
    :wildcard(kind) => Int(not kind.can_be_empty)
    :named(name, _) => (known.get(name) else panic("every name has a value")).size
  }
}

fn starts_with(bytes: [u8], text: [u8], ignores_case: Bool) -> Bool {
  if ignores_case {
    bytes.first_items(text.size).equals_no_case_ascii(text)
  } else {
    bytes.starts_with(text)
  }
}

// Where a piece is being tried: on this line, with the pieces from `next` on still to come.
// `latest_cuts` is only found once a name has a choice of values, since most lines never get there.
type Place {
  line: [u8],
  pieces: [Piece],
  ignores_case: Bool,
  next: Int = 0,
  latest_cuts: List<Int>? = none,
}

// Adds to `out` all that `partial` can become by taking one more piece.
fn Place.extend(
  edit self,
  take partial: Partial,
  piece: Piece,
  known: Known,
  edit out: List<Partial>,
  edit budget: Budget,
) {
  offsets = match piece {
    :literal(text) => @text_ends(partial.offsets, text, @ignores_case, edit budget)
    :wildcard(kind) => @hole_ends(partial.offsets, kind, edit budget)
    :named(name, kind) => {
      budget.spend_bytes(name.size)
      value = known.get(name)
        else partial.fresh.get(name)
        else return @bind(partial, name, kind, known, edit out, edit budget)
      budget.spend_bytes(value.size)
      if not kind.describes(value) { return }
      @text_ends(partial.offsets, value, ignores_case: false, edit budget)
    }
  }

  if not offsets.is_empty() { out.push(Partial { fresh: take partial.fresh, offsets }) }
}

// Adds a Partial to `out` for each value that a new name could have.
fn Place.bind(
  edit self,
  take partial: Partial,
  name: Str,
  kind: Kind,
  known: Known,
  edit out: List<Partial>,
  edit budget: Budget,
) {
  // A value has to leave room for the rest of the pattern, or each name would double the work.
  if @latest_cuts is none and (partial.offsets.size > 1 or @has_open_end(kind)) {
    if not partial.offsets.any(start => @could_end(start, kind, edit budget)) { return }
    @latest_cuts = @find_latest_cuts(known, edit budget)
    if @latest_cuts is none { return }
  }

  var ends_by_value = Map<List<u8>, List<Int>>()
  for start in partial.offsets {
    for end in @hole_ends([start], kind, edit budget) {
      budget.spend_bytes(end - start)
      edit ends = ends_by_value.get_or_insert(@line[start..end], [])
      if ends.is_empty() { budget.spend(value_steps) }
      ends.push(end)
    }
  }

  // The quick look lets by every offset inside a separator such as "-----".
  if ends_by_value.size > 1 {
    ends_by_value.retain((_, ends) => @is_followed(ends, edit budget))
  }

  var left = ends_by_value.size
  for value, offsets in ends_by_value {
    // The last value, which is usually the only one, needs no copy of the earlier names.
    left -= 1
    var fresh = if left == 0 { replace(edit partial.fresh, Bindings()) } else { copy partial.fresh }
    if left > 0 { budget.spend_bytes(fresh.size_in_bytes()) }
    budget.spend(fresh.entries.size)
    budget.spend_bytes(bindings.entry_bytes(name, value))
    fresh.bind(name, value)
    out.push(Partial { fresh, offsets })
  }
}

// Looks for a hole's first end, which turns most lines away more cheaply than `find_latest_cuts`.
fn Place.could_end(self, start: Int, kind: Kind, edit budget: Budget) -> Bool {
  var end = start
  while end < @line.size and kind.allows(@line[end]) and not @can_continue_at(end) { end += 1 }
  budget.spend_bytes(end - start)
  @can_continue_at(end)
}

// Returns false if a literal comes next, and isn't at any of these offsets.
fn Place.is_followed(self, ends: [Int], edit budget: Budget) -> Bool {
  some(:literal(text)) = @pieces.get(@next) else return true
  not @text_ends(ends, text, @ignores_case, edit budget).is_empty()
}

// Returns whether a hole of this kind could go on into the next piece.
fn Place.has_open_end(self, kind: Kind) -> Bool {
  match @pieces[@next..] {
    [] => false
    [:literal(text), ..] => kind.allows(text[0])
    else => true
  }
}

// Returns the offsets where `text` ends, if it begins at one of `starts`.
fn Place.text_ends(
  self,
  starts: [Int],
  text: [u8],
  ignores_case: Bool,
  edit budget: Budget,
) -> List<Int> {
  var ends = List<Int>()
  for start in starts {
    if text.size > @line.size - start { break }
    budget.spend_bytes(text.size)
    if starts_with(@line[start..], text, ignores_case) { ends.push(start + text.size) }
  }

  ends
}

// Returns the useful offsets where a hole can end, if it begins at one of `starts`.
fn Place.hole_ends(self, starts: [Int], kind: Kind, edit budget: Budget) -> List<Int> {
  room = if @latest_cuts is some(cuts) { @line[..cuts[@next]] } else { @line }
  var ends = List<Int>(), untried = 0
  for start in starts {
    if start > room.size { break }

    // A start inside the last run of allowed bytes can only reach ends that were already tried.
    if start < untried { continue }
    limit = start + run_size(room[start..], kind)
    budget.spend_bytes(limit - start)
    for end in start + Int(not kind.can_be_empty)..=limit {
      if @can_continue_at(end) {
        budget.spend(1)
        ends.push(end)
      }
    }

    untried = limit + 1
  }

  ends
}

// Returns how many of the first bytes a hole of this kind could take.
fn run_size(bytes: [u8], kind: Kind) -> Int {
  bytes.find_where(byte => not kind.allows(byte)) else bytes.size
}

// A quick look at the next piece, which rules out most of a hole's ends.
fn Place.can_continue_at(self, offset: Int) -> Bool {
  match @pieces[@next..] {
    [] => offset == @line.size
    [:literal(text), ..] =>
      @line.get(offset) is some(byte) and could_begin(text, byte, @ignores_case)
    else => true
  }
}

fn could_begin(text: [u8], byte: u8, ignores_case: Bool) -> Bool {
  // A letter's two cases differ in just this bit. Masking it keeps a branch out of the hottest
  // loop, and any other byte that it lets by is turned away when the text is compared.
  case_bit: u8 = if ignores_case { 0x20 } else { 0 }
  (byte | case_bit) == (text[0] | case_bit)
}
