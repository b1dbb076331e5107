// Finds every way in which a line fits a pattern. Each is a choice of values for the pattern's new
// names, and a later line may be what settles the choice.
part holes, latest_cuts

import ./bindings { Bindings, Known }
import ./budget { Budget }
import ./pattern { Kind, Pattern, Piece }

// With these values for the new names, the pieces so far can end at each of these offsets, which
// ascend. Keeping the offsets together stops several wildcards from multiplying the work.
type Partial { fresh: Bindings, offsets: List<Int> }

// A line that's being fitted to a pattern.
type Fitter {
  line: [u8],
  pieces: [Piece],
  ignores_case: Bool,
  known: Known,
  latest_cuts: LatestCuts = :not_needed_yet,
}

// Finding these takes a pass over the whole line, so it's put off until a new name has a choice of
// values. Most lines never get there.
type LatestCuts = not_needed_yet | found(List<Int>)

// Returns the values of the names that aren't in `known`, once for each way to fit.
pub inline fn fit(
  pattern: Pattern,
  line: [u8],
  known: Known,
  edit budget: Budget,
) -> List<Bindings> {
  Pattern { pieces, ignores_case, .. } = pattern

  // Most lines that don't fit are turned away here, before anything is called or allocated.
  if pieces is [:literal(prefix), ..] {
    budget.spend_bytes(min(prefix.size, line.size))
    if not starts_with(line, prefix, ignores_case) { return [] }
  }

  var fitter = Fitter { line, pieces, ignores_case, known }
  fitter.all_ways(edit budget)
}

fn Fitter.all_ways(edit self, edit budget: Budget) -> List<Bindings> {
  var partials: List<Partial> = [Partial { fresh: Bindings(), offsets: [0] }]
  for at in 0..@pieces.size {
    @take_piece(at, edit partials, edit budget)
    if partials.is_empty() { return [] }
  }

  var ways = List<Bindings>()
  for partial in take partials {
    if partial.offsets.last() == @line.size { ways.push(take partial.fresh) }
  }

  ways
}

// Returns where each piece begins, and then the line's size. The line has to fit with the values in
// `known`, which has all of the pattern's names.
pub fn find_cuts(pattern: Pattern, line: [u8], known: Known, edit budget: Budget) -> List<Int> {
  Pattern { pieces, ignores_case, .. } = pattern

  // With no new names, there's only ever one Partial.
  var partials: List<Partial> = [Partial { fresh: Bindings(), offsets: [0] }]
  var fitter = Fitter { line, pieces, ignores_case, known }
  var piece_starts = List<List<Int>>()
  for at in 0..pieces.size {
    piece_starts.push(partials[0].offsets)
    fitter.take_piece(at, edit partials, edit budget)
  }

  // Going back from the end, each piece takes as little as it can.
  var cuts = List.filled(pieces.size + 1, line.size)
  for at, piece in reverse pieces {
    latest = cuts[at + 1] - least_size(piece, known)
    starts = piece_starts[at]
    cuts[at] = starts[starts.partition_point(start => start <= latest) - 1]
  }

  cuts
}

fn least_size(piece: Piece, known: Known) -> Int {
  match piece {
    :literal(text) => text.size
    :wildcard(kind) => Int(not kind.can_be_empty)
    :named(name, _) => (known.get(name) else panic("every name has a value")).size
  }
}

// Replaces the partials with all that they can become by taking the piece at this index.
fn Fitter.take_piece(edit self, at: Int, edit partials: List<Partial>, edit budget: Budget) {
  match @pieces[at] {
    :literal(text) => for edit partial in partials {
      partial.offsets = text_ends(@line, partial.offsets, text, @ignores_case, edit budget)
    }
    :wildcard(kind) => for edit partial in partials {
      partial.offsets = @hole(at, kind).likely_ends(partial.offsets, @latest_end(at), edit budget)
    }
    :named(name, kind) => for edit partial in partials {
      // The partials all have the same names, so one that's new to the first is new to them all.
      value = @known.get(name)
        else partial.fresh.get(name)
        else return @take_new_name(at, name, kind, edit partials, edit budget)
      budget.spend_bytes(name.size)
      partial.offsets = @value_ends(partial.offsets, value, kind, edit budget)
    }
  }

  partials.retain(partial => not partial.offsets.is_empty())
}

fn Fitter.take_new_name(
  edit self,
  at: Int,
  name: Str,
  kind: Kind,
  edit partials: List<Partial>,
  edit budget: Budget,
) {
  for partial in take partials.take() {
    budget.spend_bytes(name.size)
    values = @new_values(at, kind, partial.offsets, edit budget)
    branch(partial, name, values, edit partials, edit budget)
  }
}

// Returns the offsets where a name that has this value ends, if it begins at one of `starts`.
fn Fitter.value_ends(
  self,
  starts: [Int],
  value: [u8],
  kind: Kind,
  edit budget: Budget,
) -> List<Int> {
  budget.spend_bytes(value.size)
  if not kind.describes(value) { return [] }
  text_ends(@line, starts, value, ignores_case: false, edit budget)
}

fn Fitter.hole(self, at: Int, kind: Kind) -> Hole {
  Hole { kind, line: @line, later_pieces: @pieces[at + 1..], ignores_case: @ignores_case }
}

// Returns an offset that the piece at this index can't go past.
fn Fitter.latest_end(self, at: Int) -> Int {
  match @latest_cuts {
    :not_needed_yet => @line.size
    :found(cuts) => cuts[at + 1]
  }
}

// Returns the values that the new name at this index could have, if it begins at one of `starts`.
fn Fitter.new_values(
  edit self,
  at: Int,
  kind: Kind,
  starts: [Int],
  edit budget: Budget,
) -> EndsByValue {
  if @latest_cuts is :not_needed_yet and @hole(at, kind).may_have_several_values(starts) {
    // This turns most lines away more cheaply than finding their latest cuts would.
    if not @hole(at, kind).has_likely_end(starts, edit budget) { return Map() }
    cuts = @find_latest_cuts(edit budget) else return Map()
    @latest_cuts = :found(cuts)
  }

  @hole(at, kind).values(starts, @latest_end(at), edit budget)
}

// Adds to `out` what `partial` becomes with each of these values for a new name.
fn branch(
  take partial: Partial,
  name: Str,
  values: EndsByValue,
  edit out: List<Partial>,
  edit budget: Budget,
) {
  var left = values.size
  for value, offsets in values {
    // The last value, which is usually the only one, needs no copy of the earlier names.
    left -= 1
    var fresh = if left == 0 { replace(edit partial.fresh, Bindings()) } else { copy partial.fresh }
    if left > 0 { budget.spend_bytes(fresh.size_in_bytes()) }
    budget.spend(fresh.entries.size)
    budget.spend_bytes(bindings.entry_bytes(name, value))
    fresh.bind(name, value)
    out.push(Partial { fresh, offsets })
  }
}

// Returns the offsets in the line where `text` ends, if it begins at one of `starts`.
fn text_ends(
  line: [u8],
  starts: [Int],
  text: [u8],
  ignores_case: Bool,
  edit budget: Budget,
) -> List<Int> {
  var ends = List<Int>()
  for start in starts {
    if text.size > line.size - start { break }
    budget.spend_bytes(text.size)
    if starts_with(line[start..], text, ignores_case) { ends.push(start + text.size) }
  }

  ends
}

fn starts_with(bytes: [u8], text: [u8], ignores_case: Bool) -> Bool {
  if ignores_case {
    bytes.first_items(text.size).equals_no_case_ascii(text)
  } else {
    bytes.starts_with(text)
  }
}

fn could_begin(text: [u8], byte: u8, ignores_case: Bool) -> Bool {
  // A letter's two cases differ in just this bit. Masking it keeps a branch out of the hottest
  // loop, and any other byte that it lets by is turned away when the text is compared.
  case_bit: u8 = if ignores_case { 0x20 } else { 0 }
  (byte | case_bit) == (text[0] | case_bit)
}
