// Finds how late in a line each piece of a pattern could begin. A name's value has to leave room
// for the rest of its pattern, or each name would double the work of fitting it.
part of fitting

// Returns the latest offset at which each piece could begin, and then the line's size, or none if
// the line can't fit. A name that isn't known counts as a wildcard.
//
// Going back from the end, each piece is put as late as it can be. If that leaves a gap, the piece
// after it has to begin earlier, and is placed again. A cut only ever moves back, so this ends.
fn Fitter.find_latest_cuts(self, edit budget: Budget) -> List<Int>? {
  budget.spend(@pieces.size)
  var cuts = List.filled(@pieces.size + 1, @line.size), at = @pieces.size - 1
  cuts[0] = 0
  while at >= 0 {
    piece = try @pieces.get(at)  // A gap after the last piece can't be closed.
    room = @line[..cuts[at + 1]]
    (start, end) = try match piece {
      :literal(text) => last_text(room, cuts[at], text, @ignores_case, edit budget)
      :wildcard(kind) => last_hole(room, cuts[at], kind, edit budget)
      :named(name, kind) => {
        budget.spend_bytes(name.size)
        match @known.get(name) {
          some(value) => last_text(room, cuts[at], value, ignores_case: false, edit budget)
          none => last_hole(room, cuts[at], kind, edit budget)
        }
      }
    }

    cuts[at] = start
    cuts[at + 1] = end
    at += if end < room.size { 1 } else { -1 }
  }

  cuts
}

// Returns the start and the end of the last `text` in `room` that begins at or before `latest`.
fn last_text(
  room: [u8],
  latest: Int,
  text: [u8],
  ignores_case: Bool,
  edit budget: Budget,
) -> (Int, Int)? {
  var start = min(latest, room.size - text.size)
  if start < 0 { return none }
  budget.spend_bytes(text.size)
  while not starts_with(room[start..], text, ignores_case) {
    earlier = room[..start].find_last_where(byte => could_begin(text, byte, ignores_case))
    budget.spend_bytes(start - (earlier else 0) + text.size)
    start = try earlier
  }

  (start, start + text.size)
}

// The same, for a hole that takes all that it can from there.
fn last_hole(room: [u8], latest: Int, kind: Kind, edit budget: Budget) -> (Int, Int)? {
  var start = min(latest, room.size)
  if not kind.can_be_empty {
    allowed = room.first_items(start + 1).find_last_where(byte => kind.allows(byte))
    budget.spend_bytes(start - (allowed else 0))
    start = try allowed
  }

  size = run_size(room[start..], kind)
  budget.spend_bytes(size)
  (start, start + size)
}
