// Checks a reading that the search has proposed, without using any of the search's code. The spec
// functions say what it means for a reading to account for a run, and the check is proved to agree.
import ./expectation { Ending }
import ./pattern { Kind, Pattern, Piece }
import ./reading { Reading }
import ./run { Finish, Line, Run }

type Values = Map<Text, List<u8>>

// One ending permits the run's status, and has a pattern for each of its lines, on the right
// stream. The names have the same values in all of those.
pub spec fn accounts_for(reading: Reading, endings: [Ending], run: Run) -> Bool {
  ending = endings.get(reading.ending) else return false
  lists_status(ending, run.finish)
    and takes_every_line(ending.stdout.patterns, reading.stdout, run.stdout, reading.values)
    and takes_every_line(ending.stderr.patterns, reading.stderr, run.stderr, reading.values)
}

pub spec fn lists_status(ending: Ending, finish: Finish) -> Bool {
  match finish {
    :exited(code) => any rule in ending.statuses {
      rule is :exit(low, high) and low <= code <= high
    }
    :killed(number) => any rule in ending.statuses {
      rule is :signal(kind) and kind.number == number
    }
    :stopped(_) => false
  }
}

spec fn takes_every_line(
  patterns: [Pattern],
  chosen: [Int],
  lines: [Line],
  values: Values,
) -> Bool {
  chosen.size == lines.size and every at in 0..lines.size {
    0 <= chosen[at] < patterns.size and spells(patterns[chosen[at]].pieces, lines[at], values)
  }
}

spec fn spells(pieces: [Piece], line: [u8], values: Values) -> Bool {
  spells_prefix(pieces, pieces.size, line, line.size, values)
}

// The line's first `end` bytes can be cut into one part for each of the first `count` pieces.
spec fn spells_prefix(pieces: [Piece], count: Int, line: [u8], end: Int, values: Values) -> Bool {
  if not (0 < count <= pieces.size and 0 <= end <= line.size) { return count == 0 and end == 0 }
  any start in 0..=end {
    spells_prefix(pieces, count - 1, line, start, values)
      and stands_for(pieces[count - 1], line[start..end], values)
  }
}

spec fn stands_for(piece: Piece, part: [u8], values: Values) -> Bool {
  match piece {
    :literal(text) => part == text
    :wildcard(kind) => is_of_kind(part, kind)
    :named(name, kind) =>
      values.get(name) is some(value) and part == value and is_of_kind(value, kind)
  }
}

spec fn is_of_kind(part: [u8], kind: Kind) -> Bool {
  (kind == :text or part.size > 0) and every byte in part { is_byte_of(byte, kind) }
}

spec fn is_byte_of(byte: u8, kind: Kind) -> Bool {
  match kind {
    :text => true
    :word => byte != ' ' and not 9 <= byte <= 13
    :digits => '0' <= byte <= '9'
    :hex => '0' <= byte <= '9' or 'a' <= byte <= 'f' or 'A' <= byte <= 'F'
  }
}

pub fn is_sound(reading: Reading, endings: [Ending], run: Run) -> Bool {
  claim result == accounts_for(reading, endings, run)

  ending = endings.get(reading.ending) else return false
  ending.permits(run.finish)
    and check_lines(ending.stdout.patterns, reading.stdout, run.stdout, reading.values)
    and check_lines(ending.stderr.patterns, reading.stderr, run.stderr, reading.values)
}

fn check_lines(patterns: [Pattern], chosen: [Int], lines: [Line], values: Values) -> Bool {
  claim result == takes_every_line(patterns, chosen, lines, values)

  if chosen.size != lines.size { return false }
  for at, line in lines {
    pattern = patterns.get(chosen[at]) else return false
    if not check_line(pattern.pieces, line, values) { return false }
  }

  true
}

// Works along the pieces, and keeps the offsets where they can end.
fn check_line(pieces: [Piece], line: [u8], values: Values) -> Bool {
  claim result == spells(pieces, line, values)

  var ends = Set<Size>()
  ends.add(0)
  for count, piece in pieces {
    invariant every end in 0..=line.size {
      ends.has(end) == spells_prefix(pieces, count, line, end, values)
    }

    ends = after_piece(ends, line, piece, values)
  }

  ends.has(line.size)
}

fn after_piece(starts: Set<Size>, line: [u8], piece: Piece, values: Values) -> Set<Size> {
  claim every end in 0..=line.size {
    result.has(end) == any start in 0..=end {
      starts.has(start) and stands_for(piece, line[start..end], values)
    }
  }

  match piece {
    :literal(text) => after_text(starts, line, text)
    :wildcard(kind) => after_hole(starts, line, kind)
    :named(name, kind) => if values.get(name) is some(value) and kind.describes(value) {
      after_text(starts, line, value)
    } else {
      Set()
    }
  }
}

fn after_text(starts: Set<Size>, line: [u8], text: [u8]) -> Set<Size> {
  claim every end in 0..=line.size {
    result.has(end) == any start in 0..=end { starts.has(start) and line[start..end] == text }
  }

  var ends = Set<Size>()
  for start in starts {
    invariant every end in 0..=line.size {
      ends.has(end)
        == (end >= text.size
          and starts.has(end - text.size)
          and not _rest.has(end - text.size)
          and line[end - text.size..end] == text)
    }

    end = start + text.size
    if end <= line.size and line[start..end] == text { ends.add(end) }
  }

  ends
}

// A hole that isn't empty can end here, and this is the last start from which it can.
spec fn is_nearest_start(starts: Set<Size>, line: [u8], kind: Kind, start: Int, end: Int) -> Bool {
  0 <= start < end <= line.size
    and starts.has(start)
    and (every at in start..end { is_byte_of(line[at], kind) })
    and every at in start + 1..end { not starts.has(at) }
}

proof fn has_nearest_start(starts: Set<Size>, line: [u8], kind: Kind, start: Int, end: Int) {
  require 0 <= start < end <= line.size and starts.has(start)
  require every at in start..end { is_byte_of(line[at], kind) }
  claim any nearest in 0..end { is_nearest_start(starts, line, kind, nearest, end) }
  decreases end

  // Either the last byte has a start of its own, or the nearest is that of the shorter hole.
  if not starts.has(end - 1) { has_nearest_start(starts, line, kind, start, end - 1) }
}

// Each start is followed only as far as the next one, so no byte is read twice.
fn after_hole(starts: Set<Size>, line: [u8], kind: Kind) -> Set<Size> {
  claim every end in 0..=line.size {
    result.has(end)
      == any start in 0..=end { starts.has(start) and is_of_kind(line[start..end], kind) }
  }

  var ends: Set<Size> = if kind.can_be_empty { copy starts } else { Set() }
  for start in starts {
    invariant every end in 0..=line.size {
      ends.has(end)
        == ((kind == :text and starts.has(end)) or any nearest in 0..end {
          not _rest.has(nearest) and is_nearest_start(starts, line, kind, nearest, end)
        })
    }

    add_ends_from(start, starts, line, kind, edit ends)
  }

  // Stopping early loses nothing, since any end that a start can reach has a nearest start.
  prove every end in 0..=line.size {
    every start in 0..end {
      if starts.has(start) and is_of_kind(line[start..end], kind) { ends.has(end) }
    }
  } by {
    if starts.has(start) and is_of_kind(line[start..end], kind) {
      has_nearest_start(starts, line, kind, start, end)
    }
  }

  ends
}

fn add_ends_from(start: Size, starts: Set<Size>, line: [u8], kind: Kind, edit ends: Set<Size>) {
  proved require starts.has(start)
  claim every end in 0..=line.size {
    ends.has(end) == ((old ends).has(end) or is_nearest_start(starts, line, kind, start, end))
  }

  var at = start
  while at < line.size and kind.allows(line[at]) and (at == start or not starts.has(at)) {
    invariant every end in 0..=line.size {
      ends.has(end) == ((old ends).has(end) or start < end <= at)
    }

    at += 1
    ends.add(at)
  }
}
