// Checks a reading that the search has proposed, without using any of the search's code. The spec
// functions say what it means for a reading to account for a run, and the check is proved to agree.
import ./expectation { Ending }
import ./pattern { Kind, Pattern, Piece }
import ./reading { Reading }
import ./run { Finish, Line, Run }

type Values = Map<Text, List<u8>>

// One ending permits the run's status, and has a pattern for each of its lines, on the right
// stream. The names have the same values in all of those.
pub spec fn accounts_for(reading: Reading, endings: [Ending], run: Run) -> Bool {
  ending = endings.get(reading.ending) else return false
  lists_status(ending, run.finish)
    and takes_every_line(ending.stdout.patterns, reading.stdout, run.stdout, reading.values)
    and takes_every_line(ending.stderr.patterns, reading.stderr, run.stderr, reading.values)
}

pub spec fn lists_status(ending: Ending, finish: Finish) -> Bool {
  match finish {
    :exited(code) => any rule in ending.statuses {
      rule is :exit(low, high) and low <= code <= high
    }
    :killed(number) => any rule in ending.statuses {
      rule is :signal(kind) and kind.number == number
    }
    :stopped(_) => false
  }
}

spec fn takes_every_line(
  patterns: [Pattern],
  chosen: [Int],
  lines: [Line],
  values: Values,
) -> Bool {
  chosen.size == lines.size and every at in 0..lines.size {
    0 <= chosen[at] < patterns.size and spells(patterns[chosen[at]].pieces, lines[at], values)
  }
}

spec fn spells(pieces: [Piece], line: [u8], values: Values) -> Bool {
  spells_prefix(pieces, pieces.size, line, line.size, values)
}

// The line's first `end` bytes can be cut into one part for each of the first `count` pieces.
spec fn spells_prefix(pieces: [Piece], count: Int, line: [u8], end: Int, values: Values) -> Bool {
  if not (0 < count <= pieces.size and 0 <= end <= line.size) { return count == 0 and end == 0 }
  any start in 0..=end {
    spells_prefix(pieces, count - 1, line, start, values)
      and stands_for(pieces[count - 1], line[start..end], values)
  }
}

spec fn stands_for(piece: Piece, part: [u8], values: Values) -> Bool {
  match piece {
    :literal(text) => part == text
    :wildcard(kind) => is_of_kind(part, kind)
    :named(name, kind) =>
      values.get(name) is some(value) and part == value and is_of_kind(value, kind)
  }
}

spec fn is_of_kind(part: [u8], kind: Kind) -> Bool {
  (kind == :text or part.size > 0) and every byte in part { is_byte_of(byte, kind) }
}

spec fn is_byte_of(byte: u8, kind: Kind) -> Bool {
  match kind {
    :text => true
    :word => byte != ' ' and not 9 <= byte <= 13
    :digits => '0' <= byte <= '9'
    :hex => '0' <= byte <= '9' or 'a' <= byte <= 'f' or 'A' <= byte <= 'F'
  }
}

pub fn is_sound(reading: Reading, endings: [Ending], run: Run) -> Bool {
  claim result == accounts_for(reading, endings, run)

  ending = endings.get(reading.ending) else return false
  ending.permits(run.finish)
    and check_lines(ending.stdout.patterns, reading.stdout, run.stdout, reading.values)
    and check_lines(ending.stderr.patterns, reading.stderr, run.stderr, reading.values)
}

fn check_lines(patterns: [Pattern], chosen: [Int], lines: [Line], values: Values) -> Bool {
  claim result == takes_every_line(patterns, chosen, lines, values)

  if chosen.size != lines.size { return false }
  for at, line in lines {
    pattern = patterns.get(chosen[at]) else return false
    if not check_line(pattern.pieces, line, values) { return false }
  }

  true
}

// Works along the pieces, and keeps a flag for each offset that says whether they can end there.
fn check_line(pieces: [Piece], line: [u8], values: Values) -> Bool {
  claim result == spells(pieces, line, values)

  var ends = List.filled(line.size + 1, false)
  ends[0] = true
  for count, piece in pieces {
    invariant ends.size == line.size + 1
    invariant every end in 0..=line.size {
      ends[end] == spells_prefix(pieces, count, line, end, values)
    }

    ends = after_piece(ends, line, piece, values)
  }

  ends[line.size]
}

fn after_piece(starts: [Bool], line: [u8], piece: Piece, values: Values) -> List<Bool> {
  require starts.size == line.size + 1
  claim result.size == starts.size
  claim every end in 0..=line.size {
    result[end] == any start in 0..=end {
      starts[start] and stands_for(piece, line[start..end], values)
    }
  }

  match piece {
    :literal(text) => after_text(starts, line, text)
    :wildcard(kind) => after_hole(starts, line, kind)
    :named(name, kind) => if values.get(name) is some(value) and kind.describes(value) {
      after_text(starts, line, value)
    } else {
      List.filled(starts.size, false)
    }
  }
}

fn after_text(starts: [Bool], line: [u8], text: [u8]) -> List<Bool> {
  require starts.size == line.size + 1
  claim result.size == starts.size
  claim every end in 0..=line.size {
    result[end] == any start in 0..=end { starts[start] and line[start..end] == text }
  }

  List.filled_by(starts.size, end => {
    start = end - text.size
    start >= 0 and starts[start] and line[start..end] == text
  })
}

fn after_hole(starts: [Bool], line: [u8], kind: Kind) -> List<Bool> {
  require starts.size == line.size + 1
  claim result.size == starts.size
  claim every end in 0..=line.size {
    result[end] == any start in 0..=end { starts[start] and is_of_kind(line[start..end], kind) }
  }

  // `is_inside` says whether a hole that isn't empty can end here.
  var ends = List<Bool>(), is_inside = false
  for end in 0..starts.size {
    is_inside = end > 0 and (is_inside or starts[end - 1]) and kind.allows(line[end - 1])
    ends.push(is_inside or (kind.can_be_empty and starts[end]))
  }

  ends
}
