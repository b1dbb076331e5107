// Checks a reading that the search has proposed, without using any of the search's code. The spec
// functions say what it means for a reading to account for a run, and the check is proved to agree.
import ./arrangement { arranges, misses_in }
import ./expectation { Ending, Output, Shape }
import ./own_names { Evidence, keeps_own_names, lists }
import ./pattern { Kind, Pattern, Piece }
import ./reading { Account, Fit, Reading }
import ./run { Finish, Line, Run }

type Values = Map<Text, List<u8>>

// One ending permits the run's status and both of its streams, with the same values for the names
// that no `each` lists. The reading lists as many missed recommendations as it passes.
pub spec fn accounts_for(reading: Reading, endings: [Ending], run: Run) -> Bool {
  ending = endings.get(reading.ending) else return false
  lists_status(ending, run.finish)
    and explains(reading.stdout, ending.stdout, run.stdout, reading.values)
    and explains(reading.stderr, ending.stderr, run.stderr, reading.values)
    and reading.misses.size
      == Int(ending.discouraged is not none)
        + misses_in(reading.stdout.layout)
        + misses_in(reading.stderr.layout)
}

// Each line fits a pattern, and the patterns come in an order and a number that the shape permits.
// The lines of a round have that round's values.
spec fn explains(account: Account, output: Output, lines: [Line], values: Values) -> Bool {
  evidence = Evidence { patterns: output.patterns, fits: account.fits, lines }
  takes_every_line(output, account.fits, lines, values)
    and arranges(account.layout, output.shape, account.fits)
    and keeps_own_names(account.layout, output.shape, evidence)
}

pub spec fn lists_status(ending: Ending, finish: Finish) -> Bool {
  match finish {
    :exited(code) => any rule in ending.statuses {
      rule is :exit(low, high) and low <= code <= high
    }
    :killed(number) => any rule in ending.statuses {
      rule is :signal(kind) and kind.number == number
    }
    :stopped(_) => false
  }
}

spec fn takes_every_line(output: Output, fits: [Fit], lines: [Line], values: Values) -> Bool {
  fits.size == lines.size and every at, fit in fits {
    0 <= fit.pattern < output.patterns.size
      and spells(output.patterns[fit.pattern], lines[at], fit.cuts, values, output.shape)
  }
}

// The cuts divide the whole line into one part for each piece.
spec fn spells(pattern: Pattern, line: [u8], cuts: [Int], values: Values, shape: Shape) -> Bool {
  pieces = pattern.pieces
  cuts.size == pieces.size + 1
    and cuts[0] == 0
    and cuts[pieces.size] == line.size
    and every at, piece in pieces {
      0 <= cuts[at] <= cuts[at + 1] <= line.size
        and stands_for(piece, pattern.ignores_case, line[cuts[at]..cuts[at + 1]], values, shape)
    }
}

spec fn stands_for(
  piece: Piece,
  ignores_case: Bool,
  part: [u8],
  values: Values,
  shape: Shape,
) -> Bool {
  match piece {
    :literal(text) => if ignores_case { is_in_some_case(part, text) } else { part == text }
    :wildcard(kind) => is_of_kind(part, kind)
    :named(name, kind) => is_of_kind(part, kind)
      and (lists(shape, name) or (values.get(name) is some(value) and part == value))
  }
}

// Each byte is the text's own, or the same ASCII letter in its other case.
spec fn is_in_some_case(part: [u8], text: [u8]) -> Bool {
  part.size == text.size and every at, byte in text {
    part[at] == byte
      or ('A' <= byte <= 'Z' and part[at] == byte - 'A' + 'a')
      or ('a' <= byte <= 'z' and part[at] == byte - 'a' + 'A')
  }
}

spec fn is_of_kind(part: [u8], kind: Kind) -> Bool {
  (kind == :text or part.size > 0) and every byte in part { is_byte_of(byte, kind) }
}

spec fn is_byte_of(byte: u8, kind: Kind) -> Bool {
  match kind {
    :text => true
    :word => byte != ' ' and not 9 <= byte <= 13
    :digits => '0' <= byte <= '9'
    :hex => '0' <= byte <= '9' or 'a' <= byte <= 'f' or 'A' <= byte <= 'F'
  }
}

pub fn is_sound(reading: Reading, endings: [Ending], run: Run) -> Bool {
  claim result == accounts_for(reading, endings, run)

  ending = endings.get(reading.ending) else return false
  ending.permits(run.finish)
    and check_stream(reading.stdout, ending.stdout, run.stdout, reading.values)
    and check_stream(reading.stderr, ending.stderr, run.stderr, reading.values)
    and reading.misses.size
      == Int(ending.discouraged is not none)
        + arrangement.count_misses(reading.stdout.layout)
        + arrangement.count_misses(reading.stderr.layout)
}

fn check_stream(account: Account, output: Output, lines: [Line], values: Values) -> Bool {
  claim result == explains(account, output, lines, values)

  evidence = Evidence { patterns: output.patterns, fits: account.fits, lines }
  check_lines(output, account.fits, lines, values)
    and arrangement.is_sound(account.layout, output.shape, account.fits)
    and own_names.is_sound(account.layout, output.shape, evidence)
}

fn check_lines(output: Output, fits: [Fit], lines: [Line], values: Values) -> Bool {
  claim result == takes_every_line(output, fits, lines, values)

  if fits.size != lines.size { return false }
  names = NameLookup(values, output.shape)
  for at, fit in fits {
    pattern = output.patterns.get(fit.pattern) else return false
    if not check_line(pattern, lines[at], fit.cuts, names) { return false }
  }

  true
}

// The values of an ending's names, and those that one stream's shape lists instead.
type NameLookup { values: read Values, shape: read Shape, listed: Set<Text> }
  claim every name: Text { @listed.has(name) == lists(@shape, name) }

fn NameLookup.new(values: Values, shape: Shape) -> NameLookup {
  var listed = Set<Text>()
  own_names.collect_listed(shape, edit listed)
  NameLookup { values, shape, listed }
}

fn check_line(pattern: Pattern, line: [u8], cuts: [Int], names: NameLookup) -> Bool {
  claim result == spells(pattern, line, cuts, names.values, names.shape)

  pieces = pattern.pieces
  if cuts.size != pieces.size + 1 or cuts[0] != 0 or cuts[pieces.size] != line.size { return false }
  for at, piece in pieces {
    part = line.slice(cuts[at], cuts[at + 1]) else return false
    if not check_part(piece, pattern.ignores_case, part, names) { return false }
  }

  true
}

fn check_part(piece: Piece, ignores_case: Bool, part: [u8], names: NameLookup) -> Bool {
  claim result == stands_for(piece, ignores_case, part, names.values, names.shape)

  match piece {
    :literal(text) => if ignores_case { part.equals_no_case_ascii(text) } else { part == text }
    :wildcard(kind) => kind.describes(part)
    :named(name, kind) => kind.describes(part)
      and ((names.values.get(name) is some(value) and part == value) or names.listed.has(name))
  }
}
