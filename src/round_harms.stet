// What the author of a test of requests and replies would least want to get past. As in harms.stet,
// this is worded without layouts, and is proved to follow from the audit's definitions.
part of harms

// In rounds that are each a plain list of lines, no line passes without the rest of its round. So
// no request goes unanswered, no reply is to nobody, and no distinct id is requested or answered
// twice.
pub proof fn rounds_are_whole(endings: [Ending], run: Run, steps: Int, first: Int, pattern: Int) {
  claim if judge(endings, run, steps) returns judged {
    if judged is :conforms(reading) | :missed_recommendation(reading) {
      is_in_whole_round(
        first,
        pattern,
        endings[reading.ending].stdout,
        reading.stdout.fits,
        run.stdout,
      )
        and is_in_whole_round(
          first,
          pattern,
          endings[reading.ending].stderr,
          reading.stderr.fits,
          run.stderr,
        )
    }
  }

  :conforms(reading) | :missed_recommendation(reading) = judge(endings, run, steps) else return
  ending = endings[reading.ending]

  // The same lemma covers each stream.
  round_is_whole(first, pattern, ending.stdout, reading.stdout, run.stdout)
  round_is_whole(first, pattern, ending.stderr, reading.stderr, run.stderr)
}

// Some line has this pattern, and the same own values as the line `first`. No other line that has
// the pattern shares a distinct value with `first`.
spec fn is_in_whole_round(
  first: Int,
  pattern: Int,
  output: Output,
  fits: [Fit],
  lines: [Line],
) -> Bool {
  :repeat(body, _, _, rounds) = output.shape else return true
  evidence = Evidence { patterns: output.patterns, fits, lines }
  if is_plain_list(body) and member_of(body, pattern) is not none and 0 <= first < lines.size {
    any partner in 0..fits.size {
      is_only_partner(first, partner, pattern, rounds.own_names, evidence)
    }
  }
}

spec fn is_only_partner(
  first: Int,
  partner: Int,
  pattern: Int,
  own_names: [OwnName],
  evidence: Evidence,
) -> Bool {
  evidence.fits.get(partner)?.pattern == pattern and every own in own_names {
    always_agree(first, partner, own.name, evidence) and every other, fit in evidence.fits {
      if own.is_distinct and other != partner and fit.pattern == pattern {
        never_agree(first, other, own.name, evidence)
      }
    }
  }
}

spec fn always_agree(first: Int, second: Int, name: Str, evidence: Evidence) -> Bool {
  every one: Int, other: Int {
    if hole(first, one, name, evidence) is some(value)
        and hole(second, other, name, evidence) is some(again) {
      value == again
    }
  }
}

spec fn never_agree(first: Int, second: Int, name: Str, evidence: Evidence) -> Bool {
  every one: Int, other: Int {
    if hole(first, one, name, evidence) is some(value)
        and hole(second, other, name, evidence) is some(again) {
      value != again
    }
  }
}

// What stands in a line for the piece of its pattern with this index, if that's a hole for the
// name.
spec fn hole(line: Int, index: Int, name: Str, evidence: Evidence) -> [u8]? {
  fit = try evidence.fits.get(line)
  :named(used, _) = try (try evidence.patterns.get(fit.pattern)).pieces.get(index) else return none
  (text, start, end) =
    (try evidence.lines.get(line), try fit.cuts.get(index), try fit.cuts.get(index + 1))
  if used == name and 0 <= start <= end <= text.size { text[start..end] } else { none }
}

proof fn round_is_whole(first: Int, pattern: Int, output: Output, account: Account, lines: [Line]) {
  require account.fits.size == lines.size, arranges(account.layout, output.shape, account.fits)
  require keeps_own_names(account.layout, output.shape, Evidence {
    patterns: output.patterns,
    fits: account.fits,
    lines,
  })

  claim is_in_whole_round(first, pattern, output, account.fits, lines)

  :repeat(body, _, _, rounds) = output.shape else return
  if not (is_plain_list(body)
      and member_of(body, pattern) is not none
      and 0 <= first < lines.size) {
    return
  }

  :parts(parts) = account.layout else return
  evidence = Evidence { patterns: output.patterns, fits: account.fits, lines }
  round = part_with(parts, first)
  partner = line_for(parts[round].layout, pattern)
  one_line_has_pattern(parts[round].layout, body, account.fits, pattern)
  prove every own in rounds.own_names { always_agree(first, partner, own.name, evidence) } by {
    one_round_agrees(parts, round, first, partner, own, evidence)
  }

  prove every own in rounds.own_names {
    every other, fit in account.fits {
      if own.is_distinct and other != partner and fit.pattern == pattern {
        never_agree(first, other, own.name, evidence)
      }
    }
  } by {
    if own.is_distinct and other != partner and fit.pattern == pattern {
      two_rounds_differ(parts, round, part_with(parts, other), first, other, own, evidence)
    }
  }
}

spec fn part_with(parts: [Part], line: Int) -> Int {
  claim if parts.flat_map(part => lines_in(part.layout)).has(line) {
    0 <= result < parts.size and lines_in(parts[result].layout).has(line)
  }

  parts.find_where(part => lines_in(part.layout).has(line)) else 0
}

spec fn line_for(layout: Layout, member: Int) -> Int {
  :parts(parts) = layout else return 0
  if parts.get(member) is some(part) { line_of(part) } else { 0 }
}

proof fn one_line_has_pattern(layout: Layout, shape: Shape, fits: [Fit], pattern: Int) {
  require follows(layout, shape, fits), is_plain_list(shape), member_of(shape, pattern) is not none
  claim lines_in(layout).has(line_for(layout, pattern))
  claim every line in lines_in(layout) {
    0 <= line < fits.size and (fits[line].pattern == pattern) == (line == line_for(layout, pattern))
  }

  :parts(parts) = layout else return
  :sequence(members) = shape else return
  ascending_numbers_are_indexes(parts.map(part => part.member), members.size)
  prove every at, part in parts {
    part.layout is :line(line) and 0 <= line < fits.size and fits[line].pattern == at
  }

  prove every part in parts { lines_in(part.layout) == [line_of(part)] }
}

proof fn one_round_agrees(
  rounds: [Part],
  round: Int,
  first: Int,
  second: Int,
  own: OwnName,
  evidence: Evidence,
) {
  require agree(rounds, own, evidence), 0 <= round < rounds.size
  require lines_in(rounds[round].layout).has(first), lines_in(rounds[round].layout).has(second)
  claim always_agree(first, second, own.name, evidence)

  holes_are_found(rounds[round].layout, first, own.name, evidence)
  holes_are_found(rounds[round].layout, second, own.name, evidence)
}

proof fn two_rounds_differ(
  rounds: [Part],
  round: Int,
  other_round: Int,
  first: Int,
  second: Int,
  own: OwnName,
  evidence: Evidence,
) {
  require agree(rounds, own, evidence), own.is_distinct
  require 0 <= round < rounds.size, 0 <= other_round < rounds.size, round != other_round
  require lines_in(rounds[round].layout).has(first),
    lines_in(rounds[other_round].layout).has(second)
  claim never_agree(first, second, own.name, evidence)

  holes_are_found(rounds[round].layout, first, own.name, evidence)
  holes_are_found(rounds[other_round].layout, second, own.name, evidence)
}

// The audit overlooks none of a name's holes.
proof fn holes_are_found(layout: Layout, line: Int, name: Str, evidence: Evidence) {
  require lines_in(layout).has(line)
  claim every index: Int {
    if hole(line, index, name, evidence) is some(value) {
      values_in(layout, name, evidence).has(value)
    }
  }

  if layout is :parts(parts) {
    holes_are_found(parts[part_with(parts, line)].layout, line, name, evidence)
  }
}
