// What the author of a test with `any-case` would least want: that it refuses what was permitted
// without it, or lets more than a letter's case get past. These follow from the audit's
// definitions.
part of harms

// Whatever reading accounts for a run still does when more of the patterns ignore case. It's the
// same reading, so it misses no more recommendations.
pub proof fn covering_keeps_a_reading(
  reading: Reading,
  endings: [Ending],
  wider: [Ending],
  run: Run,
) {
  require endings.size == wider.size, every at, ending in endings { is_wider(wider[at], ending) }
  claim if accounts_for(reading, endings, run) { accounts_for(reading, wider, run) }

  ending = endings.get(reading.ending) else return

  // The same lemma covers each stream.
  own_names_ignore_covering(
    reading.stdout.layout,
    ending.stdout.shape,
    Evidence { patterns: ending.stdout.patterns, fits: reading.stdout.fits, lines: run.stdout },
    wider[reading.ending].stdout.patterns,
  )
  own_names_ignore_covering(
    reading.stderr.layout,
    ending.stderr.shape,
    Evidence { patterns: ending.stderr.patterns, fits: reading.stderr.fits, lines: run.stderr },
    wider[reading.ending].stderr.patterns,
  )
}

// A line never passes for a pattern of plain text unless it has the same bytes, apart from the case
// of letters inside `any-case`.
pub proof fn only_letters_may_differ(endings: [Ending], run: Run, steps: Int, line: Int) {
  claim if judge(endings, run, steps) returns judged {
    if judged is :conforms(reading) | :missed_recommendation(reading) {
      is_as_written(line, endings[reading.ending].stdout, reading.stdout.fits, run.stdout)
        and is_as_written(line, endings[reading.ending].stderr, reading.stderr.fits, run.stderr)
    }
  }
}

// A name of the whole ending never passes with two spellings, whichever patterns ignore case.
pub proof fn a_name_has_one_spelling(endings: [Ending], run: Run, steps: Int, name: Str) {
  claim if judge(endings, run, steps) returns judged {
    if judged is :conforms(reading) | :missed_recommendation(reading) {
      is_always(
        reading.values.get(name),
        name,
        endings[reading.ending].stdout,
        reading.stdout.fits,
        run.stdout,
      )
        and is_always(
          reading.values.get(name),
          name,
          endings[reading.ending].stderr,
          reading.stderr.fits,
          run.stderr,
        )
    }
  }
}

// It's the same ending, but more of its patterns may ignore case.
spec fn is_wider(wider: Ending, ending: Ending) -> Bool {
  wider.statuses == ending.statuses
    and wider.discouraged == ending.discouraged
    and identical(wider.stdout.shape, ending.stdout.shape)
    and identical(wider.stderr.shape, ending.stderr.shape)
    and are_wider(wider.stdout.patterns, ending.stdout.patterns)
    and are_wider(wider.stderr.patterns, ending.stderr.patterns)
}

spec fn are_wider(wider: [Pattern], patterns: [Pattern]) -> Bool {
  wider.size == patterns.size and every at, pattern in patterns {
    identical(wider[at].pieces, pattern.pieces)
      and if pattern.ignores_case { wider[at].ignores_case }
  }
}

spec fn is_as_written(line: Int, output: Output, fits: [Fit], lines: [Line]) -> Bool {
  printed = lines.get(line) else return true
  fit = fits.get(line) else return false
  pattern = output.patterns.get(fit.pattern) else return false
  [:literal(text)] = pattern.pieces else return true
  printed.size == text.size and every at, byte in text {
    printed[at] == byte
      or (pattern.ignores_case
        and byte.is_letter()
        and printed[at].lower_ascii() == byte.lower_ascii())
  }
}

spec fn is_always(value: [u8]?, name: Str, output: Output, fits: [Fit], lines: [Line]) -> Bool {
  evidence = Evidence { patterns: output.patterns, fits, lines }
  lists(output.shape, name) or every line: Int, index: Int {
    if hole(line, index, name, evidence) is some(printed) { value == printed }
  }
}

proof fn own_names_ignore_covering(
  layout: Layout,
  shape: Shape,
  evidence: Evidence,
  wider: [Pattern],
) {
  require are_wider(wider, evidence.patterns)
  claim if keeps_own_names(layout, shape, evidence) {
    keeps_own_names(layout, shape, Evidence { ..evidence, patterns: wider })
  }

  :parts(parts) = layout else return
  covered = Evidence { ..evidence, patterns: wider }
  if shape is :repeat(_, _, _, rounds) {
    prove every own in rounds.own_names {
      every part in parts {
        values_in(part.layout, own.name, covered) == values_in(part.layout, own.name, evidence)
      }
    } by {
      values_ignore_covering(part.layout, own.name, evidence, wider)
    }
  }

  prove every part in parts {
    if member_of(shape, part.member) is some(member)
        and keeps_own_names(part.layout, member, evidence) {
      keeps_own_names(part.layout, member, covered)
    }
  } by {
    if member_of(shape, part.member) is some(member) {
      own_names_ignore_covering(part.layout, member, evidence, wider)
    }
  }
}

proof fn values_ignore_covering(layout: Layout, name: Str, evidence: Evidence, wider: [Pattern]) {
  require are_wider(wider, evidence.patterns)
  claim values_in(layout, name, Evidence { ..evidence, patterns: wider })
    == values_in(layout, name, evidence)

  :parts(parts) = layout else return
  prove every part in parts {
    values_in(part.layout, name, Evidence { ..evidence, patterns: wider })
      == values_in(part.layout, name, evidence)
  } by {
    values_ignore_covering(part.layout, name, evidence, wider)
  }
}
