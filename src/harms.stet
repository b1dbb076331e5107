// What an expectation's author would least want to get past. These are worded without layouts, and
// are proved to follow from arrangement.stet's definition, so a slip there would show up here.
part case_harms, harm_lemmas, round_harms

import ./arrangement {
  arranges, can_be_left_out, covers, follows, has_right_members, lines_in, member_of, misses_in,
}
import ./audit { accounts_for, lists_status }
import ./expectation { Ending, Output, OwnName, Shape }
import ./own_names { Evidence, agree, keeps_own_names, lists, values_in }
import ./pattern { Pattern }
import ./reading { Account, Fit, Layout, Part, Reading }
import ./run { Line, Run }
import ./verdict { judge }

// A run never passes with too few lines or too many for the ending that it's said to match.
pub proof fn line_counts_are_in_range(endings: [Ending], run: Run, steps: Int) {
  claim if judge(endings, run, steps) returns judged {
    if judged is :conforms(reading) | :missed_recommendation(reading) {
      lists_status(endings[reading.ending], run.finish)
        and has_room_for(endings[reading.ending].stdout.shape, run.stdout.size)
        and has_room_for(endings[reading.ending].stderr.shape, run.stderr.size)
    }
  }

  :conforms(reading) | :missed_recommendation(reading) = judge(endings, run, steps) else return
  ending = endings[reading.ending]

  // The same lemma covers each stream.
  count_is_in_range(reading.stdout.layout, ending.stdout.shape, reading.stdout.fits)
  count_is_in_range(reading.stderr.layout, ending.stderr.shape, reading.stderr.fits)
}

// A run never conforms without a line that its ending requires or recommends.
pub proof fn no_line_is_left_out(endings: [Ending], run: Run, steps: Int, pattern: Int) {
  claim if judge(endings, run, steps) returns judged {
    if judged is :conforms(reading) {
      includes(reading.stdout.fits, endings[reading.ending].stdout.shape, pattern)
        and includes(reading.stderr.fits, endings[reading.ending].stderr.shape, pattern)
    }
  }

  :conforms(reading) = judge(endings, run, steps) else return
  ending = endings[reading.ending]
  has_what_is_asked_for(reading.stdout.layout, ending.stdout.shape, reading.stdout.fits, pattern)
  has_what_is_asked_for(reading.stderr.layout, ending.stderr.shape, reading.stderr.fits, pattern)
}

// A plain list of lines never passes in another order.
pub proof fn no_lines_are_swapped(endings: [Ending], run: Run, steps: Int) {
  claim if judge(endings, run, steps) returns judged {
    if judged is :conforms(reading) | :missed_recommendation(reading) {
      is_as_listed(reading.stdout.fits, endings[reading.ending].stdout.shape)
        and is_as_listed(reading.stderr.fits, endings[reading.ending].stderr.shape)
    }
  }

  :conforms(reading) | :missed_recommendation(reading) = judge(endings, run, steps) else return
  ending = endings[reading.ending]

  // The same lemma covers each stream.
  plain_list_keeps_its_order(reading.stdout.layout, ending.stdout.shape, reading.stdout.fits)
  plain_list_keeps_its_order(reading.stderr.layout, ending.stderr.shape, reading.stderr.fits)
}

spec fn fewest_lines(shape: Shape) -> Int {
  claim result >= 0

  match shape {
    :line(_) => 1
    :miss(_) => 0
    :one_of(choices) => smallest(choices.map(choice => fewest_lines(choice)))
    :repeat(body, least, _, _) => max(least, 0) * fewest_lines(body)
    :sequence(members) | :unordered(members) | :interleaved(members) =>
      members.sum(member => fewest_lines(member))
  }
}

// Every repeat in the shape has a limit.
spec fn is_bounded(shape: Shape) -> Bool {
  match shape {
    :line(_) | :miss(_) => true
    :repeat(body, _, most, _) => most is not none and is_bounded(body)
    :sequence(members)
      | :one_of(members)
      | :unordered(members)
      | :interleaved(members) => every member in members { is_bounded(member) }
  }
}

// This only means something for a bounded shape.
spec fn most_lines(shape: Shape) -> Int {
  claim result >= 0

  match shape {
    :line(_) => 1
    :miss(_) => 0
    :one_of(choices) => largest(choices.map(choice => most_lines(choice)))
    :repeat(body, _, most, _) => max(most else 0, 0) * most_lines(body)
    :sequence(members) | :unordered(members) | :interleaved(members) =>
      members.sum(member => most_lines(member))
  }
}

spec fn smallest(counts: [Int]) -> Int {
  claim every count in counts { result <= count }
  claim if counts.size == 0 {
    result == 0
  } else {
    any count in counts { count == result }
  }

  first = counts.first() else return 0
  if counts.size == 1 { first } else { min(first, smallest(counts[1..])) }
}

spec fn largest(counts: [Int]) -> Int {
  claim result >= 0 and every count in counts { count <= result }

  first = counts.first() else return 0
  max(first, largest(counts[1..]))
}

spec fn has_room_for(shape: Shape, line_count: Int) -> Bool {
  fewest_lines(shape) <= line_count and (if is_bounded(shape) { line_count <= most_lines(shape) })
}

spec fn includes(fits: [Fit], shape: Shape, pattern: Int) -> Bool {
  if asks_for(shape, pattern) {
    any fit in fits { fit.pattern == pattern }
  }
}

// There's no way around this pattern, or none that doesn't miss a recommendation.
spec fn asks_for(shape: Shape, pattern: Int) -> Bool {
  match shape {
    :line(own) => own == pattern
    :miss(_) => true
    :one_of(choices) => every choice in choices { asks_for(choice, pattern) }
    :repeat(body, least, _, _) => least > 0 and asks_for(body, pattern)
    :sequence(members) | :unordered(members) | :interleaved(members) => any member in members {
      asks_for(member, pattern)
    }
  }
}

spec fn is_as_listed(fits: [Fit], shape: Shape) -> Bool {
  if is_plain_list(shape) {
    every at, fit in fits { fit.pattern == at }
  }
}

// The shape is a plain list of lines, and each has the pattern with its own index.
spec fn is_plain_list(shape: Shape) -> Bool {
  shape is :sequence(members) and every at, member in members { member is :line(own) and own == at }
}
