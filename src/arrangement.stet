// The part of the audit that checks the order and the number of a stream's lines. The spec
// functions say what each kind of shape means, and the check is proved to agree.
import ./expectation { Shape }
import ./reading { Fit, Layout, Part }

// The layout is one that the shape permits, and has each of the stream's lines exactly once.
pub spec fn arranges(layout: Layout, shape: Shape, fits: [Fit]) -> Bool {
  follows(layout, shape, fits) and has_each_once(lines_in(layout), fits.size)
}

pub spec fn follows(layout: Layout, shape: Shape, fits: [Fit]) -> Bool {
  match layout {
    :line(at) => 0 <= at < fits.size and shape is :line(pattern) and fits[at].pattern == pattern
    :miss => shape is :miss(_)
    :left_out => can_be_left_out(shape)
    :parts(parts) => has_right_members(parts, shape)
      and (mixes_parts(shape) or are_in_order(parts))
      and every part in parts {
        member_of(shape, part.member) is some(member) and follows(part.layout, member, fits)
      }
  }
}

spec fn mixes_parts(shape: Shape) -> Bool {
  match shape {
    :interleaved(_) => true
    :repeat(_, _, _, rounds) => rounds.can_overlap
    :line(_) | :miss(_) | :sequence(_) | :one_of(_) | :unordered(_) => false
  }
}

pub spec fn has_right_members(parts: [Part], shape: Shape) -> Bool {
  match shape {
    :line(_) | :miss(_) => false
    :sequence(members) => covers(parts.map(part => part.member), members)
      and every at in 1..parts.size { parts[at - 1].member < parts[at].member }
    :one_of(_) => parts.size == 1
    // A last round that takes no lines stands for all the rounds that are still owed.
    :repeat(_, least, most, _) => (if most is some(limit) { parts.size <= limit })
      and (parts.size >= least or (parts.last() is some(last) and lines_in(last.layout).size == 0))
    :unordered(members) | :interleaved(members) => covers(parts.map(part => part.member), members)
  }
}

// The numbers have each member's index once, except for members that can be left out.
pub spec fn covers(numbers: [Int], members: [Shape]) -> Bool {
  (every number in numbers { 0 <= number < members.size }) and every at, member in members {
    numbers.count_of(at) == 1 or (numbers.count_of(at) == 0 and can_be_left_out(member))
  }
}

// The shape can take no lines without missing a recommendation.
pub spec fn can_be_left_out(shape: Shape) -> Bool {
  match shape {
    :line(_) | :miss(_) => false
    :one_of(choices) => any choice in choices { can_be_left_out(choice) }
    :repeat(body, least, _, _) => least <= 0 or can_be_left_out(body)
    :sequence(members) | :unordered(members) | :interleaved(members) => every member in members {
      can_be_left_out(member)
    }
  }
}

pub spec fn member_of(shape: Shape, at: Int) -> Shape? {
  match shape {
    :line(_) | :miss(_) => none
    :repeat(body, _, _, _) => if at == 0 { body } else { none }
    :sequence(members) | :one_of(members) | :unordered(members) | :interleaved(members) =>
      members.get(at)
  }
}

// All of a part's lines come before all of a later part's.
pub spec fn are_in_order(parts: [Part]) -> Bool {
  every later in 0..parts.size {
    every earlier in 0..later {
      every first in lines_in(parts[earlier].layout) {
        every second in lines_in(parts[later].layout) { first < second }
      }
    }
  }
}

pub spec fn lines_in(layout: Layout) -> [Int] {
  match layout {
    :line(at) => [at]
    :miss | :left_out => []
    :parts(parts) => parts.flat_map(part => lines_in(part.layout))
  }
}

// The numbers are those below `count`, in any order.
pub spec fn has_each_once(numbers: [Int], count: Int) -> Bool {
  numbers.size == count
    and (every number in numbers { 0 <= number < count })
    and every number in 0..count { numbers.count_of(number) == 1 }
}

pub fn is_sound(layout: Layout, shape: Shape, fits: [Fit]) -> Bool {
  claim result == arranges(layout, shape, fits)

  if end_of(layout, shape, fits, 0) is none { return false }
  var lines = List<Int>()
  collect_lines(layout, edit lines)
  check_each_once(lines, fits.size)
}

spec fn starts_from(layout: Layout, start: Int) -> Bool {
  every at in lines_in(layout) { start <= at }
}

// `end` is just past the last of these lines, or is `start` if there are none.
spec fn is_end(end: Int, lines: [Int], start: Int) -> Bool {
  start <= end and (every at in lines { at < end }) and (end == start or lines.has(end - 1))
}

// Checks a layout whose lines can't come before `start`, and returns where they end.
fn end_of(layout: Layout, shape: Shape, fits: [Fit], start: Int) -> Int? {
  claim (result is not none) == (follows(layout, shape, fits) and starts_from(layout, start))
  claim if result is some(end) { is_end(end, lines_in(layout), start) }

  match layout {
    :line(at) => {
      fit = try fits.get(at)
      if shape is :line(pattern) and fit.pattern == pattern and at >= start { at + 1 } else { none }
    }
    :miss => if shape is :miss(_) { start } else { none }
    :left_out => if is_optional(shape) { start } else { none }
    :parts(parts) => {
      is_mixed =
        shape is :interleaved(_) or (shape is :repeat(_, _, _, rounds) and rounds.can_overlap)
      var end = start, is_last_empty = false
      for at, part in parts {
        invariant is_end(end, parts[..at].flat_map(each => lines_in(each.layout)), start)
        invariant mixes_parts(shape) or are_in_order(parts[..at])
        invariant every done in parts[..at] {
          member_of(shape, done.member) is some(member)
            and follows(done.layout, member, fits)
            and starts_from(done.layout, start)
        }

        part_start = if is_mixed { start } else { end }
        part_end = try end_of(part.layout, try find_member(shape, part.member), fits, part_start)
        is_last_empty = part_end == part_start
        end = max(end, part_end)
      }

      if check_members(parts, shape, is_last_empty) { end } else { none }
    }
  }
}

pub fn find_member(shape: Shape, at: Int) -> read Shape? {
  claim result == member_of(shape, at)

  match shape {
    :line(_) | :miss(_) => none
    :repeat(body, _, _, _) => if at == 0 { body } else { none }
    :sequence(members) | :one_of(members) | :unordered(members) | :interleaved(members) =>
      members.get(at)
  }
}

fn check_members(parts: [Part], shape: Shape, is_last_empty: Bool) -> Bool {
  proved require is_last_empty == (parts.last() is some(last) and lines_in(last.layout).size == 0)
  claim result == has_right_members(parts, shape)

  match shape {
    :line(_) | :miss(_) => false
    :sequence(members) => check_covers(parts.map(part => part.member), members)
      and every at in 1..parts.size { parts[at - 1].member < parts[at].member }
    :one_of(_) => parts.size == 1
    :repeat(_, least, most, _) =>
      parts.size <= (most else parts.size) and (parts.size >= least or is_last_empty)
    :unordered(members) | :interleaved(members) =>
      check_covers(parts.map(part => part.member), members)
  }
}

fn check_covers(numbers: [Int], members: [Shape]) -> Bool {
  claim result == covers(numbers, members)

  times = tally(numbers, members.size) else return false
  every at, member in members { times[at] == 1 or (times[at] == 0 and is_optional(member)) }
}

// audit_price.stet prices this walk.
fn is_optional(shape: Shape) -> Bool {
  claim result == can_be_left_out(shape)

  match shape {
    :line(_) | :miss(_) => false
    :one_of(choices) => choices.any(choice => is_optional(choice))
    :repeat(body, least, _, _) => least <= 0 or is_optional(body)
    :sequence(members) | :unordered(members) | :interleaved(members) =>
      members.all(member => is_optional(member))
  }
}

fn collect_lines(layout: Layout, edit lines: List<Int>) {
  claim lines == old lines + lines_in(layout)

  match layout {
    :line(at) => lines.push(at)
    :miss | :left_out => {}
    :parts(parts) => for part in parts { collect_lines(part.layout, edit lines) }
  }
}

fn check_each_once(numbers: [Int], count: Size) -> Bool {
  claim result == has_each_once(numbers, count)

  numbers.size == count and tally(numbers, count) is some(times) and times.all(seen => seen == 1)
}

// Returns how often each number below `count` occurs, or none if there's any other number.
fn tally(numbers: [Int], count: Size) -> List<Int>? {
  claim (result is not none) == every number in numbers { 0 <= number < count }
  claim if result is some(times) {
    times.size == count and every each in 0..count { times[each] == numbers.count_of(each) }
  }

  var times = List.filled(count, 0)
  for number in numbers {
    if not 0 <= number < count { return none }
    times[number] += 1
  }

  times
}

pub spec fn misses_in(layout: Layout) -> Int {
  claim result >= 0

  match layout {
    :line(_) | :left_out => 0
    :miss => 1
    :parts(parts) => parts.sum(part => misses_in(part.layout))
  }
}

pub fn count_misses(layout: Layout) -> Int {
  claim result == misses_in(layout)

  match layout {
    :line(_) | :left_out => 0
    :miss => 1
    :parts(parts) => parts.sum(part => count_misses(part.layout))
  }
}
