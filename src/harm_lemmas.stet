// The lemmas behind the claims in harms.stet.
part of harms

proof fn count_is_in_range(layout: Layout, shape: Shape, fits: [Fit]) {
  require follows(layout, shape, fits)
  claim has_room_for(shape, lines_in(layout).size)

  if layout is :left_out { left_out_needs_no_line(shape) }
  :parts(parts) = layout else return
  prove every part in parts { part_is_in_range(part, shape) } by {
    if member_of(shape, part.member) is some(member) {
      count_is_in_range(part.layout, member, fits)
    }
  }

  line_counts_add_up(parts)
  match shape {
    :line(_) | :miss(_) => {}
    :one_of(_) => choice_is_in_range(parts, shape)
    :repeat(_, _, _, _) => rounds_are_in_range(parts, shape)
    :sequence(members) | :unordered(members) | :interleaved(members) =>
      members_are_in_range(parts, members)
  }
}

proof fn left_out_needs_no_line(shape: Shape) {
  claim if can_be_left_out(shape) { fewest_lines(shape) == 0 }

  match shape {
    :line(_) | :miss(_) => {}
    :repeat(body, _, _, _) => left_out_needs_no_line(body)
    :sequence(members) | :one_of(members) | :unordered(members) | :interleaved(members) => {
      prove every member in members {
        if can_be_left_out(member) { fewest_lines(member) == 0 }
      } by {
        left_out_needs_no_line(member)
      }
    }
  }
}

spec fn part_is_in_range(part: Part, shape: Shape) -> Bool {
  member_of(shape, part.member) is some(member) and has_room_for(member, lines_in(part.layout).size)
}

spec fn line_count_of(parts: [Part]) -> Int { parts.sum(part => lines_in(part.layout).size) }

proof fn line_counts_add_up(parts: [Part]) {
  claim parts.flat_map(part => lines_in(part.layout)).size == line_count_of(parts)

  if parts.size > 0 { line_counts_add_up(parts[..parts.size - 1]) }
}

proof fn choice_is_in_range(parts: [Part], shape: Shape) {
  require shape is :one_of(_), parts.size == 1, part_is_in_range(parts[0], shape)
  claim has_room_for(shape, line_count_of(parts))
}

proof fn rounds_are_in_range(parts: [Part], shape: Shape) {
  require shape is :repeat(_, _, _, _), has_right_members(parts, shape)
  require every part in parts { part_is_in_range(part, shape) }
  claim has_room_for(shape, line_count_of(parts))

  :repeat(body, _, _, _) = shape else return
  prove parts.size * fewest_lines(body) <= line_count_of(parts)
  prove if is_bounded(body) { line_count_of(parts) <= parts.size * most_lines(body) }
}

proof fn members_are_in_range(parts: [Part], members: [Shape]) {
  require covers(parts.map(part => part.member), members)
  require every part in parts {
    members.get(part.member) is some(member) and has_room_for(member, lines_in(part.layout).size)
  }

  claim members.sum(member => fewest_lines(member)) <= line_count_of(parts)
  claim if every member in members { is_bounded(member) } {
    line_count_of(parts) <= members.sum(member => most_lines(member))
  }

  prove every member in members {
    if can_be_left_out(member) { fewest_lines(member) == 0 }
  } by {
    left_out_needs_no_line(member)
  }

  sum_by_parts(parts, members, member => fewest_lines(member))
  sum_by_parts(parts, members, member => most_lines(member))
}

spec fn value_at(members: [Shape], at: Int, f: fn(Shape) -> Int) -> Int {
  if members.get(at) is some(member) { f(member) } else { 0 }
}

// The parts add up to all that the members do, apart from those that are left out.
proof fn sum_by_parts(parts: [Part], members: [Shape], f: fn(Shape) -> Int) {
  require covers(parts.map(part => part.member), members)
  require every member in members { f(member) >= 0 }
  claim parts.sum(part => value_at(members, part.member, f)) <= members.sum(f)
  claim if every member in members {
    if can_be_left_out(member) { f(member) == 0 }
  } {
    parts.sum(part => value_at(members, part.member, f)) == members.sum(f)
  }

  numbers = parts.map(part => part.member)
  sum_by_counts(numbers, members, f)
}

proof fn sum_by_counts(numbers: [Int], members: [Shape], f: fn(Shape) -> Int) {
  require every at, member in members { f(member) >= 0 and numbers.count_of(at) <= 1 }
  claim numbers.sum(at => value_at(members, at, f)) <= members.sum(f)
  claim if every at, member in members { numbers.count_of(at) == 1 or f(member) == 0 } {
    numbers.sum(at => value_at(members, at, f)) == members.sum(f)
  }

  if members.size == 0 { return }
  sum_by_counts(numbers, members[..members.size - 1], f)
}

proof fn left_out_asks_for_nothing(shape: Shape, pattern: Int) {
  claim not (can_be_left_out(shape) and asks_for(shape, pattern))

  match shape {
    :line(_) | :miss(_) => {}
    :repeat(body, _, _, _) => left_out_asks_for_nothing(body, pattern)
    :sequence(members) | :one_of(members) | :unordered(members) | :interleaved(members) => {
      prove every member in members {
        not (can_be_left_out(member) and asks_for(member, pattern))
      } by {
        left_out_asks_for_nothing(member, pattern)
      }
    }
  }
}

proof fn has_what_is_asked_for(layout: Layout, shape: Shape, fits: [Fit], pattern: Int) {
  require follows(layout, shape, fits), misses_in(layout) == 0
  claim includes(fits, shape, pattern)

  left_out_asks_for_nothing(shape, pattern)
  :parts(parts) = layout else return
  if shape is :sequence(members) | :unordered(members) | :interleaved(members) {
    prove every member in members {
      not (can_be_left_out(member) and asks_for(member, pattern))
    } by {
      left_out_asks_for_nothing(member, pattern)
    }
  }

  prove every part in parts {
    member_of(shape, part.member) is some(member) and includes(fits, member, pattern)
  } by {
    if member_of(shape, part.member) is some(member) {
      has_what_is_asked_for(part.layout, member, fits, pattern)
    }
  }
}

proof fn plain_list_keeps_its_order(layout: Layout, shape: Shape, fits: [Fit]) {
  require arranges(layout, shape, fits)
  claim is_as_listed(fits, shape)

  if not is_plain_list(shape) { return }
  :parts(parts) = layout else return
  :sequence(members) = shape else return
  numbers = parts.map(part => part.member)
  ascending_numbers_are_indexes(numbers, members.size)
  prove every at, part in parts {
    part.layout is :line(line) and 0 <= line < fits.size and fits[line].pattern == at
  }

  prove every part in parts { lines_in(part.layout) == [line_of(part)] }
  prove parts.size == fits.size
  lines = parts.map(part => line_of(part))
  prove every at in 1..lines.size { lines[at - 1] < lines[at] }
}

proof fn ascending_numbers_are_indexes(numbers: [Int], count: Int) {
  require count >= 0, every at in 1..numbers.size { numbers[at - 1] < numbers[at] }
  require every number in numbers { 0 <= number < count }
  require every number in 0..count { numbers.has(number) }
  claim numbers.size == count and every at, number in numbers { number == at }

  if count == 0 { return }
  ascending_numbers_are_indexes(numbers[..numbers.size - 1], count - 1)
}

spec fn line_of(part: Part) -> Int {
  if part.layout is :line(line) { line } else { 0 }
}
