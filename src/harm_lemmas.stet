// The lemmas behind the claims in harms.stet.
part of harms

proof fn count_is_in_range(layout: Layout, shape: Shape, fits: [Fit]) {
  require follows(layout, shape, fits)
  claim has_room_for(shape, lines_in(layout).size)

  :parts(parts) = layout else return
  prove every part in parts { part_is_in_range(part, shape) } by {
    if member_of(shape, part.member) is some(member) {
      count_is_in_range(part.layout, member, fits)
    }
  }

  line_counts_add_up(parts)
  match shape {
    :line(_) | :miss(_) => {}
    :one_of(_) => choice_is_in_range(parts, shape)
    :repeat(_, _, _) => rounds_are_in_range(parts, shape)
    :sequence(members) | :unordered(members) | :interleaved(members) => {
      has_each_member(parts, shape, members)
      members_are_in_range(parts, members)
    }
  }
}

spec fn part_is_in_range(part: Part, shape: Shape) -> Bool {
  member_of(shape, part.member) is some(member) and has_room_for(member, lines_in(part.layout).size)
}

spec fn line_count_of(parts: [Part]) -> Int { parts.sum(part => lines_in(part.layout).size) }

proof fn line_counts_add_up(parts: [Part]) {
  claim parts.flat_map(part => lines_in(part.layout)).size == line_count_of(parts)

  if parts.size > 0 { line_counts_add_up(parts[..parts.size - 1]) }
}

proof fn choice_is_in_range(parts: [Part], shape: Shape) {
  require shape is :one_of(_), parts.size == 1, part_is_in_range(parts[0], shape)
  claim has_room_for(shape, line_count_of(parts))
}

proof fn rounds_are_in_range(parts: [Part], shape: Shape) {
  require shape is :repeat(_, _, _), has_right_members(parts, shape)
  require every part in parts { part_is_in_range(part, shape) }
  claim has_room_for(shape, line_count_of(parts))

  :repeat(body, _, _) = shape else return
  prove parts.size * fewest_lines(body) <= line_count_of(parts)
  prove if is_bounded(body) { line_count_of(parts) <= parts.size * most_lines(body) }
}

proof fn has_each_member(parts: [Part], shape: Shape, members: [Shape]) {
  require shape is :sequence(own) | :unordered(own) | :interleaved(own) and own == members
  require has_right_members(parts, shape)
  claim is_permutation(parts.map(part => part.member), range_list(0, members.size))

  if shape is not :sequence(_) {
    is_a_permutation(parts.map(part => part.member), members.size)
  }
}

proof fn is_a_permutation(numbers: [Int], count: Int) {
  require has_each_once(numbers, count)
  claim is_permutation(numbers, range_list(0, count))

  prove every number in 0..count { range_list(0, count).count_of(number) == 1 }
}

proof fn members_are_in_range(parts: [Part], members: [Shape]) {
  require is_permutation(parts.map(part => part.member), range_list(0, members.size))
  require every part in parts {
    members.get(part.member) is some(member) and has_room_for(member, lines_in(part.layout).size)
  }

  claim members.sum(member => fewest_lines(member)) <= line_count_of(parts)
  claim if every member in members { is_bounded(member) } {
    line_count_of(parts) <= members.sum(member => most_lines(member))
  }

  sum_by_parts(parts, members, member => fewest_lines(member))
  sum_by_parts(parts, members, member => most_lines(member))
}

proof fn sum_by_parts(parts: [Part], members: [Shape], f: fn(Shape) -> Int) {
  require is_permutation(parts.map(part => part.member), range_list(0, members.size))
  claim members.sum(f)
    == parts.sum(part => if members.get(part.member) is some(member) { f(member) } else { 0 })

  permutation_sum(parts.map(part => part.member), range_list(0, members.size), at => {
    if members.get(at) is some(member) { f(member) } else { 0 }
  })
}

proof fn has_what_is_asked_for(layout: Layout, shape: Shape, fits: [Fit], pattern: Int) {
  require follows(layout, shape, fits), misses_in(layout) == 0
  claim includes(fits, shape, pattern)

  :parts(parts) = layout else return
  prove every part in parts {
    member_of(shape, part.member) is some(member) and includes(fits, member, pattern)
  } by {
    if member_of(shape, part.member) is some(member) {
      has_what_is_asked_for(part.layout, member, fits, pattern)
    }
  }
}

proof fn plain_list_keeps_its_order(layout: Layout, shape: Shape, fits: [Fit]) {
  require arranges(layout, shape, fits)
  claim is_as_listed(fits, shape)

  if not is_plain_list(shape) { return }
  :parts(parts) = layout else return
  prove every at, part in parts {
    part.layout is :line(line) and 0 <= line < fits.size and fits[line].pattern == at
  }

  prove every part in parts { lines_in(part.layout) == [line_of(part)] }
  prove parts.size == fits.size
  lines = parts.map(part => line_of(part))
  prove every at in 1..lines.size { lines[at - 1] < lines[at] }
}

spec fn line_of(part: Part) -> Int {
  if part.layout is :line(line) { line } else { 0 }
}
