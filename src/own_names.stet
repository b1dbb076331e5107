// The part of the audit that checks the names which `each` lists. A reading doesn't say what their
// values are, so they're taken from the lines themselves. The spec functions say what has to hold,
// and the check is proved to agree.
import ./arrangement { member_of }
import ./expectation { OwnName, Shape }
import ./pattern { Pattern, Piece }
import ./reading { Fit, Layout, Part }
import ./run { Line }

// A stream's lines, and how each of them was cut up among the pieces of a pattern.
pub data Evidence { patterns: [Pattern], fits: [Fit], lines: [Line] }

// Some `each` in the shape lists this name.
pub spec fn lists(shape: Shape, name: Str) -> Bool {
  match shape {
    :line(_) | :miss(_) => false
    :repeat(body, _, _, rounds) =>
      (any own in rounds.own_names { own.name == name }) or lists(body, name)
    :sequence(members)
      | :one_of(members)
      | :unordered(members)
      | :interleaved(members) => any member in members { lists(member, name) }
  }
}

// Wherever the layout goes through a repeat, those rounds agree on each of its own names.
pub spec fn keeps_own_names(layout: Layout, shape: Shape, evidence: Evidence) -> Bool {
  :parts(parts) = layout else return true
  (if shape is :repeat(_, _, _, rounds) {
    every own in rounds.own_names { agree(parts, own, evidence) }
  })
    and every part in parts {
      member_of(shape, part.member) is some(member)
        and keeps_own_names(part.layout, member, evidence)
    }
}

// The name has one value in each round. If it's distinct, no other round has that value.
pub spec fn agree(rounds: [Part], own: OwnName, evidence: Evidence) -> Bool {
  (every round in rounds { are_alike(values_in(round.layout, own.name, evidence)) })
    and if own.is_distinct {
      every later in 0..rounds.size {
        every earlier in 0..later {
          every value in values_in(rounds[later].layout, own.name, evidence) {
            not values_in(rounds[earlier].layout, own.name, evidence).has(value)
          }
        }
      }
    }
}

spec fn are_alike(values: [List<u8>]) -> Bool {
  every first in values {
    every second in values { first == second }
  }
}

// What stands in each of the name's holes, on all of the layout's lines.
pub spec fn values_in(layout: Layout, name: Str, evidence: Evidence) -> [List<u8>] {
  match layout {
    :line(at) => values_on(at, name, evidence)
    :miss | :left_out => []
    :parts(parts) => parts.flat_map(part => values_in(part.layout, name, evidence))
  }
}

pub spec fn values_on(at: Int, name: Str, evidence: Evidence) -> [List<u8>] {
  fit = evidence.fits.get(at) else return []
  line = evidence.lines.get(at) else return []
  pattern = evidence.patterns.get(fit.pattern) else return []
  holes_of(name, pattern.pieces, line, fit.cuts)
}

spec fn holes_of(name: Str, pieces: [Piece], line: [u8], cuts: [Int]) -> [List<u8>] {
  claim every at, piece in pieces {
    if piece is :named(used, _)
        and used == name
        and at + 1 < cuts.size
        and 0 <= cuts[at] <= cuts[at + 1] <= line.size {
      result.has(line[cuts[at]..cuts[at + 1]])
    }
  }

  last = pieces.last() else return []
  at = pieces.size - 1
  before = holes_of(name, pieces[..at], line, cuts)
  is_hole = last is :named(used, _) and used == name
  if is_hole and pieces.size < cuts.size and 0 <= cuts[at] <= cuts[at + 1] <= line.size {
    before + [line[cuts[at]..cuts[at + 1]]]
  } else {
    before
  }
}

pub fn collect_listed(shape: Shape, edit names: Set<Text>) {
  claim every name: Text {
    names.has(name) == ((old names).has(name) or lists(shape, name))
  }

  match shape {
    :line(_) | :miss(_) => {}
    :repeat(body, _, _, rounds) => {
      for at, own in rounds.own_names {
        invariant every name: Text {
          names.has(name)
            == ((old names).has(name) or any done in rounds.own_names[..at] { done.name == name })
        }

        names.add(own.name)
      }

      collect_listed(body, edit names)
    }
    :sequence(members)
      | :one_of(members)
      | :unordered(members)
      | :interleaved(members) => for member in members { collect_listed(member, edit names) }
  }
}

// The layout has to follow the shape, and each line has to fit its pattern.
pub fn is_sound(layout: Layout, shape: Shape, evidence: Evidence) -> Bool {
  claim result == keeps_own_names(layout, shape, evidence)

  :parts(parts) = layout else return true
  if shape is :repeat(_, _, _, rounds) {
    for own in rounds.own_names {
      if not check_rounds(parts, own, evidence) { return false }
    }
  }

  for part in parts {
    member = arrangement.find_member(shape, part.member) else return false
    if not is_sound(part.layout, member, evidence) { return false }
  }

  true
}

fn check_rounds(rounds: [Part], own: OwnName, evidence: Evidence) -> Bool {
  claim result == agree(rounds, own, evidence)

  var taken = Set<List<u8>>()
  for at, round in rounds {
    // The earlier rounds agree, and `taken` has their values.
    invariant agree(rounds[..at], own, evidence)
    invariant if own.is_distinct {
      every value: List<u8> {
        taken.has(value)
          == any done in rounds[..at] { values_in(done.layout, own.name, evidence).has(value) }
      }
    }

    var values = List<List<u8>>()
    collect_values(round.layout, own.name, evidence, edit values)
    first = values.first() else continue
    if values.any(value => value != first) { return false }
    if own.is_distinct and not taken.add(first) { return false }
  }

  true
}

fn collect_values(layout: Layout, name: Str, evidence: Evidence, edit values: List<List<u8>>) {
  claim values == old values + values_in(layout, name, evidence)

  match layout {
    :line(at) => {
      fit = evidence.fits[at]
      for index, piece in evidence.patterns[fit.pattern].pieces {
        if piece is :named(used, _) and used == name {
          values.push(evidence.lines[at][fit.cuts[index]..fit.cuts[index + 1]])
        }
      }
    }
    :miss | :left_out => {}
    :parts(parts) => for part in parts { collect_values(part.layout, name, evidence, edit values) }
  }
}
