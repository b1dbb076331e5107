// Sets of the values that distinct names have had. A set never changes, and shares nearly all of
// its memory with the one that it was made from. Equal sets have the same number, in whatever order
// their values were added, so readings that differ only in that order are searched once.
import ./bindings { Binding }
import ./budget { Budget }

pub type ValueSet = Int

pub const empty: ValueSet = 0

// A set of numbers, as words of 64 bits. `bits` is its word 0. Word n of `odd` is its word 2n + 1,
// and word n of `even` is its word 2n + 2.
type Node { bits: u64, odd: ValueSet, even: ValueSet }

// A value's number is its position in `values`.
pub type ValueSets { values: Set<Binding> = Set(), nodes: Set<Node> }

// What it costs to store a node, and a value apart from its bytes.
const node_steps = 8
const value_steps = 16

pub fn ValueSets.new() -> ValueSets {
  ValueSets { nodes: Set.of([Node { bits: 0, odd: empty, even: empty }]) }
}

// Returns the set with these values added for their names, or none if one of them is already there.
// No two of the entries have the same name.
pub fn ValueSets.adding(
  edit self,
  set: ValueSet,
  entries: [Binding],
  edit budget: Budget,
) -> ValueSet? {
  var numbers = List<Int>()
  for entry in entries {
    budget.spend(value_steps)
    budget.spend_bytes(entry.name.size + entry.value.size)
    @values.add(entry)
    numbers.push(@values.position(entry) else panic("it was just added"))
  }

  // The values of one line have nearly the same numbers, so most of them share a word.
  numbers.sort()
  var larger = set
  for neighbors in numbers.chunks_by(number => number / 64) {
    var bits: u64 = 0
    for number in neighbors { bits |= u64(1) << (number % 64) }
    larger = try @adding_bits(larger, neighbors[0] / 64, bits, edit budget)
  }

  larger
}

fn ValueSets.adding_bits(
  edit self,
  set: ValueSet,
  word: Int,
  bits: u64,
  edit budget: Budget,
) -> ValueSet? {
  budget.spend(node_steps)
  var node = copy @nodes.key_at(set)
  if word == 0 {
    if (node.bits & bits) != 0 { return none }
    node.bits |= bits
  } else {
    edit half = if word % 2 == 1 { node.odd } else { node.even }
    half = try @adding_bits(half, (word - 1) / 2, bits, edit budget)
  }

  @nodes.add(node)
  @nodes.position(node) else panic("it was just added")
}
