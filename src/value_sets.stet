// Sets of the values that distinct names have had. A set never changes, and shares nearly all of
// its memory with the one that it was made from. Equal sets have the same number, in whatever order
// their values were added, so readings that differ only in that order are searched once.
import ./bindings { Binding }
import ./budget { Budget }

pub type ValueSet = Int

pub const empty: ValueSet = 0

// A set of numbers. Apart from 0, it has 2n + 1 for each n in `odd`, and 2n + 2 for each in `even`.
type Node { has_zero: Bool, odd: ValueSet, even: ValueSet }

// A value's number is its position in `values`.
pub type ValueSets { values: Set<Binding> = Set(), nodes: Set<Node> }

// What it costs to store a node, and a value apart from its bytes.
const node_steps = 8
const value_steps = 16

pub fn ValueSets.new() -> ValueSets {
  ValueSets { nodes: Set.of([Node { has_zero: false, odd: empty, even: empty }]) }
}

// Returns the set with this value added for its name, or none if it's already there.
pub fn ValueSets.adding(
  edit self,
  set: ValueSet,
  entry: Binding,
  edit budget: Budget,
) -> ValueSet? {
  budget.spend(value_steps)
  budget.spend_bytes(entry.name.size + entry.value.size)
  @values.add(entry)
  @adding_number(set, @values.position(entry) else panic("it was just added"), edit budget)
}

fn ValueSets.adding_number(
  edit self,
  set: ValueSet,
  number: Int,
  edit budget: Budget,
) -> ValueSet? {
  budget.spend(node_steps)
  var node = copy @nodes.key_at(set)
  if number == 0 {
    if node.has_zero { return none }
    node.has_zero = true
  } else {
    edit half = if number % 2 == 1 { node.odd } else { node.even }
    half = try @adding_number(half, (number - 1) / 2, edit budget)
  }

  @nodes.add(node)
  @nodes.position(node) else panic("it was just added")
}
