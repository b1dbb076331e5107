// Builds the Layout that the audit checks, by walking a shape from the top as a reading's decisions
// are popped. The walk skips a shape that's left out, but pays for the audit to look at it.
import ./audit_price { AuditPrice }
import ./budget { Budget }
import ./decisions { Stack, needs_decision, pop_left_out, pop_mix }
import ./expectation { Shape }
import ./reading { Layout, Part }
import ./terms { Compiled, Term }

// A shape with its term, by which decisions know it, and the same for each of its members.
type Outline { shape: read Shape, term: Term, price: read AuditPrice, members: List<Outline> }

// What it costs to store a part of a layout. Passing a shape costs one step more.
const part_steps = 7

pub fn lay_out(
  shape: Shape,
  compiled: Compiled,
  price: AuditPrice,
  take stack: Stack,
  edit budget: Budget,
) -> Layout {
  Outline(shape, compiled, price).pop_layout(edit stack, edit budget)
}

fn Outline.new(shape: Shape, compiled: Compiled, price: AuditPrice) -> Outline {
  members = List.filled_by(
    shape.member_count(),
    at => Outline(shape.member(at), compiled.members[at], price.members[at]),
  )
  Outline { shape, term: compiled.term, price, members }
}

fn Outline.pop_layout(self, edit stack: Stack, edit budget: Budget) -> Layout {
  if needs_decision(@shape) and pop_left_out(edit stack) {
    @price.pay_for_leaving_out(edit budget)
    return :left_out
  }

  budget.spend(1)
  var parts = List<Part>()
  match @shape {
    :miss(_) => return :miss
    :line(_) => {
      some(:line(line)) = stack.pop() else panic("a pattern takes a line")
      return :line(line)
    }
    :one_of(_) => {
      some(:choice(at)) = stack.pop() else panic("one of these is chosen")
      @add_member(at, edit parts, edit stack, edit budget)
    }
    :repeat(_, least, most, _) => @add_rounds(least, most, edit parts, edit stack, edit budget)
    :unordered(members) if members.size > 1 => @add_unordered(edit parts, edit stack, edit budget)
    :interleaved(members) if members.size > 1 =>
      @add_interleaved(edit parts, edit stack, edit budget)
    :sequence(members) | :unordered(members) | :interleaved(members) => for at in 0..members.size {
      @add_member(at, edit parts, edit stack, edit budget)
    }
  }

  if parts.is_empty() { :left_out } else { :parts(parts) }
}

fn Outline.add_rounds(
  self,
  least: Int,
  most: Int?,
  edit parts: List<Part>,
  edit stack: Stack,
  edit budget: Budget,
) {
  body = @members[0]
  while parts.size != most {
    if pop_left_out(edit stack) {
      // One round that's left out stands for all that are still owed.
      if parts.size < least {
        body.price.pay_for_leaving_out(edit budget)
        add_part(Part { member: 0, layout: :left_out }, edit parts, edit budget)
      }

      break
    }

    decision = stack.pop()
    layout = body.pop_layout(edit stack, edit budget)
    add_part(Part { member: 0, layout }, edit parts, edit budget)
    if decision is some(:empty_round) { break }
  }
}

fn Outline.add_unordered(self, edit parts: List<Part>, edit stack: Stack, edit budget: Budget) {
  var unused = Unused(@members)
  for _ in 1..@members.size {
    if pop_left_out(edit stack) { return @leave_out_members(unused, edit budget) }
    some(:next_member(term)) = stack.pop() else panic("a member comes next")
    @add_member(unused.take_one(term), edit parts, edit stack, edit budget)
  }

  for at in unused.rest() { @add_member(at, edit parts, edit stack, edit budget) }
}

fn Outline.add_interleaved(self, edit parts: List<Part>, edit stack: Stack, edit budget: Budget) {
  var unused = Unused(@members), mix = pop_mix(edit stack)
  for edit thread in mix.threads {
    @add_member(unused.take_one(thread.term), edit parts, edit thread.stack, edit budget)
  }

  if mix.unthreaded != terms.done {
    @add_member(unused.take_one(mix.unthreaded), edit parts, edit stack, edit budget)
  }

  @leave_out_members(unused, edit budget)
}

// Adds a part for this member, unless it's left out.
fn Outline.add_member(
  self,
  at: Int,
  edit parts: List<Part>,
  edit stack: Stack,
  edit budget: Budget,
) {
  layout = @members[at].pop_layout(edit stack, edit budget)
  if layout is not :left_out {
    add_part(Part { member: at, layout }, edit parts, edit budget)
  }
}

fn add_part(take part: Part, edit parts: List<Part>, edit budget: Budget) {
  budget.spend(part_steps)

  // Most shapes have one part, and room for more would take memory that isn't paid for.
  if parts.is_empty() { parts = [part] } else { parts.push(part) }
}

fn Outline.leave_out_members(self, unused: Unused, edit budget: Budget) {
  for at in unused.rest() { @members[at].price.pay_for_leaving_out(edit budget) }
}

// The indexes of a group's members that have no part yet.
type Unused { by_term: Map<Term, List<Int>> }

fn Unused.new(members: [Outline]) -> Unused {
  var by_term = Map<Term, List<Int>>()
  for at, member in reverse members { by_term.get_or_insert(member.term, []).push(at) }
  Unused { by_term }
}

fn Unused.take_one(edit self, term: Term) -> Int {
  @by_term[term].pop() else panic("each member has one part")
}

fn Unused.rest(self) -> List<Int> {
  var rest = List<Int>()
  for _, indexes in @by_term { rest.extend(indexes) }
  rest
}
