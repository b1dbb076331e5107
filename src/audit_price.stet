// The audit has no budget of its own, so the search pays for its work before proposing a reading.
// Most of that work is no more than writing the reading out. This prices the two jobs that can be
// far more: checking the shapes that are left out, and the names that `each` lists.
import ./budget { Budget, steps_for_bytes }
import ./expectation { Shape }
import ./pattern { Pattern }
import ./reading { Account, Layout }
import ./run { Line }

// The price of auditing a shape, and each of its members. `left_out_steps` is how many shapes the
// audit may look at to see whether it can be left out. `lists_names` is true if it has an `each`
// anywhere.
pub type AuditPrice {
  can_be_left_out: Bool,
  left_out_steps: Int,
  own_name_count: Int,
  lists_names: Bool,
  pub readonly members: List<AuditPrice>,
}

pub fn AuditPrice.new(shape: Shape) -> AuditPrice {
  members = List.filled_by(shape.member_count(), at => AuditPrice(shape.member(at)))
  own_name_count = if shape is :repeat(_, _, _, rounds) { rounds.own_names.size } else { 0 }
  (can_be_left_out, member_steps) = try_leaving_out(shape, members)
  AuditPrice {
    can_be_left_out,
    left_out_steps: 1 + member_steps,
    own_name_count,
    lists_names: own_name_count > 0 or members.any(member => member.lists_names),
    members,
  }
}

// Returns whether a shape can be left out, and the steps that the audit may spend on its members to
// learn that. It doesn't look inside an optional shape, or past a member that has to be there.
fn try_leaving_out(shape: Shape, members: [AuditPrice]) -> (Bool, Int) {
  match shape {
    :line(_) | :miss(_) => (false, 0)
    :repeat(_, 0, _, _) => (true, 0)
    :one_of(_) =>
      (members.any(choice => choice.can_be_left_out), members.sum(choice => choice.left_out_steps))
    :repeat(_, _, _, _) | :sequence(_) | :unordered(_) | :interleaved(_) => {
      var steps = 0
      for member in members {
        steps += member.left_out_steps
        if not member.can_be_left_out { return (false, steps) }
      }

      (true, steps)
    }
  }
}

pub fn AuditPrice.pay_for_leaving_out(self, edit budget: Budget) { budget.spend(@left_out_steps) }

// The audit goes through a layout once more for each name that's listed around it.
pub fn AuditPrice.pay_for_own_names(
  self,
  account: Account,
  patterns: [Pattern],
  lines: [Line],
  edit budget: Budget,
) {
  if not @lists_names { return }
  line_steps = List.filled_by(
    lines.size,
    at => steps_to_find_name(patterns[account.fits[at].pattern], lines[at]),
  )
  @pay_for_names_in(account.layout, 0, line_steps, edit budget)
}

fn steps_to_find_name(pattern: Pattern, line: [u8]) -> Int {
  pattern.pieces.size + steps_for_bytes(pattern.source.size + line.size)
}

fn AuditPrice.pay_for_names_in(
  self,
  layout: Layout,
  outer_name_count: Int,
  line_steps: [Int],
  edit budget: Budget,
) {
  name_count = outer_name_count + @own_name_count
  match layout {
    :line(at) => budget.spend(name_count * line_steps[at])
    :miss | :left_out => {}
    :parts(parts) => for part in parts {
      budget.spend(name_count)
      @members[part.member].pay_for_names_in(part.layout, name_count, line_steps, edit budget)
    }
  }
}
