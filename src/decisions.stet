// The decisions that take a reading through a shape. They're recorded from the last line back, and
// then popped in the order that a walk from the top of the shape comes to them.
import ./budget { Budget }
import ./expectation { Shape }
import ./terms { Term }

// A sequence needs no decision. Nor does a group's last member, since a group of one is just that
// member.
pub type Decision =
  | line(Int)
  | choice(Int)
  | round
  | empty_round  // the last one, which makes up a shortfall
  | next_member(Term)
  | mixed(Mix)
  | left_out(times: Int)  // all that remains of a choice, a repeat or a group, this many times over

pub type Stack = List<Decision>

// The interleaved members, or the open rounds of a repetition, that aren't left out. Their lines
// are mixed, so each has a thread that keeps its decisions together.
//
// One member can be without a thread. Once the others have finished, a group's term is just its
// last member, so that member's decisions are already on the outer stack by the time the group is
// retraced, and nothing marks where they end. They stay there, below the Mix. `unthreaded` is that
// member, or `done` if there's none.
pub data Mix { threads: List<Thread> = [], unthreaded: Term = terms.done }

pub data Thread { term: Term, stack: Stack }

// What it costs to store a decision.
pub const decision_steps = 4

pub fn needs_decision(shape: Shape) -> Bool {
  match shape {
    :line(_) | :one_of(_) => true
    :miss(_) | :sequence(_) => false
    :repeat(_, _, most, _) => most != 0
    :unordered(members) | :interleaved(members) => members.size > 1
  }
}

pub fn push_left_out(edit stack: Stack, edit budget: Budget) {
  if edit stack.last() is some(:left_out(times)) {
    budget.spend(1)
    times += 1
  } else {
    budget.spend(decision_steps)
    stack.push(:left_out(1))
  }
}

// Returns false, and pops nothing, if the next decision is of another kind.
pub fn pop_left_out(edit stack: Stack) -> Bool {
  some(:left_out(times)) = stack.last() else return false
  if times == 1 { _ = stack.pop() } else { stack[stack.size - 1] = :left_out(times - 1) }
  true
}

pub fn pop_mix(edit stack: Stack) -> Mix {
  match take stack.pop() {
    some(:mixed(mix)) => mix
    else => panic("interleaved members are mixed")
  }
}
