// Turns the moves of a finished search into a Layout, for the audit to check.
//
// It goes backward through the lines, and keeps a stack of the decisions that take the current term
// to the end of the stream. At the first line that term is the whole shape, which is then walked
// from the top as the decisions are popped.
part of terms

// The term that took one line, and the route of its move.
pub data Step { term: Term, route: Route? }

// A sequence needs no decision. Nor does a group's last member, since a group of one is just that
// member.
type Decision =
  | line(Int)
  | choice(Int)
  | round
  | empty_round  // the last one, which makes up a shortfall
  | no_more_rounds
  | next_member(Term)
  | threads(List<Thread>)  // all but one of the interleaved members, whose decisions are below

type Stack = List<Decision>

type Thread { term: Term, stack: Stack }

// What it costs to store a decision, and a part of a layout.
const decision_steps = 4
const part_steps = 8

// `steps` has one for each line, and `left_empty` is the term that remained after them.
pub fn Terms.retrace(
  edit self,
  shape: Shape,
  steps: [Step],
  left_empty: Term,
  edit budget: Budget,
) -> Layout {
  var stack = Stack()
  @push_empty(left_empty, edit stack, edit budget)
  for line, step in reverse steps { @push_line(step, line, edit stack, edit budget) }
  pop_layout(shape, @compile(shape), edit stack, edit budget)
}

// Pushes the decisions by which a term takes no lines, and misses least.
fn Terms.push_empty(self, term: Term, edit stack: Stack, edit budget: Budget) {
  budget.spend(decision_steps)
  match @nodes.key_at(term) {
    :done | :miss(_) => {}
    :line(_) => panic("a line can't be left empty")
    :then(_, _) => {
      var heads = List<Term>(), remaining = term
      while remaining != done {
        (head, tail) = @split(remaining)
        heads.push(head)
        remaining = tail
      }

      for head in reverse heads { @push_empty(head, edit stack, edit budget) }
    }
    :one_of(choices) => {
      budget.spend(choices.size)
      choice = @cheapest(choices, term)
      @push_empty(choices[choice], edit stack, edit budget)
      stack.push(:choice(choice))
    }
    :repeat(_, 0, _) => stack.push(:no_more_rounds)
    :repeat(body, _, _) => {
      @push_empty(body, edit stack, edit budget)
      stack.push(:empty_round)
    }
    :group(:unordered, members) => for at, member in reverse members {
      @push_empty(member, edit stack, edit budget)
      if at < members.size - 1 { stack.push(:next_member(member)) }
    }
    :group(:interleaved, members) => {
      @push_empty(members[0], edit stack, edit budget)
      threads = members[1..].map(member => {
        var thread = Thread { term: member, stack: [] }
        @push_empty(member, edit thread.stack, edit budget)
        thread
      })

      stack.push(:threads(threads))
    }
  }
}

// Turns the decisions for what was left after a step into those for the term that took it.
fn Terms.push_line(self, step: Step, line: Int, edit stack: Stack, edit budget: Budget) {
  budget.spend(decision_steps)
  match @nodes.key_at(step.term) {
    :done | :miss(_) => panic("this term can't take a line")
    :line(_) => stack.push(:line(line))
    :repeat(body, _, _) => {
      @push_line(Step { ..step, term: body }, line, edit stack, edit budget)
      stack.push(:round)
    }
    :then(_, _) => {
      turn = @first_turn(step)
      var skipped = List<Term>(), remaining = step.term
      for _ in 0..turn.member {
        (head, tail) = @split(remaining)
        skipped.push(head)
        remaining = tail
      }

      @push_line(turn.step_of(@split(remaining).0), line, edit stack, edit budget)
      for head in reverse skipped { @push_empty(head, edit stack, edit budget) }
    }
    :one_of(choices) => {
      turn = @first_turn(step)
      @push_line(turn.step_of(choices[turn.member]), line, edit stack, edit budget)
      stack.push(:choice(turn.member))
    }
    :group(:unordered, members) => {
      turn = @first_turn(step)
      @push_line(turn.step_of(members[turn.member]), line, edit stack, edit budget)
      stack.push(:next_member(members[turn.member]))
    }
    :group(:interleaved, members) => {
      budget.spend(members.size)
      turn = @first_turn(step)
      inner = turn.step_of(members[turn.member])
      members_left = members.size - Int(turn.rest == done)
      var threads: List<Thread> = if members_left > 1 { pop_threads(edit stack) } else { [] }
      if turn.rest == done { threads.push(Thread { term: done, stack: [] }) }

      // Members with the same future are interchangeable, so any of them will do.
      if threads.find_last_where(thread => thread.term == turn.rest) is some(at) {
        threads[at].term = inner.term
        @push_line(inner, line, edit threads[at].stack, edit budget)
      } else {
        @push_line(inner, line, edit stack, edit budget)
      }

      stack.push(:threads(threads))
    }
  }
}

fn Terms.first_turn(self, step: Step) -> Turn {
  @turns[step.route else panic("a move through this term makes a turn")]
}

fn Turn.step_of(self, member: Term) -> Step { Step { term: member, route: @onward } }

fn pop_threads(edit stack: Stack) -> List<Thread> {
  match take stack.pop() {
    some(:threads(threads)) => threads
    else => panic("interleaved members have threads")
  }
}

fn pop_layout(shape: Shape, compiled: Compiled, edit stack: Stack, edit budget: Budget) -> Layout {
  budget.spend(part_steps)
  var parts = List<Part>()
  match shape {
    :miss(_) => return :miss
    :line(_) => {
      some(:line(line)) = stack.pop() else panic("a pattern takes a line")
      return :line(line)
    }
    :sequence(members) => {
      parts.reserve(members.size)
      for at in 0..members.size {
        parts.push(pop_part(members, compiled, at, edit stack, edit budget))
      }
    }
    :one_of(choices) => {
      some(:choice(at)) = stack.pop() else panic("one of these is chosen")
      parts = [pop_part(choices, compiled, at, edit stack, edit budget)]
    }
    :repeat(body, _, most) => while parts.size != most {
      decision = stack.pop()
      if decision is some(:no_more_rounds) { break }
      layout = pop_layout(body, compiled.members[0], edit stack, edit budget)
      parts.push(Part { member: 0, layout })
      if decision is some(:empty_round) { break }
    }
    :unordered(members) => {
      var unused = Unused(compiled)
      for _ in 1..members.size {
        some(:next_member(term)) = stack.pop() else panic("a member comes next")
        parts.push(pop_part(members, compiled, unused.take_one(term), edit stack, edit budget))
      }

      for at in unused.rest() {
        parts.push(pop_part(members, compiled, at, edit stack, edit budget))
      }
    }
    :interleaved(members) => {
      var unused = Unused(compiled)
      var threads: List<Thread> = if members.size > 1 { pop_threads(edit stack) } else { [] }
      for edit thread in threads {
        at = unused.take_one(thread.term)
        parts.push(pop_part(members, compiled, at, edit thread.stack, edit budget))
      }

      for at in unused.rest() {
        parts.push(pop_part(members, compiled, at, edit stack, edit budget))
      }
    }
  }

  :parts(parts)
}

fn pop_part(
  members: [Shape],
  compiled: Compiled,
  at: Int,
  edit stack: Stack,
  edit budget: Budget,
) -> Part {
  Part {
    member: at,
    layout: pop_layout(members[at], compiled.members[at], edit stack, edit budget),
  }
}

// The indexes of a group's members that have no part yet.
type Unused { by_term: Map<Term, List<Int>> }

fn Unused.new(group: Compiled) -> Unused {
  var by_term = Map<Term, List<Int>>()
  for at, member in reverse group.members { by_term.get_or_insert(member.term, []).push(at) }
  Unused { by_term }
}

fn Unused.take_one(edit self, term: Term) -> Int {
  @by_term[term].pop() else panic("each member has one part")
}

fn Unused.rest(self) -> List<Int> { @by_term.values().flat_map(indexes => indexes) }
