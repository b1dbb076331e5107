// Turns the moves of a finished search into decisions, from which laying_out.stet builds a Layout.
//
// It goes backward through the lines, and keeps a stack of the decisions that take the current term
// to the end of the stream. At the first line, that term is the whole shape.
//
// What a reading leaves out can be far larger than the run, so none of it is stored.
part of terms

// The term that took one line, and the route of its move.
pub data Step { term: Term, route: Route? }

// `steps` has one for each line, and `left_empty` is the term that remained after them.
pub fn Terms.retrace(self, steps: [Step], left_empty: Term, edit budget: Budget) -> Stack {
  var stack = Stack()
  @push_empty(left_empty, edit stack, edit budget)
  for line, step in reverse steps { @push_line(step, line, edit stack, edit budget) }
  stack
}

// Pushes the decisions by which a term takes no lines, and misses least.
fn Terms.push_empty(self, term: Term, edit stack: Stack, edit budget: Budget) {
  match @nodes.key_at(term) {
    :done | :miss(_) => {}
    :line(_) => panic("a line can't be left empty")
    :then(_, _) => {
      var heads = List<Term>(), remaining = term
      while remaining != done {
        (head, tail) = @split(remaining)
        heads.push(head)
        remaining = tail
      }

      for head in reverse heads { @push_empty(head, edit stack, edit budget) }
    }
    :repetition(repetition) => {
      @push_empty(repetition.later, edit stack, edit budget)
      if not @can_overlap(repetition) {
        for round in repetition.open { @push_empty(round, edit stack, edit budget) }
      } else if not repetition.open.is_empty() {
        @push_empty_mix(repetition.open, edit stack, edit budget)
      }
    }
    :round(_, rest) => @push_empty(rest, edit stack, edit budget)
    _ if @empty_costs[term] == 0 => push_left_out(edit stack, edit budget)
    :one_of(choices) => {
      budget.spend(decision_steps + choices.size)
      choice = @cheapest(choices, term)
      @push_empty(choices[choice], edit stack, edit budget)
      stack.push(:choice(choice))
    }
    :repeat(body, _, _) => {
      budget.spend(decision_steps)
      @push_empty(body, edit stack, edit budget)
      stack.push(:empty_round)
    }
    :group(:unordered, members) => {
      // The members that miss something come first.
      budget.spend(members.size)
      named_count = members[..members.size - 1].count(member => @empty_costs[member] != 0)
      if members[named_count..] is [last] {
        @push_empty(last, edit stack, edit budget)
      } else {
        push_left_out(edit stack, edit budget)
      }

      for member in reverse members[..named_count] {
        budget.spend(decision_steps)
        @push_empty(member, edit stack, edit budget)
        stack.push(:next_member(member))
      }
    }
    :group(:interleaved, members) => @push_empty_mix(members, edit stack, edit budget)
  }
}

fn Terms.push_empty_mix(self, members: [Term], edit stack: Stack, edit budget: Budget) {
  budget.spend(decision_steps + members.size)
  missing = members.filter(member => @empty_costs[member] != 0)
  threads = missing.map(member => @empty_thread(member, edit budget))
  stack.push(:mixed(Mix { threads }))
}

fn Terms.empty_thread(self, member: Term, edit budget: Budget) -> Thread {
  var thread = Thread { term: member, stack: [] }
  @push_empty(member, edit thread.stack, edit budget)
  thread
}

// Turns the decisions for what was left after a step into those for the term that took it.
fn Terms.push_line(self, step: Step, line: Int, edit stack: Stack, edit budget: Budget) {
  budget.spend(decision_steps)
  match @nodes.key_at(step.term) {
    :done | :miss(_) => panic("this term can't take a line")
    :line(_) => stack.push(:line(line))
    :repeat(body, _, _) => {
      @push_line(Step { ..step, term: body }, line, edit stack, edit budget)
      stack.push(:round)
    }
    :then(_, _) => {
      turn = @first_turn(step)
      var skipped = List<Term>(), remaining = step.term
      for _ in 0..turn.member {
        (head, tail) = @split(remaining)
        skipped.push(head)
        remaining = tail
      }

      @push_line(turn.step_of(@split(remaining).0), line, edit stack, edit budget)
      for head in reverse skipped { @push_empty(head, edit stack, edit budget) }
    }
    :one_of(choices) => {
      turn = @first_turn(step)
      @push_line(turn.step_of(choices[turn.member]), line, edit stack, edit budget)
      stack.push(:choice(turn.member))
    }
    :group(:unordered, members) => {
      turn = @first_turn(step)
      @push_line(turn.step_of(members[turn.member]), line, edit stack, edit budget)
      stack.push(:next_member(members[turn.member]))
    }
    :group(:interleaved, members) =>
      @push_interleaved_line(members, step, line, edit stack, edit budget)
    :repetition(repetition) => @push_round_line(repetition, step, line, edit stack, edit budget)
    :round(_, rest) => @push_line(Step { ..step, term: rest }, line, edit stack, edit budget)
  }
}

fn Terms.push_interleaved_line(
  self,
  members: [Term],
  step: Step,
  line: Int,
  edit stack: Stack,
  edit budget: Budget,
) {
  budget.spend(members.size)
  turn = @first_turn(step)
  member = members[turn.member]

  // If this line finished one of the last two members, what came after it was just the other one.
  // That's no group, so there's no Mix on the stack yet.
  var mix = if members.size == 2 and turn.rest == done {
    Mix { unthreaded: members[1 - turn.member] }
  } else if pop_left_out(edit stack) {
    Mix {}
  } else {
    pop_mix(edit stack)
  }

  // If both are `done`, this is the member's last line, and the outer stack is free for it to use.
  if mix.unthreaded == turn.rest {
    mix.unthreaded = member
    @push_line(turn.step_of(member), line, edit stack, edit budget)
  } else {
    _ = @push_thread_line(member, turn, line, edit mix, edit budget)
  }

  stack.push(:mixed(mix))
}

// If rounds overlap, each open one has a thread. At its first line, that thread joins the stack,
// which then reads as if the rounds had come one after another.
fn Terms.push_round_line(
  self,
  repetition: Repetition,
  step: Step,
  line: Int,
  edit stack: Stack,
  edit budget: Budget,
) {
  open = repetition.open
  budget.spend(open.size)
  turn = @first_turn(step)
  round = @round_at(repetition, turn.member) else panic("a round took this line")
  is_new = turn.member == open.size
  if not @can_overlap(repetition) {
    @push_line(turn.step_of(round), line, edit stack, edit budget)
    if not is_new { return }
    stack.push(:round)
    for ended in open { @push_empty(ended, edit stack, edit budget) }
    return
  }

  is_any_left_open = open.size > Int(not is_new) or @split_round(turn.rest).1 != done
  var mix = if is_any_left_open { pop_mix(edit stack) } else { Mix {} }
  at = @push_thread_line(round, turn, line, edit mix, edit budget)
  if is_new {
    thread = mix.threads.swap_remove(at)
    budget.spend(thread.stack.size)
    stack.append(take thread.stack)
    stack.push(:round)
  }

  if not open.is_empty() { stack.push(:mixed(mix)) }
}

// Pushes a line onto the thread of the member that took it, and returns that thread's index.
fn Terms.push_thread_line(
  self,
  member: Term,
  turn: Turn,
  line: Int,
  edit mix: Mix,
  edit budget: Budget,
) -> Int {
  at = @find_thread(turn.rest, edit mix, edit budget)
  edit thread = mix.threads[at]
  thread.term = member
  @push_line(turn.step_of(member), line, edit thread.stack, edit budget)
  at
}

// Members with the same future are interchangeable, so any of them will do. One that has no thread
// yet is left out from here on.
fn Terms.find_thread(self, rest: Term, edit mix: Mix, edit budget: Budget) -> Int {
  if mix.threads.find_last_where(thread => thread.term == rest) is some(at) { return at }
  mix.threads.push(@empty_thread(rest, edit budget))
  mix.threads.size - 1
}

fn Terms.first_turn(self, step: Step) -> Turn {
  @turns[step.route else panic("a move through this term makes a turn")]
}

fn Turn.step_of(self, member: Term) -> Step { Step { term: member, route: @onward } }
