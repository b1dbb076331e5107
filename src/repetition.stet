// The terms for a repeat whose rounds overlap, which has to keep track of those that have begun.
part of terms

// `later` is the rounds that haven't begun, as a plain repeat, or `done` if there can be no more.
// `open` has what remains of the others, sorted by `rank`.
type Repetition { later: Term, open: List<Term> }

// `plain` is a repeat of the same shape, with the same counts.
fn Terms.with_rounds(edit self, plain: Term, rounds: Rounds) -> Term {
  if rounds.can_overlap { @repetition(Repetition { later: plain, open: [] }) } else { plain }
}

fn Terms.repetition(edit self, take repetition: Repetition) -> Term {
  if repetition.later == done and repetition.open.is_empty() { return done }
  @intern(:repetition(Frozen.of(repetition)))
}

// A repetition's members are its open rounds, and then a new round if there can be one.
fn Terms.round_at(self, repetition: Repetition, member: Int) -> Term? {
  if member < repetition.open.size { return repetition.open[member] }
  if @nodes.key_at(repetition.later) is :repeat(body, _, _) { body } else { none }
}

// A round stays open for as long as it could take a line, and is left empty when the repetition is.
fn Terms.repetition_moves(
  edit self,
  repetition: Repetition,
  edit budget: Budget,
  outcomes_of: fn(Int, edit Budget) -> List<Int> fails OutOfBudget,
) -> List<Move> {
  open = repetition.open
  budget.spend(open.size)
  var moves = List<Move>()
  for at in 0..=open.size {
    if 0 < at < open.size and open[at - 1] == open[at] { continue }
    round = @round_at(repetition, at) else break
    for move in @moves(round, edit budget, outcomes_of) {
      budget.spend(3 * term_steps + open.size)
      var next = @without_round(repetition, at)
      if move.rest != done { @insert_by_rank(move.rest, edit next.open) }
      moves.push(Move { ..move, rest: @repetition(next), route: @turn_to(at, move) })
    }
  }

  moves
}

// Returns all of a repetition apart from one member, and leaves room to put that back.
fn Terms.without_round(edit self, repetition: Repetition, member: Int) -> Repetition {
  var open = List<Term>(), later = repetition.later
  open.reserve(repetition.open.size + 1)
  open.extend(repetition.open)
  if member < open.size {
    _ = open.remove(member)
  } else {
    :repeat(body, least, most) = @nodes.key_at(later) else panic("a round can begin")
    later = @after_round(body, least, most)
  }

  Repetition { later, open }
}
