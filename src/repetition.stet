// The terms for a repeat whose rounds overlap or have their own names. It has to keep track of the
// rounds that have begun.
part of terms

// `later` is the rounds that haven't begun, as a plain repeat, or `done` if there can be no more.
// `open` has what remains of the others, sorted by `rank`. `rules` is an index into those of Terms.
// `used` has every value that a round, open or not, has given to a distinct name.
type Repetition { rules: Int, later: Term, open: List<Term>, used: ValueSet }

// What it costs to store all that a repetition becomes after a line, apart from its open rounds and
// its values.
const round_steps = 5 * term_steps

// `plain` is a repeat of the same shape, with the same counts.
fn Terms.with_rounds(edit self, plain: Term, rounds: Rounds) -> Term {
  if not rounds.can_overlap and rounds.own_names.is_empty() { return plain }
  @rules.add(rounds)
  rules = @rules.position(rounds) else panic("they were just added")
  @repetition(Repetition { rules, later: plain, open: [], used: value_sets.empty })
}

fn Terms.repetition(edit self, take repetition: Repetition) -> Term {
  if repetition.later == done and repetition.open.is_empty() { return done }
  @intern(:repetition(Frozen.of(repetition)))
}

fn Terms.can_overlap(self, repetition: Repetition) -> Bool {
  @rules.key_at(repetition.rules).can_overlap
}

// A round that has no values of its own is just what remains of it.
fn Terms.round(edit self, values: Scope, rest: Term) -> Term {
  if values == scopes.empty { rest } else { @intern(:round(values, rest)) }
}

fn Terms.split_round(self, round: Term) -> (Scope, Term) {
  if @nodes.key_at(round) is :round(values, rest) { (values, rest) } else { (scopes.empty, round) }
}

// A repetition's members are its open rounds, and then a new round if there can be one.
fn Terms.round_at(self, repetition: Repetition, member: Int) -> Term? {
  if member < repetition.open.size { return repetition.open[member] }
  if @nodes.key_at(repetition.later) is :repeat(body, _, _) { body } else { none }
}

// An overlapping round stays open for as long as it could take a line, and is left empty when the
// repetition is.
fn Terms.repetition_moves(
  edit self,
  repetition: Repetition,
  own: Scope,
  edit budget: Budget,
  ways_to_fit: fn(Int, Bindings, edit Budget) -> List<Bindings> fails OutOfBudget,
) -> List<Move> {
  open = repetition.open
  budget.spend(open.size)
  var moves = List<Move>()
  for at in 0..=open.size {
    if 0 < at < open.size and open[at - 1] == open[at] { continue }
    round = @round_at(repetition, at) else break

    // Unless they overlap, a round has to end before the next begins.
    ended = if not @can_overlap(repetition) and at > 0 { open[0] } else { done }
    if @empty_costs[ended] is none { break }

    for move in take @moves(round, own, edit budget, ways_to_fit) {
      budget.spend(round_steps + open.size)
      (bound, fresh) = @split_fresh(repetition, move.fresh, edit budget)
      used = @use_values(repetition, bound, edit budget) else continue
      values = @own_values.extend(@split_round(round).0, bound, edit budget)
      rest = @round(values, move.rest)

      var next = @without_round(repetition, at)
      next.used = used
      if move.rest != done { @insert_by_rank(rest, edit next.open) }
      moves.push(Move {
        pattern: move.pattern,
        fresh,
        skipped: @then(ended, move.skipped),
        rest: @repetition(next),
        route: @turn_to(at, rest, move.route),
      })
    }
  }

  moves
}

// Returns the values of the names that the repetition lists, and those of the others.
fn Terms.split_fresh(
  self,
  repetition: Repetition,
  fresh: Bindings,
  edit budget: Budget,
) -> (Bindings, Bindings) {
  budget.spend_bytes(fresh.size_in_bytes())
  rules = @rules.key_at(repetition.rules)
  (
    fresh.filter(name => rules.find(name) is not none),
    fresh.filter(name => rules.find(name) is none),
  )
}

// Returns what `used` becomes when a round binds these names, or none if that reuses a value.
fn Terms.use_values(
  edit self,
  repetition: Repetition,
  bound: Bindings,
  edit budget: Budget,
) -> ValueSet? {
  rules = @rules.key_at(repetition.rules)
  taken = bound.filter(name => rules.find(name) is some(own) and own.is_distinct)
  @used_values.adding(repetition.used, taken.entries, edit budget)
}

// Returns all of a repetition apart from one member, with room to put that back. A round that has
// to end before this member is gone too.
fn Terms.without_round(edit self, repetition: Repetition, member: Int) -> Repetition {
  var open = List<Term>(), later = repetition.later
  open.reserve(repetition.open.size + 1)
  if @can_overlap(repetition) {
    open.extend(repetition.open)
    if member < open.size { _ = open.remove(member) }
  }

  if member == repetition.open.size {
    :repeat(body, least, most) = @nodes.key_at(later) else panic("a round can begin")
    later = @after_round(body, least, most)
  }

  Repetition { rules: repetition.rules, later, open, used: repetition.used }
}

// Returns the values that the rounds along a route had, once its line was taken.
pub fn Terms.own_values_along(self, route: Route?, edit budget: Budget) -> Bindings {
  var own = Bindings(), remaining = route
  while remaining is some(at) {
    if @nodes.key_at(@turns[at].rest) is :round(values, _) {
      own = own.joined(@own_values.at(values))
      budget.spend_bytes(own.size_in_bytes())
    }

    remaining = @turns[at].onward
  }

  own
}
