// A term says what may still come on a stream. Taking one line turns it into other terms, which are
// its partial derivatives. Each distinct term is stored once and known by its number, so the search
// can tell at a glance that two readings have the same future.
part repetition, retracing

import ./bindings { Bindings }
import ./budget { Budget, OutOfBudget }
import ./decisions { Mix, Stack, Thread, decision_steps, pop_left_out, pop_mix, push_left_out }
import ./expectation { Recommendation, Rounds, Shape }
import ./scopes { Scope, Scopes }
import ./value_sets { ValueSet, ValueSets }

pub type Term = Int

type Node =
  | done
  | line(Int)
  | miss(Recommendation)
  | then(Term, Term)
  | one_of(List<Term>)
  | repeat(Term, least: Int, most: Int?)
  | group(Mixing, List<Term>)  // The members are sorted by `rank`, so equal ones are neighbors.
  | repetition(Frozen<Repetition>)
  | round(Scope, Term)  // what remains of a repetition's round, with its own values so far

type Mixing = unordered | interleaved

// For each term, `empty_costs` has the fewest recommendations that it misses if it takes no lines,
// or none if it has to take some. The last three fields are what repetitions and rounds refer
// to.
pub type Terms {
  nodes: Set<Node>,
  empty_costs: List<Int?>,
  turns: List<Turn> = [],
  rules: Set<Rounds> = Set(),
  own_values: Scopes = Scopes(),
  used_values: ValueSets = ValueSets(),
}

// One way to take a line. `skipped` is what had to be left empty to reach the pattern, and `rest`
// is what may follow. `fresh` has the values that the line gave to new names, apart from those
// that a round in `rest` keeps as its own.
pub data Move { pattern: Int, fresh: Bindings, skipped: Term, rest: Term, route: Route? }

// The way from a term down to the pattern that took a line, as the index of its first turn.
pub type Route = Int

// Which member of a sequence, a choice, a group or a repetition took the line, and what was left of
// that member.
type Turn { member: Int, rest: Term, onward: Route? }

// The term that takes no lines and misses nothing.
pub const done: Term = 0

// What it costs to store a term, apart from a group's members.
const term_steps = 12

const turn_steps = 4

// What it costs to list a missed recommendation, apart from its reason.
const miss_steps = 12

pub fn Terms.new() -> Terms { Terms { nodes: Set.of([Node.done]), empty_costs: [0] } }

pub fn Terms.add_shape(edit self, shape: Shape) -> Term { @compile(shape).term }

// The term for a shape, and for each of the shapes inside it.
pub data Compiled { term: Term, members: List<Compiled> }

pub fn Terms.compile(edit self, shape: Shape) -> Compiled {
  members = List.filled_by(shape.member_count(), at => @compile(shape.member(at)))
  inner = members.map(member => member.term)
  term = match shape {
    :line(pattern) => @intern(:line(pattern))
    :miss(recommendation) => @intern(:miss(recommendation))
    :sequence(_) => {
      var tail = done
      for head in reverse inner { tail = @then(head, tail) }
      tail
    }
    :one_of(_) => @intern(:one_of(inner))
    :repeat(_, least, most, rounds) => @with_rounds(@repeat(inner[0], least, most), rounds)
    :unordered(_) => @group(:unordered, inner.sorted_by(member => @rank(member)))
    :interleaved(_) => @group(:interleaved, inner.sorted_by(member => @rank(member)))
  }

  Compiled { term, members }
}

// Members that are owed a line are offered it first, so that a catch-all beside them doesn't lead
// the search astray.
fn Terms.rank(self, member: Term) -> (Int, Term) {
  urgency = match @empty_costs[member] {
    none => 0
    some(0) => 2
    some(_) => 1
  }

  (urgency, member)
}

fn Terms.insert_by_rank(self, member: Term, edit members: List<Term>) {
  members.insert(members.partition_point(other => @rank(other) < @rank(member)), member)
}

fn Terms.then(edit self, head: Term, tail: Term) -> Term {
  if head == done { tail } else if tail == done { head } else { @intern(:then(head, tail)) }
}

fn Terms.repeat(edit self, body: Term, least: Int, most: Int?) -> Term {
  if most == 0 { done } else { @intern(:repeat(body, least, most)) }
}

// Returns the rounds of a repeat that may follow its first.
fn Terms.after_round(edit self, body: Term, least: Int, most: Int?) -> Term {
  @repeat(body, max(least - 1, 0), most.map(rounds => rounds - 1))
}

fn Terms.group(edit self, mixing: Mixing, take members: List<Term>) -> Term {
  match members.size {
    0 => done
    1 => members[0]
    else => @intern(:group(mixing, members))
  }
}

fn Terms.intern(edit self, take node: Node) -> Term {
  if @nodes.position(node) is some(term) { return term }
  @empty_costs.push(@find_empty_cost(node))
  @nodes.put(node)
  @nodes.size - 1
}

pub fn Terms.empty_cost(self, term: Term) -> Int? { @empty_costs[term] }

fn Terms.find_empty_cost(self, node: Node) -> Int? {
  match node {
    :done => 0
    :line(_) => none
    :miss(_) => 1
    :then(head, tail) => (try @empty_costs[head]) + (try @empty_costs[tail])
    :one_of(choices) => choices.filter_map(choice => @empty_costs[choice]).min()
    // However many rounds are still owed, what they miss is counted once.
    :repeat(body, least, _) => if least == 0 { 0 } else { @empty_costs[body] }
    :group(_, members) => @total_empty_cost(members)
    :repetition(repetition) =>
      (try @empty_costs[repetition.later]) + (try @total_empty_cost(repetition.open))
    :round(_, rest) => @empty_costs[rest]
  }
}

fn Terms.total_empty_cost(self, members: [Term]) -> Int? {
  var total = 0
  for member in members { total += try @empty_costs[member] }
  total
}

// Returns the recommendations that `empty_cost` counts.
pub fn Terms.misses_if_empty(self, term: Term, edit budget: Budget) -> List<Recommendation> {
  require @empty_cost(term) is not none

  var misses = List<Recommendation>(), pending: List<Term> = [term]
  while pending.pop() is some(next) {
    budget.spend(1)
    if @empty_costs[next] == 0 { continue }
    match @nodes.key_at(next) {
      :miss(recommendation) => {
        budget.spend(miss_steps)
        budget.spend_bytes(recommendation.reason.size)
        misses.push(recommendation)
      }
      :then(head, tail) => pending.extend([tail, head])
      :one_of(choices) => {
        budget.spend(choices.size)
        pending.push(choices[@cheapest(choices, next)])
      }
      :repeat(inner, _, _) | :round(_, inner) => pending.push(inner)
      :group(_, members) => pending.extend(members.reversed())
      :repetition(repetition) => {
        pending.push(repetition.later)
        pending.extend(repetition.open.reversed())
      }
      :done | :line(_) => panic("this term can't be empty at a cost")
    }
  }

  misses
}

// Returns the first of a term's choices that misses least if it takes no lines.
fn Terms.cheapest(self, choices: [Term], term: Term) -> Int {
  choices.find_where(choice => @empty_costs[choice] == @empty_costs[term])
    else panic("the cost is that of a choice")
}

// Returns every way for `term` to take one line, with the most promising first. `own` has the
// values of the rounds that the term is in. `ways_to_fit` is asked about each pattern that could
// come next, with the values of the rounds that it's in, and answers as `fitting.fit` does.
pub fn Terms.moves(
  edit self,
  term: Term,
  own: Scope,
  edit budget: Budget,
  ways_to_fit: fn(Int, Bindings, edit Budget) -> List<Bindings> fails OutOfBudget,
) -> List<Move> {
  budget.spend(1)
  var moves = List<Move>()
  match @nodes.key_at(term) {
    :done | :miss(_) => {}
    :line(pattern) => for fresh in take ways_to_fit(pattern, @own_values.at(own), edit budget) {
      moves.push(Move { pattern, fresh, skipped: done, rest: done, route: none })
    }
    :then(_, _) => return @sequence_moves(term, own, edit budget, ways_to_fit)
    :one_of(choices) => for at, choice in copy choices {
      for move in take @moves(choice, own, edit budget, ways_to_fit) {
        budget.spend(turn_steps)
        moves.push(Move { ..move, route: @turn_to(at, move.rest, move.route) })
      }
    }
    :repeat(body, least, most) => for move in take @moves(body, own, edit budget, ways_to_fit) {
      budget.spend(term_steps)
      moves.push(Move { ..move, rest: @then(move.rest, @after_round(body, least, most)) })
    }
    :group(mixing, members) =>
      return @group_moves(mixing, copy members, own, edit budget, ways_to_fit)
    :repetition(repetition) =>
      return @repetition_moves(copy repetition, own, edit budget, ways_to_fit)
    :round(values, rest) =>
      return @moves(rest, @own_values.join(own, values, edit budget), edit budget, ways_to_fit)
  }

  moves
}

// Returns the route that goes to this member, and then as the member's own move did.
fn Terms.turn_to(edit self, member: Int, rest: Term, onward: Route?) -> Route {
  @turns.push(Turn { member, rest, onward })
  @turns.size - 1
}

// Returns the first term of a sequence, and the rest of it.
fn Terms.split(self, sequence: Term) -> (Term, Term) {
  if @nodes.key_at(sequence) is :then(head, tail) { (head, tail) } else { (sequence, done) }
}

// Visits each pattern that could take the next line, with the values of the rounds that it's in.
pub fn Terms.visit_first_patterns(
  edit self,
  term: Term,
  edit budget: Budget,
  visit: fn(Int, Bindings, edit Budget) fails OutOfBudget,
) {
  _ = @moves(term, scopes.empty, edit budget, (pattern, own, edit allowance) => {
    visit(pattern, own, edit allowance)
    []
  })
}

// This loops along the sequence, since a long one would be too deep for recursion.
fn Terms.sequence_moves(
  edit self,
  sequence: Term,
  own: Scope,
  edit budget: Budget,
  ways_to_fit: fn(Int, Bindings, edit Budget) -> List<Bindings> fails OutOfBudget,
) -> List<Move> {
  var moves = List<Move>(), skipped = done, remaining = sequence, at = 0
  while remaining != done {
    (head, tail) = @split(remaining)
    for move in take @moves(head, own, edit budget, ways_to_fit) {
      budget.spend(term_steps)
      moves.push(Move {
        ..move,
        skipped: @then(skipped, move.skipped),
        rest: @then(move.rest, tail),
        route: @turn_to(at, move.rest, move.route),
      })
    }

    cost = @empty_costs[head] else break
    if cost > 0 {
      budget.spend(term_steps)
      skipped = @then(skipped, head)
    }

    remaining = tail
    at += 1
  }

  moves
}

// A member that takes no lines stays in the group, and is left empty when the group is.
fn Terms.group_moves(
  edit self,
  mixing: Mixing,
  members: [Term],
  own: Scope,
  edit budget: Budget,
  ways_to_fit: fn(Int, Bindings, edit Budget) -> List<Bindings> fails OutOfBudget,
) -> List<Move> {
  budget.spend(members.size)
  var moves = List<Move>()
  for at, member in members {
    if at > 0 and members[at - 1] == member { continue }
    for move in take @moves(member, own, edit budget, ways_to_fit) {
      budget.spend(term_steps + members.size)
      var others = copy members
      _ = others.remove(at)
      rest = match mixing {
        :unordered => @then(move.rest, @group(mixing, others))
        :interleaved => {
          if move.rest != done { @insert_by_rank(move.rest, edit others) }
          @group(mixing, others)
        }
      }

      moves.push(Move { ..move, rest, route: @turn_to(at, move.rest, move.route) })
    }
  }

  moves
}
