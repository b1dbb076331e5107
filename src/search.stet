// Searches for the reading of a run that misses the fewest recommendations. It's Dijkstra's
// algorithm with misses as the cost, and goes depth first among readings that cost the same.
import ./audit_price { AuditPrice }
import ./bindings { Known }
import ./budget { Budget, OutOfBudget }
import ./expectation { Ending, Output }
import ./fitting
import ./laying_out
import ./pattern { Pattern }
import ./reading { Account, Fit, Miss, Reading }
import ./run { Point, Run, Stream }
import ./scopes { Scope, Scopes }
import ./terms { Move, Route, Step, Term, Terms }

pub type Outcome = matched(Reading) | no_match(DeadEnd) | out_of_budget(furthest: Point)

// The furthest point that any reading reached, and all that would have been permitted there. If the
// budget ran out while those were being found, `wanted` is none and `point` is the furthest so far.
pub data DeadEnd { point: Point, wanted: List<Wanted>? }

// `ending` is an index.
pub data Wanted { ending: Int, next: Next }

// A line has its pattern, and the values that one of the readings had given to that pattern's
// names.
pub type Next = line(Pattern, List<WantedValue>) | end_of_stream | status

// `value` is none for a distinct name that has no value yet, and so wants a new one.
pub data WantedValue { name: Text, value: List<u8>? }

// All that a partial reading's future depends on. `position` is as for `Run.point_at`, `term` is
// what may still come on the current stream, and `scope` has the values of the names that no
// `each` lists. Those of a round's own names are part of the term.
type State { ending: Int, position: Int, term: Term, scope: Scope }

// How a state was reached: from which visit, by which pattern and route, and leaving what empty.
type Link { from: Int?, pattern: Int? = none, route: Route? = none, skipped: Term = terms.done }

type Candidate { state: State, link: Link, cost: Int, order: Int }

fn comes_first(a: Candidate, b: Candidate) -> Bool { (a.cost, -a.order) < (b.cost, -b.order) }

// What it costs to queue a candidate, and then to remember its state.
const candidate_steps = 20

// A visit is an index into both `visited` and `links`.
type Search {
  endings: [Ending],
  run: read Run,
  budget: Budget,
  terms: Terms = Terms(),
  scopes: Scopes = Scopes(),
  queue: Heap<Candidate> = Heap(),
  queued_count: Int = 0,
  visited: Set<State> = Set(),
  links: List<Link> = [],
  stderr_terms: List<Term> = [],
  furthest: Int = 0,
}

pub fn find_reading(endings: [Ending], run: Run, steps: Int) -> Outcome {
  claim if not endings.any(ending => ending.permits(run.finish)) { result is :no_match(_) }

  var search = Search { endings, run, budget: Budget(steps) }
  search.stderr_terms = endings.map(ending => search.terms.add_shape(ending.stderr.shape))
  search.conclude() catch OutOfBudget(_) { :out_of_budget(run.point_at(search.furthest)) }
}

fn Search.conclude(edit self) -> Outcome {
  claim if not (old self).has_ending(with_right_status: true) {
    succeeds and result is :no_match(_)
  }

  // Explaining the answer is paid for too. It has a budget of its own, of the same size, so that a
  // search which only just finishes isn't wasted.
  explanation_budget = copy @budget
  visit = @explore(with_right_status: true) else return :no_match(@explain(explanation_budget))
  @budget = explanation_budget
  :matched(@reading_at(visit))
}

// Nothing matches, so running out of budget can only cut the explanation short.
fn Search.explain(edit self, take explanation_budget: Budget) -> DeadEnd {
  {
    // The other endings can't match, but one of them may get further. They get what's left of the
    // first budget, since all that the search has stored is still in memory.
    _ = @explore(with_right_status: false)
    @budget = explanation_budget
    @dead_end()
  } catch OutOfBudget(_) {
    DeadEnd { point: @run.point_at(@furthest), wanted: none }
  }
}

// Searches the endings that permit the run's status, or else those that don't. Returns the visit
// that completes the best reading, if there is one.
fn Search.explore(edit self, with_right_status: Bool) -> Int? {
  claim if not (old self).has_ending(with_right_status) { succeeds and result is none }

  if not @has_ending(with_right_status) { return none }
  for index, ending in reverse @endings {
    if ending.permits(@run.finish) != with_right_status { continue }
    state = State {
      ending: index,
      position: 0,
      term: @terms.add_shape(ending.stdout.shape),
      scope: scopes.empty,
    }

    @enqueue(state, Link { from: none }, Int(ending.discouraged is not none))
  }

  while @queue.pop(comes_first) is some(Candidate { state, link, cost, .. }) {
    if not @visited.add(state) { continue }
    visit = @links.size
    @links.push(link)
    @furthest = max(@furthest, state.position)
    match @run.point_at(state.position) {
      :line(stream, index) => @take_line(visit, cost, stream, index)
      :end(stream) => @end_stream(visit, cost, stream)
      :status => if with_right_status { return visit }
    }
  }

  none
}

fn Search.has_ending(self, with_right_status: Bool) -> Bool {
  @endings.any(ending => ending.permits(@run.finish) == with_right_status)
}

fn Search.enqueue(edit self, state: State, link: Link, cost_before: Int) {
  @budget.spend(candidate_steps)
  missed = @terms.empty_cost(link.skipped) else panic("what's skipped can be empty")
  @queued_count += 1
  @queue.push(
    Candidate { state, link, cost: cost_before + missed, order: @queued_count },
    comes_first,
  )
}

fn Search.take_line(edit self, visit: Int, cost: Int, stream: Stream, index: Int) {
  state = @visited.key_at(visit)
  patterns = @endings[state.ending].output(stream).patterns
  line = @run.lines(stream)[index]
  moves = @terms.moves(state.term, scopes.empty, edit @budget, (pattern, own, edit budget) => {
    known = Known { shared: @scopes.at(state.scope), own }
    fitting.fit(patterns[pattern], line, known, edit budget)
  })

  for Move { pattern, fresh, skipped, rest, route } in reverse moves {
    scope = @scopes.extend(state.scope, fresh, edit @budget)
    next = State { ..state, position: state.position + 1, term: rest, scope }
    @enqueue(next, Link { from: visit, pattern, route, skipped }, cost)
  }
}

fn Search.end_stream(edit self, visit: Int, cost: Int, stream: Stream) {
  state = @visited.key_at(visit)
  if @terms.empty_cost(state.term) is none { return }
  term = match stream {
    :stdout => @stderr_terms[state.ending]
    :stderr => terms.done
  }

  next = State { ..state, position: state.position + 1, term }
  @enqueue(next, Link { from: visit, skipped: state.term }, cost)
}

// Returns the links that lead from the start to this visit.
fn Search.path_to(self, visit: Int) -> List<Link> {
  var path = List<Link>(), link = @links[visit]
  while link.from is some(previous) {
    path.push(link)
    link = @links[previous]
  }

  path.reverse()
  path
}

fn Search.reading_at(edit self, visit: Int) -> Reading {
  last = @visited.key_at(visit)
  path = @path_to(visit)
  var misses = List<Miss>()
  if @endings[last.ending].discouraged is some(recommendation) {
    misses.push(Miss { recommendation, noticed_at: none })
  }

  for position, link in path {
    for recommendation in @terms.misses_if_empty(link.skipped, edit @budget) {
      misses.push(Miss { recommendation, noticed_at: @run.point_at(position) })
    }
  }

  stderr_start = @run.stdout.size + 1
  Reading {
    ending: last.ending,
    values: Map.of(@scopes.at(last.scope).entries, entry => (entry.name, entry.value)),
    stdout: @account_for(:stdout, path[..stderr_start], last),
    stderr: @account_for(:stderr, path[stderr_start..], last),
    misses,
  }
}

// `links` has one for each of the stream's lines, and then one for its end.
fn Search.account_for(edit self, stream: Stream, links: [Link], last: State) -> Account {
  output = @endings[last.ending].output(stream)
  var fits = List<Fit>(), steps = List<Step>()
  for index, line in @run.lines(stream) {
    Link { from: some(from), pattern: some(pattern), route, .. } =
      links[index] else panic("a pattern took this line")
    own = @terms.own_values_along(route, edit @budget)
    known = Known { shared: @scopes.at(last.scope), own }
    cuts = fitting.find_cuts(output.patterns[pattern], line, known, edit @budget)
    fits.push(Fit { pattern, cuts })
    steps.push(Step { term: @visited.key_at(from).term, route })
  }

  decisions = @terms.retrace(steps, left_empty: links[fits.size].skipped, edit @budget)
  compiled = @terms.compile(output.shape)
  price = AuditPrice(output.shape)
  layout = laying_out.lay_out(output.shape, compiled, price, decisions, edit @budget)
  account = Account { fits, layout }
  price.pay_for_own_names(account, output.patterns, @run.lines(stream), edit @budget)
  account
}

fn Search.dead_end(edit self) -> DeadEnd {
  point = @run.point_at(@furthest)

  // States that differ only in their values want the same patterns, so one of them is enough.
  var futures = Map<(Int, Term), Scope>()
  for state in @visited {
    if state.position == @furthest {
      _ = futures.get_or_insert((state.ending, state.term), state.scope)
    }
  }

  // For each ending, this has each pattern that it wanted, or none for no more lines.
  var all_next = Map<(Int, Int?), Next>()
  for (ending, term), scope in futures {
    @terms.visit_first_patterns(term, edit @budget, (pattern, own, edit budget) => {
      budget.spend(1)
      if all_next.has((ending, pattern)) { return }
      :line(stream, _) | :end(stream) = point else panic("no pattern comes after the output")
      known = Known { shared: @scopes.at(scope), own }
      all_next[(ending, pattern)] =
        wanted_line(@endings[ending].output(stream), pattern, known, edit budget)
    })

    if @terms.empty_cost(term) is not none {
      all_next[(ending, none)] = if point is :status { :status } else { :end_of_stream }
    }
  }

  var wanted = List<Wanted>()
  for ((ending, _), next) in take all_next.into_list() { wanted.push(Wanted { ending, next }) }
  wanted.sort_by(each => each.ending)
  DeadEnd { point, wanted }
}

fn wanted_line(output: Output, index: Int, known: Known, edit budget: Budget) -> Next {
  pattern = output.patterns[index]
  var values = List<WantedValue>()
  for name in pattern.names() {
    if known.get(name) is some(value) {
      budget.spend_bytes(value.size)
      values.push(WantedValue { name, value: copy value })
    } else if output.distinct_uses.has((index, name)) {
      values.push(WantedValue { name, value: none })
    }
  }

  :line(pattern, values)
}
