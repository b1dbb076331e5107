// Judges a run. The search proposes a reading, and the audit has to accept it.
import ./arrangement { misses_in }
import ./audit { accounts_for }
import ./expectation { Ending }
import ./reading { Reading }
import ./run { Point, Run }
import ./search { DeadEnd }

pub type Verdict =
  | conforms(Reading)
  | missed_recommendation(Reading)
  | violation(DeadEnd)
  | undecided(furthest: Point)

pub spec fn misses_nothing(reading: Reading, endings: [Ending]) -> Bool {
  endings.get(reading.ending) is some(ending)
    and ending.discouraged is none
    and misses_in(reading.stdout.layout) == 0
    and misses_in(reading.stderr.layout) == 0
}

// `steps` is the search's budget.
pub fn judge(endings: [Ending], run: Run, steps: Int) -> Verdict {
  claim if result is :conforms(reading) | :missed_recommendation(reading) {
    accounts_for(reading, endings, run)
  }

  claim if result is :conforms(reading) { misses_nothing(reading, endings) }
  claim if result is :missed_recommendation(reading) { not misses_nothing(reading, endings) }
  claim (result is :violation(_)) == (search.find_reading(endings, run, steps) is :no_match(_))
  claim (result is :undecided(_)) == (search.find_reading(endings, run, steps) is :out_of_budget(_))

  // Whatever the budget, a run is a violation if no ending permits its status. So is one that was
  // cut short, even if an ending permits the signal that stopped it.
  claim if every ending in endings { not audit.lists_status(ending, run.finish) } {
    result is :violation(_)
  }

  claim if run.finish is :stopped(_) { result is :violation(_) }

  // A run never passes with an error message when no ending with its status has any.
  claim if not run.stderr.is_empty() and every ending in endings {
    ending.stderr.patterns.is_empty() or not audit.lists_status(ending, run.finish)
  } {
    result is :violation(_) | :undecided(_)
  }

  match search.find_reading(endings, run, steps) {
    :matched(reading) => {
      if not audit.is_sound(reading, endings, run) { panic("the search proposed a wrong reading") }
      if reading.misses.is_empty() { :conforms(reading) } else { :missed_recommendation(reading) }
    }
    :no_match(dead_end) => :violation(dead_end)
    :out_of_budget(furthest) => :undecided(furthest)
  }
}
