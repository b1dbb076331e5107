// A reading explains a whole run by one ending.
import ./expectation { Recommendation }
import ./run { Point }

// `ending` is an index. `stdout` and `stderr` have a Fit for each line.
pub data Reading {
  ending: Int,
  values: Map<Text, List<u8>>,
  stdout: List<Fit>,
  stderr: List<Fit>,
  misses: List<Miss>,
}

// The index of the pattern that took a line. Its piece i took the bytes from cuts[i] to
// cuts[i + 1].
pub data Fit { pattern: Int, cuts: List<Int> }

// `noticed_at` is none if the ending as a whole is discouraged.
pub data Miss { recommendation: Recommendation, noticed_at: Point? }
