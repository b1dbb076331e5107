// A reading explains a whole run by one ending.
import ./expectation { Recommendation }
import ./run { Point }

// `ending` is an index. `stdout` and `stderr` have the index of the pattern that took each line.
pub data Reading {
  ending: Int,
  values: Map<Text, List<u8>>,
  stdout: List<Int>,
  stderr: List<Int>,
  misses: List<Miss>,
}

// `noticed_at` is none if the ending as a whole is discouraged.
pub data Miss { recommendation: Recommendation, noticed_at: Point? }
