// A reading explains a whole run by one ending.
import ./expectation { Recommendation }
import ./run { Point }

// `ending` is an index.
pub data Reading {
  ending: Int,
  values: Map<Text, List<u8>>,
  stdout: Account,
  stderr: Account,
  misses: List<Miss>,
}

// One stream's share of a reading, with a Fit for each line.
pub data Account { fits: List<Fit>, layout: Layout }

// The index of the pattern that took a line. Its piece i took the bytes from cuts[i] to
// cuts[i + 1].
pub data Fit { pattern: Int, cuts: List<Int> }

// How some of a stream's lines make up a shape. A line is known by its index in the stream. A shape
// that's `left_out` takes no lines and misses nothing.
pub type Layout = line(Int) | miss | left_out | parts(List<Part>)

// `member` is an index into the shape's own list, and is 0 for each round of a repeat. Unless
// they're interleaved or overlap, parts are listed in the order that their lines came. A member of
// a sequence or a group that has no part is left out.
pub data Part { member: Int, layout: Layout }

// `noticed_at` is none if the ending as a whole is discouraged.
pub data Miss { recommendation: Recommendation, noticed_at: Point? }
