// The search's budget. All work that grows with the input is paid for in steps, and so is all that
// the search keeps, so one number limits both its time and its memory.

pub data OutOfBudget {}

pub type Budget { pub readonly left: Int } where left >= 0

const bytes_per_step = 8

pub fn Budget.new(steps: Int) -> Budget {
  require steps >= 0

  Budget { left: steps }
}

pub fn Budget.spend(edit self, steps: Int) {
  require steps >= 0
  claim fails == (steps > old @left)
  claim if succeeds { @left == old @left - steps }

  if steps > @left { fail OutOfBudget {} }
  @left -= steps
}

// Pays for scanning, comparing or copying this many bytes.
pub fn Budget.spend_bytes(edit self, bytes: Int) {
  require bytes >= 0

  @spend(steps_for_bytes(bytes))
}

pub fn steps_for_bytes(bytes: Int) -> Int { 1 + bytes / bytes_per_step }
