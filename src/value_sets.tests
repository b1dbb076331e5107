import random

fn entry_for(number: u8) -> Binding {
  Binding { name: if number % 2 == 0 { "a" } else { "b" }, value: [number / 2] }
}

test "a value is refused just when its name has had it, whatever other sets have" (
  others: List<u8>,
  numbers: List<u8>,
) {
  var sets = ValueSets(), allowance = Budget(10_000_000)
  for other in others { _ = sets.adding(empty, [entry_for(other)], edit allowance) }

  var set = empty, model = Set<u8>()
  for number in numbers + numbers {
    larger = sets.adding(set, [entry_for(number)], edit allowance)
    expect (larger is not none) == model.add(number)
    set = larger else set
  }
}

test "the order in which values were added makes no difference" (seed: u32) {
  var sets = ValueSets(), allowance = Budget(10_000_000), rng = random.new(seed)
  var numbers = List.filled_by(100, number => u8(number)), results = Set<ValueSet>()
  for _ in 0..3 {
    rng.shuffle(edit numbers)
    var set = empty
    for number in numbers {
      set = sets.adding(set, [entry_for(number)], edit allowance) else panic("each value is new")
    }

    results.add(set)
  }

  expect results.size == 1
}

test "adding several values at once is the same as adding each in turn" (seed: u32) {
  var sets = ValueSets(), allowance = Budget(10_000_000), rng = random.new(seed)
  var numbers = List.filled_by(256, number => u8(number)), set = empty, model = Set<u8>()
  for _ in 0..100 {
    rng.shuffle(edit numbers)
    batch = numbers[..rng.below(8)]
    larger = sets.adding(set, batch.map(entry_for), edit allowance)
    expect (larger is none) == batch.any(number => model.has(number))
    if larger is none { continue }

    model.extend(batch)
    for number in batch {
      set = sets.adding(set, [entry_for(number)], edit allowance) else panic("each value is new")
    }

    expect larger == set
  }
}
