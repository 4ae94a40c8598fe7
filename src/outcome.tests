import ./samples { at_hour }

// A cause that was seen from hour 10 to hour 20.
fn judged(repairs: [Int], clear_checks: [Int], clear_after: Int? = none) -> Outcome {
  span = Span {
    first_seen: at_hour(10),
    last_seen: at_hour(20),
    clear_after: clear_after.map(hour => at_hour(hour)),
  }

  outcome_of(span, repairs.map(at_hour), clear_checks.map(at_hour))
}

test "a repair failed if the cause was seen before it, and then at its time or later" {
  outcome = judged([20, 9, 11, 10, 20], [15, 25])
  expect outcome.failed_repairs == [at_hour(11), at_hour(20)]
  expect not outcome.has_standing_repair and outcome.repaired_at is none
}

test "a check confirms only the last repair before it, and the earliest of those counts" {
  expect judged([40, 30], [29]).repaired_at is none
  expect judged([40, 30], [45, 30]).repaired_at == at_hour(30)
  expect judged([40, 30], [25, 40]).repaired_at == at_hour(40)
  expect judged([30, 30, 15], [35]).repaired_at == at_hour(30)
}

test "a repair bears on a cause up to the time of clear_after" {
  expect judged([30], [30], clear_after: 30).repaired_at == at_hour(30)
  late = judged([31], [30, 35], clear_after: 30)
  expect not late.has_standing_repair and late.repaired_at is none
}
