import ./samples { placed }

test "an undo gets credit for the time that it has had" {
  change = placed(1, 30, stage: :undoing(100, 0))
  expect change.minutes_to_undo(110) == 20
  expect change.minutes_to_undo(500) == 1
  expect change.minutes_to_undo(40) == 30  // The device's clock has been put back.
}

expect placed(1, 30, stage: :running(100)).minutes_to_undo(110) == 30

expect is_in_build_order([placed(2, 5), placed(1, 5, on: [2])])
expect not is_in_build_order([placed(1, 5, on: [2]), placed(2, 5)])
expect not is_in_build_order([placed(1, 5, on: [1])])
expect not is_in_build_order([placed(1, 5), placed(1, 5)])
