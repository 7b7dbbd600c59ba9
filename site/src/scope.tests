import ./samples { for_good, ids, placed, waiting }

test "whatever is in place goes, from the top down" {
  scope = scope_of([
    placed(1, 10),
    placed(2, 10, on: [1], stage: :running(0)),
    waiting(3, 10),
    placed(4, 10, stage: :backed_out(0)),
    placed(5, 10, stage: :undoing(0, 0)),
  ])
  expect ids(scope.going) == [5, 2, 1] and scope.staying.is_empty()
}

test "an irreversible change holds all that's under it, but not what's on it or beside it" {
  scope = scope_of([
    placed(1, 10),
    placed(2, 10, on: [1]),
    for_good(3, on: [2]),
    placed(4, 10, on: [3]),
    placed(5, 10, on: [1]),
  ])
  expect ids(scope.going) == [5, 4] and ids(scope.staying) == [3, 2, 1]
}

test "an irreversible change that hasn't started holds nothing" {
  scope = scope_of([placed(1, 10), for_good(2, on: [1], stage: :waiting)])
  expect ids(scope.going) == [1] and scope.staying.is_empty()
}
