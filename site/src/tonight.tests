import ./samples { ids, placed, waiting }

const board: List<Change> = [
  placed(1, 10),
  placed(2, 10, stage: :running(0)),
  placed(3, 10, stage: :deferred),
  placed(4, 10, stage: :undoing(0, 0)),
  placed(5, 10, stage: :paused(3)),
  placed(6, 10, stage: :backed_out(0)),
  waiting(7, 10, on: [1, 2]),
  waiting(8, 10, on: [7]),
  waiting(9, 10, on: [8, 3]),
  waiting(10, 10, on: [9]),
  waiting(13, 10, on: [4]),
  waiting(12, 10, on: [5]),
  waiting(11, 10, on: [6]),
]

test "the list is the waiting cards whose bases are verified, running or listed" {
  expect ids(listed(board)) == [7, 8]
}

test "a card that's off the list names the change that keeps it off, however far down that is" {
  expect left_off(board).map(it => (it.change.id, it.cause.id))
    == [(3, 3), (9, 3), (10, 3), (11, 6), (12, 5), (13, 4)]
}

test "a must-go card is missing unless it's verified, running or listed" {
  expect missing_must_go(board) == []
  expect ids(missing_must_go(board.map(change => Change { ..change, must_go: true }))).sorted()
    == [3, 4, 5, 6, 9, 10, 11, 12, 13]
}
