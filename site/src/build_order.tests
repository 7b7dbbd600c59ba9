import ./samples { Sketch, from_sketches, placed }

const ladder = [placed(1, 5), placed(2, 5, on: [1]), placed(3, 5, on: [2]), placed(4, 5, on: [1])]

expect ids_below(ladder, 3) == Set.of([1, 2])
expect ids_above(ladder, 1) == Set.of([2, 3, 4])
expect ids_above(ladder, 2) == Set.of([3])
expect sort_for_building([placed(1, 5, on: [9])]) is none

test "sorting loses no change, and leaves a good order alone" (sketches: List<Sketch>) {
  changes = from_sketches(sketches)
  expect sort_for_building(changes) == changes
  expect sort_for_building(changes.reversed())?.sorted_by(change => change.id) == changes
}
