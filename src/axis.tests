fn uneven() -> Axis { Axis.of([10, 20, 25]) else panic("they increase") }

expect Axis.of([1]) is none
expect Axis.of([1, 1]) is none

test "a value is in the nearest sample's cell, and a tie goes to the later one" {
  expect [0, 14, 15, 22, 23, 99].map(value => uneven().cell_at(value)) == [0, 0, 1, 1, 2, 2]
  expect [0, 1, 2].map(cell => uneven().cell_end(cell, 99)) == [15, 23, 99]
  expect uneven().cell_end(1, 21) == 21
}

test "an axis covers one step beyond each end" {
  expect uneven().covers(0, 30)
  expect not uneven().covers(0, 31)
  expect not (Axis.of([10, 19]) else panic("they increase")).covers(0, 19)
}
