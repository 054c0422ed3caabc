test "shares follow the weights" {
  expect split(100, [1, 3]) == [25, 75]
  expect split(7, [5]) == [7]
  expect split(0, [2, 9]) == [0, 0]
}

test "the cycles that are left over go to the largest remainders, and then to the earliest" {
  expect split(10, [1, 2, 4]) == [1, 3, 6]
  expect split(100, [1, 1, 1]) == [34, 33, 33]
  expect split(2, [1, 1, 1]) == [1, 1, 0]
  expect split(5, [5, 3, 1, 1]) == [3, 2, 0, 0]
}

test "the largest numbers don't overflow" {
  most = Int.max_value()
  expect split(most, [most, most]) == [most / 2 + 1, most / 2]
  expect split(most, [1, most]) == [1, most - 1]
}

type Whole = Decimal(0)

test "agrees with the library's way of splitting money" (
  cycles: u32,
  first: u16,
  others: List<u16>,
) {
  var weights: List<Weight> = [Int(first) + 1]
  for other in others { weights.push(Int(other) + 1) }
  expected =
    Whole(cycles).split_by_weights(weights.map(weight => Int(weight))) else panic("no weight")
  expect split(cycles, weights).map(share => Whole(share)) == expected
}
