fn measured(values: [Int]) -> (Int, F64) {
  var swings = Swings(2.0)
  for value in values { swings.add(F64(value)) }
  (swings.count, swings.deepest)
}

test "each fall that recovers is one swing" {
  expect measured([9, 1, 9, 4, 6, 9, 0]) == (2, 8.0)
  expect measured([5, 3, 5]) == (1, 2.0)
}

test "a swing is only as deep as its smaller side" {
  expect measured([9, 1, 4]) == (1, 3.0)
  expect measured([4, 1, 2, 3, 9]) == (1, 3.0)
}

test "trembling isn't a swing, and doesn't split one" {
  expect measured([5, 4, 5, 4, 5]) == (0, 0.0)
  expect measured([9, 5, 6, 1, 2, 1, 9]) == (1, 8.0)
}

test "warming up and then cooling down isn't a swing" (up: List<u8>, down: List<u8>) {
  values = up.sorted() + [255] + down.sorted().reversed()
  expect measured(values.map(value => Int(value))) == (0, 0.0)
}

test "a swing within a deeper dip doesn't hide it" {
  expect measured([9, 5, 7, 1, 9]) == (2, 8.0)
  expect measured([9, 1, 5, 3, 9]) == (2, 8.0)
}

type Height = Int where 0 <= it <= 12

test "the depth is the most that any value is below both an earlier and a later one" (
  values: List<Height>,
) {
  var deepest = 0
  for at, low in values {
    for before in values[..at] {
      for after in values[at + 1..] { deepest = max(deepest, min(before, after) - low) }
    }
  }

  (count, depth) = measured(values.map(value => Int(value)))
  expect depth == if deepest >= 2 { F64(deepest) } else { 0.0 }
  expect (count > 0) == (deepest >= 2)
}
