import ./handset { Watts }

// Level n of each part takes n watts, and runs at a speed of 100 * (n + 1).
fn divided(milliwatts: Size, sharing: Sharing, wanted: [Size] = [4, 4, 4]) -> List<Size> {
  levels = List.filled_by(5, n => Level { speed: 100 * (n + 1), watts: Watts.units(n * 1000) })
  bids = Role.all.map(role => Bid { role, levels, wanted: wanted[Int(role)] })
  divide(milliwatts, bids, sharing)
}

test "frames_first charges with what the processors leave" {
  expect divided(6000, :frames_first) == [3, 3, 0]
  expect divided(10_999, :frames_first) == [4, 4, 2]
}

test "charging_first draws with what charging leaves" {
  expect divided(6000, :charging_first) == [1, 1, 4]
}

test "the processor that's further from its wish is raised first" {
  expect divided(2000, :frames_first, [1, 4, 0]) == [0, 2, 0]
}

test "of two parts with an equal claim, the one that's listed first is raised" {
  expect divided(1000, :frames_first) == [1, 0, 0]
}

test "weights divide the watts, and a share that isn't wanted is passed on" {
  sharing = Sharing.weighted(Weights { computing: 1, graphics: 3, charging: 2 })
  expect divided(6000, sharing) == [1, 3, 2]
  expect divided(6000, sharing, [4, 0, 4]) == [2, 0, 4]
}

test "with too little for the lowest levels, every part stays at its lowest" {
  levels = [Level { speed: 1, watts: 1 }, Level { speed: 2, watts: 1 }]
  bids = Role.all.map(role => Bid { role, levels, wanted: 1 })
  expect divide(2999, bids, :frames_first) == [0, 0, 0]
  expect divide(3000, bids, :frames_first) == [1, 1, 1]
}
