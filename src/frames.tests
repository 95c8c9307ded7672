// Offers a frame every 10 µs, to processors that do one cycle in each.
fn tally_of(cycles: [(Size, Size)]) -> Tally {
  var renderer = Renderer()
  for i, (computing, graphics) in cycles {
    renderer.offer(Frame { computing, graphics, deadline: 10 * i + 10 })
    _ = renderer.draw(10 * i, 10 * i + 10, 1, 1)
  }

  renderer.abandon()
  renderer.tally
}

test "a frame that ends exactly at its deadline is on time" {
  expect tally_of([(10, 10), (10, 3)]) == Tally { on_time: 2 }
}

test "the slower processor makes a frame late, and the next can catch up" {
  expect tally_of([(11, 1), (9, 9)]) == Tally { on_time: 1, late: 1 }
  expect tally_of([(1, 11), (10, 1), (1, 1)]) == Tally { on_time: 1, late: 2 }
}

test "a waiting frame is dropped for a newer one" {
  expect tally_of([(25, 1), (1, 1), (1, 1)]) == Tally { on_time: 1, late: 1, dropped: 1 }
}

test "frames that are unfinished at the end are dropped" {
  expect tally_of([(99, 1), (1, 1)]) == Tally { dropped: 2 }
}

type Cycles = Int where 1 <= it <= 40
type Slow = Int where 0 <= it <= 4
data Interval { computing: Cycles, graphics: Cycles, computing_speed: Slow, graphics_speed: Slow }

test "matches a model that goes a microsecond at a time" (intervals: List<Interval>) {
  var renderer = Renderer(), queue = List<Frame>(), expected = Tally {}
  for i, interval in intervals {
    (start, end) = (10 * i, 10 * i + 10)
    frame = Frame { computing: interval.computing, graphics: interval.graphics, deadline: end }
    if queue.size == 2 {
      _ = queue.pop()
      expected.dropped += 1
    }

    queue.push(frame)
    var busy = Busy {}
    for now in start..end {
      edit first = queue.first() else break
      if first.computing > 0 { busy.computing += 1 }
      if first.graphics > 0 { busy.graphics += 1 }
      first.computing = max(first.computing - interval.computing_speed, 0)
      first.graphics = max(first.graphics - interval.graphics_speed, 0)
      if first.computing + first.graphics > 0 { continue }
      if now < first.deadline { expected.on_time += 1 } else { expected.late += 1 }
      _ = queue.remove(0)
    }

    renderer.offer(frame)
    expect renderer.draw(start, end, interval.computing_speed, interval.graphics_speed) == busy
    expect renderer.tally == expected
  }
}
