// Offers a frame every 10 µs, to processors that do one cycle in each.
fn tally_of(cycles: [(Size, Size)]) -> Tally {
  var renderer = Renderer()
  for (computing, graphics) in cycles {
    renderer.offer(Frame { computing, graphics, fps: 100_000 })
    _ = renderer.draw(Instant(0, 1), Instant(10, 1), 1, 1)
    renderer.pass_deadline()
  }

  renderer.abandon()
  renderer.tally
}

test "a frame that ends exactly at its deadline is on time" {
  expect tally_of([(10, 10), (10, 3)]) == Tally { on_time: 2 }
}

test "the slower processor makes a frame late, and the next can catch up" {
  expect tally_of([(11, 1), (9, 9)]) == Tally { on_time: 1, late: 1 }
  expect tally_of([(1, 11), (10, 1), (1, 1)]) == Tally { on_time: 1, late: 2 }
}

test "a waiting frame is dropped for a newer one" {
  expect tally_of([(25, 1), (1, 1), (1, 1)]) == Tally { on_time: 1, late: 1, dropped: 1 }
}

test "frames that are unfinished at the end are dropped" {
  expect tally_of([(99, 1), (1, 1)]) == Tally { dropped: 2 }
}

type Cycles = Int where 0 <= it <= 40
type Slow = Int where 0 <= it <= 4
type Rate = Int where 1 <= it <= 3
type Slice = Int where 0 <= it <= 720

// A step of 10 µs, which begins with a new frame and is drawn in two parts.
data Interval { cycles: [Cycles; 2], fps: Rate, speeds: [Slow; 2], pause: Slice }
data Queued { beats: [Int; 2], fps: Rate, deadline: Int }

// At these speeds and rates, every beat begins and ends on a slice.
test "matches a model that goes in slices of 1/72 µs" (intervals: List<Interval>) {
  var renderer = Renderer(), queue = List<Queued>(), expected = Tally {}
  for i, Interval { cycles, fps, speeds, pause } in intervals {
    (start, end) = (720 * i, 720 * i + 720)
    if queue.size == 2 {
      _ = queue.pop()
      expected.dropped += 1
    }

    queue.push(Queued { beats: [cycles[0] * fps, cycles[1] * fps], fps, deadline: end })
    var slices_busy = [0, 0], is_in_beat = [false, false]
    for now in start..=end {
      while queue.first() is some(shown) and shown.beats == [0, 0] {
        if now <= shown.deadline { expected.on_time += 1 } else { expected.late += 1 }
        _ = queue.remove(0)
      }

      if now == end { break }
      edit first = queue.first() else break
      for part, speed in speeds {
        if first.beats[part] == 0 { continue }
        slices_busy[part] += 1
        if speed == 0 { continue }
        beat = 72 / (speed * first.fps)
        if now % beat == 0 { is_in_beat[part] = true }
        if (now + 1) % beat == 0 and replace(edit is_in_beat[part], false) {
          first.beats[part] -= 1
        }
      }
    }

    renderer.offer(Frame { computing: cycles[0], graphics: cycles[1], fps })
    before = renderer.draw(Instant(0, 1), Instant(pause, 72), speeds[0], speeds[1])
    after = renderer.draw(Instant(pause, 72), Instant(10, 1), speeds[0], speeds[1])
    renderer.pass_deadline()
    expect (before.computing + after.computing).is_near(F64(slices_busy[0]) / 72.0, 1e-9)
    expect (before.graphics + after.graphics).is_near(F64(slices_busy[1]) / 72.0, 1e-9)
    expect renderer.tally == expected
  }
}
