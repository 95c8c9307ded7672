fn played(phases: [Phase], seed: u64 = 1) -> List<Frame> {
  var arrivals = List<Frame>()
  for second in Playback(phases, seed) { arrivals.extend(second) }
  arrivals
}

test "a pattern repeats across seconds, and starts afresh in each phase" {
  frames: List<FrameWork> = [
    FrameWork { computing: 1, graphics: 0, count: 3 },
    FrameWork { computing: 2, graphics: 0 },
  ]
  arrivals = played([Phase { seconds: 2, fps: 3, frames }, Phase { seconds: 1, fps: 4, frames }])
  expect arrivals.map(frame => frame.computing / 1_000_000) == [1, 1, 1, 2, 1, 1, 1, 1, 1, 2]
}

test "each second of a phase has its rate of frames, and a rest has none" (fps: FrameRate) {
  if fps == 0 { return }
  game = Phase { seconds: 2, fps, frames: [FrameWork { computing: 1, graphics: 1 }] }
  expect Playback([Phase { seconds: 3 }, game], 1).map(second => second.size) == [0, 0, 0, fps, fps]
}

test "jitter fills its range, and only the seed changes it" {
  frames: List<FrameWork> = [FrameWork { computing: 0.00001, graphics: 0.0001 }]
  phases = [Phase { seconds: 1, fps: 1000, frames, jitter_percent: 20 }]
  arrivals = played(phases)
  computing = arrivals.map(frame => frame.computing)
  graphics = arrivals.map(frame => frame.graphics)
  expect computing.min() == 8 and computing.max() == 12
  expect graphics.min() == 80 and graphics.max() == 120
  expect played(phases) == arrivals
  expect played(phases, seed: 2) != arrivals
}

test "a phase with a rate and no frames is refused" {
  expect json.decode<Phase>(`{"seconds": 1, "fps": 60}`) fails json.Error { .. }
}
