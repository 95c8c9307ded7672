import ./battery { WattHours }
import ./fixtures { steady_phase, tiny_handset }
import ./frames { Tally }
import ./handset { Celsius, Level, Role, Store, float_watts }
import ./scenario { Phases }
import ./sensor { Sensor }
import ./workload { FrameRate, FrameWork, Megacycles, Percent, Phase }
import ./zone { Law, Pi, Ramp, Trip }

// Ten frames a second. At their top levels, computing is busy half the time and graphics a quarter.
fn game(seconds: Int) -> Scenario {
  frames: List<FrameWork> = [FrameWork { computing: 10, graphics: 2.5 }]
  Scenario { air_c: 20.0, phases: [Phase { seconds, fps: 10, frames }] }
}

// The tiny handset with these speeds for its processors. They give off too little to shut it down.
fn handset_with(computing: [Int], graphics: [Int]) -> Handset {
  var handset = tiny_handset()
  handset.computing.levels = computing.map(speed => Level { speed, watts: 1 })
  handset.graphics.levels = graphics.map(speed => Level { speed, watts: 1 })
  handset
}

fn play(handset: Handset, governor: Governor, phases: Phases) -> Run {
  run(handset, governor, Scenario { air_c: 20.0, phases }, :open_air)
}

test "a part gives off its watts only while it's busy" {
  played = run(tiny_handset(), Governor {}, game(200), :open_air)
  last = played.seconds[199]
  expect played.outcome.frames == Tally { on_time: 2000 }
  expect last.heat_watts.is_near(0.5 + 2.0 / 2.0 + 3.0 / 4.0, 1e-9)
  expect last.case_c.is_near(20.0 + 2.25 * 4.0, 0.01)
}

test "a governor with no headroom finishes the same frames on less heat" {
  played = run(tiny_handset(), Governor { headroom_percent: 0 }, game(2), :open_air)
  expect played.outcome.frames == Tally { on_time: 20 }
  expect played.seconds[1].speeds == [100, 50, 0]
  expect played.seconds[1].heat_watts.is_near(0.5 + 0.5 + 0.5 / 2.0, 1e-9)
}

fn speeds_asked_for(headroom_percent: Percent, computing: Megacycles) -> List<Speed>? {
  handset = handset_with([1000, 1500, 1700], [420, 900])
  play(handset, Governor { headroom_percent }, [steady_phase(60, computing, 3.5)]).seconds[0].speeds
}

test "a level that leaves just enough headroom is the one that's asked for" {
  expect speeds_asked_for(0, 25) == [1500, 420, 0]
  expect speeds_asked_for(0, 25.000001) == [1700, 420, 0]
  expect speeds_asked_for(5, 23.808) == [1500, 420, 0]
  expect speeds_asked_for(5, 23.81) == [1700, 420, 0]
}

test "with no headroom, a game that starts between two decisions can stay late for good" {
  handset = handset_with([1000, 1500, 1700], [420, 900])
  phases: Phases = [Phase { seconds: 1 }, steady_phase(60, 25, 3.5, seconds: 60)]
  between = play(handset, Governor { period_ms: 300, headroom_percent: 0 }, phases)
  expect between.outcome.frames.on_time == 0

  // It's on time if it starts just as the governor decides, and catches up if it has headroom.
  aligned = play(handset, Governor { period_ms: 500, headroom_percent: 0 }, phases)
  expect aligned.outcome.frames == Tally { on_time: 3600 }
  roomy = play(handset, Governor { period_ms: 300, headroom_percent: 5 }, phases)
  expect roomy.seconds[2].frames == Tally { on_time: 60 }
}

test "headroom forgets a heavy frame at the end of the next second, even in a rest" {
  light = steady_phase(10, 1, 1)
  quiet = each(light, Phase { seconds: 1 })
  phases = [light, steady_phase(10, 15, 7.5), quiet, quiet]
  played = play(tiny_handset(), Governor { headroom_percent: 0 }, phases)
  expect played.seconds.filter_map(second => second.speeds)
    == [[100, 50, 0], [200, 100, 0], [200, 100, 0], [100, 50, 0]]
}

test "with no recent frames, headroom asks for the lowest levels, even ones that stand still" {
  handset = handset_with([0, 1], [0, 1])
  played = play(handset, Governor { headroom_percent: 100 }, [Phase { seconds: 1 }])
  expect played.seconds[0].speeds == [0, 0, 0]
}

type Playing = FrameRate where it > 0
type Megahertz = Int where 2 <= it < 100_000  // At 1 fps, no frame can fill a faster processor.
type Nudge = Int where -1 <= it <= 1

// Work that's within a cycle or two of the most that a processor can do with this much to spare.
fn near_limit(
  mhz: Megahertz,
  fps: Playing,
  nudge: Nudge,
  spare_percent: Percent = 0,
) -> Megacycles {
  most = mhz * 1_000_000 * 100 / (fps * (100 + spare_percent))
  Megacycles.units(most + nudge)
}

test "each processor asks for the lowest level that leaves its headroom for every recent frame" (
  mhz: [Megahertz; 2],
  headroom_percent: Percent,
  seconds: [(Playing, Nudge, Nudge); 2],
) {
  phases = seconds.map(
    ((fps, computing, graphics)) => steady_phase(
      fps,
      near_limit(mhz[0], fps, computing, headroom_percent),
      near_limit(mhz[1], fps, graphics, headroom_percent),
    )
  )

  listed = mhz.map(middle => [middle - 1, middle, middle + 1, middle + 2])
  played = play(handset_with(listed[0], listed[1]), Governor { headroom_percent }, phases)
  speeds = played.seconds[1].speeds else panic("the phone is on")
  for i, levels in listed {
    expect speeds[i] == levels.first_where(speed => phases.all(phase => {
      megacycles = if i == 0 { phase.frames[0].computing } else { phase.frames[0].graphics }
      speed * 1_000_000 * 100 >= megacycles.units * phase.fps * (100 + headroom_percent)
    }))
  }
}

test "at any rate, frames are on time exactly when megacycles times fps is at most the MHz" (
  mhz: [Megahertz; 2],
  fps: Playing,
  nudges: [Nudge; 2],
) {
  work = [0, 1].map(i => near_limit(mhz[i], fps, nudges[i]))
  phases = [Phase { seconds: 1 }, steady_phase(fps, work[0], work[1])]
  played = play(handset_with([mhz[0]], [mhz[1]]), Governor {}, phases)
  fits = [0, 1].all(i => work[i].units * fps <= mhz[i] * 1_000_000)
  expect played.outcome.frames.on_time == if fits { fps } else { 0 }
}

test "a load that every level can carry misses nothing, however the levels and the rate change" (
  mhz: [Megahertz; 2],
  rates: [Playing; 3],
) {
  // The chip has almost no mass, and only its top levels heat it, so it trips every few steps.
  var handset = handset_with([mhz[0], mhz[0] + 1], [mhz[1], mhz[1] + 1])
  handset.computing.levels[0].watts = 0
  handset.graphics.levels[0].watts = 0
  handset.stores["chip"].joules_per_c = 0.001
  handset.stores["back"].joules_per_c = 1000.0
  handset.sensors["core"] = Sensor { store: "chip", delay_ms: 0 }
  trip = Trip { sensor: "core", trip_c: 22.0, release_c: 21.0, throttled_watts: 0 }

  phases = rates.map(fps => {
    steady_phase(fps, near_limit(mhz[0], fps, 0), near_limit(mhz[1], fps, 0))
  })

  outcome = play(handset, Governor { period_ms: 10, zones: [:trip(trip)] }, phases).outcome
  expect outcome.allowance_swings > 30
  expect outcome.frames == Tally { on_time: rates.sum() }
}

test "a light frame can make up exactly the time that a heavy one lost, however often" {
  frames: List<FrameWork> = [
    FrameWork { computing: 1, graphics: 20 },
    FrameWork { computing: 1, graphics: 10 },
  ]
  played = play(handset_with([1000], [900]), Governor {}, [Phase { seconds: 10, fps: 60, frames }])
  expect played.outcome.frames == Tally { on_time: 300, late: 300 }
}

test "a long frame ends exactly when it should, whatever rates it outlasts" {
  light = FrameWork { computing: 1, graphics: 0, count: 59 }
  heavy = FrameWork { computing: 2050, graphics: 0 }  // This takes 1/60 + 2 + 1/30 seconds.
  phases = [
    Phase { seconds: 1, fps: 60, frames: [light, heavy] },
    Phase { seconds: 1 },
    steady_phase(7, 1, 0),
    steady_phase(30, 1, 0),
  ]

  // It ends just as the second frame at 30 fps arrives, so the first is drawn and not dropped.
  played = play(handset_with([1000], [1000]), Governor {}, phases)
  expect played.seconds[3].frames == Tally { on_time: 29, late: 2, dropped: 1 }
}

test "a frame that's still waiting when a rest begins is late" {
  frames: List<FrameWork> = [
    FrameWork { computing: 300, graphics: 0 },
    FrameWork { computing: 1, graphics: 0 },
  ]
  phases = [Phase { seconds: 1, fps: 2, frames }, Phase { seconds: 1 }]
  expect play(tiny_handset(), Governor {}, phases).outcome.frames == Tally { late: 2 }
}

type RoundRate = Int where it is 1 | 7 | 24 | 30 | 60 | 120
type RoundLoad = Int where 0 <= it <= 12

test "a backlog on one processor keeps exact time across a change of rate" (
  rates: [RoundRate; 2],
  loads: [RoundLoad; 3],
  is_on_graphics: Bool,
) {
  megacycles = loads.map(load => Megacycles.units(load * 5_000_000))
  frames = megacycles.map(each => if is_on_graphics {
    FrameWork { computing: 0, graphics: each }
  } else {
    FrameWork { computing: each, graphics: 0 }
  })

  // The model's clock counts 840ths of a cycle at 900 MHz. Each of the rates divides 840.
  var expected = Tally {}, now = 0, free_at = 0, unshown = List<(Int, Int)>()
  for fps in rates {
    for i in 0..fps {
      due = now + 840 * 900_000_000 / fps
      if unshown.is_empty() { free_at = now }
      if unshown.size == 2 {
        _ = unshown.pop()
        expected.dropped += 1
      }

      unshown.push((840 * megacycles[i % 3].units, due))
      while unshown.first() is some((duration, deadline)) and free_at + duration <= due {
        free_at += duration
        if free_at <= deadline { expected.on_time += 1 } else { expected.late += 1 }
        _ = unshown.remove(0)
      }

      now = due
    }
  }

  expected.dropped += unshown.size
  phases = rates.map(fps => Phase { seconds: 1, fps, frames })
  expect play(handset_with([900], [900]), Governor {}, phases).outcome.frames == expected
}

test "charging and its heat stop when the battery is full" {
  scenario = Scenario { air_c: 20.0, phases: [Phase { seconds: 10 }], charge_watt_hours: 0.004 }
  played = run(tiny_handset(), Governor {}, scenario, :open_air)
  expect played.outcome.charged_milliwatt_hours == 4  // That's four seconds at 3.6 W.
  expect played.seconds[3].heat_watts == 1.5 and played.seconds[4].heat_watts == 0.5
}

test "a sensor's delay puts throttling off by just that long, and the case gets hotter" {
  trip = Trip { sensor: "skin", trip_c: 24.0, release_c: 21.0, throttled_watts: 0 }
  governor = Governor { zones: [:trip(trip)] }
  var handset = tiny_handset()
  prompt = run(handset, governor, game(30), :open_air)
  handset.sensors["skin"].delay_ms = 5000
  delayed = run(handset, governor, game(30), :open_air)

  at = prompt.seconds.find_where(second => second.allowance_watts < 6.0) else panic("it trips")
  expect delayed.seconds[at + 4].allowance_watts == 6.0
  expect delayed.seconds[at + 5].allowance_watts == prompt.seconds[at].allowance_watts
  expect delayed.outcome.peak_case_c > prompt.outcome.peak_case_c + 1.0
}

test "a zone winds down by the second, however often its governor decides" {
  var handset = tiny_handset()
  handset.stores["back"].joules_per_c = 1000.0  // The sensor reads 20 °C throughout.
  period_ms = each(10, 100, 250, 1000)
  period = F64(period_ms) / 1000.0

  // Both lose 1 W a second, from 6 W. A ramp's first decision already counts a period.
  ramp = Ramp { sensor: "skin", trip_c: 10.0, release_c: 5.0, watts_per_second: 1.0 }
  pi = Pi {
    sensor: "skin",
    target_c: 10.0,
    base_watts: 6,
    watts_per_c: 0.0,
    watts_per_c_second: 0.1,
  }

  (zone, first_watts) = each((Law.ramp(ramp), 5.5 - period / 2.0), (Law.pi(pi), 5.5 + period / 2.0))
  played = play(handset, Governor { period_ms, zones: [zone] }, [Phase { seconds: 3 }])
  for i, second in played.seconds {
    expect second.allowance_watts.is_near(first_watts - F64(i), 1e-9)
  }
}

test "every governor, in either enclosure, draws the frames that the scenario's seed chooses" (
  seed: u64,
  enclosure: Enclosure,
  is_capped: Bool,
) {
  frames: List<FrameWork> = [FrameWork { computing: 5, graphics: 2 }]
  phases: Phases = [Phase { seconds: 2, fps: 10, frames, jitter_percent: 50 }]
  governor = if is_capped { Governor { max_watts: 0 } } else { Governor {} }
  played = run(tiny_handset(), governor, Scenario { air_c: 20.0, phases, seed }, enclosure)

  // The heat shows how many cycles were done. These are a level's watts over its MHz.
  (computing, graphics) = if is_capped { (0.005, 0.01) } else { (0.01, 0.03) }
  for i, arrivals in Playback(phases, seed).list() {
    microjoules = arrivals.sum(frame => {
      F64(frame.computing) * computing + F64(frame.graphics) * graphics
    })

    expect played.seconds[i].heat_watts.is_near(0.5 + microjoules / 1e6, 1e-9)
  }
}

test "each part heats its own store, and no other" {
  // These stores are joined to nothing, so each keeps all that it's given.
  (watched, joules) =
    each((Role.computing, 2.0 / 2.0), (Role.graphics, 3.0 / 4.0), (Role.charging, 1.0))
  var handset = tiny_handset()
  for role in Role.all {
    handset.stores[role.name] = Store { joules_per_c: 1.0, is_case: role == watched }
  }

  handset.stores["back"].is_case = false
  handset.computing.store = "computing"
  handset.graphics.store = "graphics"
  handset.charging.store = "charging"
  played = run(handset, Governor {}, Scenario { ..game(1), charge_watt_hours: 1 }, :open_air)
  expect played.seconds[0].case_c.is_near(20.0 + joules, 1e-9)
}

test "bursts between two trip points oscillate, and a steady cap doesn't" {
  trip = Trip { sensor: "skin", trip_c: 28.0, release_c: 26.5, throttled_watts: 0 }
  bursts = run(tiny_handset(), Governor { zones: [:trip(trip)] }, game(200), :open_air)
  spells = bursts.seconds.chunks_by(second => second.allowance_watts == 0.0).size
  releases = (spells - 1) / 2
  expect releases > 3 and bursts.outcome.allowance_swings == releases
  expect bursts.outcome.case_ripple_c.is_near(28.0 - 26.5, 0.2)

  steady = run(tiny_handset(), Governor { max_watts: 2.5 }, game(200), :open_air).outcome
  expect steady.allowance_swings == 0 and steady.case_ripple_c == 0.0
}

test "the ripple of bursts shows through a load that keeps changing" {
  trip = Trip { sensor: "skin", trip_c: 27.0, release_c: 25.0, throttled_watts: 0 }
  frames: List<FrameWork> = [
    FrameWork { computing: 10, graphics: 5, count: 20 },
    FrameWork { computing: 0, graphics: 0, count: 20 },
  ]
  played = play(tiny_handset(), Governor { zones: [:trip(trip)] }, [
    Phase { seconds: 200, fps: 10, frames },
  ])

  // It tripped, was released and tripped again, so the case went down to 25 °C and back to 27 °C.
  expect played.outcome.allowance_swings > 1
  expect played.outcome.case_ripple_c >= 1.9
}

test "a peak between two whole seconds is caught" {
  var handset = tiny_handset()
  handset.stores["chip"].joules_per_c = 0.001
  handset.stores["chip"].is_case = true
  played = run(handset, Governor {}, game(3), :open_air)
  expect played.seconds.all(second => second.case_c < 23.0)
  expect played.outcome.peak_case_c > 30.0
}

test "a runaway of leakage shuts the phone down, and its other frames are dropped" {
  var handset = tiny_handset()
  handset.computing.levels[1].leak_watts = 1
  handset.computing.leak_doubles_every_c = 5.0
  played = run(handset, Governor {}, game(60), :cover)
  expect played.outcome.has_shut_down and played.outcome.peak_case_c.is_finite()
  expect played.outcome.frames.total() == 600
  last = played.seconds[59]
  expect last.speeds is none and last.heat_watts == 0.0 and last.frames == Tally { dropped: 10 }
}

test "the hottest store shuts the phone down for good, though the case is cool" {
  var handset = tiny_handset()
  handset.stores["back"].joules_per_c = 1000.0
  handset.shutdown_c = 23.0
  played = run(handset, Governor {}, game(20), :open_air)
  expect played.outcome.has_shut_down and played.outcome.peak_case_c < 20.1

  // The chip is on its way up by 3.5 °C, with a time constant of a second.
  expect played.seconds.find_where(second => second.speeds is none) == 1
  expect played.seconds[2..].all(second => second.speeds is none and second.heat_watts == 0.0)
  expect played.seconds[19].hottest_c < 20.1
}

test "a store that just reaches shutdown_c shuts the phone down" {
  var handset = tiny_handset()
  handset.stores["back"].background_watts = 0
  (shutdown_c, has_shut_down) = each((20.0, true), (20.000001, false))
  handset.shutdown_c = shutdown_c
  expect play(handset, Governor {}, [Phase { seconds: 1 }]).outcome.has_shut_down == has_shut_down
}

type Brief = Int where 1 <= it <= 3
data Spell { seconds: Brief, fps: FrameRate, work: FrameWork, jitter_percent: Percent }

test "under any governor, frames add up, levels are listed, and the peak is the peak" (
  generated: Governor,
  spells: [Spell; 2],
  air_c: Celsius,
  enclosure: Enclosure,
  charge_watt_hours: WattHours,
) {
  var handset = tiny_handset()
  for zone in generated.zones {
    handset.sensors[zone.sensor()] = Sensor { store: "chip", delay_ms: 50 }
  }

  phases = spells.map(spell => Phase {
    seconds: spell.seconds,
    fps: spell.fps,
    frames: if spell.fps == 0 { [] } else { [spell.work] },
    jitter_percent: spell.jitter_percent,
  })

  played = run(handset, generated, Scenario { air_c, phases, charge_watt_hours }, enclosure)

  var counted = Tally {}
  for second in played.seconds {
    counted = counted.plus(second.frames)
    expect air_c <= second.case_c <= played.outcome.peak_case_c
    if second.speeds is some(speeds) { expect speeds[..] is [100 | 200, 50 | 100, 0 | 3600] }
    if generated.max_watts is some(cap) { expect second.allowance_watts <= float_watts(cap) + 1e-9 }
  }

  expect counted == played.outcome.frames
  expect counted.total() == spells.sum(spell => spell.seconds * spell.fps)
}

test "a phone that its cover seals in keeps every joule, after it shuts down too" {
  var handset = tiny_handset()
  handset.cover["back"].air_watts_per_c = 0.0
  handset.computing.levels[1].leak_watts = 0.25
  handset.graphics.levels[1].leak_watts = 0.125
  handset.shutdown_c = 45.0
  played = run(handset, Governor {}, Scenario { ..game(90), charge_watt_hours: 0.004 }, :cover)
  expect played.outcome.has_shut_down

  // By the end, the chip, the back and the panel have evened out. Together they hold 3.5 J/°C.
  joules = played.seconds.sum(second => second.heat_watts)
  last = played.seconds[89]
  expect joules > 70.0 and last.case_c.is_near(20.0 + joules / 3.5, 1e-9)
  expect last.hottest_c.is_near(last.case_c, 1e-9)
}
