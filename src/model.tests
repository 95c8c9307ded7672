// A slow, plain model of a whole run, from the rules in README.md and NOTES.md. It keeps every
// temperature and every frame, and looks stores up by name. Of the real code, it uses just the
// playback of frames, the order of sharing and the count of swings, which have their own tests.
import ./frames { Frame, Tally }
import ./handset { Level, Role, Watts }
import ./results { Second }
import ./setups { Setup, Wiring }
import ./sharing { Bid }
import ./swings { Swings }
import ./workload { Playback }
import ./zone { Zone }

// Time is in slices. At the setups' speeds and rates, 1/fps of a cycle is a whole number of them.
const slices_per_micro = 400 * 120
const slices_per_step = 10_000 * slices_per_micro
const slices_per_second = 100 * slices_per_step

// A store or a panel, and the conductance to each one that it touches.
data Node { joules_per_c: F64, to_air: F64, touches: List<(Text, F64)> = [] }

data Arrival { at: Int, frame: Frame }

// `beats` is the work that each processor has left, in 1/fps of a cycle.
data Unshown { beats: [Int; 2], fps: Int, due: Int }

// What happened in one step. Its temperatures are those at its end.
data Step {
  milliwatts: Int?,
  heat_watts: F64,
  case_c: F64,
  hottest_c: F64,
  speeds: List<Int>?,
  frames: Tally,
}

type Model {
  setup: Setup,
  nodes: Map<Text, Node>,
  arrivals: List<Arrival>,
  history: List<Map<Text, F64>>,  // the temperatures at the start of each step
  zone_watts: List<F64>,
  integrals: List<F64>,
  battery_room: Int,  // in mW times µs
  arrived: Int = 0,
  unshown: List<Unshown> = [],
  frames: Tally = Tally {},  // so far in this step
  milliwatts: Int = 0,
  levels: List<Level> = [],
  is_on: Bool = true,
}

fn Model.new(setup: Setup) -> Model {
  var arrivals = List<Arrival>()
  for second, given in Playback(setup.scenario.phases, setup.scenario.seed).list() {
    for i, frame in given {
      at = second * slices_per_second + i * slices_per_second / frame.fps
      arrivals.push(Arrival { at, frame })
    }
  }

  nodes = nodes_of(setup)
  Model {
    setup,
    nodes,
    arrivals,
    history: [Map.of(nodes.keys(), name => (name, setup.scenario.air_c))],
    zone_watts: setup.governor.zones.map(_ => most_watts(setup)),
    integrals: setup.governor.zones.map(_ => 0.0),
    battery_room: setup.scenario.charge_watt_hours.units * 3_600_000_000,
  }
}

fn nodes_of(setup: Setup) -> Map<Text, Node> {
  var nodes = Map<Text, Node>()
  for name, store in setup.handset.stores {
    nodes[name] = Node { joules_per_c: store.joules_per_c, to_air: store.air_watts_per_c }
  }

  var joins = setup.handset.links.map(link => (link.from, link.to, link.watts_per_c))
  if setup.enclosure is :cover {
    for name, panel in setup.handset.cover {
      nodes[name].to_air = 0.0
      nodes["over {name}"] = Node {
        joules_per_c: panel.joules_per_c,
        to_air: panel.air_watts_per_c,
      }

      joins.push((name, "over {name}", panel.contact_watts_per_c))
    }
  }

  for (one, other, conductance) in joins {
    nodes[one].touches.push((other, conductance))
    nodes[other].touches.push((one, conductance))
  }

  nodes
}

fn in_watts(watts: Watts) -> F64 { F64(watts.units) * 0.001 }

fn most_watts(setup: Setup) -> F64 {
  parts = [setup.handset.computing, setup.handset.graphics, setup.handset.charging]
  all = parts.sum(part => in_watts(part.levels[part.levels.size - 1].watts))
  if setup.governor.max_watts is some(cap) { min(all, in_watts(cap)) } else { all }
}

fn Model.reading(self, zone: Zone, step: Int) -> F64 {
  sensor = @setup.handset.sensors[zone.sensor()]
  celsius = @history[max(step - sensor.delay_ms / 10, 0)][sensor.store]
  (celsius / sensor.resolution_c).round() * sensor.resolution_c
}

fn Model.update_zone(edit self, i: Int, reading: F64) {
  seconds = F64(@setup.governor.period_ms) * 0.001
  most = most_watts(@setup)
  var watts = @zone_watts[i]
  match @setup.governor.zones[i] {
    :trip(trip) => {
      if reading >= trip.trip_c { watts = in_watts(trip.throttled_watts) }
      if reading <= trip.release_c { watts = most }
    }
    :ramp(ramp) => {
      if reading >= ramp.trip_c { watts -= ramp.watts_per_second * seconds }
      if reading <= ramp.release_c { watts += ramp.watts_per_second * seconds }
    }
    :pi(pi) => {
      below = pi.target_c - reading
      watts =
        in_watts(pi.base_watts) + pi.watts_per_c * below + pi.watts_per_c_second * @integrals[i]
      if (below > 0.0 and watts < most) or (below < 0.0 and watts > 0.0) {
        @integrals[i] += below * seconds
      }
    }
  }

  @zone_watts[i] = watts.clamp(0.0, most)
}

fn Model.wanted(self, role: Role, levels: [Level], step: Int) -> Int {
  top = levels.size - 1
  if role is :charging {
    return if @battery_room > 0 { top } else { 0 }
  }

  headroom = @setup.governor.headroom_percent else return top
  since = (step / 100 - 1) * slices_per_second
  recent = @arrivals.filter(arrival => since <= arrival.at <= step * slices_per_step)
  levels.find_where(level => recent.all(arrival => {
    cycles = if role is :computing { arrival.frame.computing } else { arrival.frame.graphics }
    level.speed * 100_000_000 >= cycles * arrival.frame.fps * (100 + headroom)
  })) else top
}

fn Model.decide(edit self, step: Int) {
  for i in 0..@zone_watts.size { @update_zone(i, @reading(@setup.governor.zones[i], step)) }
  watts = @zone_watts.min() else most_watts(@setup)
  @milliwatts = (watts * 1000.0).round().to_int() else panic("an allowance is finite")
  listed = [@setup.handset.computing, @setup.handset.graphics, @setup.handset.charging]
  bids = Role.all.map(role => {
    levels = listed[Int(role)].levels[..]
    Bid { role, levels, wanted: @wanted(role, levels, step) }
  })

  granted = sharing.divide(@milliwatts, bids, @setup.governor.sharing)
  @levels = [0, 1, 2].map(i => listed[i].levels[granted[i]])
}

fn Model.admit(edit self, arrival: Arrival) {
  @arrived += 1
  if @unshown.size == 2 {
    _ = @unshown.pop()
    @frames.dropped += 1
  }

  Frame { computing, graphics, fps } = arrival.frame
  due = arrival.at + slices_per_second / fps
  @unshown.push(Unshown { beats: [computing * fps, graphics * fps], fps, due })
}

// Draws for one step, and returns the slices for which each processor was busy.
fn Model.draw(edit self, step: Int) -> [Int; 2] {
  end = (step + 1) * slices_per_step
  var taken_up = step * slices_per_step, busy = [0, 0]
  loop {
    next = @arrivals.get(@arrived)?.at else end
    first = @unshown.first() else {
      if next >= end { return busy }
      taken_up = next
      @admit(@arrivals[@arrived])
      continue
    }

    beat = [0, 1].map(i => slices_per_micro / (@levels[i].speed * first.fps))
    finish = [0, 1].map(i => {
      if first.beats[i] == 0 {
        taken_up
      } else {
        taken_up.round_up(beat[i]) + first.beats[i] * beat[i]
      }
    })

    shown = max(finish[0], finish[1])
    if next < min(shown, end) {
      @admit(@arrivals[@arrived])
      continue
    }

    for i in 0..2 {
      busy[i] += min(finish[i], end) - taken_up
      @unshown[0].beats[i] = max(finish[i] - end, 0) / beat[i]
    }

    if shown > end { return busy }
    if shown <= @unshown.remove(0).due { @frames.on_time += 1 } else { @frames.late += 1 }
    taken_up = shown
  }
}

// Runs the parts for one step, and returns the watts that each store gets.
fn Model.work(edit self, step: Int) -> Map<Text, F64> {
  if step * 10 % @setup.governor.period_ms == 0 { @decide(step) }
  drawn = @draw(step)
  charged = min(@battery_room, @levels[2].speed * 10_000)
  charging_micros = if charged < @battery_room {
    10_000
  } else if charged == 0 {
    0
  } else {
    charged.ceil_div(@levels[2].speed)
  }

  @battery_room -= charged
  busy = [drawn[0], drawn[1], charging_micros * slices_per_micro]
  handset = @setup.handset
  var watts = Map<Text, F64>()
  for name, store in handset.stores { watts[name] = in_watts(store.background_watts) }
  for i, part in [handset.computing, handset.graphics, handset.charging] {
    doublings = (@history[step][part.store] - 25.0) / part.leak_doubles_every_c
    watts[part.store] += in_watts(@levels[i].watts) * F64(busy[i]) / F64(slices_per_step)
      + in_watts(@levels[i].leak_watts) * F64.pow(2.0, doublings)
  }

  watts
}

// Finds the temperatures at which each node's heat balances at the end of a step, by trying again
// and again. In the setups, a node's neighbors count for less than its own past, so this settles.
fn Model.conduct(self, before: Map<Text, F64>, watts: Map<Text, F64>) -> Map<Text, F64> {
  var after = copy before
  loop {
    var largest_change = 0.0
    for name, node in @nodes {
      pulls = node.touches.map(((other, conductance)) => (conductance, after[other]))
        + [(node.to_air, @setup.scenario.air_c), (node.joules_per_c / 0.01, before[name])]
      celsius = (pulls.sum(pull => pull.0 * pull.1) + (watts.get(name) else 0.0))
        / pulls.sum(pull => pull.0)
      largest_change = max(largest_change, (celsius - after[name]).abs())
      after[name] = celsius
    }

    if largest_change < 1e-13 { return after }
  }
}

fn Model.step(edit self, step: Int, is_last: Bool) -> Step {
  was_on = @is_on
  watts = if was_on { @work(step) } else { Map() }
  after = @conduct(@history[step], watts)
  @history.push(after)
  stores = @setup.handset.stores
  hottest_c = highest(stores.map((name, _) => after[name]))
  case_c =
    highest(stores.filter_map((name, store) => if store.is_case { after[name] } else { none }))
  if hottest_c >= @setup.handset.shutdown_c { @is_on = false }
  if is_last or not @is_on {
    come = @arrivals.count(arrival => arrival.at < (step + 1) * slices_per_step)
    @frames.dropped += replace(edit @unshown, []).size + come - replace(edit @arrived, come)
  }

  Step {
    milliwatts: if was_on { @milliwatts } else { none },
    heat_watts: watts.values().sum(),
    case_c,
    hottest_c,
    speeds: if @is_on { @levels.map(level => level.speed) } else { none },
    frames: replace(edit @frames, Tally {}),
  }
}

fn highest(values: [F64]) -> F64 { values.max() else panic("there's a value") }

// The most that the case ever was below both an earlier and a later temperature, from 0.1 °C up.
fn ripple(case_c: [F64]) -> F64 {
  deepest = highest(List.filled_by(case_c.size, at => {
    min(highest(case_c[..at + 1]), highest(case_c[at..])) - case_c[at]
  }))

  if deepest >= 0.1 { deepest } else { 0.0 }
}

fn expect_same_second(second: Second, steps: [Step], start_case_c: F64) {
  last = steps[99]
  expect second.speeds == last.speeds
  expect second.frames == Tally {
    on_time: steps.sum(step => step.frames.on_time),
    late: steps.sum(step => step.frames.late),
    dropped: steps.sum(step => step.frames.dropped),
  }

  expect second.allowance_watts.is_near(F64(steps.sum(step => step.milliwatts else 0)) / 1e5, 1e-9)
  expect second.heat_watts.is_near(steps.sum(step => step.heat_watts) / 100.0, 1e-9)
  expect second.case_c.is_near(last.case_c, 1e-9)
  expect second.hottest_c.is_near(last.hottest_c, 1e-9)
  expect second.peak_case_c.is_near(highest([start_case_c] + steps.map(step => step.case_c)), 1e-9)
}

fn expect_same_run(setup: Setup) {
  played = setup.run()
  air_c = setup.scenario.air_c
  step_count = 100 * setup.scenario.phases.sum(phase => phase.seconds)
  var model = Model(setup)
  room = model.battery_room
  steps = List.filled_by(step_count, step => model.step(step, is_last: step == step_count - 1))

  expect played.seconds.size * 100 == step_count
  for i, second in played.seconds {
    start_case_c = if i == 0 { air_c } else { steps[100 * i - 1].case_c }
    expect_same_second(second, steps[100 * i..100 * i + 100], start_case_c)
  }

  var allowance = Swings(500.0)
  for step in steps {
    if step.milliwatts is some(milliwatts) { allowance.add(F64(milliwatts)) }
  }

  outcome = played.outcome
  expect outcome.peak_case_c.is_near(highest([air_c] + steps.map(step => step.case_c)), 1e-9)
  expect outcome.has_shut_down == not model.is_on
  expect outcome.charged_milliwatt_hours == (room - model.battery_room) / 3_600_000_000
  expect outcome.allowance_swings == allowance.count
  expect outcome.case_ripple_c.is_near(ripple(steps.map(step => step.case_c)), 1e-9)
}

// A quick `stet test` tries few inputs for a slow test, so these seeds are always tried.
test "the first setups run as the plain model does" {
  expect_same_run(Setup(u64(each(0..30)), each(Wiring.as_drawn, :sound)))
}

test "any setup runs as the plain model does" (seed: u64) {
  expect_same_run(Setup(seed, :as_drawn))
}
