// A phone partway through a run. It draws frames, charges and warms up, as its governor allows.
// Steps, ticks and beats are explained in units.stet.
import ./battery { Battery }
import ./body { Body, Enclosure }
import ./demand { Demand }
import ./frames { Busy, Frame, Renderer }
import ./governor { Decision, Governor, Observation, Regulator, keeps_allowance }
import ./handset { Handset, Role }
import ./instant { Instant }
import ./results { Outcome, Second }
import ./scenario { Scenario }
import ./sensor { Probe }
import ./swings { Swings }
import ./units { step_micros, step_ms, steps_per_second, ticks_per_frame }
import ./workload

const least_swing_milliwatts = 500.0
const least_ripple_c = 0.1

data ZoneSensor { store: Size, probe: Probe }

pub type Phone {
  handset: read Handset,
  pub readonly body: Body,
  regulator: Regulator,
  period_steps: Size,
  sensors: List<ZoneSensor>,
  decision: Decision? = none,  // There's none before the first step, or once the phone is off.
  has_shut_down: Bool = false,
  pub readonly renderer: Renderer,
  demand: Demand,
  battery: Battery,
  peak_case_c: F64,  // so far in this second
  allowance_swings: Swings,
  case_swings: Swings,
  steps_until_decision: Size = 0,
  pub readonly ticks_done: Size = 0,  // so far in this step
  busy: Busy = Busy {},               // so far in this step
  sums: Sums = Sums {},               // so far in this second
}
  // The decision that's in force keeps its allowance, and that keeps the governor's cap.
  claim if @decision is some(decision) {
    keeps_allowance(@handset, decision.levels, decision.milliwatts)
      and if @regulator.governor.max_watts is some(cap) { decision.milliwatts <= cap.units }
  }

data Sums { allowance_watts: F64 = 0.0, heat_watts: F64 = 0.0 }

// `self` has all of the steps that `earlier` had, and perhaps more.
spec fn Phone.follows(self, earlier: Phone) -> Bool {
  done = earlier.body.history()
  identical(@body.handset, earlier.body.handset)
    and done.size <= @body.history().size
    and identical(@body.history()[..done.size], done)
}

// The phone is on exactly if no step so far has made it too hot.
pub spec fn Phone.has_tracked_shutdown(self) -> Bool {
  identical(@handset, @body.handset)
    and @has_shut_down == not body.stays_on(@handset, @body.history())
}

spec fn Phone.steps_since(self, earlier: Phone) -> Int {
  @body.history().size - earlier.body.history().size
}

spec fn Phone.ticks_since(self, earlier: Phone, fps: Int) -> Int {
  @steps_since(earlier) * step_micros * fps + @ticks_done - earlier.ticks_done
}

// The peak has taken in each step since `earlier`, and nothing else.
spec fn Phone.has_tracked_peak(self, earlier: Phone) -> Bool {
  @follows(earlier) and every limit: F64 {
    (@peak_case_c <= limit)
      == (earlier.peak_case_c <= limit
        and body.stays_within(@body.handset, @body.history()[earlier.body.history().size..], limit))
  }
}

pub fn Phone.new(
  handset: Handset,
  governor: Governor,
  scenario: Scenario,
  enclosure: Enclosure,
) -> Phone {
  sensors = governor.zones.map(zone => {
    listed = handset.sensors.get(zone.sensor()) else panic("a study's sensor names are checked")
    ZoneSensor { store: handset.store_index(listed.store), probe: Probe(listed, scenario.air_c) }
  })

  Phone {
    handset,
    body: Body(handset, enclosure, scenario.air_c),
    regulator: Regulator(governor, handset),
    period_steps: governor.period_ms / step_ms,
    sensors,
    renderer: Renderer(),
    demand: Demand(),
    battery: Battery(scenario.charge_watt_hours),
    peak_case_c: scenario.air_c,
    allowance_swings: Swings(least_swing_milliwatts),
    case_swings: Swings(least_ripple_c),
  }
}

// The phone only knows the peak of its latest second, so it's given that of the whole run.
pub fn Phone.outcome(self, peak_case_c: F64) -> Outcome {
  Outcome {
    frames: @renderer.tally,
    peak_case_c,
    allowance_swings: @allowance_swings.count,
    case_ripple_c: @case_swings.deepest,
    has_shut_down: @has_shut_down,
    charged_milliwatt_hours: @battery.charged_milliwatt_hours(),
  }
}

pub fn Phone.play_second(edit self, arrivals: [Frame], is_last: Bool) -> Second {
  proved require workload.is_one_second(arrivals) and @ticks_done == 0
  claim @ticks_done == 0 and @steps_since(old self) == steps_per_second
  claim @renderer.offered == old @renderer.offered + arrivals.size
  claim if is_last { @renderer.has_counted_all() }

  claim if (old self).has_tracked_shutdown() { @has_tracked_shutdown() }

  // A second's peak covers its start and each of its steps.
  claim @follows(old self)
  claim every limit: F64 {
    (result.peak_case_c <= limit) == body.stays_within(
      @body.handset,
      @body.history()[(old self).body.history().size - 1..],
      limit,
    )
  }

  counted_before = @renderer.tally
  @peak_case_c = @body.case_celsius()
  spec start = self

  // Time only moves by a frame's interval, so a second of rest is one interval in which no frame
  // comes. The processors still work on any that are left over, and the phone charges and cools.
  if arrivals.is_empty() { @play_interval(fps: 1) }
  for i, frame in arrivals {
    invariant if not arrivals.is_empty() {
      @ticks_done < step_micros * arrivals.size
        and @ticks_since(start, arrivals.size) == i * ticks_per_frame
    }

    // The peak began again at `start`, and has followed the steps since.
    invariant @has_tracked_peak(start)
    invariant if (old self).has_tracked_shutdown() { @has_tracked_shutdown() }

    @demand.observe(frame)
    @renderer.offer(frame)
    @play_interval(frame.fps)
  }

  proof frames_fill_a_second(max(arrivals.size, 1), @steps_since(start), @ticks_done)
  @demand.end_second()
  if is_last or @has_shut_down { @renderer.abandon() }

  sums = replace(edit @sums, Sums {})
  Second {
    case_c: @body.case_celsius(),
    peak_case_c: @peak_case_c,
    hottest_c: @body.hottest_celsius(),
    allowance_watts: sums.allowance_watts / F64(steps_per_second),
    heat_watts: sums.heat_watts / F64(steps_per_second),
    speeds: @decision.map(decision => Role.all.map(role => decision.speed(@handset, role))),
    frames: @renderer.tally.since(counted_before),
  }
}

// A second of frames ends just as a step does, though the frames within it may not.
proof fn frames_fill_a_second(fps: Int, steps: Int, ticks: Int) {
  require 0 <= ticks < step_micros * fps
  require steps * step_micros * fps + ticks == fps * ticks_per_frame
  claim steps == steps_per_second and ticks == 0
}

// Moves on by 1/fps seconds, to when the next frame is due. That may be partway through a step.
fn Phone.play_interval(edit self, fps: Size) {
  proved require @ticks_done < step_micros * fps
  claim @ticks_done < step_micros * fps and @ticks_since(old self, fps) == ticks_per_frame
  claim @renderer.offered == old @renderer.offered
  claim @has_tracked_peak(old self)
  claim if (old self).has_tracked_shutdown() { @has_tracked_shutdown() }

  step_ticks = step_micros * fps
  var until_due = ticks_per_frame
  while until_due > 0 {
    invariant @ticks_done < step_ticks and until_due >= 0
    invariant @ticks_since(old self, fps) + until_due == ticks_per_frame
    invariant @has_tracked_peak(old self)
    invariant if (old self).has_tracked_shutdown() { @has_tracked_shutdown() }

    if @ticks_done == 0 { @start_step() }
    ticks = min(until_due, step_ticks - @ticks_done)
    @draw(Instant(@ticks_done, fps), Instant(@ticks_done + ticks, fps))
    until_due -= ticks
    @ticks_done += ticks
    if @ticks_done == step_ticks { @finish_step() }
  }

  @renderer.pass_deadline()
}

fn Phone.start_step(edit self) {
  for edit sensor in @sensors { sensor.probe.record(@body.celsius(sensor.store)) }
  if @steps_until_decision > 0 {
    @steps_until_decision -= 1
    return
  }

  if @has_shut_down { return }
  @steps_until_decision = @period_steps - 1
  seen = Observation {
    readings: @sensors.map(sensor => sensor.probe.reading()),
    need: @demand.heaviest(),
    wants_charge: @battery.has_room(),
  }

  @decision = @regulator.decide(@handset, seen)
}

fn Phone.draw(edit self, start: Instant, end: Instant) {
  // The processors run at the very levels that were fitted to the allowance.
  claim before Renderer.draw(_, _, _, computing, graphics) {
    old @decision is some(decision)
      and computing == (old @handset).computing.levels[decision.levels[0]].speed
      and graphics == (old @handset).graphics.levels[decision.levels[1]].speed
  }

  if @decision is some(decision) {
    computing = decision.speed(@handset, :computing)
    busy = @renderer.draw(start, end, computing, decision.speed(@handset, :graphics))
    @busy.computing += busy.computing
    @busy.graphics += busy.graphics
  }
}

fn Phone.finish_step(edit self) {
  // The levels that give off heat, and the charger's speed, are those that fit the allowance.
  claim before Body.step(_, levels, _) {
    old @decision is some(decision)
      and levels == decision.levels
      and keeps_allowance(old @handset, levels, decision.milliwatts)
  }

  claim before Battery.charge(_, speed, _) {
    old @decision is some(decision)
      and speed == (old @handset).charging.levels[decision.levels[2]].speed
  }

  claim @ticks_done == 0 and @steps_since(old self) == 1
  claim @has_tracked_peak(old self)
  claim if (old self).has_tracked_shutdown() { @has_tracked_shutdown() }

  @ticks_done = 0
  if @decision is some(decision) {
    charging = @battery.charge(decision.speed(@handset, :charging), step_micros)
    busy = replace(edit @busy, Busy {})
    shares = [
      share_of_step(busy.computing),
      share_of_step(busy.graphics),
      share_of_step(F64(charging)),
    ]
    @sums.heat_watts += @body.step(decision.levels, shares)
    @sums.allowance_watts += F64(decision.milliwatts) / 1000.0
    @allowance_swings.add(F64(decision.milliwatts))
  } else {
    @body.step_unpowered()
  }

  case_c = @body.case_celsius()
  @peak_case_c = max(@peak_case_c, case_c)
  @case_swings.add(case_c)

  // This also ends a runaway of heat and leakage long before the numbers could overflow.
  if not (@body.hottest_celsius() < @handset.shutdown_c) {
    @has_shut_down = true
    @decision = none
  }
}

fn share_of_step(micros: F64) -> F64 { micros / F64(step_micros) }
