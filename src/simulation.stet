// Runs one governor through one scenario, a second at a time, and says what holds of every run.
import ./battery { Battery }
import ./body { Body, Enclosure }
import ./frames { Renderer }
import ./governor { Governor, keeps_allowance }
import ./handset { Handset, Part }
import ./phone { Phone }
import ./results { Run, Second }
import ./scenario { Scenario }
import ./units { Speed }
import ./wiring
import ./workload { Playback }

spec fn is_listed(part: Part, speed: Speed) -> Bool {
  any level in part.levels { level.speed == speed }
}

pub fn run(handset: Handset, governor: Governor, scenario: Scenario, enclosure: Enclosure) -> Run {
  // No command runs a miswired phone. The run itself works with any links, as some tests rely on.
  proved require wiring.is_sound(handset)

  // Every frame of the scenario is counted exactly once.
  claim result.outcome.frames.on_time + result.outcome.frames.late + result.outcome.frames.dropped
    == workload.frame_count(scenario.phases)

  // Heat moves for exactly as long as the scenario lasts, whatever its frame rates.
  claim result.seconds.size == workload.second_count(scenario.phases)
  claim result.history.size == 1 + 100 * workload.second_count(scenario.phases)

  // The peak is within a limit exactly when every store of the case was, at every step.
  claim every limit: F64 {
    (result.outcome.peak_case_c <= limit) == body.stays_within(handset, result.history, limit)
  }

  // The phone shuts down exactly when some step leaves any of its stores at `shutdown_c` or above.
  claim result.outcome.has_shut_down == not body.stays_on(handset, result.history)

  // Frames are drawn, and the battery is charged, only at listed speeds.
  claim before Renderer.draw(_, _, _, computing, graphics) {
    is_listed(handset.computing, computing) and is_listed(handset.graphics, graphics)
  }

  claim before Battery.charge(_, speed, _) { is_listed(handset.charging, speed) }

  // In no step do the parts' levels add up to more than the cap, unless all are at their lowest.
  claim before Body.step(_, levels, _) {
    if governor.max_watts is some(cap) { keeps_allowance(handset, levels, cap.units) }
  }

  var phone = Phone(handset, governor, scenario, enclosure), seconds = List<Second>()
  var playback = Playback(scenario.phases, scenario.seed)
  while playback.next() is some(arrivals) {
    invariant phone.renderer.offered + playback.frames_left()
      == workload.frame_count(scenario.phases)
    invariant if playback.is_over() { phone.renderer.has_counted_all() }
    invariant seconds.size + playback.seconds_left() == workload.second_count(scenario.phases)
    invariant phone.ticks_done == 0 and phone.body.history().size == 1 + 100 * seconds.size
    invariant identical(phone.body.handset, handset) and phone.has_tracked_shutdown()
    invariant if not seconds.is_empty() {
      every limit: F64 {
        (every second in seconds { second.peak_case_c <= limit })
          == body.stays_within(handset, phone.body.history(), limit)
      }
    }

    seconds.push(phone.play_second(arrivals, is_last: playback.is_over()))
  }

  peak_case_c = seconds.map(second => second.peak_case_c).max() else panic("a run has a second")
  Run { outcome: phone.outcome(peak_case_c), seconds, history: proof_only(phone.body.history()) }
}
