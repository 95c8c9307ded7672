// Draws frames, and counts each one as on time, late or dropped.
import ./instant { Instant }
import ./units { Speed }

// The cycles that each processor has to do, in 1/fps seconds. They work side by side, and the frame
// is shown when both have finished.
pub data Frame { computing: Size, graphics: Size, fps: Size } where fps > 0

// What's left of a frame, in beats, which units.stet explains.
data Job {
  computing: Size,
  graphics: Size,
  fps: Size,
  has_begun: Bool = false,
  is_overdue: Bool = false,
}

pub data Tally { on_time: Size = 0, late: Size = 0, dropped: Size = 0 }

pub fn Tally.missed(self) -> Int { @late + @dropped }
pub fn Tally.total(self) -> Int { @on_time + @late + @dropped }

pub fn Tally.plus(self, other: Tally) -> Tally {
  Tally {
    on_time: @on_time + other.on_time,
    late: @late + other.late,
    dropped: @dropped + other.dropped,
  }
}

pub fn Tally.since(self, earlier: Tally) -> Tally {
  Tally {
    on_time: @on_time - earlier.on_time,
    late: @late - earlier.late,
    dropped: @dropped - earlier.dropped,
  }
}

// For how many microseconds each processor was working.
pub data Busy { computing: F64 = 0.0, graphics: F64 = 0.0 }

// Draws one frame at a time, with room for one more to wait.
pub type Renderer {
  pub readonly offered: Size = 0,
  pub readonly tally: Tally = Tally {},
  drawing: Job? = none,
  waiting: Job? = none,
}
  // Every frame has been counted exactly once, or is still here.
  claim @offered == @tally.on_time + @tally.late + @tally.dropped + held(@drawing) + held(@waiting)

fn held(slot: Job?) -> Int {
  if slot is none { 0 } else { 1 }
}

pub spec fn Renderer.has_counted_all(self) -> Bool {
  @tally.on_time + @tally.late + @tally.dropped == @offered
}

pub fn Renderer.new() -> Renderer { Renderer {} }

// A frame that's still waiting when a newer one comes is dropped.
pub fn Renderer.offer(edit self, frame: Frame) {
  claim @offered == old @offered + 1
  claim @tally.on_time == old @tally.on_time and @tally.late == old @tally.late

  @offered += 1
  fps = frame.fps
  job = Job { computing: frame.computing * fps, graphics: frame.graphics * fps, fps }
  if @drawing is none {
    @drawing = job
  } else if replace(edit @waiting, job) is not none {
    @tally.dropped += 1
  }
}

// Works from `start` to `end` with the processors at these speeds, which hold for the whole step.
pub fn Renderer.draw(
  edit self,
  start: Instant,
  end: Instant,
  computing: Speed,
  graphics: Speed,
) -> Busy {
  require not end.is_before(start)
  claim @offered == old @offered and @tally.dropped == old @tally.dropped

  // A frame with none behind it gets exactly the processors' speed, between any two ticks of 1/fps
  // µs. It's shown as soon as that's enough, and is on time unless it was overdue.
  spec is_alone = (old @waiting) is none
    and (old @drawing)?.fps == start.per_micro
    and end.per_micro == start.per_micro
  spec ticks = end.count - start.count
  claim if is_alone and old @drawing is some(job) {
    if job.computing <= computing * ticks and job.graphics <= graphics * ticks {
      @drawing is none and @tally.on_time == old @tally.on_time + if job.is_overdue { 0 } else { 1 }
    } else {
      @drawing == Job {
        ..job,
        computing: max(job.computing - computing * ticks, 0),
        graphics: max(job.graphics - graphics * ticks, 0),
        has_begun: true,
      }
    }
  }

  var now = start, busy = Busy {}
  while edit @drawing is some(job) {
    invariant if is_alone and old @drawing is some(first) {
      if @drawing is none {
        first.computing <= computing * ticks
          and first.graphics <= graphics * ticks
          and @tally.on_time == old @tally.on_time + if first.is_overdue { 0 } else { 1 }
      } else {
        identical(self, old self) and identical(now, start)
      }
    }

    // A job that has begun carries on with the beat that's under way. A new one waits for the next
    // beat, which is the only rounding in a frame's timing.
    rounding: Round = if replace(edit job.has_begun, true) { :floor } else { :ceiling }
    computing_stop = work_off(edit job.computing, computing, job.fps, now, end, rounding)
    graphics_stop = work_off(edit job.graphics, graphics, job.fps, now, end, rounding)
    busy.computing += computing_stop.micros() - now.micros()
    busy.graphics += graphics_stop.micros() - now.micros()
    if job.computing > 0 or job.graphics > 0 { break }

    if job.is_overdue { @tally.late += 1 } else { @tally.on_time += 1 }
    @drawing = @waiting.take()
    now = if computing_stop.is_before(graphics_stop) { graphics_stop } else { computing_stop }
  }

  busy
}

// Does as many of the beats that are `left` as fit, and returns when the processor stopped.
fn work_off(
  edit left: Size,
  speed: Speed,
  fps: Size,
  start: Instant,
  end: Instant,
  start_rounding: Round,
) -> Instant {
  if left == 0 { return start }
  finish = start.beats(speed, fps, start_rounding) + left
  left = max(finish - end.beats(speed, fps, :floor), 0)
  if left > 0 { end } else { Instant(finish, speed * fps) }
}

// Call this when the next frame is due. Those that haven't been shown can no longer be on time.
pub fn Renderer.pass_deadline(edit self) {
  claim @offered == old @offered and @tally == old @tally

  if edit @drawing is some(job) { job.is_overdue = true }
  if edit @waiting is some(job) { job.is_overdue = true }
}

// Drops the frames that haven't been shown, as when the run ends or the phone shuts down.
pub fn Renderer.abandon(edit self) {
  claim @offered == old @offered
  claim @has_counted_all()
  claim @tally.on_time == old @tally.on_time and @tally.late == old @tally.late

  @tally.dropped += held(@drawing.take()) + held(@waiting.take())
}
