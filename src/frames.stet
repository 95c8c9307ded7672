// Draws frames, and counts each one as on time, late or dropped. Times are in microseconds.
import ./work { Speed }

// The cycles that each processor has left to do. They work side by side, and the frame is shown
// when both have finished.
pub data Frame { computing: Size, graphics: Size, deadline: Size }

pub data Tally { on_time: Size = 0, late: Size = 0, dropped: Size = 0 }

pub fn Tally.missed(self) -> Int { @late + @dropped }
pub fn Tally.total(self) -> Int { @on_time + @late + @dropped }

pub fn Tally.plus(self, other: Tally) -> Tally {
  Tally {
    on_time: @on_time + other.on_time,
    late: @late + other.late,
    dropped: @dropped + other.dropped,
  }
}

pub fn Tally.since(self, earlier: Tally) -> Tally {
  Tally {
    on_time: @on_time - earlier.on_time,
    late: @late - earlier.late,
    dropped: @dropped - earlier.dropped,
  }
}

// How long each processor was working.
pub data Busy { computing: Size = 0, graphics: Size = 0 }

// Draws one frame at a time, with room for one more to wait.
pub type Renderer {
  pub readonly offered: Size = 0,
  pub readonly tally: Tally = Tally {},
  drawing: Frame? = none,
  waiting: Frame? = none,
}
  // Every frame has been counted exactly once, or is still here.
  claim @offered == @tally.on_time + @tally.late + @tally.dropped + held(@drawing) + held(@waiting)

fn held(slot: Frame?) -> Int {
  if slot is none { 0 } else { 1 }
}

pub spec fn Renderer.has_counted_all(self) -> Bool {
  @tally.on_time + @tally.late + @tally.dropped == @offered
}

pub fn Renderer.new() -> Renderer { Renderer {} }

// A frame that's still waiting when a newer one comes is dropped.
pub fn Renderer.offer(edit self, frame: Frame) {
  claim @offered == old @offered + 1
  claim @tally.on_time == old @tally.on_time and @tally.late == old @tally.late

  @offered += 1
  if @drawing is none {
    @drawing = frame
  } else if replace(edit @waiting, frame) is not none {
    @tally.dropped += 1
  }
}

// Works from `start` to `end` with the processors at these speeds.
pub fn Renderer.draw(edit self, start: Size, end: Size, computing: Speed, graphics: Speed) -> Busy {
  require start <= end
  claim @offered == old @offered and @tally.dropped == old @tally.dropped

  var now = start, busy = Busy {}
  while edit @drawing is some(frame) {
    computing_micros = work.spend(edit frame.computing, computing, end - now)
    graphics_micros = work.spend(edit frame.graphics, graphics, end - now)
    busy.computing += computing_micros
    busy.graphics += graphics_micros
    now += max(computing_micros, graphics_micros)
    if frame.computing > 0 or frame.graphics > 0 { break }

    if now <= frame.deadline { @tally.on_time += 1 } else { @tally.late += 1 }
    @drawing = @waiting.take()
  }

  busy
}

// Drops the frames that haven't been shown, as when the run ends or the phone shuts down.
pub fn Renderer.abandon(edit self) {
  claim @offered == old @offered
  claim @has_counted_all()
  claim @tally.on_time == old @tally.on_time and @tally.late == old @tally.late

  @tally.dropped += held(@drawing.take()) + held(@waiting.take())
}
