// Describes what the phone is asked to do, and plays it back frame by frame.
import json { Json }
import random
import ./frames { Frame }

pub type Megacycles = Decimal(6) where 0 <= it <= 100_000  // Its units are cycles.
pub type Percent = Int where 0 <= it <= 100
pub type Seconds = Int where 1 <= it <= 1_000_000
pub type FrameRate = Int where 0 <= it <= 1000
pub type Count = Int where it >= 1

// The work in one frame, or in each of `count` frames in a row.
pub data FrameWork { computing: Megacycles, graphics: Megacycles, count: Count = 1 }

// A stretch of play, whose `frames` repeat until its time is up. With no frames, the phone rests.
pub data Phase {
  seconds: Seconds,
  fps: FrameRate = 0,
  frames: List<FrameWork> = [],
  jitter_percent: Percent = 0,
} where (fps == 0) == frames.is_empty(), "needs both fps and frames, or neither"

pub Phase is Json

// Gives the frames that arrive in each second, evenly spaced from its start. It knows nothing of
// the phone, so every governor gets the same ones.
pub type Playback { phases: List<Phase>, rng: random.Rng, place: Place = Place {} }
  claim @place.phase <= @phases.size
  claim if @place.phase < @phases.size { @place.seconds_done < @phases[@place.phase].seconds }

data Place { phase: Size = 0, seconds_done: Size = 0, entry: Size = 0, repeats_done: Size = 0 }

pub spec fn frame_count(phases: [Phase]) -> Int { phases.sum(phase => phase.seconds * phase.fps) }

pub spec fn Playback.frames_left(self) -> Int {
  phase = @phases.get(@place.phase) else return 0
  (phase.seconds - @place.seconds_done) * phase.fps + frame_count(@phases[@place.phase + 1..])
}

pub spec fn second_count(phases: [Phase]) -> Int { phases.sum(phase => phase.seconds) }

pub spec fn Playback.seconds_left(self) -> Int {
  phase = @phases.get(@place.phase) else return 0
  phase.seconds - @place.seconds_done + second_count(@phases[@place.phase + 1..])
}

// A frame lasts 1/fps seconds, so these fill one second, unless there are none.
pub spec fn is_one_second(arrivals: [Frame]) -> Bool {
  every frame in arrivals { frame.fps == arrivals.size }
}

pub fn Playback.new(phases: [Phase], seed: u64) -> Playback {
  claim result.frames_left() == frame_count(phases)
  claim result.seconds_left() == second_count(phases)

  Playback { phases: copy phases, rng: random.new(seed) }
}

pub fn Playback.is_over(self) -> Bool { @place.phase == @phases.size }

pub Playback is Iterator {
  fn next(edit self) -> List<Frame>? {
    claim (result is none) == (old self).is_over()
    claim if result is some(given) { @frames_left() == (old self).frames_left() - given.size }
    claim if result is some(given) {
      is_one_second(given) and @seconds_left() == (old self).seconds_left() - 1
    }

    phase = try @phases.get(@place.phase)
    var arrivals = List<Frame>()
    for _ in 0..phase.fps {
      entry = @place.next_entry(phase.frames)
      arrivals.push(Frame {
        computing: jittered(entry.computing, phase.jitter_percent, edit @rng),
        graphics: jittered(entry.graphics, phase.jitter_percent, edit @rng),
        fps: phase.fps,
      })
    }

    @place.seconds_done += 1
    if @place.seconds_done == phase.seconds { @place = Place { phase: @place.phase + 1 } }
    arrivals
  }
}

fn Place.next_entry(edit self, entries: [FrameWork]) -> FrameWork {
  entry = entries[@entry]
  @repeats_done += 1
  if @repeats_done == entry.count {
    @repeats_done = 0
    @entry = (@entry + 1) % entries.size
  }

  entry
}

// Returns a number of cycles that's spread evenly within `percent` of `usual`.
fn jittered(usual: Megacycles, percent: Percent, edit rng: random.Rng) -> Size {
  reach = usual.units * percent / 100
  usual.units - reach + rng.below(2 * reach + 1)
}
