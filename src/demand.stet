// Remembers how fast the processors have lately needed to be. It only knows of frames that have
// already arrived.
import ./frames { Frame }

// The speeds at which a frame would be just on time. They're in Hz, so that they are exact.
pub data Need { computing: Size = 0, graphics: Size = 0 }

fn Need.or_greater(self, other: Need) -> Need {
  Need { computing: max(@computing, other.computing), graphics: max(@graphics, other.graphics) }
}

pub type Demand { this_second: Need = Need {}, last_second: Need = Need {} }

pub fn Demand.new() -> Demand { Demand {} }

pub fn Demand.observe(edit self, frame: Frame) {
  need = Need { computing: frame.computing * frame.fps, graphics: frame.graphics * frame.fps }
  @this_second = @this_second.or_greater(need)
}

pub fn Demand.end_second(edit self) { @last_second = replace(edit @this_second, Need {}) }

pub fn Demand.heaviest(self) -> Need { @this_second.or_greater(@last_second) }
