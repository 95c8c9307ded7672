// Remembers how fast the processors have lately needed to be. It only knows of frames that have
// already arrived.
import ./workload { Arrival }

// The speeds, in MHz, at which a frame would be just on time.
pub data Need { computing: Size = 0, graphics: Size = 0 }

fn Need.or_greater(self, other: Need) -> Need {
  Need { computing: max(@computing, other.computing), graphics: max(@graphics, other.graphics) }
}

pub type Demand { this_second: Need = Need {}, last_second: Need = Need {} }

pub fn Demand.new() -> Demand { Demand {} }

pub fn Demand.observe(edit self, arrival: Arrival) {
  micros = arrival.frame.deadline - arrival.at
  @this_second = @this_second.or_greater(Need {
    computing: arrival.frame.computing.ceil_div(micros),
    graphics: arrival.frame.graphics.ceil_div(micros),
  })
}

pub fn Demand.end_second(edit self) { @last_second = replace(edit @this_second, Need {}) }

pub fn Demand.heaviest(self) -> Need { @this_second.or_greater(@last_second) }
