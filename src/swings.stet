// Measures oscillation. A swing is a fall and then a rise, each of at least a threshold, so a value
// that only climbs, sinks or trembles has none.

pub type Swings {
  threshold: F64,
  pub readonly count: Size = 0,
  // A swing's depth is the smaller of its fall and its rise.
  pub readonly deepest: F64 = 0.0,
  trend: Trend = :starting,
}

type Trend = starting | rising(high: F64, Dip?) | falling(Dip)
data Dip { high: F64, low: F64 }

pub fn Swings.new(threshold: F64) -> Swings { Swings { threshold } }

pub fn Swings.add(edit self, value: F64) {
  @trend = match @trend {
    :starting => :rising(value, none)
    :rising(high, _) if high - value >= @threshold => :falling(Dip { high, low: value })
    :rising(high, dip) => :rising(max(high, value), dip)
    :falling(dip) if value - dip.low >= @threshold => {
      @count += 1
      :rising(value, dip)
    }
    :falling(dip) => :falling(Dip { ..dip, low: min(dip.low, value) })
  }

  if @trend is :rising(high, some(dip)) { @deepest = max(@deepest, min(high, dip.high) - dip.low) }
}
