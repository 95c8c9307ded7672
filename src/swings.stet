// Measures oscillation. A swing is a fall and then a rise, each of at least a threshold, so a value
// that only climbs, sinks or trembles has none.

pub type Swings {
  threshold: F64,
  pub readonly count: Size = 0,
  // A dip's depth is the smaller of its fall and its rise. It may have smaller swings within it.
  pub readonly deepest: F64 = 0.0,
  trend: Trend = :starting,
  dip: Dip? = none,
}

type Trend = starting | rising(high: F64) | falling(low: F64)

// The highest value so far, and the lowest since then.
data Dip { high: F64, low: F64 }

pub fn Swings.new(threshold: F64) -> Swings { Swings { threshold } }

pub fn Swings.add(edit self, value: F64) {
  @follow_trend(value)
  @follow_dip(value)
}

fn Swings.follow_trend(edit self, value: F64) {
  @trend = match @trend {
    :starting => :rising(value)
    :rising(high) if high - value >= @threshold => :falling(value)
    :rising(high) => :rising(max(high, value))
    :falling(low) if value - low >= @threshold => {
      @count += 1
      :rising(value)
    }
    :falling(low) => :falling(min(low, value))
  }
}

fn Swings.follow_dip(edit self, value: F64) {
  if edit @dip is some(dip) {
    depth = min(dip.high, value) - dip.low
    if depth >= @threshold { @deepest = max(@deepest, depth) }
    dip.low = min(dip.low, value)
    if value < dip.high { return }
  }

  @dip = Dip { high: value, low: value }
}
