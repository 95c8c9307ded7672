// Draws each governor's way through one scenario as rows of bars, all on the same scales.
import printf
import unicode
import ./handset { Celsius }
import ./results { Run, Second }

const max_columns = 60
const full_bar_percent = 99  // A full bar needs this share of its frames on time.
const bars: List<Text> = ["▁", "▂", "▃", "▄", "▅", "▆", "▇", "█"]

pub data Lane { governor: Text, run: Run }

data Scale { low: F64, high: F64 }

// The lanes have to be runs of one scenario.
pub fn format(title: Str, lanes: [Lane], air_c: Celsius, limit_c: Celsius) -> Text {
  duration = lanes[0].run.seconds.size
  seconds_per_column = duration.ceil_div(max_columns)
  case_scale = Scale { low: min(air_c, limit_c), high: limit_c }
  var heat_scale = Scale { low: 0.0, high: 0.0 }
  for lane in lanes {
    for column in lane.run.seconds.chunks(seconds_per_column) {
      heat_scale.high = max(heat_scale.high, mean_heat_watts(column))
    }
  }

  var rows = List<List<Text>>()
  for lane in lanes {
    var on_time = "", heat = "", case = ""
    for column in lane.run.seconds.chunks(seconds_per_column) {
      on_time.add(on_time_bar(column))
      heat.add(heat_scale.bar(mean_heat_watts(column)))
      case.add(case_bar(column, case_scale))
    }

    rows.extend([[], [lane.governor, "on time", on_time], ["", "heat", heat], ["", "case", case]])
  }

  """
    {printf.replace_control_chars(title)}: {duration} s, at {seconds_per_column} s a column
    Bars show 0 to 100% on time (█ is {full_bar_percent}% or more), 0 to {heat_scale.high.to_fixed(1)} W of heat, and a case at {case_scale.low} to {limit_c} °C (! is over).
    {unicode.format_table(rows, [])}
    """
}

fn mean_heat_watts(column: [Second]) -> F64 {
  column.sum(second => second.heat_watts) / F64(column.size)
}

fn on_time_bar(column: [Second]) -> Str {
  // A bar is full exactly when it has frames, and at most one in a hundred was missed.
  spec missed = column.sum(second => second.frames.late + second.frames.dropped)
  spec counted = missed + column.sum(second => second.frames.on_time)
  claim (result == "█") == (counted > 0 and 100 * missed <= counted)

  total = column.sum(second => second.frames.total())
  if total == 0 { return "·" }
  on_time = column.sum(second => second.frames.on_time)
  if on_time * 100 >= total * full_bar_percent { return "█" }
  nearest = Scale { low: 0.0, high: F64(total) }.bar(F64(on_time))
  if nearest == "█" { "▇" } else { nearest }
}

fn case_bar(column: [Second], scale: Scale) -> Str {
  peak = column.map(second => second.peak_case_c).max() else panic("a column has a second")
  if peak > scale.high { "!" } else { scale.bar(peak) }
}

fn Scale.bar(self, value: F64) -> Str {
  if value <= @low { return bars[0] }
  height = (value - @low) / (@high - @low) * F64(bars.size - 1)
  bars[height.round().to_int_clamped(0, bars.size - 1)]
}
