// Writes a run as CSV, with a row for each second.
import ./results { Run }

const header = "second,case_c,hottest_c,allowance_watts,heat_watts,"
  + "computing_mhz,graphics_mhz,charging_mw,on_time,late,dropped\n"

pub fn format(run: Run) -> Text {
  var text: Text = header
  for i, second in run.seconds {
    speeds = second.speeds.map(listed => listed.map(speed => "{speed}").join(",")) else ",,"
    text.add("{i + 1},{second.case_c.to_fixed(2)},{second.hottest_c.to_fixed(2)},")
    text.add("{second.allowance_watts.to_fixed(3)},{second.heat_watts.to_fixed(3)},{speeds},")
    text.add("{second.frames.on_time},{second.frames.late},{second.frames.dropped}\n")
  }

  text
}
