import ./frames { Tally }
import ./trials { trial }

fn second(frames: Tally, heat_watts: F64, peak_case_c: F64) -> Second {
  Second {
    case_c: 0.0,
    peak_case_c,
    hottest_c: 0.0,
    allowance_watts: 0.0,
    heat_watts,
    speeds: none,
    frames,
  }
}

fn lane(governor: Str, seconds: List<Second>) -> Lane {
  // Only the seconds are drawn.
  Lane { governor, run: Run { outcome: trial(0.0).outcome, seconds } }
}

test "lanes share their scales, and mark a rest and a broken limit" {
  fast = lane("fast", [second(Tally { on_time: 7 }, 7.0, 37.0), second(Tally {}, 0.0, 37.1)])
  slow = lane("slow", [
    second(Tally { on_time: 3, late: 4 }, 2.0, 30.0),
    second(Tally { dropped: 1 }, 1.0, 34.0),
  ])
  expect format("game", [fast, slow], 30.0, 37.0) == """
    game: 2 s, at 1 s a column
    Bars show 0 to 100% on time (█ is 99% or more), 0 to 7.0 W of heat, and a case at 30 to 37 °C (! is over).

    fast  on time  █·
          heat     █▁
          case     █!

    slow  on time  ▄▁
          heat     ▃▂
          case     ▁▅

    """
}

test "a column shows its seconds' mean heat and their highest peak" {
  column = [second(Tally {}, 0.25, 30.0), second(Tally {}, 0.75, 38.0)]
  drawn = format("game", [lane("a", List.filled_by(120, i => column[i % 2]))], 30.0, 37.0)
  expect drawn.contains("0 to 0.5 W of heat") and drawn.ends_with("  {"!".repeat(60)}\n")
}

test "a run with no heat is drawn flat" {
  drawn = format("rest", [lane("a", [second(Tally {}, 0.0, 37.0)])], 37.0, 37.0)
  expect drawn.ends_with("heat     ▁\n   case     ▁\n")
}

test "one hot second shows in a long run, even in a last column that's short" {
  seconds = List.filled(120, second(Tally {}, 0.0, 30.0)) + [second(Tally {}, 0.0, 38.0)]
  expect format("game", [lane("a", seconds)], 30.0, 37.0).ends_with("  {"▁".repeat(40)}!\n")
}

test "a value gets the nearest bar, at either end of its scale" {
  scale = Scale { low: 30.0, high: 37.0 }
  expect [30.001, 30.49, 30.51, 36.49, 36.51].map(value => scale.bar(value)).join("") == "▁▁▂▇█"
}

fn bar_for(tallies: [Tally]) -> Text {
  on_time_bar(tallies.map(frames => second(frames, 0.0, 0.0)))
}

test "exactly 99% on time is a full bar, and one frame fewer isn't" {
  // The last is about as many frames as a column of the longest phase can have.
  hundreds = each(1, 3, 18, 166_667)
  expect bar_for([Tally { on_time: 99 * hundreds, late: hundreds }]) == "█"
  expect bar_for([Tally { on_time: 99 * hundreds, dropped: hundreds }]) == "█"
  expect bar_for([Tally { on_time: 99 * hundreds - 1, late: hundreds }]) == "▇"
  expect bar_for([Tally { on_time: 99 * hundreds, late: hundreds, dropped: 1 }]) == "▇"
}

test "a column's share is of all its frames, and not a mean of its seconds' shares" {
  expect bar_for([Tally { on_time: 99 }, Tally {}, Tally { late: 1 }]) == "█"
  expect bar_for([Tally { on_time: 1 }, Tally { on_time: 59, late: 1 }]) == "▇"
}

test "a column below 99% has the nearest bar that isn't full" {
  // Each height begins halfway between two sevenths.
  least_on_time = [0, 72, 215, 358, 500, 643, 786, 990]
  on_time = each(0..=1000)
  height = least_on_time.count(least => least <= on_time) - 1
  expect bar_for([Tally { on_time, late: 1000 - on_time }]) == bars[height]
}

test "heat and the case still get a full bar short of 99% of their scales" {
  seconds = [second(Tally {}, 9.5, 36.6), second(Tally {}, 10.0, 37.0)]
  expect format("game", [lane("a", seconds)], 30.0, 37.0).ends_with("heat     ██\n   case     ██\n")
}
