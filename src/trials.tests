// Results that are made up by hand, for tests of what judges or draws them.
import ./frames { Tally }
import ./results { Outcome }
import ./verdict { Entry, Trial }

// A run of "game" in the cover, with no oscillation. `charged` is in mWh.
pub fn trial(
  peak_case_c: F64,
  frames: Tally = Tally {},
  charged: Int = 0,
  has_shut_down: Bool = false,
) -> Trial {
  outcome = Outcome {
    frames,
    peak_case_c,
    allowance_swings: 0,
    case_ripple_c: 0.0,
    has_shut_down,
    charged_milliwatt_hours: charged,
  }

  Trial { scenario: "game", enclosure: :cover, outcome }
}

pub fn entry_of(trials: List<Trial>) -> Entry { Entry { governor: "any", trials } }
