// What one run gives: a record of each second, and an outcome for the whole.
import ./frames { Tally }
import ./units { Speed }

// Watts are averages over the second. Speeds, and temperatures but the peak, are those at its end.
pub data Second {
  case_c: F64,
  peak_case_c: F64,
  hottest_c: F64,
  allowance_watts: F64,
  heat_watts: F64,
  speeds: List<Speed>?,  // This is none once the phone has shut down.
  frames: Tally,
}

pub data Outcome {
  frames: Tally,
  peak_case_c: F64,
  allowance_swings: Size,
  case_ripple_c: F64,  // This is the depth of the deepest dip in the case temperature.
  has_shut_down: Bool,
  charged_milliwatt_hours: Int,
}

pub data Run {
  outcome: Outcome,
  seconds: List<Second>,
  // Every store's temperature at the start, and after each step. Only proofs have this.
  history: ProofOnly<List<List<F64>>> = proof_only([]),
}
