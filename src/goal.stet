// What a try has to do to pass: be safe, keep a margin below the case limit, and charge enough.
import ./handset { Celsius }
import ./number { Number }
import ./usage { BadOption }
import ./verdict { Entry }

// The margin and the charge are kept as they were asked for, and as a run's figures are counted.
pub data Goal {
  limit_c: Celsius,
  margin_c: Number,
  charge_watt_hours: Number,
  max_peak_c: F64,
  min_milliwatt_hours: Int,
}

pub fn Goal.new(limit_c: Celsius, margin: Str, charge: Str) -> Goal {
  margin_c = read_amount("--margin", margin)
  charge_watt_hours = read_amount("--charge", charge)

  // Subtracting floats would put 43.7 less than 0.3 below 44. An amount that's too large for a
  // float or an Int is one that no try reaches.
  Goal {
    limit_c,
    max_peak_c: Number.of_float(limit_c).minus(margin_c).float_at_most() else -F64.infinity(),
    min_milliwatt_hours: charge_watt_hours.thousandths_at_least() else Int.max_value(),
    margin_c,
    charge_watt_hours,
  }
}

fn read_amount(option: Str, text: Str) -> Number {
  amount = Number.read(text)
    else fail BadOption { message: "{option}: must be a plain decimal number" }
  if amount.is_negative() { fail BadOption { message: "{option}: can't be negative" } }
  amount
}

pub type Grade = not_safe | inside_margin | too_little_charge | passes

pub spec fn Goal.is_met_by(self, entry: Entry) -> Bool {
  entry.trials.sum(trial => trial.outcome.charged_milliwatt_hours) >= @min_milliwatt_hours
    and every trial in entry.trials {
      trial.outcome.peak_case_c <= @limit_c
        and trial.outcome.peak_case_c <= @max_peak_c
        and not trial.outcome.has_shut_down
    }
}

// The first that applies.
pub fn Goal.grade(self, entry: Entry) -> Grade {
  claim (result == :passes) == @is_met_by(entry)

  if not entry.is_safe(@limit_c) { return :not_safe }
  if not entry.trials.all(trial => trial.outcome.peak_case_c <= @max_peak_c) {
    return :inside_margin
  }

  if entry.charged_milliwatt_hours() < @min_milliwatt_hours { return :too_little_charge }
  :passes
}
