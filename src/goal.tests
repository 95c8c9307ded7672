import ./trials { entry_of, trial }

// An entry with a cool run, and then one with this peak. Each charges `charged` mWh.
fn entry(peak_case_c: F64, charged: Int = 0, has_shut_down: Bool = false) -> Entry {
  entry_of([
    trial(-50.0, charged: charged),
    trial(peak_case_c, charged: charged, has_shut_down: has_shut_down),
  ])
}

test "safety comes first, then the margin, and then the charge" {
  goal = Goal(44.0, margin: "1", charge: "0.12")
  expect goal.grade(each(entry(44.001), entry(F64.nan()), entry(30.0, 60, has_shut_down: true)))
    == :not_safe
  expect goal.grade(entry(44.0, each(0, 60))) == :inside_margin
  expect goal.grade(entry(43.0, 59)) == :too_little_charge
  expect goal.grade(entry(43.0, 60)) == :passes
}

test "a peak that's just the margin below the limit passes, and the next float doesn't" {
  limit_tenths = each(0, 391, 440, 2000)
  for margin_tenths in 1..400 {
    goal = Goal(F64(limit_tenths) / 10.0, margin: "{F64(margin_tenths) / 10.0}", charge: "0")
    peak_c = F64(limit_tenths - margin_tenths) / 10.0
    expect goal.grade(entry(peak_c)) == :passes
    expect goal.grade(entry(peak_c.nextafter(F64.infinity()))) != :passes
  }
}

test "the least margin or charge counts, and none at all passes a try at the limit" {
  tiny = "0.{"0".repeat(400)}1"
  expect Goal(44.0, margin: "-0", charge: "0.0").grade(entry(44.0)) == :passes
  expect Goal(44.0, margin: tiny, charge: "0").grade(entry(44.0)) == :inside_margin
  expect Goal(44.0, margin: tiny, charge: "0").grade(entry(43.99999999999999)) == :passes
  expect Goal(44.0, margin: "0", charge: tiny).grade(entry(44.0)) == :too_little_charge
  expect Goal(44.0, margin: "0", charge: "0.1201").grade(entry(44.0, 60)) == :too_little_charge
  expect Goal(44.0, margin: "0", charge: "0.1199").grade(entry(44.0, 60)) == :passes
}

test "no try reaches a huge margin or charge" {
  huge = "1{"0".repeat(each(17, 400))}"
  expect Goal(200.0, margin: huge, charge: "0").grade(entry(-50.0)) == :inside_margin
  expect Goal(200.0, margin: "0", charge: huge).grade(entry(0.0, 1_000_000)) == :too_little_charge
}
