fn burst() -> Governor {
  json.decode_strict<Governor>(
    `{"zones": [{"type": "trip", "sensor": "skin", "trip_c": 36, "release_c": 33, "throttled_watts": 1}]}`
  )
}

fn rows(varied: [Text]) -> List<Text> {
  plan(burst(), varied).candidates.map(candidate => {
    values = candidate.values.map(cell => cell.map(value => "{value}") else "-").join(" ")
    if candidate.governor is none { "{values} skipped" } else { values }
  })
}

fn complaint(varied: [Text]) -> Text {
  given = burst()
  _ = plan(given, varied) catch e { return e.message }
  "it was accepted"
}

test "the governor as given comes first, and then the last setting changes fastest" {
  expect rows(["max_watts=9,1", "period_ms=20.0", "zones[0].trip_c=40,33:34:1"]) == [
    "- 100 36",
    "9 20 40",
    "9 20 33 skipped",
    "9 20 34",
    "1 20 40",
    "1 20 33 skipped",
    "1 20 34",
  ]
  expect plan(burst(), ["max_watts=1"]).candidates.map(candidate => candidate.governor)
    == [some(burst()), some(Governor { ..burst(), max_watts: 1 })]
}

test "a setting that the governor can't have is refused" {
  name = each(
    "zones[0].target_c",
    "zones[1].trip_c",
    "zones[00].trip_c",
    "zones[0].sensor",
    "sharing.graphics",
    "",
  )

  expect complaint(["{name}=1"])
    == "the governor has no setting named \"{name}\", only period_ms, max_watts, headroom_percent, "
      + "zones[0].trip_c, zones[0].release_c, zones[0].throttled_watts"
}

test "wrong values are refused, with the name of their setting" {
  expect complaint(["max_watts"]) == "--vary max_watts: needs values, as in max_watts=VALUES"
  expect complaint(["max_watts=1", "period_ms=10", "max_watts=1"])
    == "--vary max_watts: is varied twice"
  expect complaint(["max_watts=1,"])
    == `--vary max_watts: "" isn't a plain decimal number or FROM:TO:STEP`
  expect complaint(["max_watts=1:2:0"]) == "--vary max_watts: the STEP of 1:2:0 must be above 0"
  expect complaint(["max_watts=2:1:1"]) == "--vary max_watts: the TO of 2:1:1 is below its FROM"
  expect complaint(["max_watts=1:1.001:0.0005"])
    == "--vary max_watts=1.0005: must have at most 3 digits after the point"
}

test "a wrong value is refused even if all of its combinations would be skipped" {
  expect complaint(["zones[0].release_c=200.1"])
    == "--vary zones[0].release_c=200.1: must be -50 to 200"
  expect complaint(["zones[0].release_c=50", "period_ms=15"])
    == "--vary period_ms=15: must be a multiple of 10"
}

test "there may be 10,000 combinations and no more, skipped or not" {
  expect rows(["zones[0].release_c=1:100:1", "max_watts=1:100:1"]).size == 1 + 10_000
  expect complaint(["zones[0].release_c=40:112:1", "max_watts=1:137:1"])
    == "--vary max_watts: makes more than 10,000 combinations"
  expect complaint(["max_watts=0:10:0.001"])
    == "--vary max_watts: makes more than 10,000 combinations"
}
