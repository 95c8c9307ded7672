import tasks
import ./fixtures { tiny_json, tiny_study_json }
import ./handset { Link }
import ./setups { Setup }

// The study has a lone store, "spare", for an extra link to run to.
fn complaint(sound: Str, unsound: Str) -> Text {
  study_json = tiny_study_json().replace(`"stores": {`, `"stores": {"spare": {"joules_per_c": 9},`)
  _ = parse(study_json.replace(sound, unsound)) catch e { return e.message }
  "it was accepted"
}

test "a mistake is reported with its place" {
  expect complaint(`"hot": {}`, `"hot": {"max_wats": 3}`)
    == "governors.hot.max_wats: line 15: max_wats isn't allowed here. Did you mean max_watts?"
  expect complaint(`"hot": {}`, `"hot": {"period_ms": 15}`)
    == "governors.hot.period_ms: must be a multiple of 10"
  expect complaint(`"hot": {}`, `"hot": {"period_ms": 0}`)
    == "governors.hot.period_ms: must be at least 10"
  expect complaint(`"hot": {}`, `"hot": {}, "hot": {}`) == "governors.hot: appears twice"
  expect complaint(`"air_c": 30`, `"air_c": "NaN"`) == "scenarios.game.air_c: must be -50 to 200"
  expect complaint(`"watts": 3`, `"watts": -3`)
    == "handset.graphics.levels[1].watts: must be 0 to 1000"
  expect complaint(`"to": "back"`, `"to": "bak"`)
    == `handset.links[0].to: there's no store named "bak"`
  expect complaint(`"sensor": "skin"`, `"sensor": "core"`)
    == `governors.cool: there's no sensor named "core"`
}

test "a damaged study is refused, or else it runs" (position: u16, new_byte: u8?) {
  var input = copy tiny_study_json().bytes
  index = Int(position) % input.size
  if new_byte is some(byte) { input[index] = byte } else { _ = input.remove(index) }
  study = parse(input.utf8_lossy()) catch _ { return }
  for _, scenario in study.scenarios {
    for _, entrant in study.governors {
      expect simulation.run(study.handset, entrant, scenario, :cover).outcome.peak_case_c
        .is_finite()
    }
  }
}

test "a store that isn't listed is refused wherever it's named" {
  (sound, unsound, place) = each(
    (`"from": "chip"`, `"from": "x"`, "links[0].from"),
    (`"cover": {"back"`, `"cover": {"x"`, "cover"),
    (`"skin": {"store": "back"`, `"skin": {"store": "x"`, "sensors.skin.store"),
    (`"computing": {"store": "chip"`, `"computing": {"store": "x"`, "computing.store"),
    (`"charging": {"store": "back"`, `"charging": {"store": "x"`, "charging.store"),
  )

  expect complaint(sound, unsound) == `handset.` + place + `: there's no store named "x"`
}

test "a link from a store to itself is refused, whatever it conducts" {
  link = `{"from": "back", "to": "back", "watts_per_c": ` + each("0", "0.2") + "}"
  expect complaint(`"links": [`, `"links": [` + link + ", ")
    == "handset.links[0]: runs from a store to itself"
}

test "a study with nothing to run is refused" {
  expect complaint(`[{"speed": 0, "watts": 0}, {"speed": 3600, "watts": 1}]`, "[]")
    == "handset.charging.levels: needs at least one level"
  expect complaint(`[{"seconds": 40}]`, "[]") == "scenarios.rest.phases: needs at least one phase"
  expect complaint(
    `{"back": {"joules_per_c": 1, "contact_watts_per_c": 1, "air_watts_per_c": 0.25}}`,
    "\{}",
  ) == "handset: needs a cover with at least one panel"

  // With no scenarios, every governor would be safe without having been tried.
  (governors, scenarios, message) = each(
    (`{}`, `{"s": {"air_c": 20, "phases": [{"seconds": 1}]}}`, "needs at least one governor"),
    (`{"g": {}}`, `{}`, "needs at least one scenario"),
  )

  text =
    `{"handset": ` + tiny_json + `, "governors": ` + governors + `, "scenarios": ` + scenarios + "}"
  expect parse(text) fails Invalid { message }
}

test "a zone has to release below where it trips" {
  law = each(`"type": "trip", "throttled_watts": 1`, `"type": "ramp", "watts_per_second": 1`)
  zone = `"hot": {"zones": [{"sensor": "skin", "trip_c": 40, "release_c": 40, ` + law + "}]}"
  expect complaint(`"hot": {}`, zone) == "governors.hot.zones[0]: needs release_c below trip_c"
}

test "each end of a range is accepted, and the number beyond it is refused" {
  (sound, field, ends) = each(
    (`"air_c": 30`, `"air_c": N`, ["-50.1", "-50", "200", "200.1"]),
    (`"joules_per_c": 2`, `"joules_per_c": N`, ["0.0009", "0.001", "100000", "100001"]),
    (
      `"links": [`,
      `"links": [{"from": "chip", "to": "spare", "watts_per_c": N}, `,
      ["-0.1", "0", "1000", "1000.1"],
    ),
    (`"watts_per_c": 1}`, `"watts_per_c": N}`, ["-0.1", "0", "1000", "1000.1"]),
    (`"delay_ms": 0`, `"delay_ms": N`, ["-10", "0", "3600000", "3600010"]),
    (`"delay_ms": 0`, `"delay_ms": 0, "resolution_c": N`, ["0.0009", "0.001", "100", "100.1"]),
    (`"charging": {`, `"charging": {"leak_doubles_every_c": N, `, ["4.9", "5", "1000", "1001"]),
    (`"speed": 3600`, `"speed": N`, ["0", "1", "1000000", "1000001"]),
    (`"hot": {}`, `"hot": {"max_watts": N}`, ["-0.001", "0", "1000", "1000.001"]),
    (`"hot": {}`, `"hot": {"headroom_percent": N}`, ["-1", "0", "100", "101"]),
    (
      `"hot": {}`,
      `"hot": {"sharing": {"type": "weighted", "computing": N, "graphics": 1, "charging": 1}}`,
      ["0", "1", "1000", "1001"],
    ),
    (`"seconds": 40`, `"seconds": N`, ["0", "1", "1000000", "1000001"]),
    (`"fps": 10`, `"fps": N`, ["0", "1", "1000", "1001"]),
    (`"computing": 12`, `"computing": N`, ["-0.000001", "0", "100000", "100000.000001"]),
    (`"charge_watt_hours": 0.03`, `"charge_watt_hours": N`, ["-0.001", "0", "1000", "1000.001"]),
  )

  expect ends.map(number => complaint(sound, field.replace("N", number)) == "it was accepted")
    == [false, true, true, false]
}

test "a field that's left out has the default that README.md gives" {
  spelled_out = tiny_study_json()
    .replace(
      `"chip": {`,
      `"chip": {"air_watts_per_c": 0, "background_watts": 0, "is_case": false, `,
    )
    .replace(`"delay_ms": 0`, `"delay_ms": 0, "resolution_c": 0.1`)
    .replace(`"charging": {`, `"charging": {"leak_doubles_every_c": 25, `)
    .replace(`"speed": 3600`, `"speed": 3600, "leak_watts": 0`)
    .replace(
      `"hot": {}`,
      `"hot": {"period_ms": 100, "sharing": {"type": "frames_first"}, "zones": []}`,
    )
    .replace(`"base_watts": 0`, `"base_watts": 0, "watts_per_c_second": 0`)
    .replace(`"air_c": 30`, `"air_c": 30, "charge_watt_hours": 0, "seed": 1`)
    .replace(`"fps": 10`, `"fps": 10, "jitter_percent": 0`)
    .replace(`"computing": 12`, `"computing": 12, "count": 1`)
  expect parse(spelled_out) == parse(tiny_study_json())
}

test "a study reads back just as it was written out, in the same order" (seed: u64) {
  setup = Setup(seed)
  links = ["a", "b", "c"].map(name => Link { from: name, to: "d", watts_per_c: 1e-300 })
  written = Study {
    handset: Handset { ..setup.handset, links: copy links[..] },
    governors: Map.of_pairs([("z\"\u{1b}é", setup.governor), ("a", Governor {})]),
    scenarios: Map.of_pairs([("s", Scenario { ..setup.scenario, seed })]),
  }

  read_back = parse(format(written))
  expect read_back == written and format(read_back) == format(written)
}
