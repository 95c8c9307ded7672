import tasks
import ./fixtures { base_json, edited, tiny_handset, tiny_study }
import ./setups { Setup }
import ./simulation

// The base study is given a lone store, "spare", for an extra link to run to, and a governor with
// no fields, "hot". Then the text `sound` in it is changed to `unsound`.
fn complaint(sound: Str, unsound: Str) -> Text {
  var text = edited(base_json, `"stores": {`, `"stores": {"spare": {"joules_per_c": 9},`)
  text = edited(text, `"governors": {`, `"governors": {"hot": {},`)
  _ = parse(edited(text, sound, unsound)) catch e { return e.message }
  "it was accepted"
}

test "a mistake is reported with its place" {
  expect complaint(`"hot": {}`, `"hot": {"max_wats": 3}`)
    == "governors.hot.max_wats: line 12: max_wats isn't allowed here. Did you mean max_watts?"
  expect complaint(`"hot": {}`, `"hot": {"period_ms": 15}`)
    == "governors.hot.period_ms: must be a multiple of 10"
  expect complaint(`"hot": {}`, `"hot": {"period_ms": 0}`)
    == "governors.hot.period_ms: must be at least 10"
  expect complaint(`"hot": {}`, `"hot": {}, "hot": {}`) == "governors.hot: appears twice"
  expect complaint(`"air_c": 25`, `"air_c": "NaN"`) == "scenarios.game.air_c: must be -50 to 200"
  expect complaint(`"watts": 0.7`, `"watts": -3`)
    == "handset.graphics.levels[1].watts: must be 0 to 1000"
  expect complaint(`"to": "back"`, `"to": "bak"`)
    == `handset.links[0].to: there's no store named "bak"`
  expect complaint(`"pi", "sensor": "skin"`, `"pi", "sensor": "core"`)
    == `governors.steady: there's no sensor named "core"`
}

test "a damaged study is refused, or else it runs" (is_tiny: Bool, position: u16, new_byte: u8?) {
  // The tiny study has a rest, background heat and a run of frames, which the base study lacks.
  sound = if is_tiny { json.encode(tiny_study()) } else { Text(base_json) }
  var input = copy sound.bytes
  index = Int(position) % input.size
  if new_byte is some(byte) { input[index] = byte } else { _ = input.remove(index) }
  study = parse(input.utf8_lossy()) catch _ { return }
  for _, scenario in study.scenarios {
    for _, entrant in study.governors {
      expect simulation.run(study.handset, entrant, scenario, :cover).outcome.peak_case_c
        .is_finite()
    }
  }
}

test "a store that isn't listed is refused wherever it's named" {
  (sound, unsound, place) = each(
    (`"from": "chip"`, `"from": "x"`, "links[0].from"),
    (`"cover": {"back"`, `"cover": {"x"`, "cover"),
    (`"skin": {"store": "back"`, `"skin": {"store": "x"`, "sensors.skin.store"),
    (`"computing": {"store": "chip"`, `"computing": {"store": "x"`, "computing.store"),
    (`"charging": {"store": "back"`, `"charging": {"store": "x"`, "charging.store"),
  )

  expect complaint(sound, unsound) == `handset.` + place + `: there's no store named "x"`
}

test "a link from a store to itself is refused, whatever it conducts" {
  link = `{"from": "back", "to": "back", "watts_per_c": ` + each("0", "0.2") + "}"
  expect complaint(`"links": [`, `"links": [` + link + ", ")
    == "handset.links[0]: runs from a store to itself"
}

test "a study with nothing to run is refused" {
  levels = `{"speed": 0, "watts": 0}, {"speed": 6000, "watts": 0.4}, {"speed": 18000, "watts": 1.2}`
  expect complaint(levels, "") == "handset.charging.levels: needs at least one level"
  expect complaint(`"scenarios": {`, `"scenarios": {"rest": {"air_c": 20, "phases": []},`)
    == "scenarios.rest.phases: needs at least one phase"
  expect complaint(
    `{"back": {"joules_per_c": 1, "contact_watts_per_c": 0.5, "air_watts_per_c": 0.25}}`,
    "\{}",
  ) == "handset: needs a cover with at least one panel"

  // With no scenarios, every governor would be safe without having been tried.
  (governors, scenarios, message) = each(
    (`{}`, `{"s": {"air_c": 20, "phases": [{"seconds": 1}]}}`, "needs at least one governor"),
    (`{"g": {}}`, `{}`, "needs at least one scenario"),
  )

  handset = json.encode(tiny_handset())
  text =
    `{"handset": ` + handset + `, "governors": ` + governors + `, "scenarios": ` + scenarios + "}"
  expect parse(text) fails Invalid { message }
}

test "a handset that makes no sense is refused" {
  falling = "must rise in speed, and not fall in watts"
  expect complaint(`"speed": 800`, `"speed": 500`) == "handset.computing.levels: {falling}"
  expect complaint(`"watts": 0.7`, `"watts": 0.1`) == "handset.graphics.levels: {falling}"
  expect complaint(`"is_case": true`, `"is_case": false`) == "handset: needs a store with is_case"
  expect complaint(`"joules_per_c": 0.5`, `"joules_per_c": 0`)
    == "handset.stores.chip.joules_per_c: must be 0.001 to 100000"
  expect complaint(`"chip": {`, `"back": {"joules_per_c": 1}, "chip": {`)
    == "handset.stores.back: appears twice"
}

test "a zone has to release below where it trips" {
  law = each(`"type": "trip", "throttled_watts": 1`, `"type": "ramp", "watts_per_second": 1`)
  zone = `"hot": {"zones": [{"sensor": "skin", "trip_c": 40, "release_c": 40, ` + law + "}]}"
  expect complaint(`"hot": {}`, zone) == "governors.hot.zones[0]: needs release_c below trip_c"
}

test "each end of a range is accepted, and the number beyond it is refused" {
  (sound, field, ends) = each(
    (`"air_c": 25`, `"air_c": N`, ["-50.1", "-50", "200", "200.1"]),
    (`"joules_per_c": 2`, `"joules_per_c": N`, ["0.0009", "0.001", "100000", "100001"]),
    (
      `"links": [`,
      `"links": [{"from": "chip", "to": "spare", "watts_per_c": N}, `,
      ["-0.1", "0", "1000", "1000.1"],
    ),
    (`"watts_per_c": 0.3`, `"watts_per_c": N`, ["-0.1", "0", "1000", "1000.1"]),
    (`"delay_ms": 1000`, `"delay_ms": N`, ["-10", "0", "3600000", "3600010"]),
    (`"skin": {`, `"skin": {"resolution_c": N, `, ["0.0009", "0.001", "100", "100.1"]),
    (`"charging": {`, `"charging": {"leak_doubles_every_c": N, `, ["4.9", "5", "1000", "1001"]),
    (`6000, "watts": 0.4}, {"speed": 18000`, `N`, ["0", "1", "1000000", "1000001"]),
    (`"hot": {}`, `"hot": {"max_watts": N}`, ["-0.001", "0", "1000", "1000.001"]),
    (`"hot": {}`, `"hot": {"headroom_percent": N}`, ["-1", "0", "100", "101"]),
    (
      `"hot": {}`,
      `"hot": {"sharing": {"type": "weighted", "computing": N, "graphics": 1, "charging": 1}}`,
      ["0", "1", "1000", "1001"],
    ),
    (`"seconds": 60`, `"seconds": N`, ["0", "1", "1000000", "1000001"]),
    (`"fps": 30`, `"fps": N`, ["0", "1", "1000", "1001"]),
    (`"computing": 31`, `"computing": N`, ["-0.000001", "0", "100000", "100000.000001"]),
    (`"charge_watt_hours": 1`, `"charge_watt_hours": N`, ["-0.001", "0", "1000", "1000.001"]),
  )

  expect ends.map(number => complaint(sound, field.replace("N", number)) == "it was accepted")
    == [false, true, true, false]
}

test "a field that's left out has the default that README.md gives" {
  // This is the text that the default goes after.
  (before, field) = each(
    (`"chip": {`, `"air_watts_per_c": 0, "background_watts": 0, "is_case": false,`),
    (`"skin": {`, `"resolution_c": 0.1,`),
    (`"charging": {`, `"leak_doubles_every_c": 25,`),
    (`"speed": 6000,`, `"leak_watts": 0,`),
    (`"plain": {`, `"period_ms": 100, "sharing": {"type": "frames_first"}, "zones": []`),
    (`"base_watts": 2,`, `"watts_per_c_second": 0,`),
    (`"game": {`, `"charge_watt_hours": 0, "seed": 1,`),
    (`"fps": 30,`, `"jitter_percent": 0,`),
    (`"computing": 31,`, `"count": 1,`),
  )

  var bare = edited(base_json, `"governors": {`, `"governors": {"plain": {},`)
  for given in [`"charge_watt_hours": 1,`, `"jitter_percent": 15,`] {
    bare = edited(bare, given, "")
  }

  expect parse(edited(bare, before, before + field)) == parse(bare)
}

test "a study reads back just as it was written out, in the same order" (seed: u64) {
  var setup = Setup(seed)

  // If this were written as 0, it would no longer join its stores.
  if edit setup.handset.links.get(0) is some(link) { link.watts_per_c = 1e-300 }
  written = Study {
    handset: setup.handset,
    governors: Map.of_pairs([("z\"\u{1b}é", setup.governor), ("a", Governor {})]),
    scenarios: Map.of_pairs([("s", Scenario { ..setup.scenario, seed })]),
  }

  read_back = parse(format(written))
  expect read_back == written and format(read_back) == format(written)
}
