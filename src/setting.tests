// A governor with a zone of each type. Its capitals stand for numbers.
const template = `
  {"period_ms": PERIOD, "max_watts": CAP, "headroom_percent": HEADROOM,
   "sharing": {"type": "weighted", "computing": CPU, "graphics": GPU, "charging": CHARGER},
   "zones": [
    {"type": "trip", "sensor": "a", "trip_c": HIGH, "release_c": LOW, "throttled_watts": CUT},
    {"type": "ramp", "sensor": "b", "trip_c": TOP, "release_c": BOTTOM, "watts_per_second": RATE},
    {"type": "pi", "sensor": "c", "target_c": AIM, "base_watts": BASE, "watts_per_c": GAIN, "watts_per_c_second": DRIFT}]}
  `

// Each setting's name, its word in the template, and its usual value.
const blanks: List<(Text, Text, Text)> = [
  ("period_ms", "PERIOD", "50"),
  ("max_watts", "CAP", "3.25"),
  ("headroom_percent", "HEADROOM", "7"),
  ("sharing.computing", "CPU", "1"),
  ("sharing.graphics", "GPU", "2"),
  ("sharing.charging", "CHARGER", "3"),
  ("zones[0].trip_c", "HIGH", "40"),
  ("zones[0].release_c", "LOW", "-5.5"),
  ("zones[0].throttled_watts", "CUT", "1.2"),
  ("zones[1].trip_c", "TOP", "90"),
  ("zones[1].release_c", "BOTTOM", "20"),
  ("zones[1].watts_per_second", "RATE", "0.3"),
  ("zones[2].target_c", "AIM", "42.4"),
  ("zones[2].base_watts", "BASE", "2.5"),
  ("zones[2].watts_per_c", "GAIN", "0.6"),
  ("zones[2].watts_per_c_second", "DRIFT", "0.00000002"),
]

fn by_hand(edits: [(Str, Str)] = []) -> Governor {
  var text = Text(template)
  for (name, word, usual) in blanks {
    text = text.replace(word, edits.first_where(pair => pair.0 == name)?.1 else usual[..])
  }

  json.decode_strict<Governor>(text)
}

fn changed(governor: Governor, edits: [(Str, Str)]) -> Governor? {
  settings = list(governor)
  changes = edits.map(((name, value)) => Change {
    setting: settings.first_where(setting => setting.name == name) else panic("it's listed"),
    value: Number.read(value) else panic("it's a number"),
  })

  apply(governor, changes)
}

fn shown(governor: Governor) -> List<Text> {
  list(governor).map(setting => "{setting.name}={setting.given.map(value => "{value}") else "-"}")
}

test "every number of a governor is a setting, and nothing else is" {
  expect shown(by_hand()) == blanks.map(((name, _, usual)) => "{name}={usual}")
}

test "a setting that's left out has its default, if there is one, and can be given" {
  pi = `{"type": "pi", "sensor": "a", "target_c": -0.0, "base_watts": 1, "watts_per_c": 1e-7}`
  bare = json.decode_strict<Governor>(`{"zones": [` + pi + "]}")
  expect shown(bare).join(" ")
    == "period_ms=100 max_watts=- headroom_percent=- zones[0].target_c=0 zones[0].base_watts=1 "
      + "zones[0].watts_per_c=0.0000001 zones[0].watts_per_c_second=0"
  expect changed(bare, [("max_watts", "2"), ("headroom_percent", "0")])
    == Governor { ..bare, max_watts: 2, headroom_percent: 0 }
}

test "a change gives what editing the study would, and is refused just as that would be" {
  name = each(blanks).0
  values = "-50.1 -50 -5.5 -0.001 0 0.0005 1 10 15 20 40 40.5 100 101 200 200.1 1000 1000.001 1001"
  huge = "1{"0".repeat(400)}"
  for value in "{values} 3600000 3600010 {huge} -{huge}".words() {
    edits = [(name[..], value)]
    expected = by_hand(edits) catch e {
      if "{e.reason}".contains("release_c") {
        expect changed(by_hand(), edits) is none
      } else {
        expect changed(by_hand(), edits) fails BadValue { reason: "{e.reason}" }
      }

      continue
    }

    expect changed(by_hand(), edits) == expected
  }
}

test "a zone's two temperatures are compared only once both have changed" {
  (trip, release) = each(("60", "50"), ("-10", "-20"))
  edits = [("zones[0].trip_c", trip), ("zones[0].release_c", release)]
  expect changed(by_hand(), each(copy edits[..], edits.reversed())) == by_hand(edits)
  expect changed(by_hand(), [("zones[0].trip_c", trip), ("zones[0].release_c", trip)]) is none
}
