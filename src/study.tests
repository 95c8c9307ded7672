import tasks
import ./fixtures { tiny_study_json }

fn complaint(sound: Str, unsound: Str) -> Text {
  _ = parse(tiny_study_json().replace(sound, unsound)) catch e { return e.message }
  "it was accepted"
}

test "a mistake is reported with its place" {
  expect complaint(`"hot": {}`, `"hot": {"max_wats": 3}`)
    == "governors.hot.max_wats: line 15: max_wats isn't allowed here. Did you mean max_watts?"
  expect complaint(`"hot": {}`, `"hot": {"period_ms": 15}`)
    == "governors.hot.period_ms: must be a multiple of 10"
  expect complaint(`"hot": {}`, `"hot": {"period_ms": 0}`)
    == "governors.hot.period_ms: must be at least 10"
  expect complaint(`"hot": {}`, `"hot": {}, "hot": {}`) == "governors.hot: appears twice"
  expect complaint(`"air_c": 30`, `"air_c": "NaN"`) == "scenarios.game.air_c: must be -50 to 200"
  expect complaint(`"watts": 3`, `"watts": -3`)
    == "handset.graphics.levels[1].watts: must be 0 to 1000"
  expect complaint(`"to": "back"`, `"to": "bak"`)
    == `handset.links[0].to: there's no store named "bak"`
  expect complaint(`"sensor": "skin"`, `"sensor": "core"`)
    == `governors.cool: there's no sensor named "core"`
}

test "a damaged study is refused, or else it runs" (position: u16, new_byte: u8?) {
  var input = copy tiny_study_json().bytes
  index = Int(position) % input.size
  if new_byte is some(byte) { input[index] = byte } else { _ = input.remove(index) }
  study = parse(input.utf8_lossy()) catch _ { return }
  for _, scenario in study.scenarios {
    for _, entrant in study.governors {
      expect simulation.run(study.handset, entrant, scenario, :cover).outcome.peak_case_c
        .is_finite()
    }
  }
}
