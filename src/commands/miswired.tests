// Which links and covers the commands refuse, and which they accept.
import server/scenarios { CommandResult, run_command }
import /src/fixtures { base_json, base_study, edited, game_study, one_speed_handset, steady_phase }
import /src/handset { Link, Panel, Store }
import /src/main { refusal, trace_of, with_study }
import /src/study { Study }

const example_json: Str = embed "../../examples/ember.json"

fn link(from: Str, to: Str, watts_per_c: F64) -> Link { Link { from, to, watts_per_c } }

// Three seconds of a game, on a phone with just these links. It has a chip, a back and
// `more_stores`.
fn wired_study(links: List<Link>, more_stores: [(Str, Store)] = []) -> Study {
  var handset = one_speed_handset()
  handset.links = links
  for (name, store) in more_stores { handset.stores[name] = store }
  game_study(handset, [steady_phase(50, 10, 5, seconds: 3)])
}

fn expect_every_command_refuses(study_json: Str, message: Str) {
  with_study(study_json, () => {
    for command in [
      "compare study.json",
      "timeline study.json --scenario game",
      "trace study.json --governor g --scenario game",
      "tune study.json --governor g --vary max_watts=1",
    ] {
      expect run_command(command) == refusal(message)
    }
  })
}

test "every command refuses a link from a store to itself" with scenarios {
  expect_every_command_refuses(
    study.format(wired_study([link("chip", "back", 0.5), link("chip", "chip", 0.2)])),
    "handset.links[1]: runs from a store to itself",
  )
}

test "the example is refused with a link mistyped" with scenarios {
  var example = study.parse(example_json)
  example.handset.links[3].to = "board"
  expect_every_command_refuses(
    study.format(example),
    "handset.links[3]: runs from a store to itself",
  )
}

test "every command refuses a part that only a link of 0 ties to the case" with scenarios {
  var studied = wired_study(
    [link("chip", "back", 0.5), link("gpu", "chip", 0.0)],
    [("gpu", Store { joules_per_c: 0.5, air_watts_per_c: 0.1 })],
  )
  studied.handset.graphics.store = "gpu"
  expect_every_command_refuses(
    study.format(studied),
    "handset.graphics: no links above 0 W/°C join its store to the case",
  )
}

test "every command refuses a store of the case that only background heat warms" with scenarios {
  screen = Store { joules_per_c: 2.0, air_watts_per_c: 0.1, background_watts: 0.5, is_case: true }
  studied = wired_study(
    [link("chip", "back", 0.5), link("rim", "screen", 0.8)],
    [("rim", Store { joules_per_c: 1.0 }), ("screen", screen)],
  )
  expect_every_command_refuses(
    study.format(studied),
    "handset.stores.screen: no links above 0 W/°C join it to a part's store",
  )
}

test "the example is refused without the link to its screen" with scenarios {
  var example = study.parse(example_json)
  example.handset.links.retain(listed => listed.to != "screen")
  expect_every_command_refuses(
    study.format(example),
    "handset.stores.screen: no links above 0 W/°C join it to a part's store",
  )
}

test "every command refuses background heat that only a link of 0 ties to the case" with scenarios {
  backlight = Store { joules_per_c: 1.0, air_watts_per_c: 0.05, background_watts: 0.3 }
  studied = wired_study(
    [link("chip", "back", 0.5), link("backlight", "glass", 0.5), link("glass", "back", 0.0)],
    [("backlight", backlight), ("glass", Store { joules_per_c: 1.0 })],
  )
  expect_every_command_refuses(
    study.format(studied),
    "handset.stores.backlight: no links above 0 W/°C join its background heat to the case",
  )
}

test "the example is refused with a backlight that isn't linked" with scenarios {
  var example = study.parse(example_json)
  edit stores = example.handset.stores
  stores["screen"] = Store { joules_per_c: 21.0, air_watts_per_c: 0.12, is_case: true }
  stores["backlight"] = Store { joules_per_c: 1.0, air_watts_per_c: 0.01, background_watts: 0.55 }
  expect_every_command_refuses(
    study.format(example),
    "handset.stores.backlight: no links above 0 W/°C join its background heat to the case",
  )
}

test "every command refuses the way back of a link that's there" with scenarios {
  expect_every_command_refuses(
    study.format(wired_study([link("chip", "back", 0.5), link("back", "chip", 0.5)])),
    "handset.links[1]: an earlier link runs between the same two stores",
  )
}

test "every command refuses a second link, even if the first is of 0" with scenarios {
  ring: List<Link> = [
    link("chip", "back", 0.0),
    link("chip", "board", 0.5),
    link("board", "back", 0.5),
  ]
  studied =
    wired_study(ring + [link("chip", "back", 0.2)], [("board", Store { joules_per_c: 1.0 })])
  expect_every_command_refuses(
    study.format(studied),
    "handset.links[3]: an earlier link runs between the same two stores",
  )
}

test "the example is refused with a link listed both ways" with scenarios {
  var example = study.parse(example_json)
  example.handset.links.push(link("frame", "board", 0.5))
  expect_every_command_refuses(
    study.format(example),
    "handset.links[8]: an earlier link runs between the same two stores",
  )
}

test "every command refuses a panel on a store that has no air" with scenarios {
  panel = `"chip": {"joules_per_c": 1, "contact_watts_per_c": 0.5, "air_watts_per_c": 0.25},`

  // A study that `tune` saved has the 0 spelled out.
  air = each("", `"air_watts_per_c": 0,`, `"air_watts_per_c": -0.0,`)
  airless = edited(base_json, `"chip": {`, `"chip": {` + air)
  expect_every_command_refuses(
    edited(airless, `"cover": {`, `"cover": {` + panel),
    "handset.cover.chip: lies on a store whose air_watts_per_c is 0",
  )
}

test "the example is refused with a panel on its battery" with scenarios {
  var example = study.parse(example_json)
  edit cover = example.handset.cover
  cover["battery"] = cover.swap_remove("back") else panic("the example's back is covered")
  expect_every_command_refuses(
    study.format(example),
    "handset.cover.battery: lies on a store whose air_watts_per_c is 0",
  )
}

test "a link of 0, links that are written backward and a lone store are accepted" with scenarios {
  studied = wired_study(
    [link("back", "board", 0.5), link("chip", "back", 0.0), link("board", "chip", 0.4)],
    [
      ("board", Store { joules_per_c: 1.0 }),
      ("room", Store { joules_per_c: 1.0, air_watts_per_c: 1.0 }),
    ],
  )
  with_study(study.format(studied), () => {
    expect run_command("trace study.json --governor g --scenario game") == trace_of([
      "1,25.03,27.36,3.300,1.650,1000,500,0,50,0,0",
      "2,25.18,28.74,3.300,1.650,1000,500,0,50,0,0",
      "3,25.41,29.71,3.300,1.650,1000,500,0,50,0,0",
    ])
  })
}

test "a phone in two pieces that each have a part and a case is accepted" with scenarios {
  lid = Store { joules_per_c: 1.5, air_watts_per_c: 0.2, is_case: true }
  var studied = wired_study([link("chip", "back", 0.5)], [("lid", lid)])
  studied.handset.graphics.store = "lid"
  with_study(study.format(studied), () => {
    expect run_command("trace study.json --governor g --scenario game --cover") == trace_of([
      "1,25.62,25.85,3.300,1.650,1000,500,0,50,0,0",
      "2,26.17,26.26,3.300,1.650,1000,500,0,50,0,0",
      "3,26.65,26.65,3.300,1.650,1000,500,0,50,0,0",
    ])
  })
}

test "a ring, joined background heat, a lone store and a panel that cools are accepted"
    with scenarios {
  var studied = base_study()
  edit phone = studied.handset
  phone.stores["backlight"] = Store { joules_per_c: 1.0, background_watts: 0.3 }
  phone.stores["rim"] = Store { joules_per_c: 1.0, air_watts_per_c: 0.001 }
  phone.stores["stand"] = Store { joules_per_c: 1.0 }
  phone.links.append([
    link("backlight", "rim", 0.5),
    link("chip", "rim", 0.2),
    link("back", "rim", 0.3),
  ])
  phone.cover["rim"] = Panel { joules_per_c: 1.0, contact_watts_per_c: 0.5, air_watts_per_c: 0.25 }

  with_study(study.format(studied), () => {
    stdout = """
      game, open air
        governor  on time  late  dropped  charged Wh  swings  ripple °C  peak case °C
        steady      1,228   572        0        0.06       0        0.0          35.1
        burst       1,038   425      337        0.17       2        3.5          36.4

      game, cover
        governor  on time  late  dropped  charged Wh  swings  ripple °C  peak case °C
        steady      1,382   418        0        0.03       0        0.0          33.0
        burst       1,363   245      192        0.23       2        3.4          36.2

      Overall, with a case limit of 39 °C
        governor  missed frames  share  charged Wh
        steady              990  27.5%        0.09  safe
        burst             1,199  33.3%        0.40  safe

      Recommended: steady

      """
    expect run_command("compare study.json") == CommandResult { stdout }
  })
}
