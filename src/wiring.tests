import ./body { Body, Enclosure }
import ./fixtures { tiny_handset }
import ./handset { Level, Part, Store }
import ./setups { Setup }

fn link(from: Str, to: Str, watts_per_c: F64 = 0.5) -> Link { Link { from, to, watts_per_c } }

test "a part that gives off no heat still has to be joined to the case" {
  var handset = tiny_handset()
  handset.stores["battery"] = Store { joules_per_c: 1.0 }
  handset.charging.store = "battery"
  for edit level in handset.charging.levels { level.watts = 0 }
  expect check(handset) fails :cut_off_part(:charging)
  handset.links.push(link("back", "battery"))
  check(handset)
}

test "a lone store is accepted until it has the least background heat" {
  var handset = tiny_handset()
  handset.stores["lamp"] = Store { joules_per_c: 1.0, air_watts_per_c: 1.0 }
  check(handset)
  handset.stores["lamp"].background_watts = 0.001
  expect check(handset) fails :cut_off_heat("lamp")
}

test "the air and the cover join nothing" {
  var handset = tiny_handset()
  handset.links = []
  handset.stores["chip"].air_watts_per_c = 1.0
  handset.cover["chip"] = handset.cover["back"]
  expect check(handset) fails :cut_off_part(:computing)
}

test "the faintest air is enough for a panel, on a store that isn't of the case" {
  var handset = tiny_handset()
  handset.cover["chip"] = handset.cover["back"]
  handset.stores["chip"].air_watts_per_c = 1e-300
  check(handset)
}

test "a store of the case needs air to have a panel, too" {
  var handset = tiny_handset()
  handset.stores["back"].air_watts_per_c = 0.0
  expect check(handset) fails :inner_panel("back")
}

test "the faintest link joins, and one of 0 doesn't" {
  var handset = tiny_handset()
  handset.links = [link("chip", "back", 1e-300)]
  check(handset)
  handset.links = [link("chip", "back", each(0.0, -0.0))]
  expect check(handset) fails :cut_off_part(:computing)
}

test "a ring is accepted, and any of its links again is refused, either way and whatever it conducts" {
  var handset = tiny_handset()
  handset.stores["board"] = Store { joules_per_c: 1.0 }
  handset.links.append([link("back", "board"), link("board", "chip", 0.0)])
  check(handset)
  Link { from, to, .. } = copy handset.links[each(0..3)]
  watts_per_c = each(0.0, 0.5)
  handset.links.push(each(link(from, to, watts_per_c), link(to, from, watts_per_c)))
  expect check(handset) fails :second_link(3)
}

test "a long chain joins in whatever order it's listed, and any gap in it is found" {
  names = ["chip"] + List.filled_by(40, i => "s{i}") + ["back"]
  var handset = tiny_handset()
  for name in names[1..41] { handset.stores[name] = Store { joules_per_c: 1.0 } }
  handset.links = List.filled_by(41, i => {
    at = i * 17 % 41
    if i % 2 == 0 { link(names[at], names[at + 1]) } else { link(names[at + 1], names[at]) }
  })

  check(handset)
  _ = handset.links.remove(each(0..41))
  expect check(handset) fails :cut_off_part(:computing)
}

test "of several slips, the one that's named is the first in the order of Slip" {
  // Each slip that's added comes before all of those that are there already.
  var handset = tiny_handset()
  handset.cover["chip"] = handset.cover["back"]
  expect check(handset) fails :inner_panel("chip")
  handset.links.push(link("back", "chip"))
  expect check(handset) fails :second_link(1)
  handset.stores["lamp"] = Store { joules_per_c: 1.0, background_watts: 1 }
  expect check(handset) fails :cut_off_heat("lamp")
  handset.stores["lid"] = Store { joules_per_c: 1.0, is_case: true }
  expect check(handset) fails :cut_off_case("lid")
  handset.charging.store = "lamp"
  expect check(handset) fails :cut_off_part(:charging)
  handset.links.push(link("lid", "lid"))
  expect check(handset) fails :self_link(2)
}

// A made-up phone with four stores, and no link that's repeated or runs from a store to itself.
// About a quarter of its links conduct nothing, and half of its stores have no background heat.
fn made_up_handset(seed: u64) -> Handset {
  var handset = Setup(seed, :linked_once).handset
  for edit link in handset.links {
    if link.watts_per_c < 0.25 { link.watts_per_c = 0.0 }
  }

  for _, edit store in handset.stores {
    if store.background_watts < 0.15 { store.background_watts = 0 }
  }

  handset
}

// Whether the solver warms one store when a part in the other is the only source of heat.
fn warms(handset: Handset, enclosure: Enclosure, source: Str, target: Str) -> Bool {
  var probed = copy handset
  for _, edit store in probed.stores { store.background_watts = 0 }
  probed.computing = Part { store: source, levels: [Level { speed: 1, watts: 1 }] }
  probed.graphics.levels = [Level { speed: 1, watts: 0 }]
  probed.charging.levels = [Level { speed: 1, watts: 0 }]
  var heated = Body(probed, enclosure, 0.0)
  for _ in 0..10 { _ = heated.step([0, 0, 0], [1.0, 0.0, 0.0]) }
  heated.celsius(probed.store_index(target)) > 0.0
}

// Everything that's cut off, going by where heat really gets to and not by links.
fn slips_by_heat(handset: Handset, enclosure: Enclosure) -> List<Slip> {
  case = handset.stores.filter_map((name, store) => if store.is_case { name } else { none })
  var slips = List<Slip>()
  for role in Role.all {
    if not case.any(name => warms(handset, enclosure, handset.part(role).store, name)) {
      slips.push(:cut_off_part(role))
    }
  }

  for name in case {
    if not Role.all.any(role => warms(handset, enclosure, handset.part(role).store, name)) {
      slips.push(:cut_off_case(name))
    }
  }

  for source, store in handset.stores {
    if store.background_watts > 0
        and not case.any(name => warms(handset, enclosure, source, name)) {
      slips.push(:cut_off_heat(source))
    }
  }

  slips
}

fn slip_in(handset: Handset) -> Slip? {
  check(handset) catch slip { return slip }
  none
}

fn expect_check_follows_heat(handset: Handset) {
  for enclosure in Enclosure.all {
    slips = slips_by_heat(handset, enclosure)
    if slip_in(handset) is some(slip) { expect slips.has(slip) } else { expect slips.is_empty() }
  }
}

test "the first made-up phones are refused just where heat can't get through" {
  handsets = List.filled_by(200, seed => made_up_handset(u64(seed)))
  for handset in handsets { expect_check_follows_heat(handset) }
  expect handsets.count(handset => slip_in(handset) is none) >= 20
  expect handsets.count(handset => slip_in(handset) is some(:cut_off_part(_))) >= 20
  expect handsets.count(handset => slip_in(handset) is some(:cut_off_case(_))) >= 10
  expect handsets.count(handset => slip_in(handset) is some(:cut_off_heat(_))) >= 5
}

test "any made-up phone is refused just where heat can't get through" (seed: u64) {
  expect_check_follows_heat(made_up_handset(seed))
}
