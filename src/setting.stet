// The numbers of a governor that can be tuned. They're changed in its JSON, which is then read just
// as a study's is, so the same values are accepted, and mean the same.
import json { Tree }
import ./governor { Governor }
import ./number { Number }

const own_names: List<Text> = ["period_ms", "max_watts", "headroom_percent"]

// `given` is none for a setting that the governor leaves out, and that has no default.
pub type Setting { pub readonly name: Text, pub readonly given: Number?, path: List<Text> }

pub data Change { setting: read Setting, value: Number }

pub data BadValue { reason: Text }

// Every setting that this governor can have.
pub fn list(governor: Governor) -> List<Setting> {
  tree = tree_of(governor)
  var settings =
    own_names.map(name => Setting { name, given: number_at(tree.at(name)), path: [name] })
  settings.append(numbers_in(tree.at("sharing"), "sharing", ["sharing"]))
  for i, written in tree.list_at("zones") else [] {
    settings.append(numbers_in(written.root(), "zones[{i}]", ["zones", "{i}"]))
  }

  settings
}

fn numbers_in(object: json.Node, name: Str, path: List<Text>) -> List<Setting> {
  members = object.as_object() else panic("a zone and a way of sharing are objects")
  members.filter_map(member => {
    given = try number_at(member.value)
    Setting { name: "{name}.{member.name}", given, path: path + [Text(member.name)] }
  })
}

fn number_at(node: json.Node) -> Number? { node.as_float().map(Number.of_float) }

// Returns none if the changes, once all are made, leave a zone's release_c at or above its trip_c.
// Fails if a study would refuse a value by itself. With several changes, a zone that's crossed may
// be met first, so check each value alone.
pub fn apply(governor: Governor, changes: [Change]) -> Governor? {
  var tree = tree_of(governor)
  for change in changes {
    value = json.Number.of("{change.value}") else panic("a shortest plain decimal is JSON")
    if not tree.put_at(change.setting.path.map(step => step[..]), :number(value)) {
      panic("the setting is this governor's")
    }
  }

  json.decode_strict<Governor>(tree.json()) catch e {
    if changes.any(change => change.setting.name == e.path) {
      fail BadValue { reason: "{e.reason}" }
    }

    // A fault in the zone that holds a setting, and in none of its numbers, is a crossed zone.
    // That's the only rule about two numbers, and it's tested after their ranges.
    if not changes.any(change => change.setting.name.starts_with("{e.path}.")) {
      panic("the rest of the governor is sound")
    }

    return none
  }
}

fn tree_of(governor: Governor) -> Tree {
  Tree.read_json(json.encode(governor)) else panic("what's encoded is JSON")
}
