// A study is the command's input: a handset, the governors that compete, and the scenarios.
import json { Json }
import ./governor { Governor }
import ./handset { Handset }
import ./scenario { Scenario }
import ./usage { BadOption }
import ./wiring { Slip }

pub data Study { handset: Handset, governors: Map<Text, Governor>, scenarios: Map<Text, Scenario> }
  where not governors.is_empty(), "needs at least one governor",
    not scenarios.is_empty(), "needs at least one scenario"

pub Study is Json

// The study itself has a mistake.
pub data Invalid { message: Text }

// Unknown fields are refused, since a misspelled one would silently change the results.
pub fn parse(text: Str) -> Study {
  claim if succeeds { wiring.is_sound(result.handset) }

  study = json.decode_strict<Study>(text) catch e {
    fail Invalid { message: if e.path.is_empty() { "{e.reason}" } else { "{e.path}: {e.reason}" } }
  }

  study.handset.check_names() catch e {
    fail Invalid { message: "handset.{e.user}: there's no store named {json.quote(e.name)}" }
  }

  for name, entrant in study.governors {
    for zone in entrant.zones {
      if study.handset.sensors.has(zone.sensor()) { continue }
      fail Invalid {
        message: "governors.{name}: there's no sensor named {json.quote(zone.sensor())}",
      }
    }
  }

  wiring.check(study.handset) catch slip { fail Invalid { message: describe(slip) } }

  study
}

fn describe(slip: Slip) -> Text {
  match slip {
    :self_link(i) => "handset.links[{i}]: runs from a store to itself"
    :cut_off_part(role) => "handset.{role.name}: no links above 0 W/°C join its store to the case"
    :cut_off_case(name) => "handset.stores.{name}: no links above 0 W/°C join it to a part's store"
    :cut_off_heat(name) =>
      "handset.stores.{name}: no links above 0 W/°C join its background heat to the case"
    :second_link(i) => "handset.links[{i}]: an earlier link runs between the same two stores"
    :inner_panel(name) => "handset.cover.{name}: lies on a store whose air_watts_per_c is 0"
  }
}

// Returns text that `parse` reads as this very study.
pub fn format(study: Study) -> Text {
  claim json.means(result, study)

  json.pretty(json.encode(study)) + "\n"
}

// `after` has this governor last, and is otherwise just as `before` is.
pub spec fn adds_governor(after: Study, before: Study, name: Str, entrant: Governor) -> Bool {
  identical(after.handset, before.handset)
    and identical(after.scenarios, before.scenarios)
    and after.governors.keys().last() is some(last)
    and last == name
    and identical(after.governors.get(name), some(entrant))
    and every other: Text {
      if other != name {
        identical(after.governors.get(other), before.governors.get(other))
      }
    }
}

// An older governor of that name is left out.
pub fn Study.with_last_governor(self, name: Str, entrant: Governor) -> Study {
  claim adds_governor(result, self, name, entrant)

  var governors = copy @governors
  governors.retain((other, _) => other != name)
  governors[name] = entrant
  Study { ..self, governors }
}

pub fn Study.governor(self, name: Str) -> read Governor {
  @governors.get(name) else fail not_listed("governor", name, @governors.keys())
}

pub fn Study.scenario(self, name: Str) -> read Scenario {
  @scenarios.get(name) else fail not_listed("scenario", name, @scenarios.keys())
}

// Naming no scenario chooses them all.
pub fn Study.choose_scenarios(self, names: [Text]) -> Set<Text> {
  claim succeeds == every name in names { @scenarios.has(name) }
  claim if succeeds {
    every name, _ in @scenarios { result.has(name) == (names.is_empty() or names.has(name)) }
  }

  if names.is_empty() { return Set.of(@scenarios.keys()) }
  for name in names { _ = @scenario(name) }  // This refuses a name that the study doesn't have.
  Set.of(names)
}

fn not_listed(kind: Str, name: Str, names: [Text]) -> BadOption {
  BadOption { message: "there's no {kind} named {json.quote(name)}, only {names.join(", ")}" }
}
