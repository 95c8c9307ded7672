// Turns the options of `tune` into the governors that it tries.
import json
import ./governor { Governor }
import ./number { ListError, Number }
import ./setting { Change, Setting }
import ./usage { BadOption }

const max_combinations = 10_000

// `values` has one for each setting that's varied. A candidate with no governor is skipped.
pub data Candidate { values: List<Number?>, governor: Governor? }

// The first candidate is the governor as given, so a combination's position is its number.
pub data Sweep { settings: List<Text>, candidates: List<Candidate> }

data Axis { setting: Setting, values: List<Number> }

// Each item of `varied` is SETTING=VALUES.
pub fn plan(given: Governor, varied: [Text]) -> Sweep {
  var axes = List<Axis>(), count = 1
  for option in varied {
    axis = read_axis(given, option, max_values: max_combinations / count)
    if axes.any(earlier => earlier.setting.name == axis.setting.name) {
      fail refusal(axis.setting.name, "is varied twice")
    }

    count *= axis.values.size
    axes.push(axis)
  }

  var candidates: List<Candidate> = [
    Candidate { values: axes.map(axis => axis.setting.given), governor: given },
  ]
  for position in 0..count {
    changes = combination(axes, position)
    candidates.push(Candidate {
      values: changes.map(change => some(change.value)),
      governor: setting.apply(given, changes) catch _ { panic("each value has been checked") },
    })
  }

  Sweep { settings: axes.map(axis => axis.setting.name), candidates }
}

fn read_axis(given: Governor, option: Str, max_values: Size) -> Axis {
  (name, written) = option.cut('=')
  settings = setting.list(given)
  found = settings.first_where(each => each.name == name) else {
    names = settings.map(each => each.name).join(", ")
    fail BadOption { message: "the governor has no setting named {json.quote(name)}, only {names}" }
  }

  list = written else fail refusal(name, "needs values, as in {name}=VALUES")
  values = number.read_list(list, max_values) catch e { fail refusal(name, describe(e)) }
  for value in values {
    _ = setting.apply(given, [Change { setting: found, value }]) catch bad {
      fail refusal("{name}={value}", bad.reason)
    }
  }

  Axis { setting: found, values }
}

// The last axis changes fastest.
fn combination(axes: [Axis], position: Size) -> List<Change> {
  var changes = List<Change>(), rest = position
  for axis in reverse axes {
    changes.push(Change { setting: axis.setting, value: axis.values[rest % axis.values.size] })
    rest /= axis.values.size
  }

  changes.reversed()
}

fn describe(error: ListError) -> Text {
  match error {
    :unreadable(item) => "{json.quote(item)} isn't a plain decimal number or FROM:TO:STEP"
    :step_not_above_zero(item) => "the STEP of {item} must be above 0"
    :backward(item) => "the TO of {item} is below its FROM"
    :too_many => "makes more than {max_combinations.with_commas()} combinations"
  }
}

fn refusal(subject: Str, reason: Str) -> BadOption {
  BadOption { message: "--vary {subject}: {reason}" }
}
