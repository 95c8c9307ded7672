fn listed(text: Str, max_count: Size = 100) -> Text {
  read_list(text, max_count).map(number => "{number}").join(" ")
}

test "a number is shown as its shortest plain decimal" {
  expect listed("41.0,0.10,007,100,100.00,-0.050,-0,-0.00,0.000001")
    == "41 0.1 7 100 100 -0.05 0 0 0.000001"
  long = "1{"0".repeat(6000)}.{"0".repeat(6000)}1"
  expect listed(long) == long
}

test "only plain decimals and ranges of them are read" {
  item = each("|-|.|.5|5.|-.5|+5|--5|5-|1.-5|1.2.3|1e3|0x1|1_0| 1|NaN|inf|٣".split('|').list())
  expect listed("1,{item}") fails ListError.unreadable(item)
  range = each("1:2", "1:2:", ":2:1", "1:2:1:1", "1:x:1")
  expect listed(range) fails ListError.unreadable(range)
}

test "a range counts up in exact decimals, and never passes its end" {
  expect listed("0.1:0.3:0.1") == "0.1 0.2 0.3"
  expect listed("36:40:1.5") == "36 37.5 39"
  expect listed("-1:0.99:0.5") == "-1 -0.5 0 0.5"
  expect listed("0:0.29999999999999999999999:0.1") == "0 0.1 0.2"
  expect listed("9,2:2:5,1:2:1,9") == "9 2 1 2 9"
}

test "a range needs a step above 0, and can't run backward" {
  item = each("1:2:0", "1:1:-0.0", "1:2:-1", "2:1:-1")
  expect listed(item) fails ListError.step_not_above_zero(item)
  expect listed("2:1.99:1") fails ListError.backward("2:1.99:1")
}

test "a list may have just as many numbers as there's room for" {
  expect listed(each("1,2,3", "1:3:1", "1,2:3:1", "1:2:1,3"), max_count: 3) == "1 2 3"
  expect listed(
    each("1,2,3,4", "1:4:1", "1,2:4:1", "1:3:1,4", "1:3:1,4:4:1"),
    max_count: 3,
  ) fails :too_many
  expect listed(each("0:9223372036854775807:1", "0:1:0.{"0".repeat(40)}1")) fails :too_many
}

test "a range matches counting in hundredths" (from: i16, span: u8, stride: u8) {
  step = Int(stride) + 1
  var expected = List<Text>(), at = Int(from)
  while at <= Int(from) + span {
    expected.push(hundredths(at))
    at += step
  }

  range = "{hundredths(from)}:{hundredths(Int(from) + span)}:{hundredths(step)}"
  expect listed(range, max_count: 256) == expected.join(" ")
}

fn hundredths(count: Int) -> Text { "{F64(count) / 100.0}" }
