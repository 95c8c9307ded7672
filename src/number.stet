// Plain decimal numbers of any length, as they're typed on the command line. Nothing is rounded.
import big { Integer }

// The number is units / 10^places. It has the fewest places that it can, so `==` compares values.
pub type Number { units: Integer, places: Size }

pub Number is Equal

// Reads digits, which may have a minus sign before them and a point between them.
pub fn Number.read(text: Str) -> Number? {
  (whole, fraction) = text.cut('.')
  if not is_digits(whole.trim_prefix("-")) { return none }
  if fraction is some(digits) and not is_digits(digits) { return none }

  decimals = fraction else ""
  units =
    Integer.parse_decimal("{whole}{decimals}", max_digits: text.size) else panic("those are digits")
  shortest(units, decimals.size)
}

// The shortest decimal that reads as this finite float, which is how a study would have written it.
pub fn Number.of_float(value: F64) -> Number {
  Number.read(value.without_exponent()) else panic("the float is finite")
}

fn is_digits(text: Str) -> Bool {
  not text.is_empty() and text.bytes.all(byte => byte.is_digit())
}

fn shortest(units: Integer, places: Size) -> Number {
  if units.is_zero() { return Number { units, places: 0 } }
  digits = units.decimal()
  var zeros = 0
  while zeros < places and digits[digits.size - 1 - zeros] == '0' { zeros += 1 }
  Number { units: floor_div(units, power_of_ten(zeros)), places: places - zeros }
}

pub Number is Shown {
  fn text(self) -> Text {
    sign = if @is_negative() { "-" } else { "" }
    digits = @units.abs().decimal().pad_start(@places + 1, '0')
    point = digits.size - @places
    if @places == 0 { "{sign}{digits}" } else { "{sign}{digits[..point]}.{digits[point..]}" }
  }
}

pub fn Number.is_negative(self) -> Bool { @units.negative }

pub fn Number.minus(self, other: Number) -> Number {
  places = max(@places, other.places)
  shortest(@units_at(places).sub(other.units_at(places)), places)
}

// The highest float whose shortest decimal is at most this number. It's none if the number is
// beyond a float's range.
pub fn Number.float_at_most(self) -> F64? {
  nearest = try "{self}".to_float()
  is_above = @minus(Number.of_float(nearest)).is_negative()
  if is_above { nearest.nextafter(-F64.infinity()) } else { nearest }
}

// The fewest thousandths that add up to at least this number. It's none if an Int can't hold them.
pub fn Number.thousandths_at_least(self) -> Int? {
  floor_div(@units.mul_int(-1000), power_of_ten(@places)).neg().to_int()
}

fn Number.units_at(self, places: Size) -> Integer { @units.mul(power_of_ten(places - @places)) }

fn power_of_ten(exponent: Size) -> Integer { Integer.from_int(10).pow(exponent) }

fn floor_div(dividend: Integer, divisor: Integer) -> Integer {
  dividend.div_rounded(divisor, :floor) else panic("the divisor is above 0")
}

pub type ListError = unreadable(Text) | step_not_above_zero(Text) | backward(Text) | too_many

// Reads a list with commas, whose items are numbers or FROM:TO:STEP. A range is counted before it's
// written out, so a huge one costs nothing.
pub fn read_list(text: Str, max_count: Size) -> List<Number> {
  var numbers = List<Number>()
  for item in text.split(',') {
    parts = item.split(':').map(part => Number.read(part) else fail ListError.unreadable(item))
    match parts {
      [number] => numbers.push(number)
      [from, to, step] => numbers.append(count_up(item, from, to, step, max_count - numbers.size))
      else => fail ListError.unreadable(item)
    }

    if numbers.size > max_count { fail ListError.too_many }
  }

  numbers
}

fn count_up(item: Str, from: Number, to: Number, step: Number, max_count: Int) -> List<Number> {
  places = max(from.places, max(to.places, step.places))
  (first, stride) = (from.units_at(places), step.units_at(places))
  span = to.units_at(places).sub(first)
  if stride.sign() <= 0 { fail ListError.step_not_above_zero(item) }
  if span.negative { fail ListError.backward(item) }

  steps = floor_div(span, stride).to_int() else fail ListError.too_many
  if steps >= max_count { fail ListError.too_many }
  List.filled_by(steps + 1, i => shortest(first.add(stride.mul_int(i)), places))
}
