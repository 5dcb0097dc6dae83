// What can be measured, and how a measurement is read from what someone typed.
import json { Json }
import unicode

// Measurements are exact decimals, so a billet that's just large enough isn't lost to rounding.
pub type Number = Decimal(3)

// The limit is ten meters or ten kilograms, which is far past any piece of an instrument.
pub type Allowance = Number where 0 <= it <= 10_000
pub type Reading = Number where 0 < it <= 10_000

pub table Measure | label: Str        | unit: Str {
  length          | "Billet length"   | "mm"
  width           | "Billet width"    | "mm"
  thick_edge      | "Thick edge"      | "mm"
  thin_edge       | "Thin edge"       | "mm"
  strip_length    | "Strip length"    | "mm"
  strip_width     | "Strip width"     | "mm"
  strip_thickness | "Strip thickness" | "mm"
  strip_weight    | "Strip weight"    | "g"
  strip_pitch     | "Ringing pitch"   | "Hz"
  top_length      | "Top length"      | "mm"
  top_width       | "Top width"       | "mm"
  top_thickness   | "Top thickness"   | "mm"
  top_weight      | "Top weight"      | "g"
  density         | "Density"         | "kg/m³"
  stiffness       | "Stiffness"       | "GPa"
}

pub Measure is Json

// A measurement that hasn't been taken has no entry. There is no default for any of them.
pub type Readings = Map<Measure, Reading>

// Whether a figure is the very one that was written down for this measure.
pub spec fn is_reading(figure: F64, readings: Readings, measure: Measure) -> Bool {
  readings.get(measure) is some(reading) and identical(figure, F64(reading))
}

// Nothing is lost by comparing a reading with a tool's error as floats.
pub proof fn floats_keep_order(a: Reading, b: Reading) {
  claim (F64(a) - F64(b) <= 0.0) == (a <= b)
}

pub fn missing(readings: Readings, wanted: [Measure]) -> List<Measure> {
  claim every measure: Measure {
    result.has(measure) == (wanted.has(measure) and not readings.has(measure))
  }

  wanted.filter(measure => not readings.has(measure))
}

pub table Misreading | advice: Str {
  not_a_number       | "Use a plain number with up to three decimals, such as 2.85."
  unclear_comma      | "That comma could mean thousands or decimals. Use a point, or leave it out."
  negative           | "It can't be negative."
  zero               | "It has to be more than 0."
  too_large          | "It can't be more than 10000."
}

// The number that a field's text spells, with a decimal point or a decimal comma. It's never
// rounded.
pub spec fn number_in(typed: Str) -> Number? { Number.read(unicode.trim(typed).replace(",", ".")) }

// Whether what's kept is just what was typed: nothing for a blank, and otherwise its own number.
pub spec fn is_as_typed(kept: Reading?, typed: Str) -> Bool {
  match kept {
    some(reading) => not unicode.trim(typed).is_empty() and number_in(typed) == reading
    none => unicode.trim(typed).is_empty()
  }
}

// Whether a field may be left like this.
pub spec fn is_acceptable(typed: Str) -> Bool {
  unicode.trim(typed).is_empty()
    or (number_in(typed) is some(number)
      and 0 < number <= 10_000
      and not could_be_thousands(unicode.trim(typed)))
}

// Takes a decimal point or a decimal comma.
pub fn read_allowance(typed: Str) -> Allowance {
  claim succeeds
    == (number_in(typed) is some(number)
      and 0 <= number <= 10_000
      and not could_be_thousands(unicode.trim(typed)))
  claim if succeeds { number_in(typed) == result }

  text = unicode.trim(typed)
  number = Number.read(text.replace(",", ".")) else fail Misreading.not_a_number
  if could_be_thousands(text) { fail Misreading.unclear_comma }
  if number < 0 { fail Misreading.negative }
  Allowance.of(number) else fail Misreading.too_large
}

pub fn could_be_thousands(text: Str, mark: Ascii = ',') -> Bool {
  (whole, some(rest)) = text.cut(mark) else return false
  rest.size == 3 and whole != "0"
}

pub fn read_required(typed: Str) -> Reading {
  claim if succeeds { number_in(typed) == result }

  Reading.of(read_allowance(typed)) else fail Misreading.zero
}

// A blank stays blank, and anything else has to be a measurement.
pub fn read_optional(typed: Str) -> Reading? {
  claim succeeds == is_acceptable(typed)
  claim if succeeds { is_as_typed(result, typed) }

  if unicode.trim(typed).is_empty() { return none }
  read_required(typed)
}

// Writes a number as a person would, without the zeros at the end of its decimals.
pub fn plain(number: Number) -> Text {
  var text = "{number}"
  while text.ends_with("0") { text.truncate(text.size - 1) }
  if text.ends_with(".") { text.truncate(text.size - 1) }
  text
}

// The text in a form's fields. A field that hasn't been touched has no entry.
pub type Typed = Map<Measure, Text>

pub fn typed_from(readings: Readings) -> Typed {
  claim every measure: Measure {
    match readings.get(measure) {
      some(reading) => result.get(measure) == plain(reading)
      none => not result.has(measure)
    }
  }

  var typed = Typed()
  for measure, reading in readings { typed[measure] = plain(reading) }
  typed
}

pub fn mistake_in(typed: Typed, measure: Measure) -> Misreading? {
  claim (result is none) == is_acceptable(typed.get(measure) else "")

  _ = read_optional(typed.get(measure) else "") catch mistake { return mistake }
  none
}

// Reads the fields that are wanted. One that's blank stays missing.
pub fn read_all(typed: Typed, wanted: [Measure]) -> Readings {
  claim succeeds == every measure in wanted { is_acceptable(typed.get(measure) else "") }
  claim if succeeds {
    every measure in wanted { is_as_typed(result.get(measure), typed.get(measure) else "") }
  }

  claim if succeeds {
    every measure, _ in result { wanted.has(measure) }
  }

  var readings = Readings()
  for measure in wanted {
    text = typed.get(measure) else continue
    if read_optional(text) is some(reading) { readings[measure] = reading }
  }

  readings
}
