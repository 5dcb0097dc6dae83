test "a measurement may have a decimal point or a decimal comma" {
  expect read_optional(" 2.85 ") == 2.85
  expect read_optional("2,85") == 2.85
  expect read_optional("0,005") == 0.005
  expect read_optional(".5") == 0.5
  expect read_optional("10000") == 10_000
}

test "a blank is not a zero" {
  expect read_optional("") is none
  expect read_optional(" \u{a0}") is none
  expect read_optional("0") fails Misreading.zero
  expect read_allowance("0") == 0
  expect read_allowance("") fails Misreading.not_a_number
}

test "a doubtful entry is refused, and never rounded or guessed" {
  expect read_optional("1,200") fails Misreading.unclear_comma
  expect read_optional("2.8512") fails Misreading.not_a_number
  expect read_optional("12 mm") fails Misreading.not_a_number
  expect read_optional("-3") fails Misreading.negative
  expect read_optional("10000.001") fails Misreading.too_large
}

test "a number is written without spare zeros" {
  expect [plain(450), plain(2.8), plain(0.005), plain(0)] == ["450", "2.8", "0.005", "0"]
}

test "whatever is written reads back the same" (reading: Reading) {
  expect read_optional(plain(reading)) == reading
}

type Whole = Int where 0 <= it <= 9999
type Hundredths = Int where 1 <= it <= 99

test "the digits that are typed are the number that's read" (whole: Whole, decimals: Hundredths) {
  for mark in [".", ","] {
    expect read_required(" {whole}{mark}{decimals.zero_pad(2)} ").units
      == whole * 1000 + decimals * 10
  }

  expect read_required("{whole}.{decimals.zero_pad(3)}").units == whole * 1000 + decimals
  expect read_allowance("{whole}").units == whole * 1000
}

test "a form that's opened and saved keeps every reading" (readings: Readings) {
  expect read_all(typed_from(readings), Measure.all) == readings
}
