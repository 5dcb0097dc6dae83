fn only(value: F64) -> Range { Range { low: value, best: value, high: value } }

fn ends(range: Range) -> (F64, F64) { (range.low, range.high) }

test "a range is rounded outward, and an end that's already round stays where it is" {
  expect ends(only(63.146).widened_to(:whole)) == (63.0, 64.0)
  expect ends(only(63.146).widened_to(:tenths)) == (63.1, 63.2)
  expect ends(only(63.146).widened_to(:hundredths)) == (63.14, 63.15)
  expect ends(only(63.1).widened_to(:tenths)) == (63.1, 63.1)
}

test "an end that's a hair past a printed digit goes on to the next one" {
  for (precision, places) in [(Precision.whole, 0), (:tenths, 1), (:hundredths, 2)] {
    for step in 1..2000 {
      digit = F64.from_decimal(step, -places)
      near = Range { low: digit.nextafter(0.0), best: digit, high: digit.nextafter(1e9) }
      expect ends(near.widened_to(precision))
        == (F64.from_decimal(step - 1, -places), F64.from_decimal(step + 1, -places))
      expect ends(only(digit).widened_to(precision)) == (digit, digit)
    }
  }
}
