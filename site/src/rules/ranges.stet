// A figure, with the least and the most that it could really be.
pub data Range { low: F64, best: F64, high: F64 } where low <= best and best <= high

// The narrowest range that has `best` and all the others.
pub fn spanning(best: F64, others: [F64]) -> Range {
  claim identical(result.best, best)
  claim every other in others { result.reaches(other) }
  claim result.low == best or others.has(result.low)
  claim result.high == best or others.has(result.high)

  var range = Range { low: best, best, high: best }
  for other in others {
    if other < range.low { range.low = other }
    if other > range.high { range.high = other }
  }

  range
}

pub fn Range.has(self, value: F64) -> Bool { @low <= value <= @high }

// The same as `has`, but for a NaN, which the prover can't rule out of a cube root.
pub spec fn Range.reaches(self, value: F64) -> Bool { value.is_nan() or @low <= value <= @high }

// Ranges that only touch overlap too, since both could be that one value.
pub fn Range.overlaps(self, other: Range) -> Bool {
  claim result == (@has(other.low) or other.has(@low))

  @low <= other.high and other.low <= @high
}

// The floats' own rounding is at its worst, 3 parts in 100 million, where a reading is only just
// larger than its tool's error.
pub const slack = 1e-7

pub spec fn Range.has_room_for(self, value: F64) -> Bool {
  @reaches(value)
    and if 1e-40 <= value <= 1e40 {
      @low <= value * (1.0 - slack) and value * (1.0 + slack) <= @high
    }
}

// Whether `a` is no more than `b`, to well within the slack that a range leaves.
pub spec fn is_under(a: F64, b: F64) -> Bool {
  1e-40 <= a <= 1e40 and 1e-40 <= b <= 1e40 and a <= b * (1.0 + 1e-9)
}

// Room for `bound` is room for any value that's on the inner side of it.
pub spec fn Range.has_room_beside(self, bound: F64, value: F64) -> Bool {
  if @has_room_for(bound) {
    (if is_under(bound, value) { @low <= value }) and if is_under(value, bound) { value <= @high }
  }
}

// Leaves room for the floats' own rounding.
pub fn Range.padded(self) -> Range {
  claim identical(result.best, @best)
  claim every value: F64 {
    if @reaches(value) { result.has_room_for(value) }
  }

  spanning(@best, [@low, @high, @low * (1.0 - slack), @high * (1.0 + slack)])
}

// The decimal place that a figure is printed to.
pub table Precision | places: Int | per_unit: F64 {
  whole             | 0           | 1.0
  tenths            | 1           | 10.0
  hundredths        | 2           | 100.0
}

// Moves both ends outward to the decimal place that's printed. Ranges then overlap just when their
// printed figures do, and a printed range is never narrower than the real one.
pub fn Range.widened_to(self, precision: Precision) -> Range {
  claim identical(result.best, @best)
  claim result.low <= @low and @high <= result.high

  // Nor does it make a close call of more than one printed digit.
  claim if @low.abs() <= 1e9 { (@low - result.low) * precision.per_unit <= 1.001 }
  claim if @high.abs() <= 1e9 { (result.high - @high) * precision.per_unit <= 1.001 }

  Range { low: rounded_down(@low, precision), best: @best, high: rounded_up(@high, precision) }
}

fn rounded_down(value: F64, precision: Precision) -> F64 {
  claim value.is_nan() or result <= value
  claim if value.abs() <= 1e9 { (value - result) * precision.per_unit <= 1.001 }

  // The product can round onto a whole step or off it, so `floor` could be a step out either way.
  nearest = (value * precision.per_unit).round()
  if nearest / precision.per_unit <= value { return nearest / precision.per_unit }

  // If the value is so huge that a step back makes no difference, it has no decimals to lose.
  min((nearest - 1.0) / precision.per_unit, value)
}

pub fn rounded_up(value: F64, precision: Precision) -> F64 {
  claim value.is_nan() or result >= value
  claim if value.abs() <= 1e9 { (result - value) * precision.per_unit <= 1.001 }

  nearest = (value * precision.per_unit).round()
  if nearest / precision.per_unit >= value { return nearest / precision.per_unit }
  max((nearest + 1.0) / precision.per_unit, value)
}
