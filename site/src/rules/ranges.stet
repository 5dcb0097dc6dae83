// A figure, with the least and the most that it could really be.
pub data Range { low: F64, best: F64, high: F64 } where low <= best and best <= high

// The narrowest range that has `best` and all the others.
pub fn spanning(best: F64, others: [F64]) -> Range {
  var range = Range { low: best, best, high: best }
  for other in others {
    if other < range.low { range.low = other }
    if other > range.high { range.high = other }
  }

  range
}

pub fn Range.has(self, value: F64) -> Bool { @low <= value <= @high }

// Ranges that only touch overlap too, since both could be that one value.
pub fn Range.overlaps(self, other: Range) -> Bool {
  claim result == (@has(other.low) or other.has(@low))

  @low <= other.high and other.low <= @high
}

// Moves both ends outward to the decimal place that's printed. Ranges then overlap just when their
// printed figures do, and a printed range is never narrower than the real one.
pub fn Range.widened_to(self, places: Int) -> Range {
  steps = F64(10.pow(places))
  spanning(@best, [(@low * steps).floor() / steps, (@high * steps).ceil() / steps])
}
