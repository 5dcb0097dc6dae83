import ./helpers { request, target, tools_of }
import ./wood { Strip }

test "each figure is printed to its own place, with its unit" {
  expect Quantity.all.map(it => it.with_unit(12.3456))
    == ["12.3 g", "12.35 mm", "12 kg/m³", "12.3 GPa"]
}

test "a printed range is exactly the one that's compared" (weight: u8, pitch: u8, errors: [u8; 4]) {
  strip = Strip {
    length: 300.0,
    width: 25.0,
    thickness: 3.0,
    weight: 7.0 + F64(weight) / 64.0,
    pitch: 150.0 + F64(pitch) / 3.0,
  }

  found = wood.estimate(strip, tools_of(errors), target, request.outline)
    else panic("the strip is measurable")
  for quantity in Quantity.all {
    range = found.range(quantity)
    printed = quantity.span(range).split_text("–").filter_map(it => it.to_float())
    expect printed == [range.low, range.high]
  }
}
