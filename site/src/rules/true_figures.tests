import ./helpers { request, target }

test "a real favorite meets the proofs' conditions, by its figures or by its offcut" {
  offcut = Strip { length: 300.0, width: 25.0, thickness: 2.95, weight: 8.66, pitch: 193.0 }
  extremes = wood.extreme_woods(offcut, request.tools) else panic("the strip is measurable")
  hers = Target { ..target, wood: offcut.wood(), extremes }
  claim is_sensible_top(target) and is_sensible_top(hers)
  claim hers.is_from(offcut, request.tools) and is_sensible_reading(offcut, request.tools)
}
