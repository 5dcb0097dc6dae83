import ./helpers { request, target }

const violin = request.outline
const tools = request.tools
const strip = Strip { length: 300.0, width: 25.0, thickness: 3.0, weight: 9.0, pitch: 188.0 }

test "a steel bar's note gives the textbook stiffness of steel" {
  // A bar of 200 GPa and 7850 kg/m³ rings at 1.028 × 0.01 × 5047.5 / 0.25 = 207.55 Hz.
  steel = Strip { length: 500.0, width: 20.0, thickness: 10.0, weight: 785.0, pitch: 207.55 }.wood()
  expect steel.density.is_near(7850.0, 1e-6) and steel.stiffness.is_near(200.0, 0.05)
  expect not steel.is_like_spruce()
}

test "a pitch that's an octave out doesn't pass for spruce" {
  expect strip.wood().is_like_spruce()
  expect not Strip { ..strip, pitch: 376.0 }.wood().is_like_spruce()
  expect not Strip { ..strip, pitch: 94.0 }.wood().is_like_spruce()
}

test "wood that's eight times as stiff is carved half as thick" {
  wood = Wood { density: 600.0, stiffness: 96.0 }
  expect target.thickness_in(wood).is_near(1.4, 1e-9)
  expect target.weight_in(wood, violin).is_near(48.0, 1e-9)
  expect target.weight_in(wood, Outline { ..violin, length: 445, width: 260 }).is_near(75.0, 1e-9)
}

test "the ranges are those of a worked example" {
  found = estimate(strip, tools, target, violin) else panic("the strip is measurable")
  expect (found.density.low, found.density.high) == (389.0, 411.0)
  expect (found.stiffness.low, found.stiffness.high) == (11.1, 13.0)
  expect (found.thickness.low, found.thickness.high) == (2.72, 2.87)
  expect (found.weight.low, found.weight.high) == (63.1, 64.7)
}

test "a strip's thickness has no say in the weight of the top" {
  thicker = Strip { ..strip, thickness: 3.5 }
  expect target.weight_in(thicker.wood(), violin)
    .is_near(target.weight_in(strip.wood(), violin), 1e-9)
}

test "a tool that's as coarse as its reading gives no estimate" {
  expect estimate(strip, Tools { ..tools, scale: 9 }, target, violin) is none
  expect estimate(strip, Tools { ..tools, calipers: 3 }, target, violin) is none
  expect estimate(strip, Tools { ..tools, scale: 8.999 }, target, violin) is not none
}

type Percent = Int where -100 <= it <= 100

fn nudged(reading: Reading, error: Reading, percent: Percent) -> F64 {
  F64(reading) + F64(error) * (F64(percent) / 100.0)
}

test "the true figures are in range, however the tools err within their limits" (
  read: [Reading; 5],
  off: [Percent; 5],
) {
  measured = Strip {
    length: F64(read[0]),
    width: F64(read[1]),
    thickness: F64(read[2]),
    weight: F64(read[3]),
    pitch: F64(read[4]),
  }

  found = estimate(measured, tools, target, violin) else return
  truth = Strip {
    length: nudged(read[0], tools.ruler, off[0]),
    width: nudged(read[1], tools.calipers, off[1]),
    thickness: nudged(read[2], tools.calipers, off[2]),
    weight: nudged(read[3], tools.scale, off[3]),
    pitch: nudged(read[4], tools.tuner, off[4]),
  }.wood()

  expect found.density.has(truth.density) and found.stiffness.has(truth.stiffness)
  expect found.thickness.has(target.thickness_in(truth))
  expect found.weight.has(target.weight_in(truth, violin))
}

// Tries each length, and looks for a thickness that would give a strip of that wood both its pitch
// and its weight. The errors that it allows are `reach` times the tools' own.
fn has_explanation(other: Wood, given: Tools, reach: F64) -> Bool {
  (ruler, calipers) = (F64(given.ruler) * reach, F64(given.calipers) * reach)
  (scale, tuner) = (F64(given.scale) * reach, F64(given.tuner) * reach)
  speed = (other.stiffness * 1e9 / other.density).sqrt()
  for step in -200..=200 {
    length = strip.length + ruler * F64(step) / 200.0
    (per_hertz, per_gram) = (length * length / (1027.92 * speed), 1e6 / (other.density * length))
    thinnest = max(
      (strip.pitch - tuner) * per_hertz,
      (strip.weight - scale) / (strip.width + calipers) * per_gram,
    )
    thickest = min(
      (strip.pitch + tuner) * per_hertz,
      (strip.weight + scale) / (strip.width - calipers) * per_gram,
    )
    if max(thinnest, strip.thickness - calipers) <= min(thickest, strip.thickness + calipers) {
      return true
    }
  }

  false
}

test "a strip could be of a wood just when some errors of the tools would explain it" {
  for given in [tools, Tools { ruler: 2, calipers: 0.03, scale: 0.05, tuner: 1.5 }] {
    var (possible, impossible) = (0, 0)
    for density in 386..=414 {
      for tenths in 108..=134 {
        other = Wood { density: F64(density), stiffness: F64(tenths) / 10.0 }
        if could_be(strip, given, other) {
          possible += 1
          expect has_explanation(other, given, 1.01)
        } else {
          impossible += 1
          expect not has_explanation(other, given, 0.999)
        }
      }
    }

    expect possible > 100 and impossible > 100
  }
}
