import math
import ./helpers { Off, request, target, tools_of }
import ./instruments

const violin = request.outline
const tools = request.tools
const strip = Strip { length: 300.0, width: 25.0, thickness: 3.0, weight: 9.0, pitch: 188.0 }

test "a steel bar's note gives the textbook stiffness of steel" {
  // A bar of 200 GPa and 7850 kg/m³ rings at 1.028 × 0.01 × 5047.5 / 0.25 = 207.55 Hz.
  steel = Strip { length: 500.0, width: 20.0, thickness: 10.0, weight: 785.0, pitch: 207.55 }.wood()
  expect steel.density.is_near(7850.0, 1e-6) and steel.stiffness.is_near(200.0, 0.05)
  expect not steel.is_like_spruce()
}

test "a pitch that's an octave out doesn't pass for spruce" {
  expect strip.wood().is_like_spruce()
  expect not Strip { ..strip, pitch: 376.0 }.wood().is_like_spruce()
  expect not Strip { ..strip, pitch: 94.0 }.wood().is_like_spruce()
}

test "wood that's eight times as stiff is carved half as thick" {
  wood = Wood { density: 600.0, stiffness: 96.0 }
  expect target.thickness_in(wood).is_near(1.4, 1e-9)
  expect target.weight_in(wood, violin).is_near(48.0, 1e-9)
  expect target.weight_in(wood, Outline { ..violin, length: 445, width: 260 }).is_near(75.0, 1e-9)
}

test "the ranges are those of a worked example" {
  found = estimate(strip, tools, target, violin) else panic("the strip is measurable")
  expect (found.density.low, found.density.high) == (389.0, 411.0)
  expect (found.stiffness.low, found.stiffness.high) == (11.1, 13.0)
  expect (found.thickness.low, found.thickness.high) == (2.72, 2.87)
  expect (found.weight.low, found.weight.high) == (63.1, 64.7)
}

test "a strip's thickness has no say in the weight of the top" {
  thicker = Strip { ..strip, thickness: 3.5 }
  expect target.weight_in(thicker.wood(), violin)
    .is_near(target.weight_in(strip.wood(), violin), 1e-9)
}

test "a tool that's as coarse as its reading gives no estimate" {
  expect estimate(strip, Tools { ..tools, scale: 9 }, target, violin) is none
  expect estimate(strip, Tools { ..tools, calipers: 3 }, target, violin) is none
  expect estimate(strip, Tools { ..tools, scale: 8.999 }, target, violin) is not none
}

fn nudged(reading: Reading, error: Reading, off: Off) -> F64 {
  F64(reading.units * 100 + error.units * off.percent()) / 1e5
}

// The figures are worked out here from closed formulas, apart from the code that's being tested.
fn holds_the_truth(
  read: [Reading; 5],
  off: [Off; 5],
  given: Tools,
  favorite: Target,
  outline: Outline,
) -> Bool {
  measured = Strip {
    length: F64(read[0]),
    width: F64(read[1]),
    thickness: F64(read[2]),
    weight: F64(read[3]),
    pitch: F64(read[4]),
  }

  errors = [given.ruler, given.calipers, given.calipers, given.scale, given.tuner]
  found = estimate(measured, given, favorite, outline)
    else return List.filled_by(5, i => read[i] <= errors[i]).has(true)

  [length, width, depth, grams, hertz] =
    List.filled_by(5, i => nudged(read[i], errors[i], off[i])) else panic("there are five readings")

  density = 1e6 * grams / length / width / depth
  stiffness = 0.94642e-9 * grams * hertz.powi(2) * length.powi(3) / width / depth.powi(3)
  thickness = favorite.thickness * (favorite.wood.stiffness / stiffness).pow(1.0 / 3.0)
  volume = F64(outline.length) * F64(outline.width) * thickness
  own_volume = favorite.length * favorite.width * favorite.thickness
  found.density.has(density)
    and found.stiffness.has(stiffness)
    and found.thickness.has(thickness)
    and found.weight.has(favorite.weight * density * volume / favorite.wood.density / own_volume)
    and could_match(measured, given, Target { ..target, wood: Wood { density, stiffness } })
}

fn target_of(figures: [Reading; 6]) -> Target {
  Target {
    wood: Wood { density: F64(figures[0]), stiffness: F64(figures[1]) },
    length: F64(figures[2]),
    width: F64(figures[3]),
    thickness: F64(figures[4]),
    weight: F64(figures[5]),
  }
}

test "the true figures are in range, however the tools err within their limits" (
  read: [Reading; 5],
  off: [Off; 5],
) {
  expect holds_the_truth(read, off, tools, target, violin)
}

// A reading is its tool's error and a margin, so that there's nearly always an estimate.
test "the true figures are in range for any tools, favorite and outline" (
  margins: [Reading; 5],
  off: [Off; 5],
  given: Tools,
  figures: [Reading; 6],
  outline: Outline,
) {
  errors = [given.ruler, given.calipers, given.calipers, given.scale, given.tuner]
  var read = margins
  for i, error in errors { read[i] = Reading.of(error + margins[i]) else 10_000 }
  expect holds_the_truth(read, off, given, target_of(figures), outline)
}

// The ranges of real wood are narrow, so a slip that hides among absurd figures shows here.
test "the true figures of real spruce are in range, for tools from fine to coarse" (
  off: [Off; 5],
  sizes: [u8; 5],
  errors: [u8; 4],
  pattern: instruments.Pattern,
) {
  usual: [Reading; 5] = [250, 20, 2.4, 6, 150]
  var read = copy usual
  for i, size in sizes {
    read[i] = usual[i] + readings.Number.units(usual[i].units * Int(size) / 500)
  }

  expect holds_the_truth(read, off, tools_of(errors), target, pattern.outline)
}

test "a true figure isn't lost to the floats' own rounding" {
  finest = Tools { ruler: 0.001, calipers: 0.001, scale: 0.001, tuner: 0.001 }
  off: [Off; 5] = [:under, :under, :over, :under, :under]
  expect holds_the_truth([19.398, 0.051, 0.058, 0.051, 4.037], off, tools, target, violin)
  expect holds_the_truth([0.002; 5], off, finest, target_of([0.001; 6]), violin)

  coarsest = Tools { ruler: 9999.998, calipers: 9999.998, scale: 9999.998, tuner: 9999.998 }
  expect holds_the_truth([9999.999; 5], [:under; 5], coarsest, target, violin)
  expect holds_the_truth([9999.999; 5], off, coarsest, target, violin)
}

// Tries each length, and looks for a thickness that would give a strip of that wood both its pitch
// and its weight. The errors that it allows are `reach` times the tools' own.
fn has_explanation(other: Wood, given: Tools, reach: F64) -> Bool {
  (ruler, calipers) = (F64(given.ruler) * reach, F64(given.calipers) * reach)
  (scale, tuner) = (F64(given.scale) * reach, F64(given.tuner) * reach)
  speed = (other.stiffness * 1e9 / other.density).sqrt()
  for step in -200..=200 {
    length = strip.length + ruler * F64(step) / 200.0
    (per_hertz, per_gram) = (length * length / (1027.92 * speed), 1e6 / (other.density * length))
    thinnest = max(
      (strip.pitch - tuner) * per_hertz,
      (strip.weight - scale) / (strip.width + calipers) * per_gram,
    )
    thickest = min(
      (strip.pitch + tuner) * per_hertz,
      (strip.weight + scale) / (strip.width - calipers) * per_gram,
    )
    if max(thinnest, strip.thickness - calipers) <= min(thickest, strip.thickness + calipers) {
      return true
    }
  }

  false
}

test "a strip could be of a wood just when some errors of the tools would explain it" {
  for given in [tools, Tools { ruler: 2, calipers: 0.03, scale: 0.05, tuner: 1.5 }] {
    var (possible, impossible) = (0, 0)
    for density in 386..=414 {
      for tenths in 108..=134 {
        other = Wood { density: F64(density), stiffness: F64(tenths) / 10.0 }
        if could_match(strip, given, Target { ..target, wood: other }) {
          possible += 1
          expect has_explanation(other, given, 1.01)
        } else {
          impossible += 1
          expect not has_explanation(other, given, 0.999)
        }
      }
    }

    expect possible > 100 and impossible > 100
  }
}

// The logarithms of density and stiffness at each corner of a strip's errors, times `reach`.
fn corners(read: Strip, given: Tools, reach: F64) -> List<(F64, F64)> {
  values = [read.length, read.width, read.thickness, read.weight, read.pitch]
  errors = [given.ruler, given.calipers, given.calipers, given.scale, given.tuner]
  List.filled_by(32, way => {
    [length, width, depth, grams, hertz] = List.filled_by(5, i => {
      (values[i] + F64(errors[i]) * reach * F64(((way >> i) & 1) * 2 - 1)).ln()
    }) else panic("there are five readings")

    (grams - length - width - depth, grams + 2.0 * hertz + 3.0 * length - width - 3.0 * depth)
  })
}

// In logarithms, a strip's woods fill the shape that its corners span. Two such shapes meet unless
// all the steps from a corner of one to a corner of the other point within half a turn.
fn have_common_wood(a: Strip, b: Strip, given: Tools, reach: F64) -> Bool {
  (froms, tos) = (corners(a, given, reach), corners(b, given, reach))
  var angles = froms.flat_map(from => tos.map(to => (to.1 - from.1).atan2(to.0 - from.0)))
  angles.sort()
  angles.push(angles[0] + 2.0 * math.pi)
  List.filled_by(angles.size - 1, i => angles[i + 1] - angles[i]).all(gap => gap < math.pi)
}

fn with_offcut(offcut: Strip, given: Tools) -> Target {
  extremes = extreme_woods(offcut, given) else panic("the strip is measurable")
  Target { ..target, wood: offcut.wood(), extremes }
}

test "two strips match just when some one wood is allowed by both" {
  offcut = Strip { length: 280.0, width: 22.0, thickness: 2.8, weight: 6.9, pitch: 201.5 }
  given = each(tools, Tools { ruler: 2, calipers: 0.03, scale: 0.05, tuner: 1.5 })
  var (matches, misses) = (0, 0)
  for tenths in 84..=96 {
    for pitch in 174..=202 by 2 {
      other = Strip { ..strip, weight: F64(tenths) / 10.0, pitch: F64(pitch) }
      if could_match(other, given, with_offcut(offcut, given)) {
        matches += 1
        expect have_common_wood(other, offcut, given, 1.001)
      } else {
        misses += 1
        expect not have_common_wood(other, offcut, given, 0.999)
      }
    }
  }

  expect matches > 50 and misses > 50
}

fn strip_from(figure: fn(Int) -> F64) -> Strip {
  Strip {
    length: figure(0),
    width: figure(1),
    thickness: figure(2),
    weight: figure(3),
    pitch: figure(4),
  }
}

test "the thickness is in range for any two strips and tools, however absurd" (
  margins: [[Reading; 5]; 2],
  off: [[Off; 5]; 2],
  given: Tools,
) {
  errors = [given.ruler, given.calipers, given.calipers, given.scale, given.tuner]
  var (read, real) = (List<Strip>(), List<Wood>())
  for at, margin in margins {
    values: List<Reading> = List.filled_by(5, i => Reading.of(errors[i] + margin[i]) else 10_000)
    read.push(strip_from(i => F64(values[i])))
    real.push(strip_from(i => nudged(values[i], errors[i], off[at][i])).wood())
  }

  // Only a tool whose error is the largest reading leaves no room for a margin.
  if errors.has(10_000) { return }
  hers = with_offcut(read[0], given)
  found = estimate(read[1], given, hers, violin) else panic("the strip is measurable")
  expect found.thickness.has(2.8 * (real[0].stiffness / real[1].stiffness).pow(1.0 / 3.0))
  expect could_match(read[0], given, hers) and hers.offcut_estimate(violin) is not none
  expect hers.weight_shift() is some(shift) and shift > 0.0 and shift.is_finite()
}

test "an offcut's error widens the thickness, and leaves the other ranges as they were" (
  weight: u8,
  pitch: u8,
  errors: [u8; 4],
) {
  given = tools_of(errors)
  other = Strip { ..strip, weight: 7.0 + F64(weight) / 64.0, pitch: 150.0 + F64(pitch) / 3.0 }
  exact = estimate(other, given, Target { ..target, wood: strip.wood() }, violin)
    else panic("it's measurable")
  found = estimate(other, given, with_offcut(strip, given), violin) else panic("it's measurable")
  expect found == Estimate { ..exact, thickness: found.thickness }
  expect found.thickness.best == exact.thickness.best

  // It's the worst case of the two strips, and no wider than rounding makes it.
  (hers, its) = (corners(strip, given, 1.0), corners(other, given, 1.0))
  worst = hers.flat_map(own => its.map(it => 2.8 * ((own.1 - it.1) / 3.0).exp()))
  expect worst.all(it => found.thickness.has(it))
  expect worst.any(it => it < found.thickness.low + 0.01001)
  expect worst.any(it => it > found.thickness.high - 0.01001)
}

test "the favorite's own ranges are those that her strip would get as a billet" (
  errors: [u8; 4],
  pattern: instruments.Pattern,
) {
  hers = with_offcut(strip, tools_of(errors))
  expect hers.offcut_estimate(pattern.outline)
    == estimate(strip, tools_of(errors), hers, pattern.outline)
  expect target.offcut_estimate(pattern.outline) is none and target.weight_shift() is none
}

test "the favorite's own strip is never doubted as a billet" {
  hers = with_offcut(Strip { ..strip, pitch: 376.0 }, tools)
  expect hers.offcut_estimate(violin)?.suspects == some([Suspect.favorite])
}

test "the shift is the most that her strip's error moves a weight, rounded up to a tenth" (
  errors: [u8; 4],
) {
  (hers, other) = (with_offcut(strip, tools_of(errors)), Wood { density: 350.0, stiffness: 9.0 })
  shift = hers.weight_shift() else panic("she has a strip")
  moves = hers.extremes.map(real => {
    weight = Target { ..target, wood: real }.weight_in(other, violin)
    100.0 * (weight / hers.weight_in(other, violin) - 1.0).abs()
  })

  expect moves.all(it => it <= shift) and moves.any(it => it > shift - 0.1001)
}

test "with coarse tools, the weights can move further than her own band reaches, or less far" {
  // A scale that's 2 g out gives her a band of −16% to +15%, and moves the weights by −13.2% to
  // +19.2%. A tuner that's 40 Hz out gives −13% to +18%, and moves them by −15.5% to +14.7%.
  expect with_offcut(strip, Tools { ..tools, scale: 2 }).weight_shift() == 19.3
  expect with_offcut(strip, Tools { ..tools, tuner: 40 }).weight_shift() == 15.5
}

// The proof in true_figures.stet takes this on trust, for cubes from 1e-21 to 1e21.
test "a cube root is right to 14 digits" (digits: u32) {
  for exponent in -21..=21 {
    cube = (1.0 + F64(digits) / 4e8) * 10.0.powi(exponent)
    root = cube.cbrt()
    expect 1e-8 <= root <= 1e8
    expect cube * (1.0 - 1e-14) <= root * root * root <= cube * (1.0 + 1e-14)
  }
}
