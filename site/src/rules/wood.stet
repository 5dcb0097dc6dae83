// What a test strip says about its wood, and the top that the wood would make.
import json { Json }
import ./fit { Outline }
import ./quantities { Quantity }
import ./ranges { Range, is_under }
import ./readings { Measure, Reading, Readings, floats_keep_order, is_reading }

// For a bar that's free at both ends, this is 48π² over the fourth power of 4.73004, which is the
// root that gives its lowest note.
pub const free_bar = 0.94642

pub const strip_measures: List<Measure> = [
  :strip_length, :strip_width, :strip_thickness, :strip_weight, :strip_pitch,
]

// How far off each tool may be, either way. The ruler measures a strip's length, and the calipers
// its width and thickness.
pub data Tools is Json { ruler: Reading, calipers: Reading, scale: Reading, tuner: Reading }

fn Tools.error_in(self, measure: Measure) -> Reading? {
  match measure {
    :strip_length => @ruler
    :strip_width | :strip_thickness => @calipers
    :strip_weight => @scale
    :strip_pitch => @tuner
    else => none
  }
}

fn Tools.is_too_coarse_for(self, readings: Readings, measure: Measure) -> Bool {
  readings.get(measure) is some(reading) and @error_in(measure) is some(error) and reading <= error
}

// The strip's readings that are no larger than their tools' errors, and so could really be nothing.
pub fn Tools.too_coarse_for(self, readings: Readings) -> List<Measure> {
  claim every measure: Measure { result.has(measure) == @is_too_coarse_for(readings, measure) }
  claim if strip_of(readings) is some(strip) { result.is_empty() != is_too_coarse(self, strip) }

  prove every reading: Reading {
    every error: Reading { (F64(reading) - F64(error) <= 0.0) == (reading <= error) }
  } by {
    floats_keep_order(reading, error)
  }

  strip_measures.filter(measure => @is_too_coarse_for(readings, measure))
}

// These are in millimeters, grams and hertz.
pub data Strip { length: F64, width: F64, thickness: F64, weight: F64, pitch: F64 }

pub fn strip_of(readings: Readings) -> Strip? {
  claim (result is not none) == every measure in strip_measures { readings.has(measure) }
  claim if result is some(strip) {
    is_reading(strip.length, readings, :strip_length)
      and is_reading(strip.width, readings, :strip_width)
      and is_reading(strip.thickness, readings, :strip_thickness)
      and is_reading(strip.weight, readings, :strip_weight)
      and is_reading(strip.pitch, readings, :strip_pitch)
  }

  Strip {
    length: F64(try readings.get(:strip_length)),
    width: F64(try readings.get(:strip_width)),
    thickness: F64(try readings.get(:strip_thickness)),
    weight: F64(try readings.get(:strip_weight)),
    pitch: F64(try readings.get(:strip_pitch)),
  }
}

// Density is in kg/m³. Stiffness is Young's modulus along the grain, in GPa.
pub data Wood { density: F64, stiffness: F64 }

pub fn Strip.wood(self) -> Wood {
  density = @weight / (@length * @width * @thickness) * 1e6
  speed_squared = free_bar * (@pitch * @length * @length / @thickness / 1000.0).powi(2)
  Wood { density, stiffness: density * speed_squared / 1e9 }
}

// The speed of sound along the grain, in meters a second.
pub fn Wood.sound_speed(self) -> F64 { (@stiffness * 1e9 / @density).sqrt() }

// These limits are well outside real spruce, so they catch a wrong unit or a pitch an octave out.
fn Wood.is_like_spruce(self) -> Bool {
  250.0 <= @density <= 650.0 and 3500.0 <= @sound_speed() <= 7200.0
}

// Whose wood is unlike spruce. `strip` is one that's still being typed into a form.
pub type Suspect = favorite | billet | strip

// What to warn of beside this wood's figures, which is nothing if it's like spruce.
pub fn Wood.suspects_as(self, suspect: Suspect) -> List<Suspect> {
  if @is_like_spruce() { [] } else { [suspect] }
}

// The favorite's top, in millimeters and grams. If its wood is known from an offcut, `extremes` has
// that strip's `extreme_woods`. Figures that were typed are exact, and have none.
pub data Target {
  wood: Wood,
  extremes: List<Wood> = [],
  length: F64,
  width: F64,
  thickness: F64,
  weight: F64,
}

pub fn Target.suspects(self) -> List<Suspect> { @wood.suspects_as(:favorite) }

// The least and the most that a figure of the favorite's own wood could really be.
fn Target.limits(self, figure: fn(Wood) -> F64) -> Range {
  claim every extreme in @extremes { result.has_room_for(figure(extreme)) }

  if @extremes.is_empty() { return ranges.spanning(figure(@wood), []) }
  range_of(@wood, @extremes, figure)
}

pub fn Target.stiffness(self) -> Range {
  claim identical(result.best, @wood.stiffness)
  claim every extreme in @extremes { result.has_room_for(extreme.stiffness) }
  claim if @extremes.is_empty() { result.low == result.high }

  @limits(it => it.stiffness)
}

pub fn Target.thickness_in(self, wood: Wood) -> F64 { @thickness_if(@wood.stiffness, wood) }

// A plate's resistance to bending goes with its stiffness and the cube of its thickness.
pub fn Target.thickness_if(self, own_stiffness: F64, wood: Wood) -> F64 {
  @thickness * (own_stiffness / wood.stiffness).cbrt()
}

// The weight is scaled from that of the real top, so nothing is assumed about its shape.
pub fn Target.weight_in(self, wood: Wood, outline: Outline) -> F64 {
  area = F64(outline.length) * F64(outline.width) / (@length * @width)
  @weight * area * (wood.density / @wood.density) * (@thickness_in(wood) / @thickness)
}

// What a top of this outline would weigh in the favorite's own wood.
pub fn Target.own_weight(self, outline: Outline) -> F64 { @weight_in(@wood, outline) }

// The most that the error in the favorite's strip could move every weight, in percent, rounded up
// to a tenth. It's none for typed figures.
pub fn Target.weight_shift(self) -> F64? {
  if @extremes.is_empty() { return none }

  // Weights are scaled from the real top's, so they all rise if its wood is really lighter.
  share = @limits(it => @wood.density / it.density * (it.stiffness / @wood.stiffness).cbrt())
  ranges.rounded_up(100.0 * max(share.high - 1.0, 1.0 - share.low), :tenths)
}

// `thickness` and `weight` are those of the matching top. They come from two woods, and aren't to
// be shown without a warning of each that's in `suspects`.
pub data Estimate {
  density: Range,
  stiffness: Range,
  thickness: Range,
  weight: Range,
  suspects: List<Suspect>,
}

pub fn Estimate.range(self, quantity: Quantity) -> Range {
  match quantity {
    :weight => @weight
    :thickness => @thickness
    :density => @density
    :stiffness => @stiffness
  }
}

pub fn Estimate.wood(self) -> Wood { Wood { density: @density.best, stiffness: @stiffness.best } }

// Each range covers every reading being off by its tool's full error, in the worst direction.
// Only the thickness allows for the favorite's strip too, since that moves every weight alike.
// Returns none if a tool's error is as large as what it measured, since that leaves no limit.
pub fn estimate(strip: Strip, tools: Tools, target: Target, outline: Outline) -> Estimate? {
  claim (result is none) == is_too_coarse(tools, strip)
  claim if result is some(found) {
    identical(found.wood(), strip.wood())
      and identical(found.thickness.best, target.thickness_in(strip.wood()))
      and identical(found.weight.best, target.weight_in(strip.wood(), outline))
  }

  claim if result is some(found) {
    extreme_strips(strip, tools) is some(all)
      and every worst in all { found.covers(worst.wood(), target, outline) }
  }

  claim if result is some(found) {
    found.suspects.has(:favorite) != target.wood.is_like_spruce()
      and found.suspects.has(:billet) != strip.wood().is_like_spruce()
  }

  extremes = try extreme_woods(strip, tools)
  suspects = target.suspects() + strip.wood().suspects_as(:billet)
  estimate_within(strip.wood(), extremes, target, outline, suspects)
}

// The ranges that the favorite's own strip would get as a billet. It's none for typed figures.
pub fn Target.offcut_estimate(self, outline: Outline) -> Estimate? {
  // Its only wood is the favorite's, so no billet is in doubt.
  claim if result is some(own) {
    own.suspects.has(:favorite) != @wood.is_like_spruce() and not own.suspects.has(:billet)
  }

  if @extremes.is_empty() { return none }
  estimate_within(@wood, @extremes, self, outline, @suspects())
}

fn estimate_within(
  wood: Wood,
  extremes: [Wood],
  target: Target,
  outline: Outline,
  take suspects: List<Suspect>,
) -> Estimate {
  own = target.stiffness()
  thicknesses = extremes.map(it => target.thickness_if(own.low, it))
    + extremes.map(it => target.thickness_if(own.high, it))
  thickness = ranges.spanning(target.thickness_in(wood), thicknesses).padded()
  density = range_of(wood, extremes, it => it.density)
  stiffness = range_of(wood, extremes, it => it.stiffness)
  weight = range_of(wood, extremes, it => target.weight_in(it, outline))
  Estimate {
    density: density.widened_to(Quantity.density.precision),
    stiffness: stiffness.widened_to(Quantity.stiffness.precision),
    thickness: thickness.widened_to(Quantity.thickness.precision),
    weight: weight.widened_to(Quantity.weight.precision),
    suspects,
  }
}

pub spec fn is_too_coarse(tools: Tools, strip: Strip) -> Bool {
  strip.length - F64(tools.ruler) <= 0.0
    or strip.width - F64(tools.calipers) <= 0.0
    or strip.thickness - F64(tools.calipers) <= 0.0
    or strip.weight - F64(tools.scale) <= 0.0
    or strip.pitch - F64(tools.tuner) <= 0.0
}

// No way of having every tool off by its full error takes a figure out of its range.
pub proof fn worst_cases_are_in_range(
  strip: Strip,
  tools: Tools,
  target: Target,
  outline: Outline,
  worst: Strip,
) {
  require is_at_limits(worst, strip, tools)
  claim if estimate(strip, tools, target, outline) is some(found) {
    found.covers(worst.wood(), target, outline)
  }
}

pub proof fn worst_case_is_an_extreme(strip: Strip, tools: Tools, worst: Strip) {
  require is_at_limits(worst, strip, tools)
  claim if extreme_woods(strip, tools) is some(all) {
    any extreme in all { identical(extreme, worst.wood()) }
  }
}

// The error in the favorite's strip is in no weight range, so it can't make a close call.
pub proof fn offcut_only_widens_thickness(
  strip: Strip,
  tools: Tools,
  target: Target,
  outline: Outline,
) {
  claim if estimate(strip, tools, target, outline) is some(found)
      and estimate(strip, tools, Target { ..target, extremes: [] }, outline) is some(exact) {
    identical(found, Estimate { ..exact, thickness: found.thickness })
  }
}

// Whether the favorite's wood is known from this strip, as measured with these tools.
pub spec fn Target.is_from(self, offcut: Strip, tools: Tools) -> Bool {
  identical(@wood, offcut.wood()) and identical(some(@extremes), extreme_woods(offcut, tools))
}

// Whether every range takes in the figure that this wood would have.
pub spec fn Estimate.covers(self, wood: Wood, target: Target, outline: Outline) -> Bool {
  @density.has_room_for(wood.density)
    and @stiffness.has_room_for(wood.stiffness)
    and @thickness.has_room_for(target.thickness_if(target.stiffness().low, wood))
    and @thickness.has_room_for(target.thickness_if(target.stiffness().high, wood))
    and @weight.has_room_for(target.weight_in(wood, outline))
}

// Whether each of the five readings is off by its own tool's full error, one way or the other.
pub spec fn is_at_limits(worst: Strip, strip: Strip, tools: Tools) -> Bool {
  is_at_limit(worst.length, strip.length, tools.ruler)
    and is_at_limit(worst.width, strip.width, tools.calipers)
    and is_at_limit(worst.thickness, strip.thickness, tools.calipers)
    and is_at_limit(worst.weight, strip.weight, tools.scale)
    and is_at_limit(worst.pitch, strip.pitch, tools.tuner)
}

spec fn is_at_limit(worst: F64, reading: F64, error: Reading) -> Bool {
  identical(worst, reading - F64(error)) or identical(worst, reading + F64(error))
}

// An error moves density and stiffness together, so both their ranges can overlap while no pair is
// in reach of both strips. Each of these figures is blind to one kind of error, and together their
// ranges fence in just the pairs that a strip can reach.
pub type Fence = without_pitch | without_weight_or_width | without_thickness | without_length

pub fn Fence.figure(self, wood: Wood) -> F64 {
  match self {
    :without_pitch => wood.density
    :without_weight_or_width => wood.stiffness / wood.density
    :without_thickness => wood.density.powi(3) / wood.stiffness
    :without_length => wood.density.powi(3) * wood.stiffness
  }
}

// Whether a wood lies between two of a strip's extremes, by this fence's figure.
pub spec fn Fence.holds(self, wood: Wood, extremes: [Wood]) -> Bool {
  (any least in extremes { is_under(@figure(least), @figure(wood)) })
    and any most in extremes { is_under(@figure(wood), @figure(most)) }
}

// Whether some one wood is allowed both by this strip and by what's known of the favorite's, with
// every reading on either within its tool's error. Any two strips' fences run parallel, so their
// woods are apart only if one fence parts them. A strip that has no estimate matches nothing.
pub fn could_match(strip: Strip, tools: Tools, target: Target) -> Bool {
  claim every common: Wood {
    if extreme_woods(strip, tools) is some(all) and every fence: Fence {
      fence.holds(common, all) and fence.holds(common, target.extremes)
    } {
      result
    }
  }

  extremes = extreme_woods(strip, tools) else return false
  wood = strip.wood()
  Fence.all.all(fence => meets(wood, extremes, target, fence))
}

fn meets(wood: Wood, extremes: [Wood], target: Target, fence: Fence) -> Bool {
  claim every common: Wood {
    if fence.holds(common, extremes) and fence.holds(common, target.extremes) { result }
  }

  its = range_of(wood, extremes, it => fence.figure(it))
  hers = target.limits(it => fence.figure(it))
  proof fence_is_in_range(fence, extremes, its)
  proof fence_is_in_range(fence, target.extremes, hers)
  its.overlaps(hers)
}

proof fn fence_is_in_range(fence: Fence, extremes: [Wood], range: Range) {
  require every extreme in extremes { range.has_room_for(fence.figure(extreme)) }
  claim every wood: Wood {
    if fence.holds(wood, extremes) { range.has(fence.figure(wood)) }
  }

  prove every bound: F64 {
    every value: F64 { range.has_room_beside(bound, value) }
  }
}

fn range_of(wood: Wood, extremes: [Wood], figure: fn(Wood) -> F64) -> Range {
  claim identical(result.best, figure(wood))
  claim every extreme in extremes { result.has_room_for(figure(extreme)) }

  ranges.spanning(figure(wood), extremes.map(figure)).padded()
}

// The wood that a strip would be of, for each way of having every tool off by its full error.
pub fn extreme_woods(strip: Strip, tools: Tools) -> List<Wood>? {
  claim (result is none) == is_too_coarse(tools, strip)
  claim every worst: Strip {
    if result is some(all) and is_at_limits(worst, strip, tools) {
      all.size == 32 and identical(all[way_of(worst, strip, tools)], worst.wood())
    }
  }

  (try extreme_strips(strip, tools)).map(extreme => extreme.wood())
}

// All 32 ways for five readings to be at one limit or the other. Each figure only rises or only
// falls with a reading, so its own limits are among these. Working from whole strips matters,
// because a wrong thickness moves density and stiffness together, and cancels out of the weight.
fn extreme_strips(strip: Strip, tools: Tools) -> List<Strip>? {
  claim (result is none) == is_too_coarse(tools, strip)
  claim if result is some(all) {
    every extreme in all { is_at_limits(extreme, strip, tools) }
  }

  claim every worst: Strip {
    if result is some(all) and is_at_limits(worst, strip, tools) {
      all.size == 32 and identical(all[way_of(worst, strip, tools)], worst)
    }
  }

  extremes = List.filled_by(32, way => Strip {
    length: off_by(strip.length, tools.ruler, way & 1),
    width: off_by(strip.width, tools.calipers, way & 2),
    thickness: off_by(strip.thickness, tools.calipers, way & 4),
    weight: off_by(strip.weight, tools.scale, way & 8),
    pitch: off_by(strip.pitch, tools.tuner, way & 16),
  })

  least = extremes[0]
  sizes = [least.length, least.width, least.thickness, least.weight, least.pitch]
  if sizes.any(size => size <= 0.0) { return none }
  extremes
}

fn off_by(reading: F64, error: Reading, bit: Int) -> F64 {
  if bit == 0 { reading - F64(error) } else { reading + F64(error) }
}

// Where a strip whose readings are all at their limits comes among the 32.
spec fn way_of(worst: Strip, strip: Strip, tools: Tools) -> Int {
  (if identical(worst.length, strip.length - F64(tools.ruler)) { 0 } else { 1 })
    + (if identical(worst.width, strip.width - F64(tools.calipers)) { 0 } else { 2 })
    + (if identical(worst.thickness, strip.thickness - F64(tools.calipers)) { 0 } else { 4 })
    + (if identical(worst.weight, strip.weight - F64(tools.scale)) { 0 } else { 8 })
    + (if identical(worst.pitch, strip.pitch - F64(tools.tuner)) { 0 } else { 16 })
}
