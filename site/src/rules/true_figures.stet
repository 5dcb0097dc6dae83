// The proofs that a range holds the true figure, and that two strips of one wood match, wherever
// within their limits the tools err. None of this runs.
//
// An estimate only tries the strips whose readings are all at a limit. So for each figure, this
// finds two of those that the true strip lies between, and follows the floats' rounding throughout.
import ./assessment { Request }
import ./fit { Outline }
import ./likeness
import ./ranges { Range, is_under }
import ./ranking { Finalist }
import ./readings { Reading }
import ./wood { Fence, Strip, Target, Tools, Wood, free_bar }

// A billet of the favorite's own wood is called a match, with both strips misread.
pub proof fn same_wood_is_a_match(
  finalist: Finalist,
  strip: Strip,
  offcut: Strip,
  request: Request,
  target: Target,
  truth: Strip,
  her_truth: Strip,
) {
  spec (tools, outline) = (request.tools, request.outline)

  require identical(truth.wood(), her_truth.wood())
  require could_be_read_as(truth, strip, tools) and could_be_read_as(her_truth, offcut, tools)
  require identical(wood.strip_of(finalist.billet.readings), some(strip))
  require identical(wood.estimate(strip, tools, target, outline), some(finalist.estimate))
  require target.is_from(offcut, tools) and is_sensible_reading(offcut, tools)
  require is_sensible_reading(strip, tools) and is_sensible_top(target) and cube_roots_are_right()

  claim if likeness.is_match(finalist, target, request) returns matched { matched }

  // Both strips' ranges and fences hold the one true wood, so they all overlap.
  ranges_hold_the_truth(strip, tools, target, outline, truth, target.wood.stiffness)
  ranges_hold_the_truth(offcut, tools, target, outline, her_truth, target.wood.stiffness)
  prove every fence: Fence {
    is_fenced_in(truth, strip, tools, fence) and is_fenced_in(her_truth, offcut, tools, fence)
  } by {
    fence_holds_the_truth(strip, tools, truth, fence)
    fence_holds_the_truth(offcut, tools, her_truth, fence)
  }

  if wood.could_match(strip, tools, target) returns could { prove could }
  if target.offcut_estimate(outline) returns own {
    prove own is some(hers)
      and wood.estimate(offcut, tools, target, outline) is some(found)
      and identical(hers, wood.Estimate { ..found, suspects: hers.suspects })
  }
}

// The thickness holds with both strips misread. `her_truth` is the offcut as it really is.
pub proof fn thickness_holds_for_both_strips(
  strip: Strip,
  offcut: Strip,
  tools: Tools,
  target: Target,
  outline: Outline,
  truth: Strip,
  her_truth: Strip,
) {
  require could_be_read_as(truth, strip, tools) and could_be_read_as(her_truth, offcut, tools)
  require target.is_from(offcut, tools) and is_sensible_reading(offcut, tools)
  require is_sensible_reading(strip, tools) and is_sensible_top(target) and cube_roots_are_right()
  claim if wood.estimate(strip, tools, target, outline) is some(found) {
    found.thickness.has(Target { ..target, wood: her_truth.wood() }.thickness_in(truth.wood()))
  }

  spec limp = at_limits(offcut, tools, (:under, :over, :over, :under, :under))
  spec stiff = at_limits(offcut, tools, (:over, :under, :under, :over, :over))
  wood.worst_case_is_an_extreme(offcut, tools, limp)
  wood.worst_case_is_an_extreme(offcut, tools, stiff)
  stiffness_rises(limp, her_truth)
  stiffness_rises(her_truth, stiff)
  spec own = her_truth.wood().stiffness
  lies_between(target.stiffness(), limp.wood().stiffness, own, stiff.wood().stiffness)
  ranges_hold_the_truth(strip, tools, target, outline, truth, own)
}

// `her_stiffness` is the favorite's real one. For typed figures, it can only be the one typed.
pub proof fn ranges_hold_the_truth(
  strip: Strip,
  tools: Tools,
  target: Target,
  outline: Outline,
  truth: Strip,
  her_stiffness: F64,
) {
  require could_be_read_as(truth, strip, tools) and target.stiffness().has(her_stiffness)
  require is_sensible_reading(strip, tools) and is_sensible_top(target) and cube_roots_are_right()
  claim not wood.is_too_coarse(tools, strip)
  claim if wood.estimate(strip, tools, target, outline) is some(found) {
    found.density.has(truth.wood().density)
      and found.stiffness.has(truth.wood().stiffness)
      and found.thickness.has(target.thickness_if(her_stiffness, truth.wood()))
      and found.weight.has(target.weight_in(truth.wood(), outline))
  }

  // The limits are those of the length, width, thickness, weight and pitch.
  spec sparse = at_limits(strip, tools, (:over, :over, :over, :under, :under))
  spec light = at_limits(strip, tools, (:over, :over, :under, :under, :over))
  spec heavy = at_limits(strip, tools, (:under, :under, :under, :over, :under))
  spec limp = at_limits(strip, tools, (:under, :over, :over, :under, :under))
  spec stiff = at_limits(strip, tools, (:over, :under, :under, :over, :over))
  wood.worst_cases_are_in_range(strip, tools, target, outline, sparse)
  wood.worst_cases_are_in_range(strip, tools, target, outline, light)
  wood.worst_cases_are_in_range(strip, tools, target, outline, heavy)
  wood.worst_cases_are_in_range(strip, tools, target, outline, limp)
  wood.worst_cases_are_in_range(strip, tools, target, outline, stiff)
  density_rises(sparse, truth)
  density_rises(truth, heavy)
  stiffness_rises(limp, truth)
  stiffness_rises(truth, stiff)
  spec hers = target.stiffness()
  thickness_rises(target, (hers.low, stiff.wood()), (her_stiffness, truth.wood()))
  thickness_rises(target, (her_stiffness, truth.wood()), (hers.high, limp.wood()))
  weight_rises(light, truth, target, outline)
  weight_rises(truth, heavy, target, outline)
  if wood.estimate(strip, tools, target, outline) is some(found) {
    spec own = truth.wood()
    lies_between(found.density, sparse.wood().density, own.density, heavy.wood().density)
    lies_between(found.stiffness, limp.wood().stiffness, own.stiffness, stiff.wood().stiffness)
    lies_between(
      found.thickness,
      target.thickness_if(hers.low, stiff.wood()),
      target.thickness_if(her_stiffness, own),
      target.thickness_if(hers.high, limp.wood()),
    )
    lies_between(
      found.weight,
      target.weight_in(light.wood(), outline),
      target.weight_in(own, outline),
      target.weight_in(heavy.wood(), outline),
    )
  }
}

spec fn is_fenced_in(truth: Strip, strip: Strip, tools: Tools, fence: Fence) -> Bool {
  wood.extreme_woods(strip, tools) is some(all) and fence.holds(truth.wood(), all)
}

proof fn fence_holds_the_truth(strip: Strip, tools: Tools, truth: Strip, fence: Fence) {
  require could_be_read_as(truth, strip, tools) and is_sensible_reading(strip, tools)
  claim is_fenced_in(truth, strip, tools, fence)

  spec (least, most) = fence_limits(strip, tools, fence)
  wood.worst_case_is_an_extreme(strip, tools, least)
  wood.worst_case_is_an_extreme(strip, tools, most)
  match fence {
    :without_pitch => {
      density_rises(least, truth)
      density_rises(truth, most)
    }
    :without_weight_or_width => {
      speed_rises(least, truth)
      speed_rises(truth, most)
    }
    :without_thickness => {
      cube_over_stiffness_rises(least, truth)
      cube_over_stiffness_rises(truth, most)
    }
    :without_length => {
      cube_times_stiffness_rises(least, truth)
      cube_times_stiffness_rises(truth, most)
    }
  }
}

// The strips that give a fence's figure its least and its most.
spec fn fence_limits(strip: Strip, tools: Tools, fence: Fence) -> (Strip, Strip) {
  match fence {
    :without_pitch | :without_length => (
      at_limits(strip, tools, (:over, :over, :over, :under, :under)),
      at_limits(strip, tools, (:under, :under, :under, :over, :over)),
    )
    :without_weight_or_width => (
      at_limits(strip, tools, (:under, :over, :over, :under, :under)),
      at_limits(strip, tools, (:over, :under, :under, :over, :over)),
    )
    :without_thickness => (
      at_limits(strip, tools, (:over, :over, :under, :under, :over)),
      at_limits(strip, tools, (:under, :under, :under, :over, :under)),
    )
  }
}

// The conditions above are ones that real wood meets.
pub proof fn real_wood_is_sensible() {
  spec strip = Strip { length: 300.0, width: 25.0, thickness: 3.0, weight: 9.0, pitch: 188.0 }
  spec tools = Tools { ruler: 0.5, calipers: 0.05, scale: 0.05, tuner: 1 }
  spec spruce = Wood { density: 385.0, stiffness: 12.2 }
  spec top = Target { wood: spruce, length: 356.0, width: 208.0, thickness: 2.8, weight: 64.0 }

  claim is_sensible_reading(strip, tools)
    and could_be_read_as(Strip { ..strip, weight: 9.04, pitch: 187.5 }, strip, tools)
  claim if top.stiffness() returns _ { is_sensible_top(top) }
}

spec fn could_be_read_as(truth: Strip, strip: Strip, tools: Tools) -> Bool {
  is_within(truth.length, strip.length, tools.ruler)
    and is_within(truth.width, strip.width, tools.calipers)
    and is_within(truth.thickness, strip.thickness, tools.calipers)
    and is_within(truth.weight, strip.weight, tools.scale)
    and is_within(truth.pitch, strip.pitch, tools.tuner)
}

spec fn is_within(truth: F64, reading: F64, error: Reading) -> Bool {
  reading - F64(error) <= truth <= reading + F64(error)
}

// A proof about floats needs limits on them. These are far outside any real strip or top.
spec fn is_sensible(strip: Strip) -> Bool {
  10.0 <= strip.length <= 2000.0
    and 1.0 <= strip.width <= 200.0
    and 0.1 <= strip.thickness <= 100.0
    and 0.1 <= strip.weight <= 1000.0
    and 10.0 <= strip.pitch <= 10_000.0
}

spec fn is_sensible_reading(strip: Strip, tools: Tools) -> Bool {
  is_sensible(at_limits(strip, tools, (:under, :under, :under, :under, :under)))
    and is_sensible(at_limits(strip, tools, (:over, :over, :over, :over, :over)))
}

spec fn is_sensible_top(target: Target) -> Bool {
  1.0 <= target.wood.density <= 10_000.0
    and 0.1 <= target.stiffness().low <= target.wood.stiffness <= target.stiffness().high <= 1000.0
    and 1.0 <= target.length <= 10_000.0
    and 1.0 <= target.width <= 10_000.0
    and 0.1 <= target.thickness <= 100.0
    and 1.0 <= target.weight <= 10_000.0
}

// The prover can't look inside `cbrt`, so this is taken on trust, and tested.
spec fn cube_roots_are_right() -> Bool {
  every cube: F64 {
    if 1e-21 <= cube <= 1e21 { is_cube_root(cube.cbrt(), cube) }
  }
}

spec fn is_cube_root(root: F64, cube: F64) -> Bool {
  1e-8 <= root <= 1e8 and is_near(root * root * root, cube, 1e-14)
}

type Limit = under | over

spec fn at_limits(strip: Strip, tools: Tools, way: (Limit, Limit, Limit, Limit, Limit)) -> Strip {
  Strip {
    length: at_limit(strip.length, tools.ruler, way.0),
    width: at_limit(strip.width, tools.calipers, way.1),
    thickness: at_limit(strip.thickness, tools.calipers, way.2),
    weight: at_limit(strip.weight, tools.scale, way.3),
    pitch: at_limit(strip.pitch, tools.tuner, way.4),
  }
}

spec fn at_limit(reading: F64, error: Reading, limit: Limit) -> F64 {
  if limit == :under { reading - F64(error) } else { reading + F64(error) }
}

spec fn is_near(a: F64, b: F64, share: F64) -> Bool { b * (1.0 - share) <= a <= b * (1.0 + share) }

proof fn lies_between(range: Range, least: F64, truth: F64, most: F64) {
  require range.has_room_for(least) and range.has_room_for(most)
  require is_under(least, truth) and is_under(truth, most)
  claim range.has(truth)
}

proof fn density_rises(a: Strip, b: Strip) {
  require is_sensible(a) and is_sensible(b) and a.weight <= b.weight
  require a.length >= b.length and a.width >= b.width and a.thickness >= b.thickness
  claim is_under(a.wood().density, b.wood().density)
}

// Stiffness goes with this, in which no reading is both above and below the line.
spec fn rigidity(strip: Strip) -> F64 {
  (length, thickness) = (strip.length, strip.thickness)
  strip.weight * strip.pitch * strip.pitch * length * length * length
    / (strip.width * thickness * thickness * thickness)
}

proof fn stiffness_rises(a: Strip, b: Strip) {
  require is_sensible(a) and is_sensible(b)
  require a.weight <= b.weight and a.length <= b.length and a.pitch <= b.pitch
  require a.width >= b.width and a.thickness >= b.thickness
  claim is_under(a.wood().stiffness, b.wood().stiffness)
  claim is_limper(a.wood(), b.wood())

  times_cube_rises(a.weight * a.pitch * a.pitch, a.length, b.weight * b.pitch * b.pitch, b.length)
  times_cube_rises(b.width, b.thickness, a.width, a.thickness)

  // This holds exactly, even in floats. Stiffness then follows it to within their rounding.
  prove rigidity(a) <= rigidity(b)
  stiffness_follows_rigidity(a)
  stiffness_follows_rigidity(b)
}

spec fn is_limper(a: Wood, b: Wood) -> Bool {
  1e-17 <= a.stiffness <= 1e18
    and 1e-17 <= b.stiffness <= 1e18
    and a.stiffness <= b.stiffness * (1.0 + 1e-12)
}

proof fn stiffness_follows_rigidity(strip: Strip) {
  require is_sensible(strip)
  claim is_near(strip.wood().stiffness, 0.94642e-9 * rigidity(strip), 1e-13)
  claim 1e-17 <= strip.wood().stiffness <= 1e18 and 1e-3 <= strip.wood().density <= 2e9
}

// Each pair is a stiffness of the favorite's and a billet's wood.
proof fn thickness_rises(target: Target, a: (F64, Wood), b: (F64, Wood)) {
  require 0.1 <= target.thickness <= 100.0 and cube_roots_are_right()
  require 0.1 <= a.0 <= b.0 <= 1000.0 and is_limper(b.1, a.1)
  claim is_under(target.thickness_if(a.0, a.1), target.thickness_if(b.0, b.1))

  spec (thin, thick) = (a.0 / a.1.stiffness, b.0 / b.1.stiffness)
  prove is_cube_root(thick.cbrt(), thick) and is_cube_root(thin.cbrt(), thin)
  prove thin <= thick * (1.0 + 2e-12)
  root_rises(thin.cbrt(), thick.cbrt())
}

// The cube of a top's weight goes with the square of this, which the strip's thickness isn't in.
spec fn heft(strip: Strip) -> F64 {
  strip.weight / (strip.width * strip.pitch * strip.length * strip.length * strip.length)
}

// The top's thickness, as a share of the favorite's.
spec fn thinning(strip: Strip, target: Target) -> F64 {
  (target.wood.stiffness / strip.wood().stiffness).cbrt()
}

// The top's weight, but for a factor that's the same for every strip.
spec fn bulk(strip: Strip, target: Target) -> F64 { strip.wood().density * thinning(strip, target) }

spec fn cubed(value: F64) -> F64 { value * value * value }

proof fn weight_rises(a: Strip, b: Strip, target: Target, outline: Outline) {
  require is_sensible(a) and is_sensible(b) and is_sensible_top(target) and cube_roots_are_right()
  require a.weight <= b.weight
  require a.length >= b.length and a.width >= b.width and a.pitch >= b.pitch
  claim is_under(target.weight_in(a.wood(), outline), target.weight_in(b.wood(), outline))

  heft_rises(a, b)
  bulk_follows_heft(a, target)
  bulk_follows_heft(b, target)
  bulk_rises(bulk(a, target), bulk(b, target), heft(a), heft(b), target.wood.stiffness)
  spec area = F64(outline.length) * F64(outline.width) / (target.length * target.width)
  weight_follows_bulk(
    target,
    target.weight * area,
    (a.wood().density, thinning(a, target)),
    (b.wood().density, thinning(b, target)),
  )
}

proof fn heft_rises(a: Strip, b: Strip) {
  require is_sensible(a) and is_sensible(b) and a.weight <= b.weight
  require a.length >= b.length and a.width >= b.width and a.pitch >= b.pitch
  claim 1e-18 <= heft(a) <= heft(b) <= 1.0

  product_rises(b.width, b.pitch, a.width, a.pitch)
  times_cube_rises(b.width * b.pitch, b.length, a.width * a.pitch, a.length)
}

proof fn bulk_follows_heft(strip: Strip, target: Target) {
  require is_sensible(strip) and is_sensible_top(target) and cube_roots_are_right()
  claim 1e-3 <= strip.wood().density <= 2e9 and 1e-8 <= thinning(strip, target) <= 1e8
  claim follows_heft(bulk(strip, target), heft(strip), target.wood.stiffness)

  spec (density, own) = (strip.wood().density, target.wood.stiffness)
  spec speed = strip.pitch * strip.length * strip.length / strip.thickness / 1000.0
  stiffness_follows_rigidity(strip)
  prove is_cube_root(thinning(strip, target), own / strip.wood().stiffness)
  prove is_near(density / speed, 1e9 * heft(strip), 1e-14)
  bulk_follows_ratio(density, speed, thinning(strip, target), own)
  ratio_stands_for_heft(cubed(bulk(strip, target)), density / speed, heft(strip), own)
}

// The speed of sound goes with this.
spec fn pace(strip: Strip) -> F64 { strip.pitch * strip.length * strip.length / strip.thickness }

proof fn speed_rises(a: Strip, b: Strip) {
  require is_sensible(a) and is_sensible(b)
  require a.length <= b.length and a.pitch <= b.pitch and a.thickness >= b.thickness

  spec fence = Fence.without_weight_or_width

  claim is_under(fence.figure(a.wood()), fence.figure(b.wood()))

  prove 10.0 <= pace(a) <= pace(b) <= 1e12
  fences_follow_the_strip(a)
  fences_follow_the_strip(b)
  square_rises(fence.figure(a.wood()), fence.figure(b.wood()), pace(a), pace(b), 0.94642e-15)
}

proof fn cube_over_stiffness_rises(a: Strip, b: Strip) {
  require is_sensible(a) and is_sensible(b) and a.weight <= b.weight
  require a.length >= b.length and a.width >= b.width and a.pitch >= b.pitch

  spec fence = Fence.without_thickness

  claim is_under(fence.figure(a.wood()), fence.figure(b.wood()))

  heft_rises(a, b)
  fences_follow_the_strip(a)
  fences_follow_the_strip(b)
  square_rises(fence.figure(a.wood()), fence.figure(b.wood()), heft(a), heft(b), 1e27 / 0.94642)
}

// The cube of density times stiffness goes with the square of this, which the length isn't in.
spec fn solidity(strip: Strip) -> F64 {
  (weight, width, thickness) = (strip.weight, strip.width, strip.thickness)
  weight * weight * strip.pitch / (width * width * thickness * thickness * thickness)
}

proof fn cube_times_stiffness_rises(a: Strip, b: Strip) {
  require is_sensible(a) and is_sensible(b) and a.weight <= b.weight and a.pitch <= b.pitch
  require a.width >= b.width and a.thickness >= b.thickness

  spec fence = Fence.without_length

  claim is_under(fence.figure(a.wood()), fence.figure(b.wood()))

  product_rises(a.weight, a.weight, b.weight, b.weight)
  product_rises(a.weight * a.weight, a.pitch, b.weight * b.weight, b.pitch)
  product_rises(b.width, b.width, a.width, a.width)
  times_cube_rises(b.width * b.width, b.thickness, a.width * a.width, a.thickness)
  prove 1e-12 <= solidity(a) <= solidity(b) <= 1e14
  fences_follow_the_strip(a)
  fences_follow_the_strip(b)
  square_rises(fence.figure(a.wood()), fence.figure(b.wood()), solidity(a), solidity(b), 0.94642e9)
}

proof fn fences_follow_the_strip(strip: Strip) {
  require is_sensible(strip)
  claim follows_square(Fence.without_weight_or_width.figure(strip.wood()), pace(strip), 0.94642e-15)
  claim follows_square(Fence.without_thickness.figure(strip.wood()), heft(strip), 1e27 / 0.94642)
  claim follows_square(Fence.without_length.figure(strip.wood()), solidity(strip), 0.94642e9)

  spec density = strip.wood().density
  spec speed = strip.pitch * strip.length * strip.length / strip.thickness / 1000.0
  prove is_near(density / speed, 1e9 * heft(strip), 1e-14)
  prove is_near(density * density * speed, 1e9 * solidity(strip), 1e-14)
  fences_follow_density_and_speed(density, speed, heft(strip), solidity(strip))
}

// The lemmas from here on are about plain numbers. `own` is the favorite's stiffness.
spec fn follows_heft(top_bulk: F64, strip_heft: F64, own: F64) -> Bool {
  1e-12 <= top_bulk <= 1e18
    and is_near(cubed(top_bulk), own * 1e27 / free_bar * (strip_heft * strip_heft), 1e-12)
}

proof fn bulk_follows_ratio(density: F64, speed: F64, root: F64, own: F64) {
  require 1e-3 <= density <= 2e9, 1e-3 <= speed <= 1e9, 0.1 <= own <= 1000.0
  require is_cube_root(root, own / (density * (free_bar * (speed * speed)) / 1e9))

  spec ratio = density / speed

  claim (cubed(density * root) / (own * 1e9 / free_bar * ratio * ratio) - 1.0).abs() <= 1e-13
}

proof fn ratio_stands_for_heft(cube: F64, ratio: F64, strip_heft: F64, own: F64) {
  require 1e-36 <= cube <= 1e55, 1e-12 <= ratio <= 1e13, 1e-18 <= strip_heft <= 1.0
  require 0.1 <= own <= 1000.0, is_near(ratio, 1e9 * strip_heft, 1e-14)
  require (cube / (own * 1e9 / free_bar * ratio * ratio) - 1.0).abs() <= 1e-13
  claim is_near(cube, own * 1e27 / free_bar * (strip_heft * strip_heft), 1e-12)
}

proof fn bulk_rises(a: F64, b: F64, heft_a: F64, heft_b: F64, own: F64) {
  require 1e-18 <= heft_a <= heft_b <= 1.0, 0.1 <= own <= 1000.0
  require follows_heft(a, heft_a, own) and follows_heft(b, heft_b, own)
  claim a <= b * (1.0 + 1e-10)

  root_rises(a, b)
}

// Each pair is a density and a thinning.
proof fn weight_follows_bulk(target: Target, factor: F64, a: (F64, F64), b: (F64, F64)) {
  require is_sensible_top(target) and 1e-15 <= factor <= 1e13
  require 1e-3 <= a.0 <= 2e9, 1e-8 <= a.1 <= 1e8, 1e-3 <= b.0 <= 2e9, 1e-8 <= b.1 <= 1e8
  require a.0 * a.1 <= b.0 * b.1 * (1.0 + 1e-10)

  spec (density, thickness) = (target.wood.density, target.thickness)
  spec weight_a = factor * (a.0 / density) * (thickness * a.1 / thickness)
  spec weight_b = factor * (b.0 / density) * (thickness * b.1 / thickness)

  claim is_under(weight_a, weight_b)
}

proof fn fences_follow_density_and_speed(density: F64, speed: F64, strip_heft: F64, solid: F64) {
  require 1e-3 <= density <= 2e9, 1e-3 <= speed <= 1e9
  require 1e-18 <= strip_heft <= 1.0, is_near(density / speed, 1e9 * strip_heft, 1e-14)
  require 1e-12 <= solid <= 1e14, is_near(density * density * speed, 1e9 * solid, 1e-14)

  spec stiffness = density * (free_bar * (speed * speed)) / 1e9

  claim follows_square(density.powi(3) / stiffness, strip_heft, 1e27 / 0.94642)
  claim follows_square(density.powi(3) * stiffness, solid, 0.94642e9)

  spec (ratio, product) = (density / speed, density * density * speed)
  prove (density.powi(3) / stiffness / (1e9 / free_bar * (ratio * ratio)) - 1.0).abs() <= 1e-13
  prove (density.powi(3) * stiffness / (0.94642e-9 * (product * product)) - 1.0).abs() <= 1e-13
  product_stands_for_solidity(density.powi(3) * stiffness, product, solid)
}

proof fn product_stands_for_solidity(figure: F64, product: F64, solid: F64) {
  require 1e-30 <= figure <= 1e48, 1e-9 <= product <= 1e28, 1e-12 <= solid <= 1e14
  require is_near(product, 1e9 * solid, 1e-14)
  require (figure / (0.94642e-9 * (product * product)) - 1.0).abs() <= 1e-13
  claim follows_square(figure, solid, 0.94642e9)
}

spec fn follows_square(figure: F64, root: F64, factor: F64) -> Bool {
  1e-39 <= factor * (root * root) <= 1e39 and is_near(figure, factor * (root * root), 1e-12)
}

proof fn square_rises(a: F64, b: F64, root_a: F64, root_b: F64, factor: F64) {
  require 1e-18 <= root_a <= root_b <= 1e14, 1e-16 <= factor <= 1e28
  require follows_square(a, root_a, factor) and follows_square(b, root_b, factor)
  claim is_under(a, b)

  product_rises(root_a, root_a, root_b, root_b)
}

proof fn product_rises(a: F64, b: F64, c: F64, d: F64) {
  require 1e-25 <= a <= c <= 1e37, 1e-37 <= b <= d <= 1e19
  claim a * b <= c * d
}

proof fn times_cube_rises(a: F64, b: F64, c: F64, d: F64) {
  require 0.1 <= a <= c <= 1e12, 0.1 <= b <= d <= 1e4
  claim a * b * b * b <= c * d * d * d
}

proof fn root_rises(a: F64, b: F64) {
  require 1e-12 <= a <= 1e18, 1e-12 <= b <= 1e18, cubed(a) <= cubed(b) * (1.0 + 1e-11)
  claim a <= b * (1.0 + 1e-10)

  spec over = b * (1.0 + 1e-10)
  prove cubed(over) > cubed(b) * (1.0 + 1e-11)
  if a > over {
    product_rises(over, over, a, a)
    product_rises(over * over, over, a * a, a)
  }
}
