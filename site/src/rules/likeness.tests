import ./helpers { good_billet, request, target }
import ./readings { Reading }

// The favorite is 400 kg/m³ and 12 GPa, as a strip of 300 × 25 × 3 mm, 9 g and 187.7 Hz would be.
fn finalist(name: Str, weight: Reading, pitch: Reading) -> Finalist {
  var billet = good_billet(name, strip_weight: weight)
  billet.readings[:strip_pitch] = pitch
  estimate = assessment.estimate(billet, request, target) else panic("the strip is measurable")
  Finalist { billet, estimate }
}

fn verdict(finalists: [Finalist]) -> Text {
  match most_alike(finalists, target, request) {
    some(:twins(twins)) => "twins: {twins.map(it => it.billet.name).join(", ")}"
    some(:nearest(nearest)) => "nearest: {nearest.billet.name}"
    none => "nothing"
  }
}

test "every twin is named, nearest first, and a twin has to match in both ways" {
  near_misses = [finalist("dense", 9.3, 184.6), finalist("stiff", 9, 196)]
  expect verdict(near_misses + [finalist("a", 9.1, 189), finalist("b", 9, 187.7)]) == "twins: b, a"
}

test "with no twin, density and stiffness both count toward the nearest" {
  // These are a fifth denser, a fifth stiffer, and a twentieth more of each.
  expect verdict([
    finalist("dense", 10.8, 171.3), finalist("stiff", 9, 205.6), finalist("between", 9.45, 187.7),
  ]) == "nearest: between"
  expect verdict([]) == "nothing"
}

test "density and stiffness that are each in range don't make a twin" {
  heavy = finalist("heavy", 9.2, 180)
  expect heavy.estimate.density.has(400.0) and heavy.estimate.stiffness.has(12.0)
  expect not heavy.estimate.weight.has(64.0) and not is_twin(heavy, target, request)
}

test "nor does a weight in range too, if sound is too fast in the strip" {
  fast = finalist("fast", 9.1, 193)
  expect fast.estimate.density.has(400.0) and fast.estimate.stiffness.has(12.0)
  expect fast.estimate.weight.has(64.0) and not is_twin(fast, target, request)
}
