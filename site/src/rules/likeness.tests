import ./billets { Billet, Favorite }
import ./helpers { Off, good_billet, request, target, tools_of }
import ./readings { Number, Reading, Readings }
import ./wood { Tools }

// The favorite is 400 kg/m³ and 12 GPa, as a strip of 300 × 25 × 3 mm, 9 g and 187.7 Hz would be.
fn finalist(name: Str, weight: Reading, pitch: Reading) -> Finalist {
  var billet = good_billet(name, strip_weight: weight)
  billet.readings[:strip_pitch] = pitch
  estimate = assessment.estimate(billet, request, target) else panic("the strip is measurable")
  Finalist { billet, estimate }
}

fn verdict(finalists: [Finalist]) -> Text {
  match most_alike(finalists, target, request) {
    some(:matches(matches)) => "matches: {matches.map(it => it.billet.name).join(", ")}"
    some(:nearest(nearest)) => "nearest: {nearest.billet.name}"
    none => "nothing"
  }
}

test "every match is named, nearest first, and a match has to be alike in both ways" {
  near_misses = [finalist("dense", 9.3, 184.6), finalist("stiff", 9, 196)]
  expect verdict(near_misses + [finalist("a", 9.1, 189), finalist("b", 9, 187.7)])
    == "matches: b, a"
}

test "with no match, density and stiffness both count toward the nearest" {
  // These are a fifth denser, a fifth stiffer, and a twentieth more of each.
  expect verdict([
    finalist("dense", 10.8, 171.3), finalist("stiff", 9, 205.6), finalist("between", 9.45, 187.7),
  ]) == "nearest: between"
  expect verdict([]) == "nothing"
}

test "density and stiffness that are each in range don't make a match" {
  heavy = finalist("heavy", 9.2, 180)
  expect heavy.estimate.density.has(400.0) and heavy.estimate.stiffness.has(12.0)
  expect not heavy.estimate.weight.has(64.0) and not is_match(heavy, target, request)
}

test "nor does a weight in range too, if sound is too fast in the strip" {
  fast = finalist("fast", 9.1, 193)
  expect fast.estimate.density.has(400.0) and fast.estimate.stiffness.has(12.0)
  expect fast.estimate.weight.has(64.0) and not is_match(fast, target, request)
}

// A strip as it was really cut, and how far off each of its five readings is.
data Cut { sizes: [u8; 3], off: [Off; 5] }

fn spruce(figures: [u8; 2]) -> Wood {
  Wood { density: 320.0 + F64(figures[0]) / 2.0, stiffness: 8.0 + F64(figures[1]) / 32.0 }
}

// Works out the strip's real weight and pitch from its wood, and then misreads it.
fn misread(cut: Cut, real: Wood, tools: Tools) -> Readings {
  length = 250.0 + F64(cut.sizes[0]) / 3.0
  (width, thickness) = (20.0 + F64(cut.sizes[1]) / 30.0, 2.4 + F64(cut.sizes[2]) / 200.0)
  weight = real.density * length * width * thickness / 1e6
  pitch = 1e3 * thickness / length.powi(2) * (1e9 * real.stiffness / real.density / 0.94642).sqrt()
  truths = [length, width, thickness, weight, pitch]
  errors = [tools.ruler, tools.calipers, tools.calipers, tools.scale, tools.tuner]
  var found = Readings()
  for i, measure in wood.strip_measures {
    // A reading has three decimals, and is rounded toward the truth to keep it within the error.
    thousandths = truths[i] * 1000.0 + F64(errors[i].units * cut.off[i].percent()) / 100.0
    rounded = if cut.off[i].percent() > 0 { thousandths.floor() } else { thousandths.ceil() }
    found[measure] = Number.units(rounded.to_int() else panic("it's small"))
  }

  found
}

// What the page makes of a favorite's offcut and a billet's strip, and whether it calls a match.
fn compare(offcut: Readings, strip: Readings, tools: Tools) -> (wood.Estimate, Bool) {
  var favorite = Favorite { source: :offcut, readings: offcut }
  top: List<Reading> = [356, 208, 2.8, 64]
  for i, measure in billets.top_measures { favorite.readings[measure] = top[i] }
  (asked, billet) =
    (Request { ..request, tools }, Billet { name: "A", form: :wedge, readings: strip })
  hers = favorite.target(tools) else panic("the favorite is complete")
  estimate = assessment.estimate(billet, asked, hers) else panic("the strip is measurable")
  (estimate, most_alike([Finalist { billet, estimate }], hers, asked) is some(:matches(_)))
}

test "two strips of one wood are a match, however the tools err on each" (
  figures: [u8; 2],
  offcut: Cut,
  strip: Cut,
  errors: [u8; 4],
) {
  (real, tools) = (spruce(figures), tools_of(errors))
  (_, is_called_a_match) = compare(misread(offcut, real, tools), misread(strip, real, tools), tools)
  expect is_called_a_match
}

test "a thickness range holds the true figure, however the tools err on each strip" (
  figures: [[u8; 2]; 2],
  offcut: Cut,
  strip: Cut,
  errors: [u8; 4],
) {
  (hers, its, tools) = (spruce(figures[0]), spruce(figures[1]), tools_of(errors))
  (found, _) = compare(misread(offcut, hers, tools), misread(strip, its, tools), tools)
  expect found.thickness.has(2.8 * (hers.stiffness / its.stiffness).pow(1.0 / 3.0))
}

test "both hold in each of the 1,024 ways for all ten readings to be at their limits" {
  (real, tools) = (Wood { density: 385.0, stiffness: 12.2 }, request.tools)
  worst = List.filled_by(32, way => {
    var cut = Cut { sizes: [150, 150, 120], off: [:under; 5] }
    for i in 0..5 {
      if (way >> i) & 1 == 1 { cut.off[i] = :over }
    }

    misread(cut, real, tools)
  })

  for offcut in worst {
    for strip in worst {
      (found, is_called_a_match) = compare(offcut, strip, tools)
      expect is_called_a_match and found.thickness.has(2.8)
    }
  }
}
