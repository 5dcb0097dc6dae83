// Where a top lies on its billet, for the drawings. Everything is in millimeters, and places across
// the grain are counted from the top's center line. Two halves are shown with their joint trimmed.
import random
import ../rules/fit { Blank, Outline, Trim }

pub data Layout { blank: Blank, outline: Outline, trim: Trim }

pub fn Layout.is_joined(self) -> Bool { @blank.form != :one_piece }

// The two long edges of the wood.
pub fn Layout.edges(self) -> (F64, F64) {
  (width, trimmed) = (F64(@blank.width), F64(@trim.edges))
  if @is_joined() {
    half = max(width - trimmed, 0.0)
    return (-half, half)
  }

  thick_edge = -trimmed - F64(@outline.width) / 2.0
  (thick_edge, thick_edge + width)
}

// How far the drawing has to reach on each side, which is past the wood if the top doesn't fit.
pub fn Layout.reach(self) -> (F64, F64) {
  (near, far) = @edges()
  half = F64(@outline.width) / 2.0
  (min(near, -half), max(far, half))
}

// The thickness of the wood at a place, once it's sawn and planed.
fn Layout.height_at(self, place: F64) -> F64 {
  across = if @is_joined() { place.abs() + F64(@trim.edges) } else { place - @edges().0 }
  rough = F64(@blank.thick) - F64(@blank.thick - @blank.thin) * across / F64(@blank.width)
  sawn = if @blank.form == :wedge { (rough - F64(@trim.kerf)) / 2.0 } else { rough }
  max(sawn - F64(@trim.faces), 0.0)
}

// The end of the wood, as the corners of a polygon whose heights are positive.
pub fn Layout.end_grain(self) -> List<(F64, F64)> {
  (near, far) = @edges()
  ridge = [near, min(0.0, far), far].map(place => (place, @height_at(place)))
  ridge + [(far, 0.0), (near, 0.0)]
}

// The room that the rules keep for the arch.
pub fn Layout.profile(self) -> List<(F64, F64)> {
  (half, arch, rim) = (F64(@outline.width) / 2.0, F64(@outline.arch), F64(@outline.rim))
  [(-half, 0.0), (-half, rim), (-half / 4.0, arch), (half / 4.0, arch), (half, rim), (half, 0.0)]
}

// A cut across a typical plate, which is as thick as its rim throughout.
pub fn Layout.plate(self) -> List<(F64, F64)> {
  (half, arch, rim) = (F64(@outline.width) / 2.0, F64(@outline.arch), F64(@outline.rim))
  underside = List.filled_by(41, i => {
    out = F64(i - 20) / 20.0
    (out * half, (arch - rim) * (1.0 + (out * 180.0).to_radians().cos()) / 2.0)
  })

  underside + underside.reversed().map(((place, height)) => (place, height + rim))
}

// Made-up growth rings, which are closest at the joint. A name always gets the same ones.
pub fn Layout.rings(self, name: Str) -> List<F64> {
  var rng = random.new(name.bytes.sum(byte => Int(byte))), places = List<F64>()
  (near, far) = @edges()
  start = if @is_joined() { 0.0 } else { near }
  for i in 0..32 {
    share = ((F64(i) + 0.2 + 0.6 * rng.float()) / 32.0).pow(1.25)
    places.push(start + share * (far - start))
    if @is_joined() { places.push(-share * far) }
  }

  places
}

// SVG counts downward, so heights are turned over.
pub fn points(corners: [(F64, F64)]) -> Text {
  corners.map(((place, height)) => "{place.to_fixed(1)},{(0.0 - height).to_fixed(1)}").join(" ")
}
