// Whether a top can be carved from a billet once it has been sawn and trimmed.
//
// Seen from the end, a billet tapers in a straight line from its thick edge to its thin edge. The
// top is laid as near to the thick edge as it can go. It needs its full arch height over the middle
// quarter of its width, which is called the crown here, and from there it slopes to its rim.
import json { Json }
import ./readings { Allowance, Number, Reading }

pub table Form | label: Str  | description: Str {
  wedge        | "Wedge"     | "A wedge, still to be sawn in two"
  pair         | "Sawn pair" | "Two halves, already sawn"
  one_piece    | "One piece" | "One piece, for a top with no joint"
}

pub Form is Json

pub data Outline is Json { length: Reading, width: Reading, arch: Reading, rim: Reading }

// `ends` comes off each end, `edges` off each long edge, and `faces` off the thickness of each
// half. `kerf` is what the saw takes when a wedge is split.
pub data Trim is Json { ends: Allowance, edges: Allowance, faces: Allowance, kerf: Allowance }

pub data Blank { form: Form, length: Reading, width: Reading, thick: Reading, thin: Reading }
  where thin <= thick

pub type Aspect = length | width | crown | rim

// What's left after trimming, and what the top needs. For two halves, a width is that of one.
pub data Clearance { key aspect: Aspect, has: Number, needs: Number }

pub fn Clearance.is_enough(self) -> Bool { @has >= @needs }

// What's left, rounded down to a tenth, unless that would make just enough look like too little.
pub fn Clearance.shown(self) -> Number {
  claim if @needs > 0 { (result >= @needs) == @is_enough() }
  claim 0 <= max(@has.units, 0) - result.units < 100

  rounded = Number.units(max(@has.units, 0) / 100 * 100)
  if @is_enough() and rounded < @needs { @has } else { rounded }
}

pub fn clearances(blank: Blank, outline: Outline, trim: Trim) -> List<Clearance> {
  [
    Clearance { aspect: :length, has: blank.length - trim.ends * 2, needs: outline.length },
    Clearance {
      aspect: :width,
      has: blank.width - trim.edges * 2,
      needs: if blank.form == :one_piece { outline.width } else { outline.width.div(2, :up) },
    },
    Clearance {
      aspect: :crown,
      has: thickness_at(blank, trim, center(blank, outline, trim) + outline.width.units),
      needs: outline.arch,
    },
    Clearance {
      aspect: :rim,
      has: thickness_at(blank, trim, center(blank, outline, trim) + 4 * outline.width.units),
      needs: outline.rim,
    },
  ]
}

pub fn fits(blank: Blank, outline: Outline, trim: Trim) -> Bool {
  claim result == can_be_carved(blank, outline, trim)

  clearances(blank, outline, trim).all(clearance => clearance.is_enough())
}

// Places across the billet are counted from its thick edge in eighths of a micron, so that the
// edge of the crown falls on a whole number.
fn center(blank: Blank, outline: Outline, trim: Trim) -> Int {
  8 * trim.edges.units + if blank.form == :one_piece { 4 * outline.width.units } else { 0 }
}

// The finished thickness at a place, rounded down. Past the thin edge, it's that of the edge.
fn thickness_at(blank: Blank, trim: Trim, place: Int) -> Number {
  require place >= 0

  span = 8 * blank.width.units
  across = min(place, span)
  rough = (blank.thick.units * (span - across) + blank.thin.units * across).floor_div(span)
  sawn = if blank.form == :wedge { (rough - trim.kerf.units).floor_div(2) } else { rough }
  Number.units(sawn - trim.faces.units)
}

// The rule as a maker would lay it out, by adding the waste to the top and with no rounding.
pub spec fn can_be_carved(blank: Blank, outline: Outline, trim: Trim) -> Bool {
  pieces = if blank.form == :one_piece { 1 } else { 2 }
  middle = 8 * trim.edges.units + if pieces == 1 { 4 * outline.width.units } else { 0 }
  blank.length.units >= outline.length.units + 2 * trim.ends.units
    and pieces * blank.width.units >= outline.width.units + pieces * 2 * trim.edges.units
    and has_wood(blank, trim, middle + outline.width.units, outline.arch.units)
    and has_wood(blank, trim, middle + 4 * outline.width.units, outline.rim.units)
}

pub proof fn clearances_are_accurate(blank: Blank, outline: Outline, trim: Trim) {
  claim every clearance in clearances(blank, outline, trim) {
    clearance.is_accurate(blank, outline, trim)
  }
}

// Whether both of its figures are right. A height is the most that the wood has, to the micron.
pub spec fn Clearance.is_accurate(self, blank: Blank, outline: Outline, trim: Trim) -> Bool {
  pieces = if blank.form == :one_piece { 1 } else { 2 }
  middle = 8 * trim.edges.units + if pieces == 1 { 4 * outline.width.units } else { 0 }
  match @aspect {
    :length => @needs == outline.length and @has.units + 2 * trim.ends.units == blank.length.units
    :width => 0 <= pieces * @needs.units - outline.width.units < pieces
      and @has.units + 2 * trim.edges.units == blank.width.units
    :crown => @needs == outline.arch
      and is_full_height(blank, trim, middle + outline.width.units, @has.units)
    :rim => @needs == outline.rim
      and is_full_height(blank, trim, middle + 4 * outline.width.units, @has.units)
  }
}

spec fn is_full_height(blank: Blank, trim: Trim, place: Int, height: Int) -> Bool {
  on_the_wood = min(place, 8 * blank.width.units)
  has_wood(blank, trim, on_the_wood, height) and not has_wood(blank, trim, on_the_wood, height + 1)
}

// Whether the rough billet is thick enough at a place to give this finished height.
spec fn has_wood(blank: Blank, trim: Trim, place: Int, height: Int) -> Bool {
  planed = height + trim.faces.units
  rough = if blank.form == :wedge { 2 * planed + trim.kerf.units } else { planed }
  (blank.thick.units - blank.thin.units) * place
    <= (blank.thick.units - rough) * 8 * blank.width.units
}

// A maker never runs out of wood between the two places that are checked. At every place from the
// trimmed edge to the far rim, the billet has any height that lies under the top's profile.
pub proof fn never_runs_out(blank: Blank, outline: Outline, trim: Trim, place: Int, height: Int) {
  require fits(blank, outline, trim)

  spec eighth = outline.width.units
  spec out = place - center(blank, outline, trim)

  require 8 * trim.edges.units <= place and out <= 4 * eighth
  require if out <= eighth {
    height <= outline.arch.units
  } else {
    height * 3 * eighth
      <= outline.arch.units * (4 * eighth - out) + outline.rim.units * (out - eighth)
  }

  claim place <= 8 * (blank.width.units - trim.edges.units)
  claim has_wood(blank, trim, place, height)

  spec taper = blank.thick.units - blank.thin.units
  spec span = 8 * blank.width.units
  spec halves = if blank.form == :wedge { 2 } else { 1 }
  spec waste = halves * trim.faces.units + if blank.form == :wedge { trim.kerf.units } else { 0 }
  spec spare = (blank.thick.units - waste) * span - taper * place
  if out > eighth {
    stays_under(
      spare,
      taper,
      halves * span,
      out - eighth,
      4 * eighth - out,
      outline.arch.units,
      outline.rim.units,
      height,
    )
  }
}

// A straight line that's under another at both ends is under it in between. The place is `near`
// from one end and `far` from the other, and each unit of height uses `cost` of what's `spare`.
proof fn stays_under(
  spare: Int,
  taper: Int,
  cost: Int,
  near: Int,
  far: Int,
  first: Int,
  last: Int,
  height: Int,
) {
  require cost > 0 and near > 0 and far >= 0
  require cost * first <= spare + taper * near and cost * last <= spare - taper * far
  require height * (near + far) <= first * far + last * near
  claim cost * height <= spare

  prove cost * first * far <= (spare + taper * near) * far
  prove cost * last * near <= (spare - taper * far) * near
}
