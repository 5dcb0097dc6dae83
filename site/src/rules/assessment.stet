// Everything that keeps one billet off the shortlist.
import json { Json }
import time { Date }
import ./billets { Billet, billet_measures }
import ./fit { Clearance, Outline, Trim }
import ./readings { Measure, Reading }
import ./seasoning { Years }
import ./wood { Estimate, Target, Tools }

// What the maker is asking for.
pub data Request is Json { outline: Outline, trim: Trim, years: Years, tools: Tools }

// `is_unseasoned` and `shortfalls` only say what's known. With no date or no sizes they're clear,
// and it's the gap that keeps the billet out.
pub data Assessment {
  billet: Billet,
  shortfalls: List<Clearance>,
  is_unseasoned: Bool,
  missing: List<Measure>,
  estimate: Estimate?,
}

pub table Standing | label: Str {
  listed           | "Shortlisted"
  too_small        | "Too small"
  unseasoned       | "Still seasoning"
  unmeasured       | "Needs measuring"
  no_estimate      | "Can't be ranked"
}

pub fn assess(billet: Billet, request: Request, target: Target?, today: Date) -> Assessment {
  claim identical(result.billet, billet)
  claim (result.standing() == :listed) == qualifies(billet, request, target, today)
  claim identical(result.estimate, estimate(billet, request, target))
  claim every measure in billet_measures {
    result.missing.has(measure) == not billet.readings.has(measure)
  }

  Assessment {
    billet,
    shortfalls: shortfalls(billet, request),
    is_unseasoned: billet.cut_on is some(day)
      and not seasoning.is_seasoned(day, request.years, today),
    missing: readings.missing(billet.readings, billet_measures),
    estimate: estimate(billet, request, target),
  }
}

// The brief's rule: nothing is missing, the top fits, and the wood has had its full time.
pub spec fn is_suitable(billet: Billet, request: Request, today: Date) -> Bool {
  (every measure in billet_measures { billet.readings.has(measure) })
    and billet.blank() is some(blank)
    and fit.can_be_carved(blank, request.outline, request.trim)
    and billet.cut_on is some(cut_on)
    and seasoning.has_had_anniversary(cut_on, request.years, today)
}

// A suitable billet is listed unless there's no favorite, or its strip is too small for the tools.
pub spec fn qualifies(billet: Billet, request: Request, target: Target?, today: Date) -> Bool {
  is_suitable(billet, request, today)
    and target is not none
    and is_measurable(billet, request.tools)
}

// Whether each of its strip's readings was taken, and is larger than the error of its tool.
pub spec fn is_measurable(billet: Billet, tools: Tools) -> Bool {
  exceeds(billet, :strip_length, tools.ruler)
    and exceeds(billet, :strip_width, tools.calipers)
    and exceeds(billet, :strip_thickness, tools.calipers)
    and exceeds(billet, :strip_weight, tools.scale)
    and exceeds(billet, :strip_pitch, tools.tuner)
}

spec fn exceeds(billet: Billet, measure: Measure, error: Reading) -> Bool {
  billet.readings.get(measure) is some(reading) and reading > error
}

fn shortfalls(billet: Billet, request: Request) -> List<Clearance> {
  claim if billet.blank() is some(blank) {
    result.is_empty() == fit.can_be_carved(blank, request.outline, request.trim)
  }

  blank = billet.blank() else return []
  if fit.fits(blank, request.outline, request.trim) { return [] }
  fit.clearances(blank, request.outline, request.trim).filter(it => not it.is_enough())
}

pub fn estimate(billet: Billet, request: Request, target: Target?) -> Estimate? {
  claim (result is not none) == (target is not none and is_measurable(billet, request.tools))

  // It's made from this billet's own strip, and from the tools and outline that were asked for.
  claim if wood.strip_of(billet.readings) is some(strip) and target is some(top) {
    identical(result, wood.estimate(strip, request.tools, top, request.outline))
  }

  prove every reading: Reading {
    every error: Reading { (F64(reading) - F64(error) <= 0.0) == (reading <= error) }
  } by {
    readings.floats_keep_order(reading, error)
  }

  wood.estimate(try wood.strip_of(billet.readings), request.tools, try target, request.outline)
}

// The obstacle that's hardest to get past comes first, since there's no point in measuring a
// billet that's too small.
pub fn Assessment.standing(self) -> Standing {
  if not @shortfalls.is_empty() { return :too_small }
  if @is_unseasoned { return :unseasoned }
  if not @missing.is_empty() or @billet.cut_on is none { return :unmeasured }
  if @estimate is none { :no_estimate } else { :listed }
}
