// Everything that keeps one billet off the shortlist.
import json { Json }
import time { Date }
import ./billets { Billet, billet_measures }
import ./cutting { Cut }
import ./fit { Clearance, Outline, Trim }
import ./readings { Measure, Reading }
import ./seasoning { Years }
import ./wood { Estimate, Target, Tools }

// What the maker is asking for.
pub data Request is Json { outline: Outline, trim: Trim, years: Years, tools: Tools }

// `reasons` only has what's known. With no date or no sizes, it's the gap that keeps a billet out.
pub data Assessment { billet: Billet, estimate: Estimate?, reasons: List<Reason> }

// A billet isn't free for this instrument. It's promised to the one that's named, or went into it.
pub type Hold = spoken_for(instrument: Text) | used(instrument: Text)

// What the page says of a billet that's left out. `ready` is none past the end of the calendar.
pub type Reason =
  | held(Hold)
  | too_small(Clearance)
  | undated
  | not_cut_yet(Cut)
  | too_young(years: Years, ready: Date?)
  | unmeasured(List<Measure>)
  | coarse_tool
  | only_needs_favorite

pub table Standing | label: Str {
  listed           | "Shortlisted"
  spoken_for       | "Spoken for"
  used             | "Used"
  too_small        | "Too small"
  unseasoned       | "Still seasoning"
  unmeasured       | "Needs measuring"
  no_estimate      | "Can't be ranked"
}

pub fn assess(
  billet: Billet,
  hold: Hold?,
  request: Request,
  target: Target?,
  today: Date,
) -> Assessment {
  claim identical(result.billet, billet)
  claim identical(result.estimate, estimate(billet, request, target))
  claim (result.standing() == :listed)
    == (hold is none and qualifies(billet, request, target, today))

  // Nobody is handed green wood, whichever day of its year it was really cut on.
  claim every day: Date {
    if result.standing() == :listed and billet.cut_on is some(cut) and cut.allows(day) {
      seasoning.has_had_anniversary(day, request.years, today)
    }
  }

  // A hold comes ahead of any other reason.
  claim if hold is some(held) { result.reasons.first() == Reason.held(held) }

  // A maker is never left without a reason, or sent to mend something that isn't wrong.
  claim result.reasons.is_empty() == (hold is none and qualifies(billet, request, target, today))
  claim every reason in result.reasons { reason.is_true(billet, hold, request, target, today) }
  claim result.standing().is_true(billet, hold, request, target, today)

  // Every gap is named, whatever else is wrong.
  claim if billet.cut_on is none { result.reasons.has(:undated) }
  claim every measure in billet_measures {
    billet.readings.has(measure)
      or any reason in result.reasons { reason is :unmeasured(named) and named.has(measure) }
  }

  // The obstacle that's hardest to get past comes first, since there's no point in measuring a
  // billet that's too small.
  var reasons = shortfalls(billet, request).map(clearance => Reason.too_small(clearance))
  if hold is some(held) { reasons.insert(0, :held(held)) }
  if age_reason(billet, request.years, today) is some(reason) { reasons.push(reason) }
  missing = readings.missing(billet.readings, billet_measures)
  if not missing.is_empty() { reasons.push(:unmeasured(missing)) }
  found = estimate(billet, request, target)
  if reasons.is_empty() and found is none {
    is_fine = request.tools.too_coarse_for(billet.readings).is_empty()
    reasons.push(if is_fine { :only_needs_favorite } else { :coarse_tool })
  }

  Assessment { billet, estimate: found, reasons }
}

pub fn Assessment.standing(self) -> Standing {
  match @reasons.first() {
    none => :listed
    some(:held(:spoken_for(_))) => :spoken_for
    some(:held(:used(_))) => :used
    some(:too_small(_)) => :too_small
    some(:not_cut_yet(_) | :too_young(_, _)) => :unseasoned
    some(:undated | :unmeasured(_)) => :unmeasured
    some(:coarse_tool | :only_needs_favorite) => :no_estimate
  }
}

fn age_reason(billet: Billet, years: Years, today: Date) -> Reason? {
  cut = billet.cut_on else return :undated
  if cut.is_after(today) { return :not_cut_yet(cut) }
  if seasoning.is_seasoned(cut.last_day(), years, today) { return none }
  :too_young(years, seasoning.ready_on(cut.last_day(), years))
}

fn shortfalls(billet: Billet, request: Request) -> List<Clearance> {
  claim if billet.blank() is some(blank) {
    result.is_empty() == fit.can_be_carved(blank, request.outline, request.trim)
  }

  claim every clearance in result {
    billet.blank() is some(blank)
      and clearance.is_accurate(blank, request.outline, request.trim)
      and clearance.has < clearance.needs
  }

  blank = billet.blank() else return []
  proof fit.clearances_are_accurate(blank, request.outline, request.trim)
  if fit.fits(blank, request.outline, request.trim) { return [] }
  fit.clearances(blank, request.outline, request.trim).filter(it => not it.is_enough())
}

pub fn estimate(billet: Billet, request: Request, target: Target?) -> Estimate? {
  claim (result is not none) == (target is not none and is_measurable(billet, request.tools))

  // It's made from this billet's own strip, and from the tools and outline that were asked for.
  claim if wood.strip_of(billet.readings) is some(strip) and target is some(top) {
    identical(result, wood.estimate(strip, request.tools, top, request.outline))
  }

  prove every reading: Reading {
    every error: Reading { (F64(reading) - F64(error) <= 0.0) == (reading <= error) }
  } by {
    readings.floats_keep_order(reading, error)
  }

  wood.estimate(try wood.strip_of(billet.readings), request.tools, try target, request.outline)
}

// The brief's rule: nothing is missing, the top fits, and the wood has had its full time.
pub spec fn is_suitable(billet: Billet, request: Request, today: Date) -> Bool {
  (every measure in billet_measures { billet.readings.has(measure) })
    and billet.blank() is some(blank)
    and fit.can_be_carved(blank, request.outline, request.trim)
    and billet.cut_on is some(cut)
    and seasoning.has_had_anniversary(cut.last_day(), request.years, today)
}

// That's at least 365 days for each year, from any day on which it may have been cut.
pub proof fn has_had_its_days(billet: Billet, request: Request, today: Date, day: Date) {
  require is_suitable(billet, request, today)
  require billet.cut_on is some(cut) and cut.allows(day)
  claim seasoning.is_seasoned(day, request.years, today)
  claim time.days_between(day, today) >= 365 * request.years
}

// A suitable billet that's free is listed unless there's no favorite, or its strip is too small for
// the tools.
pub spec fn qualifies(billet: Billet, request: Request, target: Target?, today: Date) -> Bool {
  is_suitable(billet, request, today)
    and target is not none
    and is_measurable(billet, request.tools)
}

// Whether each of its strip's readings was taken, and is larger than the error of its tool.
pub spec fn is_measurable(billet: Billet, tools: Tools) -> Bool {
  exceeds(billet, :strip_length, tools.ruler)
    and exceeds(billet, :strip_width, tools.calipers)
    and exceeds(billet, :strip_thickness, tools.calipers)
    and exceeds(billet, :strip_weight, tools.scale)
    and exceeds(billet, :strip_pitch, tools.tuner)
}

spec fn exceeds(billet: Billet, measure: Measure, error: Reading) -> Bool {
  billet.readings.get(measure) is some(reading) and reading > error
}

pub spec fn Reason.is_true(
  self,
  billet: Billet,
  hold: Hold?,
  request: Request,
  target: Target?,
  today: Date,
) -> Bool {
  match self {
    :held(held) => hold == held
    :too_small(clearance) => billet.blank() is some(blank)
      and clearance.is_accurate(blank, request.outline, request.trim)
      and clearance.has < clearance.needs
    :undated => billet.cut_on is none
    :not_cut_yet(cut) => billet.cut_on == cut and every day: Date {
      if cut.allows(day) { day > today }
    }
    :too_young(years, ready) => years == request.years
      and billet.cut_on is some(cut)
      and not seasoning.has_had_anniversary(cut.last_day(), years, today)
      and if ready is some(first) {
        every day: Date {
          seasoning.has_had_anniversary(cut.last_day(), years, day) == (day >= first)
        }
      } else {
        cut.year() + years > 9999
      }
    :unmeasured(measures) => not measures.is_empty() and every measure: Measure {
      measures.has(measure) == (billet_measures.has(measure) and not billet.readings.has(measure))
    }
    :coarse_tool => is_suitable(billet, request, today) and not is_measurable(billet, request.tools)
    :only_needs_favorite => target is none
      and hold is none
      and is_suitable(billet, request, today)
      and is_measurable(billet, request.tools)
  }
}

pub spec fn Standing.is_true(
  self,
  billet: Billet,
  hold: Hold?,
  request: Request,
  target: Target?,
  today: Date,
) -> Bool {
  match self {
    :listed => hold is none and qualifies(billet, request, target, today)
    :spoken_for => hold is some(:spoken_for(_))
    :used => hold is some(:used(_))
    :too_small =>
      billet.blank() is some(blank) and not fit.can_be_carved(blank, request.outline, request.trim)
    :unseasoned => billet.cut_on is some(cut)
      and not seasoning.has_had_anniversary(cut.last_day(), request.years, today)
    :unmeasured => billet.cut_on is none
      or any measure in billet_measures { not billet.readings.has(measure) }
    :no_estimate =>
      is_suitable(billet, request, today) and not qualifies(billet, request, target, today)
  }
}
