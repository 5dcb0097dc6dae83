// Sentences that say why a billet isn't on the shortlist.
import locale
import ../rules/assessment { Assessment, Hold, Reason }
import ../rules/cutting { Cut }
import ../rules/fit { Aspect, Clearance }
import ../rules/readings { Measure, plain }
import ./words

pub fn why_left_out(found: Assessment) -> Text {
  found.reasons.map(it => sentence(it, found.billet.cut_on)).join(" ")
}

fn sentence(reason: Reason, cut: Cut?) -> Text {
  match reason {
    :held(hold) => held(hold)
    :too_small(clearance) => "{complaint(clearance.aspect)}: it trims to {remaining(clearance)} mm, and needs {plain(clearance.needs)}."
    :undated => "It has no cutting date."
    :not_cut_yet(:on_day(day)) => "Its cutting date, {locale.date(day)}, hasn't come yet."
    :not_cut_yet(:in_year(year)) => "Its cutting year, {year}, hasn't come yet."
    :too_young(years, some(day)) if cut is some(:in_year(year)) => "Counting from the end of {year}, it will have had its {years.with_noun("year", "years")} on {locale.date(day)}."
    :too_young(years, some(day)) =>
      "It will have had its {years.with_noun("year", "years")} on {locale.date(day)}."
    :too_young(years, none) => "It hasn't had its {years.with_noun("year", "years")}."
    :unmeasured(measures) => "Not measured: {measure_names(measures)}."
    :coarse_tool =>
      "One of its strip's readings is no larger than the error of the tool that took it."
    :only_needs_favorite => "It fits and has seasoned, and only needs the favorite's figures."
  }
}

pub fn held(hold: Hold) -> Text {
  match hold {
    :spoken_for(instrument) => "Set aside for {instrument}."
    :used(instrument) => "Used for {instrument}."
  }
}

// For a billet that's set aside, and is left out for its own instrument.
pub fn lapsed(found: Assessment) -> Text { "It no longer qualifies. {why_left_out(found)}" }

pub fn measure_names(measures: [Measure]) -> Text {
  words.listing(measures.map(it => it.label.lower_ascii()), most: measures.size)
}

pub fn too_small_for_tool(measure: Measure) -> Text {
  (reading, error) = match measure {
    :strip_length => ("length", "ruler's")
    :strip_width => ("width", "calipers'")
    :strip_thickness => ("thickness", "calipers'")
    :strip_weight => ("weight", "scale's")
    :strip_pitch => ("pitch", "tuner's")
    else => panic("only a strip's readings have an error")
  }

  "The {reading} of the favorite's strip is no larger than the {error} error."
}

table complaint(aspect: Aspect) -> Str {
  :length => "Too short"
  :width  => "Too narrow"
  :crown  => "Too thin for the arch"
  :rim    => "Too thin at the rim"
}

pub fn remaining(clearance: Clearance) -> Text { plain(clearance.shown()) }

expect remaining(Clearance { aspect: :crown, has: 15.499, needs: 15.5 }) == "15.4"
expect remaining(Clearance { aspect: :crown, has: 15.58, needs: 15.55 }) == "15.58"
expect remaining(Clearance { aspect: :length, has: -3, needs: 356 }) == "0"
