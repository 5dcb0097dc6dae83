// Sentences that say why a billet isn't on the shortlist.
import locale
import time { Date }
import ../rules/assessment { Assessment }
import ../rules/fit { Aspect, Clearance }
import ../rules/readings { Measure, Number, plain }
import ../rules/seasoning { Years }
import ./words

pub fn reasons(found: Assessment, years: Years, today: Date, has_target: Bool) -> List<Text> {
  var all = found.shortfalls.map(shortfall)
  match found.billet.cut_on {
    some(day) => if found.is_unseasoned { all.push(too_young(day, years, today)) }
    none => all.push("It has no cutting date.")
  }

  if not found.missing.is_empty() { all.push("Not measured: {measure_names(found.missing)}.") }
  if found.standing() == :no_estimate {
    all.push(
      if has_target {
        "One of its strip's readings is no larger than the error of the tool that took it."
      } else {
        "It fits and has seasoned, and only needs the favorite's figures."
      }
    )
  }

  all
}

pub fn measure_names(measures: [Measure]) -> Text {
  words.listing(measures.map(it => it.label.lower_ascii()), most: measures.size)
}

table complaint(aspect: Aspect) -> Str {
  :length => "Too short"
  :width  => "Too narrow"
  :crown  => "Too thin for the arch"
  :rim    => "Too thin at the rim"
}

fn shortfall(clearance: Clearance) -> Text {
  "{complaint(clearance.aspect)}: it trims to {remaining(clearance)} mm, and needs {plain(clearance.needs)}."
}

// What's left, rounded down to a tenth, unless that would make just enough look like too little.
pub fn remaining(clearance: Clearance) -> Text {
  rounded = Number.units(max(clearance.has.units, 0) / 100 * 100)
  plain(if clearance.is_enough() and rounded < clearance.needs { clearance.has } else { rounded })
}

expect remaining(Clearance { aspect: :crown, has: 15.499, needs: 15.5 }) == "15.4"
expect remaining(Clearance { aspect: :crown, has: 15.58, needs: 15.55 }) == "15.58"
expect remaining(Clearance { aspect: :length, has: -3, needs: 356 }) == "0"

fn too_young(cut_on: Date, years: Years, today: Date) -> Text {
  match seasoning.ready_on(cut_on, years) {
    some(day) if cut_on <= today =>
      "It will have had its {years.with_noun("year", "years")} on {locale.date(day)}."
    else => "Its cutting date, {locale.date(cut_on)}, hasn't come yet."
  }
}
