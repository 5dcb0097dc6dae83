// A billet as it was written down, and the favorite instrument that billets are compared with.
import json { Json }
import ./cutting { Cut }
import ./fit { Blank, Form }
import ./readings { Measure, Readings, Typed, is_acceptable, is_as_typed, is_reading }
import ./wood { Target, Tools, Wood }

pub const size_measures: List<Measure> = [:length, :width, :thick_edge, :thin_edge]
pub const billet_measures: List<Measure> = size_measures + wood.strip_measures

pub data Billet is Json {
  key name: Text,
  form: Form,
  origin: Text = "",
  cut_on: Cut? = none,
  readings: Readings = Map(),
}

// If the two edges were entered the wrong way round, it's still the same piece of wood.
pub fn Billet.blank(self) -> Blank? {
  claim (result is not none) == every measure in size_measures { @readings.has(measure) }
  claim if result is some(blank) {
    edges = (@readings.get(:thick_edge), @readings.get(:thin_edge))
    blank.form == @form
      and @readings.get(:length) == blank.length
      and @readings.get(:width) == blank.width
      and (edges == (some(blank.thick), some(blank.thin))
        or edges == (some(blank.thin), some(blank.thick)))
  }

  (one_edge, other_edge) = (try @readings.get(:thick_edge), try @readings.get(:thin_edge))
  Blank {
    form: @form,
    length: try @readings.get(:length),
    width: try @readings.get(:width),
    thick: max(one_edge, other_edge),
    thin: min(one_edge, other_edge),
  }
}

pub const top_measures: List<Measure> = [:top_length, :top_width, :top_thickness, :top_weight]

// How the favorite's wood is known: from a strip of its offcuts, or from figures in a notebook.
pub type Source = offcut | figures
pub Source is Json

pub fn Source.measures(self) -> List<Measure> {
  if self == :offcut { wood.strip_measures } else { [:density, :stiffness] }
}

// Reads the favorite's form, with what was entered for both sources.
pub fn read_favorite(typed: Typed) -> Readings {
  claim succeeds == every measure: Measure { is_acceptable(typed.get(measure) else "") }

  // A save never drops or changes an entry, whether or not its field is showing.
  claim if succeeds {
    every measure: Measure { is_as_typed(result.get(measure), typed.get(measure) else "") }
  }

  prove every measure: Measure { identical(Measure.all[Int(measure)], measure) }
  prove every measure: Measure { Measure.all.has(measure) }
  readings.read_all(typed, Measure.all)
}

pub data Favorite is Json { name: Text = "", source: Source = :offcut, readings: Readings = Map() }

// The favorite whose top was carved from this billet. Only its wood is known, from the strip.
pub fn Billet.as_offcut(self, name: Str) -> Favorite {
  claim result.source == :offcut
  claim every measure: Measure {
    result.readings.get(measure)
      == if wood.strip_measures.has(measure) { @readings.get(measure) } else { none }
  }

  strip = @readings.filter((measure, _) => wood.strip_measures.has(measure))
  Favorite { name, source: :offcut, readings: strip }
}

pub fn Favorite.missing(self) -> List<Measure> {
  readings.missing(@readings, top_measures + @source.measures())
}

// The readings on its offcut that are no larger than their tools' errors, if that's the source.
pub fn Favorite.too_small_for(self, tools: Tools) -> List<Measure> {
  if @source == :offcut { tools.too_coarse_for(@readings) } else { [] }
}

pub fn Favorite.target(self, tools: Tools) -> Target? {
  claim (result is not none)
    == ((every measure in top_measures + @source.measures() { @readings.has(measure) })
      and @too_small_for(tools).is_empty())
  claim if result is some(target) {
    is_reading(target.length, @readings, :top_length)
      and is_reading(target.width, @readings, :top_width)
      and is_reading(target.thickness, @readings, :top_thickness)
      and is_reading(target.weight, @readings, :top_weight)
  }

  claim if result is some(target) and @source == :figures {
    is_reading(target.wood.density, @readings, :density)
      and is_reading(target.wood.stiffness, @readings, :stiffness)
      and target.extremes.is_empty()
  }

  claim if result is some(target) and @source == :offcut {
    wood.strip_of(@readings) is some(strip) and target.is_from(strip, tools)
  }

  (own, extremes) = try @woods(tools)
  Target {
    wood: own,
    extremes,
    length: F64(try @readings.get(:top_length)),
    width: F64(try @readings.get(:top_width)),
    thickness: F64(try @readings.get(:top_thickness)),
    weight: F64(try @readings.get(:top_weight)),
  }
}

// Its wood as measured, and the extremes that the tools' errors allow.
fn Favorite.woods(self, tools: Tools) -> (Wood, List<Wood>)? {
  if @source == :offcut {
    strip = try wood.strip_of(@readings)
    return (strip.wood(), try wood.extreme_woods(strip, tools))
  }

  (try wood_by_figures(@readings), [])
}

pub fn wood_by_figures(figures: Readings) -> Wood? {
  Wood { density: F64(try figures.get(:density)), stiffness: F64(try figures.get(:stiffness)) }
}
