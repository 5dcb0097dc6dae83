// The four figures that are worked out for a billet, and how each is printed.
import ./ranges { Precision, Range }
import ./readings { Measure }

// An estimate's range is widened to the very place that it's printed to, so two printed ranges
// overlap just when they make a close call. `measure` is the same figure as it's entered for the
// favorite, and has the label and the unit.
pub table Quantity | measure: Measure | precision: Precision {
  weight           | :top_weight      | :tenths
  thickness        | :top_thickness   | :hundredths
  density          | :density         | :whole
  stiffness        | :stiffness       | :tenths
}

pub fn Quantity.label(self) -> Text { @measure.label }

pub fn Quantity.unit(self) -> Text { @measure.unit }

// For a column or an axis whose numbers stand without their unit.
pub fn Quantity.heading(self) -> Text { "{@label()}, {@unit()}" }

pub fn Quantity.number(self, value: F64) -> Text { value.to_fixed(@precision.places) }

pub fn Quantity.with_unit(self, value: F64) -> Text { "{@number(value)} {@unit()}" }

pub fn Quantity.span(self, range: Range) -> Text { "{@number(range.low)}–{@number(range.high)}" }

pub fn Quantity.span_with_unit(self, range: Range) -> Text { "{@span(range)} {@unit()}" }
