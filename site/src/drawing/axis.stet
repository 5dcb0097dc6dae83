// A plot's axis, which begins and ends on round numbers.
pub type Axis { first: F64, step: F64, pub readonly steps: Int }

// An axis that has room for all the values, in about `wanted` steps of 1, 2 or 5 times a power of
// ten.
pub fn covering(values: [F64], wanted: Int) -> Axis {
  var low = F64.infinity(), high = -F64.infinity()
  for value in values { (low, high) = (min(low, value), max(high, value)) }
  if values.is_empty() { (low, high) = (0.0, 1.0) }

  // Values that are all the same still need an axis with some length.
  step = round_step(max(high - low, max(high.abs() / 100.0, 0.1)) / F64(wanted))
  first = (low / step).floor() * step
  Axis { first, step, steps: ((high - first) / step).ceil().to_int_clamped(1, 100) }
}

fn round_step(least: F64) -> F64 {
  power = 10.0.pow(least.log10().floor())
  power * ([1.0, 2.0, 5.0].first_where(size => size * power >= least) else 10.0)
}

// How far along the axis a value is, from 0 to 100.
pub fn Axis.percent(self, value: F64) -> F64 { (value - @first) / (@step * F64(@steps)) * 100.0 }

pub fn Axis.value_at(self, percent: F64) -> F64 { @first + @step * F64(@steps) * percent / 100.0 }

pub fn Axis.ticks(self) -> List<F64> { List.filled_by(@steps + 1, i => @first + @step * F64(i)) }

pub fn Axis.label(self, tick: F64) -> Text {
  tick.to_fixed((-@step.log10() - 0.01).ceil().to_int_clamped(0, 6))
}

fn labels(axis: Axis) -> List<Text> { axis.ticks().map(tick => axis.label(tick)) }

expect labels(covering([58.4, 73.9], 5)) == ["55", "60", "65", "70", "75"]
expect labels(covering([63.1, 64.7], 5)) == ["63.0", "63.5", "64.0", "64.5", "65.0"]
expect labels(covering([64.0], 5)) == ["64.0", "64.2"]
expect covering([58.4, 73.9], 5).percent(60.0) == 25.0

test "every value is on the axis" (tenths: List<u32>) {
  values = tenths.map(it => F64(it) / 10.0)
  axis = covering(values, 6)
  expect values.all(value => -0.001 <= axis.percent(value) <= 100.001)
}
