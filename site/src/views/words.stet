// How figures and lists are put into words.
import ../rules/wood { Wood }

pub const strip_hint = "Cut it along the grain. Hold it lightly, 22% of the way from one end, and tap its middle for its lowest note."

pub fn speed(wood: Wood) -> Text {
  "{((wood.sound_speed() / 10.0).round() * 10.0).to_fixed(0)} m/s"
}

pub fn change(value: F64, usual: F64) -> Text {
  percent = ((value / usual - 1.0) * 100.0).round()
  sign = if percent < 0.0 { "−" } else if percent > 0.0 { "+" } else { "±" }
  "{sign}{percent.abs().to_fixed(0)}%"
}

expect [change(90.0, 100.0), change(99.9, 100.0), change(250.0, 100.0)] == ["−10%", "±0%", "+150%"]

pub fn call(rivals: [Text], most: Size) -> Text {
  if rivals.is_empty() {
    "Clear of the others"
  } else {
    "Too close to call with {listing(rivals, most: most)}"
  }
}

// Joins names as a sentence would, and counts those past `most` instead of naming them.
pub fn listing(names: [Text], most: Size = 4) -> Text {
  last = names.last() else return ""
  if names.size == 1 { return last }
  if names.size > most {
    return "{names[..most].join(", ")} and {names.size - most} more"
  }

  "{names[..names.size - 1].join(", ")} and {last}"
}

expect listing(["a"]) == "a"
expect listing(["a", "b", "c"]) == "a, b and c"
expect listing(["a", "b", "c", "d"], most: 2) == "a, b and 2 more"
