// How figures and lists are put into words.
import ../rules/ranges { Range }

pub fn span(range: Range, places: Int) -> Text {
  "{range.low.to_fixed(places)}–{range.high.to_fixed(places)}"
}

// Joins names as a sentence would, and counts those past `most` instead of naming them.
pub fn listing(names: [Text], most: Size = 4) -> Text {
  last = names.last() else return ""
  if names.size == 1 { return last }
  if names.size > most {
    return "{names[..most].join(", ")} and {names.size - most} more"
  }

  "{names[..names.size - 1].join(", ")} and {last}"
}

expect listing(["a"]) == "a"
expect listing(["a", "b", "c"]) == "a, b and c"
expect listing(["a", "b", "c", "d"], most: 2) == "a, b and 2 more"
