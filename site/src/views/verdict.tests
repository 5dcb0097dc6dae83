import random
import test_tabs { BrowserTab, css, open_tab }
import ./helpers {
  add_like_offcut, begin_billet, fill, finalists, import_like_offcut, open_with_offcut,
}

with test_tabs

test "no winner is named while the lightest is too close to call" {
  tab = open_tab("/")
  expect tab.texts(css(".lightest strong")) == ["VF-03 and VF-07"]
    and tab.is_visible("too close to call")
  expect tab.texts(css(".lightest .why"))
    == ["VF-03 would weigh about 59.4 g at 2.85 mm thick, against 64.0 g in the wood of Lucia."]

  tab.type("Years of seasoning", "2")
  expect tab.texts(css(".lightest strong")) == ["VF-11"] and not tab.is_visible("too close to call")
  expect tab.is_visible("Your outline on VF-11, to scale")
}

test "the billet most like the favorite is a match if there is one, and otherwise the nearest" {
  tab = open_tab("/")
  expect tab.texts(css(".alike p"))
    == ["BG-01", "Both density and stiffness match, to within measuring error."]

  tab.type("Years of seasoning", "10")
  expect tab.texts(css(".alike p"))
    == ["RI-12", "None is a match. This is nearest, at +4% in density and ±0% in stiffness."]
}

test "a billet isn't called a match when the plot rules out the favorite's weight" {
  tab = open_tab("/")
  begin_billet(tab, "T")
  fill(tab, [("Strip weight", "8.88"), ("Ringing pitch", "184")])
  tab.click("Save")
  expect finalists(tab)[6] == "T" and tab.texts(css(".finalist .weight small"))[6] == "66.3–68.0"
  expect tab.is_visible("Lucia 64.0 g") and tab.texts(css(".alike strong")) == ["BG-01"]

  // BG-01 has had only nine years, so this leaves no real match.
  tab.type("Years of seasoning", "10")
  expect finalists(tab).has("T")
    and tab.texts(css(".alike .why"))[0].starts_with("None is a match.")
}

test "two strips of one plank match, though the calipers read one under and the other over" {
  tab = open_with_offcut()
  add_like_offcut(tab, "A", [("Strip thickness", "3.05")])
  expect tab.texts(css(".alike p"))
    == ["A", "Both density and stiffness match, to within measuring error."]
  expect tab.texts(css(".finalist .figure > *")) == ["64.0 g", "63.2–64.8", "2.89 mm", "2.75–3.04"]
  expect tab.texts(css(".finalist .match")) == ["Matches the favorite"]
  tab.click("A")
  expect tab.texts(css("dialog .match"))
    == ["Matches Rosa in both density and stiffness, to within measuring error."]
}

test "a strip that's further out than both strips' errors is only the nearest" {
  tab = open_with_offcut()
  add_like_offcut(tab, "B", [("Strip thickness", "3.2")])
  expect tab.texts(css(".alike p"))
    == ["B", "None is a match. This is nearest, at −8% in density and −22% in stiffness."]
  expect tab.texts(css(".finalist .thickness > *")) == ["3.04 mm", "2.89–3.19"]
  tab.click("B")
  expect tab.count(css(".match")) == 0
}

test "the favorite's strip makes no close call, and two overlapping ranges make no match" {
  tab = open_with_offcut()
  add_like_offcut(tab, "A", [("Strip thickness", "3.05")])
  add_like_offcut(tab, "D", [("Strip weight", "8.45"), ("Ringing pitch", "199")])
  expect finalists(tab) == ["D", "A"] and tab.texts(css(".alike strong")) == ["A"]
  expect tab.texts(css(".finalist .weight > *")) == ["61.7 g", "60.9–62.5", "64.0 g", "63.2–64.8"]
  expect tab.texts(css(".finalist .call")) == ["Clear of the others", "Clear of the others"]

  // Rosa's ranges are 381 to 402 and 11.9 to 13.9.
  tab.click(css(".finalist .name", text: "D"))
  expect tab.texts(css(".figures .muted"))[2..] == ["371–393 · −2%", "12.3–14.4 · +4%"]
}

test "typed figures are exact, whatever is still in the form for the strip" {
  tab = open_with_offcut()
  add_like_offcut(tab, "A", [("Strip thickness", "3.05")])
  tab.click("Edit the favorite")
  tab.type("Strip weight", each("8.66", "0.05"))
  tab.click("I know its density and stiffness")
  fill(tab, [("Density", "391.4"), ("Stiffness", "12.84")])
  tab.click("Save")
  expect tab.texts(css(".alike .why"))[0].starts_with("None is a match.")
  expect tab.texts(css(".finalist .thickness small")) == ["2.82–2.97"]
  expect tab.count(css(".favorite-card .range, .own-band, .own-note, .map .own")) == 0
}

test "with five matches the summary names three, and all five rows are marked" {
  tab = open_with_offcut()
  for name in ["A", "B", "C", "D", "E"] { add_like_offcut(tab, name, []) }
  expect tab.texts(css(".alike strong")) == ["A, B, C and 2 more"]
  expect tab.texts(css(".finalist .match")) == List.filled(5, "Matches the favorite")
}

// Whether each of these strips matches Rosa's offcut, and her figures, was worked out by hand.
table Sample | strip: Str      | matches_offcut: Bool | matches_figures: Bool {
  same       | "2.95,8.66,193" | true                 | true
  misread    | "3.05,8.66,193" | true                 | false
  thick      | "3.2,8.66,193"  | false                | false
  light      | "2.95,8.45,199" | false                | false
}

// Returns the names of those that should be matches. The stock ends with one that isn't listed.
fn stock_up(tab: BrowserTab, samples: [Sample], by_figures: Bool) -> List<Text> {
  import_like_offcut(tab, samples.map(it => "{it.strip}") + ["2.95,8.66,"])
  if by_figures {
    tab.click("Edit the favorite")
    tab.click("I know its density and stiffness")
    fill(tab, [("Density", "391.4"), ("Stiffness", "12.84")])
    tab.click("Save")
  }

  var names = List<Text>()
  for i, it in samples {
    if (if by_figures { it.matches_figures } else { it.matches_offcut }) { names.push("No. {i}") }
  }

  names
}

test "every match is marked on its row and its sheet, and no other billet is" {
  set_time_limit(120s)
  var rng = random.new(each(0..4))
  (size, by_figures) = (each(1, 15), each(false, true))
  tab = open_with_offcut()
  expected = stock_up(tab, List.filled_by(size, _ => Sample.all[rng.below(4)]), by_figures)
  if size > 12 { tab.click("Show all {size} finalists") }
  expect tab.texts(css(".finalist:has(.match) .name")).sorted() == expected.sorted()
  for name in List.filled_by(size + 1, i => "No. {i}") {
    tab.click(name)
    expect tab.has_text(css("dialog"), "Matches Rosa") == expected.has(name)
    tab.click("Close")
  }
}
