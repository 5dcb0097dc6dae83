import test_tabs { css, open_tab }
import ./helpers { add_like_offcut, fill, fill_strip, finalists, open_with_offcut }

with test_tabs

test "the tops follow the favorite's thickness and weight" {
  tab = open_tab("/")
  expect tab.texts(css(".favorite-card dd")) == ["64.0 g", "2.80 mm", "385 kg/m³", "12.2 GPa"]
  tab.click("Edit the favorite")
  fill(tab, [("Name", "Rosa"), ("Top thickness", "3.5"), ("Top weight", "96")])
  tab.click("Save")
  expect tab.texts(css(".lightest .why"))
    == ["VF-03 would weigh about 89.1 g at 3.56 mm thick, against 96.0 g in the wood of Rosa."]
}

test "an offcut gives the favorite's wood, and its earlier figures aren't used meanwhile" {
  tab = open_tab("/")
  tab.click("Edit the favorite")
  tab.click("I have a strip from its offcuts")
  fill_strip(tab)
  tab.type("Ringing pitch", "")
  tab.click("Save")
  expect tab.is_visible("Still needed: ringing pitch.") and finalists(tab).is_empty()
  expect tab.count(css(".no_estimate li")) == 9

  tab.click("Describe the favorite")
  tab.type("Ringing pitch", "188")
  tab.click("Save")
  expect tab.texts(css(".favorite-card dd"))[2..]
    == ["400 kg/m³", "389–411 kg/m³", "12.0 GPa", "11.1–13.0 GPa"]
  expect finalists(tab).size == 9
}

test "her card has the ranges of her strip, which follow the tools" {
  tab = open_with_offcut()
  expect tab.texts(css(".favorite-card .range")) == ["381–402 kg/m³", "11.9–13.9 GPa"]
  tab.click("Measuring error")
  tab.type("Scale ±", "2")
  tab.press("enter")
  expect tab.texts(css(".favorite-card .range")) == ["294–492 kg/m³", "9.2–17.0 GPa"]
}

test "a strip that's too light for the scale leaves nothing to match, until the scale is finer" {
  tab = open_with_offcut()
  add_like_offcut(tab, "A", [("Strip thickness", "3.05")])
  tab.click("Edit the favorite")
  tab.type("Strip weight", "0.05")
  tab.click("Save")
  why = "The weight of the favorite's strip is no larger than the scale's error."
  expect finalists(tab).is_empty() and tab.texts(css(".no_estimate .name")) == ["A"]
  expect tab.texts(css(".favorite-card .warning")) == [why]
  expect tab.texts(css(".start .warning")) == [why]

  tab.click("Measuring error")
  tab.type("Scale ±", "0.01")
  tab.press("enter")
  expect finalists(tab) == ["A"] and tab.count(css(".coarse")) == 0
}

test "every reading that's too small for its tool is named, beside any that's missing" {
  tab = open_with_offcut()
  tab.click("Edit the favorite")
  fill(tab, [
    ("Top weight", ""), ("Strip length", "0.5"), ("Strip width", "0.04"),
    ("Strip thickness", "0.05"), ("Strip weight", "0.051"), ("Ringing pitch", "1"),
  ])
  tab.click("Save")
  expect tab.texts(css(".favorite-card .warning")) == [
    "Still needed: top weight.",
    "The length of the favorite's strip is no larger than the ruler's error.",
    "The width of the favorite's strip is no larger than the calipers' error.",
    "The thickness of the favorite's strip is no larger than the calipers' error.",
    "The pitch of the favorite's strip is no larger than the tuner's error.",
  ]
}

const not_a_number = "Use a plain number with up to three decimals, such as 2.85."

test "a mistake under the other source stops the save, and is shown" {
  tab = open_with_offcut()
  tab.click("Edit the favorite")
  tab.type("Ringing pitch", "193 Hz x")
  tab.click("I know its density and stiffness")
  fill(tab, [("Density", "391.4"), ("Stiffness", "12.84")])
  saved = tab.stored(:local, "own workshop")
  tab.click("Save")
  expect tab.stored(:local, "own workshop") == saved
  expect tab.is_focused("Ringing pitch") and tab.value("Ringing pitch") == "193 Hz x"
  expect tab.texts(css("dialog label .danger")) == [not_a_number]

  tab.click("Cancel")
  tab.click("Discard")
  tab.click("Edit the favorite")
  expect tab.value("Ringing pitch") == "193"

  // A blank there is fine.
  tab.type("Ringing pitch", "")
  tab.click("I know its density and stiffness")
  fill(tab, [("Density", "391.4"), ("Stiffness", "12.84")])
  tab.click("Save")
  expect tab.count(css("dialog")) == 0
  expect tab.texts(css(".favorite-card dd"))[2..] == ["391 kg/m³", "12.8 GPa"]
}

test "any field of the other source can be put right where it's shown, and the choice stands" {
  source = each(Source.all)
  (hidden, chosen) = (each(source.measures()), Source.all[1 - Int(source)])
  tab = open_with_offcut()
  tab.click("Edit the favorite")
  tab.click(source_label(:figures))
  fill(tab, [("Density", "350"), ("Stiffness", "11")])
  tab.click(source_label(source))
  tab.type(hidden.label, "-7")
  tab.click(source_label(chosen))
  expect tab.count(css(".strays")) == 0
  tab.click("Save")
  expect tab.is_focused(hidden.label) and tab.is_checked(source_label(chosen))
  expect tab.texts(css(".strays .danger")) == ["It can't be negative."]

  // The field stays put once its entry can be read, since she may not have finished typing.
  tab.type(hidden.label, "7")
  expect tab.is_focused(hidden.label) and tab.count(css(".strays .danger")) == 0
  tab.click("Save")
  tab.click("Edit the favorite")
  expect tab.is_checked(source_label(chosen))
  tab.click(source_label(source))
  expect tab.value(hidden.label) == "7"
}

test "a density in the wrong unit and an outline of another size are both pointed out" {
  tab = open_tab("/")
  expect tab.count(css(".favorite-card .doubt, .size-caution")) == 0
  tab.click("Edit the favorite")
  tab.type("Density", "0.385")
  tab.click("Save")
  tab.click("Viola")
  expect tab.has_text(css(".favorite-card"), "aren't like spruce")
  expect tab.has_text(css(".size-caution"), "top is 356 mm long.")
}

test "an outline is of another size once its length is over a twentieth from the favorite's" {
  (length, weight, is_cautioned) = each(
    ("373", "64.6 g", false),
    ("339", "58.7 g", false),
    ("374", "64.8 g", true),
    ("338", "58.6 g", true),
  )
  tab = helpers.open_with_anna_and_ben()
  helpers.set(tab, "Body length", length)
  expect finalists(tab)[0] == "A" and tab.texts(css(".finalist .weight b"))[0] == weight
  expect tab.has_text(css("main"), "The favorite's top is 356 mm long.") == is_cautioned
}

test "discarding the form leaves the favorite as it was" {
  tab = open_tab("/")
  tab.click("Edit the favorite")
  tab.type("Top weight", "70")
  tab.click("Cancel")
  tab.click("Discard")
  tab.click("Edit the favorite")
  expect tab.value("Top weight") == "64"
}

test "what was typed for the other source is still there when it's chosen again" {
  tab = open_tab("/")
  tab.click("Edit the favorite")
  tab.click("I have a strip from its offcuts")
  fill_strip(tab)
  tab.click("Save")
  tab.click("Edit the favorite")
  tab.click("I know its density and stiffness")
  expect tab.value("Density") == "385" and tab.value("Stiffness") == "12.2"
}

test "a form that was left open doesn't erase what another tab has saved since" {
  (first, second) = (open_tab("/"), open_tab("/"))
  for tab in [first, second] { tab.click("Edit the favorite") }
  second.type("Top weight", "70")
  second.click("Save")
  first.type("Name", "Rosa")
  first.click("Save")
  expect second.texts(css(".favorite-card dd"))[0] == "70.0 g"
  first.click("Keep editing")
  expect second.texts(css(".favorite-card dd"))[0] == "70.0 g" and first.value("Name") == "Rosa"
  first.click("Save")
  first.click("Save over it")
  expect second.texts(css(".favorite-card h2")) == ["Rosa"] and first.count(css("dialog")) == 0
}
