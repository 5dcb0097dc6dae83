import test_tabs { BrowserTab, css, role }
import ./helpers {
  change_billet, change_favorite, fill, open_with_anna_and_ben, set_aside_in, switch_to,
}

with test_tabs

const of_favorite = "The favorite's figures aren't like spruce."
const of_billet = "This billet's figures aren't like spruce."
const what_to_check = "Check the units, and that any pitch is the strip's lowest note."

// A's own strip rings at 193 Hz.
fn offcut_like_a(pitch: Str) -> List<(Text, Text)> {
  [
    ("Strip length", "300"), ("Strip width", "25"), ("Strip thickness", "3"),
    ("Strip weight", "8.2"), ("Ringing pitch", pitch),
  ]
}

// Types a figure into the favorite's form on a phone, and returns whether the form warned of it.
fn is_questioned(tab: BrowserTab, label: Str, figure: Str) -> Bool {
  tab.click(css(".fold"))
  tab.click("Edit the favorite")
  tab.type(label, figure)
  has_warned = tab.has_text(css("dialog"), "like spruce")
  tab.click("Save")
  tab.click(css(".fold"))
  has_warned
}

fn is_in_sight(tab: BrowserTab, target: Str) -> Bool {
  box = tab.bounding_box(target)
  box.y >= 0.0 and box.y + box.height <= 844.0
}

test "a favorite in the wrong unit is still ranked, with a warning on a phone and on paper" {
  set_time_limit(120s)
  (label, wrong, right, top) = each(
    ("Stiffness", "1.77", "12.2", "32.4 g at 1.50 mm"),
    ("Density", "0.385", "385", "61675.6 g at 2.85 mm"),
  )
  tab = open_with_anna_and_ben()
  tab.resize(390, 844)
  has_warned = is_questioned(tab, label, wrong)
  expect tab.has_text(css(".lightest"), "A would weigh about {top} thick")
  expect tab.has_text(css(".lightest"), of_favorite) and is_in_sight(tab, css(".lightest .doubt"))
  expect has_warned

  tab.click(css(".finalist .name", text: "A"))
  expect tab.has_text(css("dialog"), of_favorite) and is_in_sight(tab, css("dialog .doubt"))
  tab.click("Close")

  tab.set_printing(true)
  expect tab.has_text(css("main"), of_favorite) and not tab.has_text(css("body"), of_billet)
  tab.set_printing(false)

  expect not is_questioned(tab, label, right)
  expect tab.has_text(css(".lightest"), "A would weigh about 61.7 g at 2.85 mm thick")
  tab.click(css(".fold"))
  tab.click(css(".finalist .name", text: "A"))
  expect not tab.has_text(css("body"), "like spruce")
}

test "the favorite's form warns of typed figures just outside spruce's limits, once both are in" {
  tab = open_with_anna_and_ben()
  tab.click("Edit the favorite")
  for (density, stiffness) in [("250", "8"), ("650", "20"), ("400", "4.91"), ("400", "20.7")] {
    fill(tab, [("Density", density), ("Stiffness", stiffness)])
    expect not tab.has_text(css("dialog"), "like spruce")
  }

  for (density, stiffness) in [("249", "8"), ("651", "20"), ("400", "4.89"), ("400", "20.8")] {
    fill(tab, [("Density", density), ("Stiffness", stiffness)])
    expect tab.texts(css("dialog .doubt")) == ["{of_favorite} {what_to_check}"]
  }

  fill(tab, [("Density", "0.385"), ("Stiffness", "")])
  expect not tab.has_text(css("dialog"), "like spruce")
}

test "an offcut that's an octave high casts doubt on the favorite, and on no billet" {
  tab = open_with_anna_and_ben()
  tab.click("Edit the favorite")
  tab.click("I have a strip from its offcuts")
  fill(tab, offcut_like_a("386"))
  expect tab.texts(css(".preview p > *")) == [
    "364 kg/m³ · 46.3 GPa · 11270 m/s",
    "These figures aren't like spruce. Check the units, and that the pitch is the strip's lowest note.",
  ]
  tab.click("Save")
  expect tab.texts(css(".finalist .name, .finalist .weight b"))[..2] == ["A", "101.6 g"]
  expect tab.texts(css(".favorite-card .doubt")) == ["{of_favorite} {what_to_check}"]
  expect not tab.has_text(css("body"), of_billet)
}

test "the overview warns on the row of the instrument whose favorite or billet is in doubt" {
  tab = open_with_anna_and_ben()
  set_aside_in(tab, "A")
  switch_to(tab, "Ben")
  set_aside_in(tab, "B")
  switch_to(tab, "Anna")
  change_favorite(tab, [("Stiffness", "1.77")])
  switch_to(tab, "Ben")
  expect not tab.has_text(css("body"), "like spruce")

  tab.click("Instruments")
  [annas, bens] = tab.texts(css("tbody tr")) else panic("there are two instruments")
  expect annas.contains(of_favorite) and not annas.contains(of_billet)
  expect bens.contains("88.1 g") and not bens.contains("like spruce")

  switch_to(tab, "Anna")
  change_favorite(tab, [("Stiffness", "12.2")])
  change_billet(tab, "A", [("Ringing pitch", "386")])
  row = tab.texts(css("tbody tr"))[0]
  expect row.contains("38.9 g") and row.contains("1.80 mm")
  expect row.contains(of_billet) and not row.contains(of_favorite)
}

// A's top, as it's shown for Anna once these slips have been made.
data Slips {
  in_favorite: List<(Text, Text)> = [],
  in_billet: List<(Text, Text)> = [],
  weight: Text,
  thickness: Text,
}

// This is an octave low.
const low_offcut = offcut_like_a("96.5")

const all_slips: List<Slips> = [
  Slips { weight: "61.7", thickness: "2.85" },
  Slips { in_favorite: [("Stiffness", "1.77")], weight: "32.4", thickness: "1.50" },
  Slips { in_favorite: low_offcut, weight: "40.3", thickness: "1.76" },
  Slips { in_billet: [("Ringing pitch", "386")], weight: "38.9", thickness: "1.80" },
  Slips {
    in_favorite: [("Stiffness", "1.77")],
    in_billet: [("Ringing pitch", "386")],
    weight: "20.4",
    thickness: "0.94",
  },
]

// Checks every row, card, dialog and screen that shows the top, and returns whether any does. Each
// of them has to warn, since she may have just that one in sight, or on that sheet of paper.
fn check_warnings(tab: BrowserTab, slips: Slips) -> Bool {
  showing = tab.texts(css("li, tr, section, dialog, aside, main"))
    .filter(it => it.contains("{slips.weight} g") or it.contains("{slips.thickness} mm"))
  for text in showing {
    expect text.contains(of_favorite) == not slips.in_favorite.is_empty()
    expect text.contains(of_billet) == not slips.in_billet.is_empty()
  }

  not showing.is_empty()
}

type Medium = desktop | phone | paper

// Looks at every screen, and at A's sheet.
fn check_everywhere(tab: BrowserTab, slips: Slips, medium: Medium, showing_screens: Int) {
  var found = 0
  for screen in tab.texts(role(:tab)) {
    tab.click(role(:tab, screen))
    tab.set_printing(medium == :paper)
    if check_warnings(tab, slips) { found += 1 }
    tab.set_printing(false)
  }

  expect found == showing_screens
  tab.click("Stock")
  tab.click("A")
  tab.set_printing(medium == :paper)
  expect check_warnings(tab, slips)
  tab.set_printing(false)
  tab.click("Close")
}

test "wherever a top is shown, just the wood that's in doubt is warned of beside it" {
  set_time_limit(120s)
  slips = each(all_slips)
  tab = open_with_anna_and_ben()
  set_aside_in(tab, "A")
  tab.click("Edit the favorite")
  if slips.in_favorite == low_offcut { tab.click("I have a strip from its offcuts") }
  fill(tab, slips.in_favorite)
  tab.click("Save")
  change_billet(tab, "A", slips.in_billet)
  for (medium, width) in [(Medium.desktop, 1280), (:phone, 390), (:paper, 740)] {
    tab.resize(width, 844)
    check_everywhere(tab, slips, medium, 2)
  }

  // A billet that's left out still has its top on its sheet.
  change_billet(tab, "A", [("Cut on", "2026")])
  check_everywhere(tab, slips, :paper, 0)
}
