import test_tabs { BrowserTab, css }
import ./helpers { fill, open_with_years, set_aside_in, switch_to }

with test_tabs

const of_favorite = "The favorite's figures aren't like spruce."
const of_billet = "This billet's figures aren't like spruce."

fn change_favorite(tab: BrowserTab, entries: [(Str, Str)]) {
  tab.click("Edit the favorite")
  fill(tab, entries)
  tab.click("Save")
}

// Types a figure into the favorite's form on a phone, and returns whether the form warned of it.
fn is_questioned(tab: BrowserTab, label: Str, figure: Str) -> Bool {
  tab.click(css(".fold"))
  tab.click("Edit the favorite")
  tab.type(label, figure)
  has_warned = tab.has_text(css("dialog"), "like spruce")
  tab.click("Save")
  tab.click(css(".fold"))
  has_warned
}

fn is_in_sight(tab: BrowserTab, target: Str) -> Bool {
  box = tab.bounding_box(target)
  box.y >= 0.0 and box.y + box.height <= 844.0
}

test "a favorite in the wrong unit is still ranked, with a warning on a phone and on paper" {
  set_time_limit(120s)
  (label, wrong, right, top) = each(
    ("Stiffness", "1.77", "12.2", "32.4 g at 1.50 mm"),
    ("Density", "0.385", "385", "61675.6 g at 2.85 mm"),
  )
  tab = open_with_years()
  tab.resize(390, 844)
  has_warned = is_questioned(tab, label, wrong)
  expect tab.has_text(css(".lightest"), "A would weigh about {top} thick")
  expect tab.has_text(css(".lightest"), of_favorite) and is_in_sight(tab, css(".lightest .doubt"))
  expect has_warned

  tab.click(css(".finalist .name", text: "A"))
  expect tab.has_text(css("dialog"), of_favorite) and is_in_sight(tab, css("dialog .doubt"))
  tab.click("Close")

  tab.set_printing(true)
  expect tab.has_text(css("main"), of_favorite) and not tab.has_text(css("body"), of_billet)
  tab.set_printing(false)

  expect not is_questioned(tab, label, right)
  expect tab.has_text(css(".lightest"), "A would weigh about 61.7 g at 2.85 mm thick")
  tab.click(css(".fold"))
  tab.click(css(".finalist .name", text: "A"))
  expect not tab.has_text(css("body"), "like spruce")
}

test "the overview warns on the row of the instrument whose favorite or billet is in doubt" {
  tab = open_with_years()
  set_aside_in(tab, "A")
  switch_to(tab, "Ben")
  set_aside_in(tab, "B")
  switch_to(tab, "Anna")
  change_favorite(tab, [("Stiffness", "1.77")])
  switch_to(tab, "Ben")
  expect not tab.has_text(css("body"), "like spruce")

  tab.click("Instruments")
  [annas, bens] = tab.texts(css("tbody tr")) else panic("there are two instruments")
  expect annas.contains(of_favorite) and not annas.contains(of_billet)
  expect bens.contains("88.1 g") and not bens.contains("like spruce")

  switch_to(tab, "Anna")
  change_favorite(tab, [("Stiffness", "12.2")])
  tab.click("A")
  tab.click("Edit")
  tab.type("Ringing pitch", "386")
  tab.click("Save")
  row = tab.texts(css("tbody tr"))[0]
  expect row.contains("38.9 g") and row.contains("1.80 mm")
  expect row.contains(of_billet) and not row.contains(of_favorite)
}
