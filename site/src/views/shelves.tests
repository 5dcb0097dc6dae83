import test_tabs { css, open_tab }
import ./helpers { begin_billet, fill, fill_strip, finalists }

with test_tabs

test "a maker's own workshop borrows nothing from the made-up one" {
  tab = open_tab("/")
  tab.click("Enter your own")
  expect tab.is_visible("Enter your billets") and not tab.screen().contains("Lucia")
  begin_billet(tab, "Mine")
  tab.click("Save")
  expect finalists(tab).is_empty() and tab.texts(css(".no_estimate .name")) == ["Mine"]

  tab.click("Describe the favorite")
  expect tab.value("Top weight") == "" and tab.value("Top length") == ""
  fill(tab, [
    ("Top length", "356"), ("Top width", "208"), ("Top thickness", "2.7"), ("Top weight", "66"),
  ])
  fill_strip(tab)
  tab.click("Save")

  // The billet's strip is the same as the offcut, so it makes the same top.
  tab.reload()
  expect tab.texts(css(".lightest .why")) == [
    "Mine would weigh about 66.0 g at 2.70 mm thick, against 66.0 g in the wood of your favorite.",
  ]
  tab.click("Made-up stock")
  expect tab.is_visible("9 finalists of 15")
}

test "Undo puts a billet back on the shelf that it came from" {
  tab = open_tab("/")
  tab.click("VF-03")
  tab.click("Remove")
  tab.click("My stock")
  tab.click("Undo")
  expect tab.is_visible("Enter your billets")
  tab.click("Made-up stock")
  expect finalists(tab)[0] == "VF-03"
}

test "a reset asks first, and leaves the maker's own stock alone" {
  tab = open_tab("/")
  tab.click("My stock")
  begin_billet(tab, "Mine")
  tab.click("Save")
  tab.click("Made-up stock")
  tab.click("Cello")
  tab.click("reset it")
  tab.click("Cancel")
  expect finalists(tab).is_empty()
  tab.click("reset it")
  tab.click("Reset")
  expect finalists(tab).size == 9
  tab.click("My stock")
  expect tab.is_visible("Mine")
}

test "a damaged save is reported, and isn't passed off as an empty stock" {
  tab = open_tab("/")
  tab.store(:local, "own workshop", `{"stock":{"by_name":{"A":{"name":"B","form":"wedge"}}}}`)
  tab.reload()
  expect tab.has_text(css(".alert.danger"), "couldn't be read")
}
