import test_tabs { css, open_tab }
import ./helpers { finalists, open_name, open_with_anna_and_ben, set, switch_to, weights }

with test_tabs

test "each instrument has its own shortlist, sheets and standings" {
  tab = open_with_anna_and_ben()
  expect open_name(tab) == "Anna"
  expect weights(tab) == ["A 61.7 g 60.9–62.5", "B 62.9 g 62.1–63.7", "C 64.2 g 63.3–65.0"]
  expect tab.texts(css(".finalist .call"))[1] == "Too close to call with A and C"
  expect tab.texts(css(".finalist:has(.match) .name")) == ["C"]

  switch_to(tab, "Ben")
  expect weights(tab) == ["A 86.4 g 85.3–87.5", "B 88.1 g 87.0–89.3"]
  expect tab.texts(css(".unseasoned .name")) == ["C"]
  tab.click("Stock")
  expect tab.texts(css("tbody .badge")) == ["Shortlisted", "Shortlisted", "Still seasoning"]
  tab.click("B")
  expect tab.is_visible("For Ben") and tab.texts(css(".figures dd"))[0] == "88.1 g"
}

test "a copy is made once, and then goes its own way" {
  tab = open_with_anna_and_ben()
  tab.click("New instrument")
  tab.type("Name", "Ben's twin")
  tab.type("Start with", "A copy of Ben")
  tab.click("Save")
  expect open_name(tab) == "Ben's twin" and finalists(tab) == ["A", "B"]
  tab.type("Years of seasoning", "5")
  expect tab.texts(css(".finalist .weight b")) == ["86.4 g", "88.1 g", "89.9 g"]
  tab.click("Edit the favorite")
  tab.type("Top weight", "100")
  tab.click("Save")
  tab.click("Violin")

  switch_to(tab, "Ben")
  expect weights(tab) == ["A 86.4 g 85.3–87.5", "B 88.1 g 87.0–89.3"]
}

test "a new instrument has the usual settings and no favorite, and shares trimming and tools" {
  tab = open_with_anna_and_ben()
  switch_to(tab, "Ben")
  helpers.add_instrument(tab, "Clara")
  expect tab.is_visible("Not described yet.") and finalists(tab).is_empty()
  expect tab.value("Body length") == "356" and tab.is_visible("at least 5 years")
  tab.click("Trimming")
  set(tab, "Off each end", "21")
  tab.click("Measuring error")
  set(tab, "Scale ±", "0.2")

  switch_to(tab, "Anna")
  expect weights(tab)[2] == "C 64.2 g 62.6–65.7"
  switch_to(tab, "Ben")
  expect tab.texts(css(".too_small .name")) == ["A", "B", "C"]
}

test "a name can't be blank, or another instrument's" {
  tab = open_with_anna_and_ben()
  (typed, why) =
    each((" \u{a0}", "Give it a name."), (" Ben ", "Another instrument already has this name."))
  helpers.add_instrument(tab, typed)
  expect tab.is_visible(why) and tab.is_focused("Name")
  expect tab.count(css(".instrument-switch option")) == 2
}

test "each tab keeps its own instrument open on each shelf, through a reload" {
  (first, second) = (open_with_anna_and_ben(), open_tab("/"))
  switch_to(first, "Ben")
  expect open_name(second) == "Anna"
  helpers.add_instrument(second, "Clara")
  first.click("Made-up stock")
  expect first.texts(css(".instrument-switch option")) == ["Marta's violin"]
  for tab in [first, second] { tab.reload() }
  expect open_name(first) == "Ben" and open_name(second) == "Clara"
  expect first.count(css(".toast")) == 0
}

test "an instrument can be added and opened while the storage is full" {
  tab = open_with_anna_and_ben()
  tab.set_storage_full(true)
  switch_to(tab, "Ben")
  expect finalists(tab) == ["A", "B"] and tab.count(css(".unsaved")) == 0
  helpers.add_instrument(tab, "Clara")
  expect open_name(tab) == "Clara" and tab.count(css(".unsaved")) == 1
}
