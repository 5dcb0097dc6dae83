import test_tabs { BrowserTab, css, open_tab }
import ./helpers { finalists, open_name, open_with_anna_and_ben, set, switch_to, use_in }

with test_tabs

fn names(tab: BrowserTab) -> List<Text> { tab.texts(css(".overview .instrument")) }

fn rename(tab: BrowserTab, from: Str, to: Str) {
  tab.click("Rename {from}")
  tab.type("Name", to)
  tab.click("Save")
}

test "an instrument keeps its place and its answers under a new name, which has to be free" {
  tab = open_with_anna_and_ben()
  tab.click("Instruments")
  tab.click("Open Ben")
  rename(tab, "Ben", "Anna")
  expect tab.is_visible("Another instrument already has this name.")
  tab.type("Name", " ")
  tab.click("Save")
  expect tab.is_visible("Give it a name.")
  tab.type("Name", "Aaron ")
  tab.click("Save")
  expect names(tab) == ["Anna", "Aaron"] and open_name(tab) == "Aaron"
  rename(tab, "Anna", "Anna")
  tab.click("Shortlist")
  expect finalists(tab) == ["A", "B"]
}

test "deleting asks first, and the last instrument stays" {
  tab = open_with_anna_and_ben()
  helpers.add_instrument(tab, "Clara")
  tab.click("Instruments")
  tab.click("Delete Anna")
  tab.click("Cancel")
  expect names(tab) == ["Anna", "Ben", "Clara"]
  tab.click("Delete Anna")
  tab.click("Delete")
  expect names(tab) == ["Ben", "Clara"] and open_name(tab) == "Clara"
  tab.click("Delete Clara")
  tab.click("Delete")
  expect open_name(tab) == "Ben" and tab.is_disabled("Delete Ben")
}

fn two_at_the_overview() -> (BrowserTab, BrowserTab) {
  (first, second) = (open_with_anna_and_ben(), open_tab("/"))
  for tab in [first, second] { tab.click("Instruments") }
  (first, second)
}

fn delete_in(tab: BrowserTab, name: Str) {
  tab.click("Delete {name}")
  tab.click("Delete")
}

test "two tabs can't delete an instrument each, and leave none" {
  (first, second) = two_at_the_overview()
  first.click("Delete Anna")
  delete_in(second, "Ben")
  first.click("Delete")
  expect first.is_visible(
    "Nothing was changed. It's now the only instrument, and a workshop needs one."
  )
  expect names(second) == ["Anna"]
}

test "an instrument that another tab changes while the question is open isn't deleted" {
  (first, second) = two_at_the_overview()
  first.click("Delete Anna")
  set(second, "Body length", "360")
  first.click("Delete")
  expect first.is_visible(
    "Nothing was changed. That instrument has just been changed in another tab."
  )
  expect names(second) == ["Anna", "Ben"]
}

test "a rename doesn't overwrite another tab's unasked" {
  (first, second) = two_at_the_overview()
  first.click("Rename Ben")
  first.type("Name", "Benno")
  rename(second, "Ben", "Benedikt")
  first.click("Save")
  expect first.is_visible(
    "Another tab has renamed it to Benedikt. Save again to replace that name."
  )
  expect names(second) == ["Anna", "Benedikt"]
  first.click("Save")
  expect names(second) == ["Anna", "Benno"]
}

test "what's being entered for an instrument that another tab deletes never goes to the next" {
  (first, second) = two_at_the_overview()
  switch_to(first, "Ben")
  is_in_form = each(true, false)
  if is_in_form { first.click("Edit the favorite") }
  first.type(if is_in_form { "Top weight" } else { "Body length" }, "300")
  delete_in(second, "Ben")
  after = second.stored(:local, "own workshop")
  expect first.is_visible("The instrument that was open has gone, so Anna is open now.")
  first.press("enter")
  first.press("tab")
  expect second.stored(:local, "own workshop") == after
  expect first.is_visible("Nothing was changed. That instrument has been deleted in another tab.")
    == is_in_form
}

test "an instrument that another tab has deleted can't be copied" {
  (first, second) = two_at_the_overview()
  first.click("Add instrument")
  first.type("Name", "Clara")
  first.type("Start with", "A copy of Ben")
  delete_in(second, "Ben")
  first.click("Save")
  expect first.is_visible("That instrument has been deleted in another tab.")
  expect names(second) == ["Anna"]
}

test "a copy is of the instrument as it stands at the save" {
  (first, second) = two_at_the_overview()
  first.click("Add instrument")
  first.type("Name", "Clara")
  first.type("Start with", "A copy of Anna")
  set(second, "Body length", "360")
  first.click("Save")
  expect open_name(first) == "Clara" and first.value("Body length") == "360"
}

fn wood_of(tab: BrowserTab, row: Int) -> List<Text> {
  tab.click("Instruments")
  tab.texts(css("tbody tr:nth-child({row}) :is(.set-aside, .figure, .used)"))
}

test "a billet that went into an instrument is named as used, without figures, until it's put back" {
  tab = open_with_anna_and_ben()
  use_in(tab, "B")
  expect wood_of(tab, 1) == ["None", "Used B"] and wood_of(tab, 2) == ["None"]

  tab.click("Shortlist")
  helpers.set_aside_in(tab, "A")
  expect wood_of(tab, 1) == ["A", "Used B", "61.7 g (60.9–62.5)", "2.85 mm (2.78–2.93)"]

  tab.click(css(".used .name"))
  tab.click("Put back")
  tab.click("Put it back")
  tab.click("Close")
  expect wood_of(tab, 1) == ["A", "61.7 g (60.9–62.5)", "2.85 mm (2.78–2.93)"]
}

test "all of an instrument's used billets are named, but not for a later one of the same name" {
  tab = open_with_anna_and_ben()
  use_in(tab, "C")
  use_in(tab, "A")
  expect wood_of(tab, 1) == ["None", "Used A", "Used C"]
  delete_in(tab, "Anna")
  helpers.add_instrument(tab, "Anna")
  expect names(tab) == ["Ben", "Anna"] and wood_of(tab, 2) == ["None"]
}
