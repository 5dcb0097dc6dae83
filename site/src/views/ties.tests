import test_tabs { BrowserTab, css, open_tab, wait }
import ./helpers {
  behind_its_back, change_billet, finalists, import_text, open_name, open_with_anna_and_ben, set,
  set_aside_in, switch_to, use_in, weights,
}

with test_tabs

fn marked(tab: BrowserTab) -> List<Text> { tab.texts(css(".finalist:has(.aside) .name")) }

fn calls(tab: BrowserTab) -> List<Text> { tab.texts(css(".finalist .call")) }

fn with_b_for_ben() -> BrowserTab {
  tab = open_with_anna_and_ben()
  switch_to(tab, "Ben")
  set_aside_in(tab, "B")
  tab
}

test "a billet that's set aside is ranked as usual for its instrument, and for no other" {
  tab = with_b_for_ben()
  expect weights(tab) == ["A 86.4 g 85.3–87.5", "B 88.1 g 87.0–89.3"] and marked(tab) == ["B"]
  expect calls(tab) == ["Too close to call with B", "Too close to call with A"]
  expect tab.texts(css(".chosen")) == ["B is set aside for Ben."]
  tab.click("Stock")
  expect tab.texts(css("tbody tr:has(.aside) .name")) == ["B"]
  tab.click("Shortlist")

  switch_to(tab, "Anna")
  expect finalists(tab) == ["A", "C"] and marked(tab).is_empty() and tab.count(css(".chosen")) == 0
  expect calls(tab) == ["Clear of the others", "Clear of the others"]
  expect tab.texts(css(".spoken_for h3, .spoken_for li"))
    == ["Spoken for 1", "B Set aside for Ben."]
  tab.click("Stock")
  expect tab.texts(css("tbody .badge")) == ["Shortlisted", "Spoken for", "Shortlisted"]
  tab.click("Instruments")
  expect tab.texts(css("tbody .set-aside, tbody .figure"))
    == ["None", "B", "88.1 g (87.0–89.3)", "3.16 mm (3.08–3.25)"]
}

test "choosing another billet asks first, and frees the former" {
  tab = with_b_for_ben()
  tab.click("A")
  tab.click("Set aside for Ben")
  expect tab.is_visible("An instrument has one billet set aside, so this frees B.")
  tab.click("Cancel")
  expect marked(tab) == ["B"]
  tab.click("Set aside for Ben")
  tab.click("Set it aside")
  expect marked(tab) == ["A"] and tab.texts(css(".tie b")) == ["Set aside for Ben."]
  tab.click("Close")
  switch_to(tab, "Anna")
  expect calls(tab) == ["Too close to call with C", "Too close to call with B"]
}

test "being spoken for comes ahead of any other reason" {
  tab = open_with_anna_and_ben()
  change_billet(tab, "C", [("Cut on", "2020-01-01")])
  switch_to(tab, "Ben")
  tab.click("C")
  expect tab.count(css("dialog .set-aside")) == 0
  tab.click("Close")
  switch_to(tab, "Anna")
  set_aside_in(tab, "C")
  switch_to(tab, "Ben")
  expect tab.count(css(".unseasoned")) == 0
  expect tab.texts(css(".spoken_for li"))
    == ["C Set aside for Anna. It will have had its 10 years on Jan 1, 2030."]
}

test "a billet that's spoken for is no match, and not the nearest" {
  tab = open_with_anna_and_ben()
  tab.click("New instrument")
  tab.type("Name", "Clara")
  tab.type("Start with", "A copy of Anna")
  tab.click("Save")
  expect tab.texts(css(".alike strong")) == ["C"]
  set_aside_in(tab, "C")
  switch_to(tab, "Anna")
  expect tab.texts(css(".alike strong")) == ["B"] and tab.has_text(css(".alike"), "None is a match")
  expect tab.count(css(".point")) == 2
  tab.click("C")
  expect tab.count(css(".match")) == 0 and tab.count(css("dialog .set-aside")) == 0
}

test "a billet that stops qualifying stays set aside, with a warning" {
  tab = with_b_for_ben()
  set(tab, "Body length", "440")
  why = "It no longer qualifies. Too short: it trims to 430 mm, and needs 440."
  expect finalists(tab).is_empty()
  expect tab.texts(css(".chosen.warning")) == ["B is set aside for Ben. {why}"]
  switch_to(tab, "Anna")
  expect tab.texts(css(".spoken_for .name")) == ["B"]
  tab.click("Instruments")
  expect tab.texts(css("tbody .warning, tbody .figure")) == [why]

  tab.click("Open Ben")
  tab.click("Shortlist")
  set(tab, "Body length", "410")
  expect marked(tab) == ["B"] and tab.texts(css(".chosen")) == ["B is set aside for Ben."]
  expect tab.count(css(".chosen.warning")) == 0
}

test "a tie outlasts renames, an import and a reload, and goes with its instrument" {
  tab = with_b_for_ben()
  change_billet(tab, "B", [("Name", "B2")])
  tab.click("Instruments")
  tab.click("Rename Ben")
  tab.type("Name", "Benedikt")
  tab.click("Save")
  tab.click("Stock")
  import_text(tab, helpers.sheet_of([helpers.wedge_row("B2")]))
  tab.click("Import")
  tab.reload()
  expect open_name(tab) == "Benedikt" and marked(tab) == ["B2"]
  expect weights(tab)[1] == "B2 86.4 g 85.3–87.5"
  tab.click(css(".chosen .name"))
  expect tab.is_disabled("Remove")
  tab.click("Close")

  tab.click("Instruments")
  tab.click("Delete Benedikt")
  expect tab.has_text(css("dialog"), "This frees B2.")
  tab.click("Delete")
  expect tab.is_disabled("Delete Anna")
  tab.click("Shortlist")
  expect finalists(tab) == ["A", "B2", "C"]
}

test "putting a billet back asks first, and lets it be removed" {
  tab = with_b_for_ben()
  switch_to(tab, "Anna")
  tab.click("B")
  tab.click("Put back")
  tab.click("Cancel")
  expect finalists(tab) == ["A", "C"]
  tab.click("Put back")
  tab.click("Put it back")
  expect finalists(tab) == ["A", "B", "C"]
  tab.click("Remove")
  expect finalists(tab) == ["A", "C"]
}

test "a tab stays on its instrument, and sees that another has taken its billet" {
  (first, second) = (open_with_anna_and_ben(), open_tab("/"))
  switch_to(second, "Ben")
  for tab in [first, second] { tab.click("A") }
  first.click("Set aside for Anna")
  expect open_name(second) == "Ben" and second.count(css("dialog .set-aside")) == 0
  expect second.texts(css(".outcome")) == ["Not on the shortlist. Set aside for Anna."]
}

test "a billet that another tab has just taken can't be taken or removed" {
  tab = open_with_anna_and_ben()
  switch_to(tab, "Ben")
  tab.click("A")
  saved = behind_its_back(tab, other => set_aside_in(other, "A"))
  tab.click(each("Set aside for Ben", "Remove"))
  expect tab.is_visible("Nothing was changed. Another tab has just set that billet aside for Anna.")
  expect tab.stored(:local, "own workshop") == saved
  expect open_name(tab) == "Ben" and tab.texts(css(".spoken_for .name")) == ["A"]
}

test "a billet that another tab has just chosen isn't freed unasked" {
  tab = open_with_anna_and_ben()
  is_deleting = each(true, false)
  if is_deleting {
    tab.click("Instruments")
    tab.click("Delete Anna")
  } else {
    tab.click("B")
  }

  saved = behind_its_back(tab, other => set_aside_in(other, "A"))
  tab.click(if is_deleting { "Delete" } else { "Set aside for Anna" })
  expect tab.has_text(css(".toast"), "just changed which billet is set aside for that instrument")
  expect tab.stored(:local, "own workshop") == saved
}

test "a billet that another tab has just changed or ruled out isn't set aside" {
  tab = open_with_anna_and_ben()
  tab.click("A")
  is_edited = each(true, false)
  saved = behind_its_back(tab, other => {
    if not is_edited { return other.click("Cello") }
    change_billet(other, "A", [("Strip weight", "9")])
  })

  tab.click("Set aside for Anna")
  expect tab.has_text(
    css(".toast"),
    if is_edited { "just been changed" } else { "no longer qualifies" },
  )
  expect tab.stored(:local, "own workshop") == saved
}

test "a yes to putting a billet back doesn't free it from a newer tie" {
  (first, second) = (with_b_for_ben(), open_tab("/"))
  first.click(css(".chosen .name"))
  first.click("Put back")
  second.click("B")
  second.click("Put back")
  second.click("Put it back")
  wait(1s)
  second.click("Set aside for Anna")
  first.click("Put it back")
  expect first.has_text(css(".toast"), "just changed what that billet is set aside or used for")
  expect marked(second) == ["B"]
}

test "a used billet keeps its readings, is listed for nobody, and leaves room for another" {
  tab = open_with_anna_and_ben()
  set_aside_in(tab, "B")
  tab.click(css(".chosen .name"))
  tab.click("Mark as used")
  expect tab.is_focused(css("#tie"))
  expect tab.texts(css(".measured dd"))[7] == "8.45 g" and tab.is_disabled("Remove")
  tab.click("Close")
  expect finalists(tab) == ["A", "C"] and tab.count(css(".chosen")) == 0
  set_aside_in(tab, "C")
  expect marked(tab) == ["C"]

  tab.click("Instruments")
  tab.click("Rename Anna")
  tab.type("Name", "Annika")
  tab.click("Save")
  tab.click("Shortlist")
  switch_to(tab, "Ben")
  expect finalists(tab) == ["A"]
  expect tab.texts(css(".used h3, .used li")) == ["Used 1", "B Used for Annika."]
}

test "a billet can be marked as used while another instrument is open" {
  tab = with_b_for_ben()
  switch_to(tab, "Anna")
  tab.click("B")
  tab.click("Mark as used")
  expect tab.texts(css(".tie b")) == ["Used for Ben."]
}

const claras_top: List<(Text, Text)> = [
  ("Top length", "356"), ("Top width", "208"), ("Top thickness", "2.9"), ("Top weight", "62"),
]

test "a used billet's strip starts a new instrument, and it stays used when its own is deleted" {
  tab = open_with_anna_and_ben()
  use_in(tab, "B")
  tab.click("B")
  tab.click("Start an instrument from it")
  tab.type("Name", "Clara")
  tab.click("Save")
  needed = "Still needed: top length, top width, top thickness and top weight."
  expect open_name(tab) == "Clara" and finalists(tab).is_empty()
  expect tab.texts(css(".favorite-card .warning, .start .warning")) == [needed, needed]

  tab.click("Describe the favorite")
  helpers.fill(tab, claras_top)
  tab.click("Save")
  expect weights(tab) == ["A 60.8 g 60.0–61.6", "C 63.2 g 62.4–64.0"]
  expect tab.texts(css(".finalist:has(.match) .name")) == ["A", "C"]

  tab.click("Instruments")
  tab.click("Delete Anna")
  expect tab.has_text(css("dialog"), "It has no billet set aside.")
  tab.click("Delete")
  tab.click("Shortlist")
  expect tab.texts(css(".used li")) == ["B Used for Anna."]
  tab.click("B")
  tab.click("Put back")
  tab.click("Put it back")
  expect weights(tab)[1] == "B 62.0 g 61.2–62.8"
}

test "a billet that went into a deleted instrument starts one that takes nothing from the open one" {
  tab = open_with_anna_and_ben()
  use_in(tab, "B")
  tab.click("Instruments")
  tab.click("Delete Anna")
  tab.click("Delete")
  tab.click("Shortlist")
  expect open_name(tab) == "Ben"
  tab.click("B")
  tab.click("Start an instrument from it")
  tab.type("Name", "Clara")
  tab.click("Save")
  expect open_name(tab) == "Clara" and tab.texts(css(".favorite-card h2")) == ["Anna"]
  expect tab.attribute("Violin", "aria-pressed") == "true" and tab.is_visible("at least 5 years")

  helpers.change_favorite(tab, claras_top)
  expect finalists(tab) == ["A", "C"]
  expect tab.texts(css(".finalist .figure b")) == ["60.8 g", "2.93 mm", "63.2 g", "2.87 mm"]
}

test "a billet that another tab has just put back isn't marked as used, and starts nothing" {
  is_used = each(true, false)
  tab = if is_used { open_with_anna_and_ben() } else { with_b_for_ben() }
  if is_used { use_in(tab, "B") }
  helpers.open_sheet(tab, "B")
  if is_used { tab.click("Start an instrument from it") }
  saved = behind_its_back(tab, other => {
    other.click("B")
    other.click("Put back")
    other.click("Put it back")
  })

  if is_used { tab.type("Name", "Clara") }
  tab.click(if is_used { "Save" } else { "Mark as used" })
  expect tab.screen().contains("just changed what that billet is set aside or used for")
  expect tab.stored(:local, "own workshop") == saved
}
