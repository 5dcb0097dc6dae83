import test_tabs { css, open_tab, wait }
import ./helpers {
  begin_billet, begin_edit, change_billet, fill, finalists, history_of, open_with_anna_and_ben,
  switch_to, weights,
}

with test_tabs

test "a new billet takes its place on the list, and is there after a reload" {
  tab = open_tab("/")
  begin_billet(tab, " New ")
  expect tab.texts(css(".preview p")) == ["400 kg/m³ · 12.0 GPa · 5490 m/s"]
  tab.double_click("Save")
  expect tab.is_visible("Saved New: shortlisted.")
  tab.reload()
  expect finalists(tab)[6] == "New" and tab.texts(css(".finalist .weight b"))[6] == "66.8 g"
  expect tab.is_visible("10 finalists of 16")
}

test "a billet with only a name is kept, with everything else missing" {
  tab = open_tab("/")
  tab.click("Add billet")
  tab.type("Name", "Bare")
  tab.click("Save")
  tab.click("Bare")
  expect tab.texts(css(".measured dd")) == List.filled(9, "not measured")
}

test "taking the missing measurement lists a billet, and clearing one takes it off" {
  tab = open_tab("/")
  begin_edit(tab, "RI-15")
  expect tab.value("Ringing pitch") == "" and tab.value("Strip weight") == "8.66"
  tab.type("Ringing pitch", "190,5")
  tab.click("Save")
  expect finalists(tab).has("RI-15")

  change_billet(tab, "RI-15", [("Thin edge", "")])
  expect not finalists(tab).has("RI-15") and tab.is_visible("Not measured: thin edge.")
}

test "a mistyped number stops the save, and the rest of the form is kept" {
  tab = open_tab("/")
  begin_billet(tab, "New")
  tab.type("Strip weight", "9 g")
  tab.click("Save")
  expect tab.is_focused("Strip weight") and tab.count(css("dialog small.danger")) == 1
  tab.type("Strip weight", "9")
  tab.click("Save")
  expect finalists(tab).has("New")
}

test "a year of two digits isn't taken for ancient wood" {
  tab = open_tab("/")
  begin_billet(tab, "New")
  tab.type("Cut on", "0026-01-01")
  tab.click("Save")
  expect tab.count(css("dialog.editor")) == 1 and not finalists(tab).has("New")
}

test "a cutting date in the future is called that" {
  tab = open_tab("/")
  begin_billet(tab, "New")
  tab.type("Cut on", "2051-01-01")
  tab.click("Save")
  expect tab.is_visible("Its cutting date, Jan 1, 2051, hasn't come yet.")
}

test "a name has to be given, and can't be another billet's" {
  tab = open_tab("/")
  change_billet(tab, "BG-01", [("Name", " ")])
  expect tab.is_visible("Give it the name or number that's marked on it.")
  tab.type("Name", "VF-03")
  tab.click("Save")
  expect tab.is_visible("Another billet already has this name.")
  tab.type("Name", "Twin")
  tab.click("Save")
  expect finalists(tab)[..5] == ["VF-03", "VF-07", "BC-02", "Twin", "BG-04"]
}

test "a pitch that's an octave high is questioned in the form, the plot and the verdict" {
  tab = open_tab("/")
  begin_billet(tab, "New")
  tab.type("Ringing pitch", "376")
  expect tab.has_text(css(".preview"), "aren't like spruce")
  tab.click("Save")
  expect tab.count(css(".finalist .doubt")) == 1
  expect tab.has_text(css(".lightest"), "aren't like spruce")
}

test "Escape asks before it throws away a half-filled form" {
  tab = open_tab("/")
  tab.click("Add billet")
  tab.press("escape")
  expect tab.count(css("dialog.editor")) == 0

  tab.click("Add billet")
  tab.type("Billet length", "450")
  tab.press("escape")
  tab.click("Keep editing")
  expect tab.value("Billet length") == "450"
  tab.click("Cancel")
  tab.click("Discard")
  tab.click("Add billet")
  expect tab.value("Billet length") == ""
}

test "two tabs that add billets at once keep both, but can't share a name" {
  (first, second) = (open_tab("/"), open_tab("/"))
  begin_billet(first, "A")
  begin_billet(second, "A")
  first.click("Save")
  second.click("Save")
  expect second.is_visible("Another billet already has this name.")
  fill(second, [("Name", "B")])
  second.click("Save")
  expect finalists(first)[6..8] == ["A", "B"]
}

test "the form that's chosen is saved, and decides the fit" {
  tab = open_tab("/")
  begin_billet(tab, "New")
  fill(tab, [("Form", "one_piece"), ("Origin", "Tyrol")])
  tab.click("Save")
  expect tab.is_visible("Saved New: too small.")
  tab.click("New")
  expect tab.has_text(css(".history"), "Tyrol · One piece")
  expect tab.texts(css(".outcome"))
    == ["Not on the shortlist. Too narrow: it trims to 119 mm, and needs 208."]
}

test "each number is kept as it was typed, through a reload and a second save" {
  tab = open_tab("/")
  begin_billet(tab, "New")
  fill(tab, [
    ("Billet length", "450.001"), ("Billet width", "125,5"), ("Thick edge", "48.250"),
    ("Thin edge", "20"), ("Strip length", "300.5"), ("Strip width", "25.04"),
    ("Strip thickness", "2.987"), ("Strip weight", "9.1"), ("Ringing pitch", "190"),
  ])
  for _ in 0..2 {
    tab.click("Save")
    tab.reload()
    tab.click("New")
    expect tab.texts(css(".measured dd")).join(", ")
      == "450.001 mm, 125.5 mm, 48.25 mm, 20 mm, 300.5 mm, 25.04 mm, 2.987 mm, 9.1 g, 190 Hz"
    tab.click("Edit")
  }
}

test "a billet isn't said to need only the favorite, if its strip is too light for the scale" {
  tab = open_tab("/")
  tab.click("My stock")
  begin_billet(tab, "Good")
  tab.click("Save")
  begin_billet(tab, "Light")
  tab.type("Strip weight", "0.05")
  tab.click("Save")
  expect tab.texts(css(".no_estimate li p")) == [
    "It fits and has seasoned, and only needs the favorite's figures.",
    "One of its strip's readings is no larger than the error of the tool that took it.",
  ]
}

test "a billet with several faults is told of them all" {
  tab = open_tab("/")
  begin_billet(tab, "New")
  fill(tab, [
    ("Cut on", "2024-02-29"), ("Billet length", "370"), ("Thick edge", "60"), ("Thin edge", "2"),
    ("Strip width", ""), ("Ringing pitch", ""),
  ])
  tab.click("Save")
  tab.click("New")

  // At the rim it's 60 - 58 × 107 / 125 = 10.352 thick, so a half has 3.176.
  expect tab.texts(css(".outcome")) == [
    "Not on the shortlist. Too short: it trims to 350 mm, and needs 356. "
      + "Too thin at the rim: it trims to 3.1 mm, and needs 4. "
      + "It will have had its 5 years on Mar 1, 2029. Not measured: strip width and ringing pitch.",
  ]
}

test "a reload asks before it throws away a half-filled form" {
  tab = open_tab("/")
  begin_billet(tab, "New")
  tab.reload()
  expect tab.browser_messages() == ["Leave site?"]
}

test "a form that was left open doesn't erase a measurement that another tab has saved since" {
  (first, second) = (open_tab("/"), open_tab("/"))
  for tab in [first, second] { begin_edit(tab, "RI-15") }
  second.type("Ringing pitch", "190")
  second.click("Save")
  first.type("Origin", "Jura")
  first.click("Save")
  expect finalists(second).has("RI-15") and first.is_visible("Save over a newer RI-15?")
  first.click("Keep editing")
  expect finalists(second).has("RI-15") and first.value("Origin") == "Jura"

  // Her yes is for the version that she was asked about, and not for one after it.
  first.click("Save")
  change_billet(second, "RI-15", [("Ringing pitch", "191")])
  first.click("Save over it")
  expect finalists(second).has("RI-15")
  wait(1s)
  first.click("Save over it")
  second.click("RI-15")
  expect second.has_text(css(".history"), "Jura") and first.count(css("dialog")) == 0
}

test "nor does it bring back a billet that another tab has renamed" {
  (first, second) = (open_tab("/"), open_tab("/"))
  for tab in [first, second] { begin_edit(tab, "RI-15") }
  second.type("Name", "RI-16")
  second.click("Save")
  first.click("Save")
  expect second.is_visible("9 finalists of 15") and first.is_visible("Add RI-15 as a new billet?")
  first.click("Add it")
  expect second.is_visible("9 finalists of 16")
}

test "a billet with a year alone is ranked, and seasons from the end of that year" {
  tab = open_with_anna_and_ben()
  expect weights(tab) == ["A 61.7 g 60.9–62.5", "B 62.9 g 62.1–63.7", "C 64.2 g 63.3–65.0"]
  expect history_of(tab, "A") == "Wedge · cut in 2012 · at least 14 full years seasoned"
  expect history_of(tab, "B") == "Wedge · cut Jan 1, 2015 · 12 full years seasoned"
  switch_to(tab, "Ben")
  expect weights(tab) == ["A 86.4 g 85.3–87.5", "B 88.1 g 87.0–89.3"]
  expect tab.texts(css(".unseasoned .name")) == ["C"]
  expect tab.texts(css(".unseasoned p"))
    == ["Counting from the end of 2020, it will have had its 10 years on Dec 31, 2030."]
}

test "a year outlasts an edit and a reload, and can be made a full date, cleared or entered" {
  tab = open_with_anna_and_ben()
  change_billet(tab, "A", [("Origin", "Jura")])
  tab.reload()
  begin_edit(tab, "A")
  expect tab.value("Cut on") == "2012"
  tab.click("Cancel")

  change_billet(tab, "A", [("Cut on", "2012-06-15")])
  expect history_of(tab, "A").contains("cut Jun 15, 2012")
  change_billet(tab, "A", [("Cut on", "")])
  expect tab.texts(css(".unmeasured .name")) == ["A"] and finalists(tab) == ["B", "C"]
  change_billet(tab, "A", [("Cut on", "2013")])
  expect finalists(tab) == ["A", "B", "C"] and history_of(tab, "A").contains("cut in 2013")
  change_billet(tab, "A", [("Cut on", "2013-12-31")])
  expect history_of(tab, "A").contains("cut Dec 31, 2013")
  change_billet(tab, "A", [("Cut on", "2013")])
  expect history_of(tab, "A").contains("cut in 2013")
}

test "what's neither a year nor a full date stops the save, with both ways of writing it" {
  tab = open_with_anna_and_ben()
  before = tab.stored(:local, "own workshop")
  change_billet(tab, "A", [("Cut on", each("15", "1499", "2015-03"))])
  expect tab.is_focused("Cut on") and tab.stored(:local, "own workshop") == before
  expect tab.texts(css("dialog small.danger"))
    == ["Write a year alone, such as 2015, or a full date, such as 2015-12-31, from 1500 on."]
  tab.type("Cut on", "1500")
  expect tab.count(css("dialog small.danger")) == 0
}

test "only a year that hasn't begun is said not to have come" {
  tab = open_with_anna_and_ben()
  change_billet(tab, "A", [("Cut on", "2027")])
  expect tab.texts(css(".unseasoned p"))
    == ["Counting from the end of 2027, it will have had its 5 years on Dec 31, 2032."]
  expect history_of(tab, "A") == "Wedge · cut in 2027"
  change_billet(tab, "A", [("Cut on", "2028")])
  expect tab.texts(css(".unseasoned p")) == ["Its cutting year, 2028, hasn't come yet."]
}
