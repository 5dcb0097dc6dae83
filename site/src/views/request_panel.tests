import test_tabs { BrowserTab, css, open_blank_tab, open_tab, wait }
import ./helpers { finalists, set }

with test_tabs

test "each billet that's left out says why" {
  tab = open_tab("/")
  expect tab.texts(css(".too_small li p")) == [
    "Too short: it trims to 348 mm, and needs 356.",
    "Too thin for the arch: it trims to 14.5 mm, and needs 15.5.",
    "Too narrow: it trims to 100 mm, and needs 104.",
  ]
  expect tab.texts(css(".unmeasured li p"))
    == ["It has no cutting date.", "Not measured: ringing pitch."]
  expect tab.count(css(".unseasoned li")) == 1 and tab.is_visible("9 finalists of 15")
}

test "the seasoning asked for decides who is listed, and is remembered" {
  tab = open_tab("/")
  tab.type("Years of seasoning", "2")
  expect finalists(tab)[0] == "VF-11"
  tab.type("Years of seasoning", "3")
  expect not finalists(tab).has("VF-11")
  tab.type("Years of seasoning", "14")
  tab.reload()
  expect finalists(tab) == ["BC-02", "RI-12", "LA-08"] and tab.is_visible("at least 14 years")
}

test "a larger outline leaves fewer billets, with heavier tops" {
  tab = open_tab("/")
  tab.click("Viola")

  // A half needs 121 + 6 mm, which is just what CA-21 has.
  expect finalists(tab) == ["VF-03", "VF-07", "BG-01", "RI-12", "RI-14", "LA-08", "CA-21"]

  // The area is 410 × 242 over 356 × 208, or 1.34 times as large.
  expect tab.texts(css(".finalist .weight b"))[1] == "80.5 g" and tab.is_visible("Lucia 85.8 g")
  tab.click("Cello")
  expect finalists(tab).is_empty() and tab.is_visible("Nothing qualifies")
}

test "each size and allowance lets in the billet that it kept out" {
  changes = [
    ("Body length", "348", "BC-05"),
    ("Lower bout", "200", "LA-06"),
    ("Arch height", "14,5", "BG-09"),
    ("Off each end", "6", "BC-05"),
    ("Off each edge", "1", "LA-06"),
    ("Planed off", "0", "BG-09"),
    ("Saw kerf", "0", "BG-09"),
  ]

  for (label, text, name) in changes {
    tab = open_tab("/", browser: label)
    tab.click("Trimming")
    set(tab, label, text)
    expect finalists(tab).has(name) and finalists(tab).size == 10
  }
}

test "seasoning ends at midnight on the anniversary, even if the page stays open" {
  tab = open_tab("/")
  tab.store(
    :local,
    "made-up workshop",
    `{"stock":{"by_name":{"A":{"name":"A","form":"wedge","cut_on":"2022-03-02"}}}}`,
  )
  expect tab.texts(css(".unseasoned p"))[0]
    .starts_with("It will have had its 5 years on Mar 2, 2027.")
  wait(14h)
  expect tab.count(css(".unseasoned li")) == 1
  wait(1h + 1m)
  expect tab.count(css(".unseasoned li")) == 0
}

test "a thick rim rules out the thin wedges" {
  tab = open_tab("/")
  set(tab, "Rim thickness", "12")
  expect finalists(tab) == ["VF-07", "BG-01", "RI-12", "RI-14", "LA-08"]
}

test "finer tools settle a close call" {
  tab = open_tab("/")
  tab.click("Measuring error")
  set(tab, "Scale ±", "0.01")
  set(tab, "Tuner ±", "0.2")
  expect tab.texts(css(".finalist .weight small"))[..2] == ["59.0–59.8", "59.7–60.5"]
  set(tab, "Ruler ±", "0.1")
  set(tab, "Calipers ±", "0.01")
  expect tab.texts(css(".finalist .weight small"))[..2] == ["59.2–59.6", "59.9–60.3"]
  expect tab.texts(css(".finalist .call"))[0] == "Clear of the others"
}

test "a mistyped setting says which number is still in use, and moves nothing" {
  tab = open_tab("/")
  before = tab.bounding_box("Measuring error")
  tab.type("Arch height", "0")
  tab.press("tab")
  expect tab.is_visible("Arch height: It has to be more than 0. Still using 15.5 mm.")
  expect tab.value("Arch height") == "15.5" and finalists(tab).size == 9
  expect tab.bounding_box("Measuring error") == before
}

test "a scale that's coarser than a strip's weight is given as the reason" {
  tab = open_tab("/")
  tab.click("Measuring error")
  set(tab, "Scale ±", "8")
  expect tab.texts(css(".no_estimate .name")) == ["BC-02", "VF-03"]
  expect tab.texts(css(".no_estimate p"))[0].contains("no larger than the error of the tool")
}

test "seasoning goes by the maker's own date" {
  // At 09:00 UTC on March 1, it's still February 28 in Honolulu.
  tab = open_blank_tab()
  tab.set_time_zone("Pacific/Honolulu")
  tab.visit("/")
  tab.store(
    :local,
    "made-up workshop",
    `{"stock":{"by_name":{"A":{"name":"A","form":"wedge","cut_on":"2022-03-01"}}}}`,
  )
  expect tab.texts(css(".unseasoned .name")) == ["A"]
}
