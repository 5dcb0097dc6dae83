import test_tabs { BrowserTab, css, open_tab }
import ./helpers {
  begin_billet, behind_its_back, change_billet, finalists, import_text, open_sheet,
  open_with_anna_and_ben,
}

with test_tabs

test "a finalist's sheet has its place, its figures and its fit" {
  tab = open_tab("/")
  tab.click(css(".finalist .name", text: "BG-04"))
  expect tab.texts(css(".history")) == ["Bergün · Wedge · cut Nov 1, 2020 · 6 full years seasoned"]
  expect tab.texts(css(".outcome")) == ["Number 5 of 9. Too close to call with BG-01 and RI-12."]
  expect tab.texts(css(".figures dd")).join(" | ")
    == "64.9 g | 64.1–65.8 · +1% | 2.66 mm | 2.59–2.73 · −5% | 412 kg/m³ | 401–423 · +7% | 14.3 GPa | 13.2–15.4 · +17%"
  expect tab.has_text(css(".speed"), "about 5890 m/s")

  // The rough wedge is 47 - 26 × 29 / 125 thick at the crown, and 47 - 26 × 107 / 125 at the rim.
  expect tab.texts(css(".clearances dd")) == [
    "has 430 mm, needs 356",
    "has 119 mm, needs 104",
    "has 18.4 mm, needs 15.5",
    "has 10.3 mm, needs 4",
  ]
  tab.click("Close")
  expect tab.count(css("dialog")) == 0
}

test "a billet with no pitch has no figures at all" {
  tab = open_tab("/")
  tab.click("RI-15")
  expect tab.texts(css(".outcome")) == ["Not on the shortlist. Not measured: ringing pitch."]
  expect tab.count(css(".figures")) == 0
  expect tab.texts(css(".measured dd")).join(", ")
    == "450 mm, 126 mm, 48 mm, 22 mm, 300 mm, 24.7 mm, 2.98 mm, 8.66 g, not measured"
}

test "the end view shows the arch breaking out of a wedge that's too thin" {
  tab = open_tab("/")
  tab.click("BG-09")

  // A half is (37.5 - 2) / 2 - 1 high at the trimmed joint, and (17 - 2) / 2 - 1 at its thin edge.
  expect tab.attribute(css(".end-view.misfit .wood"), "points")
    == "-121.0,-6.5 0.0,-16.7 121.0,-6.5 121.0,0.0 -121.0,0.0"
  expect tab.attribute(css(".end-view .profile"), "points")
    == "-104.0,0.0 -104.0,-4.0 -26.0,-15.5 26.0,-15.5 104.0,-4.0 104.0,0.0"
  expect tab.count(css(".plan.misfit")) == 0
  expect tab.texts(css(".clearances .danger dt")) == ["Height for the arch"]
}

test "the end view says that the dashes are what has to fit" {
  tab = open_tab("/")
  tab.click(each("BG-09", "VF-03"))
  expect tab.texts(css(".end-view + .profile-key")) == [
    "Dashed line: the room that the arch needs. It's this that has to fit inside the wood. The solid arch is only an example.",
  ]
}

test "the plan draws the outline and the wood to one scale" {
  tab = open_tab("/")
  tab.click("Viola")
  tab.click("LA-06")
  (board, top) =
    (tab.bounding_box(css("dialog .plan.misfit .wood")), tab.bounding_box(css("dialog .plan .top")))
  sizes = [board.height, top.width, top.height].map(pixels => pixels * 452.0 / board.width)
  expect sizes[0].is_near(206.0, 3.0)
    and sizes[1].is_near(410.0, 6.0)
    and sizes[2].is_near(242.0, 6.0)
}

test "one piece is drawn with the top against its trimmed thick edge" {
  tab = open_tab("/")
  tab.click("RI-12")
  expect tab.attribute(css(".end-view .wood"), "points")
    == "-107.0,-23.0 0.0,-21.3 148.0,-19.0 148.0,0.0 -107.0,0.0"
  trimmed = ["x", "y", "width", "height"].map(
    name => tab.attribute(css("dialog .trimmed"), name)?.to_float()
  )
  expect trimmed == [some(-220.0), some(-104.0), some(440.0), some(249.0)]
}

test "a top's weight is compared with the favorite's wood at the same outline" {
  tab = open_tab("/")
  tab.click("Viola")
  tab.click("VF-03")
  expect tab.texts(css(".figures dd"))[..2] == ["79.6 g", "78.6–80.7 · −7%"]
}

test "a sheet that another tab's removal closed doesn't come back over a form" {
  (first, second) = (open_tab("/"), open_tab("/"))
  for tab in [first, second] { tab.click("RI-15") }
  second.click("Remove")
  begin_billet(first, "New")
  second.click("Undo")
  expect first.count(css("dialog")) == 1 and first.value("Name") == "New"
}

test "however a sheet's billet goes and its name comes back, only a click opens it again" {
  (first, second) = (open_tab("/"), open_tab("/"))
  for tab in [first, second] { tab.click("RI-15") }
  if each("removed", "renamed") == "removed" {
    second.click("Remove")
  } else {
    second.click("Edit")
    second.type("Name", "RI-16")
    second.click("Save")
  }

  if each("added", "imported") == "added" {
    adder = each(first, second)
    begin_billet(adder, "RI-15")
    adder.click("Save")
  } else {
    first.click("Stock")
    import_text(first, "name,form\nRI-15,pair")
  }

  expect first.count(css("dialog")) == 0
  first.click("RI-15")
  expect first.texts(css("dialog h2")) == ["RI-15"]
}

test "a removal can be undone" {
  tab = open_tab("/")
  tab.click("VF-03")
  tab.click("Remove")
  expect finalists(tab)[0] == "VF-07" and tab.is_visible("Removed VF-03.")
  tab.click("Undo")
  expect finalists(tab)[0] == "VF-03"
}

test "Undo doesn't replace a billet that has since taken the name" {
  tab = open_tab("/")
  tab.click("VF-03")
  tab.click("Remove")
  begin_billet(tab, "VF-03")
  tab.click("Save")
  tab.click("Undo")
  expect tab.is_visible("Another billet is now called VF-03, so it wasn't put back.")
  expect finalists(tab)[5] == "VF-03" and tab.texts(css(".finalist .weight b"))[5] == "66.8 g"
}

fn strip_weight_of(tab: BrowserTab, billet: Str) -> Text {
  open_sheet(tab, billet)
  tab.texts(css(".measured div", showing: "Strip weight"))[0]
}

const changed_since =
  "Nothing was changed. That billet has just been changed, renamed or removed in another tab."

test "a billet that another tab has just edited is only removed once the edit has shown" {
  tab = open_with_anna_and_ben()
  tab.click("A")
  saved = behind_its_back(tab, other => change_billet(other, "A", [("Strip weight", "7.9")]))
  tab.click("Remove")
  expect tab.stored(:local, "own workshop") == saved
  expect tab.is_visible(changed_since) and not tab.is_visible("Undo")

  expect strip_weight_of(tab, "A") == "Strip weight 7.9 g"
  tab.click("Remove")
  expect finalists(tab) == ["B", "C"]
  tab.click("Undo")
  expect strip_weight_of(tab, "A") == "Strip weight 7.9 g"
}

test "a billet that another tab has just renamed or removed isn't called removed" {
  tab = open_with_anna_and_ben()
  tab.click("A")
  is_renamed = each(true, false)
  _ = behind_its_back(tab, other => {
    if is_renamed { return change_billet(other, "A", [("Name", "Z")]) }
    other.click("A")
    other.click("Remove")
  })

  tab.click("Remove")
  expect tab.is_visible(changed_since) and not tab.is_visible("Undo")
  expect finalists(tab) == if is_renamed { ["Z", "B", "C"] } else { ["B", "C"] }
}

test "another tab's edit of another billet doesn't stop a removal, and is kept" {
  tab = open_with_anna_and_ben()
  tab.click("A")
  _ = behind_its_back(tab, other => change_billet(other, "B", [("Strip weight", "8.5")]))
  tab.click("Remove")
  expect finalists(tab) == ["B", "C"]
  tab.click("Undo")
  expect finalists(tab) == ["A", "B", "C"] and strip_weight_of(tab, "B") == "Strip weight 8.5 g"
}
