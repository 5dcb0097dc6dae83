import test_tabs { BrowserTab, css, open_tab }
import ./helpers {
  add_instrument, begin_billet, open_name, open_with_anna_and_ben, set, set_aside_in, switch_to,
  use_in, weights,
}

with test_tabs

fn backup_from(tab: BrowserTab) -> Text {
  tab.click("Stock")
  tab.click("Back up")
  tab.downloads().last()?.text() else panic("there's a download")
}

fn choose(tab: BrowserTab, contents: [u8]) {
  tab.click("Stock")
  tab.add_file("backup.json", "application/json", contents)
  tab.type(css(".backups input[type=file]"), "backup.json")
}

// A went into Anna, B is set aside for Ben, and the scale is coarser than usual.
fn open_busy() -> BrowserTab {
  tab = open_with_anna_and_ben()
  use_in(tab, "A")
  switch_to(tab, "Ben")
  set_aside_in(tab, "B")
  tab.click("Measuring error")
  set(tab, "Scale ±", "0.2")
  tab
}

test "a backup restores the whole workshop in a browser with nothing saved, after asking" {
  (home, away) = (open_busy(), open_tab("/", browser: "away"))
  file = backup_from(home)
  expect home.downloads()[0].name == "violin-wood-2027-03-01.json"
  choose(away, file)
  expect away.is_visible(
    "0 billets and 1 instrument would go, with the settings and all that's set aside or used. 3 billets and 2 instruments would come from the backup."
  )
  away.click("Cancel")
  expect away.stored(:local, "own workshop") is none

  choose(away, file)
  away.click("Replace it")
  expect away.is_visible("Restored 3 billets and 2 instruments.")
  expect away.stored(:local, "own workshop") == home.stored(:local, "own workshop")
  away.click("Shortlist")
  expect open_name(away) == "Anna" and weights(away) == ["C 64.2 g 62.6–65.7"]
  switch_to(away, "Ben")
  expect weights(away) == ["B 88.1 g 86.0–90.3"] and away.count(css(".finalist .aside")) == 1
}

test "whatever the forms and an import let in can be restored" {
  tab = open_with_anna_and_ben()
  odd = " \u{a0}“Ré\" \\ 🎻\u{feff} "
  add_instrument(tab, odd)
  begin_billet(tab, odd)
  tab.type("Cut on", "1500-01-01")
  tab.click("Save")
  tab.click("Stock")
  helpers.import_text(tab, "name,form,cut_on\n\u{a0}=1+1 ,pair,9999-12-31\n\"two\nlines\",wedge,")
  tab.click("Import")
  away = open_tab("/", browser: "away")
  choose(away, backup_from(tab))
  away.click("Replace it")
  expect away.is_visible("Restored 6 billets and 3 instruments.")
  expect away.stored(:local, "own workshop") == tab.stored(:local, "own workshop")
}

test "a restore leaves nothing of what was there" {
  tab = open_with_anna_and_ben()
  (file, before) = (backup_from(tab), tab.stored(:local, "own workshop"))
  begin_billet(tab, "D")
  tab.click("Save")
  tab.click("Shortlist")
  set_aside_in(tab, "A")
  add_instrument(tab, "Clara")
  choose(tab, file)
  expect tab.has_text(css("dialog"), "4 billets and 3 instruments would go")
  tab.click("Replace it")
  expect tab.stored(:local, "own workshop") == before and open_name(tab) == "Anna"
}

test "a file that's damaged or breaks a rule is refused with a reason, and nothing changes" {
  tab = open_busy()
  (file, before) = (backup_from(tab), tab.stored(:local, "own workshop"))
  edits: List<(List<u8>, Text)> = [
    (
      file.cut_text(`"instruments"`).0.bytes,
      "It's damaged, or isn't a backup (the file: must be JSON, but ends too soon).",
    ),
    (file.replace(`"Ben"`, `"Anna"`).bytes, "Two instruments are called Anna."),
    (
      file.replace(`"set_aside":"ben"`, `"set_aside":"bob"`).bytes,
      "B is set aside for an instrument that isn't there.",
    ),
    (concat([file, [0xfc]]), "It's damaged, or isn't a backup."),
  ]

  (edited, why) = each(edits)
  choose(tab, edited)
  expect tab.is_visible("Nothing was restored. {why}") and tab.count(css("dialog")) == 0
  expect tab.stored(:local, "own workshop") == before
}

test "a backup whose instruments have all been taken out is refused" {
  tab = open_with_anna_and_ben()
  (file, before) = (backup_from(tab), tab.stored(:local, "own workshop"))
  (head, _) = file.cut_text(`"instruments":`)
  (_, some(tail)) = file.cut_text(`,"ties":`) else panic("a backup has ties")
  choose(tab, head + `"instruments":{},"ties":` + tail)
  expect tab.is_visible("Nothing was restored. It has no instruments.")
  expect tab.stored(:local, "own workshop") == before
}

test "a restore doesn't erase what another tab saves while it's asking" {
  (first, second) = (open_with_anna_and_ben(), open_tab("/"))
  choose(first, backup_from(first))
  set_aside_in(second, "A")
  first.click("Replace it")
  expect first.is_visible(
    "Nothing was restored. Another tab has changed My stock since you were asked."
  )
  expect second.texts(css(".chosen")) == ["A is set aside for Anna."]
}

test "a backup has what the browser couldn't save, and a restore that isn't saved says so" {
  (home, away) = (open_with_anna_and_ben(), open_tab("/", browser: "away"))
  for tab in [home, away] { tab.set_storage_full(true) }
  set_aside_in(home, "A")
  choose(away, backup_from(home))
  away.click("Replace it")
  expect away.is_visible("The backup is showing, but couldn't be saved.")
  away.click("Shortlist")
  expect away.texts(css(".chosen")) == ["A is set aside for Anna."]
    and away.count(css(".unsaved")) == 1
}

test "a backup takes the place of a save that can't be read" {
  tab = open_with_anna_and_ben()
  file = backup_from(tab)
  tab.store(:local, "own workshop", "damaged")
  if each(true, false) { tab.reload() }
  expect tab.has_text(css(".alert.danger"), "couldn't be read")
  choose(tab, file)
  tab.click("Replace it")
  expect tab.texts(css("tbody .name")) == ["A", "B", "C"] and tab.count(css(".alert.danger")) == 0
  expect tab.stored(:local, "own workshop.unread") == "damaged"
}

test "the made-up stock has no backup, and the CSV says what it leaves out" {
  tab = open_tab("/")
  tab.click("Stock")
  expect not tab.is_visible("Back up") and tab.has_text(css(".backups"), "has no backup")
  expect tab.has_text(css(".csv"), "has only the billets")
  tab.click("My stock")
  expect tab.is_visible("Back up")
}

test "a year alone is still that after a restore" {
  (home, away) = (open_with_anna_and_ben(), open_tab("/", browser: "away"))
  choose(away, backup_from(home))
  away.click("Replace it")
  expect helpers.export_from(away) == helpers.export_from(home)
  expect helpers.history_of(away, "A").contains("cut in 2012")
}

// The page wrote this before a cutting date could be a year alone.
const before_years = `{"stock":{"by_name":{"C":{"name":"C","form":"wedge","origin":"","cut_on":"2020-01-01","readings":[["length",450.000],["width",130.000],["thick_edge",50.000],["thin_edge",25.000],["strip_length",300.000],["strip_width",25.000],["strip_thickness",3.000],["strip_weight",8.700],["strip_pitch",193.000]]},"B":{"name":"B","form":"wedge","origin":"","cut_on":"2015-01-01","readings":[["length",450.000],["width",130.000],["thick_edge",50.000],["thin_edge",25.000],["strip_length",300.000],["strip_width",25.000],["strip_thickness",3.000],["strip_weight",8.450],["strip_pitch",193.000]]},"A":{"name":"A","form":"wedge","origin":"","cut_on":"2012-12-31","readings":[["length",450.000],["width",130.000],["thick_edge",50.000],["thin_edge",25.000],["strip_length",300.000],["strip_width",25.000],["strip_thickness",3.000],["strip_weight",8.200],["strip_pitch",193.000]]}}},"instruments":{"first":{"name":"Anna","favorite":{"name":"","source":"figures","readings":[["top_length",356.000],["top_width",208.000],["top_thickness",2.800],["top_weight",64.000],["density",385.000],["stiffness",12.200]]},"outline":{"length":356.000,"width":208.000,"arch":15.500,"rim":4.000},"years":5},"ben":{"name":"Ben","favorite":{"name":"","source":"figures","readings":[["top_length",410.000],["top_width",242.000],["top_thickness",3.200],["top_weight",95.000],["density",400.000],["stiffness",11.500]]},"outline":{"length":410.000,"width":242.000,"arch":18.000,"rim":4.500},"years":10}},"ties":{"B":{"set_aside":"ben"}},"trim":{"ends":10.000,"edges":3.000,"faces":1.000,"kerf":2.000},"tools":{"ruler":0.500,"calipers":0.050,"scale":0.050,"tuner":1.000}}`

test "a backup or a save from before there were years alone has every answer as it was" {
  tab = open_tab("/")
  if each(true, false) {
    choose(tab, before_years)
    tab.click("Replace it")
  } else {
    tab.store(:local, "own workshop", `{"stet_version":2,` + before_years[1..])
    tab.reload()
  }

  tab.click("Shortlist")
  expect weights(tab) == ["A 61.7 g 60.9–62.5", "C 64.2 g 63.3–65.0"]
  expect helpers.history_of(tab, "A") == "Wedge · cut Dec 31, 2012 · 14 full years seasoned"
  switch_to(tab, "Ben")
  expect tab.texts(css(".chosen")) == ["B is set aside for Ben."]
  expect tab.texts(css(".unseasoned p")) == ["It will have had its 10 years on Jan 1, 2030."]
  expect backup_from(tab) == before_years
}
