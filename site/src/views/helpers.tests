// The steps that page tests share. A test that needs no special wood starts with
// `open_with_anna_and_ben`, or with `open_tab("/")` for the made-up stock.
import json
import test_tabs { BrowserTab, css, open_blank_tab, open_tab }
import ../rules/helpers as rule_helpers { anna_and_ben }
import ../rules/spreadsheet
import ../rules/workshop { Workshop }

pub fn finalists(tab: BrowserTab) -> List<Text> { tab.texts(css(".finalist .name")) }

pub fn fill(tab: BrowserTab, entries: [(Text, Text)]) {
  for (label, text) in entries { tab.type(label, text) }
}

// This strip is 400 kg/m³ and 12.04 GPa.
pub fn fill_strip(tab: BrowserTab) {
  fill(tab, [
    ("Strip length", "300"), ("Strip width", "25"), ("Strip thickness", "3"), ("Strip weight", "9"),
    ("Ringing pitch", "188"),
  ])
}

// Opens the form and fills in a billet that qualifies, without saving it.
pub fn begin_billet(tab: BrowserTab, name: Str) {
  tab.click(css(".masthead .primary"))
  fill(tab, [
    ("Name", name),
    ("Cut on", "2015-01-01"),
    ("Billet length", "450"),
    ("Billet width", "125"),
    ("Thick edge", "48"),
    ("Thin edge", "22"),
  ])
  fill_strip(tab)
}

pub fn import_text(tab: BrowserTab, text: Str) {
  tab.add_file("stock.csv", "text/csv", text.bytes)
  tab.type(css(".csv input[type=file]"), "stock.csv")
}

// This strip is 391.4 kg/m³ and 12.84 GPa.
fn fill_offcut(tab: BrowserTab) {
  fill(tab, [
    ("Strip length", "300"), ("Strip width", "25"), ("Strip thickness", "2.95"),
    ("Strip weight", "8.66"), ("Ringing pitch", "193"),
  ])
}

// Opens My stock, with no billets, and a favorite called Rosa whose wood is known from an offcut.
pub fn open_with_offcut() -> BrowserTab {
  tab = open_tab("/")
  tab.click("My stock")
  tab.click("Edit the favorite")
  fill(tab, [
    ("Name", "Rosa"), ("Top length", "356"), ("Top width", "208"), ("Top thickness", "2.8"),
    ("Top weight", "64"),
  ])
  fill_offcut(tab)
  tab.click("Save")
  tab
}

// Adds a billet that qualifies, whose strip reads like Rosa's but for the changes.
pub fn add_like_offcut(tab: BrowserTab, name: Str, changes: [(Text, Text)]) {
  begin_billet(tab, name)
  fill(tab, [("Billet width", "130"), ("Thick edge", "50"), ("Thin edge", "25")])
  fill_offcut(tab)
  fill(tab, changes)
  tab.click("Save")
}

// Imports such billets, named from "No. 0" on. Each is given by its strip, as in `wedge_row`.
pub fn import_like_offcut(tab: BrowserTab, strips: [Text]) {
  tab.click("Stock")
  import_text(
    tab,
    sheet_of(List.filled_by(strips.size, i => wedge_row("No. {i}", strip: strips[i]))),
  )
  tab.click("Shortlist")
}

// Each finalist as "A 61.7 g 60.9–62.5".
pub fn weights(tab: BrowserTab) -> List<Text> {
  figures = tab.texts(css(".finalist .weight"))
  List.filled_by(figures.size, at => "{finalists(tab)[at]} {figures[at]}")
}

fn open_saved(workshop: Workshop, browser: Str = "tab") -> BrowserTab {
  tab = open_blank_tab(browser: browser)
  tab.store(:local, "own workshop", json.encode(workshop))
  tab.visit("/")
  tab
}

// Opens the everyday workshop as My stock, at Anna, with Ben and the billets A, B and C.
pub fn open_with_anna_and_ben(browser: Str = "tab") -> BrowserTab {
  open_saved(anna_and_ben(), browser: browser)
}

pub fn switch_to(tab: BrowserTab, instrument: Str) { tab.type("Choosing wood for", instrument) }

pub fn open_name(tab: BrowserTab) -> Text { tab.texts(css(".instrument-switch option:checked"))[0] }

pub fn add_instrument(tab: BrowserTab, name: Str) {
  tab.click("New instrument")
  tab.type("Name", name)
  tab.click("Save")
}

pub fn set(tab: BrowserTab, label: Str, text: Str) {
  tab.type(label, text)
  tab.press("enter")
}

// Opens a billet's sheet, from whichever list or table is showing.
pub fn open_sheet(tab: BrowserTab, billet: Str) {
  tab.click(css("main :is(li, tbody) .name", text: billet))
}

// Opens a billet's form, without changing anything yet.
pub fn begin_edit(tab: BrowserTab, billet: Str) {
  open_sheet(tab, billet)
  tab.click("Edit")
}

pub fn change_billet(tab: BrowserTab, billet: Str, entries: [(Text, Text)]) {
  begin_edit(tab, billet)
  fill(tab, entries)
  tab.click("Save")
}

// Sets a finalist aside for the open instrument, which has none yet.
pub fn set_aside_in(tab: BrowserTab, billet: Str) {
  open_sheet(tab, billet)
  tab.click("Set aside for {open_name(tab)}")
  tab.click("Close")
}

// The same, and then marks it as used.
pub fn use_in(tab: BrowserTab, billet: Str) {
  set_aside_in(tab, billet)
  tab.click(css(".chosen .name"))
  tab.click("Mark as used")
  tab.click("Close")
}

// A CSV row for a wedge that's like A but for what's given. `strip` is its strip's
// "thickness,weight,pitch".
pub fn wedge_row(
  name: Str,
  origin: Str = "",
  cut_on: Str = "2012",
  strip: Str = "3,8.2,193",
) -> Text {
  "{name},{origin},wedge,{cut_on},450,130,50,25,300,25,{strip}"
}

// `notes` goes in an added last column, on every row.
pub fn sheet_of(rows: [Text], notes: Str? = none) -> Text {
  (heading, note) = if notes is some(entry) { (",notes", ",{entry}") } else { ("", "") }
  "{spreadsheet.headings().join(",")}{heading}\n" + rows.map(row => "{row}{note}\n").join("")
}

// Opens the Stock of Anna and Ben, and imports these rows in place of A, B and C.
pub fn open_with_import(rows: [Text]) -> BrowserTab {
  var bare = anna_and_ben()
  for billet in bare.stock.by_name.values() { bare.remove_billet(billet) }
  tab = open_saved(bare)
  tab.click("Stock")
  import_text(tab, sheet_of(rows))
  tab
}

// Billets like A, with strips of 8.20 g, 8.22 g and so on.
pub fn open_with_twelve(lightest: F64 = 8.2) -> BrowserTab {
  tab = open_with_import(List.filled_by(12, i => {
    wedge_row("No. {i + 1}", strip: "3,{(lightest + F64(i) * 0.02).to_fixed(2)},193")
  }))

  tab.click("Shortlist")
  tab
}

pub fn change_favorite(tab: BrowserTab, entries: [(Text, Text)]) {
  tab.click("Edit the favorite")
  fill(tab, entries)
  tab.click("Save")
}

// The line under a billet's name on its sheet.
pub fn history_of(tab: BrowserTab, name: Str) -> Text {
  open_sheet(tab, name)
  found = tab.texts(css(".history"))[0]
  tab.click("Close")
  found
}

pub fn export_from(tab: BrowserTab) -> Text {
  tab.click("Stock")
  tab.click("Export as CSV")
  tab.downloads().last()?.text() else panic("there's a download")
}

// Whether a scale shows at least two numbers, with clear space between each and the next.
pub fn is_readable_scale(tab: BrowserTab, numbers: Str) -> Bool {
  boxes = tab.bounding_boxes(numbers)
  gaps = List.filled_by(boxes.size - 1, i => boxes[i + 1].x - (boxes[i].x + boxes[i].width))
  gaps.min() is some(least) and least >= 6.0
}

// Takes steps in a copy of the tab's browser, and saves the outcome before the tab hears of it.
pub fn behind_its_back(tab: BrowserTab, steps: fn(BrowserTab)) -> Text? {
  other = open_with_anna_and_ben(browser: "other")
  other.store(:local, "own workshop", tab.stored(:local, "own workshop"))
  steps(other)
  saved = other.stored(:local, "own workshop")
  tab.store(:local, "own workshop", saved, is_heard: false)
  saved
}
