import test_tabs { BrowserTab, css }

pub fn finalists(tab: BrowserTab) -> List<Text> { tab.texts(css(".finalist .name")) }

pub fn fill(tab: BrowserTab, entries: [(Str, Str)]) {
  for (label, text) in entries { tab.type(label, text) }
}

// This strip is 400 kg/m³ and 12.04 GPa.
pub fn fill_strip(tab: BrowserTab) {
  fill(tab, [
    ("Strip length", "300"), ("Strip width", "25"), ("Strip thickness", "3"), ("Strip weight", "9"),
    ("Ringing pitch", "188"),
  ])
}

// Opens the form and fills in a billet that qualifies, without saving it.
pub fn begin_billet(tab: BrowserTab, name: Str) {
  tab.click(css(".masthead .primary"))
  fill(tab, [
    ("Name", name),
    ("Cut on", "2015-01-01"),
    ("Billet length", "450"),
    ("Billet width", "125"),
    ("Thick edge", "48"),
    ("Thin edge", "22"),
  ])
  fill_strip(tab)
}

pub fn import_text(tab: BrowserTab, text: Str) {
  tab.add_file("stock.csv", "text/csv", text.bytes)
  tab.type(css("input[type=file]"), "stock.csv")
}
