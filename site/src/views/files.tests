import test_tabs { BrowserTab, css, open_tab }

with test_tabs

fn import_text(tab: BrowserTab, text: Str) {
  tab.add_file("stock.csv", "text/csv", text.bytes)
  tab.type(css("input[type=file]"), "stock.csv")
}

test "a file goes to the maker's own stock, and importing it twice doesn't double it" {
  tab = open_tab("/")
  tab.click("Stock")
  import_text(tab, "name,form,length_mm\nA,wedge,450\nB,pair,")
  expect tab.texts(css("tbody .name")) == ["A", "B"] and tab.is_visible("Imported 2 billets.")

  import_text(tab, "name,form,length_mm,notes\nA,wedge,460,\nC,pair,,")
  expect tab.is_visible(
    "This replaces all that you have for A. These columns won't be read: notes."
  )
  tab.click("Cancel")
  expect tab.is_visible("450 × ? × ?/?") and tab.count(css("tbody .name")) == 2

  import_text(tab, "name,form,length_mm\nA,wedge,460\nC,pair,")
  tab.click("Import")
  expect tab.is_visible("460 × ? × ?/?") and tab.texts(css("tbody .name")) == ["A", "B", "C"]
}

test "a file with one bad cell changes nothing" {
  tab = open_tab("/")
  tab.click("My stock")
  tab.click("Stock")
  import_text(tab, "name,form,length_mm\nA,wedge,450\nB,pair,-1")
  expect tab.is_visible("Nothing was imported. Line 3, length_mm: It can't be negative.")
  expect tab.is_visible("There are no billets yet.")
}

test "an export has the stock that's showing" {
  tab = open_tab("/")
  tab.click("Stock")
  tab.click("Export as CSV")
  [file] = tab.downloads() else panic("there's one download")
  lines = file.text().lines()
  expect file.name == "made-up-billets.csv" and lines.size == 16
  expect lines[1] == "Attic find,,wedge,,430,120,46,22,280,24.6,2.88,7.5,215.2"
}
