import json
import test_tabs { BrowserTab, css, open_tab }
import ../rules/helpers as rule_helpers { anna_and_ben }
import ../rules/workshop { Workshop }
import ./helpers {
  begin_billet, change_billet, import_text, open_with_anna_and_ben, open_with_import, sheet_of,
  wedge_row,
}

with test_tabs

test "a file goes to the maker's own stock, and importing it twice doesn't double it" {
  tab = open_tab("/")
  tab.click("Stock")
  import_text(tab, "name,form,length_mm\nA,wedge,450\nB,pair,")
  expect tab.texts(css("tbody .name")) == ["A", "B"] and tab.is_visible("Imported 2 billets.")

  import_text(tab, "name,form,length_mm,notes\nA,wedge,460,\nC,pair,,")
  expect tab.is_visible(
    "This replaces all that you have for A. These columns won't be read: notes."
  )
  tab.click("Cancel")
  expect tab.is_visible("450 × ? × ?/?") and tab.count(css("tbody .name")) == 2

  import_text(tab, "name,form,length_mm\nA,wedge,460\nC,pair,")
  tab.click("Import")
  expect tab.is_visible("460 × ? × ?/?") and tab.texts(css("tbody .name")) == ["A", "B", "C"]
}

test "a file with one bad cell changes nothing" {
  tab = open_tab("/")
  tab.click("My stock")
  tab.click("Stock")
  import_text(tab, "name,form,length_mm\nA,wedge,450\nB,pair,-1")
  expect tab.is_visible("Nothing was imported. Line 3, length_mm: It can't be negative.")
  expect tab.is_visible("There are no billets yet.")
}

test "an export has the stock that's showing" {
  tab = open_tab("/")
  tab.click("Stock")
  tab.click("Export as CSV")
  [file] = tab.downloads() else panic("there's one download")
  lines = file.text().lines()
  expect file.name == "made-up-billets.csv" and lines.size == 16
  expect lines[1] == "Attic find,,wedge,,430,120,46,22,280,24.6,2.88,7.5,215.2"
}

test "an import doesn't replace a billet that another tab adds while it's asking" {
  (first, second) = (open_tab("/"), open_tab("/"))
  first.click("Stock")
  import_text(first, "name,form,notes\nA,pair,\nB,pair,")
  second.click("My stock")
  begin_billet(second, "A")
  second.click("Save")
  first.click("Import")
  expect first.is_visible(
    "Nothing was imported. Another tab has just added or changed a billet that it would replace. Try it again."
  )
  second.click("Stock")
  expect second.texts(css("tbody .name")) == ["A"] and second.is_visible("450 × 125 × 48/22")
}

test "an import and a removal leave the other billets, the favorite and the settings alone" {
  tab = open_tab("/")
  tab.click("My stock")
  tab.click("Viola")
  tab.click("Describe the favorite")
  tab.type("Top weight", "70")
  tab.click("Save")
  begin_billet(tab, "Mine")
  tab.click("Save")
  before = tab.stored(:local, "own workshop")

  tab.click("Stock")
  import_text(tab, "name,form\nOther,pair")
  expect tab.texts(css("tbody .name")) == ["Mine", "Other"]
  tab.click("Other")
  tab.click("Remove")
  expect before is not none and tab.stored(:local, "own workshop") == before
}

test "a file that isn't UTF-8 is refused, and its names aren't garbled" {
  tab = open_tab("/")
  tab.click("My stock")
  tab.click("Stock")
  tab.add_file("stock.csv", "text/csv", concat(["name,form\nBerg", [0xfc], "n,wedge"]))
  tab.type(css(".csv input[type=file]"), "stock.csv")
  expect tab.is_visible("Nothing was imported. Save it as “CSV UTF-8”, and try again.")
  expect tab.is_visible("There are no billets yet.")
}

test "an import doesn't replace a billet that another tab changes while it's asking" {
  (first, second) = (open_tab("/"), open_tab("/"))
  second.click("My stock")
  begin_billet(second, "A")
  second.click("Save")
  first.click("Stock")
  import_text(first, "name,form\nA,pair")
  second.click("Stock")
  change_billet(second, "A", [("Billet length", "460")])
  first.click("Import")
  expect second.is_visible("460 × 125 × 48/22")
}

test "1.200 in a European sheet isn't taken for 1.2 without a question" {
  tab = open_tab("/")
  tab.click("My stock")
  tab.click("Stock")
  import_text(tab, "name;form;length_mm;strip_weight_g\nCello;wedge;1.200;8,5")
  expect not tab.is_visible("1.2 × ? × ?/?")
  expect tab.is_visible(
    "The point in 1.200 is read as a decimal point. If it marks thousands, take it out of the file first."
  )
  tab.click("Import")
  expect tab.is_visible("1.2 × ? × ?/?")
}

test "an export has each year alone that was imported, and is the same after it's imported again" {
  tab = open_with_import([
    wedge_row("A"),
    wedge_row("B", cut_on: "2015-01-01", strip: "3,8.45,193"),
    wedge_row("C", cut_on: "2020", strip: "3,8.7,193"),
  ])

  // So the tests that start from the everyday workshop hold of these imported billets too.
  expect json.decode_saved<Workshop>(tab.stored(:local, "own workshop") else "") == anna_and_ben()

  file = helpers.export_from(tab)
  expect file.lines()[1..].map(line => "{line.split(',').list()[3]}")
    == ["2012", "2015-01-01", "2020"]
  import_text(tab, file)
  tab.click("Import")
  expect tab.count(css("dialog")) == 0 and helpers.export_from(tab) == file
}

fn import_with_second_cut(cut_on: Str) -> BrowserTab {
  open_with_import([wedge_row("A"), wedge_row("B", cut_on: cut_on)])
}

test "a cut_on that's neither a year nor a full date refuses the whole file" {
  tab = import_with_second_cut(each("15", "1499", "20155", "2015-03", "c. 2015"))
  expect tab.is_visible(
    "Nothing was imported. Line 3, cut_on: Write a year alone, such as 2015, or a full date, such as 2015-12-31, from 1500 on."
  )
  expect tab.count(css("tbody .name")) == 0
}

test "the earliest year is imported" {
  expect import_with_second_cut("1500").texts(css("tbody .name")) == ["A", "B"]
}

fn e_and_f(origins: (Str, Str)) -> List<Text> {
  [
    wedge_row("E", origin: origins.0, strip: "3,9.6,193"),
    wedge_row("F", origin: origins.1, strip: "3,7.9,193"),
  ]
}

fn import_beside_three(sheet: Str) -> BrowserTab {
  tab = open_with_anna_and_ben()
  tab.click("Stock")
  import_text(tab, sheet)
  tab
}

fn ranked(tab: BrowserTab) -> Text {
  tab.click("Shortlist")
  helpers.weights(tab).map(it => "{it.cut_text(" g").0}").join(", ")
}

const one_row = "Lines 2 and 3 will be read as one row. A stray quotation mark, such as a ditto mark, can do this, and lose a billet or give it another's measurements."

test "ditto marks don't join two rows without a question, and a no imports nothing" {
  tab = import_beside_three(
    each(sheet_of(e_and_f((`"`, `"`))), sheet_of(e_and_f(("", "")), notes: `"`))
  )
  expect tab.has_text(css("dialog"), one_row)
  tab.click("Cancel")
  expect tab.texts(css("tbody .name")) == ["A", "B", "C"]
}

test "a yes imports the joined rows as one billet" {
  tab = import_beside_three(sheet_of(e_and_f((`"`, `"`))))
  tab.click("Import")
  expect ranked(tab) == "E 60.2, A 61.7, B 62.9, C 64.2"
}

test "quotation marks on one line raise no question, but a cell of two lines does" {
  is_two_lines = each(false, true)
  origin = if is_two_lines { "\"Fiemme\nlot 4\"" } else { "Fiemme" }
  tab = import_beside_three(sheet_of(e_and_f((origin, `"Fiemme, 18"" log"`))))
  expect tab.texts(css("dialog p")) == if is_two_lines { [one_row] } else { [] }
  if is_two_lines { tab.click("Import") }
  expect ranked(tab) == "F 60.2, A 61.7, B 62.9, C 64.2, E 68.5"
}

test "every joined line is named, however many there are, and the question can be answered" {
  tab = open_tab("/")
  tab.resize(320, 600)
  tab.click("Stock")
  rows = List.filled_by(300, i => "{i},pair,\"a\nb\nc\"\n").join("")
  import_text(tab, "name,form,origin\n{rows}E,pair,\"\nF,pair,\"")
  expect tab.has_text(css("dialog"), "Lines 2 to 4 will be read as one row, as will lines 5 to 7; ")
  expect tab.has_text(css("dialog"), "; lines 899 to 901; lines 902 and 903. A stray")
  expect not tab.overflows_horizontally(css("dialog"))
  tab.click("Import")
  expect tab.is_visible("Imported 301 billets.")
}

test "one question gives all four cautions, in order" {
  tab = import_beside_three(
    "name;form;length_mm;strip_weight_g;notes\nA;wedge;1.200;8,5;\"dry\nshelf 2\"\n"
  )
  expect tab.texts(css("dialog p")) == [
    "{one_row} This replaces all that you have for A. These columns won't be read: notes. "
      + "The point in 1.200 is read as a decimal point. If it marks thousands, take it out of the file first.",
  ]
  tab.click("Cancel")
  expect ranked(tab) == "A 61.7, B 62.9, C 64.2"
}

test "an empty stock exports only its headings, which can't be imported" {
  tab = open_tab("/")
  tab.click("My stock")
  file = helpers.export_from(tab)
  expect tab.downloads()[0].name == "billets.csv"
  expect file
    == "\u{feff}name,origin,form,cut_on,length_mm,width_mm,thick_edge_mm,thin_edge_mm,"
      + "strip_length_mm,strip_width_mm,strip_thickness_mm,strip_weight_g,strip_pitch_hz\r\n"
  import_text(tab, file)
  expect tab.is_visible("Nothing was imported. It has no billets in it.")
}
