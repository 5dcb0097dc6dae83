import test_tabs { css, open_tab }

with test_tabs

test "the table has every billet, with its gaps showing" {
  tab = open_tab("/")
  tab.click("Stock")
  expect tab.count(css("tbody .name")) == 15 and tab.count(css("tbody .badge.success")) == 9
  tab.type("Search", "BG-04")
  expect tab.texts(css("tbody tr > *"))
    == ["BG-04", "Shortlisted", "Bergün", "Nov 1, 2020", "450 × 125 × 47/21", "412", "14.3"]
  tab.type("Search", "RI-15")
  expect tab.texts(css("tbody tr > *")) == [
    "RI-15", "Needs measuring", "Risoux", "Nov 1, 2021", "450 × 126 × 48/22", "unknown", "unknown",
  ]
}

test "sorting by density puts the unknown last, and a name opens its billet" {
  tab = open_tab("/")
  tab.click("Stock")
  tab.click("Density, kg/m³")
  names = tab.texts(css("tbody .name"))
  expect names[..3] == ["VF-11", "BC-02", "BC-05"] and names[14] == "RI-15"
  tab.click("VF-11")
  expect tab.texts(css(".outcome"))
    == ["Not on the shortlist. It will have had its 5 years on Aug 1, 2029."]
}
