import test_tabs { css, open_tab, role }
import ./helpers

with test_tabs

test "the table has every billet, with its gaps showing" {
  tab = open_tab("/")
  tab.click("Stock")
  expect tab.count(css("tbody .name")) == 15 and tab.count(css("tbody .badge.success")) == 9
  tab.type("Search", "BG-04")
  expect tab.texts(css("tbody tr > *"))
    == ["BG-04", "Shortlisted", "Bergün", "Nov 1, 2020", "450 × 125 × 47/21", "412", "14.3"]
  tab.type("Search", "RI-15")
  expect tab.texts(css("tbody tr > *")) == [
    "RI-15", "Needs measuring", "Risoux", "Nov 1, 2021", "450 × 126 × 48/22", "unknown", "unknown",
  ]
}

test "sorting by density puts the unknown last, and a name opens its billet" {
  tab = open_tab("/")
  tab.click("Stock")
  tab.click("Density, kg/m³")
  names = tab.texts(css("tbody .name"))
  expect names[..3] == ["VF-11", "BC-02", "BC-05"] and names[14] == "RI-15"
  tab.click("VF-11")
  expect tab.texts(css(".outcome"))
    == ["Not on the shortlist. It will have had its 5 years on Aug 1, 2029."]
}

test "a year is shown alone, and sorts ahead of that year's full dates" {
  tab = helpers.open_with_anna_and_ben()
  for (name, cut_on) in [("D", "2015"), ("E", "2014-12-31"), ("Blank", "")] {
    helpers.begin_billet(tab, name)
    tab.type("Cut on", cut_on)
    tab.click("Save")
  }

  tab.click("Stock")
  tab.click("Cut on")
  expect tab.texts(css("tbody .name")) == ["A", "E", "D", "B", "C", "Blank"]
  expect tab.texts(css("tbody tr > :nth-child(4)"))
    == ["2012", "Dec 31, 2014", "2015", "Jan 1, 2015", "2020", "no date"]
  tab.click("Cut on")
  expect tab.texts(css("tbody .name")) == ["C", "B", "D", "E", "A", "Blank"]
}

test "the search finds a year or a date as it's shown, and no day in a year alone" {
  tab = helpers.open_with_anna_and_ben()
  tab.click("Stock")
  searches: List<(Text, List<Text>)> = [
    ("2012", ["A"]),
    ("Jan 1, 2015", ["B"]),
    ("2015-01-01", ["B"]),
    ("Dec", []),
  ]
  for (typed, found) in searches {
    tab.type("Search", typed)
    expect tab.texts(css("tbody .name")) == found
  }
}

test "the filter by standing counts the billets as they stand for the open instrument" {
  tab = helpers.open_with_anna_and_ben()
  helpers.switch_to(tab, "Ben")
  tab.click("Stock")
  tab.click("Filter by Standing")
  expect tab.texts(css("label:has([type=checkbox])")) == ["Shortlisted 2", "Still seasoning 1"]
  tab.click(role(:checkbox, "Still seasoning"))
  expect tab.texts(css("tbody .name")) == ["C"]
}
