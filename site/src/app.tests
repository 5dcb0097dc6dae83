import json
import test_tabs { BrowserTab, css, open_tab }
import ./rules/billets { Billet, billet_measures }
import ./rules/helpers { day, good_billet }
import ./rules/made_up { made_up_workshop }
import ./rules/readings { Reading }
import ./rules/stock { Stock }
import ./rules/workshop { Workshop }

with test_tabs

fn open_with(all: [Billet]) -> BrowserTab {
  tab = open_tab("/")
  saved = Workshop { ..made_up_workshop(day("2027-03-01")), stock: Stock.of(all) }
  tab.store(:local, "made-up workshop", json.encode(saved))
  tab
}

test "every screen fits a phone, where the controls unfold from a button" {
  tab = open_tab("/")
  tab.resize(360, 740)
  expect not tab.is_visible("Viola")
  tab.click("Match Lucia · 356 × 208 mm · 5 years")
  tab.click("Viola")
  for screen in ["Shortlist", "Stock", "How it works"] {
    tab.click(screen)
    expect not tab.overflows_horizontally(css("html"))
  }
}

test "a large stock shows its first twelve, whose close calls count those out of sight" {
  tab = open_with(List.filled_by(200, i => good_billet("No. {i + 1}")))
  expect tab.count(css(".finalist")) == 12 and tab.is_visible("200 finalists of 200")
  expect tab.texts(css(".finalist .call"))[0].ends_with(" and 197 more")
  tab.click("Show all 200 finalists")
  expect tab.count(css(".finalist.tied")) == 200
}

test "absurd measurements are drawn without a panic" {
  set_time_limit(120s)
  var all = List<Billet>()
  extremes: List<Reading> = [0.001, 1.001, 10_000]
  for measure in billet_measures {
    for extreme in extremes {
      var billet = good_billet("{measure.label} {extreme}")
      billet.readings[measure] = extreme
      all.push(billet)
    }
  }

  tab = open_with(all)
  tab.click(css("button.small", showing: "Show all"))
  for billet in all {
    tab.click(billet.name)
    expect not tab.screen().contains("NaN")
    tab.click("Close")
  }
}

test "no order of clicks and keys breaks the page" {
  set_time_limit(120s)
  open_tab("/").run_random_steps(150)
}
