import json
import test_tabs { BrowserTab, css, open_tab }
import ./rules/billets { Billet, billet_measures }
import ./rules/helpers { good_billet }
import ./rules/made_up
import ./rules/readings { Reading }
import ./rules/stock { Stock }
import ./rules/workshop { Workshop }
import ./views/helpers as steps

with test_tabs

fn open_with(all: [Billet]) -> BrowserTab {
  tab = open_tab("/")
  tab.store(:local, "made-up workshop", json.encode(Workshop(Stock.of(all), made_up.violin)))
  tab
}

const readme_file = """
  name,form,cut_on,length_mm,width_mm,thick_edge_mm,thin_edge_mm,strip_length_mm,strip_width_mm,strip_thickness_mm,strip_weight_g,strip_pitch_hz
  A,wedge,2012,450,130,50,25,300,25,3,8.2,193
  B,wedge,2015-01-01,450,130,50,25,300,25,3,8.7,193
  C,wedge,2020,450,130,50,25,300,25,3,8.9,193
  D,wedge,2012,370,130,50,25,300,25,3,8,193
  E,wedge,2012,450,130,50,25,300,25,3,8.4,
  """

test "the example in README.md runs as it's shown" {
  tab = open_tab("/")
  tab.click("My stock")
  tab.click("Stock")
  steps.import_text(tab, readme_file)
  tab.click("Shortlist")
  tab.click("Describe the favorite")
  steps.fill(tab, [
    ("Top length", "356"), ("Top width", "208"), ("Top thickness", "2.8"), ("Top weight", "64"),
  ])
  tab.click("I know its density and stiffness")
  steps.fill(tab, [("Density", "385"), ("Stiffness", "12.2")])
  tab.click("Save")
  expect tab.texts(css(".finalist, .group li")) == [
    "1 A Clear of the others 61.7 g 60.9–62.5 2.85 mm 2.78–2.93",
    "2 B Matches the favorite Too close to call with C 64.2 g 63.3–65.0 2.79 mm 2.72–2.87",
    "3 C Too close to call with B 65.1 g 64.3–66.0 2.77 mm 2.70–2.85",
    "D Too short: it trims to 350 mm, and needs 356.",
    "E Not measured: ringing pitch.",
  ]
}

test "every screen fits a phone, where the controls unfold from a button" {
  tab = open_tab("/")
  tab.resize(360, 740)
  expect not tab.is_visible("Viola")
  tab.click("Match Lucia · 356 × 208 mm · 5 years")
  tab.click("Viola")
  for screen in ["Shortlist", "Instruments", "Stock", "How it works"] {
    tab.click(screen)
    expect not tab.overflows_horizontally(css("html"))
  }
}

test "the open instrument's name stays in sight as the page scrolls" {
  tab = open_tab("/")
  tab.resize(each(360, 1280), 600)
  tab.focus("Attic find")
  expect tab.bounding_box(css("h1")).y < -500.0
  expect 0.0 <= tab.bounding_box(css(".instrument-switch select")).y <= 100.0
}

test "a large stock shows its first twelve, whose close calls count those out of sight" {
  tab = open_with(List.filled_by(200, i => good_billet("No. {i + 1}")))
  expect tab.count(css(".finalist")) == 12 and tab.is_visible("200 finalists of 200")
  expect tab.texts(css(".finalist .call"))[0].ends_with(" and 197 more")
  expect tab.count(css(".point:not(.minor)")) == 12
  expect tab.has_text(css("main"), "Those past the first 12 are only dots.")
  tab.click("Show all 200 finalists")
  expect tab.count(css(".finalist.too-close")) == 200
}

test "absurd measurements are drawn without a panic" {
  set_time_limit(120s)
  var all = List<Billet>()
  extremes: List<Reading> = [0.001, 1.001, 10_000]
  for measure in billet_measures {
    for extreme in extremes {
      var billet = good_billet("{measure.label} {extreme}")
      billet.readings[measure] = extreme
      all.push(billet)
    }
  }

  tab = open_with(all)
  tab.click(css("button.small", showing: "Show all"))
  for billet in all {
    tab.click(billet.name)
    expect not tab.screen().contains("NaN")
    tab.click("Close")
  }
}

test "no order of clicks and keys breaks the page" {
  set_time_limit(120s)
  open_tab("/").run_random_steps(150)
}

type Opening = new_billet | stocked_billet | favorite | new_instrument | renaming
type Exit = cancel | escape | reload

fn open_form(tab: BrowserTab, opening: Opening) {
  match opening {
    :new_billet => tab.click("Add billet")
    :stocked_billet => {
      tab.click("A")
      tab.click("Edit")
    }
    :favorite => tab.click("Edit the favorite")
    :new_instrument => tab.click("New instrument")
    :renaming => {
      tab.click("Instruments")
      tab.click("Rename Marta's violin")
    }
  }
}

const other_source = "I have a strip from its offcuts"

fn field_names(opening: Opening) -> List<Text> {
  if opening == :new_instrument { return ["Name", "Start with"] }
  if opening == :renaming { return ["Name"] }
  if opening != :favorite {
    return ["Name", "Origin", "Form", "Cut on"] + billet_measures.map(it => "{it.label}")
  }

  ["Name", other_source, "Density", "Stiffness"] + billets.top_measures.map(it => "{it.label}")
}

fn change_field(tab: BrowserTab, name: Str) {
  match name {
    "Form" => tab.type(name, "pair")
    "Start with" => tab.type(name, "A copy of Marta's violin")
    "Cut on" => tab.type(name, "2001-01-01")
    else => if name == other_source { tab.click(name) } else { tab.type(name, "7") }
  }
}

// Leaves the form, agreeing to any question, and returns whether there was one.
fn is_asked_on_leaving(tab: BrowserTab, exit: Exit) -> Bool {
  earlier = tab.browser_messages().size
  match exit {
    :cancel => tab.click("Cancel")
    :escape => tab.press("escape")
    :reload => tab.reload()
  }

  if not tab.is_visible("Discard") { return tab.browser_messages().size > earlier }
  tab.click("Discard")
  true
}

test "every way out of every form asks first, just when it would lose an entry" {
  set_time_limit(120s)
  (opening, exit) = (each(Opening.all), each(Exit.all))
  (tab, names) = (open_with([good_billet("A")]), field_names(opening))
  open_form(tab, opening)
  expect tab.count(css("dialog input:not(:checked), dialog select")) == names.size
  expect not is_asked_on_leaving(tab, exit)
  for name in names {
    open_form(tab, opening)
    change_field(tab, name)
    expect is_asked_on_leaving(tab, exit)
  }

  // Once the form has gone, there's nothing left to ask about.
  expect not is_asked_on_leaving(tab, :reload)
}
