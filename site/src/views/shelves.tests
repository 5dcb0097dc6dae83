import json
import test_tabs { BrowserTab, css, open_blank_tab, open_tab }
import ../rules/workshop { Workshop }
import ./helpers {
  add_instrument, begin_billet, fill, fill_strip, finalists, import_text, set_aside_in, weights,
}

with test_tabs

test "a maker's own workshop borrows nothing from the made-up one" {
  tab = open_tab("/")
  tab.click("Enter your own")
  expect tab.is_visible("Enter your billets") and not tab.screen().contains("Lucia")
  begin_billet(tab, "Mine")
  tab.click("Save")
  expect finalists(tab).is_empty() and tab.texts(css(".no_estimate .name")) == ["Mine"]

  tab.click("Describe the favorite")
  expect tab.value("Top weight") == "" and tab.value("Top length") == ""
  fill(tab, [
    ("Top length", "356"), ("Top width", "208"), ("Top thickness", "2.7"), ("Top weight", "66"),
  ])
  fill_strip(tab)
  tab.click("Save")

  // The billet's strip is the same as the offcut, so it makes the same top.
  tab.reload()
  expect tab.texts(css(".lightest .why")) == [
    "Mine would weigh about 66.0 g at 2.70 mm thick, against 66.0 g in the wood of your favorite.",
  ]
  tab.click("Made-up stock")
  expect tab.is_visible("9 finalists of 15")
}

test "Undo puts a billet back on the shelf that it came from" {
  tab = open_tab("/")
  tab.click("VF-03")
  tab.click("Remove")
  tab.click("My stock")
  tab.click("Undo")
  expect tab.is_visible("Enter your billets")
  tab.click("Made-up stock")
  expect finalists(tab)[0] == "VF-03"
}

test "a reset asks first, and leaves the maker's own stock alone" {
  tab = open_tab("/")
  tab.click("My stock")
  begin_billet(tab, "Mine")
  tab.click("Save")
  tab.click("Made-up stock")
  tab.click("Cello")
  tab.click("reset it")
  tab.click("Cancel")
  expect finalists(tab).is_empty()
  tab.click("reset it")
  tab.click("Reset")
  expect finalists(tab).size == 9
  tab.click("My stock")
  expect tab.is_visible("Mine")
}

test "a damaged save is reported, and isn't passed off as an empty stock" {
  tab = open_tab("/")
  tab.store(:local, "own workshop", `{"stock":{"by_name":{"A":{"name":"B","form":"wedge"}}}}`)
  tab.reload()
  expect tab.has_text(css(".alert.danger"), "couldn't be read")
}

const still_unsaved = "They still couldn't be saved. If another tab has saved since, back up My stock and export it, and reload this page. Then import the CSV to keep both tabs' billets, or restore the backup to keep only this tab's work."

fn is_warned(tab: BrowserTab) -> Bool { tab.count(css(".unsaved")) == 1 }

test "a billet isn't called saved while the storage is full, and leaving asks first" {
  for shelf in ["Made-up stock", "My stock"] {
    tab = open_tab("/", browser: shelf)
    tab.click(shelf)
    tab.set_storage_full(true)
    expect not is_warned(tab)
    begin_billet(tab, "T")
    tab.click("Save")
    expect tab.is_visible("T couldn't be saved.") and not tab.screen().contains("Saved T")
    expect is_warned(tab)

    tab.reload()
    expect tab.browser_messages() == ["Leave site?"]
  }
}

test "what couldn't be saved can be exported, and is saved once there's room" {
  tab = open_tab("/")
  tab.click("My stock")
  tab.set_storage_full(true)
  begin_billet(tab, "T")
  tab.click("Save")
  tab.click("Stock")
  tab.click("Export as CSV")
  expect tab.downloads()[0].text().lines()[1] == "T,,wedge,2015-01-01,450,125,48,22,300,25,3,9,188"

  tab.click("Made-up stock")
  tab.click("Try again")
  expect tab.is_visible(still_unsaved) and is_warned(tab)
  tab.set_storage_full(false)
  tab.click("Try again")
  expect tab.is_visible("Your changes are saved.") and not is_warned(tab)
  tab.reload()
  expect tab.texts(css(".no_estimate .name")) == ["T"] and tab.browser_messages().is_empty()
}

test "the next save that works takes in the one that didn't" {
  tab = open_tab("/")
  tab.set_storage_full(true)
  begin_billet(tab, "T")
  tab.click("Save")
  tab.set_storage_full(false)
  begin_billet(tab, "U")
  tab.click("Save")
  expect tab.is_visible("Saved U: shortlisted.") and not is_warned(tab)
  tab.reload()
  expect finalists(tab)[6..8] == ["T", "U"]
}

test "an import isn't called done while the storage is full" {
  tab = open_tab("/")
  tab.click("Stock")
  tab.set_storage_full(true)
  import_text(tab, "name,form\nA,wedge\nB,pair")
  expect tab.is_visible("The 2 billets from the file couldn't be saved.") and is_warned(tab)
  expect not tab.screen().contains("Imported")
}

test "a removal, a setting and the favorite are warned of too while the storage is full" {
  tabs = ["removal", "setting", "favorite"].map(name => open_tab("/", browser: name))
  for tab in tabs { tab.set_storage_full(true) }
  tabs[0].click("VF-03")
  tabs[0].click("Remove")
  expect tabs[0].is_visible("Removed VF-03, but only until this page is closed.")
  tabs[1].click("Viola")
  tabs[2].click("Edit the favorite")
  tabs[2].type("Top weight", "70")
  tabs[2].click("Save")
  for tab in tabs { expect is_warned(tab) }
}

test "trying again never erases what another tab saved in the meantime" {
  (first, second) = (open_tab("/"), open_tab("/"))
  first.set_storage_full(true)
  begin_billet(first, "T")
  first.click("Save")
  first.set_storage_full(false)
  begin_billet(second, "U")
  second.click("Save")
  first.click("Try again")
  expect first.is_visible(still_unsaved) and is_warned(first)
  second.reload()
  expect finalists(second).has("U")
}

test "a real favorite that's entered beside the made-up stock isn't reset without a word" {
  tab = open_tab("/")
  tab.click("Edit the favorite")
  tab.type("Name", "Rosa")
  expect tab.has_text(css("dialog"), "goes with the made-up stock")
  tab.click("Save")
  tab.click("reset it")
  expect tab.has_text(css("dialog"), "favorite")
}

test "a reset's question names each part of the workshop that it erases" {
  tab = open_tab("/")
  begin_billet(tab, "Mine")
  tab.click("Save")
  tab.click("Edit the favorite")
  tab.type("Name", "Rosa")
  tab.click("Save")
  tab.click("Viola")
  set_aside_in(tab, "VF-03")
  add_instrument(tab, "Anna")

  // These are all of its fields, so one that's added has to be thought about here.
  before = made_up_as_saved(tab)
  expect json.parse(json.encode(before)).root().entries().list().map(it => "{it.name}")
    == ["stet_version", "stock", "instruments", "ties", "trim", "tools"]

  tab.click("reset it")
  question = tab.texts(css("dialog"))[0]
  tab.click("Reset")
  after = made_up_as_saved(tab)
  expect question.contains("billets") == (after.stock != before.stock)
  expect question.contains("instruments") == (after.instruments.size != before.instruments.size)
  expect question.contains("set aside") == (after.ties != before.ties)
  (was, now) = (before.instruments.value_at(0), after.instruments.value_at(0))
  expect question.contains("favorite") == (now.favorite != was.favorite)
  expect question.contains("settings") == (after.request_for(now) != before.request_for(was))
}

fn made_up_as_saved(tab: BrowserTab) -> Workshop {
  json.decode_saved<Workshop>(
    tab.stored(:local, "made-up workshop") else panic("it has been changed")
  )
}

test "a tab that can't save after another has is told a way out, which keeps both tabs' billets" {
  (first, second) = (open_tab("/"), open_tab("/"))
  for tab in [first, second] { tab.click("My stock") }
  first.set_storage_full(true)
  begin_billet(first, "T")
  first.click("Save")
  first.set_storage_full(false)
  begin_billet(second, "U")
  second.click("Save")
  first.click("Try again")
  expect first.is_visible(still_unsaved)

  first.click("Stock")
  first.click("Export as CSV")
  exported = first.downloads()[0].text()
  first.reload()
  first.click("Stock")
  import_text(first, exported)
  expect first.texts(css("tbody .name")) == ["T", "U"] and not is_warned(first)
}

// This is as the page wrote it before there were instruments, but for the spaces.
const saved_before_instruments = """
  \{"stock":\{"by_name":\{
    "A":\{"name":"A","form":"wedge","origin":"","cut_on":"2015-01-01","readings":[["length",450.000],["width",130.000],["thick_edge",50.000],["thin_edge",25.000],["strip_length",300.000],["strip_width",25.000],["strip_thickness",3.000],["strip_weight",8.200],["strip_pitch",193.000]]},
    "B":\{"name":"B","form":"wedge","origin":"","cut_on":"2015-01-01","readings":[["length",450.000],["width",130.000],["thick_edge",50.000],["thin_edge",25.000],["strip_length",300.000],["strip_width",25.000],["strip_thickness",3.000],["strip_weight",8.450],["strip_pitch",193.000]]},
    "C":\{"name":"C","form":"wedge","origin":"","cut_on":"2020-01-01","readings":[["length",450.000],["width",130.000],["thick_edge",50.000],["thin_edge",25.000],["strip_length",300.000],["strip_width",25.000],["strip_thickness",3.000],["strip_weight",8.700],["strip_pitch",193.000]]}}},
  "favorite":\{"name":"","source":"figures","readings":[["top_length",356.000],["top_width",208.000],["top_thickness",2.800],["top_weight",64.000],["density",385.000],["stiffness",12.200]]},
  "request":\{"outline":\{"length":356.000,"width":208.000,"arch":15.500,"rim":4.000},"trim":\{"ends":10.000,"edges":3.000,"faces":1.000,"kerf":2.000},"years":5,"tools":\{"ruler":0.500,"calipers":0.050,"scale":0.050,"tuner":1.000}}}
  """

test "a workshop from before there were instruments has every answer as it was" {
  tab = open_blank_tab()
  tab.store(:local, "own workshop", saved_before_instruments)
  tab.visit("/")
  expect tab.texts(css(".instrument-switch option")) == ["Instrument 1"]
  expect weights(tab) == ["A 61.7 g 60.9–62.5", "B 62.9 g 62.1–63.7", "C 64.2 g 63.3–65.0"]
  expect tab.texts(css(".finalist .call"))[1] == "Too close to call with A and C"
  expect tab.texts(css(".alike strong")) == ["C"]
}
