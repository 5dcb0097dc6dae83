import test_tabs { BrowserTab, css, open_tab }
import ./helpers { add_like_offcut, fill, import_like_offcut, open_with_offcut }

with test_tabs

// Reads a mark's density and stiffness off the map, which runs from 320 to 460 and from 8 to 16.
fn position_of(tab: BrowserTab, target: Str) -> Text {
  (field, mark) = (tab.bounding_box(css(".map .field")), tab.bounding_box(target))
  density = 320.0 + 140.0 * (mark.x + mark.width / 2.0 - field.x) / field.width
  stiffness = 16.0 - 8.0 * (mark.y + mark.height / 2.0 - field.y) / field.height
  "{density.to_fixed(0)}, {stiffness.to_fixed(1)}"
}

test "each mark stands at its wood's density and stiffness" {
  tab = open_tab("/")
  expect tab.texts(css(".map .x")).join(" ") == "320 340 360 380 400 420 440 460"
  expect tab.texts(css(".map .y")).join(" ") == "8 9 10 11 12 13 14 15 16"
  expect position_of(tab, css(".point", text: "5")) == "412, 14.3"
  expect position_of(tab, css(".star")) == "385, 12.2"

  // At 320 kg/m³, the same weight needs 12.2 × (320 / 385)³ = 7.005 GPa, which is below the map.
  expect tab.attribute(css(".same-weight"), "points") is some(curve) and curve.contains(",112.43 2")
}

test "a mark opens its billet" {
  tab = open_tab("/")
  tab.click("BG-04: 412 kg/m³, 14.3 GPa")
  expect tab.texts(css("dialog h2")) == ["BG-04"]
}

fn numbers(tab: BrowserTab, selector: Str, names: [Str]) -> List<Text> {
  names.map(
    name => (tab.attribute(css(selector), name)?.to_float() else panic("it's a number")).to_fixed(1)
  )
}

fn cross_ends(tab: BrowserTab, line: Int, names: [Str]) -> List<Text> {
  numbers(tab, ".map line:nth-child({line} of .error)", names)
}

test "a cross spans its wood's ranges" {
  // BG-04 is 401 to 423 kg/m³ on an axis of 320 to 460, and 13.2 to 15.4 GPa, counted down from 16.
  tab = open_tab("/")
  expect cross_ends(tab, 9, ["x1", "x2"]) == ["57.9", "73.6"]
  expect cross_ends(tab, 10, ["y1", "y2"]) == ["35.0", "7.5"]
}

test "the favorite's strip has bars, and a box that meets a match's where their bars don't" {
  tab = open_with_offcut()
  add_like_offcut(tab, "A", [("Strip thickness", "3.05")])
  expect tab.texts(css(".map .x")).join(" ") == "365 370 375 380 385 390 395 400 405"
  expect tab.texts(css(".map .y")).join(" ") == "10.5 11.0 11.5 12.0 12.5 13.0 13.5 14.0"

  // Hers are 381 to 402 and 11.9 to 13.9, and A's are 368 to 389 and 10.8 to 12.5.
  expect numbers(tab, ".own line:nth-child(1 of .error)", ["x1", "x2"]) == ["40.0", "92.5"]
  expect numbers(tab, ".own line:nth-child(2 of .error)", ["y1", "y2"]) == ["60.0", "2.9"]
  sides: [Str] = ["x", "y", "width", "height"]
  expect numbers(tab, ".own .span", sides) == ["40.0", "2.9", "52.5", "57.1"]
  expect numbers(tab, "svg > .span", sides) == ["7.5", "42.9", "52.5", "48.6"]

  // At 365 kg/m³, a top of 63.2 g needs 10.815 GPa, and one of 64.8 g needs 10.034.
  edges = [1, 2].map(it => tab.attribute(css(".band-edge:nth-child({it})"), "points") else "")
  expect edges[0].contains(",90.99 2") and edges[1].contains(",113.32 2")
}

test "a match past the first twelve keeps its bars, where any other is only a dot" {
  tab = open_with_offcut()
  import_like_offcut(tab, List.filled_by(14, i => if i < 13 {
    "2.95,7,193"
  } else {
    "2.95,8.66,193"
  }))

  expect tab.count(css(".point.minor")) == 2 and tab.texts(css(".alike strong")) == ["No. 13"]
  expect tab.count(css("svg > .error")) == 26 and tab.count(css("svg > .span")) == 13
  expect tab.has_text(css("main"), "are only dots. A match among them keeps its bars.")
}

test "an absurd favorite is drawn without a panic" {
  tab = open_with_offcut()
  add_like_offcut(tab, "A", [])
  tab.click("Edit the favorite")
  fill(
    tab,
    each(
      [("Top weight", "0.001"), ("Strip weight", "0.051")],
      [("Strip thickness", "0.051"), ("Ringing pitch", "10000")],
      [("Strip length", "0.501"), ("Ringing pitch", "1.001")],
    ),
  )
  tab.click("Save")
  expect not tab.screen().contains("NaN")
  expect tab.count(css(".map .own .span")) == 1 and tab.count(css(".map [points*=NaN]")) == 0
}
