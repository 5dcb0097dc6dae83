import test_tabs { BrowserTab, css, open_tab }
import ./helpers { add_like_offcut, fill, import_like_offcut, open_with_twelve, open_with_offcut }

with test_tabs

// Reads a mark's density and stiffness off the map, which runs from 320 to 460 and from 8 to 16.
fn position_of(tab: BrowserTab, target: Str) -> Text {
  (field, mark) = (tab.bounding_box(css(".map .field")), tab.bounding_box(target))
  density = 320.0 + 140.0 * (mark.x + mark.width / 2.0 - field.x) / field.width
  stiffness = 16.0 - 8.0 * (mark.y + mark.height / 2.0 - field.y) / field.height
  "{density.to_fixed(0)}, {stiffness.to_fixed(1)}"
}

test "each mark stands at its wood's density and stiffness" {
  tab = open_tab("/")
  expect tab.texts(css(".map .x")).join(" ") == "320 340 360 380 400 420 440 460"
  expect tab.texts(css(".map .y")).join(" ") == "8 9 10 11 12 13 14 15 16"
  expect position_of(tab, css(".point", text: "5")) == "412, 14.3"
  expect position_of(tab, css(".favorite-ring")) == "385, 12.2"

  // At 320 kg/m³, the same weight needs 12.2 × (320 / 385)³ = 7.005 GPa, which is below the map.
  expect tab.attribute(css(".same-weight"), "points") is some(curve) and curve.contains(",112.43 2")
}

test "a mark opens its billet" {
  tab = open_tab("/")
  tab.click("BG-04: 412 kg/m³, 14.3 GPa")
  expect tab.texts(css("dialog h2")) == ["BG-04"]
}

fn numbers(tab: BrowserTab, selector: Str, names: [Str]) -> List<Text> {
  names.map(
    name => (tab.attribute(css(selector), name)?.to_float() else panic("it's a number")).to_fixed(1)
  )
}

fn cross_ends(tab: BrowserTab, line: Int, names: [Str]) -> List<Text> {
  numbers(tab, ".map line:nth-child({line} of .error)", names)
}

test "a cross spans its wood's ranges" {
  // BG-04 is 401 to 423 kg/m³ on an axis of 320 to 460, and 13.2 to 15.4 GPa, counted down from 16.
  tab = open_tab("/")
  expect cross_ends(tab, 9, ["x1", "x2"]) == ["57.9", "73.6"]
  expect cross_ends(tab, 10, ["y1", "y2"]) == ["35.0", "7.5"]
}

test "the favorite's strip has bars, and a box that meets a match's where their bars don't" {
  tab = open_with_offcut()
  add_like_offcut(tab, "A", [("Strip thickness", "3.05")])
  expect tab.texts(css(".map .x")).join(" ") == "365 370 375 380 385 390 395 400 405"
  expect tab.texts(css(".map .y")).join(" ") == "10.5 11.0 11.5 12.0 12.5 13.0 13.5 14.0"

  // Hers are 381 to 402 and 11.9 to 13.9, and A's are 368 to 389 and 10.8 to 12.5.
  expect numbers(tab, ".own line:nth-child(1 of .error)", ["x1", "x2"]) == ["40.0", "92.5"]
  expect numbers(tab, ".own line:nth-child(2 of .error)", ["y1", "y2"]) == ["60.0", "2.9"]
  sides: [Str] = ["x", "y", "width", "height"]
  expect numbers(tab, ".own .span", sides) == ["40.0", "2.9", "52.5", "57.1"]
  expect numbers(tab, "svg > .span", sides) == ["7.5", "42.9", "52.5", "48.6"]

  // At 365 kg/m³, a top of 63.2 g needs 10.815 GPa, and one of 64.8 g needs 10.034.
  edges = [1, 2].map(it => tab.attribute(css(".band-edge:nth-child({it})"), "points") else "")
  expect edges[0].contains(",90.99 2") and edges[1].contains(",113.32 2")
}

test "a match past the first twelve keeps its bars, where any other is only a dot" {
  tab = open_with_offcut()
  import_like_offcut(tab, List.filled_by(14, i => if i < 13 {
    "2.95,7,193"
  } else {
    "2.95,8.66,193"
  }))

  expect tab.count(css(".point.minor")) == 2 and tab.texts(css(".alike strong")) == ["No. 13"]
  expect tab.count(css("svg > .error")) == 26 and tab.count(css("svg > .span")) == 13
  expect tab.has_text(css("main"), "are only dots. A match among them keeps its bars.")
}

test "an absurd favorite is drawn without a panic" {
  tab = open_with_offcut()
  add_like_offcut(tab, "A", [])
  tab.click("Edit the favorite")
  fill(
    tab,
    each(
      [("Top weight", "0.001"), ("Strip weight", "0.051")],
      [("Strip thickness", "0.051"), ("Ringing pitch", "10000")],
      [("Strip length", "0.501"), ("Ringing pitch", "1.001")],
    ),
  )
  tab.click("Save")
  expect not tab.screen().contains("NaN")
  expect tab.count(css(".map .own .span")) == 1 and tab.count(css(".map [points*=NaN]")) == 0
}

fn open_with_eighty() -> BrowserTab {
  tab = open_with_offcut()
  import_like_offcut(
    tab,
    List.filled_by(
      80,
      i => "2.95,{(8.3 + F64(i * 37 % 80) * 0.02).to_fixed(2)},{175 + i * 11 % 23}",
    ),
  )
  tab
}

test "each of the twelve numbers and the favorite's name can be read, on any screen" {
  set_time_limit(120s)
  tab = if each(true, false) { open_with_twelve() } else { open_with_eighty() }

  // The map is narrow on a phone, and again at 896, where the controls move to its side.
  for width in [1280, 896, 390, 320] {
    tab.resize(width, 800)
    boxes = [tab.bounding_box(css(".favorite-name"))]
      + List.filled_by(12, i => tab.bounding_box(css(".point", text: "{i + 1}")))
    for at, box in boxes {
      expect 0.0 <= box.x and box.x + box.width <= F64(width)
      for other in boxes[..at] {
        expect box.x >= other.x + other.width
          or other.x >= box.x + box.width
          or box.y >= other.y + other.height
          or other.y >= box.y + box.height
      }
    }

    expect not tab.overflows_horizontally(css(".favorite-name"))
  }
}

fn middle_of(tab: BrowserTab, target: Str) -> (F64, F64) {
  (field, mark) = (tab.bounding_box(css(".map .field")), tab.bounding_box(target))
  (
    100.0 * (mark.x + mark.width / 2.0 - field.x) / field.width,
    100.0 * (mark.y + mark.height / 2.0 - field.y) / field.height,
  )
}

fn is_at(tab: BrowserTab, line: Str, end: Int, place: (F64, F64)) -> Bool {
  ends = numbers(tab, line, ["x{end}", "y{end}"]).filter_map(it => it.to_float())
  (ends[0] - place.0).abs() < 0.1 and (ends[1] - place.1).abs() < 0.1
}

test "a number that's moved has a line to a dot at its wood's true place" {
  set_time_limit(120s)
  tab = open_with_twelve()
  tab.resize(390, 800)
  expect tab.texts(css(".map .x")).join(" ") == "350 355 360 365 370 375 380 385"
  expect tab.texts(css(".map .y")).join(" ") == "10.5 11.0 11.5 12.0 12.5 13.0"
  for i in 0..12 {
    // A strip is 22.5 cm³, and one of 8.2 g is 11.56 GPa.
    weight = 8.2 + F64(i) * 0.02
    place = ((weight / 0.0225 - 350.0) / 0.35, (13.0 - 11.56 * weight / 8.2) / 0.025)
    dot = middle_of(tab, css(".dot[data-tip^='No. {i + 1}:']"))
    expect (dot.0 - place.0).abs() < 0.2 and (dot.1 - place.1).abs() < 0.2
    line = ".leader:has(+ .dot[data-tip^='No. {i + 1}:']) line"
    expect is_at(tab, line, 1, dot)
      and is_at(tab, line, 2, middle_of(tab, css(".point", text: "{i + 1}")))
  }

  tab.click(each(css(".point", text: "7"), css(".dot[data-tip^='No. 7:']")))
  expect tab.texts(css("dialog h2")) == ["No. 7"]
}

test "the scale of densities has room between its numbers on a phone, however long they are" {
  set_time_limit(120s)
  (lightest, density) = each((8.2, "385"), (23.0, "1130"), (200.0, "9800"))
  tab = open_with_twelve(lightest: lightest)
  helpers.change_favorite(tab, [("Density", density)])
  tab.resize(320, 800)
  expect helpers.is_readable_scale(tab, css(".map .x"))
}
