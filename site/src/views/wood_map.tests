import test_tabs { BrowserTab, css, open_tab }

with test_tabs

// Reads a mark's density and stiffness off the map, which runs from 320 to 460 and from 8 to 16.
fn position_of(tab: BrowserTab, target: Str) -> Text {
  (field, mark) = (tab.bounding_box(css(".map .field")), tab.bounding_box(target))
  density = 320.0 + 140.0 * (mark.x + mark.width / 2.0 - field.x) / field.width
  stiffness = 16.0 - 8.0 * (mark.y + mark.height / 2.0 - field.y) / field.height
  "{density.to_fixed(0)}, {stiffness.to_fixed(1)}"
}

test "each mark stands at its wood's density and stiffness" {
  tab = open_tab("/")
  expect tab.texts(css(".map .x")).join(" ") == "320 340 360 380 400 420 440 460"
  expect tab.texts(css(".map .y")).join(" ") == "8 9 10 11 12 13 14 15 16"
  expect position_of(tab, css(".point", text: "5")) == "412, 14.3"
  expect position_of(tab, css(".star")) == "385, 12.2"

  // At 320 kg/m³, the same weight needs 12.2 × (320 / 385)³ = 7.005 GPa, which is below the map.
  expect tab.attribute(css(".same-weight"), "points") is some(curve) and curve.contains(",112.43 2")
}

test "a mark opens its billet" {
  tab = open_tab("/")
  tab.click("BG-04: 412 kg/m³, 14.3 GPa")
  expect tab.texts(css("dialog h2")) == ["BG-04"]
}

fn cross_ends(tab: BrowserTab, line: Int, names: [Str]) -> List<Text> {
  target = css(".map line:nth-child({line} of .error)")
  names.map(
    name => (tab.attribute(target, name)?.to_float() else panic("it's a number")).to_fixed(1)
  )
}

test "a cross spans its wood's ranges" {
  // BG-04 is 401 to 423 kg/m³ on an axis of 320 to 460, and 13.2 to 15.4 GPa, counted down from 16.
  tab = open_tab("/")
  expect cross_ends(tab, 9, ["x1", "x2"]) == ["57.9", "73.6"]
  expect cross_ends(tab, 10, ["y1", "y2"]) == ["35.0", "7.5"]
}
