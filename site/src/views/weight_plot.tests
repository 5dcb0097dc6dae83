// The figures in the page tests were worked out apart from this code, from closed formulas.
import test_tabs { BoundingBox, BrowserTab, css, open_tab }
import ./helpers {
  add_like_offcut, change_billet, change_favorite, open_with_offcut, open_with_twelve, set_aside_in,
}

with test_tabs

test "the finalists are listed lightest first, with their figures" {
  tab = open_tab("/")
  expect tab.texts(css(".finalist .name"))
    == ["VF-03", "VF-07", "BC-02", "BG-01", "BG-04", "RI-12", "RI-14", "LA-08", "CA-21"]
  expect tab.texts(css(".finalist .weight b")).join(", ")
    == "59.4 g, 60.1 g, 62.3 g, 64.5 g, 64.9 g, 66.3 g, 69.2 g, 71.9 g, 72.6 g"
  expect tab.texts(css(".finalist .weight small"))[..3] == ["58.7–60.2", "59.3–60.9", "61.4–63.1"]
  expect tab.texts(css(".finalist .thickness b"))[1..3] == ["2.80 mm", "3.04 mm"]
  expect tab.texts(css(".finalist .thickness small"))[..3]
    == ["2.77–2.92", "2.73–2.88", "2.96–3.12"]
}

test "the finalists whose ranges overlap are marked, and the rest aren't" {
  tab = open_tab("/")
  expect tab.texts(css(".finalist .call")) == [
    "Too close to call with VF-07",
    "Too close to call with VF-03",
    "Clear of the others",
    "Too close to call with BG-04",
    "Too close to call with BG-01 and RI-12",
    "Too close to call with BG-04",
    "Clear of the others",
    "Too close to call with CA-21",
    "Too close to call with LA-08",
  ]
  expect tab.texts(css(".finalist:not(.too-close) .name")) == ["BC-02", "RI-14"]
}

test "the list folds to its first twelve, and a sheet names the first twenty of its close calls" {
  names = List.filled_by(22, i => "T{(i + 1).zero_pad(2)}")
  tab = helpers.open_with_import(names.map(name => helpers.wedge_row(name)))
  tab.click("Shortlist")
  expect helpers.finalists(tab) == names[..12]
  tab.click("Show all 22 finalists")
  expect helpers.finalists(tab) == names
  tab.click("Show only the first 12")
  expect helpers.finalists(tab) == names[..12]
  helpers.open_sheet(tab, "T01")
  expect tab.texts(css(".outcome"))
    == ["Number 1 of 22. Too close to call with {names[1..21].join(", ")} and 1 more."]
}

test "a bar, its dot and the favorite's line stand at their weights on the axis" {
  tab = open_tab("/")
  expect tab.texts(css(".ticks .track span"))
    == ["58", "60", "62", "64", "66", "68", "70", "72", "74"]
  track = tab.bounding_box(css(".finalist:nth-child(7) .track"))
  bar = tab.bounding_box(css(".finalist:nth-child(7) .bar"))
  dot = tab.bounding_box(css(".finalist:nth-child(7) .dot"))
  line = tab.bounding_box(css(".finalist:nth-child(7) .favorite"))
  places = [bar.x, bar.x + bar.width, dot.x + dot.width / 2.0, line.x + line.width / 2.0]
  expect places.map(x => (58.0 + 16.0 * (x - track.x) / track.width).to_fixed(1))
    == ["68.3", "70.1", "69.2", "64.0"]

  tab.hover(css(".finalist:nth-child(7)"))
  band = tab.bounding_box(css(".finalist:nth-child(1) .band"))
  expect (band.x, band.width) == (bar.x, bar.width)
}

test "the favorite's strip has a labeled band, and one note of how far it could move the weights" {
  tab = open_with_offcut()
  add_like_offcut(tab, "A", [("Strip thickness", "3.05")])
  add_like_offcut(tab, "D", [("Strip weight", "8.45"), ("Ringing pitch", "199")])
  expect tab.texts(css(".flag")) == ["Rosa 64.0 g", "Its strip: 63.2–64.8 g"]
  expect tab.texts(css(".own-note")) == [
    "The dotted band, 63.2–64.8 g, is the range that the strip of Rosa would get as a billet. That strip's error could move every weight by up to 1.3%. It moves them all by the same share, so it never makes a close call.",
  ]
  expect tab.count(css(".finalist .own-band")) == 2
}

test "her band stands at its weights, on an axis that has room for all of it" {
  tab = open_with_offcut()
  add_like_offcut(tab, "D", [("Strip weight", "8.45"), ("Ringing pitch", "199")])
  ticks = tab.texts(css(".ticks .track span"))
  expect (ticks[0], ticks[ticks.size - 1]) == ("60.5", "65.0")
  track = tab.bounding_box(css(".finalist .track"))
  band = tab.bounding_box(css(".finalist .own-band"))
  ends = [band.x, band.x + band.width].map(x => 60.5 + 4.5 * (x - track.x) / track.width)
  expect ends.map(it => it.to_fixed(1)) == ["63.2", "64.8"]
}

test "her band's label fits a phone, at either end of the axis" {
  tab = open_with_offcut()
  add_like_offcut(tab, "A", [("Strip weight", each("2", "30"))])
  tab.resize(360, 740)
  label = tab.bounding_box(css(".own-heading .flag"))
  expect label.x >= 0.0 and label.x + label.width <= 360.0
  expect not tab.overflows_horizontally(css("html"))
}

// Upright letter paper has about 740 pixels between its margins.
fn in_each_window(tab: BrowserTab, widths: [Int], check: fn()) {
  for width in widths {
    tab.resize(width, 800)
    check()
  }

  tab.resize(740, 980)
  tab.set_printing(true)
  check()
  tab.set_printing(false)
}

const usual_widths = [320, 390, 744, 1120, 1280]
const card = ".panel:has(.plot)"

fn is_inside(inner: BoundingBox, outer: BoundingBox) -> Bool {
  outer.x <= inner.x and inner.x + inner.width <= outer.x + outer.width
}

test "the favorite's label shows its whole weight, inside the card and clear of the headings" {
  set_time_limit(120s)
  tab = open_with_twelve(lightest: each(8.2, 9.2))
  change_favorite(tab, [("Name", each("Kreisler Guarneri", "Guarneri del Gesù Lord Wilton 1742"))])
  in_each_window(tab, usual_widths, () => {
    label = tab.bounding_box(css(".flag"))
    expect is_inside(label, tab.bounding_box(css(card)))
    expect not tab.overflows_horizontally(css("html"))
    expect not tab.bounding_boxes(css(".heading > :not(.track)")).any(it => it.overlaps(label))

    weight = css(".flag *", text: "64.0 g")
    expect is_inside(tab.bounding_box(weight), label) and not tab.overflows_horizontally(weight)
    line = tab.bounding_box(css(".finalist:first-child .favorite"))
    expect label.x - 1.0 <= line.x + line.width / 2.0 <= label.x + label.width + 1.0
  })
}

// The favorite's own weight is about 64 g, but for its slips. `strips` are the weights of the
// billets' strips, of which 8.66 is a match.
data Scene { strips: List<Text>, favorite: List<(Text, Text)> = [] }

const unbroken = "GuarneriDelGesùLordWilton1742GuarneriDelGesùLordWilton1742"

const scenes: List<Scene> = [
  Scene { strips: ["8.66", "8.2", "8.45"] },
  Scene { strips: ["8.66", "14"], favorite: [("Name", unbroken)] },
  Scene { strips: ["2", "8.66"], favorite: [("Name", "Guarneri del Gesù Lord Wilton 1742")] },
  Scene { strips: ["8.66", "8.7"], favorite: [("Top weight", "640")] },
  Scene { strips: ["8.66", "8.2"], favorite: [("Top length", "0.356"), ("Top width", "0.208")] },
  Scene {
    strips: ["8.66", "10000"],
    favorite: [("Top length", "0.001"), ("Top width", "0.001"), ("Top weight", "10000")],
  },
]

// The first billet has a long name and is set aside, so that its row is as full as can be.
fn open_scene(scene: Scene) -> BrowserTab {
  tab = open_with_offcut()
  helpers.import_like_offcut(tab, scene.strips.map(it => "2.95,{it},193"))
  set_aside_in(tab, "No. 0")
  change_billet(tab, "No. 0", [("Name", unbroken)])
  change_favorite(tab, scene.favorite)
  tab
}

// Each plot is at its narrowest, or its widest, on one side or the other of a change in the layout.
const tight_widths = [320, 725, 726, 895, 896, 1089, 1090, 1600]

// Neighbors can share an edge, to within the browser's rounding.
fn shrunk(box: BoundingBox) -> BoundingBox {
  BoundingBox { ..box, width: box.width - 0.1, height: box.height - 0.1 }
}

// Reads each number's place off the bars, from the least weight of the first to the most of the
// last.
fn check_scale(tab: BrowserTab) {
  numbers = css(".ticks .track span")
  expect helpers.is_readable_scale(tab, numbers)

  bars = tab.bounding_boxes(css(".bar"))
  ends = tab.texts(css(".weight small")).join("–").split_text("–").filter_map(it => it.to_float())
  (left, right) = (bars[0].x, bars[bars.size - 1].x + bars[bars.size - 1].width)
  pixels_per_gram = (right - left) / (ends[ends.size - 1] - ends[0])
  grams = tab.texts(numbers).filter_map(it => it.to_float())
  for at, box in tab.bounding_boxes(numbers) {
    expect (box.x + box.width / 2.0).is_near(left + (grams[at] - ends[0]) * pixels_per_gram, 1.0)
  }
}

test "no text on the weight plot covers other text or leaves its card, and its scale is true" {
  set_time_limit(120s)
  tab = open_scene(each(scenes))
  texts = "{card} :not(:empty, :has(*))"
  in_each_window(tab, tight_widths, () => {
    (frame, boxes) = (tab.bounding_box(css(card)), tab.bounding_boxes(css(texts)).map(shrunk))
    for at, box in boxes {
      expect is_inside(box, frame) and not boxes[..at].any(it => it.overlaps(box))
    }

    // Text stays in its box, and only the favorite's name may be cut short.
    expect not tab.overflows_horizontally(css("{texts}:not(.flag .name)"))
    expect not tab.overflows_horizontally(css("html"))
    check_scale(tab)
  })
}

test "the scale of the twelve has room between its numbers, in any window and on paper" {
  set_time_limit(120s)
  tab = open_with_twelve()
  in_each_window(tab, usual_widths, () => {
    expect helpers.is_readable_scale(tab, css(".ticks .track span"))
    unit = tab.bounding_box(css(".ticks .unit"))
    expect not tab.bounding_boxes(css(".ticks .track span")).any(it => it.overlaps(unit))
    expect tab.texts(css(".finalist .weight"))[0] == "61.7 g 60.9–62.5"
  })
}
