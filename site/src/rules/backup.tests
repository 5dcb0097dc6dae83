import ./defaults { first_id }
import ./helpers { anna_and_ben, day }

// A went into Anna, and B is set aside for Ben.
fn sample() -> Workshop {
  var made = anna_and_ben()
  (a, b) = (made.stock.by_name["A"], made.stock.by_name["B"])
  made.set_aside(a, first_id, none, day("2027-03-01"))
  made.mark_used(a, first_id)
  made.set_aside(b, "ben", none, day("2027-03-01"))
  made
}

test "a backup reads back as it was, however it's spaced" {
  text = write(sample())
  expect read(each(text, json.pretty(text), "\u{feff}{text}\r\n", text.replace(".000", "")))
    == sample()
}

test "a backup that's cut off anywhere is refused" {
  text = write(sample())
  for size in 0..text.size { expect read(text.first_bytes(size)) fails BadFile { .. } }
}

test "a backup that's damaged, or breaks a rule, is refused with the reason" {
  b_for_ben = `"B":{"set_aside":"ben"}`
  (from, to, why) = each(
    (`"name":"Ben"`, `"name":"Anna"`, "Two instruments are called Anna."),
    (`"name":"Ben"`, `"name":" "`, "An instrument's name can't be blank"),
    (`"name":"Ben"`, `"name":"Anna "`, "or begin or end with a space"),
    (b_for_ben, `"B":{"set_aside":"bob"}`, "B is set aside for an instrument that isn't there."),
    (b_for_ben, `"B":{"used":"bob"}`, "B is used for an instrument that isn't there."),
    (b_for_ben, `"D":{"set_aside":"ben"}`, "D is set aside or used, but isn't in its stock."),
    (b_for_ben, b_for_ben + `,"C":{"set_aside":"ben"}`, "Ben has two billets set aside."),
    (b_for_ben, b_for_ben + `,"B":{"set_aside":"first"}`, "ties.B: appears twice"),
    (`"ties"`, `"tise"`, "It's damaged, or isn't a backup"),
    (`"name":"C"`, `"name":"A"`, "It's damaged, or isn't a backup"),
    (`"C"`, `" "`, "A billet's name is blank"),
    (`"ben"`, `""`, "Ben has no id."),
    ("2015-01-01", "0015-01-01", "B was cut before 1500."),
    ("2015-01-01", "1499", "B.cut_on: must be a date or a year"),
    ("2015-01-01", "2015-01", "B.cut_on: must be a date or a year"),
    ("8.450", "-8.450", "stock.by_name.B.readings"),
    (`"years":10`, `"years":51`, "instruments.ben.years"),
    (`"thin_edge"`, `"density"`, "A has a measurement that isn't a billet's."),
    (`"top_length"`, `"length"`, "The favorite of Anna has a measurement that's a billet's."),
    (`"source":"figures",`, "", "a part is missing or repeated."),
    (`"thin_edge"`, `"thick_edge"`, "It's damaged"),
  )

  expect read(write(sample()).replace(from, to)) fails BadFile { why: said } and said.contains(why)
}

test "a file that has no workshop in it isn't taken for an empty one" {
  text = each("", `{}`, "[]", "name,form\nA,wedge", `{"stock":{}}`, json.encode(sample()))
  expect read(text) fails BadFile { .. }
}

// Makers keep these files for years, so every later version has to restore this one.
const first_format = `{"stock":{"by_name":{"A":{"name":"A","form":"pair","origin":"Risoux","cut_on":"2015-01-01","readings":[["length",450.500]]},"B":{"name":"B","form":"wedge","origin":"","readings":[]}}},"instruments":{"first":{"name":"Anna","favorite":{"name":"Rosa","source":"offcut","readings":[["top_weight",64.000]]},"outline":{"length":356.000,"width":208.000,"arch":15.500,"rim":4.000},"years":7}},"ties":{"A":{"set_aside":"first"},"B":{"used_for_deleted":"Ben"}},"trim":{"ends":10.000,"edges":3.000,"faces":1.000,"kerf":2.000},"tools":{"ruler":0.500,"calipers":0.050,"scale":0.200,"tuner":1.000}}`

test "a backup in the first format can be restored" {
  found = read(first_format)
  expect found.hold_on("A") == some(:spoken_for("Anna"))
    and found.hold_on("B") == some(:used("Ben"))
  expect found.instruments[first_id].years == 7 and found.tools.scale == 0.2
  expect found.stock.by_name["A"].readings[:length] == 450.5
}
