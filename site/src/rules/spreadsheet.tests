import ./cautions { Lines }
import ./helpers { day, good_billet }
import ./made_up { made_up_workshop }

fn refusal(text: Str) -> Text {
  _ = read(text) catch problem { return problem.why }
  "It was read."
}

test "a stock reads back as it was written, gaps and all" {
  stock = made_up_workshop(day("2026-06-15")).stock.by_name.values()
  expect read(write(stock)) == Contents { billets: stock }
}

test "any name reads back" (typed: Text) {
  billet = good_billet(unicode.trim("{typed}1"))
  expect read(write([billet])).billets == [billet]
}

test "names that a spreadsheet would run or convert read back" {
  stock = ["=SUM(A1)", "007", "3-4", "a, \"b\"; c", "'x"].map(name => good_billet(name))
  expect read(write(stock)).billets == stock and write(stock).contains("'=SUM")
}

test "a European sheet is read, and columns that aren't known are named" {
  found = read("Name;Form;Strip weight g;Pitch\nA;Pair;8,5;190\n;;;\n")
  expect found.cautions.unread_columns == ["pitch"] and found.billets.size == 1
  expect found.billets[0].form == :pair and found.billets[0].cut_on is none
  expect found.billets[0].readings.keys() == [:strip_weight]
    and found.billets[0].readings.get(:strip_weight) == 8.5
}

test "a bad file is refused, with the place to mend" {
  expect refusal("name,form,length_mm\nA,wedge,450\nB,wedge,0")
    == "Line 3, length_mm: It has to be more than 0."
  expect refusal("name,form\nA,wedge\nA,pair") == "Line 3, name: A is in the file twice."
  expect refusal("name,form\nA,") == "Line 2, form: It has to be wedge, pair or one_piece."
  expect refusal("name,form\n,wedge") == "Line 2, name: Every billet needs a name."
  expect refusal("name,form\n") == "It has no billets in it."
  expect refusal("a,b\n1,2") == "Its first row needs the headings “name” and “form”."
  expect refusal("name,form\n\"A,wedge").starts_with("It isn't a CSV file")
}

test "part of a date isn't completed" {
  for date in ["2015-03", "3/4/15", "0024-01-01"] {
    expect refusal("name,form,cut_on\nA,wedge,{date}").starts_with("Line 2, cut_on")
  }
}

test "any readings come back in their own columns, and any gaps stay gaps" (
  form: Form,
  values: [readings.Reading?; 9],
) {
  var billet = Billet { name: "A", form }
  for i, measure in billet_measures {
    if values[i] is some(value) { billet.readings[measure] = value }
  }

  expect read(write([billet])).billets == [billet]
}

test "each heading is read as the measure that it names" {
  found = read(
    "ringing,strip_pitch_hz,strip_weight_g,strip_thickness_mm,strip_width_mm,strip_length_mm,"
      + "thin_edge_mm,thick_edge_mm,width_mm,length_mm,cut_on,form,name\n"
      + "1,188,9,3,25,300,22,48,125,450,2015-01-01,wedge,A"
  )
  expect found
    == Contents { billets: [good_billet("A")], cautions: Cautions { unread_columns: ["ringing"] } }
}

test "an entry under no heading isn't dropped in silence" {
  expect read("name,form,strip_weight_g,,\nA,wedge,8,,\nB,wedge,8,5,").cautions.unread_columns
    == ["column 4"]
  expect read("name,form,strip_weight_g,,\nA,wedge,8,, ").cautions.unread_columns.is_empty()
}

test "an export reads back when an origin has several lines with semicolons" {
  origin = "Ciresa; Tesero\nlot 3; shelf 2"
  stock = ["A", "B"].map(name => Billet { ..good_billet(name), origin })
  expect read(write(stock)).billets == stock
}

// Random text seldom has the characters that mean something to a CSV file or a spreadsheet.
const awkward = ",;\t|\n\r\"'\\=+-@0 x"

fn awkward_text(picks: [u8]) -> Text {
  picks.map(pick => "{Char(awkward[Int(pick) % awkward.size])}").join("")
}

test "every export reads back, whatever is in its names and origins" (
  name: List<u8>,
  origin_line: List<u8>,
) {
  line = awkward_text(origin_line)
  for count in [1, 3] {
    stock = List.filled_by(count, i => Billet {
      ..good_billet(unicode.trim("{awkward_text(name)}{i}")),
      origin: unicode.trim(List.filled(count, line).join("\n")),
    })

    found = read(write(stock))
    joined_rows = found.cautions.joined_rows
    expect found == Contents { billets: stock, cautions: Cautions { joined_rows } }
    expect joined_rows.size
      == stock.count(it => (it.name + it.origin).bytes.any(byte => byte is '\n' | '\r'))
  }
}

test "a sheet may have any of the usual separators and line endings" {
  (separator, ending) = (each(",", ";", "\t", "|"), each("\n", "\r\n", "\r"))
  text = "\u{feff}\"Name\",Form,Length mm\nA,pair,450\nB,wedge,\n"
  found = read(text.replace(",", separator).replace("\n", ending))
  expect found.billets.map(it => it.readings.get(:length) == 450) == [true, false]
}

// A number as a spreadsheet shows it, with `marks` for its thousands and its decimals.
fn formatted(number: readings.Reading, marks: (Str, Str)) -> Text {
  (whole, decimals) = (number.units / 1000, number.units % 1000)
  digits = if whole < 1000 {
    "{whole}"
  } else {
    "{whole / 1000}{marks.0}{(whole % 1000).zero_pad(3)}"
  }

  if decimals == 0 {
    digits
  } else {
    "{digits}{marks.1}{plain(readings.Number.units(decimals))[2..]}"
  }
}

type Figure = whole(Whole) | hundredths(Whole) | thousandths(Whole)
type Whole = Int where 1 <= it <= 9999

fn Figure.reading(self) -> readings.Reading {
  match self {
    :whole(count) => readings.Number.units(count * 1000)
    :hundredths(count) => readings.Number.units(count * 10)
    :thousandths(count) => readings.Number.units(count)
  }
}

test "however a country writes its numbers, each is read as it was meant, refused or asked about" (
  figures: [Figure; 3],
) {
  meant = figures.map(it => it.reading())
  for marks in [("", "."), ("", ","), (",", "."), (".", ","), (" ", ",")] {
    for separator in [",", ";", "\t"] {
      cells = meant.map(it => formatted(it, marks))
      var text = "name,form,length_mm\n".replace(",", separator)
      for i, entry in cells { text.add("{i}{separator}wedge{separator}\"{entry}\"\n") }
      found = read(text) catch _ {
        expect marks != ("", ".")
        continue
      }

      for i, billet in found.billets {
        expect billet.readings.get(:length) == meant[i]
          or found.cautions.unclear_points.has(cells[i])
      }
    }
  }
}

test "three decimals raise no question in a sheet that plainly has decimal points" {
  headings = "name;form;strip_thickness_mm;strip_weight_g;length_mm\n"
  expect read("{headings}A;pair;2.987;8.5;450").cautions.unclear_points.is_empty()
  expect read("{headings}A;pair;2.987;8.5;450,5").cautions.unclear_points == ["2.987"]
}

test "a year alone is written as that year, and reads back" (year: cutting.Year) {
  billet = Billet { ..good_billet("A"), cut_on: :in_year(year) }
  expect write([billet]).contains(",wedge,{year},") and read(write([billet])).billets == [billet]
}

// What she may type for a row. `#` stands for its number, which is both its name and its weight.
table Typing      | text: Str                         | is_stray: Bool {
  plain           | "#,Fiemme,wedge,#,"               | false
  inches          | "#,\"18\"\" log, dry\",wedge,#,"  | false
  long_origin     | "#,\"Fiemme\n\nlot 4\",wedge,#,"  | false
  long_cells      | "#,\"Fiemme\n\",wedge,#,\"a\nb\"" | false
  blank_line      | ""                                | false
  long_blank      | ",,,,\"\n\""                      | false
  ditto_in_name   | "\",Fiemme,wedge,#,"              | true
  ditto_in_origin | "#,\",wedge,#,"                   | true
  ditto_in_notes  | "#,Fiemme,wedge,#,\""             | true
}

// A row goes on to the next line for as long as a quotation mark is open.
fn long_rows(lines: [Str]) -> List<Lines> {
  var found = List<Lines>(), first = 1, marks = 0
  for at, line in lines {
    marks += line.bytes.count(it => it == '"')
    if marks % 2 == 1 { continue }
    if first <= at { found.push(Lines { first, last: at + 1 }) }
    first = at + 2
  }

  found
}

fn check_typed(last_heading: Str, rows: [Typing], ending: Str) {
  var text = "name,origin,form,strip_weight_g,{last_heading}\n", starts = List<Int>()
  for at, row in rows {
    starts.push(text.lines().size + 1)
    text.add("{row.text.replace("#", "{at + 1}")}\n")
  }

  found = read(text.replace("\n", ending)) catch _ {
    expect last_heading == "\""
      or rows.any(it => it.is_stray)
      or not rows.any(it => it.text.has('#'))
    return
  }

  expect found.cautions.joined_rows == long_rows(text.lines())

  // Each billet arrives with its own strip, unless its line is one that she's asked about.
  for at, row in rows {
    expect not row.text.has('#')
      or found.cautions.joined_rows.any(it => it.first <= starts[at] <= it.last)
      or found.billets.any(
        it => it.name == "{at + 1}" and it.readings.get(:strip_weight).map(plain) == it.name
      )
  }
}

test "however a file is typed, it's refused, or just the lines that are joined are named" {
  (last_heading, ending) = (each("notes", "\"", "\"my\nnotes\""), each("\n", "\r\n", "\r"))
  for first in Typing.all {
    for second in Typing.all {
      for third in Typing.all {
        check_typed(last_heading, [first, second, third, :plain], ending)
      }
    }
  }
}

test "a cell's line ends count alike, whether or not they're those of the file" {
  (ending, in_cell) = (each("\n", "\r\n", "\r"), each("\n", "\r\n", "\r", "\r\r\n"))
  text = "\nname,form,origin\nA,pair,\"a#b\"\n\nB,pair,\"a#b#c\"\n"
  expect read(text.replace("\n", ending).replace("#", in_cell)).cautions.joined_rows
    == [Lines { first: 3, last: 4 }, Lines { first: 6, last: 8 }]
}
