// The stock as a CSV file, with a row for each billet and a blank cell for what isn't measured.
import csv
import unicode
import ./billets { Billet, billet_measures }
import ./cautions { Cautions, Row }
import ./cutting { Cut, earliest_year }
import ./fit { Form }
import ./readings { Measure, Readings, plain }

pub data BadFile { why: Text }

pub data Contents { billets: List<Billet>, cautions: Cautions = Cautions {} }

fn heading(measure: Measure) -> Text { "{measure.name}_{measure.unit.lower_ascii()}" }

pub fn headings() -> List<Text> {
  ["name", "origin", "form", "cut_on"] + billet_measures.map(heading)
}

pub fn write(stock: [Billet]) -> Text {
  var sheet = csv.Writer.for_people(',', [:words, :words])
  sheet.write_row(headings())
  for billet in stock {
    cut_on = cutting.written(billet.cut_on)
    measured = billet_measures.map(it => billet.readings.get(it).map(plain) else "")
    sheet.write_row([billet.name, billet.origin, billet.form.name, cut_on] + measured)
  }

  // Without this mark, Excel garbles accents.
  "\u{feff}{sheet.take_text()}"
}

// One bad cell refuses the whole file, so that a typing mistake never turns into a blank.
pub fn read(text: Str) -> Contents fails BadFile {
  read_rows(text) catch csv.ParseError(error) {
    fail BadFile { why: "It isn't a CSV file that can be read: {error}." }
  }
}

const separators: List<csv.Separator> = [',', ';', '\t', '|']

// The headings alone say which separator a file has, since a cell can hold any of them.
fn has_headings(text: Str, separator: csv.Separator) -> Bool {
  repaired = csv.repair(text, separator)
  var rows = csv.reader(repaired, separator)
  _ = rows.next() catch _ { return false }
  names = rows.row.map(it => as_heading(it))
  names.has("name") and names.has("form")
}

fn as_heading(typed: Str) -> Text { typed.trim().lower_ascii().replace(" ", "_") }

fn read_rows(text: Str) -> Contents {
  separator = separators.first_where(it => has_headings(text, it))
    else fail BadFile { why: "Its first row needs the headings “name” and “form”." }
  repaired = csv.repair(text, separator)
  var rows = csv.named_reader(repaired, separator)
  var typed: List<Row> = [Row { line: rows.line, cells: rows.names }]
  rows.rename_columns(as_heading)

  var found = List<Billet>(), names = Set<Text>()
  while rows.next() {
    typed.push(Row { line: rows.line, cells: rows.row })
    if rows.row.all(it => it.is_blank()) { continue }
    billet = read_billet(rows)
    if names.has(billet.name) {
      fail bad_cell(rows, "name", "{billet.name} is in the file twice.")
    }

    names.add(billet.name)
    found.push(billet)
  }

  if found.is_empty() { fail BadFile { why: "It has no billets in it." } }
  Contents { billets: found, cautions: cautions_for(rows.names, typed) }
}

// `typed` starts with the row of headings, which can run over several lines as any other can.
fn cautions_for(columns: [Text], typed: [Row]) -> Cautions {
  measured = billet_measures.filter_map(it => columns.find(heading(it)))
  numbers = typed[1..].flat_map(row => measured.map(column => entry_in(row.cells[column])))
  Cautions {
    joined_rows: cautions.joined_rows(typed),
    unread_columns: cautions.unread_columns(columns, headings(), typed[1..]),
    unclear_points: cautions.unclear_points(numbers),
  }
}

fn read_billet(rows: csv.Reader) -> Billet {
  claim if succeeds {
    every measure in billet_measures {
      readings.is_as_typed(result.readings.get(measure), cell(rows, heading(measure)))
    }
  }

  // A blank stays blank, and a year or a date is kept as it was typed.
  claim if succeeds {
    cutting.written(result.cut_on) == cell(rows, "cut_on")
      and if result.cut_on is some(cut) { cut.year() >= earliest_year }
  }

  name = cell(rows, "name")
  if name.is_empty() { fail bad_cell(rows, "name", "Every billet needs a name.") }
  form = Form.from_name(cell(rows, "form").lower_ascii())
    else fail bad_cell(rows, "form", "It has to be wedge, pair or one_piece.")

  var measured = Readings()
  for measure in billet_measures {
    entry = readings.read_optional(cell(rows, heading(measure))) catch mistake {
      fail bad_cell(rows, heading(measure), mistake.advice)
    }

    if entry is some(reading) { measured[measure] = reading }
  }

  Billet { name, form, origin: cell(rows, "origin"), cut_on: read_date(rows), readings: measured }
}

fn read_date(rows: csv.Reader) -> Cut? {
  cutting.read_optional(cell(rows, "cut_on")) catch _ {
    fail bad_cell(rows, "cut_on", cutting.advice)
  }
}

fn cell(rows: csv.Reader, column: Str) -> Text { entry_in(rows.get(column) else "") }

fn entry_in(typed: Str) -> Text { unicode.trim(csv.unescape_formula(typed)) }

fn bad_cell(rows: csv.Reader, column: Str, advice: Str) -> BadFile {
  BadFile { why: "Line {rows.line}, {column}: {advice}" }
}
