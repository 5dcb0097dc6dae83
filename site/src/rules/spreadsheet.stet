// The stock as a CSV file, with a row for each billet and a blank cell for what isn't measured.
import csv
import unicode
import ./billets { Billet, billet_measures }
import ./cutting { Cut, earliest_year }
import ./fit { Form }
import ./readings { Measure, Readings, plain }

pub data BadFile { why: Text }

// `ignored` has the headings that mean nothing here, since one may be a misspelled measurement. A
// column that has entries and no heading is there too, by its number.
// `doubtful` has the entries that were read with a decimal point, but may have meant thousands.
// `joined` has the first and last line of each row that runs over several.
pub data Contents {
  billets: List<Billet>,
  ignored: List<Text>,
  doubtful: List<Text> = [],
  joined: List<(Int, Int)> = [],
}

fn heading(measure: Measure) -> Text { "{measure.name}_{measure.unit.lower_ascii()}" }

pub fn headings() -> List<Text> {
  ["name", "origin", "form", "cut_on"] + billet_measures.map(heading)
}

pub fn write(stock: [Billet]) -> Text {
  var sheet = csv.Writer.for_people(',', [:words, :words])
  sheet.write_row(headings())
  for billet in stock {
    cut_on = cutting.written(billet.cut_on)
    measured = billet_measures.map(it => billet.readings.get(it).map(plain) else "")
    sheet.write_row([billet.name, billet.origin, billet.form.name, cut_on] + measured)
  }

  // Without this mark, Excel garbles accents.
  "\u{feff}{sheet.take_text()}"
}

// One bad cell refuses the whole file, so that a typing mistake never turns into a blank.
pub fn read(text: Str) -> Contents fails BadFile {
  read_rows(text) catch csv.ParseError(error) {
    fail BadFile { why: "It isn't a CSV file that can be read: {error}." }
  }
}

const separators: List<csv.Separator> = [',', ';', '\t', '|']

// The headings alone say which separator a file has, since a cell can hold any of them.
fn has_headings(text: Str, separator: csv.Separator) -> Bool {
  repaired = csv.repair(text, separator)
  var rows = csv.reader(repaired, separator)
  _ = rows.next() catch _ { return false }
  names = rows.row.map(it => as_heading(it))
  names.has("name") and names.has("form")
}

fn as_heading(typed: Str) -> Text { typed.trim().lower_ascii().replace(" ", "_") }

fn read_rows(text: Str) -> Contents {
  separator = separators.first_where(it => has_headings(text, it))
    else fail BadFile { why: "Its first row needs the headings “name” and “form”." }
  repaired = csv.repair(text, separator)
  var rows = csv.named_reader(repaired, separator)
  rows.rename_columns(as_heading)

  var found = List<Billet>(), names = Set<Text>(), filled_columns = Set<Int>()
  var numbers = List<Text>()
  while rows.next() {
    if rows.row.all(it => it.is_blank()) { continue }
    billet = read_billet(rows)
    if names.has(billet.name) {
      fail bad_cell(rows, "name", "{billet.name} is in the file twice.")
    }

    names.add(billet.name)
    found.push(billet)
    numbers.append(billet_measures.map(it => cell(rows, heading(it))))
    for column, entry in rows.row {
      if not entry.is_blank() { filled_columns.add(column) }
    }
  }

  if found.is_empty() { fail BadFile { why: "It has no billets in it." } }
  var ignored = rows.names.filter(name => not name.is_empty() and not headings().has(name))
  for column, name in rows.names {
    if name.is_empty() and filled_columns.has(column) { ignored.push("column {column + 1}") }
  }

  Contents {
    billets: found,
    ignored,
    doubtful: doubtful_among(numbers),
    joined: joined_lines(text, separator),
  }
}

// A stray quotation mark opens a cell that runs on to the next one, and swallows the rows between.
// That can't be told from a cell that's meant, so this finds both, in the headings too.
fn joined_lines(text: Str, separator: csv.Separator) -> List<(Int, Int)> {
  // The reader doesn't count a lone CR in a cell as a line, though an old Mac ends its lines so.
  lines = text.replace("\r\r\n", "\n").replace("\r\n", "\n").replace("\r", "\n")
  var rows = csv.reader(lines, separator), found = List<(Int, Int)>()
  while rows.next() {
    breaks = rows.row.sum(entry => entry.bytes.count(it => it == '\n'))
    if breaks > 0 { found.push((rows.line, rows.line + breaks)) }
  }

  found
}

// Much of Europe writes 1200 as 1.200. So such a point is only trusted in a sheet that has a
// decimal point elsewhere, and no decimal comma.
fn doubtful_among(numbers: [Text]) -> List<Text> {
  shows_points = numbers.any(it => it.has('.') and not readings.could_be_thousands(it, mark: '.'))
  if shows_points and not numbers.any(it => it.has(',')) { return [] }
  numbers.filter(it => readings.could_be_thousands(it, mark: '.'))
}

fn read_billet(rows: csv.Reader) -> Billet {
  claim if succeeds {
    every measure in billet_measures {
      readings.is_as_typed(result.readings.get(measure), cell(rows, heading(measure)))
    }
  }

  claim if succeeds { (result.cut_on is none) == cell(rows, "cut_on").is_empty() }
  claim if succeeds and result.cut_on is some(cut) {
    Cut.read(cell(rows, "cut_on")) == cut and cut.year() >= earliest_year
  }

  claim if succeeds { cutting.written(result.cut_on) == cell(rows, "cut_on") }

  name = cell(rows, "name")
  if name.is_empty() { fail bad_cell(rows, "name", "Every billet needs a name.") }
  form = Form.from_name(cell(rows, "form").lower_ascii())
    else fail bad_cell(rows, "form", "It has to be wedge, pair or one_piece.")

  var measured = Readings()
  for measure in billet_measures {
    entry = readings.read_optional(cell(rows, heading(measure))) catch mistake {
      fail bad_cell(rows, heading(measure), mistake.advice)
    }

    if entry is some(reading) { measured[measure] = reading }
  }

  Billet { name, form, origin: cell(rows, "origin"), cut_on: read_date(rows), readings: measured }
}

fn read_date(rows: csv.Reader) -> Cut? {
  cutting.read_optional(cell(rows, "cut_on")) catch _ {
    fail bad_cell(rows, "cut_on", cutting.advice)
  }
}

fn cell(rows: csv.Reader, column: Str) -> Text {
  unicode.trim(csv.unescape_formula(rows.get(column) else ""))
}

fn bad_cell(rows: csv.Reader, column: Str, advice: Str) -> BadFile {
  BadFile { why: "Line {rows.line}, {column}: {advice}" }
}
