// What an import asks about first: the parts of a file that can be read, but perhaps not as meant.
import ./readings

// A row as it was typed. `line` is the one that it starts on, by the CSV reader's count.
pub data Row { line: Int, cells: List<Text> }

pub data Lines { first: Int, last: Int }

pub data Cautions {
  joined_rows: List<Lines> = [],
  unread_columns: List<Text> = [],
  unclear_points: List<Text> = [],
}

// The rows that run over several lines. A stray quotation mark opens a cell that runs on to the
// next one, and swallows the rows between. That can't be told from a cell that's meant, so this
// finds both.
pub fn joined_rows(rows: [Row]) -> List<Lines> {
  var found = List<Lines>(), uncounted = 0
  for row in rows {
    first = row.line + uncounted
    lone_returns = row.cells.sum(it => lone_returns_in(it))
    breaks = lone_returns + row.cells.sum(cell => cell.bytes.count(it => it == '\n'))
    if breaks > 0 { found.push(Lines { first, last: first + breaks }) }
    uncounted += lone_returns
  }

  found
}

// An old Mac ends its lines with a CR alone. Inside a cell, csv.repair leaves that as it is and the
// reader doesn't count it as a line, but she would.
fn lone_returns_in(cell: Str) -> Int {
  if not cell.has('\r') { return 0 }
  cell.replace("\r\r\n", "\n").replace("\r\n", "\n").bytes.count(it => it == '\r')
}

// The headings that aren't `known`, since one may be a misspelled measurement. A column that has
// entries and no heading follows them, by its number.
pub fn unread_columns(headings: [Text], known: [Text], rows: [Row]) -> List<Text> {
  var found = headings.filter(it => not it.is_empty() and not known.has(it))
  for column, heading in headings {
    if heading.is_empty() and rows.any(row => not row.cells[column].is_blank()) {
      found.push("column {column + 1}")
    }
  }

  found
}

// The numbers that are read with a decimal point, but may have meant thousands. Much of Europe
// writes 1200 as 1.200, so such a point is only trusted in a sheet that has a decimal point
// elsewhere, and no decimal comma.
pub fn unclear_points(numbers: [Text]) -> List<Text> {
  shows_points = numbers.any(it => it.has('.') and not readings.could_be_thousands(it, mark: '.'))
  if shows_points and not numbers.any(it => it.has(',')) { return [] }
  numbers.filter(it => readings.could_be_thousands(it, mark: '.'))
}
