// When a billet was cut, as exactly as that's known.
import time { Date }
import unicode

// A year that's typed as "24" means the year 24, and would make fresh wood look seasoned. So dates
// before there were violins are refused.
pub const earliest_year = 1500

pub type Year = Int where earliest_year <= it <= 9999

pub type Cut = on_day(Date) | in_year(Year)

// It's written in the same way in the form, a CSV, a save and a backup, as 2015-12-31 or 2015.
pub Cut is Shown {
  fn text(self) -> Text {
    match self {
      :on_day(day) => "{day}"
      :in_year(year) => "{year}"
    }
  }
}

pub Cut is FromText {
  misfit = "must be a date or a year"

  fn read(text: Str) -> Cut? {
    if text.size != 4 { return :on_day(try Date.parse(text)) }
    :in_year(try Year.of(try text.parse_digits(10)))
  }
}

// A year comes back as that year alone, and a date that was saved as a plain Date as that date.
pub proof fn reads_back(year: Year, day: Date) {
  claim "{Cut.in_year(year)}" == "{year}" and Cut.read("{year}") == Cut.in_year(year)
  claim "{Cut.on_day(day)}" == "{day}" and Cut.read("{day}") == Cut.on_day(day)
}

pub fn Cut.year(self) -> Int {
  match self {
    :on_day(day) => day.year
    :in_year(year) => year
  }
}

// Whether the wood may have been cut on this day, for all that's known.
pub spec fn Cut.allows(self, day: Date) -> Bool {
  match self {
    :on_day(known) => day == known
    :in_year(year) => day.year == year
  }
}

// Seasoning counts from here, so that a year alone never makes wood seem older than it is.
pub fn Cut.last_day(self) -> Date {
  claim @allows(result)
  claim every day: Date {
    if @allows(day) { day <= result }
  }

  match self {
    :on_day(day) => day
    :in_year(year) => Date { year, month: 12, day: 31 }
  }
}

// A year that has begun isn't in the future, though its last day may be.
pub fn Cut.is_after(self, today: Date) -> Bool {
  match self {
    :on_day(day) => day > today
    :in_year(year) => year > today.year
  }
}

pub const advice =
  "Write a year alone, such as 2015, or a full date, such as 2015-12-31, from {earliest_year} on."

pub data BadDate {}

// The text of a form's field or a file's cell.
pub fn written(cut: Cut?) -> Text { cut.map(it => "{it}") else "" }

// A blank stays blank, and part of a date is never completed.
pub fn read_optional(typed: Str) -> Cut? {
  // What's kept is written just as it was typed, so a year never gains a day, nor a date loses one.
  claim if succeeds { written(result) == unicode.trim(typed) }
  claim if succeeds { (result is none) == unicode.trim(typed).is_empty() }
  claim if succeeds and result is some(cut) { cut.year() >= earliest_year }

  // Every year and every date that's allowed is accepted, as what it is.
  claim every year: Year {
    if unicode.trim(typed) == "{year}" { succeeds and result == Cut.in_year(year) }
  }

  claim every day: Date {
    if unicode.trim(typed) == "{day}" and day.year >= earliest_year {
      succeeds and result == Cut.on_day(day)
    }
  }

  text = unicode.trim(typed)
  if text.is_empty() { return none }
  cut = Cut.read(text) else fail BadDate {}
  if cut.year() < earliest_year { fail BadDate {} }
  cut
}

pub fn is_acceptable(typed: Str) -> Bool {
  _ = read_optional(typed) catch _ { return false }
  true
}
