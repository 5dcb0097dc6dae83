// How long a billet has seasoned. Only whole years count, and nothing is rounded up.
import time { Date }

pub const most_years = 50

pub type Years = Int where 0 <= it <= most_years

// Whether `today` is on or after the anniversary, going by the calendar alone.
pub spec fn has_had_anniversary(cut_on: Date, years: Int, today: Date) -> Bool {
  (today.year, today.month, today.day) >= (cut_on.year + years, cut_on.month, cut_on.day)
}

// This is negative for a date that hasn't come yet.
pub fn full_years(cut_on: Date, today: Date) -> Int {
  claim has_had_anniversary(cut_on, result, today)
  claim not has_had_anniversary(cut_on, result + 1, today)

  is_early = today.month < cut_on.month or (today.month == cut_on.month and today.day < cut_on.day)
  Int(today.year) - Int(cut_on.year) - if is_early { 1 } else { 0 }
}

pub fn is_seasoned(cut_on: Date, years: Years, today: Date) -> Bool {
  claim result == has_had_anniversary(cut_on, years, today)

  // Nobody is handed wood that has had fewer days than the years that they asked for.
  claim if result { time.days_between(cut_on, today) >= 365 * years }

  full_years(cut_on, today) >= years
}

// The first day on which it's seasoned, or none if that's past the end of the calendar. Wood that
// was cut on February 29 waits for March 1, since February 28 would be a day short.
pub fn ready_on(cut_on: Date, years: Years) -> Date? {
  claim (result is none) == (cut_on.year + years > 9999)
  claim every today: Date {
    if result is some(day) { is_seasoned(cut_on, years, today) == (today >= day) }
  }

  year = Int(cut_on.year) + years
  if Date.of(year, cut_on.month, cut_on.day) is some(day) { day } else { Date.of(year, 3, 1) }
}
