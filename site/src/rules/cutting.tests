import json
import ./helpers { day }

test "a year alone, a full date and a blank are each read as what they are" {
  expect read_optional(" 2015\u{a0}") == Cut.in_year(2015)
  expect read_optional("1500") == Cut.in_year(1500)
  expect read_optional("2015-12-31") == Cut.on_day(day("2015-12-31"))
  expect read_optional(each("", " ")) is none
}

test "anything else is refused" {
  typed = each(
    "15",
    "1499",
    "20155",
    "2015-03",
    "c. 2015",
    "0015",
    "02015",
    "+2015",
    "+999",
    "-999",
    "2015.",
    "2015.0",
    "2e03",
    "20 15",
    "２０１５",
    "2015-",
    "2015-02-29",
    "2015-3-4",
    "1499-12-31",
  )
  expect read_optional(typed) fails BadDate {}
}

test "every year reads back as that year alone" {
  for year in 1500..=9999 {
    expect read_optional(written(Cut.in_year(year))) == Cut.in_year(year)
  }
}

test "a year lasts until December 31, and is in the future only until it begins" {
  year = Cut.in_year(2027)
  expect year.last_day() == day("2027-12-31")
  expect year.is_after(day("2026-12-31")) and not year.is_after(day("2027-01-01"))
}

test "a date that was saved before there were years alone reads as that date" (saved: Date) {
  expect json.decode_strict<Cut>(json.encode(saved)) == :on_day(saved)
  expect json.encode(Cut.on_day(saved)) == json.encode(saved)
}
