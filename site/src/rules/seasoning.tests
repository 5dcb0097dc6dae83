import ./helpers { day }

test "a billet is seasoned on its anniversary, and not the day before" {
  expect not is_seasoned(day("2020-06-15"), 5, day("2025-06-14"))
  expect is_seasoned(day("2020-06-15"), 5, day("2025-06-15"))
  expect ready_on(day("2020-06-15"), 5) == day("2025-06-15")
}

test "wood cut on a leap day isn't let off a day early" {
  expect not is_seasoned(day("2020-02-29"), 5, day("2025-02-28"))
  expect ready_on(day("2020-02-29"), 5) == day("2025-03-01")
  expect ready_on(day("2020-02-29"), 4) == day("2024-02-29")
}

test "a date in the future isn't seasoned, even when no years are asked for" {
  expect not is_seasoned(day("2025-06-16"), 0, day("2025-06-15"))
  expect is_seasoned(day("2025-06-15"), 0, day("2025-06-15"))
  expect ready_on(day("9999-01-01"), 1) is none
}
