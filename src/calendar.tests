const new_year = Date { year: 2027, month: 1, day: 1 }
expect not is_in_future(new_year, new_year.start_of_day() - 14h)
expect is_in_future(new_year, new_year.start_of_day() - 14h - 1ms)

test "a week runs from Monday to Sunday, even across New Year" {
  expect "{week_of(new_year)}" == "2026-12-28"
  expect "{week_of(Date { year: 2027, month: 1, day: 3 })}" == "2026-12-28"
  expect "{week_of(Date { year: 2027, month: 1, day: 4 })}" == "2027-01-04"
}

test "a week ends at midnight on Sunday" {
  next_monday = Date { year: 2027, month: 1, day: 4 }.start_of_day()
  expect has_ended(week_of(new_year), next_monday)
  expect not has_ended(week_of(new_year), next_monday - 1ms)
}
