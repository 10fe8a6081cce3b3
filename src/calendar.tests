const new_year = Date { year: 2027, month: 1, day: 1 }
expect not is_in_future(new_year, new_year.start_of_day() - 14h)
expect is_in_future(new_year, new_year.start_of_day() - 14h - 1ms)
