import ./custody { date }

test "a calendar pages from this week to a year ahead" {
  today = date("2027-03-03")
  first = week_page(each(none, date("0001-01-01"), date("9999-12-31")), today, 2)
  expect first == WeekPage {
    mondays: [date("2027-03-01"), date("2027-03-08")],
    earlier: none,
    later: date("2027-03-15"),
  }

  expect week_page(week_page(first.later, today, 2).earlier, today, 2) == first
  expect week_page(date("2028-02-29"), today, 2).later is none
}

test "a weekday's dates run from today to 366 days ahead" {
  (today, weekday) = (shifted(date("2027-03-01"), each(0..7)), each(1..=5))
  expect on_weekday(weekday, today)
    == today.through(shifted(today, 366)).filter(day => day.weekday() == weekday)
}
