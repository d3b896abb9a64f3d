// The stretch of days that can be planned, and how a calendar pages through it.
import calls
import time { Date }

const max_days_ahead = 366

pub fn can_be_planned(day: Date, today: Date) -> Bool {
  0 <= time.days_between(today, day) <= max_days_ahead
}

pub fn last_to_plan(today: Date) -> Date { shifted(today, max_days_ahead) }

pub fn check_has_not_passed(day: Date, today: Date) {
  if day < today { fail calls.invalid("That day has already passed.") }
}

pub fn check_can_be_planned(day: Date, today: Date) {
  check_has_not_passed(day, today)
  if not can_be_planned(day, today) { fail calls.invalid("Choose a day within the next year.") }
}

// Each date with this weekday that can be planned. Monday is 1.
pub fn on_weekday(weekday: Int, today: Date) -> List<Date> {
  first = (weekday - today.weekday()).floor_mod(7)
  List.filled_by((max_days_ahead - first) / 7 + 1, week => shifted(today, first + 7 * week))
}

// `earlier` and `later` are where the neighboring pages start, if there are any.
pub data WeekPage { mondays: List<Date>, earlier: Date?, later: Date? }

// The page that begins with the week of `start`, or with this week if that can't be planned.
pub fn week_page(start: Date?, today: Date, week_count: Int) -> WeekPage {
  first = if start is some(day) and can_be_planned(day, today) {
    day.monday()
  } else {
    today.monday()
  }

  next = shifted(first, 7 * week_count)
  WeekPage {
    mondays: List.filled_by(week_count, week => shifted(first, 7 * week)),
    earlier: if first > today { shifted(first, -7 * week_count) } else { none },
    later: if can_be_planned(next, today) { next } else { none },
  }
}

pub fn school_days(monday: Date) -> List<Date> { monday.through(shifted(monday, 4)) }
pub fn whole_week(monday: Date) -> List<Date> { monday.through(shifted(monday, 6)) }

fn shifted(day: Date, count: Int) -> Date { day.plus_days(count) else panic("it's close to today") }
