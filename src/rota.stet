// The office's calendar of a child's days, in which it moves them between the households.
import calls
import time { Date }
import server/backend { Now, Staff }
import ./access
import ./custody { Custody, Side }
import ./days { WeekPage }
import ./state { State }

pub data RotaDay { key date: Date, side: Side, is_moved: Bool, can_move: Bool }

// `movable` has the days that go along when the whole week is moved, including its weekend, and
// `moved` has those of them that can be put back.
pub data RotaWeek { key monday: Date, days: List<RotaDay>, movable: List<Date>, moved: List<Date> }
pub data Rota { today: Date, page: WeekPage, weeks: List<RotaWeek> }

export query show(staff: Staff, db: State, now: Now, child_id: Text, start: Date?) -> Rota {
  child = access.child(db, access.office(db, staff), child_id)
  calendar(child.custody, start, db.local_time(now).date)
}

pub fn calendar(custody: Custody, start: Date?, today: Date) -> Rota {
  page = days.week_page(start, today, week_count: 6)
  weeks = page.mondays.map(monday => RotaWeek {
    monday,
    days: days.school_days(monday).map(date => RotaDay {
      date,
      side: custody.side_on(date),
      is_moved: custody.is_moved(date),
      can_move: days.can_be_planned(date, today),
    }),
    movable: days.whole_week(monday).filter(date => days.can_be_planned(date, today)),
    moved: days.whole_week(monday).filter(date => date >= today and custody.is_moved(date)),
  })

  Rota { today, page, weeks }
}

// This names the household and doesn't just swap, so two people who both move a day agree.
export mutation move_days(
  staff: Staff,
  edit db: State,
  now: Now,
  child_id: Text,
  dates: List<Date>,
  household_id: Text,
) {
  var child = access.child(db, access.office(db, staff), child_id)
  if not child.custody.includes(household_id) {
    fail calls.invalid("{child.name} no longer lives in that household.")
  }

  today = db.local_time(now).date
  side: Side = if household_id == child.custody.first { :first } else { :second }
  for date in dates {
    days.check_can_be_planned(date, today)
    child.custody.move_day(date, side)
  }

  db.children.put(child_id, child)
}

export mutation put_back(
  staff: Staff,
  edit db: State,
  now: Now,
  child_id: Text,
  dates: List<Date>,
) {
  var child = access.child(db, access.office(db, staff), child_id)
  today = db.local_time(now).date
  for date in dates {
    days.check_has_not_passed(date, today)
    child.custody.put_back(date)
  }

  db.children.put(child_id, child)
}
