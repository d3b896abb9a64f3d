// The school's name, and the time zone that decides when its day changes.
import calls { Edit }
import time { Date }
import tzdata
import zone { LocalTime }
import server/backend { Staff, Tx }
import ./names { Name }
import ./state { School, State }

pub data Details { name: Name, time_zone: Text }

fn saved_details(db: State) -> Details? {
  db.school.map(school => Details { name: school.name, time_zone: school.time_zone })
}

export query details(_: Staff, db: State) -> Details? { saved_details(db) }

export query time_zones(_: Staff) -> List<Text> { tzdata.names() }

export mutation save(_: Staff, edit db: State, edit tx: Tx, change: Edit<Details?>) -> Details? {
  // After a change of zone, nothing that was recorded earlier counts as today's, or a later day's.
  claim if succeeds and db.time_zone() != (old db).time_zone() {
    every day: Date { if (old db).has_record_on(day) { day < db.local_time(tx.now).date } }
  }

  school =
    change.over(saved_details(db)) else fail calls.invalid("Enter the school's name and time zone.")
  if tzdata.load(school.time_zone) is none {
    fail calls.invalid("Choose a time zone from the list.", field: "time_zone")
  }

  was = db.local_time(tx.now)
  db.school = School { name: school.name, time_zone: school.time_zone }

  if db.handovers.count_under(was.date) > 0 { check_is_same_day(was, db.local_time(tx.now)) }
  school
}

// With a new date, now or soon, the children who have gone home could be released again.
fn check_is_same_day(was: LocalTime, becomes: LocalTime) {
  if becomes.date != was.date {
    fail calls.invalid(
      "Children have gone home today, and it's a different date in that zone. Try again later."
    )
  }

  if becomes.time > was.time and becomes.time.hour >= state.evening_hour {
    fail calls.invalid(
      "Children have gone home today, and it's already evening in that zone. Try again tomorrow."
    )
  }
}
