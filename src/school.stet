// The school's name, and the time zone that decides when its day changes.
import calls { Edit }
import tzdata
import server/backend { Now, Staff }
import ./names { Name }
import ./state { School, State }

pub data Details { name: Name, time_zone: Text }

fn saved_details(db: State) -> Details? {
  db.school.map(school => Details { name: school.name, time_zone: school.time_zone })
}

export query details(_: Staff, db: State) -> Details? { saved_details(db) }

export query time_zones(_: Staff) -> List<Text> { tzdata.names() }

export mutation save(_: Staff, edit db: State, now: Now, change: Edit<Details?>) -> Details? {
  school =
    change.over(saved_details(db)) else fail calls.invalid("Enter the school's name and time zone.")
  if tzdata.load(school.time_zone) is none {
    fail calls.invalid("Choose a time zone from the list.", field: "time_zone")
  }

  today = db.local_time(now).date
  db.school = School { name: school.name, time_zone: school.time_zone }

  // With a new date, the children who have gone home could be released again.
  if db.local_time(now).date != today and db.handovers.count_under(today) > 0 {
    fail calls.invalid(
      "Children have gone home today, and it's a different date in that zone. Try again later."
    )
  }

  school
}
