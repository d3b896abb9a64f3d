// The school's name, and the time zone that decides when its day changes.
import calls { Edit }
import tzdata
import server/backend { Staff, Tx }
import ./names { Name }
import ./state { School, State }

pub data Details { name: Name, time_zone: Text }

fn saved_details(db: State) -> Details? {
  db.school.map(school => Details { name: school.name, time_zone: school.time_zone })
}

export query details(_: Staff, db: State) -> Details? { saved_details(db) }

export query time_zones(_: Staff) -> List<Text> { tzdata.names() }

export mutation save(_: Staff, edit db: State, edit tx: Tx, change: Edit<Details?>) -> Details? {
  // After a change of zone, nothing that was recorded earlier counts as today's, or a later day's.
  claim if succeeds and db.time_zone() != (old db).time_zone() {
    (old db).has_only_records_before(db.local_time(tx.now).date)
  }

  school =
    change.over(saved_details(db)) else fail calls.invalid("Enter the school's name and time zone.")
  if tzdata.load(school.time_zone) is none {
    fail calls.invalid("Choose a time zone from the list.", field: "time_zone")
  }

  (old_zone, old_today) = (db.time_zone(), db.local_time(tx.now).date)
  db.school = School { name: school.name, time_zone: school.time_zone }

  // Records keep their dates, so yesterday's could become today's, or today's be forgotten.
  if db.time_zone() != old_zone
      and (db.has_records_from(old_today) or db.has_records_from(db.local_time(tx.now).date)) {
    fail calls.invalid(
      "The time zone can't be changed while the gate has a record for today or later, in either zone. Try on a day before anything is recorded, or after a day with no pickups.",
      field: "time_zone",
    )
  }

  school
}
