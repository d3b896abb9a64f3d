// A teacher releases a child, or marks them absent.
import calls
import time { Date }
import server/backend { Tx, User }
import server/private_rows { Private }
import ./access { Viewer }
import ./account
import ./contacts
import ./gate_records { Absence, Collector, Handover }
import ./pickup { Pickup }
import ./state { State }

// A child, and the day that the teacher's screen was showing.
pub data ChildDay { child_id: Text, day: Date }

// An adult's name never changes and their id is never reused, so this is always the person whom the
// teacher saw.
pub data AdultRef { household_id: Text, adult_id: Int }

// Changes take effect one at a time, so the verdict here is the one that holds as the row is saved,
// however old the teacher's screen is.
export mutation release(user: User, edit db: State, edit tx: Tx, shown: ChildDay, to: AdultRef) {
  who = access.at_gate(db, user)
  trip = todays_pickup(db, who, tx.now, shown)
  check_not_collected(db, trip)
  if db.absences.has((trip.day, trip.child_id)) {
    fail calls.invalid("{trip.child.name} is marked absent. Mark them present first.")
  }

  household = access.household(db, who, to.household_id)
  adult = household.adult(to.adult_id) else fail calls.not_found(contacts.no_longer_listed)
  verdict = trip.verdict(to.household_id, household, adult)
  if not verdict.allows {
    fail calls.forbidden("{adult.name} may not take {trip.child.name}. {verdict.reason}")
  }

  collector = Collector { adult_id: to.adult_id, name: adult.name, basis: verdict }
  db.handovers.insert((trip.day, trip.child_id), Handover {
    child_name: trip.child.name,
    time: db.local_time(tx.now).time,
    staff_id: tx.user_id,
    collector: Private(to.household_id, collector),
    household_ids: trip.child.custody.households(),
  })
}

export mutation mark_absent(user: User, edit db: State, edit tx: Tx, shown: ChildDay) {
  trip = todays_pickup(db, access.at_gate(db, user), tx.now, shown)
  check_not_collected(db, trip)
  db.absences.put((trip.day, trip.child_id), Absence {
    child_name: trip.child.name,
    time: db.local_time(tx.now).time,
    staff_id: tx.user_id,
    household_ids: trip.child.custody.households(),
  })
}

export mutation mark_present(user: User, edit db: State, edit tx: Tx, shown: ChildDay) {
  trip = todays_pickup(db, access.at_gate(db, user), tx.now, shown)
  db.absences.remove((trip.day, trip.child_id))
}

// Today's date. The gate doesn't fall back on UTC, where it may already be tomorrow at pickup time.
pub fn gate_date(db: State, now: Moment) -> Date {
  if db.school is none {
    fail calls.invalid("The gate is closed until the school has a time zone.")
  }

  db.local_time(now).date
}

pub fn todays_pickup(db: State, who: Viewer, now: Moment, shown: ChildDay) -> Pickup {
  child = access.child(db, who, shown.child_id)
  if shown.day != gate_date(db, now) {
    fail calls.invalid("That list was for another day. Check today's, and try again.")
  }

  Pickup { child_id: shown.child_id, child, day: shown.day }
}

fn check_not_collected(db: State, trip: Pickup) {
  earlier = db.handovers.get((trip.day, trip.child_id)) else return
  colleague = account.name_of(db, earlier.staff_id)
  fail calls.invalid("{trip.child.name} has already been handed over today, by {colleague}.")
}
