// A child's schedules. The office previews each change to them, and then confirms it.
import calls { Seen }
import time { Date }
import server/backend { Now, Staff }
import ./access
import ./children { HouseholdName }
import ./custody { Custody, Cycle, SchoolWeek, Side }
import ./days
import ./helpers
import ./records { Child }
import ./rota { RotaWeek }
import ./state { State }

const max_to_come = 10

// `start` is none for the weeks that the child's form chose. `this_week` is a position in `weeks`,
// and only the schedule in force has one.
pub data ListedSchedule { start: Date?, weeks: List<SchoolWeek>, this_week: Int?, can_cancel: Bool }
pub data ScheduleList { today: Date, last_start: Date, schedules: List<ListedSchedule> }

// The schedule in force, and then those to come.
export query list(staff: Staff, db: State, now: Now, child_id: Text) -> ScheduleList {
  saved = access.child(db, access.office(db, staff), child_id).custody
  today = db.local_time(now).date
  in_force = if saved.start_in_force(today) is some(start) {
    listed(start, saved.schedules[start], today)
  } else {
    ListedSchedule {
      start: none,
      weeks: saved.weeks.cycle_from(today),
      this_week: 0,
      can_cancel: false,
    }
  }

  to_come = saved.starts_after(today).map(start => listed(start, saved.schedules[start], today))
  ScheduleList { today, last_start: days.last_to_plan(today), schedules: [in_force] + to_come }
}

fn listed(start: Date, cycle: Cycle, today: Date) -> ListedSchedule {
  this_week: Int? = if start <= today { custody.week_in(cycle, start, today) } else { none }
  ListedSchedule { start, weeks: cycle, this_week, can_cancel: start >= today }
}

// Each of `weeks` has a household's id for each of Monday to Friday.
pub type Change = save(start: Date, weeks: List<List<Text>>) | cancel(start: Date)

fn Change.start(self) -> Date {
  match self {
    :save(start, _) | :cancel(start) => start
  }
}

// `custody` is how things stood at the preview. It's only compared, and never saved.
pub data Proposal { child_id: Text, change: Change, custody: Custody }
pub data LostPass { date: Date, helper: Text, household: Text }

pub data Preview {
  proposal: Proposal,
  start: Date,
  is_replacing: Bool,
  households: List<HouseholdName>,
  weeks: List<RotaWeek>,
  lost_passes: List<LostPass>,
}

export query preview(staff: Staff, db: State, now: Now, child_id: Text, change: Change) -> Preview {
  (who, today) = (access.office(db, staff), db.local_time(now).date)
  child = access.child(db, who, child_id)
  after = changed(child, change, today)

  var households = List<HouseholdName>(), lost_passes = List<LostPass>()
  for id in child.custody.households() {
    household = access.household(db, who, id)
    households.push(HouseholdName { id, name: household.name })
    for (date, helper) in helpers.one_day_passes(id, household, child_id, child, today) {
      if after.household_on(date) == id { continue }
      lost_passes.push(LostPass { date, helper, household: household.name })
    }
  }

  Preview {
    proposal: Proposal { child_id, change, custody: child.custody },
    start: change.start(),
    is_replacing: replaces(change, child.custody),
    households,
    weeks: rota.calendar(after, change.start(), today).weeks,
    lost_passes: lost_passes.sorted_by(pass => (pass.date, pass.helper[..])),
  }
}

export mutation confirm(
  staff: Staff,
  edit db: State,
  now: Now,
  seen: Seen<Proposal>,
  may_replace: Bool,
) {
  // No pass, handover or other child is touched.
  claim identical(db, State { ..old db, children: db.children })
  claim db.children.differs_only_at((old db).children, seen.value.child_id)

  claim if succeeds {
    (old db).children.row(seen.value.child_id) is some(was)
      and db.children.row(seen.value.child_id) is some(saved)
      and was.custody == seen.value.custody
      and keeps_other_days(
        was.custody,
        saved.custody,
        seen.value.change.start(),
        (old db).local_time(now).date,
      )
  }

  Proposal { child_id, change, .. } = seen.value
  child = access.child(db, access.office(db, staff), child_id)
  seen.check_unchanged(
    Proposal { child_id, change, custody: child.custody },
    message: "{child.name}'s households or days have changed since that preview, so nothing was saved. Please check it again.",
  )

  after = changed(child, change, db.local_time(now).date)
  if replaces(change, child.custody) and not may_replace {
    fail calls.invalid("Confirm that this replaces the other schedule.", field: "may_replace")
  }

  db.children.put(child_id, Child { ..child, custody: after })
}

// The past isn't rewritten, and nor is a day that the schedule has no say over.
spec fn keeps_other_days(before: Custody, after: Custody, start: Date, today: Date) -> Bool {
  every day: Date {
    if day < today or not before.is_open_to(start, day) {
      after.household_on(day) == before.household_on(day)
    }
  }
}

fn replaces(change: Change, before: Custody) -> Bool {
  change is :save(start, _) and before.schedules.has(start)
}

// A preview and its confirmation both come through here, so they can't disagree.
fn changed(child: Child, change: Change, today: Date) -> Custody {
  claim if succeeds {
    identical(result, Custody { ..child.custody, schedules: result.schedules })
      and keeps_other_days(child.custody, result, change.start(), today)
  }

  var after = copy child.custody
  match change {
    :save(start, weeks) => {
      if after.second is none {
        fail calls.invalid("{child.name} has one household, so every day is theirs.")
      }

      days.check_can_be_planned(start, today)
      is_one_more = start > today and not after.schedules.has(start)
      if is_one_more and after.starts_after(today).size >= max_to_come {
        fail calls.invalid("{child.name} has {max_to_come} schedules to come. Cancel one first.")
      }

      after.set_schedule(start, checked_cycle(child, weeks))
    }
    :cancel(start) => {
      if not after.schedules.has(start) {
        fail calls.not_found("That schedule is no longer there.")
      }

      if start < today {
        fail calls.invalid("That schedule's start date has passed. Save a new one instead.")
      }

      after.set_schedule(start, none)
    }
  }

  after
}

fn checked_cycle(child: Child, weeks: [List<Text>]) -> Cycle {
  Cycle.of(weeks.map(week => checked_week(child, week)))
    else fail calls.invalid("A cycle has one to four weeks.")
}

fn checked_week(child: Child, ids: [Text]) -> SchoolWeek {
  if ids.size != 5 or not ids.all(id => child.custody.includes(id)) {
    fail calls.invalid("Give each of Monday to Friday to one of {child.name}'s households.")
  }

  var week = [Side.first; 5]
  for at, id in ids {
    if id != child.custody.first { week[at] = :second }
  }

  week
}
