// The office's register of children, and the households that they live in.
import calls { Edit, Seen }
import fields
import time { Date }
import server/backend { Now, Staff, Tx }
import ./access { Viewer }
import ./custody { Custody, Side, Weeks }
import ./names { Name }
import ./records { Child }
import ./state { Children, State }

pub data ChildRow {
  id: Text,
  name: Text,
  class_name: Text,
  today_with: Text,
  also_with: Text,
  barred: Text,
}

pub ChildRow is fields.Fields

export query list(staff: Staff, db: State, now: Now) -> List<ChildRow> {
  (who, today) = (access.office(db, staff), db.local_time(now).date)
  access.children(db, who).map((id, child) => {
    todays_id = child.custody.household_on(today)
    other_id = child.custody.households().first_where(it => it != todays_id)
    ChildRow {
      id,
      name: child.name,
      class_name: child.class_name,
      today_with: access.household(db, who, todays_id).name,
      also_with: other_id.map(it => access.household(db, who, it).name) else "",
      barred: child.bars.map(bar => bar.name).join(", "),
    }
  })
}

// `first` and `second` are households' ids. `weeks` is only read for a new child or new households.
pub data Details { name: Name, class_name: Name, first: Text?, second: Text?, weeks: Weeks? }

fn Details.new(child: Child) -> Details {
  Custody { first, second, .. } = child.custody
  Details { name: child.name, class_name: child.class_name, first, second, weeks: none }
}

pub data HouseholdName { key id: Text, name: Text }
pub data ChildRecord { id: Text, details: Details, households: List<HouseholdName> }

export query one(staff: Staff, db: State, id: Text) -> ChildRecord {
  who = access.office(db, staff)
  child = access.child(db, who, id)
  households = child.custody.households()
    .map(it => HouseholdName { id: it, name: access.household(db, who, it).name })

  ChildRecord { id, details: Details(child), households }
}

// A way to alternate, with the household that it gives this week to.
pub data Alternation { key weeks: Weeks, this_week: Side }

pub data Choices {
  households: List<HouseholdName>,
  this_monday: Date,
  alternations: List<Alternation>,
}

// What the form for a child's details offers.
export query choices(staff: Staff, db: State, now: Now) -> Choices {
  households = access.households(db, access.office(db, staff))
  this_monday = db.local_time(now).date.monday()
  Choices {
    households: households.map((id, household) => HouseholdName { id, name: household.name }),
    this_monday,
    alternations: Side.all.map(side => Alternation {
      weeks: custody.alternating(side, this_monday),
      this_week: side,
    }),
  }
}

export mutation add(staff: Staff, edit db: State, edit tx: Tx, details: Details) -> Text {
  (who, id) = (access.office(db, staff), tx.new_id())
  child = checked_child(db, who, details, none)
  check_is_no_new_double(db, who, id, child)
  db.children.put(id, child)
  id
}

export mutation update(staff: Staff, edit db: State, id: Text, change: Edit<Details>) -> Details {
  // An edit that leaves a child in the same households changes no day.
  claim if succeeds
      and (old db).children.row(id) is some(was)
      and db.children.row(id) is some(edited)
      and was.custody.has_households(edited.custody.first, edited.custody.second) {
    every day: Date {
      edited.custody.household_on(day) == was.custody.household_on(day)
    }
  }

  who = access.office(db, staff)
  saved = access.child(db, who, id)
  details = change.over(Details(saved))
  child = Child { ..checked_child(db, who, details, saved.custody), bars: saved.bars }
  check_is_no_new_double(db, who, id, child)
  end_passes(
    edit db,
    who,
    id,
    saved.custody.households().filter(it => not child.custody.includes(it)),
  )
  db.children.put(id, child)
  Details(child)
}

// For a child who has left the school. The log keeps their handovers.
export mutation remove(staff: Staff, edit db: State, seen: Seen<ChildRecord>) {
  record = one(staff, db, seen.value.id)
  seen.check_unchanged(record)
  who = access.office(db, staff)
  end_passes(edit db, who, record.id, record.households.map(household => household.id))
  db.children.remove(record.id)
}

fn checked_child(db: State, who: Viewer, details: Details, saved: Custody?) -> Child {
  days = checked_custody(details, saved)
  for id in days.households() { _ = access.household(db, who, id) }
  Child { name: details.name, class_name: names.trimmed(details.class_name), custody: days }
}

fn checked_custody(details: Details, saved: Custody?) -> Custody {
  first = details.first else fail calls.invalid("Choose a household.", field: "first")
  if saved is some(was) and was.listed_as(first, details.second) is some(same) { return same }

  second = details.second else return Custody { first }
  if second == first {
    fail calls.invalid("Choose two different households.", field: "second")
  }

  weeks = details.weeks else fail calls.invalid("Choose whose weeks are whose.", field: "weeks")
  Custody { first, second, weeks }
}

fn check_is_no_new_double(db: State, who: Viewer, id: Text, child: Child) {
  claim if succeeds { adds_no_double(db.children, id, child) }

  saved = db.children.get(id)
  for household_id in child.custody.households() {
    for other_id, other in db.children_of(household_id) {
      is_nothing_new =
        saved is some(was) and was.lives_with(other) and names.are_same(was.name, child.name)
      if other_id == id or is_nothing_new { continue }

      // If the other child is in the caller's own family, an answer would give their name away.
      _ = access.child(db, who, other_id)
      if names.are_same(other.name, child.name) {
        household = access.household(db, who, household_id)
        fail calls.invalid(
          "{other.name} already lives in {household.name}. A second record wouldn't have the first one's bars. If this is another child, add a middle name.",
          field: "name",
        )
      }
    }
  }
}

spec fn adds_no_double(children: Children, id: Text, child: Child) -> Bool {
  every other_id: Text {
    if children.row(other_id) is some(other)
        and other_id != id
        and child.lives_with(other)
        and names.are_same(other.name, child.name) {
      children.row(id) is some(was)
        and was.lives_with(other)
        and names.are_same(other.name, was.name)
    }
  }
}

fn end_passes(edit db: State, who: Viewer, child_id: Str, household_ids: [Text]) {
  claim only_passes_have_ended(old db, db)

  for id in household_ids {
    invariant only_passes_have_ended(old db, db)

    var household = access.household(db, who, id)
    household.remove_passes(pass => pass.child_id == child_id)
    db.put_household(id, household)
  }
}

spec fn only_passes_have_ended(before: State, after: State) -> Bool {
  identical(after, State { ..before, households: after.households })
    and every id: Text {
      after.households.row(id)?.owner == id
        or identical(after.households.row(id), before.households.row(id))
    }
    and every id: Text {
      match (before.saved_household(id), after.saved_household(id)) {
        (some(was), some(now)) => now.only_passes_differ(was, none)
        (was, now) => was is none and now is none
      }
    }
}
