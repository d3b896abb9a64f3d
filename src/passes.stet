// Guardians let a helper collect on a recurring weekday, or on a single afternoon.
import calls
import time { Date }
import server/backend { Now, User }
import ./access { Home }
import ./days
import ./helpers
import ./pickup
import ./records { Child, Pass, PassDays, Weekday }
import ./state { State }

export mutation give_weekly(
  user: User,
  edit db: State,
  helper_id: Int,
  child_ids: List<Text>,
  weekdays: List<Weekday>,
) {
  var home = access.home(db, user)
  if weekdays.is_empty() {
    fail calls.invalid("Choose at least one day.", field: "weekdays")
  }

  give_for_weekdays(edit home, helper_id, Set.of(child_ids), Set.of(weekdays))
  home.save(edit db, user)
}

export mutation give_once(
  user: User,
  edit db: State,
  now: Now,
  helper_id: Int,
  child_ids: List<Text>,
  day: Date,
) {
  var home = access.home(db, user)
  today = db.local_time(now).date
  days.check_can_be_planned(day, today)
  give_for_a_day(edit home, helper_id, Set.of(child_ids), day, today)
  home.save(edit db, user)
}

// This and the next are apart from their mutations for the sake of their claims. Those are what
// `Home.save` requires, and they keep privacy.stet's proof from having to follow the loops.
fn give_for_weekdays(
  edit home: Home,
  helper_id: Int,
  child_ids: Set<Text>,
  weekdays: Set<Weekday>,
) {
  claim only_gave_passes(old home, home)

  for weekday in weekdays {
    invariant only_gave_passes(old home, home)

    give(edit home, helper_id, child_ids, :weekly(weekday))
  }
}

fn give_for_a_day(edit home: Home, helper_id: Int, child_ids: Set<Text>, day: Date, today: Date) {
  claim only_gave_passes(old home, home)

  give(edit home, helper_id, child_ids, :once(day))

  // This keeps old passes from piling up.
  home.household.remove_passes(pass => pass.days.are_over(today))
}

// If the helper has this pass already, it becomes this guardian's. Every handover waits for this,
// and a Set keeps its work to the household's own children, however long a list was sent.
fn give(edit home: Home, helper_id: Int, child_ids: Set<Text>, pass_days: PassDays) {
  claim only_gave_passes(old home, home)

  if child_ids.is_empty() {
    fail calls.invalid("Choose at least one child.", field: "child_ids")
  }

  at = helpers.position(home.household, helper_id)
  for child_id in child_ids {
    check_could_count(home.child(child_id), home.id, home.household.adults[at].name, pass_days)
    edit held = home.household.adults[at].passes
    held.retain(pass => pass.child_id != child_id or pass.days != pass_days)
    held.push(Pass { child_id, days: pass_days, given_by: home.guardian_id })
  }
}

// The gate would refuse such a pass anyway, but the guardian should hear that before they rely on
// it.
fn check_could_count(child: Child, household_id: Str, helper_name: Str, pass_days: PassDays) {
  if pickup.is_barred(child, helper_name) {
    fail calls.forbidden("The office doesn't allow {helper_name} to collect {child.name}.")
  }

  if pass_days is :once(day) and child.custody.household_on(day) != household_id {
    fail calls.invalid("{child.name} is with the other household that day.", field: "day")
  }
}

export mutation end(
  user: User,
  edit db: State,
  helper_id: Int,
  child_id: Text,
  occasion: PassDays,
) {
  var home = access.home(db, user)
  _ = home.child(child_id)
  at = helpers.position(home.household, helper_id)
  home.household.adults[at].passes.retain(
    pass => pass.child_id != child_id or pass.days != occasion
  )
  home.save(edit db, user)
}

spec fn only_gave_passes(before: Home, after: Home) -> Bool {
  identical(after, Home { ..before, household: after.household })
    and after.household.only_passes_differ(before.household, before.guardian_id)
}
