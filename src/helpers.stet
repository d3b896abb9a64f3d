// The grandparents, sitters and friends whom a household's guardians list.
import calls { Edit }
import time { Date }
import server/backend { Now, User }
import ./access
import ./contacts { Contact, ContactDetails, NewContact }
import ./days
import ./pickup
import ./records { Adult, Child, Household, Pass, PassDays }
import ./state { State }

// Why a pass doesn't count.
pub type Problem = helper_barred | giver_barred | day_moved | none_of_their_days

pub data ListedPass {
  child_id: Text,
  child_name: Text,
  occasion: PassDays,
  giver: Text,
  problem: Problem?,
}

// `barred_from` has children's names.
pub data Helper { contact: Contact, barred_from: List<Text>, passes: List<ListedPass> }

// This leaves out any pass that's over, or isn't for one of `children`.
pub fn shown(
  household_id: Str,
  household: Household,
  children: Map<Text, Child>,
  today: Date,
) -> List<Helper> {
  household.adults.filter(adult => not adult.is_guardian).map(adult => {
    var passes = List<ListedPass>()
    for pass in adult.passes {
      if pass.days.are_over(today) { continue }
      child = children.get(pass.child_id) else continue
      passes.push(ListedPass {
        child_id: pass.child_id,
        child_name: child.name,
        occasion: pass.days,
        giver: household.adult(pass.given_by)?.name else "",
        problem: problem_with(pass, adult, child, household_id, household, today),
      })
    }

    barring = children.values().filter(child => pickup.is_barred(child, adult.name))
    Helper {
      contact: contacts.shown(adult),
      barred_from: barring.map(child => child.name),
      passes: passes.sorted_by(pass => (order_of(pass.occasion), pass.child_name[..])),
    }
  })
}

// Weekly passes come first, and then the others by date.
fn order_of(occasion: PassDays) -> (Int, Int) {
  match occasion {
    :weekly(weekday) => (0, weekday)
    :once(day) => (1, day.day_number())
  }
}

// The date and the holder's name of each of a child's one-day passes that counts.
pub fn one_day_passes(
  household_id: Str,
  household: Household,
  child_id: Str,
  child: Child,
  today: Date,
) -> List<(Date, Text)> {
  var found = List<(Date, Text)>()
  for adult in household.adults {
    for pass in adult.passes {
      :once(day) = pass.days else continue
      if pass.child_id != child_id or pass.days.are_over(today) { continue }
      if problem_with(pass, adult, child, household_id, household, today) is none {
        found.push((day, adult.name))
      }
    }
  }

  found
}

fn problem_with(
  pass: Pass,
  holder: Adult,
  child: Child,
  household_id: Str,
  household: Household,
  today: Date,
) -> Problem? {
  if pickup.is_barred(child, holder.name) { return :helper_barred }
  if not pickup.can_give_passes(child, household, pass.given_by) { return :giver_barred }
  match pass.days {
    :once(day) => if child.custody.household_on(day) != household_id { return :day_moved }
    :weekly(weekday) => {
      dates = days.on_weekday(weekday, today)
      if dates.all(day => child.custody.household_on(day) != household_id) {
        return :none_of_their_days
      }
    }
  }

  none
}

pub data ChildName { key id: Text, name: Text }

pub data HelperList {
  today: Date,
  children: List<ChildName>,
  helpers: List<Helper>,
  is_barred_from_all: Bool = false,
}

export query list(user: User, db: State, now: Now) -> HelperList {
  (home, today) = (access.home_even_if_barred(db, user), db.local_time(now).date)
  if home.is_barred_from_all() {
    return HelperList { today, children: [], helpers: [], is_barred_from_all: true }
  }

  HelperList {
    today,
    children: home.children.map((id, child) => ChildName { id, name: child.name }),
    helpers: shown(home.id, home.household, home.children, today),
  }
}

// Guardians count toward this, but only a helper is refused for it.
const max_adults = 30

export mutation add(user: User, edit db: State, contact: NewContact) -> Int {
  var home = access.home(db, user)
  helper_id = contacts.add(edit home.household, contact, is_guardian: false)
  if home.household.adults.size > max_adults {
    fail calls.invalid("A household can list {max_adults} people. Remove someone first.")
  }

  home.save(edit db, user)
  helper_id
}

export mutation update(
  user: User,
  edit db: State,
  now: Now,
  helper_id: Int,
  change: Edit<ContactDetails>,
) -> ContactDetails {
  var home = access.home(db, user)
  at = position(home.household, helper_id)
  if home.is_out_of_reach(home.household.adults[at], db.local_time(now).date) {
    fail calls.forbidden("Another guardian has to change {home.household.adults[at].name}.")
  }

  details = contacts.update(edit home.household.adults[at], change)
  home.save(edit db, user)
  details
}

// This ends their passes, which a guardian can't do for a child whom they're barred from.
export mutation remove(user: User, edit db: State, now: Now, helper_id: Int) {
  var home = access.home(db, user)
  removed = home.household.adults.remove(position(home.household, helper_id))
  if home.is_out_of_reach(removed, db.local_time(now).date) {
    fail calls.forbidden("Another guardian has to remove {removed.name}.")
  }

  home.save(edit db, user)
}

pub fn position(household: Household, helper_id: Int) -> Size {
  at = contacts.position(household, helper_id)
  if household.adults[at].is_guardian {
    fail calls.forbidden("Only the office can change a guardian.")
  }

  at
}
