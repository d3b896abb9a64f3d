// Who may see and do what. Queries and mutations get their rows from these functions, and don't
// test the caller themselves.
import calls
import time { Date }
import server/backend { Staff, User }
import server/private_rows { Private }
import ./gate_records { Note }
import ./pickup
import ./records { Adult, Child, Household }
import ./roles { Role }
import ./staff_family
import ./state { State }

pub fn works_at_gate(rank: Int) -> Bool { rank >= Role.teacher.rank() }
pub fn works_in_office(rank: Int) -> Bool { rank >= Role.office.rank() }

// The person who is calling. Only this module can make one, so a query can't ask as someone else.
pub check Viewer {
  pub readonly id: Text,
  pub readonly rank: Int,
  pub readonly household_id: Text?,  // the household in which they're a guardian
  pub readonly family: List<Text>,   // as staff_family.stet finds them
}

spec fn Viewer.is_true_to(self, db: State, id: Text, rank: Int) -> Bool {
  @id == id
    and @rank == rank
    and @household_id == db.household_of_account(id)
    and @family == staff_family.household_ids(db, id)
}

pub fn viewer(db: State, user: User) -> Viewer {
  claim result.is_true_to(db, user.id, user.role)

  viewer_with(db, user.id, user.role)
}

pub fn office(db: State, staff: Staff) -> Viewer {
  claim result.is_true_to(db, staff.id, staff.role)

  viewer_with(db, staff.id, staff.role)
}

pub fn at_gate(db: State, user: User) -> Viewer {
  who = viewer(db, user)
  check_is_staff(who)
  who
}

fn viewer_with(db: State, id: Str, rank: Int) -> Viewer {
  Viewer {
    id,
    rank,
    household_id: db.household_of_account(id),
    family: staff_family.household_ids(db, id),
  }
}

// This is a query's only way to look inside a private row, as main.stet claims.
pub fn open<T>(who: Viewer, stored: Private<T>) -> read T? {
  from stored

  // Only staff can open a row that isn't their own household's, and not within their own family.
  claim (result is not none)
    == (who.household_id == stored.owner
      or (who.rank >= Role.teacher.rank() and not who.family.has(stored.owner)))

  is_their_job = works_at_gate(who.rank) and not who.family.has(stored.owner)
  if who.household_id != stored.owner and not is_their_job { return none }
  stored.read(private_rows.read_as(stored.owner))
}

// ## For guardians
// A guardian never names a household, so there's no id for them to tamper with.

// What a job would let them open depends on other households' guardians, so this ignores their job.
pub fn open_own<T>(who: Viewer, stored: Private<T>) -> read T? {
  from stored

  if who.household_id != stored.owner { return none }
  open(who, stored)
}

// The caller without any job, so that privacy.stet knows that no other household comes into it.
pub fn off_duty(db: State, user: User) -> Viewer {
  claim result.household_id == db.household_of_account(user.id)
    and result.rank < Role.teacher.rank()

  Viewer {
    id: user.id,
    rank: Role.guardian.rank(),
    household_id: db.household_of_account(user.id),
    family: [],
  }
}

// Of rows that are kept for each household, their own household's.
pub fn own_among<T: Copy>(who: Viewer, rows: [Private<T>]) -> T? {
  row = try rows.first_where(it => who.household_id == it.owner)
  copy open_own(who, row)
}

// `children` is by id. It leaves out those whom this guardian is barred from collecting, whose
// names are in `barred_from`.
pub data Home {
  id: Text,
  household: Household,
  guardian_id: Int,
  children: Map<Text, Child> = Map(),
  barred_from: List<Text> = [],
}

pub fn Home.is_barred_from_all(self) -> Bool {
  @children.is_empty() and not @barred_from.is_empty()
}

// A guardian who is barred from every child has nothing to arrange, and mustn't see the helpers.
pub fn home(db: State, user: User) -> Home {
  claim if succeeds { db.saved_household(result.id) == result.household }
  claim if succeeds {
    any adult in result.household.adults {
      adult.id == result.guardian_id and adult.is_guardian and adult.account_id == user.id
    }
  }

  found = home_even_if_barred(db, user)
  if found.is_barred_from_all() {
    fail calls.forbidden(
      "You can't change your household's helpers. Please contact the school office."
    )
  }

  found
}

// For the screens that tell them so.
pub fn home_even_if_barred(db: State, user: User) -> Home {
  claim if succeeds { db.household_of_account(user.id) == result.id }
  claim if succeeds {
    every id, _ in result.children { db.children.row(id)?.custody.includes(result.id) == true }
  }

  who = viewer(db, user)
  id = who.household_id else fail calls.forbidden(not_a_guardian)
  stored = db.households.get(id) else fail calls.forbidden(not_a_guardian)
  own = open_own(who, stored) else fail calls.forbidden(not_a_guardian)
  guardian = own.guardian_with(user.id) else fail calls.forbidden(not_a_guardian)

  Home(id, own, guardian, db.children_of(id))
}

fn Home.new(id: Text, own: Household, guardian: Adult, own_children: Map<Text, Child>) -> Home {
  claim result.id == id and identical(result.household, own) and result.guardian_id == guardian.id
  claim every child_id, child in result.children {
    own_children.has(child_id) and not pickup.is_barred(child, guardian.name)
  }

  var found = Home { id, household: own, guardian_id: guardian.id }
  for child_id, own_child in own_children {
    if pickup.is_barred(own_child, guardian.name) {
      found.barred_from.push(own_child.name)
    } else {
      found.children[child_id] = own_child
    }
  }

  found
}

pub fn Home.child(self, id: Str) -> Child {
  @children.get(id) else fail calls.not_found("You can't arrange that child's pickups.")
}

// Whether they still have a pass for a child whom this guardian is barred from.
pub fn Home.is_out_of_reach(self, helper: Adult, today: Date) -> Bool {
  helper.passes.any(pass => not pass.days.are_over(today) and not @children.has(pass.child_id))
}

// Each of a guardian's mutations proves here that it keeps the store's rules about households.
pub fn Home.save(self, edit db: State, user: User) {
  proved require @is_fair_change(db, user)
  claim identical(db, State { ..old db, households: db.households })
  claim db.households.differs_only_at((old db).households, @id)
  claim db.households.row(@id)?.owner == @id
  claim db.saved_household(@id) is some(now)
    and (old db).saved_household(@id) is some(was)
    and now.has_same_guardians(was)
    and now.new_passes_are_from(was, user.id)
    and now.keeps_identities(was)

  db.put_household(@id, @household)
}

spec fn Home.is_fair_change(self, db: State, user: User) -> Bool {
  db.saved_household(@id) is some(was)
    and @household.has_same_guardians(was)
    and @household.new_passes_are_from(was, user.id)
    and @household.keeps_identities(was)
}

const not_a_guardian = "The office hasn't listed you as a guardian."

// ## For staff
// A job at the school gives nobody a view of their own family, or power over it. The family of a
// guardian who has their name counts as theirs, and so do the households of a child whom they're
// barred from.

spec fn Viewer.may_look_after(self, household_id: Text) -> Bool {
  @rank >= Role.teacher.rank() and not @family.has(household_id)
}

spec fn Viewer.may_look_after_child(self, it: Child) -> Bool {
  @may_look_after(it.custody.first)
    and (it.custody.second is not some(second) or @may_look_after(second))
}

fn check_is_staff(who: Viewer) {
  if not works_at_gate(who.rank) { fail calls.forbidden("Only the school's staff can do that.") }
}

fn Viewer.is_related_to(self, household_ids: [Text]) -> Bool {
  household_ids.any(id => @family.has(id))
}

fn check_is_unrelated(who: Viewer, household_ids: [Text]) {
  if who.is_related_to(household_ids) {
    fail calls.forbidden(
      "This concerns your own family, or a guardian or a bar in your name, so a colleague has to look after it."
    )
  }
}

pub fn household(db: State, who: Viewer, id: Text) -> Household {
  claim if succeeds { who.may_look_after(id) and db.saved_household(id) == result }

  check_is_staff(who)
  check_is_unrelated(who, [id])
  stored = db.households.get(id) else fail calls.not_found("That household has been removed.")
  open(who, stored) else fail calls.not_found()
}

// By id.
pub fn households(db: State, who: Viewer) -> Map<Text, Household> {
  claim every id, _ in result { not who.family.has(id) }

  var found = Map<Text, Household>()
  for (id, stored) in db.households.all().to_list() {
    if not who.family.has(id) and open(who, stored) is some(opened) { found[id] = opened }
  }

  found
}

pub fn child(db: State, who: Viewer, id: Str) -> Child {
  claim if succeeds {
    db.children.row(id) is some(saved) and identical(saved, result)
  }

  claim if succeeds { who.may_look_after_child(result) }

  check_is_staff(who)
  found = db.children.get(id) else fail calls.not_found("That child is no longer on the register.")
  check_is_unrelated(who, found.custody.households())
  found
}

// By id.
pub fn children(db: State, who: Viewer) -> Map<Text, Child> {
  // Nobody else is left off the gate's list.
  claim if succeeds {
    every id: Text {
      result.has(id) == (db.children.row(id) is some(it) and who.may_look_after_child(it))
    }
  }

  check_is_staff(who)
  var found = db.children.all().to_map()
  found.retain((_, it) => not who.is_related_to(it.custody.households()))
  prove every _, it in found { who.may_look_after_child(it) }
  found
}

// Those of a household's children who don't also live in the viewer's family, by id.
pub fn children_of(db: State, who: Viewer, household_id: Str) -> Map<Text, Child> {
  var found = db.children_of(household_id)
  found.retain((_, it) => not who.is_related_to(it.custody.households()))
  found
}

// A bar that misses their account's name may still match another spacing of it.
pub fn check_may_clear(db: State, account_id: Str, name: Str) {
  if db.is_own_name(account_id, name) {
    fail calls.forbidden("That's your own name, so a colleague has to clear it.")
  }
}

// The log leaves out a child who was in the viewer's family at the time, or is now.
pub fn may_see_in_log(db: State, who: Viewer, child_id: Str, households_then: [Text]) -> Bool {
  households_now = db.children.get(child_id)?.custody.households() else []
  not who.is_related_to(households_then) and not who.is_related_to(households_now)
}

pub fn notes(who: Viewer, stored: [Private<Note>]) -> List<Note> {
  stored
    .filter_map(row => copy open(who, row))
    .filter(note => not who.is_related_to(note.household_ids))
}

// An account has a guardian's name and email address, and keeps them when that guardian is removed.
pub fn may_see_account(db: State, who: Viewer, account_id: Str) -> Bool {
  account_id == who.id or not is_familys_account(db, who, account_id)
}

pub fn check_may_change_account(db: State, staff: Staff, account_id: Str) {
  household_id = db.last_household_of(account_id) else return
  check_is_unrelated(office(db, staff), [household_id])
}

// The answer is the same for one of their family who has been removed, so it doesn't show that.
pub fn check_may_give_account(db: State, staff: Staff, account_id: Str) {
  if db.household_of_account(account_id) is not none
      or is_familys_account(db, office(db, staff), account_id) {
    fail calls.invalid("A guardian already signs in with that address.", field: "email")
  }
}

fn is_familys_account(db: State, who: Viewer, account_id: Str) -> Bool {
  db.last_household_of(account_id) is some(household_id) and who.family.has(household_id)
}
