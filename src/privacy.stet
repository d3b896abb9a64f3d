// Proves that nothing a guardian is told depends on another household's people. Each proof makes a
// call, changes a secret, and makes the call again. Nothing runs this code.
import calls { CallError, Edit }
import time { Date }
import server/backend { Now, User }
import server/private_rows { Private }
import server/store
import ./access { Viewer }
import ./account { Me }
import ./contacts { ContactDetails, NewContact }
import ./family { Family }
import ./gate_records { Collector, Handover, Note }
import ./helpers { HelperList }
import ./passes
import ./pickup { Pickup }
import ./records { Household, PassDays, Weekday }
import ./refusals
import ./state { State }

// Every export that a guardian can use and that reads the school's data. Add a case for a new one.
pub type Query = me | overview(start: Date?) | list_helpers

pub type Mutation =
  | add_helper(NewContact)
  | update_helper(Int, Edit<ContactDetails>)
  | remove_helper(Int)
  | give_weekly(Int, List<Text>, List<Weekday>)
  | give_once(Int, List<Text>, Date)
  | end_pass(Int, Text, PassDays)

type Reply =
  | me(Me)
  | family(Family)
  | helpers(HelperList)
  | id(Int)
  | details(ContactDetails)
  | done

fn ask(query: Query, user: User, db: State, now: Now) -> Reply {
  match query {
    :me => :me(account.me(user, db, now))
    :overview(start) => :family(family.overview(user, db, now, start))
    :list_helpers => :helpers(helpers.list(user, db, now))
  }
}

fn send(mutation: Mutation, user: User, edit db: State, now: Now) -> Reply {
  match mutation {
    :add_helper(contact) => return :id(helpers.add(user, edit db, contact))
    :update_helper(id, change) => return :details(helpers.update(user, edit db, now, id, change))
    :remove_helper(id) => helpers.remove(user, edit db, now, id)
    :give_weekly(id, child_ids, weekdays) =>
      passes.give_weekly(user, edit db, id, child_ids, weekdays)
    :give_once(id, child_ids, day) => passes.give_once(user, edit db, now, id, child_ids, day)
    :end_pass(id, child_id, occasion) => passes.end(user, edit db, id, child_id, occasion)
  }

  :done
}

// The reply, and the caller's own household as it would be saved.
fn try_out(
  mutation: Mutation,
  user: User,
  db: State,
  now: Now,
  own: Text?,
) -> (Reply, Private<Household>?) {
  var draft = copy db

  // allow(lost-edit): each run starts from the same rows.
  reply = send(mutation, user, edit draft, now)
  (reply, if own is some(id) { draft.households.get(id) } else { none })
}

// A refusal could give a secret away too.
type Outcome<T, E> = replied(T) | refused(E)

fn outcome<T, E>(f: fn() -> T fails E) -> Outcome<T, E> {
  :replied(f() catch refusal { return :refused(refusal) })
}

// In the next two, `other` has any name, guardians, helpers, phone numbers and passes, so long as
// the user isn't one of those guardians.
pub fn queries_hide_other_households(
  edit db: State,
  user: User,
  now: Now,
  query: Query,
  id: Text,
  other: Household,
) -> ProofOnly<Bool> fails nothing {
  claim result

  own = db.household_of_account(user.id)
  if own == id or other.has_guardian(user.id) { return proof_only(true) }

  home = outcome(() => access.home_even_if_barred(db, user))
  who = access.off_duty(db, user)
  before = outcome(() => ask(query, user, db, now))
  db.put_household(id, other)
  still_own = db.household_of_account(user.id)
  prove if own is some(own_id) { still_own == own_id }
  prove if still_own is some(own_id) { own == own_id }
  prove still_own == own
  still_home = outcome(() => access.home_even_if_barred(db, user))
  prove identical(still_home, home)
  still_who = access.off_duty(db, user)
  prove identical(still_who, who)
  after = outcome(() => ask(query, user, db, now))
  prove if query is :me { identical(before, after) }
  prove if query is :overview(_) { identical(before, after) }
  prove if query is :list_helpers { identical(before, after) }
  proof_only(identical(before, after))
}

pub fn mutations_hide_other_households(
  edit db: State,
  user: User,
  now: Now,
  mutation: Mutation,
  id: Text,
  other: Household,
) -> ProofOnly<Bool> fails nothing {
  claim result

  own = db.household_of_account(user.id)
  if own == id or other.has_guardian(user.id) { return proof_only(true) }

  home = outcome(() => access.home(db, user))
  before = outcome(() => try_out(mutation, user, db, now, own))
  db.put_household(id, other)
  still_own = db.household_of_account(user.id)
  prove if own is some(own_id) { still_own == own_id }
  prove if still_own is some(own_id) { own == own_id }
  prove still_own == own
  still_home = outcome(() => access.home(db, user))
  prove identical(still_home, home)
  after = outcome(() => try_out(mutation, user, db, now, own))

  // All six at once are too much for one search.
  prove if mutation is :add_helper(_) { identical(before, after) }
  prove if mutation is :update_helper(_, _) { identical(before, after) }
  prove if mutation is :remove_helper(_) { identical(before, after) }
  prove if mutation is :give_weekly(_, _, _) { identical(before, after) }
  prove if mutation is :give_once(_, _, _) { identical(before, after) }
  prove if mutation is :end_pass(_, _, _) { identical(before, after) }
  proof_only(identical(before, after))
}

pub fn queries_hide_other_collectors(
  edit db: State,
  user: User,
  now: Now,
  query: Query,
  key: (Date, Text),
  other: Collector,
) -> ProofOnly<Bool> fails nothing {
  claim result

  handover = db.handovers.get(key) else return proof_only(true)
  owner = handover.collector.owner
  if db.household_of_account(user.id) == owner { return proof_only(true) }

  before = outcome(() => ask(query, user, db, now))
  db.handovers.put(key, Handover { ..handover, collector: Private(owner, other) })
  after = outcome(() => ask(query, user, db, now))
  proof_only(identical(before, after))
}

// ## What guardians hear from the gate

pub fn queries_hide_notes(
  edit db: State,
  user: User,
  now: Now,
  query: Query,
  take other: store.Table<(Date, Text, Text), Private<Note>>,
) -> ProofOnly<Bool> fails nothing {
  claim result

  before = outcome(() => ask(query, user, db, now))
  db.notes = other
  after = outcome(() => ask(query, user, db, now))
  proof_only(identical(before, after))
}

// What's saved for one household doesn't depend on whom any other lists.
pub fn refusals_hide_other_households(
  edit db: State,
  who: Viewer,
  trip: Pickup,
  name: Text,
  own: Text,
  id: Text,
  other: Household,
) -> ProofOnly<Bool> fails nothing {
  claim result

  if own == id { return proof_only(true) }

  before = outcome(() => refusals.told_to(db, who, trip, own, name))
  db.put_household(id, other)
  after = outcome(() => refusals.told_to(db, who, trip, own, name))
  proof_only(identical(before, after))
}
