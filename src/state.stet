// What the server saves, and the rules that every change has to follow.
import time { Date }
import tzdata
import zone { LocalTime }
import server/members
import server/private_rows { Private }
import server/saved_state
import server/store
import ./gate_records { Absence, Handover, Note }
import ./names { Name }
import ./pickup { Pickup }
import ./records { Child, Household }
import ./roles { Role }

pub data School { name: Name, time_zone: Text }

pub data HouseholdIndexes { account: store.Index<Text> }

pub HouseholdIndexes is store.Indexes<Text, Private<Household>> {
  fn add_keys(edit self, _id: Text, stored: Private<Household>) {
    for adult in stored.read_for_index(@account).adults {
      if adult.account_id is some(account_id) { @account.add_unique(account_id) }
    }
  }
}

pub data ChildIndexes { household: store.Index<Text> }

pub ChildIndexes is store.Indexes<Text, Child> {
  fn add_keys(edit self, _id: Text, child: Child) {
    @household.add(child.custody.first)
    if child.custody.second is some(second) { @household.add(second) }
  }
}

// A private row's owner is a household, or else the staff.
pub type State {
  pub school: School? = none,  // It's none until the office has set it up.
  pub account_names: store.Table<Text, Name> = store.Table(),  // by account id
  pub households: store.Table<Text, Private<Household>, store.InMemory, HouseholdIndexes> =
    store.Table(),
  pub children: store.Table<Text, Child, store.InMemory, ChildIndexes> = store.Table(),
  pub handovers: store.Table<(Date, Text), Handover> = store.Table(),  // by day and child
  pub absences: store.Table<(Date, Text), Absence> = store.Table(),    // by day and child
  // by day, child and id
  pub notes: store.Table<(Date, Text, Text), Private<Note>> = store.Table(),
}

pub State is store.Tables

// What the calendar and the clock on the school's wall show.
pub fn State.local_time(self, now: Moment) -> LocalTime {
  time_zone = tzdata.load(@school?.time_zone else "UTC") else panic("only a known zone is saved")
  time_zone.to_local(now)
}

// The id of the household in which this account is a guardian.
pub fn State.household_of_account(self, account_id: Str) -> Text? {
  @households.find(it => it.account, account_id).map(found => found.0)
}

// By id.
pub fn State.children_of(self, household_id: Str) -> Map<Text, Child> {
  @children.all_with_key(it => it.household, household_id).to_map()
}

pub fn State.put_household(edit self, id: Str, take household: Household) {
  @households.put(id, Private(id, household))
}

pub const database = saved_state.Database<State>.new()

// Users sign in with an email address that they've shown is theirs. Their session is in a cookie.
pub const store_options: saved_state.Options = saved_state.Options {
  members: members.Options {
    token_transport: :cookie,
    names: :confirmed_emails,
    top_role: Role.office.rank(),  // So that someone who leaves the office can be removed.
  },
}

pub State is saved_state.Stored {
  keeps_members = true
  keeps_jobs = true
  staff_role = Role.office.rank()  // The lowest rank for an export that takes `Staff`.

  // This runs after every change. If a rule is broken, nothing is saved.
  fn rules(before: State, after: State, edit tx: saved_state.Tx) {
    State { school, account_names, households, children, handovers, absences, notes } = after
    is_office = tx.role >= Role.office.rank()
    is_staff = tx.role >= Role.teacher.rank()

    only_own_name = account_names.all_changes(before.account_names, (id, _, _) => id == tx.user_id)
    tx.guard_rule("only the office names someone else's account", is_office or only_own_name)

    kept_school =
      tx.keeps_rule("only the office sets up the school", is_office or school == before.school)
    proved require kept_school

    is_own_household = households.all_changes(before.households, (id, _, _) => {
      before.household_of_account(tx.user_id) == id
    })

    tx.guard_rule(
      "only the office and its own guardians change a household",
      is_office or is_own_household,
    )

    same_guardians = households.all_changes(before.households, (_, old_row, new_row) => {
      old_row.map(row => inside(row).guardians()) == new_row.map(row => inside(row).guardians())
    })

    tx.guard_rule("only the office changes who is a guardian", is_office or same_guardians)

    in_own_name = households.all_changes(before.households, (_, old_row, new_row) => {
      row = new_row else return true
      inside(row).new_passes_are_from(old_row.map(it => copy inside(it)), tx.user_id)
    })

    tx.guard_rule("only a guardian gives a pass, in their own name", in_own_name)

    same_children = children.all_changes(before.children, (_, _, _) => false)
    kept_children =
      tx.keeps_rule("only the office changes a child's record", is_office or same_children)
    proved require kept_children

    // A child and a day have one key, so a second handover would have to replace the first.
    are_final = handovers.all_old_rows(before.handovers, _ => false)
    kept_once = tx.keeps_rule("a child is released at most once a day", are_final)
    proved require kept_once

    by_staff_today = handovers.all_changes(before.handovers, (key, _, handover) => {
      is_staff and handover?.staff_id == tx.user_id and key.0 == before.local_time(tx.now).date
    })

    kept_by_staff =
      tx.keeps_rule("only staff record a handover, and only for today", by_staff_today)
    proved require kept_by_staff

    were_allowed = handovers.all_changes(before.handovers, (key, _, new_row) => {
      new_row is some(handover) and before.allows(key.0, key.1, handover)
    })

    kept_allowed = tx.keeps_rule("a child only leaves with someone who may take them", were_allowed)
    proved require kept_allowed

    same_absences = absences.all_changes(before.absences, (_, _, _) => false)
    kept_absences = tx.keeps_rule("only staff say who is absent", is_staff or same_absences)
    proved require kept_absences

    only_added = notes.all_changes(before.notes, (_, old_note, _) => is_staff and old_note is none)
    kept_notes = tx.keeps_rule("only staff write a note, and nobody changes one", only_added)
    proved require kept_notes
  }

  // These are also tested on the rows that a new release starts with.
  fn invariants(before: State, after: State, edit checks: saved_state.Checks) {
    State { households, children, handovers, absences, .. } = after

    homes_exist = children.all_new_values(
      before.children,
      child => child.custody.households(),
      ids => ids.all(id => households.has(id)),
    )
    checks.guard_rule("a child's households exist", homes_exist)

    nobody_is_left = households.all_changes(before.households, (id, _, _) => {
      households.has(id) or children.count_by(it => it.household, id) == 0
    })

    checks.guard_rule("a household that has children isn't removed", nobody_is_left)

    never_both = handovers.all_changes(before.handovers, (key, _, _) => not absences.has(key))
      and absences.all_changes(
        before.absences,
        (key, _, absence) => absence is none or not handovers.has(key),
      )
    kept_never_both = checks.keeps_rule("an absent child isn't handed over", never_both)
    proved require kept_never_both
  }
}

fn State.allows(self, day: Date, child_id: Str, handover: Handover) -> Bool {
  (household_id, collector) = (handover.collector.owner, inside(handover.collector))
  child = @children.get(child_id) else return false
  stored = @households.get(household_id) else return false
  adult = inside(stored).adult(collector.adult_id) else return false
  verdict = Pickup { child_id, child, day }.verdict(household_id, inside(stored), adult)
  verdict.allows and adult.name == collector.name
}

// Only the rules may call this, as main.stet claims.
fn inside<T>(stored: Private<T>) -> read T {
  stored.read(private_rows.read_as(stored.owner)) else panic("an owner can read their own row")
}
