// What the server saves, and how to look it up. rules.stet says how it may change.
part rules

import time { Date }
import tzdata
import zone { LocalTime }
import server/members
import server/private_rows { Private }
import server/saved_state
import server/store
import ./gate_records { Absence, Handover, Note, Refusal }
import ./names { Name }
import ./pickup { Pickup, Verdict }
import ./records { Adult, Child, Household }
import ./roles { Role }
import ./staff_family

pub data School { name: Name, time_zone: Text }

// `guardian_name` has the letters of each guardian's name.
pub data HouseholdIndexes { account: store.Index<Text>, guardian_name: store.Index<Text> }

pub HouseholdIndexes is store.Indexes<Text, Private<Household>> {
  fn add_keys(edit self, _id: Text, stored: Private<Household>) {
    claim every account_id: Text {
      @account.has(account_id)
        == ((old @account).has(account_id) or inside(stored).has_guardian(account_id))
    }

    claim every letters: Text {
      @guardian_name.has(letters)
        == ((old @guardian_name).has(letters)
          or has_guardian_spelled(inside(stored).adults, letters))
    }

    adults = stored.read_for_index(@account).adults
    for at, adult in adults {
      invariant every account_id: Text {
        @account.has(account_id)
          == ((old @account).has(account_id)
            or adults[..at].any(it => it.is_guardian and it.account_id == account_id))
      }

      invariant every letters: Text {
        @guardian_name.has(letters)
          == ((old @guardian_name).has(letters) or has_guardian_spelled(adults[..at], letters))
      }

      if not adult.is_guardian { continue }
      if adult.account_id is some(account_id) { @account.add_unique(account_id) }
      @guardian_name.add(names.letters_of(adult.name))
    }
  }
}

pub spec fn has_guardian_spelled(adults: [Adult], letters: Text) -> Bool {
  adults.any(it => it.is_guardian and names.letters_of(it.name) == letters)
}

pub data ChildIndexes { household: store.Index<Text> }

pub ChildIndexes is store.Indexes<Text, Child> {
  fn add_keys(edit self, _id: Text, child: Child) {
    @household.add(child.custody.first)
    if child.custody.second is some(second) { @household.add(second) }
  }
}

pub type Children = store.Table<Text, Child, store.InMemory, ChildIndexes>
pub type Refusals = store.Table<(Date, Text, Text), Refusal>

// A private row's owner is a household, or else the staff.
pub type State {
  pub school: School? = none,  // It's none until the office has set it up.
  pub account_names: store.Table<Text, Name> = store.Table(),  // by account id
  pub households: store.Table<Text, Private<Household>, store.InMemory, HouseholdIndexes> =
    store.Table(),
  pub children: Children = store.Table(),
  pub handovers: store.Table<(Date, Text), Handover> = store.Table(),  // by day and child
  pub absences: store.Table<(Date, Text), Absence> = store.Table(),    // by day and child

  // These two are by day, child and id.
  pub notes: store.Table<(Date, Text, Text), Private<Note>> = store.Table(),
  pub refusals: Refusals = store.Table(),

  // By account id, the id of the household that a guardian was removed from, until they're one
  // again.
  pub former_homes: store.Table<Text, Text> = store.Table(),
}

pub State is store.Tables

pub fn State.time_zone(self) -> Text { @school?.time_zone else "UTC" }

// What the calendar and the clock on the school's wall show.
pub fn State.local_time(self, now: Moment) -> LocalTime {
  time_zone = tzdata.load(@time_zone()) else panic("only a known zone is saved")
  time_zone.to_local(now)
}

// Whether anything that the gate has recorded is dated this day or later.
pub fn State.has_records_from(self, first: Date) -> Bool {
  claim result == not @has_only_records_before(first)

  @handovers.all().reversed().limit(1).keys().any(last => last.0 >= first)
    or @absences.all().reversed().limit(1).keys().any(last => last.0 >= first)
    or @refusals.all().reversed().limit(1).keys().any(last => last.0 >= first)
    or @notes.all().reversed().limit(1).keys().any(last => last.0 >= first)
}

pub spec fn State.has_only_records_before(self, day: Date) -> Bool {
  every key: (Date, Text) {
    if @handovers.row(key) is not none { key.0 < day }
  }
    and every key: (Date, Text) {
      if @absences.row(key) is not none { key.0 < day }
    }
    and every key: (Date, Text, Text) {
      if @refusals.row(key) is not none { key.0 < day }
    }
    and every key: (Date, Text, Text) {
      if @notes.row(key) is not none { key.0 < day }
    }
}

pub fn State.is_own_name(self, account_id: Str, name: Str) -> Bool {
  @account_names.get(account_id) is some(own) and names.are_same(own, name)
}

// The id of the household in which this account is a guardian.
pub fn State.household_of_account(self, account_id: Str) -> Text? {
  claim every id: Text {
    (result == id) == (@saved_household(id)?.has_guardian(account_id) == true)
  }

  @households.find(it => it.account, account_id).map(found => found.0)
}

// The id of the household in which this account is a guardian, or else last was.
pub fn State.last_household_of(self, account_id: Str) -> Text? {
  @household_of_account(account_id) else @former_homes.get(account_id)
}

// By id.
pub fn State.children_of(self, household_id: Str) -> Map<Text, Child> {
  living_in(@children, household_id)
}

// This takes just the one table, so that privacy.stet knows that no other makes a difference.
fn living_in(children: Children, household_id: Str) -> Map<Text, Child> {
  claim every id: Text {
    if children.row(id) is some(child) and child.custody.includes(household_id) {
      result.get(id) is some(found) and identical(found, child)
    } else {
      not result.has(id)
    }
  }

  children.all_with_key(it => it.household, household_id).to_map()
}

// For claims, which may look inside any row since they never run.
pub spec fn State.saved_household(self, id: Text) -> Household? { inside(try @households.row(id)) }

pub fn State.put_household(edit self, id: Str, take household: Household) {
  @households.put(id, Private(id, household))
}

pub const database = saved_state.Database<State>.new()

// Users sign in with an email address that they've shown is theirs. Their session is in a cookie.
pub const store_options: saved_state.Options = saved_state.Options {
  members: members.Options {
    token_transport: :cookie,
    names: :confirmed_emails,
    top_role: Role.office.rank(),  // So that someone who leaves the office can be removed.
  },
}
