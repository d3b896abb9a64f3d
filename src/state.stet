// What the server saves. rules.stet says how that may change.
part rules

import time { Date }
import tzdata
import zone { LocalTime }
import server/members
import server/private_rows { Private }
import server/saved_state
import server/store
import ./gate_records { Absence, Handover, Note, Refusal }
import ./names { Name }
import ./pickup { Pickup, Verdict }
import ./records { Adult, Child, Household }
import ./roles { Role }

pub data School { name: Name, time_zone: Text }

// `guardian_name` has the letters of each guardian's name.
pub data HouseholdIndexes { account: store.Index<Text>, guardian_name: store.Index<Text> }

pub HouseholdIndexes is store.Indexes<Text, Private<Household>> {
  fn add_keys(edit self, _id: Text, stored: Private<Household>) {
    claim every account_id: Text {
      @account.has(account_id)
        == ((old @account).has(account_id) or inside(stored).has_guardian(account_id))
    }

    claim every letters: Text {
      @guardian_name.has(letters)
        == ((old @guardian_name).has(letters)
          or has_guardian_spelled(inside(stored).adults, letters))
    }

    adults = stored.read_for_index(@account).adults
    for at, adult in adults {
      invariant every account_id: Text {
        @account.has(account_id)
          == ((old @account).has(account_id)
            or adults[..at].any(it => it.is_guardian and it.account_id == account_id))
      }

      invariant every letters: Text {
        @guardian_name.has(letters)
          == ((old @guardian_name).has(letters) or has_guardian_spelled(adults[..at], letters))
      }

      if not adult.is_guardian { continue }
      if adult.account_id is some(account_id) { @account.add_unique(account_id) }
      @guardian_name.add(names.letters_of(adult.name))
    }
  }
}

spec fn has_guardian_spelled(adults: [Adult], letters: Text) -> Bool {
  adults.any(it => it.is_guardian and names.letters_of(it.name) == letters)
}

pub data ChildIndexes { household: store.Index<Text> }

pub ChildIndexes is store.Indexes<Text, Child> {
  fn add_keys(edit self, _id: Text, child: Child) {
    @household.add(child.custody.first)
    if child.custody.second is some(second) { @household.add(second) }
  }
}

pub type Children = store.Table<Text, Child, store.InMemory, ChildIndexes>
pub type Refusals = store.Table<(Date, Text, Text), Refusal>

// A private row's owner is a household, or else the staff.
pub type State {
  pub school: School? = none,  // It's none until the office has set it up.
  pub account_names: store.Table<Text, Name> = store.Table(),  // by account id
  pub households: store.Table<Text, Private<Household>, store.InMemory, HouseholdIndexes> =
    store.Table(),
  pub children: Children = store.Table(),
  pub handovers: store.Table<(Date, Text), Handover> = store.Table(),  // by day and child
  pub absences: store.Table<(Date, Text), Absence> = store.Table(),    // by day and child

  // These two are by day, child and id.
  pub notes: store.Table<(Date, Text, Text), Private<Note>> = store.Table(),
  pub refusals: Refusals = store.Table(),

  // By account id, the household that a guardian was removed from, until they're one again.
  pub former_homes: store.Table<Text, Text> = store.Table(),
}

pub State is store.Tables

pub fn State.time_zone(self) -> Text { @school?.time_zone else "UTC" }

// What the calendar and the clock on the school's wall show.
pub fn State.local_time(self, now: Moment) -> LocalTime {
  time_zone = tzdata.load(@time_zone()) else panic("only a known zone is saved")
  time_zone.to_local(now)
}

// Whether anything that the gate has recorded is dated this day or later.
pub fn State.has_records_from(self, first: Date) -> Bool {
  claim result == not @has_only_records_before(first)

  @handovers.all().reversed().limit(1).keys().any(last => last.0 >= first)
    or @absences.all().reversed().limit(1).keys().any(last => last.0 >= first)
    or @refusals.all().reversed().limit(1).keys().any(last => last.0 >= first)
    or @notes.all().reversed().limit(1).keys().any(last => last.0 >= first)
}

pub spec fn State.has_only_records_before(self, day: Date) -> Bool {
  every key: (Date, Text) {
    if @handovers.row(key) is not none { key.0 < day }
  }
    and every key: (Date, Text) {
      if @absences.row(key) is not none { key.0 < day }
    }
    and every key: (Date, Text, Text) {
      if @refusals.row(key) is not none { key.0 < day }
    }
    and every key: (Date, Text, Text) {
      if @notes.row(key) is not none { key.0 < day }
    }
}

pub fn State.is_own_name(self, account_id: Str, name: Str) -> Bool {
  @account_names.get(account_id) is some(own) and names.are_same(own, name)
}

// The id of the household in which this account is a guardian.
pub fn State.household_of_account(self, account_id: Str) -> Text? {
  claim every id: Text {
    (result == id) == (@saved_household(id)?.has_guardian(account_id) == true)
  }

  @households.find(it => it.account, account_id).map(found => found.0)
}

// The id of the household in which this account is a guardian, or else last was.
pub fn State.last_household_of(self, account_id: Str) -> Text? {
  @household_of_account(account_id) else @former_homes.get(account_id)
}

// The households over which a job gives this account no power: those in which it's a guardian or
// has a guardian's name, each one that shares a child with those, and those of any child whom it's
// barred from.
pub fn State.family_of(self, account_id: Str) -> List<Text> {
  // Whoever a bar names has no say over that child's households, whether or not they're a guardian.
  claim every child_id: Text {
    if @children.row(child_id) is some(child)
        and @account_names.row(account_id) is some(name)
        and pickup.is_barred(child, name) {
      every id: Text {
        if child.custody.includes(id) { result.has(id) }
      }
    }
  }

  // Nor has whoever has a guardian's name over that guardian's family, whatever their address.
  claim every home_id: Text {
    if @saved_household(home_id) is some(home) and any adult in home.adults {
      adult.is_guardian and @is_own_name(account_id, adult.name)
    } {
      every id: Text {
        if id == home_id or share_a_child(@children, home_id, id) { result.has(id) }
      }
    }
  }

  claim every id: Text {
    result.has(id)
      == (@homes_barred_to(account_id).has(id)
        or (@household_of_account(account_id) is some(own)
          and (id == own or share_a_child(@children, own, id)))
        or any home_id in @homes_of_namesakes(account_id) {
          id == home_id or share_a_child(@children, home_id, id)
        })
  }

  @homes_barred_to(account_id)
    + @own_family(account_id)
    + families_around(@children, @homes_of_namesakes(account_id))
}

fn State.own_family(self, account_id: Str) -> List<Text> {
  family_around(@children, @household_of_account(account_id) else return [])
}

// The households that have a guardian with this account's name, who may be the same person.
fn State.homes_of_namesakes(self, account_id: Str) -> List<Text> {
  claim every id: Text {
    result.has(id)
      == (@saved_household(id) is some(home)
        and @account_names.row(account_id) is some(own)
        and has_guardian_spelled(home.adults, names.letters_of(own)))
  }

  name = @account_names.get(account_id) else return []
  @households.all_with_key(it => it.guardian_name, names.letters_of(name)).keys()
}

// Whether a child outside this account's own family has a guardian with its name.
pub fn State.has_namesake_guardian(self, account_id: Str) -> Bool {
  own = @own_family(account_id)
  @homes_of_namesakes(account_id).any(id => not own.has(id) and not @children_of(id).is_empty())
}

// The households of each child who has a bar that stops this account's name.
pub fn State.homes_barred_to(self, account_id: Str) -> List<Text> {
  homes_barring(@children, @account_names.get(account_id) else return [])
}

// By id.
pub fn State.children_of(self, household_id: Str) -> Map<Text, Child> {
  living_in(@children, household_id)
}

// These take just the one table, so that privacy.stet knows that no other makes a difference.
fn family_around(children: Children, own: Text) -> List<Text> {
  claim every id: Text {
    result.has(id) == (id == own or share_a_child(children, own, id))
  }

  var family: List<Text> = [own]
  own_children = living_in(children, own)
  for _, child in own_children {
    invariant family.has(own)
      and every id in family { id == own or share_a_child(children, own, id) }
    invariant every child_id, seen in own_children {
      _rest.has(child_id) or every id: Text {
        if seen.custody.includes(id) { family.has(id) }
      }
    }

    family.append(child.custody.households())
  }

  family
}

fn families_around(children: Children, homes: [Text]) -> List<Text> {
  claim every id: Text {
    result.has(id) == any home in homes { id == home or share_a_child(children, home, id) }
  }

  var families = List<Text>()
  for at, next in homes {
    invariant every id: Text {
      families.has(id)
        == any home in homes[..at] { id == home or share_a_child(children, home, id) }
    }

    families.append(family_around(children, next))
  }

  families
}

fn homes_barring(children: Children, name: Text) -> List<Text> {
  claim every id: Text { result.has(id) == houses_a_child_barring(children, id, name) }

  var homes = List<Text>()
  everyone = children.all().to_map()
  for _, child in everyone {
    invariant every id in homes { houses_a_child_barring(children, id, name) }
    invariant every child_id, seen in everyone {
      _rest.has(child_id) or not pickup.is_barred(seen, name) or every id: Text {
        if seen.custody.includes(id) { homes.has(id) }
      }
    }

    if pickup.is_barred(child, name) { homes.append(child.custody.households()) }
  }

  homes
}

spec fn houses_a_child_barring(children: Children, household_id: Text, name: Text) -> Bool {
  any id: Text {
    children.row(id) is some(child)
      and child.custody.includes(household_id)
      and pickup.is_barred(child, name)
  }
}

spec fn share_a_child(children: Children, one: Text, other: Text) -> Bool {
  any id: Text {
    children.row(id) is some(child)
      and child.custody.includes(one)
      and child.custody.includes(other)
  }
}

fn living_in(children: Children, household_id: Str) -> Map<Text, Child> {
  claim every id: Text {
    if children.row(id) is some(child) and child.custody.includes(household_id) {
      result.get(id) is some(found) and identical(found, child)
    } else {
      not result.has(id)
    }
  }

  children.all_with_key(it => it.household, household_id).to_map()
}

// For claims, which may look inside any row since they never run.
pub spec fn State.saved_household(self, id: Text) -> Household? { inside(try @households.row(id)) }

pub fn State.put_household(edit self, id: Str, take household: Household) {
  @households.put(id, Private(id, household))
}

pub const database = saved_state.Database<State>.new()

// Users sign in with an email address that they've shown is theirs. Their session is in a cookie.
pub const store_options: saved_state.Options = saved_state.Options {
  members: members.Options {
    token_transport: :cookie,
    names: :confirmed_emails,
    top_role: Role.office.rank(),  // So that someone who leaves the office can be removed.
  },
}
