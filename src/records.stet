// The children and the households, as they're saved.
import time { Date }
import ./custody { Custody }
import ./names { Name }

pub type Remark = Text where it.char_count() <= 300, "Keep this to 300 characters."
pub type Relation = Text where it.char_count() <= 40, "Keep this to 40 characters."
pub type Phone = Text where it.char_count() <= 30, "Keep the number to 30 characters."

// Monday is 1.
pub type Weekday = Int where 1 <= it <= 5, "Choose a day from Monday to Friday."

// `instruction` tells the teacher what to do if this person comes. `cleared` has the names that the
// office has said are other people's.
pub data Bar { name: Name, instruction: Remark, cleared: List<Name> = [] }

pub fn Bar.has_cleared(self, name: Str) -> Bool {
  letters = names.letters_of(name)  // A guardian chooses this name, and can make it slow to read.
  @cleared.any(it => names.letters_of(it) == letters)
}

pub data Child { name: Name, class_name: Name, custody: Custody, bars: List<Bar> = [] }

pub fn Child.lives_with(self, other: Child) -> Bool {
  other.custody.includes(@custody.first)
    or (@custody.second is some(second) and other.custody.includes(second))
}

// The page sends and gets this too, so it mustn't come to hold anything private.
pub type PassDays = weekly(Weekday) | once(Date)

pub fn PassDays.cover(self, day: Date) -> Bool {
  match self {
    :weekly(weekday) => weekday == day.weekday()
    :once(date) => date == day
  }
}

pub fn PassDays.are_over(self, today: Date) -> Bool { self is :once(date) and date < today }

// A guardian's permission for a helper to collect one child. `given_by` is that guardian's
// `Adult.id`.
pub data Pass { child_id: Text, days: PassDays, given_by: Int }

// A guardian, whom the office records, or a helper, whom a guardian adds. Only guardians have
// accounts, and only helpers have passes.
pub data Adult {
  id: Int,
  name: Name,
  relation: Relation,
  phone: Phone,
  is_guardian: Bool,
  account_id: Text? = none,
  passes: List<Pass> = [],
}

// Each household numbers its own adults, so that an id says nothing about any other household. An
// id is never used twice, so a screen that's out of date can't act on the wrong person.
pub data Household { name: Name, adults: List<Adult> = [], next_adult_id: Int = 1 }

pub fn Household.new_adult_id(edit self) -> Int {
  @next_adult_id += 1
  @next_adult_id - 1
}

pub fn Household.adult(self, id: Int) -> Adult? {
  claim if result is some(found) { @adults.has(found) and found.id == id }

  @adults.first_where(adult => adult.id == id)
}

pub fn Household.lists(self, name: Str) -> Bool { @adults.any(it => names.are_same(it.name, name)) }

pub fn Household.guardians(self) -> List<Adult> { @adults.filter(adult => adult.is_guardian) }

pub fn Household.guardian_with(self, account_id: Str) -> Adult? {
  @adults.first_where(adult => adult.is_guardian and adult.account_id == account_id)
}

pub fn Household.remove_passes(edit self, is_over: fn(Pass) -> Bool) {
  claim @only_passes_differ(old self, none)

  for edit adult in @adults {
    if not adult.is_guardian { adult.passes.retain(pass => not is_over(pass)) }
  }
}

pub fn Household.forget_account(edit self, account_id: Str) {
  claim @only_accounts_differ(old self)
  claim every i, was in old @adults { was.account_id == account_id or @adults[i] == was }

  for edit adult in @adults {
    if adult.account_id == account_id { adult.account_id = none }
  }
}

pub spec fn Household.only_accounts_differ(self, before: Household) -> Bool {
  self == Household { ..before, adults: @adults }
    and @adults.size == before.adults.size
    and every i, adult in @adults {
      adult == Adult { ..before.adults[i], account_id: adult.account_id }
    }
}

pub spec fn Household.keeps_accounts(self, before: Household) -> Bool {
  every adult in before.adults {
    if adult.is_guardian and adult.account_id is some(id) { @has_guardian(id) }
  }
}

// Whether only helpers' passes have changed since `before`, and any new ones are from this giver.
pub spec fn Household.only_passes_differ(self, before: Household, giver_id: Int?) -> Bool {
  self == Household { ..before, adults: @adults }
    and @adults.size == before.adults.size
    and every i, adult in @adults {
      adult == Adult { ..before.adults[i], passes: adult.passes }
        and (not adult.is_guardian or adult == before.adults[i])
        and every pass in adult.passes {
          before.adults[i].passes.has(pass) or pass.given_by == giver_id
        }
    }
}

// ## What the store's rules ask of a change to a household

pub fn Household.has_guardian(self, account_id: Str) -> Bool {
  @adults.any(it => it.is_guardian and it.account_id == account_id)
}

pub fn Household.has_same_guardians(self, before: Household) -> Bool {
  @adults.all(adult => not adult.is_guardian or before.adults.has(adult))
    and before.adults.all(adult => not adult.is_guardian or @adults.has(adult))
}

// The giver has to have been a guardian already, so nobody can make themselves one to give a pass.
pub fn Household.new_passes_are_from(self, before: Household, account_id: Str) -> Bool {
  // Anyone may make a change that leaves every pass as it was.
  claim if @adults.size == before.adults.size and every i, adult in @adults {
    adult.id == before.adults[i].id and adult.passes == before.adults[i].passes
  } {
    result
  }

  @adults.all(holder => holder.passes.all(pass => {
    before.adults.any(it => it.id == holder.id and it.passes.has(pass))
      or before.adults.any(
        it => it.id == pass.given_by and it.is_guardian and it.account_id == account_id
      )
  }))
}

pub fn Household.keeps_identities(self, before: Household) -> Bool {
  @next_adult_id >= before.next_adult_id and @adults.all(adult => {
    before.adults.any(it => it.id == adult.id and it.name == adult.name)
      or before.next_adult_id <= adult.id < @next_adult_id
  })
}
