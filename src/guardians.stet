// The office records each household's guardians, and gives them their accounts.
import calls { Edit }
import server/backend { After, Staff, Tx }
import server/members
import server/password_reset
import ./access
import ./account_mail
import ./contacts { ContactDetails, NewContact }
import ./names
import ./records { Adult, Household }
import ./state { database, State }

// A guardian who has no email address may still collect, but can't sign in to give passes.
export mutation add(
  _: Staff,
  household_id: Text,
  contact: NewContact,
  email: Text?,
  may_replace_helper: Bool = false,
) -> After<NewGuardian, ()> {
  if email is not none { account_mail.check_can_send() }
  After(NewGuardian { household_id, contact, email, may_replace_helper })
}

data NewGuardian { household_id: Text, contact: NewContact, email: Text?, may_replace_helper: Bool }

NewGuardian is backend.Change {
  fn save(self, staff: Staff, edit db: State, edit tx: Tx) {
    var household = access.household(db, access.office(db, staff), @household_id)
    @add_to(staff, edit db, edit tx, edit household)
    db.put_household(@household_id, household)
  }
}

fn NewGuardian.add_to(self, staff: Staff, edit db: State, edit tx: Tx, edit household: Household) {
  // The store's rules need these.
  claim if succeeds { household.keeps_accounts(old household) }
  claim if succeeds { household.keeps_identities(old household) }
  claim if succeeds {
    every id: Text { household.new_passes_are_from(old household, id) }
  }

  adult_id = put_on_list(edit household, @contact, @may_replace_helper)
  if @email is some(email) {
    give_account(staff, edit db, edit tx, edit household, adult_id, email)
  }
}

// Returns the new guardian's id. They take the place of a helper who has their name, once the
// office has confirmed that.
fn put_on_list(edit household: Household, contact: NewContact, may_replace_helper: Bool) -> Int {
  // The office says who is a guardian, so no helper can stand in the way, nor any number of them.
  claim fails == any adult in (old household).adults {
    names.are_same(adult.name, names.trimmed(contact.name))
      and (adult.is_guardian or not may_replace_helper)
  }

  // The name is then listed once, with no passes, and nobody else is lost.
  claim if succeeds {
    every adult in household.adults {
      if names.are_same(adult.name, names.trimmed(contact.name)) {
        adult.id == result and adult.is_guardian and adult.passes.is_empty()
      }
    }
  }

  claim every adult in (old household).adults {
    household.adults.has(adult)
      or (not adult.is_guardian and names.are_same(adult.name, names.trimmed(contact.name)))
  }

  name = names.trimmed(contact.name)
  replaced = household.adults.filter(it => not it.is_guardian and names.are_same(it.name, name))
  if replaced.first() is some(helper) and not may_replace_helper {
    // The page knows this refusal by its code, and asks whether to replace them.
    fail calls.invalid("A helper in this household is called {helper.name}.", field: "name")
      .with_code("helper_has_name")
  }

  household.adults.retain(adult => not replaced.has(adult))
  contacts.add(edit household, contact, is_guardian: true)
}

export mutation invite(
  _: Staff,
  household_id: Text,
  adult_id: Int,
  email: Text,
) -> After<Invitation, ()> {
  account_mail.check_can_send()
  After(Invitation { household_id, adult_id, email })
}

data Invitation { household_id: Text, adult_id: Int, email: Text }

Invitation is backend.Change {
  fn save(self, staff: Staff, edit db: State, edit tx: Tx) {
    var household = access.household(db, access.office(db, staff), @household_id)
    give_account(staff, edit db, edit tx, edit household, @adult_id, @email)
    db.put_household(@household_id, household)
  }
}

// An address that has an account keeps it, as a teacher's does. Whoever has no password yet is
// mailed an invitation, since an earlier one may have run out.
fn give_account(
  staff: Staff,
  edit db: State,
  edit tx: Tx,
  edit household: Household,
  adult_id: Int,
  email: Str,
) {
  claim household.only_accounts_differ(old household)
  claim household.keeps_accounts(old household)

  at = position(household, adult_id)
  edit guardian = household.adults[at]
  if guardian.account_id is not none {
    fail calls.invalid("{guardian.name} already has an account.")
  }

  member = match tx.members.by_name(email) {
    some(known) if not known.invited or known.disabled => known
    else => password_reset.invite(edit tx, email, members.as_staff(staff), database)
  }

  access.check_may_give_account(db, staff, member.id)
  db.former_homes.remove(member.id)

  // Staff keep their name, or one who is barred could shed the bar by becoming a guardian.
  if not access.works_at_gate(member.role) { db.account_names.put(member.id, guardian.name) }
  guardian.account_id = member.id
}

// For an account that's being deleted. Its guardian stays, and can be invited at another address.
pub fn forget_account(staff: Staff, edit db: State, account_id: Str) {
  db.former_homes.remove(account_id)
  household_id = db.household_of_account(account_id) else return
  var household = access.household(db, access.office(db, staff), household_id)
  household.forget_account(account_id)
  db.put_household(household_id, household)
}

export mutation update(
  staff: Staff,
  edit db: State,
  household_id: Text,
  adult_id: Int,
  change: Edit<ContactDetails>,
) -> ContactDetails {
  var household = access.household(db, access.office(db, staff), household_id)
  at = position(household, adult_id)
  spec was = household
  details = contacts.update(edit household.adults[at], change)
  prove household.keeps_accounts(was)
  db.put_household(household_id, household)
  details
}

// Their account stays hidden from staff in that household's family.
export mutation remove(staff: Staff, edit db: State, household_id: Text, adult_id: Int) {
  var household = access.household(db, access.office(db, staff), household_id)
  spec was = household
  removed = take_off_list(edit household, adult_id)
  prove every adult in was.adults {
    if adult.is_guardian and adult.account_id is some(id) {
      household.has_guardian(id) or removed.account_id == id
    }
  }

  if removed.account_id is some(account_id) { db.former_homes.put(account_id, household_id) }
  db.put_household(household_id, household)
}

// The passes that they gave go with them. This is apart from `remove` so that it can claim, of the
// household alone, what the store's rules ask of a removal.
fn take_off_list(edit household: Household, adult_id: Int) -> Adult {
  claim if succeeds {
    every id: Text {
      if (old household).has_guardian(id) { household.has_guardian(id) or result.account_id == id }
    }
  }

  claim household.keeps_identities(old household)
  claim every id: Text { household.new_passes_are_from(old household, id) }

  removed = household.adults.remove(position(household, adult_id))
  household.remove_passes(pass => pass.given_by == adult_id)
  removed
}

fn position(household: Household, adult_id: Int) -> Size {
  at = contacts.position(household, adult_id)
  if not household.adults[at].is_guardian { fail calls.forbidden("That person isn't a guardian.") }
  at
}
