// What adding, showing and editing an adult have in common, whether a guardian or a helper.
import calls { Edit }
import ./names { Name }
import ./records { Adult, Household, Phone, Relation }

// An adult's name can't be edited, since that would slip them past a bar.
pub data ContactDetails { relation: Relation, phone: Phone }
pub data NewContact { name: Name, relation: Relation = "", phone: Phone = "" }
pub data Contact { key id: Int, name: Text, details: ContactDetails }

pub fn shown(adult: Adult) -> Contact {
  details = ContactDetails { relation: adult.relation, phone: adult.phone }
  Contact { id: adult.id, name: adult.name, details }
}

const max_adults = 30

pub const no_longer_listed = "That person has been taken off the list."

pub fn position(household: Household, adult_id: Int) -> Size {
  household.adults.find_where(adult => adult.id == adult_id)
    else fail calls.not_found(no_longer_listed)
}

// Returns the new adult's id. A guardian takes the place of a helper who has their name.
pub fn add(edit household: Household, contact: NewContact, is_guardian: Bool) -> Int {
  // The office says who is a guardian, so nothing that a household lists can stand in the way.
  claim if is_guardian {
    fails == any adult in (old household).adults {
      adult.is_guardian and names.are_same(adult.name, names.trimmed(contact.name))
    }
  }

  // The name is then listed once, with no passes, and nobody else is lost.
  claim if succeeds {
    every adult in household.adults {
      if names.are_same(adult.name, names.trimmed(contact.name)) {
        adult.id == result and adult.is_guardian == is_guardian and adult.passes.is_empty()
      }
    }
  }

  claim every adult in (old household).adults {
    household.adults.has(adult)
      or (is_guardian
        and not adult.is_guardian
        and names.are_same(adult.name, names.trimmed(contact.name)))
  }

  (name, relation, phone) = (names.trimmed(contact.name), contact.relation, contact.phone)
  if is_guardian {
    household.adults.retain(adult => adult.is_guardian or not names.are_same(adult.name, name))
  }

  if household.lists(name) {
    fail calls.invalid("{name} is already on the list.", field: "name")
  }

  if household.adults.size >= max_adults and not is_guardian {
    fail calls.invalid("A household can list {max_adults} people. Remove someone first.")
  }

  id = household.new_adult_id()
  household.adults.push(Adult { id, name, relation, phone, is_guardian })
  id
}

pub fn update(edit adult: Adult, change: Edit<ContactDetails>) -> ContactDetails {
  details = change.over(shown(adult).details)
  adult.relation = details.relation
  adult.phone = details.phone
  details
}
