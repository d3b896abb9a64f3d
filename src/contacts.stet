// What adding, showing and editing an adult have in common, whether a guardian or a helper.
import calls { Edit }
import ./names { Name }
import ./records { Adult, Household, Phone, Relation }

// An adult's name can't be edited, since that would slip them past a bar.
pub data ContactDetails { relation: Relation, phone: Phone }
pub data NewContact { name: Name, relation: Relation = "", phone: Phone = "" }
pub data Contact { key id: Int, name: Text, details: ContactDetails }

pub fn shown(adult: Adult) -> Contact {
  details = ContactDetails { relation: adult.relation, phone: adult.phone }
  Contact { id: adult.id, name: adult.name, details }
}

pub const no_longer_listed = "That person has been taken off the list."

pub fn position(household: Household, adult_id: Int) -> Size {
  household.adults.find_where(adult => adult.id == adult_id)
    else fail calls.not_found(no_longer_listed)
}

// Returns the new adult's id. helpers.stet and guardians.stet each add a rule of their own.
pub fn add(edit household: Household, contact: NewContact, is_guardian: Bool) -> Int {
  claim fails == (old household).lists(names.trimmed(contact.name))

  // The name is then listed once, with no passes, and nobody is lost.
  claim if succeeds {
    every adult in household.adults {
      if names.are_same(adult.name, names.trimmed(contact.name)) {
        adult.id == result and adult.is_guardian == is_guardian and adult.passes.is_empty()
      }
    }
  }

  claim every adult in (old household).adults { household.adults.has(adult) }

  (name, relation, phone) = (names.trimmed(contact.name), contact.relation, contact.phone)
  if household.lists(name) {
    fail calls.invalid("{name} is already on the list.", field: "name")
  }

  id = household.new_adult_id()
  household.adults.push(Adult { id, name, relation, phone, is_guardian })
  id
}

pub fn update(edit adult: Adult, change: Edit<ContactDetails>) -> ContactDetails {
  claim if succeeds {
    identical(adult, Adult { ..old adult, relation: result.relation, phone: result.phone })
  }

  details = change.over(shown(adult).details)
  adult.relation = details.relation
  adult.phone = details.phone
  details
}
