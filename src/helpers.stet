// The grandparents, sitters and friends whom a household's guardians list.
import calls { Edit }
import server/backend { User }
import ./access
import ./contacts { Contact, ContactDetails, NewContact }
import ./pickup
import ./records { Child, Household }
import ./state { State }

// `barred_from` has children's names.
pub data Helper { contact: Contact, barred_from: List<Text> }

pub fn shown(household: Household, children: Map<Text, Child>) -> List<Helper> {
  household.adults.filter(adult => not adult.is_guardian).map(adult => Helper {
    contact: contacts.shown(adult),
    barred_from: children.values()
      .filter(child => pickup.is_barred(child, adult.name))
      .map(child => child.name),
  })
}

export query list(user: User, db: State) -> List<Helper> {
  home = access.home(db, user)
  shown(home.household, home.children)
}

export mutation add(user: User, edit db: State, contact: NewContact) -> Int {
  var home = access.home(db, user)
  helper_id = contacts.add(edit home.household, contact, is_guardian: false)
  db.put_household(home.id, home.household)
  helper_id
}

export mutation update(
  user: User,
  edit db: State,
  helper_id: Int,
  change: Edit<ContactDetails>,
) -> ContactDetails {
  var home = access.home(db, user)
  at = position(home.household, helper_id)
  details = contacts.update(edit home.household.adults[at], change)
  db.put_household(home.id, home.household)
  details
}

export mutation remove(user: User, edit db: State, helper_id: Int) {
  var home = access.home(db, user)
  _ = home.household.adults.remove(position(home.household, helper_id))
  db.put_household(home.id, home.household)
}

pub fn position(household: Household, helper_id: Int) -> Size {
  at = contacts.position(household, helper_id)
  if household.adults[at].is_guardian {
    fail calls.forbidden("Only the office can change a guardian.")
  }

  at
}
