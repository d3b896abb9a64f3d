// Works out a member of staff's family, which is the households over which their job gives them no
// power (NOTES.md, rule 10). access.stet and the store's rules both go by it.
import ./names
import ./pickup
import ./state { Children, State, has_guardian_spelled }

// The family has the household in which this account is a guardian, any in which a guardian has its
// name, those that share a child with one of these, and those of any child whom it's barred from.
pub fn household_ids(db: State, account_id: Str) -> List<Text> {
  // Whoever a bar names has no say over that child's households, whether or not they're a guardian.
  claim every child_id: Text {
    if db.children.row(child_id) is some(child)
        and db.account_names.row(account_id) is some(name)
        and pickup.is_barred(child, name) {
      every id: Text {
        if child.custody.includes(id) { result.has(id) }
      }
    }
  }

  // Nor has whoever has a guardian's name over that guardian's family, whatever their address.
  claim every household_id: Text {
    if db.saved_household(household_id) is some(household) and any adult in household.adults {
      adult.is_guardian and db.is_own_name(account_id, adult.name)
    } {
      every id: Text {
        if id == household_id or share_a_child(db.children, household_id, id) { result.has(id) }
      }
    }
  }

  claim every id: Text {
    result.has(id)
      == (found_by_bar(db, account_id).has(id)
        or (db.household_of_account(account_id) is some(own)
          and (id == own or share_a_child(db.children, own, id)))
        or any namesakes in found_by_name(db, account_id) {
          id == namesakes or share_a_child(db.children, namesakes, id)
        })
  }

  found_by_bar(db, account_id)
    + with_sharers(db, found_by_account(db, account_id) + found_by_name(db, account_id))
}

// ## Why the gate's list may leave out someone else's children

pub fn is_named_in_a_bar(db: State, account_id: Str) -> Bool {
  not found_by_bar(db, account_id).is_empty()
}

// This overlooks a namesake who has no children, or who is in the account's own family anyway.
pub fn has_a_guardians_name(db: State, account_id: Str) -> Bool {
  own = with_sharers(db, found_by_account(db, account_id))
  found_by_name(db, account_id).any(id => not own.has(id) and not db.children_of(id).is_empty())
}

// ## The three ways to find a household of theirs

// The one in which this account is a guardian, if any.
fn found_by_account(db: State, account_id: Str) -> List<Text> {
  [db.household_of_account(account_id) else return []]
}

// Those that have a guardian with this account's name, who may be the same person.
fn found_by_name(db: State, account_id: Str) -> List<Text> {
  claim every id: Text {
    result.has(id)
      == (db.saved_household(id) is some(household)
        and db.account_names.row(account_id) is some(own)
        and has_guardian_spelled(household.adults, names.letters_of(own)))
  }

  name = db.account_names.get(account_id) else return []
  db.households.all_with_key(it => it.guardian_name, names.letters_of(name)).keys()
}

// Those of each child who has a bar that stops this account's name.
fn found_by_bar(db: State, account_id: Str) -> List<Text> {
  claim every id: Text {
    result.has(id)
      == (db.account_names.row(account_id) is some(own)
        and houses_a_child_barring(db.children, id, own))
  }

  name = db.account_names.get(account_id) else return []
  var found = List<Text>()
  everyone = db.children.all().to_map()
  for _, child in everyone {
    invariant every id in found { houses_a_child_barring(db.children, id, name) }
    invariant every child_id, seen in everyone {
      _rest.has(child_id) or not pickup.is_barred(seen, name) or every id: Text {
        if seen.custody.includes(id) { found.has(id) }
      }
    }

    if pickup.is_barred(child, name) { found.append(child.custody.households()) }
  }

  found
}

spec fn houses_a_child_barring(children: Children, household_id: Text, name: Text) -> Bool {
  any id: Text {
    children.row(id) is some(child)
      and child.custody.includes(household_id)
      and pickup.is_barred(child, name)
  }
}

// ## Households that share a child

// These households, and each that shares a child with one of them.
fn with_sharers(db: State, ids: [Text]) -> List<Text> {
  claim every id: Text {
    result.has(id) == any one in ids { id == one or share_a_child(db.children, one, id) }
  }

  var found = List<Text>()
  for at, next in ids {
    invariant every id: Text {
      found.has(id) == any one in ids[..at] { id == one or share_a_child(db.children, one, id) }
    }

    found.push(next)
    found.append(households_of_its_children(db, next))
  }

  found
}

fn households_of_its_children(db: State, household_id: Text) -> List<Text> {
  claim every id: Text {
    result.has(id) == share_a_child(db.children, household_id, id)
  }

  var found = List<Text>()
  its_children = db.children_of(household_id)
  for _, child in its_children {
    invariant every id in found { share_a_child(db.children, household_id, id) }
    invariant every child_id, seen in its_children {
      _rest.has(child_id) or every id: Text {
        if seen.custody.includes(id) { found.has(id) }
      }
    }

    found.append(child.custody.households())
  }

  found
}

spec fn share_a_child(children: Children, one: Text, other: Text) -> Bool {
  any id: Text {
    children.row(id) is some(child)
      and child.custody.includes(one)
      and child.custody.includes(other)
  }
}
