// The office's list of households.
import calls { Edit, Seen }
import fields
import server/backend { Now, Staff, Tx }
import server/private_rows { Private }
import ./access { Viewer }
import ./contacts { Contact }
import ./helpers { Helper }
import ./names { Name }
import ./records { Household }
import ./state { State }

pub data HouseholdRow { id: Text, name: Text, guardians: Text, children: Text }

pub HouseholdRow is fields.Fields

export query list(staff: Staff, db: State) -> List<HouseholdRow> {
  who = access.office(db, staff)
  access.households(db, who).map((id, household) => HouseholdRow {
    id,
    name: household.name,
    guardians: household.guardians().map(guardian => guardian.name).join(", "),
    children: access.children_of(db, who, id).map((_, child) => child.name).join(", "),
  })
}

pub data Guardian { contact: Contact, has_account: Bool }
pub data Resident { key id: Text, name: Text, class_name: Text }

pub data HouseholdRecord {
  id: Text,
  name: Name,
  guardians: List<Guardian>,
  children: List<Resident>,
}

export query one(staff: Staff, db: State, id: Text) -> HouseholdRecord {
  who = access.office(db, staff)
  household = access.household(db, who, id)
  guardians = household.guardians().map(adult => Guardian {
    contact: contacts.shown(adult),
    has_account: adult.account_id is not none,
  })

  children = access.children_of(db, who, id).map((child_id, child) => {
    Resident { id: child_id, name: child.name, class_name: child.class_name }
  })

  HouseholdRecord { id, name: household.name, guardians, children }
}

export query helpers_of(staff: Staff, db: State, now: Now, id: Text) -> List<Helper> {
  who = access.office(db, staff)
  household = access.household(db, who, id)
  helpers.shown(id, household, access.children_of(db, who, id), db.local_time(now).date)
}

export mutation add(staff: Staff, edit db: State, edit tx: Tx, name: Name) -> Text {
  id = tx.new_id()
  check_name_is_free(db, access.office(db, staff), id, name)
  db.households.insert(id, Private(id, Household { name }))
  id
}

export mutation rename(staff: Staff, edit db: State, id: Text, change: Edit<Name>) -> Name {
  who = access.office(db, staff)
  household = access.household(db, who, id)
  name = change.over(household.name)
  check_name_is_free(db, who, id, name)
  db.put_household(id, Household { ..household, name })
  name
}

// The office picks a child's households by name, and a mix-up would hand the child to strangers.
fn check_name_is_free(db: State, who: Viewer, id: Str, name: Str) {
  others = access.households(db, who)
  if others.any((other_id, other) => other_id != id and names.are_same(other.name, name)) {
    fail calls.invalid("Another household has that name. Add a first name or a street to it.")
  }
}

export mutation remove(staff: Staff, edit db: State, seen: Seen<HouseholdRecord>) {
  record = one(staff, db, seen.value.id)
  if not db.children_of(record.id).is_empty() {
    fail calls.invalid("A child still lives in this household. Change their record first.")
  }

  seen.check_unchanged(record)
  db.households.remove(record.id)
}
