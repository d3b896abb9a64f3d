// What's saved for a child's guardians when someone is turned away. family.stet shows it to them.
import server/backend { Tx }
import server/private_rows { Private }
import ./access { Viewer }
import ./gate
import ./gate_records { Attempt, Refusal }
import ./pickup { Pickup }
import ./state { State }

pub fn tell_households(edit db: State, edit tx: Tx, who: Viewer, trip: Pickup, name: Str) {
  told = trip.child.custody.households().filter_map(id => told_to(db, who, trip, id, name))
  refusal = Refusal { time: db.local_time(tx.now).time, told }
  db.refusals.insert((trip.day, trip.child_id, tx.new_id()), refusal)
}

// What one of the child's households may learn, besides the time. A name that it doesn't list may
// be another household's sitter, however it's spelled. The reason goes by its own list too, since
// another's would give away that they list this person.
pub fn told_to(
  db: State,
  who: Viewer,
  trip: Pickup,
  household_id: Text,
  name: Str,
) -> Private<Attempt>? {
  claim if succeeds and result is some(row) {
    row.owner == household_id and row.read(private_rows.read_as(household_id))?.name == name
  }

  // It's told who came if it lists that name, and only then.
  claim if succeeds {
    db.saved_household(household_id) is some(own) and (result is not none) == own.lists(name)
  }

  household = access.household(db, who, household_id)
  if not household.lists(name) { return none }

  answer = gate.answer_among(gate.candidates_in(trip, household_id, household), trip, name)
  Private(household_id, Attempt { name, reason: answer.reason })
}
