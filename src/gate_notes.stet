// A teacher checks a name, records that someone was turned away, or leaves the office a note.
import calls
import time { TimeOfDay }
import server/backend { Now, Tx, User }
import server/private_rows { Private }
import ./access { Viewer }
import ./account
import ./gate { Candidate }
import ./gate_records { Attempt, Note, NoteKind, Refusal }
import ./handovers { ChildDay }
import ./names { Name }
import ./pickup { Pickup, Verdict }
import ./records { Remark }
import ./state { State }

pub data Answer { is_allowed: Bool, reason: Text }

export query check_name(user: User, db: State, now: Now, shown: ChildDay, name: Name) -> Answer {
  who = access.at_gate(db, user)
  answer_for(db, who, handovers.todays_pickup(db, who, now, shown), name)
}

fn answer_for(db: State, who: Viewer, trip: Pickup, name: Str) -> Answer {
  answer_among(gate.candidates(db, who, trip), trip, name)
}

fn answer_among(candidates: [Candidate], trip: Pickup, name: Str) -> Answer {
  if pickup.is_barred(trip.child, name) {
    return Answer { is_allowed: false, reason: Verdict.barred.reason }
  }

  namesakes = candidates.filter(it => names.are_same(it.contact.name, name))
  listed = namesakes.max_by(it => it.is_allowed)
    else return Answer { is_allowed: false, reason: Verdict.not_listed.reason }
  Answer { is_allowed: listed.is_allowed, reason: listed.reason }
}

export mutation turn_away(user: User, edit db: State, edit tx: Tx, shown: ChildDay, name: Name) {
  // Guardians hear of it, whoever it was.
  claim if succeeds {
    any id: Text {
      db.refusals.row((shown.day, shown.child_id, id)) is not none
        and (old db).refusals.row((shown.day, shown.child_id, id)) is none
    }
  }

  who = access.at_gate(db, user)
  trip = handovers.todays_pickup(db, who, tx.now, shown)
  answer = answer_for(db, who, trip, name)
  if answer.is_allowed {
    fail calls.invalid("{name} may collect today. If you have another concern, add a note.")
  }

  save(
    edit db,
    edit tx,
    trip,
    :turned_away,
    "{names.trimmed(name)} was turned away. {answer.reason}",
  )

  told = trip.child.custody.households()
    .filter_map(id => told_to(db, who, trip, id, names.trimmed(name)))
  refusal = Refusal { time: db.local_time(tx.now).time, told }
  db.refusals.insert((trip.day, trip.child_id, tx.new_id()), refusal)
}

// What one of the child's households may learn, besides the time. A name that it doesn't list may
// be another household's sitter, however it's spelled. The reason goes by its own list too, since
// another's would give away that they list this person.
pub fn told_to(
  db: State,
  who: Viewer,
  trip: Pickup,
  household_id: Text,
  name: Str,
) -> Private<Attempt>? {
  claim if succeeds and result is some(row) {
    row.owner == household_id and row.read(private_rows.read_as(household_id))?.name == name
  }

  // It's told who came if it lists that name, and only then.
  claim if succeeds {
    db.saved_household(household_id) is some(own) and (result is not none) == own.lists(name)
  }

  household = access.household(db, who, household_id)
  if not household.lists(name) { return none }

  answer = answer_among(gate.candidates_in(trip, household_id, household), trip, name)
  Private(household_id, Attempt { name, reason: answer.reason })
}

export mutation add(user: User, edit db: State, edit tx: Tx, shown: ChildDay, text: Remark) {
  // Guardians' queries don't read the notes, as privacy.stet proves.
  claim identical(db, State { ..old db, notes: db.notes })

  trip = handovers.todays_pickup(db, access.at_gate(db, user), tx.now, shown)
  if text.is_blank() { fail calls.invalid("Write the note first.", field: "text") }
  save(edit db, edit tx, trip, :remark, text)
}

fn save(edit db: State, edit tx: Tx, trip: Pickup, kind: NoteKind, text: Str) {
  note = Note {
    child_name: trip.child.name,
    household_ids: trip.child.custody.households(),
    time: db.local_time(tx.now).time,
    staff_id: tx.user_id,
    kind,
    text,
  }

  db.notes.insert((trip.day, trip.child_id, tx.new_id()), Private(gate_records.staff_owner, note))
}

pub data ShownNote { time: TimeOfDay, staff: Text, text: Text }

export query today(user: User, db: State, now: Now, child_id: Text) -> List<ShownNote> {
  who = access.at_gate(db, user)
  _ = access.child(db, who, child_id)
  stored = db.notes.all().under((handovers.today(db, now), child_id)).values()
  access.notes(who, stored).map(note => {
    ShownNote { time: note.time, staff: account.name_of(db, note.staff_id), text: note.text }
  })
}
