// The calls for the lower part of a child's card, and the staff's notes. gate.stet works out the
// answer for a name, and refusals.stet what guardians are told. A call's address is made from its
// file's name and its own, so moving or renaming one would break the pages that are open.
import calls
import time { TimeOfDay }
import server/backend { Now, Tx, User }
import server/private_rows { Private }
import ./access
import ./account
import ./gate { Answer }
import ./gate_records { Note, NoteKind }
import ./handovers { ChildDay }
import ./names { Name }
import ./pickup { Pickup }
import ./records { Remark }
import ./refusals
import ./state { State }

export query check_name(user: User, db: State, now: Now, shown: ChildDay, name: Name) -> Answer {
  who = access.at_gate(db, user)
  gate.answer_for(db, who, handovers.todays_pickup(db, who, now, shown), name)
}

export mutation turn_away(user: User, edit db: State, edit tx: Tx, shown: ChildDay, name: Name) {
  // Guardians hear of it, whoever it was.
  claim if succeeds {
    any id: Text {
      db.refusals.row((shown.day, shown.child_id, id)) is not none
        and (old db).refusals.row((shown.day, shown.child_id, id)) is none
    }
  }

  who = access.at_gate(db, user)
  trip = handovers.todays_pickup(db, who, tx.now, shown)
  answer = gate.answer_for(db, who, trip, name)
  if answer.is_allowed {
    fail calls.invalid("{name} may collect today. If you have another concern, add a note.")
  }

  // This is saved twice, since staff and guardians may know different things. The staff's note has
  // the name and the reason in full, and no guardian can ever read it.
  trimmed = names.trimmed(name)
  save_note(edit db, edit tx, trip, :turned_away, "{trimmed} was turned away. {answer.reason}")
  refusals.tell_households(edit db, edit tx, who, trip, trimmed)
}

// ## Notes

export mutation add(user: User, edit db: State, edit tx: Tx, shown: ChildDay, text: Remark) {
  // Guardians' queries don't read the notes, as privacy.stet proves.
  claim identical(db, State { ..old db, notes: db.notes })

  trip = handovers.todays_pickup(db, access.at_gate(db, user), tx.now, shown)
  if text.is_blank() { fail calls.invalid("Write the note first.", field: "text") }
  save_note(edit db, edit tx, trip, :remark, text)
}

fn save_note(edit db: State, edit tx: Tx, trip: Pickup, kind: NoteKind, text: Str) {
  note = Note {
    child_name: trip.child.name,
    household_ids: trip.child.custody.households(),
    time: db.local_time(tx.now).time,
    staff_id: tx.user_id,
    kind,
    text,
  }

  db.notes.insert((trip.day, trip.child_id, tx.new_id()), Private(gate_records.staff_owner, note))
}

pub data ShownNote { time: TimeOfDay, staff: Text, text: Text }

// Today's notes about a child, including those on who was turned away.
export query today(user: User, db: State, now: Now, child_id: Text) -> List<ShownNote> {
  who = access.at_gate(db, user)
  _ = access.child(db, who, child_id)
  stored = db.notes.all().under((handovers.gate_date(db, now), child_id)).values()
  access.notes(who, stored).map(note => {
    ShownNote { time: note.time, staff: account.name_of(db, note.staff_id), text: note.text }
  })
}
