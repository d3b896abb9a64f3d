// The office reads back everything that happened at the gate on one day.
import fields
import time { Date, TimeOfDay }
import server/backend { Now, Staff }
import ./access { Viewer }
import ./account
import ./state { State }

pub table Event | label: Str {
  collected     | "Collected"
  absent        | "Absent"
  turned_away   | "Turned away"
  note          | "Note"
}

pub data Entry { id: Text, time: TimeOfDay, child: Text, event: Event, details: Text, staff: Text }

pub Entry is fields.Fields

pub data DayLog { day: Date, today: Date, entries: List<Entry> }

// With no day, it's today's. The newest entries come first.
export query show(staff: Staff, db: State, now: Now, chosen_day: Date?) -> DayLog {
  (who, today) = (access.office(db, staff), db.local_time(now).date)
  day = chosen_day else today
  entries = handovers(db, who, day) + absences(db, who, day) + notes(db, who, day)
  DayLog {
    day,
    today,
    entries: entries.sorted_by(entry => entry.time.ms_since_midnight()).reversed(),
  }
}

fn handovers(db: State, who: Viewer, day: Date) -> List<Entry> {
  var entries = List<Entry>()
  for (key, handover) in db.handovers.all().under(day).to_list() {
    if not access.may_see_in_log(db, who, key.1, handover.household_ids) { continue }
    collector = access.open(who, handover.collector) else continue
    entries.push(Entry {
      id: "handover {key.1}",
      time: handover.time,
      child: handover.child_name,
      event: :collected,
      details: "{collector.name} ({collector.basis.reason.lower_ascii()})",
      staff: account.name_of(db, handover.staff_id),
    })
  }

  entries
}

fn absences(db: State, who: Viewer, day: Date) -> List<Entry> {
  var entries = List<Entry>()
  for (key, absence) in db.absences.all().under(day).to_list() {
    if not access.may_see_in_log(db, who, key.1, absence.household_ids) { continue }
    entries.push(Entry {
      id: "absence {key.1}",
      time: absence.time,
      child: absence.child_name,
      event: :absent,
      details: "",
      staff: account.name_of(db, absence.staff_id),
    })
  }

  entries
}

fn notes(db: State, who: Viewer, day: Date) -> List<Entry> {
  var entries = List<Entry>()
  for (key, stored) in db.notes.all().under(day).to_list() {
    note = access.open(who, stored) else continue
    if not access.may_see_in_log(db, who, key.1, note.household_ids) { continue }
    entries.push(Entry {
      id: "note {entries.size}",  // This counts only those that are shown, so it gives none away.
      time: note.time,
      child: note.child_name,
      event: if note.kind == :turned_away { :turned_away } else { :note },
      details: note.text,
      staff: account.name_of(db, note.staff_id),
    })
  }

  entries
}
