// What happens at the gate, as it's saved. These rows keep copies of names, so that the log still
// makes sense after a child or an adult has been removed. For the same reason, `household_ids` has
// the child's households at the time. Times are the school's.
import time { TimeOfDay }
import server/private_rows { Private }
import ./pickup { Verdict }

pub data Collector { adult_id: Int, name: Text, basis: Verdict }

// Both households may learn that the child has left. Only the one whose day it was, which owns
// `collector`, may learn with whom.
pub data Handover {
  child_name: Text,
  time: TimeOfDay,
  staff_id: Text,
  collector: Private<Collector>,
  household_ids: List<Text> = [],
}

pub data Absence {
  child_name: Text,
  time: TimeOfDay,
  staff_id: Text,
  household_ids: List<Text> = [],
}

pub type NoteKind = turned_away | remark

// A note may mention someone from any of `household_ids`.
pub data Note {
  child_name: Text,
  household_ids: List<Text>,
  time: TimeOfDay,
  staff_id: Text,
  kind: NoteKind,
  text: Text,
}

// Who was turned away, and why.
pub data Attempt { name: Text, reason: Text }

// What guardians hear of a refusal. The staff's copy is a Note. Any of the child's households may
// learn the time, but only one that owns a row in `told` learns more.
pub data Refusal { time: TimeOfDay, told: List<Private<Attempt>> = [] }

// The owner of the private rows that no household may read.
pub const staff_owner = "staff"
