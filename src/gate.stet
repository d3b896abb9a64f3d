// What the teacher sees: who is still waiting, and who may take each of them.
import time { Date, TimeOfDay }
import server/backend { Now, User }
import ./access { Viewer }
import ./account
import ./contacts { Contact }
import ./handovers { AdultRef, ChildDay }
import ./names
import ./pickup { Pickup, Verdict }
import ./records { Household }
import ./staff_family
import ./state { State }

pub data Collection { time: TimeOfDay, collector: Text, staff: Text }
pub type Status = waiting | absent | collected(Collection)

fn status(db: State, who: Viewer, trip: Pickup) -> Status {
  if db.absences.has((trip.day, trip.child_id)) { return :absent }
  handover = db.handovers.get((trip.day, trip.child_id)) else return :waiting
  :collected(Collection {
    time: handover.time,
    collector: access.open(who, handover.collector)?.name else "another household",
    staff: account.name_of(db, handover.staff_id),
  })
}

// Someone on the list of one of a child's households.
pub data Candidate { adult: AdultRef, contact: Contact, is_allowed: Bool, reason: Text }

pub fn candidates(db: State, who: Viewer, trip: Pickup) -> List<Candidate> {
  var found = List<Candidate>()
  for household_id in trip.child.custody.households() {
    found.append(candidates_in(trip, household_id, access.household(db, who, household_id)))
  }

  found
}

pub fn candidates_in(trip: Pickup, household_id: Str, household: Household) -> List<Candidate> {
  household.adults.map(adult => {
    verdict = trip.verdict(household_id, household, adult)
    Candidate {
      adult: AdultRef { household_id, adult_id: adult.id },
      contact: contacts.shown(adult),
      is_allowed: verdict.allows,
      reason: verdict.reason,
    }
  })
}

// This goes by name, or a sitter whom both households list would be both allowed and refused.
fn refused_among(listed: [Candidate]) -> List<Candidate> {
  listed.filter(
    it => not listed.any(
      other => other.is_allowed and names.are_same(other.contact.name, it.contact.name)
    )
  )
}

pub data Answer { is_allowed: Bool, reason: Text }

// The answer for a name that a teacher has typed.
pub fn answer_for(db: State, who: Viewer, trip: Pickup, name: Str) -> Answer {
  answer_among(candidates(db, who, trip), trip, name)
}

// The same, going only by the bars and by those who are `listed`.
pub fn answer_among(listed: [Candidate], trip: Pickup, name: Str) -> Answer {
  if pickup.is_barred(trip.child, name) {
    return Answer { is_allowed: false, reason: Verdict.barred.reason }
  }

  namesakes = listed.filter(it => names.are_same(it.contact.name, name))
  best = namesakes.max_by(it => it.is_allowed)
    else return Answer { is_allowed: false, reason: Verdict.not_listed.reason }
  Answer { is_allowed: best.is_allowed, reason: best.reason }
}

// `allowed` has the names of those who may collect. `refused` has the other listed adults and the
// barred ones, so that a search for any of them finds the child.
pub data GateChild {
  key id: Text,
  name: Text,
  class_name: Text,
  status: Status,
  allowed: List<Text>,
  refused: List<Text>,
  has_bars: Bool,
}

// The last two are about the teacher, who has to know that their list leaves children out.
pub data GateList {
  today: Date?,  // It's none, and the list is empty, until the school has a time zone.
  children: List<GateChild> = [],
  is_named_in_a_bar: Bool = false,
  has_a_guardians_name: Bool = false,
}

export query list(user: User, db: State, now: Now) -> GateList {
  who = access.at_gate(db, user)
  if db.school is none { return GateList { today: none } }

  today = handovers.gate_date(db, now)
  children = access.children(db, who).map((id, child) => {
    trip = Pickup { child_id: id, child, day: today }
    listed = candidates(db, who, trip)
    barred_names = child.bars.map(bar => Text(bar.name))
    GateChild {
      id,
      name: child.name,
      class_name: child.class_name,
      status: status(db, who, trip),
      allowed: listed.filter(it => it.is_allowed).map(it => it.contact.name),
      refused: Set.of(refused_among(listed).map(it => it.contact.name) + barred_names).keys(),
      has_bars: not child.bars.is_empty(),
    }
  })

  GateList {
    today,
    children,
    is_named_in_a_bar: staff_family.is_named_in_a_bar(db, who.id),
    has_a_guardians_name: staff_family.has_a_guardians_name(db, who.id),
  }
}

pub data GateBar { key name: Text, instruction: Text, cleared: List<Text> }

pub data GateCard {
  shown: ChildDay,
  name: Text,
  class_name: Text,
  household: Text,
  status: Status,
  allowed: List<Candidate>,
  refused: List<Candidate>,
  bars: List<GateBar>,
}

export query card(user: User, db: State, now: Now, child_id: Text) -> GateCard {
  who = access.at_gate(db, user)
  trip = Pickup {
    child_id,
    child: access.child(db, who, child_id),
    day: handovers.gate_date(db, now),
  }

  listed = candidates(db, who, trip)
  GateCard {
    shown: ChildDay { child_id, day: trip.day },
    name: trip.child.name,
    class_name: trip.child.class_name,
    household: access.household(db, who, trip.household_id()).name,
    status: status(db, who, trip),
    allowed: listed.filter(it => it.is_allowed),
    refused: refused_among(listed),
    bars: trip.child.bars.map(bar => GateBar {
      name: bar.name,
      instruction: bar.instruction,
      cleared: bar.cleared.map(name => Text(name)),
    }),
  }
}
