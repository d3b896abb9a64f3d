// The rules that every change has to follow. Each is tested as a change is saved, and one that's
// followed by `proved require` is also proved for every mutation, including any that's added later.
//
// The numbers are those of NOTES.md. `rules` and `invariants`, below, lead to what guards each.
// These are also guarded elsewhere, or only there:
// - Rule 1, whose each day is: the claims in custody.stet, and on `schedules.confirm`.
// - Rules 7 and 12, what a household never sees: access.stet decides, and privacy.stet proves it.
// - Rule 10, what staff may see of their own family: access.stet.
// - Rule 11, which refusals are shown: the claim on `family.overview`.
part of state

pub State is saved_state.Stored {
  keeps_members = true
  keeps_jobs = true
  staff_role = Role.office.rank()  // The lowest rank for an export that takes `Staff`.

  fn rules(before: State, after: State, edit tx: saved_state.Tx) {
    // A new table won't compile until it's listed here, so that nobody forgets its rules.
    State {
      school: _,
      account_names: _,
      households: _,
      children: _,
      handovers: _,
      absences: _,
      notes: _,
      refusals: _,
      former_homes: _,
    } = after

    guard_who_collects(before, after, edit tx)         // Rules 2 to 4
    guard_one_release_a_day(before, after, edit tx)    // Rule 5
    guard_who_works_the_gate(before, after, edit tx)   // Rule 6
    guard_the_offices_records(before, after, edit tx)  // Rule 8
    guard_helpers_and_passes(before, after, edit tx)   // Rule 9
    guard_refusals_and_notes(before, after, edit tx)   // Rules 11 to 13
    guard_the_time_zone(before, after, edit tx)        // Rule 14

    // The log names the first rule that's broken, and any of those above says more than this one.
    guard_staff_families(before, after, edit tx)  // Rule 10

    // Only a function that has such a line passes its helpers' on to its callers, the mutations.
    proved require true
  }

  // These are also tested on the rows that a new release starts with.
  fn invariants(before: State, after: State, edit checks: saved_state.Checks) {
    State { households, children, handovers, absences, notes, .. } = after

    // Rule 1: each day's household is one that exists.
    checks.guard_rule(
      "a child's households exist",
      children.all_new_values(
        before.children,
        child => child.custody.households(),
        ids => ids.all(id => households.has(id)),
      ),
    )

    checks.guard_rule(
      "a household that has children isn't removed",
      households.all_changes(before.households, (id, _, _) => {
        households.has(id) or children.count_by(it => it.household, id) == 0
      }),
    )

    // Rule 6.
    var kept = checks.keeps_rule(
      "an absent child isn't handed over",
      handovers.all_changes(before.handovers, (key, _, _) => not absences.has(key))
        and absences.all_changes(
          before.absences,
          (key, _, absence) => absence is none or not handovers.has(key),
        ),
    )
    proved require kept

    // Rules 7 and 12: who may open a private row goes by its owner.
    kept = checks.keeps_rule(
      "a household owns its row, and the staff own notes",
      households.all_changes(before.households, (id, _, row) => row is none or row?.owner == id)
        and notes.all_new_values(
          before.notes,
          row => row.owner,
          owner => owner == gate_records.staff_owner,
        ),
    )
    proved require kept
  }
}

// ## Rules 2 to 4: who may collect
// `Pickup.verdict` decides that, and its claims cover days, passes and bars.

fn guard_who_collects(before: State, after: State, edit tx: saved_state.Tx) {
  var kept = tx.keeps_rule(
    "a child only leaves with someone who may take them",
    after.handovers.all_changes(before.handovers, (key, _, now) => {
      now is some(handover) and before.verdict_on(key.0, key.1, handover).allows
    }),
  )
  proved require kept

  // A handover, a pass and a teacher's screen all refer to an adult by id, and a bar by name.
  kept = tx.keeps_rule(
    "an adult keeps their name, and their id isn't reused",
    all_households(before, after, (id, was, now) => {
      not after.households.has(id) or now.keeps_identities(was)
    }),
  )
  proved require kept

  // This isn't proved. It binds a guardian who is in the office too, and a proof doesn't know that
  // a `Staff`'s id is `tx.user_id`.
  tx.guard_rule(
    "a barred guardian doesn't change what the gate shows",
    all_households(before, after, (id, was, now) => {
      guardian = was.guardian_with(tx.user_id) else return true
      today = before.local_time(tx.now).date
      leaves_helpers_alone(guardian, before.children_of(id), was, now, today)
    }),
  )
}

fn State.verdict_on(self, day: Date, child_id: Str, handover: Handover) -> Verdict {
  (household_id, collector) = (handover.collector.owner, inside(handover.collector))
  child = @children.get(child_id) else return :not_listed
  stored = @households.get(household_id) else return :not_listed
  adult = inside(stored).adult(collector.adult_id) else return :not_listed
  if adult.name != collector.name { return :not_listed }
  Pickup { child_id, child, day }.verdict(household_id, inside(stored), adult)
}

// A guardian who is barred from every child changes nothing. One who is barred from some keeps each
// helper who still has a pass for such a child as they were.
fn leaves_helpers_alone(
  guardian: Adult,
  children: Map<Text, Child>,
  was: Household,
  now: Household,
  today: Date,
) -> Bool {
  if not children.is_empty()
      and children.all((_, child) => pickup.is_barred(child, guardian.name)) {
    return now == was
  }

  was.adults.all(helper => {
    now.adults.any(
      it => it.id == helper.id and it.relation == helper.relation and it.phone == helper.phone
    )
      or helper.passes.all(pass => {
        child = children.get(pass.child_id) else return true
        pass.days.are_over(today) or not pickup.is_barred(child, guardian.name)
      })
  })
}

// ## Rule 5: one true handover a day

fn guard_one_release_a_day(before: State, after: State, edit tx: saved_state.Tx) {
  // A child and a day have one key, so a second handover would have to replace the first.
  var kept = tx.keeps_rule(
    "a child is released at most once a day",
    after.handovers.all_old_rows(before.handovers, _ => false),
  )
  proved require kept

  kept = tx.keeps_rule(
    "a handover has the true reason, child's name and time",
    after.handovers.all_changes(before.handovers, (key, _, now) => {
      handover = now else return true
      inside(handover.collector).basis == before.verdict_on(key.0, key.1, handover)
        and before.children.get(key.1)?.name == handover.child_name
        and handover.time == before.local_time(tx.now).time
    }),
  )
  proved require kept

  // Bars and handovers go by the record, and two with the same name and a household in common are
  // taken for one child's. Those that an earlier release saved can stay.
  kept = tx.keeps_rule(
    "a child doesn't get a second record",
    after.children.all_changes(before.children, (id, _, now) => {
      now is not some(child) or has_no_new_double(before, after, id, child)
    }),
  )
  proved require kept
}

fn has_no_new_double(before: State, after: State, id: Text, child: Child) -> Bool {
  claim result == every other_id: Text {
    if after.children.row(other_id) is some(other)
        and other_id != id
        and child.lives_with(other)
        and names.are_same(other.name, child.name) {
      were_doubles(before.children.row(id), before.children.row(other_id))
    }
  }

  child.custody.households()
    .all(household_id => after.children_of(household_id).all((other_id, other) => {
      other_id == id
        or not names.are_same(other.name, child.name)
        or were_doubles(before.children.get(id), before.children.get(other_id))
    }))
}

fn were_doubles(one: Child?, another: Child?) -> Bool {
  one is some(child)
    and another is some(other)
    and child.lives_with(other)
    and names.are_same(other.name, child.name)
}

// ## Rule 6: only staff work the gate
// `invariants` keeps an absent child from being handed over.

fn guard_who_works_the_gate(before: State, after: State, edit tx: saved_state.Tx) {
  var kept = tx.keeps_rule(
    "only staff record a handover, and only for today",
    after.handovers.all_changes(before.handovers, (key, _, now) => {
      is_by_staff(tx) and now?.staff_id == tx.user_id and key.0 == before.local_time(tx.now).date
    }),
  )
  proved require kept

  kept = tx.keeps_rule(
    "only staff say who is absent",
    after.absences.all_changes(before.absences, (_, _, _) => is_by_staff(tx)),
  )
  proved require kept
}

// ## Rule 8: what only the office changes

fn guard_the_offices_records(before: State, after: State, edit tx: saved_state.Tx) {
  var kept = tx.keeps_rule(
    "only the office changes a child's record",
    after.children.all_changes(before.children, (_, _, _) => is_by_office(tx)),
  )
  proved require kept

  kept = tx.keeps_rule(
    "nobody clears their own name from a bar",
    after.children.all_changes(before.children, (_, was, now) => {
      all_newly_cleared(was, now, name => not before.is_own_name(tx.user_id, name))
    }),
  )
  proved require kept

  kept = tx.keeps_rule(
    "only the office changes who is a guardian",
    is_by_office(tx) or all_households(before, after, (_, was, now) => now.has_same_guardians(was)),
  )
  proved require kept

  kept = tx.keeps_rule(
    "only the office sets up the school",
    is_by_office(tx) or after.school == before.school,
  )
  proved require kept

  // No call lets people name their own account. That exception came with Stet's starter, where they
  // join by themselves. Don't use it here: staff could shed a bar or a family by changing their
  // name.
  tx.guard_rule(
    "only the office names someone else's account",
    is_by_office(tx)
      or after.account_names.all_changes(before.account_names, (id, _, _) => id == tx.user_id),
  )
}

// Whether `rule` holds of each name that a change to a child clears from one of their bars.
fn all_newly_cleared(was: Child?, now: Child?, rule: fn(Text) -> Bool) -> Bool {
  child = now else return true
  child.bars.all(bar => bar.cleared.all(name => {
    rule(name)
      or (was is some(earlier)
        and earlier.bars.any(it => it.name == bar.name and it.cleared.has(name)))
  }))
}

// ## Rule 9: helpers and passes are their own household's

fn guard_helpers_and_passes(before: State, after: State, edit tx: saved_state.Tx) {
  var kept = tx.keeps_rule(
    "only the office and its own guardians change a household",
    is_by_office(tx) or all_households(before, after, (_, was, _) => was.has_guardian(tx.user_id)),
  )
  proved require kept

  kept = tx.keeps_rule(
    "only a guardian gives a pass, in their own name",
    all_households(before, after, (_, was, now) => now.new_passes_are_from(was, tx.user_id)),
  )
  proved require kept
}

// ## Rule 10: a job gives nobody power over their own family

fn guard_staff_families(before: State, after: State, edit tx: saved_state.Tx) {
  family = staff_family.household_ids(before, tx.user_id)
  var kept = tx.keeps_rule(
    "staff don't work the gate for their own family",
    all_at_the_gate(before, after, child_id => not lives_in(before.children.get(child_id), family)),
  )
  proved require kept

  // This isn't proved, since a proof doesn't know that a `Staff`'s id is `tx.user_id`.
  tx.guard_rule(
    "the office doesn't keep its own family's records",
    leaves_records_alone(before, after, family, tx.user_id),
  )

  // Staff in a household's family are kept from its accounts, which a removal mustn't undo.
  kept = tx.keeps_rule(
    "a removed guardian's account stays with their household",
    all_households(before, after, (id, was, now) => {
      not after.households.has(id) or was.adults.all(adult => {
        account_id = adult.account_id else return true
        not adult.is_guardian
          or now.has_guardian(account_id)
          or after.former_homes.get(account_id) == id
          or not after.account_names.has(account_id)
      })
    }),
  )
  proved require kept
}

// In their own household, they can still do what any guardian can.
fn leaves_records_alone(before: State, after: State, family: [Text], account_id: Str) -> Bool {
  after.children.all_changes(
    before.children,
    (_, was, now) => not lives_in(was, family) and not lives_in(now, family),
  )
    and all_households(before, after, (id, was, now) => {
      not family.has(id) or (was.has_guardian(account_id) and now.has_same_guardians(was))
    })
}

fn lives_in(child: Child?, household_ids: [Text]) -> Bool {
  child is some(it) and household_ids.any(id => it.custody.includes(id))
}

// ## Rules 11 to 13: refusals and notes

fn guard_refusals_and_notes(before: State, after: State, edit tx: saved_state.Tx) {
  var kept = tx.keeps_rule(
    "staff record a refusal as it happens, and it stays",
    after.refusals.all_changes(before.refusals, (key, was, now) => {
      local = before.local_time(tx.now)
      is_by_staff(tx) and was is none and key.0 == local.date and now?.time == local.time
    }),
  )
  proved require kept

  kept = tx.keeps_rule(
    "only staff write a note, and nobody changes one",
    after.notes.all_changes(before.notes, (_, was, _) => is_by_staff(tx) and was is none),
  )
  proved require kept

  kept = tx.keeps_rule(
    "a household only hears the names on its list",
    after.refusals.all_changes(before.refusals, (key, _, now) => {
      refusal = now else return true
      refusal.told.all(row => before.may_hear_of(key.1, row.owner, inside(row).name))
    }),
  )
  proved require kept
}

fn State.may_hear_of(self, child_id: Str, household_id: Str, name: Str) -> Bool {
  child = @children.get(child_id) else return false
  stored = @households.get(household_id) else return false
  child.custody.includes(household_id)
    and inside(stored).adults.any(it => names.are_same(it.name, name))
}

// ## Rule 14: the time zone

fn guard_the_time_zone(before: State, after: State, edit tx: saved_state.Tx) {
  // Without a zone, "today" is the date in UTC, which may be the school's tomorrow.
  var kept = tx.keeps_rule(
    "nothing is recorded at the gate without a time zone",
    before.school is not none or all_at_the_gate(before, after, _ => false),
  )
  proved require kept

  // A record keeps its date, so under another zone it could count for the wrong day.
  kept = tx.keeps_rule(
    "the time zone only changes once every record is past",
    after.time_zone() == before.time_zone()
      or (not after.has_records_from(before.local_time(tx.now).date)
        and not after.has_records_from(after.local_time(tx.now).date)),
  )
  proved require kept
}

// ## What several rules use
// These don't ask access.stet, so that a slip there can't change the rules too.

fn is_by_staff(tx: saved_state.Tx) -> Bool { tx.role >= Role.teacher.rank() }
fn is_by_office(tx: saved_state.Tx) -> Bool { tx.role >= Role.office.rank() }

// Whether `rule` holds of the child's id, for each handover, absence, note or refusal that changed.
fn all_at_the_gate(before: State, after: State, rule: fn(Text) -> Bool) -> Bool {
  after.handovers.all_changes(before.handovers, (key, _, _) => rule(key.1))
    and after.absences.all_changes(before.absences, (key, _, _) => rule(key.1))
    and after.notes.all_changes(before.notes, (key, _, _) => rule(key.1))
    and after.refusals.all_changes(before.refusals, (key, _, _) => rule(key.1))
}

// Whether `rule` holds of each household that has changed. One that isn't there counts as empty.
fn all_households(
  before: State,
  after: State,
  rule: fn(Text, Household, Household) -> Bool,
) -> Bool {
  after.households.all_changes(before.households, (id, old_row, new_row) => {
    rule(id, or_empty(old_row), or_empty(new_row))
  })
}

fn or_empty(row: Private<Household>?) -> Household {
  if row is some(stored) { inside(stored) } else { Household { name: "Nobody" } }
}

// Only the rules may call this, as main.stet claims.
fn inside<T>(stored: Private<T>) -> read T {
  stored.read(private_rows.read_as(stored.owner)) else panic("an owner can read their own row")
}
