// The rules that every change has to follow. Each is tested as a change is saved, and those with a
// `proved require` are also proved for every mutation, including any that's added later.
part of state

pub State is saved_state.Stored {
  keeps_members = true
  keeps_jobs = true
  staff_role = Role.office.rank()  // The lowest rank for an export that takes `Staff`.

  fn rules(before: State, after: State, edit tx: saved_state.Tx) {
    State {
      school,
      account_names,
      households: _,
      children,
      handovers,
      absences,
      notes,
      refusals,
      former_homes,
    } = after

    is_office = tx.role >= Role.office.rank()
    is_staff = tx.role >= Role.teacher.rank()

    // A child and a day have one key, so a second handover would have to replace the first.
    are_final = handovers.all_old_rows(before.handovers, _ => false)
    kept_once = tx.keeps_rule("a child is released at most once a day", are_final)
    proved require kept_once

    were_allowed = handovers.all_changes(before.handovers, (key, _, new_row) => {
      new_row is some(handover) and before.verdict_on(key.0, key.1, handover).allows
    })

    kept_allowed = tx.keeps_rule("a child only leaves with someone who may take them", were_allowed)
    proved require kept_allowed

    are_true = handovers.all_changes(before.handovers, (key, _, new_row) => {
      handover = new_row else return true
      inside(handover.collector).basis == before.verdict_on(key.0, key.1, handover)
        and before.children.get(key.1)?.name == handover.child_name
        and handover.time == before.local_time(tx.now).time
    })

    kept_true = tx.keeps_rule("a handover has the true reason, child's name and time", are_true)
    proved require kept_true

    by_staff_today = handovers.all_changes(before.handovers, (key, _, handover) => {
      is_staff and handover?.staff_id == tx.user_id and key.0 == before.local_time(tx.now).date
    })

    kept_today = tx.keeps_rule("only staff record a handover, and only for today", by_staff_today)
    proved require kept_today

    // Without a zone, "today" is the date in UTC, which may be the school's tomorrow.
    knows_the_date = before.school is not none
      or (handovers.all_changes(before.handovers, (_, _, _) => false)
        and absences.all_changes(before.absences, (_, _, _) => false)
        and notes.all_changes(before.notes, (_, _, _) => false)
        and refusals.all_changes(before.refusals, (_, _, _) => false))
    kept_zone = tx.keeps_rule("nothing is recorded at the gate without a time zone", knows_the_date)
    proved require kept_zone

    may_mark = absences.all_changes(before.absences, (_, _, _) => is_staff)
    kept_absences = tx.keeps_rule("only staff say who is absent", may_mark)
    proved require kept_absences

    only_added = notes.all_changes(before.notes, (_, old_note, _) => is_staff and old_note is none)
    kept_notes = tx.keeps_rule("only staff write a note, and nobody changes one", only_added)
    proved require kept_notes

    added_now = refusals.all_changes(before.refusals, (key, was, now) => {
      local = before.local_time(tx.now)
      is_staff and was is none and key.0 == local.date and now?.time == local.time
    })

    kept_refusals = tx.keeps_rule("staff record a refusal as it happens, and it stays", added_now)
    proved require kept_refusals

    are_discreet = refusals.all_changes(before.refusals, (key, _, now) => {
      refusal = now else return true
      refusal.told.all(row => before.may_hear_of(key.1, row.owner, inside(row).name))
    })

    kept_discreet = tx.keeps_rule("a household only hears the names on its list", are_discreet)
    proved require kept_discreet

    may_edit = children.all_changes(before.children, (_, _, _) => is_office)
    kept_children = tx.keeps_rule("only the office changes a child's record", may_edit)
    proved require kept_children

    clears_others = children.all_changes(before.children, (_, was, now) => {
      all_newly_cleared(was, now, name => not before.is_own_name(tx.user_id, name))
    })

    kept_cleared = tx.keeps_rule("nobody clears their own name from a bar", clears_others)
    proved require kept_cleared

    // Bars and handovers go by the record, and two with the same name and a household in common are
    // taken for one child's. Those that an earlier release saved can stay.
    none_doubled = children.all_changes(before.children, (id, _, now) => {
      now is not some(child) or has_no_new_double(before, after, id, child)
    })

    kept_single = tx.keeps_rule("a child doesn't get a second record", none_doubled)
    proved require kept_single

    may_set_up = is_office or school == before.school
    kept_school = tx.keeps_rule("only the office sets up the school", may_set_up)
    proved require kept_school

    // A record keeps its date, so under another zone it could count for the wrong day.
    is_between_days = after.time_zone() == before.time_zone()
      or (not after.has_records_from(before.local_time(tx.now).date)
        and not after.has_records_from(after.local_time(tx.now).date))
    kept_day =
      tx.keeps_rule("the time zone only changes once every record is past", is_between_days)
    proved require kept_day

    only_own_name = account_names.all_changes(before.account_names, (id, _, _) => id == tx.user_id)
    tx.guard_rule("only the office names someone else's account", is_office or only_own_name)

    is_own = is_office or all_households(before, after, (_, was, _) => was.has_guardian(tx.user_id))
    kept_own = tx.keeps_rule("only the office and its own guardians change a household", is_own)
    proved require kept_own

    same_guardians =
      is_office or all_households(before, after, (_, was, now) => now.has_same_guardians(was))
    kept_guardians = tx.keeps_rule("only the office changes who is a guardian", same_guardians)
    proved require kept_guardians

    // Staff in a household's family are kept from its accounts, which a removal mustn't undo.
    stay_tied = all_households(before, after, (id, was, now) => {
      not after.households.has(id) or was.adults.all(adult => {
        account_id = adult.account_id else return true
        not adult.is_guardian
          or now.has_guardian(account_id)
          or former_homes.get(account_id) == id
          or not account_names.has(account_id)
      })
    })

    kept_tied = tx.keeps_rule("a removed guardian's account stays with their household", stay_tied)
    proved require kept_tied

    in_own_name =
      all_households(before, after, (_, was, now) => now.new_passes_are_from(was, tx.user_id))
    kept_passes = tx.keeps_rule("only a guardian gives a pass, in their own name", in_own_name)
    proved require kept_passes

    heeds_bars = all_households(before, after, (id, was, now) => {
      guardian = was.guardian_with(tx.user_id) else return true
      leaves_helpers_alone(
        guardian,
        before.children_of(id),
        was,
        now,
        before.local_time(tx.now).date,
      )
    })

    // This binds a guardian who is in the office too, so like the last rule, it isn't proved.
    tx.guard_rule("a barred guardian doesn't change what the gate shows", heeds_bars)

    // A handover, a pass and a teacher's screen all refer to an adult by id, and a bar by name.
    same_people = all_households(
      before,
      after,
      (id, was, now) => not after.households.has(id) or now.keeps_identities(was),
    )
    kept_people = tx.keeps_rule("an adult keeps their name, and their id isn't reused", same_people)
    proved require kept_people

    // A job at the school gives nobody power over their own family.
    family = staff_family.household_ids(before, tx.user_id)
    is_impartial = leaves_gate_alone(before, after, family)
    kept_impartial = tx.keeps_rule("staff don't work the gate for their own family", is_impartial)
    proved require kept_impartial

    // This isn't proved, since a proof doesn't know that a `Staff`'s id is `tx.user_id`.
    tx.guard_rule(
      "the office doesn't keep its own family's records",
      leaves_records_alone(before, after, family, tx.user_id),
    )
  }

  // These are also tested on the rows that a new release starts with.
  fn invariants(before: State, after: State, edit checks: saved_state.Checks) {
    State { households, children, handovers, absences, notes, .. } = after

    // Who may open a private row goes by its owner.
    own_their_rows =
      households.all_changes(before.households, (id, _, row) => { row is none or row?.owner == id })

    staff_own_notes = notes.all_new_values(
      before.notes,
      row => row.owner,
      owner => owner == gate_records.staff_owner,
    )
    are_owned = own_their_rows and staff_own_notes
    kept_owners = checks.keeps_rule("a household owns its row, and the staff own notes", are_owned)
    proved require kept_owners

    homes_exist = children.all_new_values(
      before.children,
      child => child.custody.households(),
      ids => ids.all(id => households.has(id)),
    )
    checks.guard_rule("a child's households exist", homes_exist)

    nobody_is_left = households.all_changes(before.households, (id, _, _) => {
      households.has(id) or children.count_by(it => it.household, id) == 0
    })

    checks.guard_rule("a household that has children isn't removed", nobody_is_left)

    never_both = handovers.all_changes(before.handovers, (key, _, _) => not absences.has(key))
      and absences.all_changes(
        before.absences,
        (key, _, absence) => absence is none or not handovers.has(key),
      )
    kept_never_both = checks.keeps_rule("an absent child isn't handed over", never_both)
    proved require kept_never_both
  }
}

fn State.verdict_on(self, day: Date, child_id: Str, handover: Handover) -> Verdict {
  (household_id, collector) = (handover.collector.owner, inside(handover.collector))
  child = @children.get(child_id) else return :not_listed
  stored = @households.get(household_id) else return :not_listed
  adult = inside(stored).adult(collector.adult_id) else return :not_listed
  if adult.name != collector.name { return :not_listed }
  Pickup { child_id, child, day }.verdict(household_id, inside(stored), adult)
}

fn State.may_hear_of(self, child_id: Str, household_id: Str, name: Str) -> Bool {
  child = @children.get(child_id) else return false
  stored = @households.get(household_id) else return false
  child.custody.includes(household_id)
    and inside(stored).adults.any(it => names.are_same(it.name, name))
}

// Whether `rule` holds of each name that a change to a child clears from one of their bars.
fn all_newly_cleared(was: Child?, now: Child?, rule: fn(Text) -> Bool) -> Bool {
  child = now else return true
  child.bars.all(bar => bar.cleared.all(name => {
    rule(name)
      or (was is some(earlier)
        and earlier.bars.any(it => it.name == bar.name and it.cleared.has(name)))
  }))
}

fn has_no_new_double(before: State, after: State, id: Text, child: Child) -> Bool {
  claim result == every other_id: Text {
    if after.children.row(other_id) is some(other)
        and other_id != id
        and child.lives_with(other)
        and names.are_same(other.name, child.name) {
      were_doubles(before.children.row(id), before.children.row(other_id))
    }
  }

  child.custody.households().all(home => after.children_of(home).all((other_id, other) => {
    other_id == id
      or not names.are_same(other.name, child.name)
      or were_doubles(before.children.get(id), before.children.get(other_id))
  }))
}

fn were_doubles(one: Child?, another: Child?) -> Bool {
  one is some(child)
    and another is some(other)
    and child.lives_with(other)
    and names.are_same(other.name, child.name)
}

// One who is barred from every child changes nothing. One who is barred from some keeps each helper
// who still has a pass for such a child as they were.
fn leaves_helpers_alone(
  guardian: Adult,
  children: Map<Text, Child>,
  was: Household,
  now: Household,
  today: Date,
) -> Bool {
  if not children.is_empty()
      and children.all((_, child) => pickup.is_barred(child, guardian.name)) {
    return now == was
  }

  was.adults.all(helper => {
    now.adults.any(
      it => it.id == helper.id and it.relation == helper.relation and it.phone == helper.phone
    )
      or helper.passes.all(pass => {
        child = children.get(pass.child_id) else return true
        pass.days.are_over(today) or not pickup.is_barred(child, guardian.name)
      })
  })
}

fn leaves_gate_alone(before: State, after: State, family: [Text]) -> Bool {
  State { handovers, absences, notes, refusals, .. } = after
  handovers.all_changes(before.handovers, (key, _, _) => not before.is_in(key.1, family))
    and absences.all_changes(before.absences, (key, _, _) => not before.is_in(key.1, family))
    and notes.all_changes(before.notes, (key, _, _) => not before.is_in(key.1, family))
    and refusals.all_changes(before.refusals, (key, _, _) => not before.is_in(key.1, family))
}

fn State.is_in(self, child_id: Str, household_ids: [Text]) -> Bool {
  lives_in(@children.get(child_id), household_ids)
}

// In their own household, they can still do what any guardian can.
fn leaves_records_alone(before: State, after: State, family: [Text], account_id: Str) -> Bool {
  after.children.all_changes(
    before.children,
    (_, was, now) => not lives_in(was, family) and not lives_in(now, family),
  )
    and all_households(before, after, (id, was, now) => {
      not family.has(id) or (was.has_guardian(account_id) and now.has_same_guardians(was))
    })
}

fn lives_in(child: Child?, household_ids: [Text]) -> Bool {
  child is some(it) and household_ids.any(id => it.custody.includes(id))
}

// Whether `rule` holds of each household that has changed. One that isn't there counts as empty.
fn all_households(
  before: State,
  after: State,
  rule: fn(Text, Household, Household) -> Bool,
) -> Bool {
  after.households.all_changes(before.households, (id, old_row, new_row) => {
    rule(id, or_empty(old_row), or_empty(new_row))
  })
}

fn or_empty(row: Private<Household>?) -> Household {
  if row is some(stored) { inside(stored) } else { Household { name: "Nobody" } }
}

// Only the rules may call this, as main.stet claims.
fn inside<T>(stored: Private<T>) -> read T {
  stored.read(private_rows.read_as(stored.owner)) else panic("an owner can read their own row")
}
