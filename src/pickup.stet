// The one decision that the app exists for: may this adult take this child on this day? Every
// screen shows this answer, and State.rules holds every handover to it.
import time { Date }
import ./names
import ./records { Adult, Bar, Child, Household, Pass }

pub table Verdict      | allows: Bool | reason: Str {
  guardian             | true         | "Guardian"
  weekly_pass          | true         | "Weekly pass"
  one_day_pass         | true         | "One-day pass"
  barred               | false        | "The office has barred them."
  other_households_day | false        | "Today belongs to the other household."
  no_pass_today        | false        | "They have no pass for today."
  pass_suspended       | false        | "The guardian who gave their pass is barred."
  not_listed           | false        | "They aren't on this child's list."
}

// One child's trip home on one day.
pub data Pickup { child_id: Text, child: Child, day: Date }

// Clearing never frees the bar's own name, whatever has been saved.
pub fn stops(bar: Bar, name: Str) -> Bool {
  names.may_be_same_person(bar.name, name)
    and (not bar.has_cleared(name) or names.are_same(bar.name, name))
}

pub fn is_barred(child: Child, name: Str) -> Bool {
  claim result == any bar in child.bars {
    names.are_same(bar.name, name)
      or (names.may_be_same_person(bar.name, name)
        and every cleared in bar.cleared { not names.are_same(cleared, name) })
  }

  child.bars.any(bar => stops(bar, name))
}

pub fn Pickup.household_id(self) -> Text { @child.custody.household_on(@day) }

// `adult` is one of `household`'s.
pub fn Pickup.verdict(self, household_id: Str, household: Household, adult: Adult) -> Verdict {
  // A bar beats every permission, for each name that it matches and the office hasn't cleared.
  claim every bar in @child.bars {
    if bar.name == adult.name
        or (names.may_be_same_person(bar.name, adult.name) and not bar.has_cleared(adult.name)) {
      not result.allows
    }
  }

  // A household's word counts only on its own days.
  claim if result.allows { @child.custody.household_on(@day) == household_id }

  // Nobody else is turned away, except for a helper who has no pass that counts.
  claim result.allows
    == (not is_barred(@child, adult.name)
      and @child.custody.household_on(@day) == household_id
      and (adult.is_guardian or any pass in adult.passes { counts(pass, self, household) }))

  // The reason is true too, since the teacher repeats it and the log keeps it.
  claim match result {
    :guardian => adult.is_guardian
    :weekly_pass => not adult.is_guardian
      and any pass in adult.passes { pass.days is :weekly(_) and counts(pass, self, household) }
    :one_day_pass => not adult.is_guardian
      and any pass in adult.passes { pass.days is :once(_) and counts(pass, self, household) }
    :barred => is_barred(@child, adult.name)
    :other_households_day => @child.custody.household_on(@day) != household_id
    :no_pass_today => every pass in adult.passes { not is_for(pass, self) }
    :pass_suspended => any pass in adult.passes { is_for(pass, self) }
      and every pass in adult.passes { not counts(pass, self, household) }
    :not_listed => false
  }

  // A teacher is never given a milder reason for someone who is barred.
  claim if is_barred(@child, adult.name) { result == :barred }

  if is_barred(@child, adult.name) { return :barred }
  if @household_id() != household_id { return :other_households_day }
  if adult.is_guardian { return :guardian }

  var verdict = Verdict.no_pass_today
  for pass in adult.passes {
    if pass.child_id != @child_id or not pass.days.cover(@day) { continue }
    if can_give_passes(@child, household, pass.given_by) {
      return if pass.days is :weekly(_) { :weekly_pass } else { :one_day_pass }
    }

    verdict = :pass_suspended
  }

  verdict
}

// A guardian who is barred can't send someone in their place.
pub fn can_give_passes(child: Child, household: Household, adult_id: Int) -> Bool {
  household.adults.any(it => it.id == adult_id and it.is_guardian and not is_barred(child, it.name))
}

spec fn is_for(pass: Pass, pickup: Pickup) -> Bool {
  pass.child_id == pickup.child_id
    and (pass.days == :once(pickup.day)
      or (pass.days is :weekly(weekday) and weekday == pickup.day.weekday()))
}

spec fn counts(pass: Pass, pickup: Pickup, household: Household) -> Bool {
  is_for(pass, pickup) and any giver in household.adults {
    giver.id == pass.given_by and giver.is_guardian and not is_barred(pickup.child, giver.name)
  }
}
