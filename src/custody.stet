// Which of a child's households each day belongs to.
import time { Date }

pub type Side = first | second

pub fn Side.opposite(self) -> Side {
  if self == :first { :second } else { :first }
}

// The weeks that belong to the first household. The rest are the second's.
pub type Weeks = every_week | even_weeks | odd_weeks | no_week

fn Weeks.opposite(self) -> Weeks {
  match self {
    :every_week => :no_week
    :even_weeks => :odd_weeks
    :odd_weeks => :even_weeks
    :no_week => :every_week
  }
}

// `first` and `second` are the households' ids. `moved_days` beat `weeks`.
pub data Custody {
  first: Text,
  second: Text? = none,
  weeks: Weeks = :every_week,
  moved_days: Map<Date, Side> = Map(),
}

// Weeks are counted from Monday 1969-12-29. The calendar's own week numbers won't do, since week 53
// and week 1 are both odd.
fn week_of(day: Date) -> Weeks {
  if (day.day_number() + 3).floor_mod(14) < 7 { :even_weeks } else { :odd_weeks }
}

// The alternation in which `side` has the week that `day` is in.
pub fn alternating(side: Side, day: Date) -> Weeks {
  claim (result is :even_weeks | :odd_weeks) and result.side_on(day) == side

  if (side == :first) == (week_of(day) == :even_weeks) { :even_weeks } else { :odd_weeks }
}

pub fn Weeks.side_on(self, day: Date) -> Side {
  if self == :every_week or self == week_of(day) { :first } else { :second }
}

// Alternating households change over every Monday, and on no other day.
pub proof fn weeks_change_on_mondays(weeks: Weeks, day: Date, next_day: Date) {
  require (weeks is :even_weeks | :odd_weeks) and next_day.day_number() == day.day_number() + 1
  claim (weeks.side_on(next_day) != weeks.side_on(day)) == (next_day.weekday() == 1)
}

pub fn Custody.side_on(self, day: Date) -> Side {
  if @second is none { :first } else { @moved_days.get(day) else @weeks.side_on(day) }
}

pub fn Custody.household_on(self, day: Date) -> Text {
  claim result == @first or result == @second

  if @side_on(day) == :second and @second is some(second) { second } else { @first }
}

pub fn Custody.households(self) -> List<Text> {
  claim every id: Text { result.has(id) == @includes(id) }

  if @second is some(second) { [@first, second] } else { [@first] }
}

pub fn Custody.includes(self, household_id: Str) -> Bool {
  @first == household_id or @second == household_id
}

pub fn Custody.is_moved(self, day: Date) -> Bool { @moved_days.has(day) }

// The day stays with `side`, even if it was theirs already.
pub fn Custody.move_day(edit self, day: Date, side: Side) {
  claim if @second is not none { @side_on(day) == side }
  claim @is_moved(day)
  claim every other: Date {
    other == day or @household_on(other) == (old self).household_on(other)
  }

  @moved_days[day] = side
}

pub fn Custody.put_back(edit self, day: Date) {
  claim not @is_moved(day)
  claim every other: Date {
    other == day or @household_on(other) == (old self).household_on(other)
  }

  _ = @moved_days.swap_remove(day)
}

// The same days, with the households in this order. It's none if they aren't the same households.
pub fn Custody.listed_as(self, first: Text, second: Text?) -> Custody? {
  claim (result is not none)
    == ((first == @first and second == @second) or (first == @second and second == @first))
  claim if result is some(listed) {
    listed.first == first and listed.second == second and every day: Date {
      listed.household_on(day) == @household_on(day) and listed.is_moved(day) == @is_moved(day)
    }
  }

  if first == @first and second == @second { return self }
  if first != @second or second != @first { return none }

  var swapped = Custody { ..self, first, second, weeks: @weeks.opposite() }
  for day, side in @moved_days { swapped.moved_days[day] = side.opposite() }
  swapped
}
