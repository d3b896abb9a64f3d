// Which of a child's households each day belongs to.
import time { Date }

pub type Side = first | second

pub fn Side.opposite(self) -> Side {
  if self == :first { :second } else { :first }
}

// The weeks that belong to the first household. The rest are the second's.
pub type Weeks = every_week | even_weeks | odd_weeks | no_week

fn Weeks.opposite(self) -> Weeks {
  match self {
    :every_week => :no_week
    :even_weeks => :odd_weeks
    :odd_weeks => :even_weeks
    :no_week => :every_week
  }
}

// Monday to Friday.
pub type SchoolWeek = [Side; 5]
pub type Cycle = List<SchoolWeek> where 1 <= it.size <= 4

// `first` and `second` are the households' ids. `weeks` holds until the earliest of `schedules`
// starts, and `moved_days` beat both.
pub data Custody {
  first: Text,
  second: Text? = none,
  weeks: Weeks = :every_week,
  moved_days: Map<Date, Side> = Map(),
  schedules: Map<Date, Cycle> = Map(),  // by start date
}

// Weeks are counted from Monday 1969-12-29. The calendar's own week numbers won't do, since week 53
// and week 1 are both odd.
fn week_of(day: Date) -> Weeks {
  if (day.day_number() + 3).floor_mod(14) < 7 { :even_weeks } else { :odd_weeks }
}

// The alternation in which `side` has the week that `day` is in.
pub fn alternating(side: Side, day: Date) -> Weeks {
  claim (result is :even_weeks | :odd_weeks) and result.side_on(day) == side

  if (side == :first) == (week_of(day) == :even_weeks) { :even_weeks } else { :odd_weeks }
}

pub fn Weeks.side_on(self, day: Date) -> Side {
  if self == :every_week or self == week_of(day) { :first } else { :second }
}

// Alternating households change over every Monday, and on no other day.
pub proof fn weeks_change_on_mondays(weeks: Weeks, day: Date, next_day: Date) {
  require (weeks is :even_weeks | :odd_weeks) and next_day.day_number() == day.day_number() + 1
  claim (weeks.side_on(next_day) != weeks.side_on(day)) == (next_day.weekday() == 1)
}

// These weeks as a cycle that starts on `day`.
pub fn Weeks.cycle_from(self, day: Date) -> Cycle {
  side = @side_on(day)
  if self is :every_week | :no_week { [[side; 5]] } else { [[side; 5], [side.opposite(); 5]] }
}

// Which of the cycle's weeks `day` is in. The first, 0, is the one that `start` is in.
pub fn week_in(cycle: Cycle, start: Date, day: Date) -> Int {
  (time.days_between(start, day) + start.weekday() - 1).floor_div(7).floor_mod(cycle.size)
}

// A cycle begins in its first week, and goes on to the next every Monday, and on no other day.
pub proof fn cycles_turn_on_mondays(cycle: Cycle, start: Date, day: Date, next_day: Date) {
  require next_day.day_number() == day.day_number() + 1
  claim week_in(cycle, start, start) == 0
  claim week_in(cycle, start, next_day)
    == if next_day.weekday() == 1 {
      (week_in(cycle, start, day) + 1) % cycle.size
    } else {
      week_in(cycle, start, day)
    }
}

// A weekend goes with its Friday.
fn side_in(cycle: Cycle, start: Date, day: Date) -> Side {
  cycle[week_in(cycle, start, day)][min(day.weekday(), 5) - 1]
}

// The start date of the schedule that's in force on `day`.
pub fn Custody.start_in_force(self, day: Date) -> Date? {
  claim if result is some(found) { @schedules.has(found) and found <= day }
  claim every start, _ in @schedules {
    if start <= day { result is some(found) and start <= found }
  }

  var latest: Date? = none
  for start, _ in @schedules {
    if start <= day and (latest is not some(found) or found < start) { latest = start }
  }

  latest
}

pub fn Custody.starts_after(self, day: Date) -> List<Date> {
  @schedules.keys().filter(start => start > day).sorted()
}

pub fn Custody.side_on(self, day: Date) -> Side {
  if @second is none { return :first }
  if @moved_days.get(day) is some(side) { return side }
  start = @start_in_force(day) else return @weeks.side_on(day)
  side_in(@schedules[start], start, day)
}

pub fn Custody.household_on(self, day: Date) -> Text {
  claim result == @first or result == @second

  if @side_on(day) == :second and @second is some(second) { second } else { @first }
}

pub fn Custody.households(self) -> List<Text> {
  claim every id: Text { result.has(id) == @includes(id) }

  if @second is some(second) { [@first, second] } else { [@first] }
}

pub fn Custody.includes(self, household_id: Str) -> Bool {
  @first == household_id or @second == household_id
}

pub fn Custody.is_moved(self, day: Date) -> Bool { @moved_days.has(day) }

// The day stays with `side`, even if it was theirs already.
pub fn Custody.move_day(edit self, day: Date, side: Side) {
  claim if @second is not none { @side_on(day) == side }
  claim @is_moved(day)
  claim every other: Date {
    other == day or @household_on(other) == (old self).household_on(other)
  }

  @moved_days[day] = side
}

pub fn Custody.put_back(edit self, day: Date) {
  claim not @is_moved(day)
  claim every other: Date {
    other == day or @household_on(other) == (old self).household_on(other)
  }

  _ = @moved_days.swap_remove(day)
}

// Saves the schedule that begins on `start`, or with no cycle, cancels it.
pub fn Custody.set_schedule(edit self, start: Date, cycle: Cycle?) {
  claim identical(self, Custody { ..old self, schedules: @schedules })
  claim @schedules.get(start) == cycle
  claim every day: Date {
    if not (old self).is_open_to(start, day) { @household_on(day) == (old self).household_on(day) }
  }

  claim if @second is not none and cycle is some(saved) {
    every day: Date {
      if (old self).is_open_to(start, day) { @side_on(day) == side_in(saved, start, day) }
    }
  }

  if cycle is some(saved) { @schedules[start] = saved } else { _ = @schedules.swap_remove(start) }
}

// Whether a schedule that begins on `start` has any say over `day`.
pub spec fn Custody.is_open_to(self, start: Date, day: Date) -> Bool {
  start <= day
    and not @moved_days.has(day)
    and every next, _ in @schedules { next <= start or day < next }
}

pub spec fn Custody.has_households(self, one: Text, other: Text?) -> Bool {
  (one == @first and other == @second) or (one == @second and other == @first)
}

// The same days, with the households in this order. It's none if they aren't the same households.
pub fn Custody.listed_as(self, first: Text, second: Text?) -> Custody? {
  claim (result is not none) == @has_households(first, second)
  claim if result is some(listed) {
    listed.first == first and listed.second == second and every day: Date {
      listed.household_on(day) == @household_on(day) and listed.is_moved(day) == @is_moved(day)
    }
  }

  if first == @first and second == @second { return self }
  if first != @second or second != @first { return none }

  Custody {
    first,
    second,
    weeks: @weeks.opposite(),
    moved_days: opposite_days(@moved_days),
    schedules: opposite_schedules(@schedules),
  }
}

fn opposite_days(moved_days: Map<Date, Side>) -> Map<Date, Side> {
  claim every day: Date { result.get(day) == moved_days.get(day)?.opposite() }

  var opposite = copy moved_days
  for _, edit side in opposite { side = side.opposite() }
  opposite
}

fn opposite_schedules(schedules: Map<Date, Cycle>) -> Map<Date, Cycle> {
  claim every start: Date { result.has(start) == schedules.has(start) }
  claim every start, cycle in schedules { are_opposite(result[start], cycle) }

  var opposite = copy schedules
  for _, edit cycle in opposite { cycle = opposite_cycle(cycle) }
  opposite
}

fn opposite_cycle(cycle: Cycle) -> Cycle {
  claim are_opposite(result, cycle)

  cycle.map(week => {
    [
      week[0].opposite(),
      week[1].opposite(),
      week[2].opposite(),
      week[3].opposite(),
      week[4].opposite(),
    ]
  })
}

spec fn are_opposite(one: Cycle, other: Cycle) -> Bool {
  one.size == other.size and every at, week in one {
    every weekday in 0..5 { week[weekday] != other[at][weekday] }
  }
}
