// A plain model of a small school, written from NOTES.md. It shares no code with the app, and
// should stay that way. histories.tests compares the two. Days count from Monday 2027-03-01.

pub type Home = diaz | stone | park
pub type Kid = mia | leo

// The office doesn't write a name as the household did.
pub table Person | full_name: Str | in_a_bar: Str {
  ana            | "Ana Diaz"     | "DÍAZ, Ana"
  luis           | "Luis Diaz"    | "Mr Luis Diaz"
  ben            | "Ben Stone"    | "ben stone"
  rosa           | "Rosa Diaz"    | "Rosa M. Diaz"
  sam            | "Sam O'Lee"    | "O Lee, Sam"
}

pub type Parent = Person where it is :ana | :luis | :ben
pub type Sitter = Person where it is :rosa | :sam

// The weeks that the first household has, where the week of day 0 is an even one.
pub type Pattern = even | odd | always | not_at_all
pub data Plan { first: Home, second: Home?, pattern: Pattern }

// For each of Monday to Friday in each week, whether the plan's first household has it.
pub type Rhythm = List<[Bool; 5]> where 1 <= it.size <= 4

pub type Phone = mobile | work

// Days are drawn close to today, so that steps often concern the same one.
pub table Soon | days: Int {
  today        | 0
  tomorrow     | 1
  next_week    | 7
}

pub type Step =
  | give_weekly(Parent, Sitter, Kid, Soon)
  | give_once(Parent, Sitter, Kid, Soon)
  | end_pass(Parent, Sitter, Kid, Soon, is_weekly: Bool)
  | add_or_remove_helper(Parent, Sitter)
  | change_phone(Parent, Sitter, Phone)
  | bar_or_lift(Kid, Person)
  | clear_or_take_back(Kid, Person)
  | move_day(Kid, Soon, Home)
  | put_back(Kid, Soon)
  | save_schedule(Kid, Soon, Rhythm)
  | cancel_schedule(Kid, Soon)
  | rehome(Kid, Plan)
  | move_guardian(Parent, Home?)
  | add_or_remove_guardian(Sitter, Home, is_confirmed: Bool)
  | release(Kid, Home, Person)
  | turn_away(Kid, Person)
  | absent_or_present(Kid)
  | let_days_pass(Soon)

// With `is_weekly`, `day` is from 0 for Monday to 6 for Sunday.
pub data Permission { home: Home, holder: Person, kid: Kid, is_weekly: Bool, day: Int }
pub type Outcome = absent | left_with(Home, Person)

// `reasons` has the households that are told who it was.
pub data TurnedAway { kid: Kid, person: Person, reasons: Map<Home, Text> }

pub data Model {
  today: Int = 0,
  guardians: Map<Person, Home> = Map(),
  promoted: Set<(Home, Person)> = Set(),  // sitters who are guardians, with no account
  helpers: Set<(Home, Person)> = Set(),
  phones: Map<(Home, Person), Phone> = Map(),  // helpers'
  givers: Map<Permission, Person> = Map(),
  bars: Set<(Kid, Person)> = Set(),
  cleared: Set<(Kid, Person)> = Set(),  // Each is cleared from the bar that matches them.
  plans: Map<Kid, Plan> = Map(),
  moved: Map<(Kid, Int), Home> = Map(),
  schedules: Map<(Kid, Int), List<List<Home>>> = Map(),  // by the day that they start
  outcomes: Map<Kid, Outcome> = Map(),                   // today's
  turned_away: List<TurnedAway> = [],                    // today's
}

// ## Who may collect

pub fn Model.plan(self, kid: Kid) -> Plan { @plans.get(kid) else panic("every child has a plan") }

pub fn Plan.has(self, home: Home) -> Bool { @first == home or @second == home }

fn Plan.usual_home(self, day: Int) -> Home {
  second = @second else return @first
  if @pattern == :not_at_all { return second }
  if @pattern == :always or (day / 7 % 2 == 0) == (@pattern == :even) { @first } else { second }
}

pub fn Model.home_on(self, kid: Kid, day: Int) -> Home {
  if @moved.get((kid, day)) is some(home) { return home }

  // This walks back to the latest start, and counts the Mondays on the way.
  var mondays = 0
  for start in reverse 0..=day {
    if @schedules.get((kid, start)) is some(weeks) {
      return weeks[mondays % weeks.size][[0, 1, 2, 3, 4, 4, 4][day % 7]]
    }

    if start % 7 == 0 { mondays += 1 }
  }

  @plan(kid).usual_home(day)
}

pub fn Model.starts_to_come(self, kid: Kid) -> List<Int> {
  @schedules.keys().filter(key => key.0 == kid and key.1 > @today).map(key => key.1)
}

pub fn Model.homes_in(self, kid: Kid, rhythm: Rhythm) -> List<List<Home>> {
  Plan { first, second, .. } = @plan(kid)
  rhythm.map(week => week.map(is_first => if is_first { first } else { second else first }))
}

// A weekly pass counts if it would on some day, from today to 366 days ahead.
pub fn Model.counts(self, pass: Permission) -> Bool {
  giver = @givers.get(pass) else return false
  if @is_barred(pass.kid, pass.holder) or @is_barred(pass.kid, giver) { return false }
  if not pass.is_weekly { return @home_on(pass.kid, pass.day) == pass.home }
  for day in @today..=@today + 366 {
    if day % 7 == pass.day and @home_on(pass.kid, day) == pass.home { return true }
  }

  false
}

pub fn Model.is_guardian(self, home: Home, person: Person) -> Bool {
  @guardians.get(person) == home or @promoted.has((home, person))
}

pub fn Model.lists(self, home: Home, person: Person) -> Bool {
  @is_guardian(home, person) or @helpers.has((home, person))
}

pub fn Model.is_barred(self, kid: Kid, person: Person) -> Bool {
  @bars.has((kid, person)) and not @cleared.has((kid, person))
}

// Returns none if they may collect.
pub fn Model.refusal(self, kid: Kid, day: Int, home: Home, person: Person) -> Text? {
  if not @lists(home, person) { return "They aren't on this child's list." }
  if @is_barred(kid, person) { return "The office has barred them." }
  if @home_on(kid, day) != home { return "Today belongs to the other household." }
  if @is_guardian(home, person) { return none }

  once = Permission { home, holder: person, kid, is_weekly: false, day }
  givers =
    [once, Permission { ..once, is_weekly: true, day: day % 7 }].filter_map(it => @givers.get(it))
  if givers.is_empty() { return "They have no pass for today." }
  if givers.all(giver => @is_barred(kid, giver)) {
    return "The guardian who gave their pass is barred."
  }

  none
}

pub fn Model.collectors(self, kid: Kid, day: Int) -> List<Person> {
  Person.all.filter(person => @refusal(kid, day, @home_on(kid, day), person) is none)
}

pub fn Model.may_arrange(self, parent: Person, kid: Kid) -> Bool {
  @guardians.get(parent) is some(home) and @plan(kid).has(home) and not @is_barred(kid, parent)
}

pub fn Model.is_barred_from_all(self, parent: Person) -> Bool {
  home = @guardians.get(parent) else return false
  kids = Kid.all.filter(kid => @plan(kid).has(home))
  not kids.is_empty() and kids.all(kid => @is_barred(kid, parent))
}

fn Model.may_change(self, parent: Person, home: Home, helper: Person) -> Bool {
  held = @givers.keys().filter(pass => pass.home == home and pass.holder == helper)
  not @is_barred_from_all(parent) and held.all(pass => @may_arrange(parent, pass.kid))
}

// ## What each step does

// Returns false if the step is refused, and then changes nothing.
pub fn Model.apply(edit self, step: Step) -> Bool {
  match step {
    :give_weekly(parent, holder, kid, soon) => {
      return @give(parent, @permission(parent, holder, kid, soon, true) else return false)
    }
    :give_once(parent, holder, kid, soon) => {
      return @give(parent, @permission(parent, holder, kid, soon, false) else return false)
    }
    :end_pass(parent, holder, kid, soon, is_weekly) => {
      ended = @permission(parent, holder, kid, soon, is_weekly) else return false
      _ = @givers.swap_remove(ended)
    }
    :add_or_remove_helper(parent, helper) => return @add_or_remove_helper(parent, helper)
    :change_phone(parent, helper, phone) => {
      home = @guardians.get(parent) else return false
      if not @helpers.has((home, helper)) or not @may_change(parent, home, helper) { return false }
      @phones[(home, helper)] = phone
    }
    :bar_or_lift(kid, person) => if @bars.has((kid, person)) {
      _ = @bars.swap_remove((kid, person))
      _ = @cleared.swap_remove((kid, person))
    } else {
      _ = @bars.add((kid, person))
    }
    :clear_or_take_back(kid, person) => if @cleared.has((kid, person)) {
      _ = @cleared.swap_remove((kid, person))
    } else {
      // Ben's is the one bar that's in just his own name.
      if not @bars.has((kid, person)) or person == :ben { return false }
      _ = @cleared.add((kid, person))
    }
    :move_day(kid, soon, home) => {
      if not @plan(kid).has(home) { return false }
      @moved[(kid, @today + soon.days)] = home
    }
    :put_back(kid, soon) => _ = @moved.swap_remove((kid, @today + soon.days))
    :save_schedule(kid, soon, rhythm) => {
      start = @today + soon.days
      others = @starts_to_come(kid).count(it => it != start)
      if @plan(kid).second is none or (start > @today and others >= 10) { return false }
      @schedules[(kid, start)] = @homes_in(kid, rhythm)
    }
    :cancel_schedule(kid, soon) => {
      return @schedules.swap_remove((kid, @today + soon.days)) is not none
    }
    :rehome(kid, plan) => {
      if plan.second == plan.first { return false }
      if Home.all.all(home => plan.has(home) == @plan(kid).has(home)) { return true }

      @moved.retain((key, _) => key.0 != kid)
      @schedules.retain((key, _) => key.0 != kid)
      @givers.retain((pass, _) => pass.kid != kid or plan.has(pass.home))
      @plans[kid] = plan
    }
    :move_guardian(parent, new_home) => {
      _ = @guardians.swap_remove(parent)
      @givers.retain((_, giver) => giver != parent)
      if new_home is some(home) { @guardians[parent] = home }
    }
    :add_or_remove_guardian(person, home, is_confirmed) => if @promoted.has((home, person)) {
      _ = @promoted.swap_remove((home, person))
    } else {
      if @helpers.has((home, person)) and not is_confirmed { return false }
      @remove_helper(home, person)
      _ = @promoted.add((home, person))
    }
    :release(kid, home, person) => {
      if @outcomes.has(kid) or @refusal(kid, @today, home, person) is not none { return false }
      @outcomes[kid] = :left_with(home, person)
    }
    :turn_away(kid, person) => {
      if @collectors(kid, @today).has(person) { return false }
      var reasons = Map<Home, Text>()
      for home in Home.all.filter(it => @plan(kid).has(it) and @lists(it, person)) {
        reasons[home] = if @is_barred(kid, person) {
          "The office has barred them."
        } else {
          @refusal(kid, @today, home, person) else panic("they may not collect")
        }
      }

      @turned_away.push(TurnedAway { kid, person, reasons })
    }
    :absent_or_present(kid) => match @outcomes.get(kid) {
      none => @outcomes[kid] = :absent
      some(:absent) => _ = @outcomes.swap_remove(kid)
      some(:left_with(_, _)) => return false
    }
    :let_days_pass(soon) => {
      today = @today + soon.days
      if today != @today {
        @outcomes = Map()
        @turned_away = []
      }

      @givers.retain((pass, _) => pass.is_weekly or pass.day >= today)
      @today = today
    }
  }

  true
}

// A weekly pass can't be for a weekend, so Monday stands in for one.
pub fn Model.weekday(self, soon: Soon) -> Int {
  weekday = (@today + soon.days) % 7
  if weekday < 5 { weekday } else { 0 }
}

// Returns none unless this parent may give or end it.
fn Model.permission(
  self,
  parent: Person,
  holder: Person,
  kid: Kid,
  soon: Soon,
  is_weekly: Bool,
) -> Permission? {
  home = try @guardians.get(parent)
  if not @may_arrange(parent, kid) or not @helpers.has((home, holder)) { return none }
  day = if is_weekly { @weekday(soon) } else { @today + soon.days }
  Permission { home, holder, kid, is_weekly, day }
}

fn Model.give(edit self, parent: Person, pass: Permission) -> Bool {
  if @is_barred(pass.kid, pass.holder) { return false }
  if not pass.is_weekly and @home_on(pass.kid, pass.day) != pass.home { return false }
  @givers[pass] = parent
  true
}

fn Model.add_or_remove_helper(edit self, parent: Person, helper: Person) -> Bool {
  home = @guardians.get(parent) else return false
  if @is_guardian(home, helper) or not @may_change(parent, home, helper) { return false }
  if not @helpers.has((home, helper)) {
    _ = @helpers.add((home, helper))
    return true
  }

  @remove_helper(home, helper)
  true
}

fn Model.remove_helper(edit self, home: Home, helper: Person) {
  @givers.retain((pass, _) => pass.home != home or pass.holder != helper)
  _ = @phones.swap_remove((home, helper))
  _ = @helpers.swap_remove((home, helper))
}
