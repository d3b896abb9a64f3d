// These tests break each rule on purpose. The mutations never do, so nothing else would notice if a
// rule were weakened or removed.
import ./custody { Custody, date }
import ./gate_records { Attempt, Collector }
import ./pickup { mia, mums_household }
import ./records { Adult, Pass }

fn sample_state() -> State {
  var db = State {}
  set_zone(edit db, "UTC")
  db.put_household("mum", mums_household())
  db.put_household("dad", Household { name: "Stone" })
  db.children.put("mia", mia())
  db
}

fn edit_mums(edit db: State, change: fn(edit Household)) {
  var household = mums_household()
  change(edit household)
  db.put_household("mum", household)
}

// Returns the first rule that this account would break by this edit, as Tuesday 2 March begins.
fn broken_rule(
  account_id: Str,
  role: Role,
  start: State? = none,
  make_edit: fn(edit State),
) -> Text? {
  before = start else sample_state()
  var after = copy before
  var tx = saved_state.fake_tx(account_id, date("2027-03-02").start_of_day(), role.rank())
  make_edit(edit after)
  saved_state.run_rules(before, after, edit tx)
  tx.broken_rule.map(broken => "{broken}")
}

fn is_allowed(
  account_id: Str,
  role: Role,
  take start: State? = none,
  make_edit: fn(edit State),
) -> Bool {
  broken_rule(account_id, role, start, make_edit) is none
}

test "only the office names someone else's account" {
  expect is_allowed("ann", :guardian, db => db.account_names.put("ann", "Ann"))
  expect not is_allowed("bo", :teacher, db => db.account_names.put("ann", "Ann"))
  expect is_allowed("bo", :office, db => db.account_names.put("ann", "Ann"))
}

test "only the office sets up the school" {
  school = School { name: "Oak Lane", time_zone: "UTC" }
  expect is_allowed("bo", :office, db => { db.school = school })
  expect not is_allowed("bo", :teacher, db => { db.school = school })
}

fn remove_adult(edit db: State, id: Int) {
  edit_mums(edit db, household => household.adults.retain(adult => adult.id != id))
}

test "only the office and its own guardians change a household" {
  expect is_allowed("ana", :guardian, db => remove_adult(edit db, 2))
  expect not is_allowed("ben", each(:guardian, :teacher), db => remove_adult(edit db, 2))
}

test "only the office changes who is a guardian" {
  rule = "only the office changes who is a guardian"
  expect is_allowed("olive", :office, db => remove_adult(edit db, 1))
  expect broken_rule("ana", :guardian, db => remove_adult(edit db, 1)) == rule
  expect broken_rule("ana", :guardian, db => db.households.remove("mum")) == rule
  expect broken_by_ana(household => { household.adults[1].is_guardian = true }) == rule
  expect broken_by_ana(household => { household.adults[0].account_id = "rick" }) == rule
}

test "a removed guardian's account stays with their household" {
  rule = "a removed guardian's account stays with their household"
  var start = sample_state()
  start.account_names.put("ana", "Ana Diaz")
  expect broken_rule("olive", :office, copy start, db => remove_adult(edit db, 1)) == rule
  for household_id in ["mum", "dad"] {
    expect broken_rule("olive", :office, copy start, db => {
      remove_adult(edit db, 1)
      db.former_homes.put("ana", household_id)
    }) == if household_id == "mum" { none } else { some(rule) }
  }

  // A withdrawn invitation leaves no account to hide.
  expect is_allowed("olive", :office, start, db => {
    edit_mums(edit db, household => household.forget_account("ana"))
    db.account_names.remove("ana")
  })
}

fn broken_by_ana(change: fn(edit Household)) -> Text? {
  broken_rule("ana", :guardian, db => edit_mums(edit db, change))
}

// Rosa has a pass for Mia, and Sam has none. Ana is barred from Mia, but not from Leo.
test "a barred guardian doesn't change what the gate shows" {
  (rule, role) = ("a barred guardian doesn't change what the gate shows", each(Role.all))
  var start = sample_state(), household = mums_household()
  household.adults[2].passes = []
  start.put_household("mum", household)
  start.children.put("mia", mia(barred: ["Ana Diaz"]))
  start.children.put("leo", leo_in("mum"))
  var sam_changed = copy household, rosa_changed = copy household, rosa_removed = copy household
  sam_changed.adults[2].phone = "555 0666"
  rosa_changed.adults[1].relation = "Do not release"
  _ = rosa_removed.adults.remove(1)

  expect is_allowed("ana", role, copy start, db => db.put_household("mum", copy sam_changed))
  for changed in [rosa_changed, rosa_removed] {
    expect broken_rule("ana", role, copy start, db => db.put_household("mum", copy changed)) == rule
  }

  _ = start.children.remove("leo")
  expect broken_rule("ana", role, start, db => db.put_household("mum", copy sam_changed)) == rule
}

test "an account that's put on a helper doesn't make a guardian" {
  var db = sample_state()
  edit_mums(edit db, household => { household.adults[1].account_id = "rosa" })
  expect db.household_of_account("rosa") is none and db.household_of_account("ana") == "mum"
  expect not is_allowed("rosa", :guardian, db, changed => remove_adult(edit changed, 2))
}

fn give_anas_pass(edit db: State) {
  pass = Pass { child_id: "mia", days: :weekly(5), given_by: 1 }
  edit_mums(edit db, household => household.adults[1].passes.push(pass))
}

test "only a guardian gives a pass, in their own name" {
  expect is_allowed("ana", :guardian, give_anas_pass)
  rule = "only a guardian gives a pass, in their own name"
  expect broken_rule("olive", :office, give_anas_pass) == rule
  expect broken_by_ana(household => { household.adults[1].passes[0].given_by = 2 }) == rule

  // The office hands Rosa's pass to Sam, and then makes itself the guardian to give one.
  expect broken_rule("olive", :office, db => edit_mums(edit db, household => {
    household.adults[2].passes = household.adults[1].passes
  })) == rule

  expect broken_rule("olive", :office, db => edit_mums(edit db, household => {
    household.adults[0].account_id = "olive"
    household.adults[1].passes[0].days = :weekly(5)
  })) == rule
}

test "an adult keeps their name, and their id isn't reused" {
  rule = "an adult keeps their name, and their id isn't reused"
  expect broken_by_ana(household => { household.adults[1].name = "Rick Vane" }) == rule
  expect broken_by_ana(household => { household.next_adult_id = 3 }) == rule
  expect broken_by_ana(household => {
    newcomer = rick(household.new_adult_id())
    household.adults.push(newcomer)
  }) is none

  expect broken_by_ana(household => household.adults.push(rick(each(3, 4)))) == rule
}

fn rick(id: Int) -> Adult {
  Adult { id, name: "Rick Vane", relation: "", phone: "", is_guardian: false }
}

test "a household owns its row, and the staff own notes" {
  rule = "a household owns its row, and the staff own notes"
  expect broken_rule(
    "olive",
    :office,
    db => db.households.put("mum", Private("dad", mums_household())),
  ) == rule
  expect broken_rule("tess", :teacher, db => force_note(edit db, "Late again.", owner: "dad"))
    == rule
}

test "only the office changes a child's record" {
  expect is_allowed("olive", :office, db => db.children.put("mia", mia(barred: ["Ben Stone"])))
  role = each(Role.guardian, Role.teacher)
  expect not is_allowed("ana", role, db => db.children.put("mia", mia(barred: ["Ben Stone"])))
  expect not is_allowed("ana", role, db => db.children.remove("mia"))
}

fn clear(edit db: State, names_by_bar: [List<Name>]) {
  var child = mia(barred: ["Mary Smith", "Mr Jane Smith"])
  for at, cleared in names_by_bar { child.bars[at].cleared = cleared }
  db.children.put("mia", child)
}

// Neither bar matches her account's name, so nothing else keeps her from Mia's record.
test "nobody clears their own name from a bar, and only the office clears one" {
  rule = "nobody clears their own name from a bar"
  var start = sample_state()
  start.account_names.put("mj", "Maryjane Smith")
  expect broken_rule("mj", :office, copy start, db => clear(edit db, [["MARY-JANE SMITH"]])) == rule
  expect not is_allowed("tess", :teacher, copy start, db => clear(edit db, [["Mary Jane Smith"]]))
  expect is_allowed("olive", :office, copy start, db => clear(edit db, [["Mary Jane Smith"]]))

  clear(edit start, [["Mary Jane Smith"]])
  expect is_allowed("mj", :office, copy start, db => clear(edit db, [
    ["Mary Jane Smith", "Mary A Smith"],
  ]))
  expect broken_rule("mj", :office, copy start, db => clear(edit db, [[], ["Mary Jane Smith"]]))
    == rule
}

test "a child doesn't get a second record, and one that has two can keep them" {
  rule = "a child doesn't get a second record"
  twin = Child { ..leo_in(each("mum", "dad")), name: "MÍA" }
  expect broken_rule("olive", :office, db => db.children.put("new", twin)) == rule

  var start = sample_state()
  start.put_household("park", Household { name: "Park" })
  start.children.put("new", Child { ..twin, custody: Custody { first: "park" } })
  expect broken_rule("olive", :office, copy start, db => db.children.put("new", twin)) == rule

  start.children.put("new", twin)
  in_owls = Child { ..twin, class_name: "Owls" }
  expect is_allowed("olive", :office, copy start, db => db.children.put("new", in_owls))
  expect is_allowed("olive", :office, copy start, db => db.children.remove("new"))
  expect broken_rule("olive", :office, start, db => db.children.put("third", twin)) == rule
}

test "a child's households exist" {
  expect not is_allowed("olive", :office, db => db.households.remove(each("mum", "dad")))
  var stray = mia()
  stray.custody.second = "nowhere"
  expect not is_allowed("olive", :office, db => db.children.put("mia", stray))
}

// Tess hands Mia to someone from her mum's household, without any of the mutation's checks.
fn force_handover(edit db: State, adult_id: Int, name: Str, day: Str = "2027-03-02") {
  basis: Verdict = if adult_id == 1 { :guardian } else { :weekly_pass }
  collector = Private("mum", Collector { adult_id, name, basis })
  clock = time.time_of_day(Moment.epoch())
  db.handovers.put((date(day), "mia"), Handover {
    child_name: "Mia",
    time: clock,
    staff_id: "tess",
    collector,
  })
}

test "a child only leaves with someone who may take them" {
  expect is_allowed("tess", :teacher, db => force_handover(edit db, 2, "Rosa Diaz"))
  rule = "a child only leaves with someone who may take them"
  expect broken_rule("tess", :teacher, db => force_handover(edit db, each(2, 3, 9), "Sam Lee"))
    == rule

  var barred = sample_state()
  barred.children.put("mia", mia(barred: ["Rosa Diaz"]))
  expect broken_rule("tess", :teacher, barred, db => force_handover(edit db, 2, "Rosa Diaz"))
    == rule
}

// Rosa collects on her weekly pass, and the row is then doctored.
fn broken_by_doctoring(doctor: fn(edit Handover)) -> Text? {
  broken_rule("tess", :teacher, db => {
    force_handover(edit db, 2, "Rosa Diaz")
    _ = db.handovers.update((date("2027-03-02"), "mia"), doctor)
  })
}

test "a handover has the true reason, child's name and time" {
  rule = "a handover has the true reason, child's name and time"
  for basis in Verdict.all {
    collector = Private("mum", Collector { adult_id: 2, name: "Rosa Diaz", basis })
    expect broken_by_doctoring(row => { row.collector = collector })
      == if basis == :weekly_pass { none } else { some(rule) }
  }

  expect broken_by_doctoring(row => { row.child_name = "Leo" }) == rule
  expect broken_by_doctoring(row => { row.time = time.time_of_day(Moment.epoch() + 1m) }) == rule
}

test "only staff record a handover, in their own name, and only for today" {
  expect not is_allowed("tess", :guardian, db => force_handover(edit db, 1, "Ana Diaz"))
  expect not is_allowed("tom", :teacher, db => force_handover(edit db, 1, "Ana Diaz"))
  expect not is_allowed(
    "tess",
    :teacher,
    db => force_handover(edit db, 1, "Ana Diaz", "2027-03-03"),
  )
}

test "a child is released at most once a day" {
  var gone_home = sample_state()
  force_handover(edit gone_home, 1, "Ana Diaz")
  expect not is_allowed(
    "tess",
    :office,
    copy gone_home,
    db => force_handover(edit db, 2, "Rosa Diaz"),
  )
  expect not is_allowed("tess", :office, gone_home, db => db.handovers.clear())
}

fn set_zone(edit db: State, time_zone: Str) { db.school = School { name: "Elm Row", time_zone } }

// It's midnight in UTC, so it's Tuesday there and in Tokyo, and still Monday in Honolulu.
test "the time zone only changes once every record is past" {
  rule = "the time zone only changes once every record is past"
  (from, to, day, is_refused) = each(
    ("UTC", "Asia/Tokyo", "2027-03-01", false),
    ("UTC", "Asia/Tokyo", "2027-03-02", true),
    ("UTC", "Asia/Tokyo", "2027-03-03", true),
    ("UTC", "Pacific/Honolulu", "2027-02-28", false),
    ("UTC", "Pacific/Honolulu", "2027-03-01", true),
    ("Pacific/Honolulu", "UTC", "2027-02-28", false),
    ("Pacific/Honolulu", "UTC", "2027-03-01", true),
    ("Pacific/Honolulu", "Pacific/Honolulu", "2027-03-01", false),
  )

  var start = sample_state()
  set_zone(edit start, from)
  match each(0..4) {
    0 => force_handover(edit start, 1, "Ana Diaz", day)
    1 => force_absence(edit start, day)
    2 => force_refusal(edit start, day)
    else => force_note(edit start, "Late again.", day: day)
  }

  expect broken_rule("tess", :office, start, db => set_zone(edit db, to))
    == if is_refused { some(rule) } else { none }
}

test "nor does it change along with a handover, or by being taken away" {
  rule = "the time zone only changes once every record is past"
  expect broken_rule("tess", :office, db => {
    force_handover(edit db, 1, "Ana Diaz")
    set_zone(edit db, "Pacific/Honolulu")
  }) == rule

  var gone_home = sample_state()
  set_zone(edit gone_home, "Pacific/Honolulu")
  force_handover(edit gone_home, 1, "Ana Diaz", "2027-03-01")
  expect broken_rule("tess", :office, gone_home, db => { db.school = none }) == rule
}

fn force_absence(edit db: State, day: Str = "2027-03-02") {
  clock = time.time_of_day(Moment.epoch())
  absence = Absence { child_name: "Mia", time: clock, staff_id: "tess" }
  db.absences.put((date(day), "mia"), absence)
}

test "only staff say who is absent, and an absent child isn't handed over" {
  expect is_allowed("tess", :teacher, db => force_absence(edit db))
  expect not is_allowed("ana", :guardian, db => force_absence(edit db))

  var absent = sample_state(), gone_home = sample_state()
  force_absence(edit absent)
  force_handover(edit gone_home, 1, "Ana Diaz")
  expect not is_allowed("tess", :teacher, absent, db => force_handover(edit db, 1, "Ana Diaz"))
  expect not is_allowed("tess", :teacher, gone_home, db => force_absence(edit db))
}

fn force_note(
  edit db: State,
  text: Str,
  owner: Str = gate_records.staff_owner,
  day: Str = "2027-03-02",
) {
  clock = time.time_of_day(Moment.epoch())
  note = Note {
    child_name: "Mia",
    household_ids: [],
    time: clock,
    staff_id: "tess",
    kind: :remark,
    text,
  }

  db.notes.put((date(day), "mia", "1"), Private(owner, note))
}

test "only staff write a note, and nobody changes one" {
  expect is_allowed("tess", :teacher, db => force_note(edit db, "Late again."))
  expect not is_allowed("ana", :guardian, db => force_note(edit db, "Late again."))

  var noted = sample_state()
  force_note(edit noted, "Late again.")
  expect not is_allowed("tess", :office, noted, db => force_note(edit db, "On time."))
}

fn force_refusal(edit db: State, day: Str = "2027-03-02", after: Duration = 0s) {
  refusal = Refusal { time: time.time_of_day(Moment.epoch() + after) }
  db.refusals.put((date(day), "mia", "1"), refusal)
}

test "staff record a refusal as it happens, and it stays" {
  rule = "staff record a refusal as it happens, and it stays"
  expect is_allowed("tess", :teacher, db => force_refusal(edit db))
  expect broken_rule("ana", :guardian, db => force_refusal(edit db)) == rule
  expect broken_rule("tess", :teacher, db => force_refusal(edit db, day: "2027-03-03")) == rule
  expect broken_rule("tess", :teacher, db => force_refusal(edit db, after: 1m)) == rule

  var refused = sample_state()
  force_refusal(edit refused, after: 1m)
  expect broken_rule("tess", :office, copy refused, db => force_refusal(edit db)) == rule
  expect broken_rule("tess", :office, refused, db => db.refusals.clear()) == rule
}

fn broken_by_telling(household_id: Str, child_id: Str, name: Str) -> Text? {
  var start = sample_state()
  start.children.put("leo", leo_in("mum"))
  told = Private(household_id, Attempt { name, reason: "" })
  refusal = Refusal { time: time.time_of_day(Moment.epoch()), told: [told] }
  broken_rule(
    "tess",
    :teacher,
    start,
    db => db.refusals.put((date("2027-03-02"), child_id, "1"), refusal),
  )
}

test "a household only hears the names on its list" {
  rule = "a household only hears the names on its list"
  expect broken_by_telling("mum", "mia", "ROSA DIAZ") is none
  expect broken_by_telling("dad", "mia", "Rosa Diaz") == rule
  expect broken_by_telling("mum", "mia", "Pat Doe") == rule
  expect broken_by_telling("mum", "leo", "Rosa Diaz") is none
  expect broken_by_telling("mum", "leo", "Pat Doe") == rule
  expect broken_by_telling("dad", "leo", "Pat Doe") == rule
}

// Tess is a guardian in Mia's other household. Leo only lives with Mia's mum.
fn with_tess_as_a_parent() -> State {
  var db = sample_state()
  tess = Adult {
    id: 1,
    name: "Tess Stone",
    relation: "",
    phone: "",
    is_guardian: true,
    account_id: "tess",
  }

  db.put_household("dad", Household { name: "Stone", adults: [tess], next_adult_id: 2 })
  db.put_household("park", Household { name: "Park" })
  db.children.put("leo", leo_in("mum"))
  db
}

fn leo_in(household_id: Str) -> Child {
  Child { name: "Leo", class_name: "Wrens", custody: Custody { first: household_id } }
}

fn broken_by_tess(make_edit: fn(edit State)) -> Text? {
  broken_rule("tess", :office, with_tess_as_a_parent(), make_edit)
}

test "staff don't work the gate for their own family" {
  rule = "staff don't work the gate for their own family"
  expect broken_by_tess(db => force_handover(edit db, 1, "Ana Diaz")) == rule
  expect broken_by_tess(db => force_absence(edit db)) == rule
  expect broken_by_tess(db => force_refusal(edit db)) == rule
  expect broken_by_tess(db => force_note(edit db, "Late again.")) == rule
}

test "the office doesn't keep its own family's records" {
  rule = "the office doesn't keep its own family's records"
  expect broken_by_tess(db => db.children.put("new", leo_in("park"))) is none
  expect broken_by_tess(db => db.children.put("new", Child { ..leo_in("mum"), name: "Zoe" }))
    == rule
  expect broken_by_tess(db => db.children.put("leo", leo_in("park"))) == rule
  expect broken_by_tess(db => db.children.remove("mia")) == rule
  expect broken_by_tess(db => remove_adult(edit db, 2)) == rule
  expect broken_rule("ana", :office, db => remove_adult(edit db, 1)) == rule
  expect is_allowed("ana", :office, db => remove_adult(edit db, 2))
}

test "nothing is recorded at the gate without a time zone" {
  rule = "nothing is recorded at the gate without a time zone"
  var new = sample_state()
  new.school = none
  expect broken_rule("tess", :teacher, copy new, db => force_handover(edit db, 1, "Ana Diaz"))
    == rule
  expect broken_rule("tess", :teacher, copy new, db => force_absence(edit db)) == rule
  expect broken_rule("tess", :teacher, copy new, db => force_refusal(edit db)) == rule
  expect broken_rule("tess", :teacher, copy new, db => force_note(edit db, "Late again.")) == rule
  expect is_allowed("olive", :office, new, db => set_zone(edit db, "Pacific/Honolulu"))
}
