// These tests break each rule on purpose. The mutations never do, so nothing else would notice if a
// rule were weakened or removed.

fn sample_state() -> State { State {} }

// Returns whether the rules let this account make this edit to the sample.
fn is_allowed(account_id: Str, role: Role, make_edit: fn(edit State)) -> Bool {
  before = sample_state()
  var after = copy before, tx = saved_state.fake_tx(account_id, Moment.epoch(), role.rank())
  make_edit(edit after)
  saved_state.run_rules(before, after, edit tx)
  tx.broken_rule is none
}

test "only the office names someone else's account" {
  expect is_allowed("ann", :guardian, db => db.account_names.put("ann", "Ann"))
  expect not is_allowed("bo", :teacher, db => db.account_names.put("ann", "Ann"))
  expect is_allowed("bo", :office, db => db.account_names.put("ann", "Ann"))
}

test "only the office sets up the school" {
  school = School { name: "Elm Row", time_zone: "UTC" }
  expect is_allowed("bo", :office, db => { db.school = school })
  expect not is_allowed("bo", :teacher, db => { db.school = school })
}
