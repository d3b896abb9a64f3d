pub fn date(text: Str) -> Date { Date.parse(text) else panic("not a date") }

// Mum has the week of `day`, and Dad has the next.
pub fn shared_from(day: Str) -> Custody {
  Custody { first: "mum", second: "dad", weeks: alternating(:first, date(day)) }
}

fn households_on(custody: Custody, days: [Str]) -> List<Text> {
  days.map(day => custody.household_on(date(day)))
}

test "a child with one household is always with it" (day: Date) {
  expect Custody { first: "mum" }.household_on(day) == "mum"
}

test "a week runs from Monday to Sunday" {
  days: [Str] = ["2027-02-28", "2027-03-01", "2027-03-07", "2027-03-08", "2027-03-15"]
  expect households_on(shared_from("2027-03-03"), days) == ["dad", "mum", "mum", "dad", "mum"]
}

test "weeks keep alternating from week 53 into week 1" {
  days: [Str] = ["2026-12-21", "2026-12-28", "2027-01-01", "2027-01-04"]
  expect households_on(shared_from("2026-12-21"), days) == ["mum", "dad", "dad", "mum"]
}

test "a moved day leaves its neighbors alone, and stays moved until it's put back" {
  var custody = shared_from("2027-03-01")
  custody.move_day(date("2027-03-02"), :second)
  expect households_on(custody, ["2027-03-01", "2027-03-02", "2027-03-03"]) == ["mum", "dad", "mum"]
  expect custody.is_moved(date("2027-03-02")) and not custody.is_moved(date("2027-03-09"))
  custody.move_day(date("2027-03-02"), :first)
  expect custody.household_on(date("2027-03-02")) == "mum" and custody.is_moved(date("2027-03-02"))
  custody.put_back(date("2027-03-02"))
  expect custody == shared_from("2027-03-01")
}
