pub fn date(text: Str) -> Date { Date.parse(text) else panic("not a date") }

// Mum has the week of `day`, and Dad has the next.
pub fn shared_from(day: Str) -> Custody {
  Custody { first: "mum", second: "dad", weeks: alternating(:first, date(day)) }
}

fn households_on(custody: Custody, days: [Str]) -> List<Text> {
  days.map(day => custody.household_on(date(day)))
}

test "a child with one household is always with it" (day: Date) {
  expect Custody { first: "mum" }.household_on(day) == "mum"
}

test "a week runs from Monday to Sunday" {
  days: [Str] = ["2027-02-28", "2027-03-01", "2027-03-07", "2027-03-08", "2027-03-15"]
  expect households_on(shared_from("2027-03-03"), days) == ["dad", "mum", "mum", "dad", "mum"]
}

test "weeks keep alternating from week 53 into week 1" {
  days: [Str] = ["2026-12-21", "2026-12-28", "2027-01-01", "2027-01-04"]
  expect households_on(shared_from("2026-12-21"), days) == ["mum", "dad", "dad", "mum"]
}

test "a moved day leaves its neighbors alone, and stays moved until it's put back" {
  var custody = shared_from("2027-03-01")
  custody.move_day(date("2027-03-02"), :second)
  expect households_on(custody, ["2027-03-01", "2027-03-02", "2027-03-03"]) == ["mum", "dad", "mum"]
  expect custody.is_moved(date("2027-03-02")) and not custody.is_moved(date("2027-03-09"))
  custody.move_day(date("2027-03-02"), :first)
  expect custody.household_on(date("2027-03-02")) == "mum" and custody.is_moved(date("2027-03-02"))
  custody.put_back(date("2027-03-02"))
  expect custody == shared_from("2027-03-01")
}

// ## Schedules

// Each week is written from Monday to Friday, with M for Mum and D for Dad.
fn cycle_of(weeks: [Str]) -> Cycle {
  Cycle.of(weeks.map(week => {
    var sides = [Side.first; 5]
    for at in 0..5 {
      sides[at] = if week[at] == 'M' { :first } else { :second }
    }

    sides
  })) else panic("one to four weeks")
}

fn initials(custody: Custody, first: Str, last: Str) -> Text {
  date(first)
    .through(date(last))
    .map(day => custody.household_on(day).first_bytes(1).upper_ascii())
    .join("")
}

test "a schedule starts partway through its first week, and a weekend goes with its Friday" {
  var custody = shared_from("2027-03-01")
  custody.set_schedule(date("2027-03-10"), cycle_of(["MMDDM", "DDMMD"]))
  expect initials(custody, "2027-03-01", "2027-03-28")
    == "MMMMMMM" + "DDDDMMM" + "DDMMDDD" + "MMDDMMM"
}

test "a schedule that starts on a Sunday has it as the last day of week one" {
  var custody = shared_from("2027-03-01")
  custody.set_schedule(date("2027-03-07"), cycle_of(["MMMMD", "MDMDM", "DDDDD"]))
  expect initials(custody, "2027-03-01", "2027-03-28")
    == "MMMMMMD" + "MDMDMMM" + "DDDDDDD" + "MMMMDDD"
}

test "when a schedule is cancelled, the one before carries on in its own rhythm" {
  var custody = shared_from("2027-03-01")
  custody.set_schedule(date("2027-03-15"), cycle_of(["MDMDM"]))
  custody.set_schedule(date("2027-03-08"), cycle_of(["MMMMM", "DDDDD", "DDDDD"]))
  expect initials(custody, "2027-03-12", "2027-03-17") == "MMMMDM"
  custody.set_schedule(date("2027-03-15"), none)
  expect initials(custody, "2027-03-12", "2027-03-30") == "MMM" + "D".repeat(14) + "MM"
}

test "listing the other household first changes no day" (
  weeks: Weeks,
  cycles: [Cycle; 2],
  side: Side,
) {
  var custody = Custody { first: "mum", second: "dad", weeks }
  custody.set_schedule(date("2027-04-17"), cycles[0])
  custody.set_schedule(date("2027-03-17"), cycles[1])
  custody.move_day(date("2027-03-19"), side)
  swapped = custody.listed_as("dad", "mum") else panic("they're the same households")
  expect initials(swapped, "2027-03-01", "2027-05-31")
    == initials(custody, "2027-03-01", "2027-05-31")
  expect swapped.listed_as("mum", "dad") == custody and custody.listed_as("mum", none) is none
}
