import ./custody { date, shared_from }
import ./records { Bar }

// Ana is the guardian. Rosa has Mia's Tuesdays, and Sam has Wednesday 3 March.
pub fn mums_household() -> Household {
  ana = Adult {
    id: 1,
    name: "Ana Diaz",
    relation: "",
    phone: "",
    is_guardian: true,
    account_id: "ana",
  }

  rosa = helper(2, "Rosa Diaz", Pass { child_id: "mia", days: :weekly(2), given_by: 1 })
  sam = helper(3, "Sam Lee", Pass { child_id: "mia", days: :once(date("2027-03-03")), given_by: 1 })
  Household { name: "Diaz", adults: [ana, rosa, sam], next_adult_id: 4 }
}

fn helper(id: Int, name: names.Name, pass: Pass) -> Adult {
  Adult { id, name, relation: "", phone: "", is_guardian: false, passes: [pass] }
}

// Mum has the week of Monday 1 March.
pub fn mia(barred: List<Text> = []) -> Child {
  bars = barred.map(name => Bar { name, instruction: "" })
  Child { name: "Mia", class_name: "Robins", custody: shared_from("2027-03-01"), bars }
}

// The verdicts on Ana, Rosa and Sam.
fn verdicts(day: Str, barred: List<Text> = [], child_id: Str = "mia") -> List<Verdict> {
  (pickup, household) = (Pickup { child_id, child: mia(barred), day: date(day) }, mums_household())
  household.adults.map(adult => pickup.verdict("mum", household, adult))
}

test "a guardian may come on any of their days, and a helper only with a pass" {
  expect verdicts("2027-03-01") == [:guardian, :no_pass_today, :no_pass_today]
  expect verdicts(each("2027-03-02", "2027-03-16")) == [:guardian, :weekly_pass, :no_pass_today]
  expect verdicts("2027-03-03") == [:guardian, :no_pass_today, :one_day_pass]
  expect verdicts("2027-03-17") == [:guardian, :no_pass_today, :no_pass_today]
}

test "a pass is for one child, and not for their brother" {
  expect verdicts("2027-03-02", child_id: "leo") == [:guardian, :no_pass_today, :no_pass_today]
}

test "nobody's permission counts in the other household's week" {
  expect verdicts("2027-03-09").all(verdict => verdict == :other_households_day)
}

test "a bar beats a pass, and is the reason that's given on any day" {
  expect verdicts(each("2027-03-02", "2027-03-09"), barred: ["rosa díaz"])[1] == :barred
}

test "a barred guardian can't come, or send someone in their place" {
  expect verdicts("2027-03-02", barred: ["Ana Diaz"]) == [:barred, :pass_suspended, :no_pass_today]
}

test "a cleared name is free of that bar alone, and a bar's own name never is" {
  var child = mia(barred: ["Mr De Souza"])
  child.bars[0].cleared = ["maria de souza", "Mr De Souza"]
  expect not is_barred(child, each("Maria De Souza", "MARÍA DE-SOUZA", "Mar ia De Souza"))
  expect is_barred(
    child,
    each("Paulo De Souza", "Maria P. De Souza", "De Souza, Maria", "mr desouza"),
  )
  child.bars.push(Bar { name: "M. De Souza", instruction: "" })
  expect is_barred(child, "Maria De Souza")
}
