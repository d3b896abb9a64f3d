// The school that most scenes are played in. They begin on Monday 2027-03-01, just after 09:00.
import server/scenarios { TestClient }
import ./account { signed_in }
import ./children { Details }
import ./contacts { NewContact }
import ./custody { date }
import ./helpers
import ./households { add_guardian }
import ./main { play }
import ./people { invited }
import ./school { setting_zone }

// Mia is with Ana's household, `diaz`, this week, and with Ben's, `stone`, next week. Leo only
// lives with Ana. Tess is a teacher.
pub data ElmRow {
  office: TestClient,
  tess: TestClient,
  ana: TestClient,
  ben: TestClient,
  diaz: Text,
  stone: Text,
  mia: Text,
  leo: Text,
}

pub fn at_school(scene: fn(ElmRow)) { play(() => scene(set_up_school())) }

pub fn set_up_school() -> ElmRow {
  office = signed_in("admin")
  _ = office.send(setting_zone(office, "UTC"))
  diaz = office.send(Server.households.add("Diaz home"))
  stone = office.send(Server.households.add("Stone home"))
  ElmRow {
    tess: invited("tess", :teacher).0,
    ana: add_guardian(office, diaz, NewContact {
      name: "Ana Diaz",
      relation: "Mother",
      phone: "555 0101",
    }),
    ben: add_guardian(office, stone, NewContact {
      name: "Ben Stone",
      relation: "Father",
      phone: "555 0202",
    }),
    mia: office.send(Server.children.add(child_details("Mia", "Robins", diaz, stone))),
    leo: office.send(Server.children.add(child_details("Leo", "Wrens", diaz))),
    office,
    diaz,
    stone,
  }
}

// With two households, the first has this week.
pub fn child_details(name: Str, class_name: Str, first: Text, second: Text? = none) -> Details {
  weeks = second.map(_ => custody.alternating(:first, date("2027-03-01")))
  Details { name, class_name, first, second, weeks }
}

pub fn add_helper(guardian: TestClient, name: Str) -> Int {
  guardian.send(Server.helpers.add(NewContact { name }))
}
