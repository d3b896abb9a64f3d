// The school that most scenes are played in. They begin on Monday 2027-03-01, just after 09:00.
import server/scenarios { TestClient }
import ./children
import ./contacts { NewContact }
import ./households
import ./main { play }
import ./scene_steps { add_guardian, child_details, invited, setting_zone, signed_in }

// Mia is with Ana's household, `diaz`, this week, and with Ben's, `stone`, next week. Leo only
// lives with Ana. Tess is a teacher.
pub data ElmRow {
  office: TestClient,
  tess: TestClient,
  ana: TestClient,
  ben: TestClient,
  diaz: Text,
  stone: Text,
  mia: Text,
  leo: Text,
}

pub fn at_school(scene: fn(ElmRow)) { play(() => scene(set_up_school())) }

pub fn set_up_school() -> ElmRow {
  office = signed_in("admin")
  _ = office.send(setting_zone(office, "UTC"))
  diaz = office.send(Server.households.add("Diaz home"))
  stone = office.send(Server.households.add("Stone home"))
  ElmRow {
    tess: invited("tess", :teacher).0,
    ana: add_guardian(office, diaz, NewContact {
      name: "Ana Diaz",
      relation: "Mother",
      phone: "555 0101",
    }),
    ben: add_guardian(office, stone, NewContact {
      name: "Ben Stone",
      relation: "Father",
      phone: "555 0202",
    }),
    mia: office.send(Server.children.add(child_details("Mia", "Robins", diaz, stone))),
    leo: office.send(Server.children.add(child_details("Leo", "Wrens", diaz))),
    office,
    diaz,
    stone,
  }
}
