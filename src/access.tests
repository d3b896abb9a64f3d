import calls { Edit }
import server/access_test { Customer }
import server/scenarios { anonymous }
import server/two_worlds
import ./account { signed_in }
import ./children
import ./contacts { ContactDetails, NewContact }
import ./elm_row { add_helper, child_details }
import ./helpers
import ./households { add_guardian }
import ./main { play }
import ./people { invited }

// This fails if a user can see or change what's another's, or use what's only for staff. It finds
// each export by itself.
test "each route keeps users apart" with scenarios {
  set_time_limit(5m)
  access_test.run(play, set_up_users, [:shared("/_calls/reset/*")])
}

// This plays a scene twice, changing only a secret, and fails if any route then sends an outsider
// something different.
test "only the office can tell what someone's email address is" with scenarios {
  set_time_limit(5m)
  two_worlds.run(play, worlds => {
    (admin, (bo, _)) = (signed_in("admin"), invited("bo"))
    _ = worlds.secretly_either(
      owner: admin,
      outsiders: [bo, anonymous()],
      () => admin.post_call(Server.people.invite("Ann", "ann@example.com", :guardian)),
      () => admin.post_call(Server.people.invite("Ann", "amy@example.com", :guardian)),
    )
  })
}

// What a teacher may use follows `except`, so that a route that's added later is refused too.
const not_for_teachers = """
  /_calls/* except /_calls/account/* /_calls/reset/* /_calls/session /_calls/sign_out
  /_calls/gate/* /_calls/gate_notes/* /_calls/handovers/*
  """

// This is called for each of two guardians, on one server.
fn set_up_users(name: Str) -> Customer {
  (office, signed_out) = (signed_in("admin"), invited("old-{name}").0)
  household_id = office.send(Server.households.add("The {name} home"))
  guardian = add_guardian(office, household_id, NewContact { name })
  _ = office.send(Server.children.add(child_details("Little {name}", "Robins", household_id)))
  blank = ContactDetails { relation: "", phone: "" }
  change = Edit.of(blank, ContactDetails { ..blank, relation: "Friend of {name}" })
  _ = guardian.send(Server.helpers.update(add_helper(guardian, "Sitter {name}"), change))
  expect signed_out.post("/_calls/sign_out", "").status() == 204
  ((teacher, _), (leaver, leaver_id)) =
    (invited("teacher-{name}", :teacher), invited("left-{name}", :office))
  Customer {
    people: [guardian],
    staff: [copy office, copy teacher],
    staff_only: [
      "/_calls/bars/*", "/_calls/children/*", "/_calls/day_log/*", "/_calls/gate/*",
      "/_calls/gate_notes/*", "/_calls/guardians/*", "/_calls/handovers/*", "/_calls/households/*",
      "/_calls/people/*", "/_calls/rota/*", "/_calls/school/*",
    ],
    refused: [(signed_out, "/_calls/account/me"), (teacher, not_for_teachers)],
    leavers: [(leaver, office.new_call(Server.people.set_disabled(leaver_id, true)))],
  }
}
