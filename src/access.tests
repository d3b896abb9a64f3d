import calls { Edit, Seen }
import test_tabs { css }
import server/access_test { Customer }
import server/scenarios { becomes_true, kill, start }
import ./account
import ./bars { BarDetails }
import ./children
import ./contacts { ContactDetails, NewContact }
import ./custody { date }
import ./day_log
import ./elm_row { ElmRow, at_school }
import ./family
import ./gate
import ./gate_notes
import ./guardians
import ./helpers
import ./households
import ./main { play }
import ./passes
import ./people
import ./rota
import ./scene_steps {
  add_guardian, add_helper, child_details, edit_child, give_job, id_of, invited, releasing,
  reschedule, setting_zone, signed_in,
}

// This fails if a user can see or change what's another's, or use what's only for staff. It finds
// each export by itself.
test "each route keeps users apart" with scenarios {
  set_time_limit(5m)
  access_test.run(play_with_a_zone, set_up_users, [:shared("/_calls/reset/*")])
}

fn play_with_a_zone(scene: fn()) {
  play(() => {
    office = signed_in("admin")
    _ = office.send(setting_zone(office, "UTC"))
    scene()
  })
}

// What a teacher may use follows `except`, so that a route that's added later is refused too.
const not_for_teachers = """
  /_calls/* except /_calls/account/* /_calls/reset/* /_calls/session /_calls/sign_out
  /_calls/gate/* /_calls/gate_notes/* /_calls/handovers/*
  """

// This is called for each of two guardians, on one server.
fn set_up_users(name: Str) -> Customer {
  (office, signed_out) = (signed_in("admin"), invited("old-{name}").0)
  household_id = office.send(Server.households.add("The {name} home"))
  guardian = add_guardian(office, household_id, NewContact { name })
  other_id = office.send(Server.households.add("The other {name} home"))
  child_id = office.send(
    Server.children.add(child_details("Little {name}", "Robins", household_id, other_id))
  )
  blank = ContactDetails { relation: "", phone: "" }
  change = Edit.of(blank, ContactDetails { ..blank, relation: "Friend of {name}" })
  sitter = add_helper(guardian, "Sitter {name}")
  _ = guardian.send(Server.helpers.update(sitter, change))
  guardian.send(Server.passes.give_weekly(sitter, [child_id], [1]))
  expect signed_out.post("/_calls/sign_out", "").status() == 204
  ((teacher, _), (leaver, leaver_id)) =
    (invited("teacher-{name}", :teacher), invited("left-{name}", :office))

  // The test doesn't find a way to make these three work by itself.
  gone_home = office.send(Server.children.add(child_details("Big {name}", "Owls", household_id)))
  office.send(releasing(gone_home, household_id))
  unused_id = office.send(Server.households.add("The empty {name} home"))
  office.send(Server.households.remove(Seen.of(office.send(Server.households.one(unused_id)))))
  april = date("2027-04-05")
  reschedule(office, child_id, :save(april, List.filled(2, List.filled(5, copy other_id))))
  reschedule(office, child_id, :cancel(april))

  Customer {
    people: [guardian],
    staff: [copy office, copy teacher],
    staff_only: [
      "/_calls/bars/*", "/_calls/children/*", "/_calls/day_log/*", "/_calls/gate/*",
      "/_calls/gate_notes/*", "/_calls/guardians/*", "/_calls/handovers/*", "/_calls/households/*",
      "/_calls/people/*", "/_calls/rota/*", "/_calls/schedules/*", "/_calls/school/*",
    ],
    refused: [(signed_out, "/_calls/account/me"), (teacher, not_for_teachers)],
    leavers: [(leaver, office.new_call(Server.people.set_disabled(leaver_id, true)))],
  }
}

// For tests of rows that no mutation would save any more.
pub fn office_viewer(db: State) -> Viewer { viewer_with(db, "olive", Role.office.rank()) }

// ## Staff who are parents

test "a teacher can't use the gate to see their own child's other household" with scenarios {
  at_school(elm => {
    zoe = elm.office.send(Server.children.add(child_details("Zoe", "Owls", elm.stone)))
    park = elm.office.send(Server.households.add("Park home"))
    _ = elm.office.send(Server.children.add(child_details("Jin", "Owls", park)))
    elm.office.send(
      Server.guardians.add(elm.diaz, NewContact { name: "Tess Diaz" }, "tess@example.com")
    )

    expect elm.tess.send(Server.gate.list()).children.map(it => it.name) == ["Jin"]
    for id in [elm.mia, elm.leo, zoe] {
      expect elm.tess.send(Server.gate.card(id)) fails e and e.message.contains("your own family")
    }

    expect elm.tess.send(releasing(elm.mia, elm.diaz)) fails e and e.kind is :forbidden
    elm.office.send(Server.rota.move_days(elm.mia, [date("2027-03-01")], elm.stone))
    elm.office.send(releasing(elm.mia, elm.stone))
    expect elm.tess.send(Server.family.overview(none)).children[0].whereabouts is :left(departure)
      and departure.collector is none
  })
}

test "a parent who works in the office can't read or change their own family's records"
    with scenarios {
  at_school(elm => {
    mia = elm.tess.send(Server.gate.card(elm.mia)).shown
    elm.tess.send(Server.gate_notes.add(mia, "Ana was late."))
    elm.tess.send(releasing(elm.mia, elm.diaz))

    ben = give_job(elm.office, "ben", :office)
    expect ben.send(Server.households.list()).is_empty()
      and ben.send(Server.children.list()).is_empty()
    expect ben.send(Server.day_log.show(none)).entries.is_empty()
    expect ben.send(Server.people.list()).map(it => it.name).sorted()
      == ["Ben Stone", "School office", "tess"]
    for reply in [
      ben.post_call(Server.households.one(elm.diaz)),
      ben.post_call(Server.households.helpers_of(elm.diaz)),
      ben.post_call(Server.bars.list(elm.mia)),
      ben.post_call(Server.bars.add(elm.mia, BarDetails { name: "Ana Diaz" })),
      ben.post_call(Server.rota.move_days(elm.mia, [mia.day], elm.stone)),
      ben.post_call(Server.people.set_disabled(id_of(elm.office, "ana"), true)),
    ] {
      expect reply.status() == 403 and reply.contains("your own family")
    }
  })
}

// Quinn alternates between the Reed household, which lists "tom reed", and the Cole household.
fn add_quinn(elm: ElmRow, toms_address: Text?) -> (Text, Text) {
  reed = elm.office.send(Server.households.add("Reed home"))
  cole = elm.office.send(Server.households.add("Cole home"))
  elm.office.send(Server.guardians.add(reed, NewContact { name: "tom reed" }, toms_address))
  elm.office.send(Server.guardians.add(cole, NewContact { name: "Kim Cole" }, none))
  (elm.office.send(Server.children.add(child_details("Quinn", "Owls", reed, cole))), reed)
}

test "a teacher with a guardian's name is kept out of that family, and gets none of its powers"
    with scenarios, test_tabs {
  toms_address: Text? = each(none, some("tom.at.home@example.com"))
  at_school(elm => {
    tom = invited("Tom Reed", :teacher).0
    (quinn, reed) = add_quinn(elm, toms_address)
    tab = tom.open_tab("/gate")
    expect tab.texts(css(".tile h2")) == ["Leo", "Mia"]
    expect tab.screen().contains("A guardian has your name, so some children aren't listed")
    for reply in [
      tom.post_call(Server.gate.card(quinn)),
      tom.post_call(releasing(quinn, reed)),
      tom.post_call(Server.passes.give_weekly(2, [quinn], [1])),
      tom.post_call(Server.family.overview(none)),
    ] {
      expect reply.status() == 403
    }
  })
}

test "a teacher whose name is only like a guardian's sees that family" with scenarios, test_tabs {
  at_school(elm => {
    tom = invited("Tom Reeds", :teacher).0
    (quinn, reed) = add_quinn(elm, none)
    tab = tom.open_tab("/gate")
    expect tab.texts(css(".tile h2")) == ["Leo", "Mia", "Quinn"] and tab.count(css(".alert")) == 0
    tom.send(releasing(quinn, reed))
  })
}

test "a namesake in the office can't reach that family's records or accounts, until they've left"
    with scenarios {
  at_school(elm => {
    _ = elm.office.send(Server.children.add(child_details("Zoe", "Owls", elm.stone)))
    namesake = invited("BenSt one", :office).0
    expect namesake.send(Server.households.list()).is_empty()
    expect namesake.send(Server.children.list()).is_empty()
    for reply in [
      namesake.post_call(Server.households.one(elm.diaz)),
      namesake.post_call(Server.guardians.remove(elm.stone, 1)),
      namesake.post_call(Server.people.set_disabled(id_of(elm.office, "ana"), true)),
    ] {
      expect reply.status() == 403 and reply.contains("a colleague has to look after it")
    }

    elm.office.send(Server.guardians.remove(elm.stone, 1))
    expect namesake.send(Server.children.list()).size == 3
  })
}

test "the gate doesn't speak of a namesake who is the teacher, a helper, or has no children"
    with scenarios {
  at_school(elm => {
    park = elm.office.send(Server.households.add("Park home"))
    elm.office.send(Server.guardians.add(park, NewContact { name: "Tess" }, none))
    _ = add_helper(elm.ana, "Tess")
    list = elm.tess.send(Server.gate.list())
    expect list.children.size == 2 and not list.has_a_guardians_name

    ben = give_job(elm.office, "ben", :teacher)
    expect not ben.send(Server.gate.list()).has_a_guardians_name
  })
}

// ## Guardians who have been removed

test "a guardian's change of address shows a parent in the office nothing"
    with scenarios, test_tabs {
  at_school(elm => {
    ana = give_job(elm.office, "ana", :office)
    sue = NewContact { name: "Sue Hart" }
    _ = add_guardian(elm.office, elm.stone, sue)
    at_first = ana.send(Server.people.list())

    elm.office.send(Server.guardians.remove(elm.stone, 2))
    expect ana.send(Server.people.list()) == at_first
    elm.office.send(Server.guardians.add(elm.stone, sue, "sue.hart@example.com"))
    expect ana.send(Server.people.list()) == at_first
    kill()
    start([])
    expect ana.open_tab("/school/accounts").texts(css("tbody td:nth-child(2)"))
      == ["ana@example.com", "admin@example.com", "tess@example.com"]

    elm.office.send(Server.people.set_disabled(id_of(elm.office, "sue"), true))
    sues = elm.office.send(Server.people.list()).filter(it => it.name == "Sue Hart")
    expect sues.map(it => (it.email, it.is_disabled)).sorted()
      == [("sue.hart@example.com", false), ("sue@example.com", true)]
  })
}

test "a parent in the office can't touch the account of a guardian whose name is being put right"
    with scenarios {
  at_school(elm => {
    (ana, ben_id) = (give_job(elm.office, "ana", :office), id_of(elm.office, "ben"))
    park = elm.office.send(Server.households.add("Park home"))
    elm.office.send(Server.guardians.remove(elm.stone, 1))
    for reply in [
      elm.ben.post_call(Server.family.overview(none)),
      elm.ben.post_call(Server.helpers.list()),
      ana.post_call(Server.people.set_disabled(ben_id, true)),
      ana.post_call(Server.people.set_role(ben_id, :teacher)),
    ] {
      expect reply.status() == 403
    }

    expect not ana.post_call(Server.people.list()).contains("ben@example.com")
    expect ana.send(
      Server.guardians.add(park, NewContact { name: "Pia Park" }, "ben@example.com")
    ) fails e and e.message == "A guardian already signs in with that address."

    elm.office.send(
      Server.guardians.add(elm.stone, NewContact { name: "Benjamin Stone" }, "ben@example.com")
    )
    expect signed_in("ben").send(Server.family.overview(none)).children.map(it => it.name)
      == ["Mia"]
  })
}

test "a parent in the office is out of their family while they aren't a guardian" with scenarios {
  at_school(elm => {
    ben = give_job(elm.office, "ben", :office)
    expect ben.send(Server.children.list()).is_empty()
    elm.office.send(Server.guardians.remove(elm.stone, 1))
    expect ben.send(Server.children.list()).map(it => it.name) == ["Mia", "Leo"]

    benjamin = NewContact { name: "Benjamin Stone" }
    elm.office.send(Server.guardians.add(elm.stone, benjamin, "ben@example.com"))
    expect ben.send(Server.children.list()).is_empty()
    expect ben.send(Server.account.me()).name == "Ben Stone"
  })
}

// ## Staff who are barred

test "a barred parent in the office gains nothing when the child leaves their household"
    with scenarios {
  at_school(elm => {
    ben = give_job(elm.office, "ben", :office)
    bar = BarDetails { name: "Ben Stone" }
    elm.office.send(Server.bars.add(elm.mia, bar))
    edit_child(elm.office, elm.mia, it => { it.second = none })

    for reply in [
      ben.post_call(Server.bars.lift(elm.mia, Seen.of(bar))),
      ben.post_call(Server.gate.card(elm.mia)),
      ben.post_call(Server.households.one(elm.diaz)),
      ben.post_call(Server.guardians.add(elm.diaz, NewContact { name: "A Friend" }, none)),
      ben.post_call(Server.people.set_disabled(id_of(elm.office, "ana"), true)),
    ] {
      expect reply.status() == 403 and reply.contains("a colleague has to look after it")
    }

    expect not ben.post_call(Server.people.list()).contains("ana@example.com")
  })
}

test "a teacher whom a bar names is told that their list is short, until it's lifted"
    with scenarios, test_tabs {
  at_school(elm => {
    _ = elm.office.send(Server.children.add(child_details("Zoe", "Owls", elm.stone)))
    (tab, bar) = (elm.tess.open_tab("/gate"), BarDetails { name: "Tess Vane" })
    elm.office.send(Server.bars.add(elm.leo, bar))
    expect becomes_true(3s, () => tab.texts(css(".tile h2")) == ["Zoe"])
    expect tab.screen().contains("A bar matches your name")
    expect elm.tess.send(releasing(elm.leo, elm.diaz)) fails e and e.kind is :forbidden

    elm.office.send(Server.bars.lift(elm.leo, Seen.of(bar)))
    expect becomes_true(3s, () => tab.texts(css(".tile h2")) == ["Leo", "Mia", "Zoe"])
    expect not tab.screen().contains("A bar matches your name")
  })
}
