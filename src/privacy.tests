// One household never sees the other's people, even if some of its guardians work at the school.
import calls { Edit, Seen }
import server/scenarios { Reply, TestClient, checkpoint }
import server/two_worlds
import ./bars { BarDetails }
import ./children
import ./contacts { NewContact }
import ./custody { Custody, date }
import ./day_log
import ./gate_notes
import ./guardians
import ./handovers
import ./helpers
import ./households
import ./main { play }
import ./passes
import ./people
import ./roles { Role }
import ./scene_steps {
  accept_invitation, add_guardian, add_helper, child_day, child_details, edit_child, editing_child,
  id_of, invited, releasing, remove_child, reschedule, setting_zone, signed_in,
}
import ./schedules { Change, Proposal }

// Mia lives in `theirs` this week, and in `ours` the next. Their son lives only with them, and
// their daughter also in `third`, where Jin lives.
data Street {
  office: TestClient,
  ours: Text,
  theirs: Text,
  third: Text,
  mia: Text,
  son: Text,
  daughter: Text,
  jin: Text,
}

fn set_up_street() -> Street {
  office = signed_in("admin")
  _ = office.send(setting_zone(office, "UTC"))
  [ours, theirs, third] = ["Ours", "Theirs", "Third"].map(
    name => office.send(Server.households.add(name))
  ) else panic("three")
  office.send(Server.guardians.add(third, NewContact { name: "Pia Park" }, none))
  Street {
    mia: office.send(Server.children.add(child_details("Mia", "Robins", theirs, ours))),
    son: office.send(Server.children.add(child_details("Son", "Robins", theirs))),
    daughter: office.send(Server.children.add(child_details("Daughter", "Robins", third, theirs))),
    jin: office.send(Server.children.add(child_details("Jin", "Robins", third))),
    office,
    ours,
    theirs,
    third,
  }
}

fn Street.our_guardian(self, name: Str, job: Role) -> TestClient {
  _ = invited(name, job)
  @office.send(Server.guardians.add(@ours, NewContact { name }, "{name}@example.com"))
  signed_in(name)
}

fn every_day_with(household_id: Text) -> Change {
  :save(date("2027-03-02"), [List.filled(5, household_id)])
}

// Returns the guardian. Their address is the same in both lives, since an address has only one
// account, and so the office can tell whether a guess at it is taken. README.md says so.
fn Street.move_in(self, surname: Str, guardian: NewContact, son: Str, daughter: Str) -> TestClient {
  _ = @office.send(Server.households.rename(@theirs, Edit.of("Theirs", surname)))
  edit_child(@office, @son, it => { it.name = son })
  edit_child(@office, @daughter, it => { it.name = daughter })
  since = checkpoint()
  @office.send(Server.guardians.add(@theirs, guardian, "them@example.com"))
  accept_invitation("them", since)
  signed_in("them")
}

// In both lives, Mia leaves at the same time, which our household may know.
fn Street.one_life(self) -> Reply {
  ana = @move_in(
    "Diaz",
    NewContact { name: "Ana Diaz", relation: "Mother", phone: "555 0101" },
    "Leo",
    "Zoe",
  )
  rosa = ana.send(Server.helpers.add(NewContact { name: "Rosa Diaz", phone: "555 0103" }))
  ana.send(Server.passes.give_weekly(rosa, [@mia, @son, @daughter], [1, 2]))
  @office.send(releasing(@mia, @theirs, rosa))
  @office.send(Server.handovers.mark_absent(child_day(@son)))
  @office.send(releasing(@daughter, @third))
  @office.send(Server.bars.add(@son, BarDetails { name: "Rick Vane", instruction: "Tell Ana." }))
  @office.post_call(Server.gate_notes.add(child_day(@mia), "Rosa was late."))
}

fn Street.another_life(self) -> Reply {
  eva = @move_in(
    "Kerr",
    NewContact { name: "Eva Kerr", relation: "Aunt", phone: "555 0909" },
    "Max",
    "Ivy",
  )
  @office.send(Server.guardians.add(@theirs, NewContact { name: "Carl Kerr" }, none))
  _ = add_helper(eva, "Nina Kerr")
  @office.send(releasing(@mia, @theirs))
  eva.send(Server.passes.give_once(add_helper(eva, "Sam Lee"), [@mia], date("2027-03-02")))
  @office.send(releasing(@son, @theirs))
  @office.send(Server.handovers.mark_absent(child_day(@daughter)))
  reschedule(@office, @daughter, every_day_with(@third))
  @office.post_call(Server.gate_notes.turn_away(child_day(@son), "Nina Kerr"))
}

test "the log keeps a family's children from a parent in the office, before and after they're in it"
    with scenarios {
  play(() => {
    street = set_up_street()
    olive = street.our_guardian("olive", :office)
    _ = street.one_life()
    street.office.send(Server.handovers.mark_absent(child_day(street.jin)))
    street.office.send(Server.gate_notes.add(child_day(street.jin), "Has a cold."))
    for id in [street.son, street.daughter] { remove_child(street.office, id) }
    expect olive.send(Server.day_log.show(none)).entries.map(it => it.child) == ["Jin", "Jin"]

    edit_child(street.office, street.jin, it => { it.first = street.theirs })
    expect olive.send(Server.day_log.show(none)).entries.is_empty()
    expect street.office.send(Server.day_log.show(none)).entries.size == 6
  })
}

test "a parent in the office isn't shown their family's child in a third household" with scenarios {
  play(() => {
    street = set_up_street()
    (olive, pat) = (
      street.our_guardian("olive", :office),
      add_guardian(street.office, street.third, NewContact { name: "Pat Park" }),
    )
    pat.send(
      Server.passes.give_weekly(add_helper(pat, "Sam Lee"), [street.daughter, street.jin], [1])
    )
    expect olive.send(Server.households.list()).map(it => it.children) == ["Jin"]
    expect olive.send(Server.households.helpers_of(street.third))[0].passes.map(it => it.child_name)
      == ["Jin"]

    remove_child(olive, street.jin)
    record = olive.send(Server.households.one(street.third))
    expect record.children.is_empty()
    expect olive.send(Server.households.remove(Seen.of(record))) fails e
      and e.message.contains("still lives")
  })
}

test "a parent in the office can't double their family's child, or find its name by trying"
    with scenarios {
  play(() => {
    street = set_up_street()
    olive = street.our_guardian("olive", :office)
    for name in [Text("Daughter"), "Zoe"] {
      for reply in [
        olive.post_call(Server.children.add(child_details(name, "Robins", street.third))),
        olive.post_call(editing_child(olive, street.jin, it => { it.name = name })),
      ] {
        expect reply.status() == 403 and reply.contains("your own family")
      }
    }

    edit_child(olive, street.jin, it => { it.class_name = "Owls" })
  })
}

// The scene is played once with each life. Our guardians then make every call that the server has,
// both as guardians and as staff, and the test fails if any of their replies differ.
test "no call tells a guardian about the other household, whatever their job" with scenarios {
  set_time_limit(60m)
  two_worlds.run(play, worlds => {
    street = set_up_street()
    (tom, olive) = (street.our_guardian("tom", :teacher), street.our_guardian("olive", :office))
    street.office.send(Server.people.invite("Newcomer", "new@example.com", :teacher))
    _ = worlds.secretly_either(
      owner: street.office,
      outsiders: [tom, olive],
      () => street.one_life(),
      () => street.another_life(),
    )

    olive.send(Server.people.withdraw(id_of(olive, "new")))
    for outsider in [tom, olive] { street.make_good_guesses(outsider) }
  })
}

// These need several arguments to be right together, which the test wouldn't find by itself.
fn Street.make_good_guesses(self, outsider: TestClient) {
  weeks = custody.alternating(:first, date("2027-03-01"))
  unscheduled = Custody { first: @third, second: @theirs, weeks }
  for child_id in [@mia, @son, @daughter, @jin] {
    for name in ["Ana Diaz", "Rosa Diaz", "Rick Vane"] {
      _ = outsider.post_call(Server.gate_notes.check_name(child_day(child_id), name))
    }

    for adult_id in 1..=3 {
      _ = outsider.post_call(releasing(child_id, @theirs, adult_id))
    }

    for change in [every_day_with(@ours), every_day_with(@third), :cancel(date("2027-03-02"))] {
      _ = outsider.post_call(Server.schedules.preview(child_id, change))
      guess = Proposal { child_id, change, custody: unscheduled }
      _ = outsider.post_call(Server.schedules.confirm(Seen.of(guess), false))
    }
  }

  _ = outsider.post_call(Server.children.add(child_details("Leo", "Robins", @third, @theirs)))
  _ = outsider.post_call(Server.children.add(child_details("Zoe", "Robins", @third)))
  _ = outsider.post_call(Server.households.add("Diaz"))
  _ = outsider.post_call(
    Server.guardians.add(@third, NewContact { name: "Ana Diaz" }, "them@example.com")
  )
  _ = outsider.post_call(Server.people.invite("Ana Diaz", "them@example.com", :teacher))
  _ = outsider.post_call(Server.people.withdraw(id_of(@office, "them")))
  expect not outsider.post_call(Server.people.list()).contains("them@example.com")
}
