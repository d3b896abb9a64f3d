import calls
import test_tabs { css }
import server/scenarios { TestClient, wait }
import ./bars { BarDetails }
import ./contacts { NewContact }
import ./custody { date }
import ./elm_row { at_school }
import ./gate_notes
import ./guardians
import ./rota
import ./scene_steps {
  add_guardian, add_helper, child_day, child_details, edit_child, remove_child,
}
import ./children

fn pass_count(guardian: TestClient) -> Int {
  guardian.send(Server.helpers.list()).helpers.sum(listed => listed.passes.size)
}

test "a guardian gives weekly and one-day passes, and ends one" with scenarios, test_tabs {
  at_school(elm => {
    _ = add_helper(elm.ana, "Rosa Diaz")
    tab = elm.ana.open_tab("/helpers")
    tab.click("Give Rosa Diaz a pass")
    tab.click("Give the pass")
    expect tab.is_visible("Choose at least one day.")
    tab.click("Thu")
    tab.click("Tue")
    tab.click("Give the pass")

    tab.click("Give Rosa Diaz a pass")
    tab.click("One afternoon")
    tab.type("Day", "2027-03-10")
    tab.click("Give the pass")
    expect tab.is_visible("Mia is with the other household that day.")
    tab.click(css("dialog label", text: "Mia"))
    tab.click("Give the pass")

    tab.click("End Rosa Diaz's pass for Leo on Tuesdays")
    expect tab.texts(css(".passes strong"))
      == ["Tuesdays", "Thursdays", "Thursdays", "Wednesday, Mar 10"]
    expect tab.texts(css(".passes small")) == [
      "Mia · from Ana Diaz",
      "Leo · from Ana Diaz",
      "Mia · from Ana Diaz",
      "Leo · from Ana Diaz",
    ]
  })
}

test "a pass is refused for the past, someone else's child or a barred helper" with scenarios {
  at_school(elm => {
    rick = add_helper(elm.ben, "Rick Vane")
    elm.office.send(Server.bars.add(elm.mia, BarDetails { name: "Rick Vane" }))
    for (helper_id, child_id, day, refusal) in [
      (rick, elm.mia, "2027-02-26", "That day has already passed."),
      (rick, elm.mia, "9999-12-31", "Choose a day within the next year."),
      (rick, elm.leo, "2027-03-08", "You can't arrange that child's pickups."),
      (rick, elm.mia, "2027-03-08", "The office doesn't allow Rick Vane to collect Mia."),
      (99, elm.mia, "2027-03-08", "That person has been taken off the list."),
    ] {
      giving = Server.passes.give_once(helper_id, [child_id], date(day))
      expect elm.ben.send(giving) fails e and e.message == refusal
    }
  })
}

test "a one-day pass is flagged if its day moves, and goes once it's over"
    with scenarios, test_tabs {
  at_school(elm => {
    (sam, today) = (add_helper(elm.ana, "Sam Lee"), date("2027-03-01"))
    for _ in 0..2 { elm.ana.send(Server.passes.give_once(sam, [elm.mia], today)) }

    elm.office.send(Server.rota.move_days(elm.mia, [today], elm.stone))
    tab = elm.ana.open_tab("/helpers")
    expect tab.texts(css(".passes .badge")) == ["Other household's day"]
    tab.close()
    wait(24h)
    expect pass_count(elm.ana) == 0
  })
}

test "a barred guardian's passes are on hold, until another guardian gives them" with scenarios {
  at_school(elm => {
    luis = add_guardian(elm.office, elm.diaz, NewContact { name: "Luis Diaz" })
    sam = add_helper(luis, "Sam Lee")
    giving = Server.passes.give_weekly(sam, [elm.leo], [1])
    luis.send(giving)
    elm.office.send(Server.bars.add(elm.leo, BarDetails { name: "Luis Diaz" }))
    expect elm.ana.send(Server.helpers.list()).helpers[0].passes[0].problem == :giver_barred
    expect luis.send(giving) fails e and e.kind is :not_found

    elm.ana.send(giving)
    expect elm.ana.send(Server.helpers.list()).helpers[0].passes[0].problem is none
    expect pass_count(luis) == 0
    expect luis.send(Server.helpers.remove(sam)) fails e
      and e.message == "Another guardian has to remove Sam Lee."
    expect luis.send(Server.passes.end(sam, elm.leo, :weekly(1))) fails e and e.kind is :not_found
  })
}

test "passes end when their giver, or their child, leaves the household" with scenarios {
  at_school(elm => {
    luis = add_guardian(elm.office, elm.diaz, NewContact { name: "Luis Diaz" })
    sam = add_helper(luis, "Sam Lee")
    luis.send(Server.passes.give_weekly(sam, [elm.leo], [1, 2]))
    elm.ana.send(Server.passes.give_weekly(sam, [elm.leo], [3]))
    elm.office.send(Server.guardians.remove(elm.diaz, 2))
    expect pass_count(elm.ana) == 1
    expect luis.send(Server.helpers.list()) fails e and e.kind is :forbidden

    edit_child(elm.office, elm.leo, it => { it.first = elm.stone })
    edit_child(elm.office, elm.leo, it => { it.first = elm.diaz })
    expect pass_count(elm.ana) == 0
  })
}

test "a child who is removed and added again doesn't get their passes back" with scenarios {
  at_school(elm => {
    rosa = add_helper(elm.ana, "Rosa Diaz")
    elm.ana.send(Server.passes.give_weekly(rosa, [elm.mia, elm.leo], [1]))
    remove_child(elm.office, elm.leo)
    leo = elm.office.send(Server.children.add(child_details("Leo", "Wrens", elm.diaz)))
    expect elm.ana.send(Server.helpers.list()).helpers[0].passes.map(it => it.child_name) == ["Mia"]
    expect elm.tess.send(Server.gate_notes.check_name(child_day(leo), "Rosa Diaz")).reason
      == "They have no pass for today."
  })
}

test "a pass is on hold for just the child whom its helper is barred from" with scenarios {
  at_school(elm => {
    rick = add_helper(elm.ana, "Rick Vane")
    elm.ana.send(Server.passes.give_weekly(rick, [elm.leo, elm.mia], [1]))
    elm.office.send(Server.bars.add(elm.mia, BarDetails { name: "Rick Vane" }))
    listed = elm.ana.send(Server.helpers.list())
    expect listed.helpers[0].passes.map(pass => pass.problem) == [none, some(:helper_barred)]
  })
}

// Changes are saved one at a time, so every handover waits for these. Each list nearly fills a
// request, and the name is the one that takes longest to compare with a bar.
test "a list that repeats itself doesn't hold up the gate" with scenarios {
  at_school(elm => {
    (sam, today) = (add_helper(elm.ana, "\u{fdfa}".repeat(100)), date("2027-03-01"))
    elm.office.send(Server.bars.add(elm.mia, BarDetails { name: "Rick Vane" }))
    mias = List.filled(40_000, copy elm.mia)
    elm.ana.send(Server.passes.give_weekly(sam, mias, List.filled_by(40_000, i => i % 5 + 1)))
    elm.ana.send(Server.passes.give_once(sam, mias, today))
    elm.office.send(Server.rota.move_days(elm.mia, List.filled(40_000, today), elm.diaz))
    expect pass_count(elm.ana) == 6
  })
}
