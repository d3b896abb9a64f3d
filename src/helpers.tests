import calls { ExportCall }
import test_tabs { css }
import server/scenarios { Reply, TestClient }
import server/two_worlds
import ./bars { BarDetails }
import ./elm_row { ElmRow, at_school, set_up_school }
import ./gate
import ./guardians
import ./main { play }
import ./passes
import ./scene_steps { add_guardian, add_helper, releasing }

test "a guardian adds, edits and removes a helper" with scenarios, test_tabs {
  at_school(elm => {
    tab = elm.ana.open_tab("/helpers")
    tab.click("Add a helper")
    tab.type("Full name", "ana díaz")
    tab.click("Add")
    expect tab.is_visible("ana díaz is already on the list.")
    tab.type("Full name", "Rosa Diaz")
    tab.type("Relation", "Grandmother")
    tab.click("Add")
    tab.click("Edit Rosa Diaz")
    tab.type("Phone", "555 0103")
    tab.click("Save")
    expect tab.is_visible("Grandmother · 555 0103")
    expect elm.office.open_tab("/households/{elm.diaz}").is_visible("Grandmother · 555 0103")
    expect elm.ben.send(Server.helpers.list()).helpers.is_empty()

    tab.click("Remove Rosa Diaz")
    tab.click("Remove")
    expect tab.count(css(".person")) == 0
  })
}

test "a guardian is told when their helper is barred, but not why" with scenarios, test_tabs {
  at_school(elm => {
    bar = BarDetails { name: "Rick Vane", instruction: "Court order." }
    elm.office.send(Server.bars.add(elm.mia, bar))
    _ = elm.ana.send(Server.helpers.add(NewContact { name: "Uncle Rick Vane" }))
    tab = elm.ana.open_tab("/helpers")
    expect tab.texts(css(".alert")) == ["The office doesn't allow them to collect Mia."]
    expect not tab.screen().contains("Court")
  })
}

test "a guardian can't remove a guardian, and staff have no helpers" with scenarios {
  at_school(elm => {
    expect elm.ana.send(Server.helpers.remove(1)) fails e
      and e.message == "Only the office can change a guardian."
    for staff in [elm.tess, elm.office] {
      expect staff.send(Server.helpers.add(NewContact { name: "Sam Lee" })) fails e
        and e.kind is :forbidden
    }
  })
}

test "a household lists up to 30 adults" with scenarios {
  at_school(elm => {
    for number in 2..=30 {
      _ = elm.ana.send(Server.helpers.add(NewContact { name: "Sitter {number}" }))
    }

    expect elm.ana.send(Server.helpers.add(NewContact { name: "Sam Lee" })) fails e
      and e.message.contains("can list 30 people")
  })
}

test "a full list still takes a guardian, who then counts against the helpers" with scenarios {
  at_school(elm => {
    sitters = List.filled_by(29, number => add_helper(elm.ana, "Sitter {number}"))
    expect elm.ana.send(Server.helpers.add(NewContact { name: "Sitter 1" })) fails e
      and e.message == "Sitter 1 is already on the list."
    elm.office.send(Server.guardians.add(elm.diaz, NewContact { name: "Luis Diaz" }, none))
    expect elm.tess.send(Server.gate.card(elm.leo)).allowed.map(it => it.contact.name)
      == ["Ana Diaz", "Luis Diaz"]

    elm.ana.send(Server.helpers.remove(sitters[0]))
    expect elm.ana.send(Server.helpers.add(NewContact { name: "Sam Lee" })) fails e
      and e.message == "A household can list 30 people. Remove someone first."
    elm.ana.send(Server.helpers.remove(sitters[1]))
    _ = add_helper(elm.ana, "Sam Lee")
  })
}

// ## A guardian who is barred

// Cara is a guardian beside Ana, who has given Rosa a weekly pass for Mia. Otto has no pass.
data DiazPeople { cara: TestClient, rosa: Int, otto: Int }

fn add_diaz_people(elm: ElmRow) -> DiazPeople {
  cara = add_guardian(elm.office, elm.diaz, NewContact { name: "Cara Diaz" })
  rosa = elm.ana.send(Server.helpers.add(NewContact { name: "Rosa Diaz", phone: "555 0103" }))
  otto = elm.ana.send(Server.helpers.add(NewContact { name: "Otto Berg", phone: "555 0104" }))
  elm.ana.send(Server.passes.give_weekly(rosa, [elm.mia], [1]))
  DiazPeople { cara, rosa, otto }
}

fn changing_phone(helper_id: Int, from: Str, to: Str) -> ExportCall<ContactDetails> {
  seen = ContactDetails { relation: "", phone: from }
  Server.helpers.update(helper_id, Edit.of(seen, ContactDetails { ..seen, phone: to }))
}

test "a guardian who is barred from a child can't change a helper who has a pass for that child"
    with scenarios {
  at_school(elm => {
    DiazPeople { cara, rosa, otto } = add_diaz_people(elm)
    elm.office.send(Server.bars.add(elm.mia, BarDetails { name: "Cara Diaz" }))
    _ = cara.send(changing_phone(otto, "555 0104", "555 0666"))
    expect cara.send(changing_phone(rosa, "555 0103", "555 0666")) fails e
      and e.message == "Another guardian has to change Rosa Diaz."
    expect elm.tess.send(Server.gate.card(elm.mia)).allowed.map(it => it.contact.details.phone)
      == ["555 0101", "555 0103"]
  })
}

test "a guardian who is barred from every child can't see or change the helpers"
    with scenarios, test_tabs {
  at_school(elm => {
    DiazPeople { cara, rosa, otto } = add_diaz_people(elm)
    for child_id in [elm.mia, elm.leo] {
      elm.office.send(Server.bars.add(child_id, BarDetails { name: "Cara Diaz" }))
    }

    tab = cara.open_tab("/family")
    tab.click("Helpers")
    expect not ["Rosa", "Otto", "555 010"].any(secret => tab.received_text().contains(secret))
    expect tab.texts(css(".alert"))
      == ["You can't see or change your household's helpers. Please contact the school office."]
    expect not tab.is_visible("Add a helper") and tab.count(css(".empty")) == 0

    for reply in [
      cara.post_call(Server.helpers.add(NewContact { name: "Rosa Diaz" })),
      cara.post_call(Server.helpers.add(NewContact { name: "Sam Lee" })),
      cara.post_call(changing_phone(otto, "555 0104", "555 0666")),
      cara.post_call(changing_phone(rosa, "a guess", "555 0666")),
      cara.post_call(Server.helpers.remove(rosa)),
      cara.post_call(Server.helpers.remove(otto)),
      cara.post_call(Server.passes.give_weekly(rosa, [elm.mia], [2])),
    ] {
      expect reply.status() == 403 and reply.contains("Please contact the school office.")
    }

    _ = elm.ana.send(changing_phone(rosa, "555 0103", "555 0113"))
    _ = elm.ana.send(changing_phone(otto, "555 0104", "555 0114"))
  })
}

// The scene is played twice, with a different helper. Cara then makes every call that the server
// has, and the test fails if any of her replies differ.
test "no call tells a guardian who is barred from every child who the helpers are" with scenarios {
  set_time_limit(10m)
  two_worlds.run(play, worlds => {
    elm = set_up_school()
    cara = add_guardian(elm.office, elm.diaz, NewContact { name: "Cara Diaz" })
    for child_id in [elm.mia, elm.leo] {
      elm.office.send(Server.bars.add(child_id, BarDetails { name: "Cara Diaz" }))
    }

    _ = worlds.secretly_either(
      owner: elm.ana,
      outsiders: [cara],
      () => send_to_collect(elm, NewContact { name: "Rosa Diaz", phone: "555 0103" }),
      () => send_to_collect(elm, NewContact { name: "Otto Berg", phone: "555 0104" }),
    )
  })
}

fn send_to_collect(elm: ElmRow, helper: NewContact) -> Reply {
  helper_id = elm.ana.send(Server.helpers.add(helper))
  elm.ana.send(Server.passes.give_weekly(helper_id, [elm.mia], [1]))
  elm.tess.post_call(releasing(elm.mia, elm.diaz, helper_id))
}
