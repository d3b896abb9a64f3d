import test_tabs { css }
import server/scenarios
import ./bars { BarDetails }
import ./elm_row { at_school }

test "a guardian adds, edits and removes a helper" with scenarios, test_tabs {
  at_school(school => {
    tab = school.ana.open_tab("/helpers")
    tab.click("Add a helper")
    tab.type("Full name", "ana díaz")
    tab.click("Add")
    expect tab.is_visible("ana díaz is already on the list.")
    tab.type("Full name", "Rosa Diaz")
    tab.type("Relation", "Grandmother")
    tab.click("Add")
    tab.click("Edit Rosa Diaz")
    tab.type("Phone", "555 0103")
    tab.click("Save")
    expect tab.is_visible("Grandmother · 555 0103")
    expect school.office.open_tab("/households/{school.diaz}").is_visible("Grandmother · 555 0103")
    expect school.ben.send(Server.helpers.list()).helpers.is_empty()

    tab.click("Remove Rosa Diaz")
    tab.click("Remove")
    expect tab.count(css(".person")) == 0
  })
}

test "a guardian is told when their helper is barred, but not why" with scenarios, test_tabs {
  at_school(school => {
    bar = BarDetails { name: "Rick Vane", instruction: "Court order." }
    school.office.send(Server.bars.add(school.mia, bar))
    _ = school.ana.send(Server.helpers.add(NewContact { name: "Uncle Rick Vane" }))
    tab = school.ana.open_tab("/helpers")
    expect tab.texts(css(".alert")) == ["The office doesn't allow them to collect Mia."]
    expect not tab.screen().contains("Court")
  })
}

test "a guardian can't remove a guardian, and staff have no helpers" with scenarios {
  at_school(school => {
    expect school.ana.send(Server.helpers.remove(1)) fails e
      and e.message == "Only the office can change a guardian."
    for staff in [school.tess, school.office] {
      expect staff.send(Server.helpers.add(NewContact { name: "Sam Lee" })) fails e
        and e.kind is :forbidden
    }
  })
}

test "a household lists up to 30 adults" with scenarios {
  at_school(school => {
    for number in 2..=30 {
      _ = school.ana.send(Server.helpers.add(NewContact { name: "Sitter {number}" }))
    }

    expect school.ana.send(Server.helpers.add(NewContact { name: "Sam Lee" })) fails e
      and e.message.contains("can list 30 people")
  })
}
