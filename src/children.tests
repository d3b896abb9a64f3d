import test_tabs { css }
import server/scenarios { wait }
import ./elm_row { at_school }
import ./households
import ./records { Household }
import ./scene_steps { child_details, edit_child, editing_child }

test "the office enrolls a child whose weeks alternate" with scenarios, test_tabs {
  at_school(elm => {
    tab = elm.office.open_tab("/children")
    tab.click("Add a child")
    tab.type("Child's name", "Zoe")
    tab.type("Class name", "Owls")
    tab.type("First household", "Diaz home")
    tab.type("Second household", "Stone home")
    tab.type("Whose weeks", "Stone home this week, then alternating")
    tab.click("Add")
    expect tab.texts(css("h1")) == ["Zoe"]

    tab.click("Children")
    expect tab.texts(css("tbody td:nth-child(1)")) == ["Leo", "Mia", "Zoe"]
    expect tab.texts(css("tbody td:nth-child(2)")) == ["Wrens", "Robins", "Owls"]
    expect tab.texts(css("tbody td:nth-child(3)")) == ["Diaz home", "Diaz home", "Stone home"]
    expect tab.texts(css("tbody td:nth-child(4)")) == ["", "Stone home", "Diaz home"]
    tab.click("Households")
    expect tab.texts(css("tbody td:nth-child(3)")) == ["Mia, Leo, Zoe", "Mia, Zoe"]

    tab.close()
    wait(168h)
    expect elm.office.send(Server.children.list()).map(row => row.today_with)
      == ["Stone home", "Diaz home", "Diaz home"]
  })
}

test "a child needs a household, and with two, different ones and their weeks" with scenarios {
  at_school(elm => {
    zoe = child_details("Zoe", "Owls", elm.diaz, elm.stone)
    for (details, refusal) in [
      (Details { ..zoe, first: none }, "Choose a household."),
      (Details { ..zoe, second: elm.diaz }, "Choose two different households."),
      (Details { ..zoe, second: "gone" }, "That household has been removed."),
      (Details { ..zoe, weeks: none }, "Choose whose weeks are whose."),
    ] {
      expect elm.office.send(Server.children.add(details)) fails e and e.message == refusal
    }
  })
}

test "a household can only be removed once no child lives there" with scenarios, test_tabs {
  at_school(elm => {
    tab = elm.office.open_tab("/households/{elm.stone}")
    tab.click("Remove household")
    tab.click("Remove")
    expect tab.has_text(css("body"), "A child still lives in this household.")

    tab.click("Mia")
    tab.click("Edit")
    tab.type("Second household", "")
    tab.click("Save")
    tab.visit("/households/{elm.stone}")
    tab.click("Remove household")
    tab.click("Remove")
    expect tab.texts(css("tbody td:nth-child(1)")) == ["Diaz home"]
  })
}

test "a child who has left is taken off the register" with scenarios, test_tabs {
  at_school(elm => {
    tab = elm.office.open_tab("/children/{elm.leo}")
    tab.click("Remove child")
    tab.click("Remove")
    expect tab.texts(css("tbody td:nth-child(1)")) == ["Mia"]
  })
}

test "a form that's out of date can't undo a colleague's change of household" with scenarios {
  at_school(elm => {
    seen = elm.office.send(Server.children.one(elm.leo)).details
    edit_child(elm.office, elm.leo, it => { it.first = elm.stone })
    late = Edit.of(seen, Details { ..seen, class_name: "Owls" })
    expect elm.office.send(Server.children.update(elm.leo, late)) fails e
      and e.code == "changed_elsewhere"
  })
}

test "the form asks about weeks, and warns, only once the households differ"
    with scenarios, test_tabs {
  at_school(elm => {
    _ = elm.office.send(Server.households.add("Cole home"))
    tab = elm.office.open_tab("/children/{elm.mia}")
    tab.click("Edit")
    tab.type("First household", "Stone home")
    tab.type("Second household", "Diaz home")
    expect tab.count(css("dialog select, dialog .alert")) == 0
    tab.click("Save")
    expect tab.texts(css(".day strong"))[4..6] == ["Diaz home", "Stone home"]

    tab.click("Edit")
    tab.type("First household", "Cole home")
    expect tab.has_text(css("dialog .alert"), "clears Mia's schedules and moved days")
    expect tab.value("Whose weeks") == ""
      and tab.texts(css("dialog select option"))[1..] == [
        "Cole home this week, then alternating",
        "Diaz home this week, then alternating",
        "Cole home every week",
      ]

    tab.type("Whose weeks", "Diaz home this week, then alternating")
    tab.click("Save")
    expect tab.texts(css(".day strong"))[4..6] == ["Diaz home", "Cole home"]
  })
}

// ## A child who is entered twice

test "a child can't get a second record, which would have no bars" with scenarios, test_tabs {
  at_school(elm => {
    (office, cole) = (elm.office, elm.office.send(Server.households.add("Cole home")))
    edit_child(office, elm.mia, it => { it.name = "Mia Diaz" })
    expect office.send(Server.children.add(child_details("MIA DÍAZ", "Owls", elm.stone))) fails e
      and e.field == "name"

    tab = office.open_tab("/children/{elm.leo}")
    tab.click("Edit")
    tab.type("Child's name", "Mia Diaz")
    tab.click("Save")
    expect tab.texts(css(".field-pair .field-error")) == [
      "Mia Diaz already lives in Diaz home. A second record wouldn't have the first one's bars. If this is another child, add a middle name.",
    ]

    namesake = office.send(Server.children.add(child_details("Mia Diaz", "Owls", cole)))
    moving_in = office.post_call(editing_child(office, namesake, it => {
      it.second = elm.stone
      it.weeks = :even_weeks
    }))

    expect moving_in.status() == 400 and moving_in.contains("already lives in Stone home")
  })
}

test "a double from before can be edited, but not made anyone else's double" {
  var db = State {}
  for id in ["diaz", "stone", "cole"] { db.put_household(id, Household { name: id }) }
  mia = Child { name: "Mia", class_name: "Owls", custody: Custody { first: "diaz" } }
  db.children.put("first", Child { ..mia, custody: Custody { first: "diaz", second: "stone" } })
  db.children.put("again", mia)
  db.children.put("coles", Child { ..mia, custody: Custody { first: "cole" } })

  who = access.office_viewer(db)
  for edited in [
    Child { ..mia, name: "MÍA", class_name: "Wrens" },
    Child { ..mia, name: "Mia Rose" },
    Child { ..mia, custody: Custody { first: "stone" } },
  ] {
    expect check_is_no_new_double(db, who, "again", edited) succeeds
  }

  with_coles = Child { ..mia, custody: Custody { first: "diaz", second: "cole" } }
  expect check_is_no_new_double(db, who, "again", with_coles) fails e and e.field == "name"
}
