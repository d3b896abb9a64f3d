import test_tabs { css }
import server/scenarios
import ./contacts { NewContact }
import ./elm_row { at_school, child_details }
import ./handovers { releasing }
import ./households
import ./guardians
import ./children
import ./gate
import ./gate_notes

test "the office bars people, sees whom that stops, and lifts a bar" with scenarios, test_tabs {
  at_school(school => {
    tab = school.office.open_tab("/children/{school.mia}")
    expect tab.is_visible("Nobody is barred from collecting Mia.")
    for name in ["Stone, Ben", "Rick Vane"] {
      tab.click("Bar someone")
      tab.type("Their full name", name)
      tab.type("Instruction for the gate", "Call the office.")
      tab.click("Bar them")
    }

    expect tab.texts(css(".bars strong")) == ["Stone, Ben", "Rick Vane"]
    expect tab.texts(css(".bars small"))
      == ["Stops Ben Stone", "Matches nobody on this child's lists"]
    tab.click("Lift the bar on Stone, Ben")
    tab.click("Lift the bar")
    expect tab.texts(css(".bars strong")) == ["Rick Vane"]
    tab.click("Children")
    expect tab.texts(css("tbody td:nth-child(5)")) == ["", "Rick Vane"]
  })
}

test "a bar that has been replaced isn't lifted from an old screen" with scenarios {
  at_school(school => {
    (office, first) = (school.office, BarDetails { name: "Rick Vane" })
    office.send(Server.bars.add(school.mia, first))
    expect office.send(Server.bars.add(school.mia, first)) fails e
      and e.message == "Rick Vane is already barred."
    office.send(Server.bars.lift(school.mia, Seen.of(first)))
    office.send(Server.bars.add(school.mia, BarDetails { ..first, instruction: "New order." }))
    expect office.send(Server.bars.lift(school.mia, Seen.of(first))) fails e
      and e.code == "changed_elsewhere"
    expect office.send(Server.bars.list(school.mia)).bars.size == 1
  })
}

test "a bar on Li Wang doesn't stop the mother, Lili Wang" with scenarios {
  (barred, mother, reordered) =
    each(("Li Wang", "Lili Wang", "Wang Li"), ("Jo Smith", "Jojo Smith", "Smith Jo"))
  at_school(school => {
    home = school.office.send(Server.households.add("Bo's home"))
    school.office.send(Server.guardians.add(home, NewContact { name: mother }, none))
    bo = school.office.send(Server.children.add(child_details("Bo", "Owls", home)))
    school.office.send(Server.bars.add(bo, BarDetails { name: barred }))

    shown = school.tess.send(Server.gate.card(bo)).shown
    for typed in [Text(reordered), "Mr {barred}"] {
      expect school.tess.send(Server.gate_notes.check_name(shown, typed)).reason
        == "The office has barred them."
    }

    school.tess.send(releasing(bo, home))
  })
}
