import calls { ExportCall }
import tasks
import test_tabs { css }
import server/scenarios
import ./children
import ./contacts { NewContact }
import ./custody { date }
import ./elm_row { ElmRow, at_school }
import ./family
import ./gate
import ./gate_notes
import ./guardians
import ./households
import ./passes
import ./scene_steps { add_guardian, add_helper, child_details, invited, releasing }

test "the office bars people, sees whom that stops, and lifts a bar" with scenarios, test_tabs {
  at_school(elm => {
    tab = elm.office.open_tab("/children/{elm.mia}")
    expect tab.is_visible("Nobody is barred from collecting Mia.")
    for name in ["Stone, Ben", "Rick Vane"] {
      tab.click("Bar someone")
      tab.type("Their full name", name)
      tab.type("Instruction for the gate", "Call the office.")
      tab.click("Bar them")
    }

    expect tab.texts(css(".bars strong")) == ["Stone, Ben", "Rick Vane"]
    expect tab.texts(css(".bars small"))
      == ["Stops Ben Stone", "Matches nobody on this child's lists"]
    tab.click("Lift the bar on Stone, Ben")
    tab.click("Lift the bar")
    expect tab.texts(css(".bars strong")) == ["Rick Vane"]
    tab.click("Children")
    expect tab.texts(css("tbody td:nth-child(5)")) == ["", "Rick Vane"]
  })
}

test "the line that says whom a bar stops is shown whole" with scenarios, test_tabs {
  at_school(elm => {
    elm.office.send(Server.bars.add(elm.mia, BarDetails { name: "Rick Vane" }))
    tab = elm.office.open_tab("/children/{elm.mia}")
    expect not tab.overflows_horizontally(css(".bars small"))
  })
}

test "a bar that has been replaced isn't lifted from an old screen" with scenarios {
  at_school(elm => {
    (office, first) = (elm.office, BarDetails { name: "Rick Vane" })
    office.send(Server.bars.add(elm.mia, first))
    expect office.send(Server.bars.add(elm.mia, first)) fails e
      and e.message == "Rick Vane is already barred."
    office.send(Server.bars.lift(elm.mia, Seen.of(first)))
    office.send(Server.bars.add(elm.mia, BarDetails { ..first, instruction: "New order." }))
    expect office.send(Server.bars.lift(elm.mia, Seen.of(first))) fails e
      and e.code == "changed_elsewhere"
    expect office.send(Server.bars.list(elm.mia)).bars.size == 1
  })
}

test "a bar on Li Wang doesn't stop the mother, Lili Wang" with scenarios {
  (barred, mother, reordered) =
    each(("Li Wang", "Lili Wang", "Wang Li"), ("Jo Smith", "Jojo Smith", "Smith Jo"))
  at_school(elm => {
    home = elm.office.send(Server.households.add("Bo's home"))
    elm.office.send(Server.guardians.add(home, NewContact { name: mother }, none))
    bo = elm.office.send(Server.children.add(child_details("Bo", "Owls", home)))
    elm.office.send(Server.bars.add(bo, BarDetails { name: barred }))

    shown = elm.tess.send(Server.gate.card(bo)).shown
    for typed in [Text(reordered), "Mr {barred}"] {
      expect elm.tess.send(Server.gate_notes.check_name(shown, typed)).reason
        == "The office has barred them."
    }

    elm.tess.send(releasing(bo, home))
  })
}

test "a bar on Rick James Vane stops RJ Vane, who has a pass" with scenarios {
  at_school(elm => {
    rj = add_helper(elm.ana, "RJ Vane")
    elm.ana.send(Server.passes.give_once(rj, [elm.leo], date("2027-03-01")))
    elm.office.send(Server.bars.add(elm.leo, BarDetails { name: "Rick James Vane" }))
    expect elm.tess.send(releasing(elm.leo, elm.diaz, rj)) fails e
      and e.message == "RJ Vane may not take Leo. The office has barred them."

    card = elm.tess.send(Server.gate.card(elm.leo))
    expect card.refused.map(it => (it.contact.name, it.reason))
      == [("RJ Vane", "The office has barred them.")]
    for typed in [Text("rj vane"), "Vane, RJ", "Mr RJ Vane"] {
      expect elm.tess.send(Server.gate_notes.check_name(card.shown, typed)).reason
        == "The office has barred them."
    }

    for typed in [Text("RK Vane"), "Ray Vane", "Rosa Vane"] {
      expect elm.tess.send(Server.gate_notes.check_name(card.shown, typed)).reason
        == "They aren't on this child's list."
    }
  })
}

// ## Clearing a name

fn clearing(child_id: Str, bar: Name, name: Name) -> ExportCall<()> {
  Server.bars.clear_name(child_id, Seen.of(BarDetails { name: bar }), name)
}

test "a cleared mother and her helper may collect, until another bar stops her" with scenarios {
  at_school(elm => {
    office = elm.office
    home = office.send(Server.households.add("De Souza home"))
    maria = add_guardian(office, home, NewContact { name: "Maria De Souza" })
    rui = office.send(Server.children.add(child_details("Rui", "Owls", home)))
    (rosa, paulo) = (add_helper(maria, "Rosa Diaz"), add_helper(maria, "Paulo De Souza"))
    maria.send(Server.passes.give_once(rosa, [rui], date("2027-03-01")))
    office.send(Server.bars.add(rui, BarDetails { name: "Mr De Souza" }))
    expect allowed_to_take(elm, rui).is_empty()
    expect maria.send(Server.family.overview(none)).barred_from == ["Rui"]

    office.send(clearing(rui, "Mr De Souza", "maria de souza"))
    expect allowed_to_take(elm, rui) == ["Maria De Souza", "Rosa Diaz"]
    expect maria.send(Server.family.overview(none)).children.map(it => it.days.size) == [15]
    expect maria.send(Server.passes.give_once(paulo, [rui], date("2027-03-01"))) fails e
      and e.message == "The office doesn't allow Paulo De Souza to collect Rui."
    expect office.send(clearing(rui, "Mr De Souza", "MR DE SOUZA")) fails e
      and e.message == "That's the bar's own name, so it can't be cleared."

    office.send(Server.bars.add(rui, BarDetails { name: "Maria De Souza" }))
    expect allowed_to_take(elm, rui).is_empty()
  })
}

test "the office confirms a cleared name, which only it and the gate see, and takes it back"
    with scenarios, test_tabs {
  at_school(elm => {
    elm.office.send(Server.bars.add(elm.leo, BarDetails { name: "A. Diaz" }))
    tab = elm.office.open_tab("/children/{elm.leo}")
    tab.click("Clear a name from the bar on A. Diaz")
    tab.type("Name to clear", "a diaz")
    tab.click("Clear")
    tab.click("Yes, clear the name")
    expect tab.is_visible("That's the bar's own name, so it can't be cleared.")

    tab.type("Name to clear", "ANA DÍAZ")
    tab.click("Clear")
    expect tab.is_visible("Is ANA DÍAZ someone other than A. Diaz?")
    tab.press("escape")
    expect allowed_to_take(elm, elm.leo).is_empty()
    tab.click("Clear")
    tab.click("Yes, clear the name")
    expect tab.texts(css(".bars .cleared span")) == ["Cleared: ANA DÍAZ"]
    expect tab.texts(css(".bars small")) == ["Stops nobody on this child's lists"]

    gate_tab = elm.tess.open_tab("/gate/{elm.leo}")
    expect gate_tab.texts(css(".bar-warning strong, .bar-warning .cleared"))
      == ["Never release to A. Diaz", "The office says this bar doesn't apply to ANA DÍAZ."]
    expect gate_tab.is_visible("Hand over to Ana Diaz")
    for address in ["/family", "/helpers"] {
      expect not elm.ana.open_tab(address).received_text().contains("ANA DÍAZ")
    }

    tab.click("Take back clearing ANA DÍAZ from the bar on A. Diaz")
    expect tab.texts(css(".bars small")) == ["Stops Ana Diaz"] and tab.count(css(".cleared")) == 0
    expect allowed_to_take(elm, elm.leo).is_empty()
  })
}

test "a bar on Adam Lee Vane stops Al Vane, until the office clears him" with scenarios {
  at_school(elm => {
    al = add_helper(elm.ana, "Al Vane")
    elm.ana.send(Server.passes.give_once(al, [elm.leo], date("2027-03-01")))
    elm.office.send(Server.bars.add(elm.leo, BarDetails { name: "Adam Lee Vane" }))
    expect allowed_to_take(elm, elm.leo) == ["Ana Diaz"]
    elm.office.send(clearing(elm.leo, "Adam Lee Vane", "Al Vane"))
    elm.tess.send(releasing(elm.leo, elm.diaz, al))
  })
}

fn allowed_to_take(elm: ElmRow, child_id: Str) -> List<Text> {
  elm.tess.send(Server.gate.card(child_id)).allowed.map(it => it.contact.name)
}

test "only a colleague in the office clears the secretary, and lifting the bar forgets it"
    with scenarios {
  at_school(elm => {
    (jane, bar) = (invited("Jane Smith", :office).0, BarDetails { name: "J. Smith" })
    elm.office.send(Server.bars.add(elm.leo, bar))
    clearing_jane = clearing(elm.leo, "J. Smith", "Jane Smith")
    for caller in [jane, elm.tess, elm.ana] {
      expect caller.send(clearing_jane) fails e and e.kind is :forbidden
    }

    elm.office.send(clearing_jane)
    expect jane.send(Server.children.one(elm.leo)).details.name == "Leo"
    expect not jane.send(Server.gate.list()).is_named_in_a_bar

    elm.office.send(Server.bars.lift(elm.leo, Seen.of(bar)))
    expect elm.office.send(clearing_jane) fails e and e.message == "That bar has been lifted."
    elm.office.send(Server.bars.add(elm.leo, bar))
    expect jane.send(Server.children.one(elm.leo)) fails e and e.kind is :forbidden
  })
}

test "someone whom a bar doesn't stop can't clear another spacing of their name" with scenarios {
  at_school(elm => {
    mary = invited("Maryjane Smith", :office).0
    mary.send(Server.bars.add(elm.leo, BarDetails { name: "Mary Smith" }))
    expect mary.send(clearing(elm.leo, "Mary Smith", "Mary Jane Smith")) fails e
      and e.message == "That's your own name, so a colleague has to clear it."
  })
}

test "a name isn't cleared from a bar that has been replaced" with scenarios {
  at_school(elm => {
    bar = BarDetails { name: "A. Diaz", instruction: "This is Ana." }
    elm.office.send(Server.bars.add(elm.leo, bar))
    expect elm.office.send(clearing(elm.leo, "A. Diaz", "Ana Diaz")) fails e
      and e.code == "changed_elsewhere"
  })
}

test "a handover that races a taking back is saved only if it came first" with scenarios {
  set_time_limit(2m)
  at_school(elm => {
    elm.office.send(Server.bars.add(elm.leo, BarDetails { name: "A. Diaz" }))
    elm.office.send(clearing(elm.leo, "A. Diaz", "Ana Diaz"))
    presses = [
      releasing(elm.leo, elm.diaz),
      Server.bars.take_back(elm.leo, "A. Diaz", "ANA DÍAZ"),
      Server.bars.add(elm.leo, BarDetails { name: "Rick Vane" }),
    ]

    simulate(only: [], () => {
      statuses = tasks.map_index(3, i => elm.office.post_call(presses[i]).status())
      card = elm.tess.send(Server.gate.card(elm.leo))
      expect statuses == [if card.status is :waiting { 403 } else { 200 }, 200, 200]
      expect card.allowed.is_empty() and card.bars.size == 2
    })
  })
}
