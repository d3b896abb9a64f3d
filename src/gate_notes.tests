import test_tabs { css }
import server/scenarios
import ./bars { BarDetails }
import ./day_log
import ./elm_row { at_school }
import ./handovers
import ./passes
import ./scene_steps { add_helper, child_day }

test "a teacher turns a stranger away, and leaves a note" with scenarios, test_tabs {
  at_school(elm => {
    tab = elm.tess.open_tab("/gate/{elm.mia}")
    tab.type("Their name", "Pat Doe")
    tab.click("Check")
    expect tab.is_visible("Pat Doe may not take Mia. They aren't on this child's list.")
    tab.click("Record that they were turned away")
    tab.click("Add note")
    expect tab.is_visible("Write the note first.")
    tab.type("Note for the office", "He said he'd be back.")
    tab.click("Add note")
    expect tab.texts(css(".notes p"))
      == ["Pat Doe was turned away. They aren't on this child's list.", "He said he'd be back."]
    expect elm.tess.send(Server.gate_notes.today(elm.leo)).is_empty()
  })
}

test "a typed name gets the same answer as the list gives" with scenarios {
  at_school(elm => {
    elm.office.send(Server.bars.add(elm.mia, BarDetails { name: "Rick Vane" }))
    elm.ana.send(Server.passes.give_weekly(add_helper(elm.ana, "Sam Lee"), [elm.mia], [1]))
    _ = add_helper(elm.ben, "Sam Lee")
    shown = child_day(elm.mia)
    for (name, reason) in [
      ("Mr Rick Vane", "The office has barred them."),
      ("ben stone", "Today belongs to the other household."),
      ("Sam", "They aren't on this child's list."),
      ("Sam Lee", "Weekly pass"),
    ] {
      expect elm.tess.send(Server.gate_notes.check_name(shown, name))
        == Answer { is_allowed: name == "Sam Lee", reason }
    }

    expect elm.tess.send(Server.gate_notes.turn_away(shown, "Sam Lee")) fails e
      and e.message.contains("may collect today")
  })
}

test "an absent child can have a refusal and a note, of up to 300 characters"
    with scenarios, test_tabs {
  at_school(elm => {
    _ = add_helper(elm.ana, "Otto")
    leo = child_day(elm.leo)
    elm.tess.send(Server.handovers.mark_absent(leo))
    elm.tess.send(Server.gate_notes.turn_away(leo, "Otto"))
    ana = elm.ana.open_tab("/family")
    otto = "Otto was turned away. They have no pass for today."
    expect ana.is_visible("Marked absent today.")
    expect ana.texts(css(".refusal")) == ["9:00 AM: {otto}"]

    tess = elm.tess.open_tab("/gate/{elm.leo}")
    for size in [300, 301] {
      tess.type("Note for the office", "a".repeat(size))
      tess.click("Add note")
      expect tess.is_visible("Keep this to 300 characters.") == (size == 301)
    }

    expect elm.office.send(Server.day_log.show(none)).entries.map(it => (it.event, it.details))
      == [(:note, "a".repeat(300)), (:turned_away, otto), (:absent, "")]
  })
}
