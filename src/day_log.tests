import calls
import test_tabs { css }
import server/scenarios { wait }
import ./elm_row { at_school }
import ./gate_notes
import ./handovers
import ./scene_steps { child_day, releasing, remove_child, setting_zone }

test "the log has a day's events in school time, even after a child has left"
    with scenarios, test_tabs {
  at_school(elm => {
    _ = elm.office.send(setting_zone(elm.office, "Europe/Paris"))
    mia = child_day(elm.mia)
    elm.office.send(Server.handovers.mark_absent(child_day(elm.leo)))
    wait(5h)
    elm.tess.send(Server.gate_notes.turn_away(mia, "Ben Stone"))
    wait(10m)
    elm.tess.send(releasing(elm.mia, elm.diaz))
    wait(10m)
    elm.tess.send(Server.gate_notes.turn_away(mia, "Pat Doe"))
    remove_child(elm.office, elm.mia)
    wait(24h)

    tab = elm.office.open_tab("/log")
    expect tab.is_visible("Nothing was recorded on this day.")
    tab.type("Day", "2027-03-01")
    expect tab.texts(css(".stats dd")) == ["1", "1", "2", "0"]
    expect tab.texts(css("tbody td")).chunks(5).map(cells => cells.join(" | ")) == [
      "3:20 PM | Mia | Turned away | Pat Doe was turned away. They aren't on this child's list. | tess",
      "3:10 PM | Mia | Collected | Ana Diaz (guardian) | tess",
      "3:00 PM | Mia | Turned away | Ben Stone was turned away. Today belongs to the other household. | tess",
      "10:00 AM | Leo | Absent |  | School office",
    ]
  })
}
