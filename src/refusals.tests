// What guardians are told when someone is turned away.
import test_tabs { BrowserTab, css }
import server/scenarios { becomes_true, wait }
import ./bars { BarDetails }
import ./contacts { NewContact }
import ./custody { date }
import ./day_log
import ./elm_row { ElmRow, add_helper, at_school }
import ./gate_notes
import ./handovers { ChildDay }
import ./households { add_guardian }

fn turn_away(elm: ElmRow, child_id: Str, name: Str, day: Str = "2027-03-01") {
  elm.tess.send(Server.gate_notes.turn_away(ChildDay { child_id, day: date(day) }, name))
}

// Mia's card is the first, and Leo's the second.
fn under_mia(tab: BrowserTab) -> List<Text> { tab.texts(css(".cards > :nth-child(1) .refusal")) }
fn under_leo(tab: BrowserTab) -> List<Text> { tab.texts(css(".cards > :nth-child(2) .refusal")) }

test "both households hear of a refusal at once, until the day ends" with scenarios, test_tabs {
  at_school(elm => {
    (ana, ben) = (elm.ana.open_tab("/"), elm.ben.open_tab("/"))
    turn_away(elm, elm.mia, "Pat Doe")
    for tab in [ana, ben] {
      expect becomes_true(3s, () => under_mia(tab) == ["9:00 AM: Someone was turned away."])
      expect under_leo(tab).is_empty()
      tab.close()
    }

    wait(15h)
    expect under_mia(elm.ana.open_tab("/")).is_empty()
  })
}

test "checking a name shows nothing, and nor does a note that reads like a refusal"
    with scenarios, test_tabs {
  at_school(elm => {
    _ = add_helper(elm.ana, "Otto")
    (ana, tess) = (elm.ana.open_tab("/"), elm.tess.open_tab("/gate/{elm.leo}"))
    (untouched, note) = (ana.screen(), "Otto was turned away. They have no pass for today.")
    tess.type("Their name", "Otto")
    tess.click("Check")
    tess.type("Note for the office", note)
    tess.click("Add note")
    wait(3s)
    expect ana.screen() == untouched
    expect elm.office.send(Server.day_log.show(none)).entries.map(it => (it.event, it.details))
      == [(:note, note)]
  })
}

test "a guardian who is barred from a child doesn't hear of their refusals"
    with scenarios, test_tabs {
  at_school(elm => {
    elm.office.send(Server.bars.add(elm.mia, BarDetails { name: "Ana Diaz" }))
    turn_away(elm, elm.mia, "Pat Doe")
    expect elm.ana.open_tab("/").count(css(".refusal")) == 0
    expect under_mia(elm.ben.open_tab("/")).size == 1
  })
}
