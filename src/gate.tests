import calls
import test_tabs { BrowserTab, css }
import server/scenarios { becomes_true, wait }
import ./bars { BarDetails }
import ./children
import ./custody { date }
import ./elm_row { at_school }
import ./handovers
import ./passes
import ./scene_steps { add_helper, child_day, child_details, edit_child, releasing }

fn open_card(tab: BrowserTab, child_name: Str) { tab.click(css(".tile h2", text: child_name)) }

test "the teacher sees who may collect and why others may not, and hands over"
    with scenarios, test_tabs {
  at_school(elm => {
    elm.ana.send(Server.passes.give_weekly(add_helper(elm.ana, "Rosa Diaz"), [elm.mia], [1]))
    elm.ana.send(
      Server.passes.give_once(add_helper(elm.ana, "Sam Lee"), [elm.leo], date("2027-03-01"))
    )
    elm.ana.send(Server.passes.give_weekly(add_helper(elm.ana, "Rick Vane"), [elm.mia], [1]))
    _ = add_helper(elm.ben, "Rosa Diaz")
    elm.office.send(Server.bars.add(elm.mia, BarDetails {
      name: "Rick Vane",
      instruction: "Call us.",
    }))

    tab = elm.tess.open_tab("/gate")
    expect tab.texts(css(".tile h2")) == ["Leo", "Mia"]
    expect tab.texts(css(".tile p")) == ["Ana Diaz or Sam Lee", "Ana Diaz or Rosa Diaz"]
    expect tab.count(css(".tile .badge")) == 1
      and tab.count(css(".tiles li:last-child .badge")) == 1
    open_card(tab, "Mia")
    expect tab.is_visible("Robins · today with Diaz home")
    expect tab.is_visible("Never release to Rick Vane") and tab.is_visible("Call us.")
    expect tab.texts(css(".allowed strong")) == ["Ana Diaz", "Rosa Diaz"]
    expect tab.texts(css(".allowed .reason")) == ["Guardian", "Weekly pass"]
    expect tab.texts(css(".refused strong")) == ["Sam Lee", "Rick Vane", "Ben Stone"]
    expect tab.texts(css(".refused .reason")) == [
      "They have no pass for today.",
      "The office has barred them.",
      "Today belongs to the other household.",
    ]

    tab.click("Hand over to Rosa Diaz")
    tab.click("Yes, hand over")
    expect tab.address() == "/gate" and tab.texts(css(".tile h2")) == ["Leo"]
    tab.click("Gone home (1)")
    expect tab.texts(css(".tile p")) == ["Left at 9:00 AM with Rosa Diaz"]
  })
}

test "the counts follow the class, and a search finds a child by any adult"
    with scenarios, test_tabs {
  at_school(elm => {
    _ = elm.office.send(Server.children.add(child_details("Zoe", "Robins", elm.stone)))
    tab = elm.tess.open_tab("/gate")
    elm.office.send(releasing(elm.mia, elm.diaz))
    expect becomes_true(3s, () => tab.is_visible("1 of 3 gone home"))
    expect tab.is_visible("Waiting (2)") and tab.is_visible("Gone home (1)")
    tab.type("Class", "Robins")
    expect tab.is_visible("1 of 2 gone home") and tab.texts(css(".tile h2")) == ["Zoe"]

    tab.type("Search", "ben ")
    expect tab.texts(css(".tile h2")) == ["Mia", "Zoe"]
    expect tab.texts(css(".tiles li:first-child strong")) == ["Ben Stone may not collect"]
    expect tab.count(css(".tile strong")) == 1
    tab.type("Search", "leo")
    expect tab.texts(css(".tile h2")) == ["Leo"]
    tab.type("Search", "Nobody")
    expect tab.is_visible("No child or listed adult has that name.")
  })
}

test "the slower of two teachers is told who was first" with scenarios, test_tabs {
  at_school(elm => {
    tab = elm.office.open_tab("/gate/{elm.mia}")
    tab.click("Hand over to Ana Diaz")
    tab.set_network(:late_request(2s))
    tab.click("Yes, hand over")
    elm.tess.send(releasing(elm.mia, elm.diaz))
    expect becomes_true(
      10s,
      () => tab.screen().contains("Mia has already been handed over today, by tess."),
    )
    expect not tab.is_visible("Mia has gone home with Ana Diaz.")
  })
}

test "a bar that comes while the teacher is confirming takes the question away"
    with scenarios, test_tabs {
  at_school(elm => {
    tab = elm.tess.open_tab("/gate/{elm.leo}")
    tab.click("Hand over to Ana Diaz")
    elm.office.send(Server.bars.add(elm.leo, BarDetails { name: "Ana Diaz" }))
    wait(3s)
    expect not tab.is_visible("Yes, hand over")
    expect tab.is_visible("Nobody. Keep Leo at school, and call the office.")
  })
}

test "a bar that overtakes the teacher's press stops the handover" with scenarios, test_tabs {
  at_school(elm => {
    tab = elm.tess.open_tab("/gate/{elm.leo}")
    tab.click("Hand over to Ana Diaz")
    tab.set_network(:late_request(2s))
    tab.click("Yes, hand over")
    elm.office.send(Server.bars.add(elm.leo, BarDetails { name: "Ana Diaz" }))
    wait(10s)
    expect tab.screen().contains("Ana Diaz may not take Leo. The office has barred them.")
    expect elm.tess.send(Server.gate.card(elm.leo)).status is :waiting
  })
}

test "a lost reply doesn't turn a teacher's own handover into a refusal" with scenarios, test_tabs {
  at_school(elm => {
    tab = elm.tess.open_tab("/gate/{elm.leo}")
    tab.click("Hand over to Ana Diaz")
    tab.set_network(each(:lost_request(1), :lost_reply(1), :repeat(5s)))
    tab.click("Yes, hand over")
    wait(20s)
    expect tab.address() == "/gate" and tab.is_visible("1 of 2 gone home")
    expect not tab.screen().contains("already")
  })
}

test "an absent child isn't waited for or handed over, for that day only"
    with scenarios, test_tabs {
  at_school(elm => {
    tab = elm.tess.open_tab("/gate")
    for name in ["Leo", "Mia"] {
      open_card(tab, name)
      tab.click("Mark absent today")
    }

    expect tab.is_visible("Nobody is waiting.")
    expect elm.office.send(releasing(elm.mia, elm.diaz)) fails e
      and e.message == "Mia is marked absent. Mark them present first."

    tab.click("Absent (2)")
    open_card(tab, "Mia")
    tab.click("Mark present")
    tab.click("Hand over to Ana Diaz")
    tab.click("Yes, hand over")
    expect tab.is_visible("1 of 1 gone home") and tab.texts(css(".tile h2")) == ["Leo"]
    too_late = Server.handovers.mark_absent(child_day(elm.mia))
    expect elm.office.send(too_late) fails e and e.message.contains("already been handed over")

    tab.hide()
    wait(24h)
    tab.show()
    expect tab.is_visible("Tuesday, March 2, 2027") and tab.is_visible("Waiting (2)")
  })
}

test "the next week, the gate goes by the other household" with scenarios, test_tabs {
  at_school(elm => {
    wait(168h)
    tab = elm.tess.open_tab("/gate/{elm.mia}")
    expect tab.is_visible("Robins · today with Stone home")
    expect tab.texts(css(".allowed strong")) == ["Ben Stone"]
    expect tab.texts(css(".refused strong")) == ["Ana Diaz"]
  })
}

test "a search finds a barred adult whom no household lists" with scenarios, test_tabs {
  at_school(elm => {
    elm.office.send(Server.bars.add(elm.leo, BarDetails { name: "Rick Vane" }))
    tab = elm.tess.open_tab("/gate")
    tab.type("Search", "vane")
    expect tab.texts(css(".tile h2")) == ["Leo"] and tab.is_visible("Rick Vane may not collect")
  })
}

// ## The choice of class

test "if the chosen class is renamed, the gate shows everyone" with scenarios, test_tabs {
  at_school(elm => {
    tab = elm.tess.open_tab("/gate")
    tab.type("Class", "Robins")
    edit_child(elm.office, elm.mia, it => { it.class_name = "Red Robins" })
    wait(3s)
    expect tab.texts(css(".tile h2")) == ["Leo", "Mia"]
  })
}

test "a class is one class, however the office capitalized it" with scenarios, test_tabs {
  at_school(elm => {
    edit_child(elm.office, elm.leo, it => { it.class_name = "robins" })
    tab = elm.tess.open_tab("/gate")
    tab.type("Class", "Robins")
    elm.tess.send(releasing(elm.mia, elm.diaz))
    wait(3s)
    expect tab.texts(css(".tile h2")) == ["Leo"]
  })
}

table ClassSpelling | text: Str | class_number: Int {
  robins            | "Robins"  | 1
  lower_case        | "robins"  | 1
  year_two          | "Year 2"  | 2
  run_together      | "YEAR2"   | 2
  wrens             | "Wrens"   | 3
}

type ClassStep = move_leo(ClassSpelling) | move_mia(ClassSpelling) | choose(option: u8)

test "the gate lists everyone in the class that it says is chosen" (steps: [ClassStep; 12])
    with scenarios, test_tabs {
  set_time_limit(2m)
  at_school(elm => {
    tab = elm.tess.open_tab("/gate")
    var leos = ClassSpelling.wrens, mias = ClassSpelling.robins
    for step in steps {
      match step {
        :move_leo(spelling) => {
          edit_child(elm.office, elm.leo, it => { it.class_name = spelling.text })
          leos = spelling
          wait(3s)
        }
        :move_mia(spelling) => {
          edit_child(elm.office, elm.mia, it => { it.class_name = spelling.text })
          mias = spelling
          wait(3s)
        }
        :choose(option) => {
          options = tab.texts(css("option"))
          tab.type("Class", options[Int(option) % options.size])
        }
      }

      chosen = ClassSpelling.all.first_where(it => it.text == tab.value("Class"))
      in_class = [("Leo", leos), ("Mia", mias)].filter(
        ((_, it)) => chosen is none or chosen?.class_number == it.class_number
      )
      expect tab.texts(css(".tile h2")) == in_class.map(((name, _)) => Text(name))
    }
  })
}
