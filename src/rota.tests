import calls
import test_tabs { BrowserTab, css }
import server/scenarios { wait }
import ./bars { BarDetails }
import ./children
import ./custody { date }
import ./elm_row { at_school }
import ./scene_steps { edit_child }

// The initial of each day's household, for the first three weeks that are shown.
fn initials(tab: BrowserTab) -> Text {
  tab.texts(css(".day strong"))[..15].map(name => Text(name.first_bytes(1))).join("")
}

test "the office moves a day, and then a whole week" with scenarios, test_tabs {
  at_school(elm => {
    tab = elm.office.open_tab("/children/{elm.mia}")
    expect initials(tab) == "DDDDDSSSSSDDDDD"
    tab.click("Mar 3: Diaz home")
    tab.click("Move")
    expect initials(tab) == "DDSDDSSSSSDDDDD" and tab.count(css(".day.moved")) == 1
    tab.click("Move the week of Mar 8")
    tab.click("Give the week to Diaz home")
    tab.click("Move")
    expect initials(tab) == "DDSDDDDDDDDDDDD" and tab.count(css(".day.moved")) == 6

    tab.click("Later weeks")
    expect tab.texts(css(".day time"))[0] == "Mon Apr 12" and initials(tab) == "DDDDDSSSSSDDDDD"
  })
}

test "a day can't be moved once it has passed, too far ahead, or to strangers" with scenarios {
  at_school(elm => {
    for (child_id, day, refusal) in [
      (elm.mia, "2027-02-28", "That day has already passed."),
      (elm.mia, "2028-03-02", "Choose a day within the next year."),
      (elm.leo, "2027-03-01", "Leo no longer lives in that household."),
    ] {
      moving = Server.rota.move_days(child_id, [date(day)], elm.stone)
      expect elm.office.send(moving) fails e and e.message == refusal
    }
  })
}

test "a moved day and a bar survive a change of class" with scenarios {
  at_school(elm => {
    elm.office.send(Server.rota.move_days(elm.mia, [date("2027-03-01")], elm.stone))
    elm.office.send(Server.bars.add(elm.mia, BarDetails { name: "Rick Vane" }))
    edit_child(elm.office, elm.mia, it => { it.class_name = "Owls" })

    mia = copy elm.office.send(Server.children.list())[0]
    expect (mia.class_name, mia.today_with, mia.barred) == ("Owls", "Stone home", "Rick Vane")
  })
}

test "moving the current week moves just what's left of it" with scenarios, test_tabs {
  at_school(elm => {
    wait(48h)
    tab = elm.office.open_tab("/children/{elm.mia}")
    expect tab.is_disabled("Mar 2: Diaz home")
    tab.click("Move the week of Mar 1")
    tab.click("Give the week to Stone home")
    tab.click("Move")
    expect initials(tab) == "DDSSSSSSSSDDDDD"
  })
}

test "a day that's given to the household that has it stays moved, until it's put back"
    with scenarios, test_tabs {
  at_school(elm => {
    tab = elm.office.open_tab("/children/{elm.mia}")
    tab.click("Mar 3: Diaz home")
    tab.click("Keep it with Diaz home")
    expect initials(tab) == "DDDDDSSSSSDDDDD" and tab.texts(css(".moved time")) == ["Wed Mar 3"]

    tab.click("Move the week of Mar 8")
    tab.click("Give the week to Diaz home")
    tab.click("Move")
    tab.click("Mar 9: Diaz home")
    tab.click("Put back on schedule")
    expect initials(tab) == "DDDDDDSDDDDDDDD" and tab.count(css(".day.moved")) == 5

    tab.click("Move the week of Mar 8")
    tab.click("Put the week back on schedule")
    tab.click("Put back")
    expect initials(tab) == "DDDDDSSSSSDDDDD" and tab.texts(css(".moved time")) == ["Wed Mar 3"]

    // The calendar doesn't draw the weekend, which went back too.
    expect elm.office.send(Server.rota.show(elm.mia, none)).weeks[1].moved.is_empty()
  })
}

test "a day can't be put back once it has passed" with scenarios {
  at_school(elm => {
    (monday, tuesday) = (date("2027-03-01"), date("2027-03-02"))
    elm.office.send(Server.rota.move_days(elm.mia, [monday, tuesday], elm.stone))
    wait(24h)
    expect elm.office.send(Server.rota.put_back(elm.mia, [tuesday, monday])) fails e
      and e.message == "That day has already passed."

    week = copy elm.office.send(Server.rota.show(elm.mia, none)).weeks[0]
    expect week.days[0].is_moved and week.moved == [tuesday]
  })
}
