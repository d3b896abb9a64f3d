import calls { Edit }
import test_tabs { BrowserTab, css }
import server/scenarios { wait }
import ./bars { BarDetails }
import ./children { Details }
import ./custody { date }
import ./elm_row { at_school }

// The initial of each day's household, for the first three weeks that are shown.
fn initials(tab: BrowserTab) -> Text {
  tab.texts(css(".day strong"))[..15].map(name => Text(name.first_bytes(1))).join("")
}

test "the office moves a day, and then a whole week" with scenarios, test_tabs {
  at_school(school => {
    tab = school.office.open_tab("/children/{school.mia}")
    expect initials(tab) == "DDDDDSSSSSDDDDD"
    tab.click("Mar 3: Diaz home")
    tab.click("Move")
    expect initials(tab) == "DDSDDSSSSSDDDDD" and tab.count(css(".day.moved")) == 1
    tab.click("Move the week of Mar 8")
    tab.click("Give the week to Diaz home")
    tab.click("Move")
    expect initials(tab) == "DDSDDDDDDDDDDDD" and tab.count(css(".day.moved")) == 6

    tab.click("Later weeks")
    expect tab.texts(css(".day time"))[0] == "Mon Apr 12" and initials(tab) == "DDDDDSSSSSDDDDD"
  })
}

test "a day can't be moved once it has passed, too far ahead, or to strangers" with scenarios {
  at_school(school => {
    for (child_id, day, refusal) in [
      (school.mia, "2027-02-28", "That day has already passed."),
      (school.mia, "2028-03-02", "Choose a day within the next year."),
      (school.leo, "2027-03-01", "Leo no longer lives in that household."),
    ] {
      moving = Server.rota.move_days(child_id, [date(day)], school.stone)
      expect school.office.send(moving) fails e and e.message == refusal
    }
  })
}

test "a moved day and a bar survive a change of class" with scenarios {
  at_school(school => {
    school.office.send(Server.rota.move_days(school.mia, [date("2027-03-01")], school.stone))
    school.office.send(Server.bars.add(school.mia, BarDetails { name: "Rick Vane" }))
    seen = school.office.send(Server.children.one(school.mia)).details
    _ = school.office.send(Server.children.update(school.mia, Edit.of(seen, Details {
      ..seen,
      class_name: "Owls",
    })))

    mia = copy school.office.send(Server.children.list())[0]
    expect (mia.class_name, mia.today_with, mia.barred) == ("Owls", "Stone home", "Rick Vane")
  })
}

test "moving the current week moves just what's left of it" with scenarios, test_tabs {
  at_school(school => {
    wait(48h)
    tab = school.office.open_tab("/children/{school.mia}")
    expect tab.is_disabled("Mar 2: Diaz home")
    tab.click("Move the week of Mar 1")
    tab.click("Give the week to Stone home")
    tab.click("Move")
    expect initials(tab) == "DDSSSSSSSSDDDDD"
  })
}

test "a day that's given to the household that has it stays moved, until it's put back"
    with scenarios, test_tabs {
  at_school(school => {
    tab = school.office.open_tab("/children/{school.mia}")
    tab.click("Mar 3: Diaz home")
    tab.click("Keep it with Diaz home")
    expect initials(tab) == "DDDDDSSSSSDDDDD" and tab.texts(css(".moved time")) == ["Wed Mar 3"]

    tab.click("Move the week of Mar 8")
    tab.click("Give the week to Diaz home")
    tab.click("Move")
    tab.click("Mar 9: Diaz home")
    tab.click("Put back on schedule")
    expect initials(tab) == "DDDDDDSDDDDDDDD" and tab.count(css(".day.moved")) == 5

    tab.click("Move the week of Mar 8")
    tab.click("Put the week back on schedule")
    tab.click("Put back")
    expect initials(tab) == "DDDDDSSSSSDDDDD" and tab.texts(css(".moved time")) == ["Wed Mar 3"]

    // The calendar doesn't draw the weekend, which went back too.
    expect school.office.send(Server.rota.show(school.mia, none)).weeks[1].moved.is_empty()
  })
}

test "a day can't be put back once it has passed" with scenarios {
  at_school(school => {
    (monday, tuesday) = (date("2027-03-01"), date("2027-03-02"))
    school.office.send(Server.rota.move_days(school.mia, [monday, tuesday], school.stone))
    wait(24h)
    expect school.office.send(Server.rota.put_back(school.mia, [tuesday, monday])) fails e
      and e.message == "That day has already passed."

    week = copy school.office.send(Server.rota.show(school.mia, none)).weeks[0]
    expect week.days[0].is_moved and week.moved == [tuesday]
  })
}
