import calls { ExportCall }
import test_tabs { css }
import server/scenarios { TestClient }
import ./account { signed_in }
import ./main { play }

pub fn setting_zone(office: TestClient, time_zone: Str) -> ExportCall<Details?> {
  seen = office.send(Server.school.details())
  Server.school.save(Edit.of(seen, some(Details { name: "Elm Row", time_zone })))
}

test "the office names the school, and its time zone decides what today is"
    with scenarios, test_tabs {
  play(() => {
    office = signed_in("admin")
    expect "{office.send(Server.account.me()).today}" == "2027-03-01"
    tab = office.open_tab("/account")
    tab.click("Set up the school")
    tab.type("School name", "Kailua Elementary")
    tab.type("Time zone", "Pacific/Honolulu")
    tab.click("Save")
    expect tab.texts(css(".brand")) == ["Kailua Elementary"]
    expect not tab.is_visible("Set up the school")

    // It's 09:00 on Monday in UTC, and still Sunday evening in Hawaii.
    expect "{office.send(Server.account.me()).today}" == "2027-02-28"
  })
}

test "a time zone that doesn't exist is refused" with scenarios {
  play(() => {
    change = Edit.of(none, some(Details { name: "Elm Row", time_zone: "Mars/Olympus" }))
    expect signed_in("admin").send(Server.school.save(change)) fails e
      and e.message == "Choose a time zone from the list."
  })
}
