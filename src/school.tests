import calls
import tasks
import test_tabs { css }
import server/scenarios { becomes_true, wait }
import ./account
import ./children
import ./contacts { NewContact }
import ./custody { date }
import ./day_log
import ./elm_row { ElmRow, at_school }
import ./gate
import ./gate_notes
import ./guardians
import ./handovers
import ./households
import ./main { play }
import ./scene_steps { child_day, child_details, invited, releasing, setting_zone, signed_in }

test "the office names the school, and its time zone decides what today is"
    with scenarios, test_tabs {
  play(() => {
    office = signed_in("admin")
    expect "{office.send(Server.account.me()).today}" == "2027-03-01"
    tab = office.open_tab("/account")
    tab.click("Set up the school")
    tab.type("School name", "Kailua Elementary")
    tab.type("Time zone", "Pacific/Honolulu")
    tab.click("Save")
    expect tab.texts(css(".brand")) == ["Kailua Elementary"]
    expect not tab.is_visible("Set up the school")

    // It's 09:00 on Monday in UTC, and still Sunday evening in Hawaii.
    expect "{office.send(Server.account.me()).today}" == "2027-02-28"
  })
}

test "a time zone that doesn't exist is refused" with scenarios {
  play(() => {
    change = Edit.of(none, some(Details { name: "Elm Row", time_zone: "Mars/Olympus" }))
    expect signed_in("admin").send(Server.school.save(change)) fails e
      and e.message == "Choose a time zone from the list."
  })
}

// ## Changing the zone

type Record = handover | absence | refusal | note

fn record(elm: ElmRow, kind: Record, day: Str) {
  leo = child_day(elm.leo, day)
  elm.tess.send(match kind {
    :handover => releasing(elm.leo, elm.diaz, day: day)
    :absence => Server.handovers.mark_absent(leo)
    :refusal => Server.gate_notes.turn_away(leo, "Pat Doe")
    :note => Server.gate_notes.add(leo, "Has a cold.")
  })
}

test "a wrong zone isn't put right until yesterday's record can't count as today's" with scenarios {
  kind = each(Record.all)
  at_school(elm => {
    wait(16h + 5m)  // It's 01:05 on March 2, and 3:05 PM on March 1 in Honolulu.
    record(elm, kind, "2027-03-02")
    for at, pause in [0h, 17h, 7h] {
      wait(pause)
      expect elm.office.send(setting_zone(elm.office, "Pacific/Honolulu")) fails e
        and e.kind is :invalid

      renamed = some(Details { name: "School {at}", time_zone: "UTC" })
      _ = elm.office.send(
        Server.school.save(Edit.of(elm.office.send(Server.school.details()), renamed))
      )
      expect elm.office.send(Server.school.details()) == renamed
    }

    wait(17h)
    _ = elm.office.send(setting_zone(elm.office, "Pacific/Honolulu"))
    expect elm.tess.send(Server.gate.card(elm.leo)).status is :waiting
    expect elm.office.send(Server.day_log.show(none)).entries.is_empty()
  })
}

test "the zone can be changed until something is recorded, and again the next morning"
    with scenarios, test_tabs {
  at_school(elm => {
    for time_zone in ["Europe/Paris", "UTC"] {
      _ = elm.office.send(setting_zone(elm.office, time_zone))
    }

    record(elm, :handover, "2027-03-01")
    tab = elm.office.open_tab("/school")
    tab.type("Time zone", "Europe/Paris")
    tab.click("Save")
    expect tab.screen()
      .contains("Try on a day before anything is recorded, or after a day with no pickups.")
    expect elm.office.send(Server.school.details())?.time_zone == "UTC"
    tab.close()

    wait(22h)
    _ = elm.office.send(setting_zone(elm.office, "Europe/Paris"))
  })
}

test "a refused zone doesn't rename the school, and an absence that's taken back doesn't count"
    with scenarios {
  at_school(elm => {
    record(elm, :absence, "2027-03-01")
    at_first = elm.office.send(Server.school.details())
    in_paris = some(Details { name: "Oak Lane", time_zone: "Europe/Paris" })
    saving = Server.school.save(Edit.of(at_first, in_paris))
    expect elm.office.send(saving) fails e and e.message.contains("can't be changed")
    expect elm.office.send(Server.school.details()) == at_first

    elm.tess.send(Server.handovers.mark_present(child_day(elm.leo)))
    expect elm.office.send(Server.day_log.show(none)).entries.is_empty()
    _ = elm.office.send(saving)
    expect elm.office.send(Server.school.details()) == in_paris
  })
}

// At 09:00 in UTC it's 23:00 in Kiritimati, where the next day is only an hour away.
test "a new time zone can't bring midnight into the afternoon" with scenarios {
  at_school(elm => {
    elm.tess.send(releasing(elm.mia, elm.diaz))
    moving = setting_zone(elm.office, "Pacific/Kiritimati")
    expect elm.office.send(moving) fails e and e.message.contains("can't be changed")
    wait(90m)
    expect elm.tess.send(releasing(elm.mia, elm.diaz, day: "2027-03-02")) fails e
      and e.message.contains("for another day")

    wait(24h)
    _ = elm.office.send(moving)
  })
}

test "a new time zone can't start the afternoon over" with scenarios {
  at_school(elm => {
    elm.tess.send(releasing(elm.mia, elm.diaz))
    for time_zone in ["Pacific/Honolulu", "Europe/Paris"] {
      expect elm.office.send(setting_zone(elm.office, time_zone)) fails e
        and e.message.contains("can't be changed")
    }
  })
}

// In Honolulu it's still Sunday, so Monday's handover can only be saved before the change.
test "of a handover and a change of zone that arrive together, only one is saved" with scenarios {
  at_school(elm => {
    moving = setting_zone(elm.office, "Pacific/Honolulu")
    simulate(only: [], () => {
      statuses = tasks.map_index(2, i => {
        reply = if i == 0 {
          elm.office.post_call(moving)
        } else {
          elm.tess.post_call(releasing(elm.leo, elm.diaz))
        }

        reply.status()
      })

      expect statuses.sorted() == [200, 400]
    })
  })
}

// ## Before there's a zone

test "nothing is recorded at the gate until the school has a time zone" with scenarios, test_tabs {
  play(() => {
    (office, tess) = (signed_in("admin"), invited("tess", :teacher).0)
    diaz = office.send(Server.households.add("Diaz home"))
    office.send(Server.guardians.add(diaz, NewContact { name: "Ana Diaz" }, none))
    leo = office.send(Server.children.add(child_details("Leo", "Wrens", diaz)))

    // It's now 15:00 on Monday in Honolulu, and Tuesday in UTC.
    wait(16h)
    for day in ["2027-03-02", "2027-03-01"] {
      shown = child_day(leo, day)
      for pressing in [
        releasing(leo, diaz, day: day),
        Server.handovers.mark_absent(shown),
        Server.gate_notes.turn_away(shown, "Pat Doe"),
        Server.gate_notes.add(shown, "Has a cold."),
      ] {
        expect tess.send(pressing) fails e and e.message.contains("has a time zone")
      }

      expect office.send(Server.day_log.show(shown.day)).entries.is_empty()
    }

    expect tess.send(Server.gate.card(leo)) fails e and e.message.contains("has a time zone")
    (teachers, tab) = (tess.open_tab("/gate"), office.open_tab("/gate"))
    closed = "The gate is closed until the school has a time zone, which decides what today is."
    expect teachers.texts(css(".alert")) == ["{closed} Ask the office to set it."]
    expect teachers.count(css(".tile, .empty")) == 0 and not teachers.screen().contains("March")
    expect tab.texts(css(".alert")) == ["{closed} Set the time zone"]
    tab.click("Set the time zone")
    tab.type("School name", "Kailua Elementary")
    tab.type("Time zone", "Pacific/Honolulu")
    tab.click("Save")
    expect becomes_true(3s, () => teachers.texts(css(".tile h2")) == ["Leo"])

    tess.send(releasing(leo, diaz, day: "2027-03-01"))
    expect office.send(Server.day_log.show(date("2027-03-01"))).entries
        .map(it => (it.time.hour, it.details))
      == [(15, "Ana Diaz (guardian)")]

    teachers.close()
    tab.close()
    wait(24h)
    expect tess.send(Server.gate.card(leo)).status is :waiting
    tess.send(releasing(leo, diaz, day: "2027-03-02"))
  })
}
