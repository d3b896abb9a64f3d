import calls
import tasks
import test_tabs { BrowserTab, css }
import server/scenarios { Reply, TestClient, kill, move_clock, start, wait }
import ./bars
import ./children { Details }
import ./custody { date }
import ./day_log
import ./elm_row { ElmRow, at_school }
import ./family
import ./gate
import ./households
import ./passes
import ./scene_steps { add_helper, edit_child, give_job, invited, releasing, reschedule, signed_in }

// Each week is written from Monday to Friday, with D for Diaz and S for Stone.
fn saving(elm: ElmRow, from: Str, weeks: [Str]) -> Change {
  :save(
    date(from),
    weeks.map(week => week.bytes.map(initial => match initial {
      'D' => elm.diaz
      'S' => elm.stone
      else => ""
    })),
  )
}

fn cancelling(from: Str) -> Change { :cancel(date(from)) }

fn previewed(elm: ElmRow, change: Change) -> Preview {
  elm.office.send(Server.schedules.preview(elm.mia, change))
}

fn confirmed(by: TestClient, shown: Preview, may_replace: Bool = false) -> Reply {
  by.post_call(Server.schedules.confirm(Seen.of(shown.proposal), may_replace))
}

fn is_out_of_date(reply: Reply) -> Bool {
  reply.status() == 400 and reply.text_at("code") == "changed_elsewhere"
}

fn make(elm: ElmRow, change: Change) { reschedule(elm.office, elm.mia, change) }

fn initials(weeks: [RotaWeek], households: [HouseholdName]) -> List<Text> {
  weeks.map(week => week.days.map(day => households[Int(day.side)].name.first_bytes(1)).join(""))
}

// Mia's weeks on the office's calendar, beginning with the one that has `from`.
fn weeks_from(elm: ElmRow, from: Str, count: Int) -> List<Text> {
  weeks = elm.office.send(Server.rota.show(elm.mia, date(from))).weeks
  initials(weeks[..count], elm.office.send(Server.children.one(elm.mia)).households)
}

// All that's saved about Mia's days.
fn saved(elm: ElmRow) -> Custody {
  previewed(elm, :save(date("2027-03-01"), [List.filled(5, copy elm.diaz)])).proposal.custody
}

// Everyone signs in again, since this can outlast a session.
fn days_later(elm: ElmRow, count: Int) -> ElmRow {
  move_clock(24h * count)
  ElmRow { ..elm, office: signed_in("admin"), tess: signed_in("tess"), ana: signed_in("ana") }
}

fn problems(guardian: TestClient) -> List<helpers.Problem?> {
  guardian.send(Server.helpers.list()).helpers.flat_map(it => it.passes.map(pass => pass.problem))
}

test "2-2-3 starts on a Wednesday, and keeps its rhythm over New Year" with scenarios {
  at_school(elm => {
    shown = previewed(elm, saving(elm, "2027-03-10", ["DDSSD", "SSDDS"]))
    expect initials(shown.weeks, shown.households)
      == ["SSSSD", "SSDDS", "DDSSD", "SSDDS", "DDSSD", "SSDDS"]
    expect weeks_from(elm, "2027-03-08", 1) == ["SSSSS"]

    expect confirmed(elm.office, shown).status() == 200
    expect weeks_from(elm, "2027-03-01", 4) == ["DDDDD", "SSSSD", "SSDDS", "DDSSD"]
    expect weeks_from(elm, "2027-12-27", 2) == ["DDSSD", "SSDDS"]
    for count in [12, 1] {
      expect days_later(elm, count).tess.send(Server.gate.card(elm.mia)).household == "Diaz home"
    }
  })
}

test "cancelling a schedule brings back the days and passes before the next one" with scenarios {
  at_school(elm => {
    otto = add_helper(elm.ana, "Otto")
    elm.ana.send(Server.passes.give_once(otto, [elm.mia], date("2027-03-16")))
    make(elm, saving(elm, "2027-03-15", ["SSSSS"]))
    make(elm, saving(elm, "2027-04-05", ["DDDDD"]))
    expect weeks_from(elm, "2027-03-15", 4) == ["SSSSS", "SSSSS", "SSSSS", "DDDDD"]
    expect problems(elm.ana) == [some(:day_moved)]

    make(elm, cancelling("2027-03-15"))
    expect weeks_from(elm, "2027-03-15", 4) == ["DDDDD", "SSSSS", "DDDDD", "DDDDD"]
    expect problems(elm.ana) == [none]

    on_april_5 = previewed(days_later(elm, 35), cancelling("2027-04-05"))
    april_6 = days_later(elm, 1)
    expect confirmed(april_6.office, on_april_5).contains("start date has passed")
    expect weeks_from(april_6, "2027-04-19", 1) == ["DDDDD"]
  })
}

test "a week that was given to the household that had it beats a schedule" with scenarios {
  at_school(elm => {
    week = days.whole_week(date("2027-03-15"))
    elm.office.send(Server.rota.move_days(elm.mia, week, elm.diaz))
    make(elm, saving(elm, "2027-03-08", ["SSSSS"]))
    expect weeks_from(elm, "2027-03-15", 3) == ["DDDDD", "SSSSS", "SSSSS"]
    expect week.all(day => saved(elm).household_on(day) == elm.diaz)
    expect elm.office.send(Server.rota.show(elm.mia, none)).weeks[2].days.all(it => it.is_moved)

    elm.office.send(Server.rota.put_back(elm.mia, [date("2027-03-16")]))
    expect weeks_from(elm, "2027-03-15", 1) == ["DSDDD"]
  })
}

test "a handover stands when a schedule takes its day" with scenarios {
  at_school(elm => {
    elm.tess.send(releasing(elm.mia, elm.diaz))
    log = elm.office.send(Server.day_log.show(none))
    make(elm, saving(elm, "2027-03-01", ["SSSSS"]))
    expect elm.tess.send(Server.gate.card(elm.mia)).status is :collected(it)
      and it.collector == "Ana Diaz"
    expect elm.office.send(Server.day_log.show(none)) == log
    expect elm.tess.post_call(releasing(elm.mia, elm.stone)).contains("already been handed over")
    expect elm.ben.send(Server.family.overview(none)).children[0].whereabouts is :left(departure)
      and departure.time.hour == 9
      and departure.collector is none

    days_later(elm, 1).tess.send(releasing(elm.mia, elm.stone, day: "2027-03-02"))
  })
}

test "schedules outlast every edit but a change of households" with scenarios {
  at_school(elm => {
    make(elm, saving(elm, "2027-03-10", ["DDSSD", "SSDDS"]))
    before = weeks_from(elm, "2027-03-01", 6)
    edit_child(elm.office, elm.mia, it => { it.class_name = "Owls" })
    expect weeks_from(elm, "2027-03-01", 6) == before
    edit_child(elm.office, elm.mia, it => {
      it = Details { ..it, first: elm.stone, second: elm.diaz }
    })

    expect weeks_from(elm, "2027-03-01", 6) == before

    cole = elm.office.send(Server.households.add("Cole home"))
    weeks = custody.alternating(:second, date("2027-03-01"))
    edit_child(elm.office, elm.mia, it => { it = Details { ..it, first: cole, weeks } })
    expect saved(elm).schedules.is_empty()
    expect weeks_from(elm, "2027-03-01", 3) == ["DDDDD", "CCCCC", "DDDDD"]
  })
}

// Tries the preview, and then the save without one.
fn refusal(by: TestClient, proposal: Proposal) -> (Int, Text) {
  replies = [
    by.post_call(Server.schedules.preview(proposal.child_id, proposal.change)),
    by.post_call(Server.schedules.confirm(Seen.of(proposal), true)),
  ]

  expect replies[0].status() == replies[1].status()
  (replies[1].status(), replies[1].text_at("message"))
}

test "a schedule needs a start within a year, one to four whole weeks, and two households"
    with scenarios {
  at_school(elm => {
    make(elm, saving(elm, "2028-03-01", ["SSSSS"]))
    before = saved(elm)
    no_household = "Give each of Monday to Friday to one of Mia's households."
    for (change, why) in [
      (saving(elm, "2027-02-28", ["SSSSS"]), "That day has already passed."),
      (saving(elm, "2028-03-02", ["SSSSS"]), "Choose a day within the next year."),
      (saving(elm, "2027-03-08", []), "A cycle has one to four weeks."),
      (saving(elm, "2027-03-08", ["SSSSS"; 5]), "A cycle has one to four weeks."),
      (saving(elm, "2027-03-08", ["SSSSS", "SS-SS"]), no_household),
      (saving(elm, "2027-03-08", ["SSSS"]), no_household),
      (saving(elm, "2027-03-08", ["SSSSSS"]), no_household),
    ] {
      expect refusal(elm.office, Proposal { child_id: elm.mia, change, custody: before })
        == (400, why)
    }

    unknown = Proposal { child_id: elm.mia, change: cancelling("2027-03-08"), custody: before }
    expect refusal(elm.office, unknown) == (404, "That schedule is no longer there.")

    change = saving(elm, "2027-03-08", ["DDDDD"])
    expect refusal(elm.office, Proposal {
      child_id: elm.leo,
      change,
      custody: Custody { first: elm.diaz },
    }) == (400, "Leo has one household, so every day is theirs.")

    expect saved(elm) == before
  })
}

test "with ten schedules to come, one can be replaced or start today, but no more can come"
    with scenarios {
  at_school(elm => {
    for day in 10..20 { make(elm, saving(elm, "2027-03-{day}", ["SSSSS"; 4])) }
    (change, before) = (saving(elm, "2027-03-02", ["DDDDD"]), saved(elm))
    expect refusal(elm.office, Proposal { child_id: elm.mia, change, custody: before })
      == (400, "Mia has 10 schedules to come. Cancel one first.")
    expect saved(elm) == before

    replacement = previewed(elm, saving(elm, "2027-03-19", ["DDDDD"]))
    expect confirmed(elm.office, replacement, may_replace: true).status() == 200
    make(elm, saving(elm, "2027-03-01", ["SSDSS"]))
    expect weeks_from(elm, "2027-03-01", 4) == ["SSDSS", "SSSSS", "SSSSD", "DDDDD"]
    make(elm, cancelling("2027-03-01"))
    expect weeks_from(elm, "2027-03-01", 1) == ["DDDDD"]
  })
}

test "only the office previews, saves or cancels, and never for its own family" with scenarios {
  at_school(elm => {
    make(elm, saving(elm, "2027-03-15", ["SSSSS"]))
    ben = give_job(elm.office, "ben", :office)
    before = saved(elm)
    for caller in [elm.tess, elm.ana, ben] {
      for change in [saving(elm, "2027-03-08", ["DDDDD"]), cancelling("2027-03-15")] {
        expect refusal(caller, Proposal { child_id: elm.mia, change, custody: before }).0 == 403
      }
    }

    expect saved(elm) == before
  })
}

test "the second of two previews is refused, and then replaces the first" with scenarios {
  at_school(elm => {
    (olive, change) = (invited("olive", :office).0, saving(elm, "2027-03-15", ["DDSDD"]))
    stale = olive.send(Server.schedules.preview(elm.mia, change))
    make(elm, saving(elm, "2027-03-15", ["SSSSS"]))
    expect confirmed(olive, stale, may_replace: true).contains("changed since that preview")

    fresh = olive.send(Server.schedules.preview(elm.mia, change))
    expect fresh.is_replacing and confirmed(olive, fresh).contains("Confirm that this replaces")
    expect weeks_from(elm, "2027-03-15", 1) == ["SSSSS"]

    expect confirmed(olive, fresh, may_replace: true).status() == 200
    for _ in 0..2 {
      expect saved(elm).schedules.size == 1
      expect weeks_from(elm, "2027-03-15", 2) == ["DDSDD", "DDSDD"]
      kill()
      start([])
    }
  })
}

test "a preview is out of date once a day moves or a household changes, but not the class"
    with scenarios {
  meanwhile = each("move", "household", "class")
  at_school(elm => {
    make(elm, saving(elm, "2027-03-15", ["SSSSS"]))
    shown = previewed(elm, each(cancelling("2027-03-15"), saving(elm, "2027-03-08", ["DDDDD"])))
    match meanwhile {
      "move" => elm.office.send(Server.rota.move_days(elm.mia, [date("2028-01-01")], elm.diaz))
      "household" => edit_child(elm.office, elm.mia, it => { it.second = none })
      else => edit_child(elm.office, elm.mia, it => { it.class_name = "Owls" })
    }

    reply = confirmed(elm.office, shown)
    expect if meanwhile == "class" { reply.status() == 200 } else { is_out_of_date(reply) }
  })
}

test "of three previews that are confirmed together, exactly one is saved" with scenarios {
  at_school(elm => {
    weeks: [Str] = ["SSSSS", "DDSDD", "SDSDS"]
    shown = weeks.map(week => previewed(elm, saving(elm, "2027-03-15", [week])))
    simulate(only: [], () => {
      replies = tasks.map_index(3, i => confirmed(elm.office, shown[i], may_replace: true))
      winner = replies.find_where(reply => reply.status() == 200) else panic("none was saved")
      expect replies.count(is_out_of_date) == 2
      expect weeks_from(elm, "2027-03-15", 1) == [weeks[winner]]
    })
  })
}

test "a preview names each one-day pass that would stop counting, however far ahead"
    with scenarios {
  at_school(elm => {
    (otto, rick, june) =
      (add_helper(elm.ana, "Otto"), add_helper(elm.ana, "Rick Vane"), add_helper(elm.ben, "June"))
    for day in ["2028-02-28", "2027-03-01", "2027-03-02", "2027-03-06"] {
      elm.ana.send(Server.passes.give_once(otto, [elm.mia, elm.leo], date(day)))
    }

    elm.ben.send(Server.passes.give_once(june, [elm.mia], date("2027-03-09")))

    // Rick's doesn't count as it is.
    elm.ana.send(Server.passes.give_once(rick, [elm.mia], date("2027-03-01")))
    elm.office.send(Server.bars.add(elm.mia, bars.BarDetails { name: "Rick Vane" }))
    expect lost(previewed(elm, saving(elm, "2027-03-01", ["SDSSS"]))) == [
      "Otto, Diaz home, 2027-03-01",
      "Otto, Diaz home, 2027-03-06",
      "June, Stone home, 2027-03-09",
      "Otto, Diaz home, 2028-02-28",
    ]

    make(elm, saving(elm, "2027-03-01", ["SSSSS"]))
    elm.ben.send(Server.passes.give_once(june, [elm.mia], date("2027-03-03")))
    expect lost(previewed(elm, cancelling("2027-03-01"))) == ["June, Stone home, 2027-03-03"]
  })
}

fn lost(shown: Preview) -> List<Text> {
  shown.lost_passes.map(pass => "{pass.helper}, {pass.household}, {pass.date}")
}

// ## What guardians are told

test "each guardian is told when the next schedule starts, unless they're barred"
    with scenarios, test_tabs {
  at_school(elm => {
    make(elm, saving(elm, "2027-04-05", ["SSSSS"]))
    make(elm, saving(elm, "2027-03-10", ["DDSSD", "SSDDS"]))
    make(elm, saving(elm, "2027-03-01", ["DDDDD"]))
    (ana, ben) = (elm.ana.open_tab("/family"), elm.ben.open_tab("/family"))
    for tab in [ana, ben] {
      expect tab.texts(css(".next-schedule"))
        == ["A new schedule starts on Wednesday, March 10, 2027."]
    }

    elm.office.send(Server.bars.add(elm.mia, bars.BarDetails { name: "Ben Stone" }))
    wait(3s)
    expect ana.count(css(".next-schedule")) == 1 and ben.count(css(".next-schedule")) == 0
    expect not elm.ben.post_call(Server.family.overview(none)).contains("2027-03-10")
  })
}

test "a weekly pass says when it falls on none of the household's days" with scenarios, test_tabs {
  at_school(elm => {
    (rosa, otto) = (add_helper(elm.ana, "Rosa"), add_helper(elm.ana, "Otto"))
    elm.ana.send(Server.passes.give_weekly(rosa, [elm.mia], [3]))
    for day in ["2027-03-03", "2027-03-04"] {
      elm.ana.send(Server.passes.give_once(otto, [elm.mia], date(day)))
    }

    shown = previewed(elm, saving(elm, "2027-03-01", ["DDSDD"]))
    expect lost(shown) == ["Otto, Diaz home, 2027-03-03"]
    expect confirmed(elm.office, shown).status() == 200
    tab = elm.ana.open_tab("/helpers")
    expect tab.texts(css(".passes .badge"))
      == ["Falls on none of this household's days", "Other household's day"]

    elm.office.send(Server.rota.move_days(elm.mia, [date("2027-03-17")], elm.diaz))
    wait(3s)
    expect tab.texts(css(".passes .badge")) == ["Other household's day"]
    tab.close()

    card = days_later(elm, 2).tess.send(Server.gate.card(elm.mia))
    expect card.allowed.map(it => it.contact.name) == ["Ben Stone"]
    expect card.refused.map(it => it.contact.name) == ["Ana Diaz", "Rosa", "Otto"]
    expect card.refused.all(it => it.reason == "Today belongs to the other household.")
    days_later(elm, 14).tess.send(releasing(elm.mia, elm.diaz, rosa, day: "2027-03-17"))
  })
}

// 2028-03-01, a Wednesday, is 366 days ahead.
test "such a pass can be given, and the warning looks just 366 days ahead" with scenarios {
  at_school(elm => {
    make(elm, saving(elm, "2027-03-01", ["SSSSS"]))
    make(elm, saving(elm, "2028-03-01", ["DDDDD"]))
    elm.ana.send(Server.passes.give_weekly(add_helper(elm.ana, "Rosa"), [elm.mia], [3, 4]))
    expect problems(elm.ana) == [none, some(:none_of_their_days)]
    expect problems(days_later(elm, 1).ana) == [none, none]
  })
}

// ## The child's screen

fn choose_day(tab: BrowserTab, day: Str, household: Str) {
  tab.click(css("[aria-label='{day}'] label", text: household))
}

fn draw_up(by: TestClient, elm: ElmRow, from: Str) -> BrowserTab {
  tab = by.open_tab("/children/{elm.mia}")
  tab.click("New schedule")
  tab.type("Start date", from)
  tab
}

fn chosen_days(tab: BrowserTab) -> Text {
  tab.texts(css(".week-fields label:has(:checked)")).map(name => name.first_bytes(1)).join("")
}

fn previewed_weeks(tab: BrowserTab) -> List<Text> {
  names = tab.texts(css(".preview .day strong"))
  names.chunks(5).map(week => week.map(name => name.first_bytes(1)).join(""))
}

test "the child's screen lists the schedule in force, and those to come" with scenarios, test_tabs {
  at_school(elm => {
    make(elm, saving(elm, "2027-04-05", ["SSSSS"]))
    make(elm, saving(elm, "2027-03-10", ["DDSSD", "SSDDS"]))
    tab = elm.office.open_tab("/children/{elm.mia}")
    expect tab.texts(css(".schedules strong"))
      == ["In force", "From Wednesday, March 10, 2027", "From Monday, April 5, 2027"]
    expect tab.texts(css(".cycle dt"))
      == ["Week 1 (now)", "Week 2", "Week 1", "Week 2", "Every week"]
    expect tab.texts(css(".cycle span")) == [
      "Diaz home: all week", "Stone home: all week",
      "Diaz home: Mon, Tue, Fri", "Stone home: Wed, Thu",
      "Diaz home: Wed, Thu", "Stone home: Mon, Tue, Fri",
      "Stone home: all week",
    ]

    expect tab.count(css(".schedules button")) == 2
    tab.visit("/children/{elm.leo}")
    expect not tab.is_visible("Schedules")
    tab.close()

    later = days_later(elm, 14).office.open_tab("/children/{elm.mia}")
    expect later.texts(css(".schedules strong"))
      == ["In force since Mar 10, 2027", "From Monday, April 5, 2027"]
    expect later.texts(css(".cycle dt")) == ["Week 1", "Week 2 (now)", "Every week"]
    expect later.count(css(".schedules button")) == 1
  })
}

test "the office sees the days and the passes before it cancels a schedule"
    with scenarios, test_tabs {
  at_school(elm => {
    make(elm, saving(elm, "2027-03-01", ["SSSSS"]))
    elm.ben.send(
      Server.passes.give_once(add_helper(elm.ben, "June"), [elm.mia], date("2027-03-16"))
    )
    elm.office.send(Server.rota.move_days(elm.mia, [date("2027-03-17")], elm.stone))
    tab = elm.office.open_tab("/children/{elm.mia}")
    tab.click("Cancel the schedule from Mar 1, 2027")
    expect previewed_weeks(tab) == ["DDDDD", "SSSSS", "DDSDD", "SSSSS", "DDDDD", "SSSSS"]
    expect tab.texts(css(".preview .moved time")) == ["Wed Mar 17"]
    expect tab.texts(css(".lost-passes li")) == ["June (Stone home), Mar 16, 2027"]

    tab.click("Cancel the schedule")
    expect tab.count(css("dialog")) == 0 and tab.texts(css(".schedules strong")) == ["In force"]
  })
}

test "a preview says so if a colleague cancels the schedule first" with scenarios, test_tabs {
  at_school(elm => {
    make(elm, saving(elm, "2027-03-15", ["SSSSS"]))
    tab = elm.office.open_tab("/children/{elm.mia}")
    tab.click("Cancel the schedule from Mar 15, 2027")
    make(elm, cancelling("2027-03-15"))
    wait(3s)
    expect tab.texts(css("dialog .alert")) == ["That schedule is no longer there."]
    tab.click("Back")
    expect tab.count(css("dialog")) == 0
  })
}

test "the form offers three starting points, with either household first"
    with scenarios, test_tabs {
  at_school(elm => {
    tab = draw_up(elm.office, elm, "2027-03-10")
    expect tab.texts(css(".week-fields legend"))
      == ["Week 1 · week of Mar 8", "Week 2 · week of Mar 15"]
    for (point, expected) in [
      ("Alternate weeks, Stone home first", "SSSSSDDDDD"),
      ("Alternate weeks, Diaz home first", "DDDDDSSSSS"),
      ("2-2-5-5, Diaz home first", "DDSSDDDSSS"),
      ("2-2-5-5, Stone home first", "SSDDSSSDDD"),
      ("2-2-3, Stone home first", "SSDDSDDSSD"),
      ("2-2-3, Diaz home first", "DDSSDSSDDS"),
    ] {
      tab.type("Starting point", point)
      expect chosen_days(tab) == expected
    }

    tab.click("Preview")
    expect previewed_weeks(tab) == ["SSSSD", "SSDDS", "DDSSD", "SSDDS", "DDSSD", "SSDDS"]
    expect tab.is_visible("No one-day pass would stop counting.")
    expect tab.is_focused(
      css(".preview p", text: "From Wednesday, March 10, 2027, the days would be:")
    )
    tab.click("Save the schedule")
    expect tab.texts(css(".schedules strong")) == ["In force", "From Wednesday, March 10, 2027"]
    expect weeks_from(elm, "2027-03-01", 4) == ["DDDDD", "SSSSD", "SSDDS", "DDSSD"]
  })
}

test "the office makes its own cycle, and can go back from the preview" with scenarios, test_tabs {
  at_school(elm => {
    tab = draw_up(elm.office, elm, "2027-03-01")
    tab.type("Repeats every", "3 weeks")
    choose_day(tab, "Wednesday of week 3", "Stone home")
    expect chosen_days(tab) == "DDDDDSSSSSDDSDD" and tab.value("Starting point") == ""
    tab.click("Preview")
    expect previewed_weeks(tab) == ["DDDDD", "SSSSS", "DDSDD", "DDDDD", "SSSSS", "DDSDD"]

    // A pass that's given now is added to the preview, and doesn't hold up the save.
    elm.ana.send(
      Server.passes.give_once(add_helper(elm.ana, "Otto"), [elm.mia], date("2027-03-17"))
    )
    wait(3s)
    expect tab.texts(css(".lost-passes li")) == ["Otto (Diaz home), Mar 17, 2027"]
    tab.click("Back")
    expect chosen_days(tab) == "DDDDDSSSSSDDSDD" and saved(elm).schedules.is_empty()
    tab.click("Preview")
    elm.ana.send(Server.passes.give_once(2, [elm.mia], date("2027-03-29")))
    wait(3s)
    tab.click("Save the schedule")
    expect weeks_from(elm, "2027-03-15", 3) == ["DDSDD", "DDDDD", "SSSSS"]
  })
}

test "a save after a colleague's is refused and previewed afresh, whether or not the page had heard"
    with scenarios, test_tabs {
  has_heard = each(true, false)
  at_school(elm => {
    tab = draw_up(invited("olive", :office).0, elm, "2027-03-15")
    tab.type("Repeats every", "1 week")
    choose_day(tab, "Wednesday of week 1", "Stone home")
    tab.click("Preview")
    if not has_heard {
      tab.set_network(:lost_request(1))  // The page sends it again in two seconds.
      tab.click("Save the schedule")
    }

    make(elm, saving(elm, "2027-03-15", ["SSSSS"]))
    wait(3s)
    if has_heard { tab.click("Save the schedule") }
    expect tab.has_text(css("dialog"), "changed") and weeks_from(elm, "2027-03-15", 1) == ["SSSSS"]
    wait(1s)
    tab.click("Save the schedule")
    expect tab.is_visible("Confirm that this replaces the other schedule.")
    tab.click("Replace the schedule that already starts on this date")
    tab.click("Save the schedule")
    expect tab.texts(css(".schedules strong")) == ["In force", "From Monday, March 15, 2027"]
    expect weeks_from(elm, "2027-03-15", 2) == ["DDSDD", "DDSDD"]
  })
}

test "the form starts over if a colleague replaces a household" with scenarios, test_tabs {
  at_school(elm => {
    tab = draw_up(elm.office, elm, "2027-03-15")
    tab.click("Preview")
    cole = elm.office.send(Server.households.add("Cole home"))
    edit_child(elm.office, elm.mia, it => {
      it = Details { ..it, second: cole, weeks: :every_week }
    })

    wait(3s)
    expect chosen_days(tab) == "DDDDDCCCCC"
  })
}
