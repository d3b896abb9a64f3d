// What guardians are told when someone is turned away.
import calls { Seen }
import tasks
import test_tabs { BrowserTab, css }
import server/scenarios { TestClient, becomes_true, checkpoint, kill, move_clock, start, wait }
import ./bars { BarDetails }
import ./children
import ./contacts { NewContact }
import ./custody { date }
import ./day_log
import ./elm_row { ElmRow, at_school }
import ./family
import ./gate_notes
import ./guardians
import ./helpers
import ./households
import ./passes
import ./scene_steps {
  add_guardian, add_helper, child_day, child_details, edit_child, give_job, releasing, remove_child,
  setting_zone, signed_in,
}

fn turn_away(elm: ElmRow, child_id: Str, name: Str, day: Str = "2027-03-01") {
  elm.tess.send(Server.gate_notes.turn_away(child_day(child_id, day), name))
}

// Mia's card is the first, and Leo's the second.
fn under_mia(tab: BrowserTab) -> List<Text> { tab.texts(css(".cards > :nth-child(1) .refusal")) }
fn under_leo(tab: BrowserTab) -> List<Text> { tab.texts(css(".cards > :nth-child(2) .refusal")) }

// The tab is closed, since one that's open is slow to wait with.
fn heard_by(guardian: TestClient) -> List<Text> {
  tab = guardian.open_tab("/")
  heard = tab.texts(css(".refusal"))
  tab.close()
  heard
}

const otto_at_305 = "3:05 PM: Otto was turned away. They have no pass for today."

test "a refusal appears under that child on an open screen, and no mail is sent"
    with scenarios, test_tabs {
  at_school(elm => {
    cara = add_guardian(elm.office, elm.diaz, NewContact { name: "Cara" })
    _ = add_helper(elm.ana, "Otto")
    wait(6h + 5m)
    (ana, since) = (elm.ana.open_tab("/"), checkpoint())
    turn_away(elm, elm.leo, "Otto")
    expect becomes_true(3s, () => under_leo(ana) == [otto_at_305])
    expect under_mia(ana).is_empty()
    expect under_leo(cara.open_tab("/")) == [otto_at_305]
    expect heard_by(elm.ben).is_empty()
    wait(1m)
    expect since.outgoing_calls("MAIL ana@example.com").is_empty()
  })
}

test "refusals stay as they were recorded, oldest first, whatever happens next"
    with scenarios, test_tabs {
  at_school(elm => {
    (rosa, otto) = (add_helper(elm.ana, "Rosa"), add_helper(elm.ana, "Otto"))
    for (pause, name) in [(6h + 5m, "Otto"), (5m, "Rosa"), (2m, "Otto")] {
      wait(pause)
      turn_away(elm, elm.leo, name)
    }

    all_three: List<Text> = [
      otto_at_305,
      "3:10 PM: Rosa was turned away. They have no pass for today.",
      "3:12 PM: Otto was turned away. They have no pass for today.",
    ]

    ana = elm.ana.open_tab("/")
    expect under_leo(ana) == all_three
    elm.ana.send(Server.passes.give_once(rosa, [elm.leo], date("2027-03-01")))
    elm.ana.send(Server.helpers.remove(otto))
    elm.tess.send(releasing(elm.leo, elm.diaz, rosa))
    expect becomes_true(3s, () => ana.is_visible("Left school at 3:12 PM with Rosa."))
    expect under_leo(ana) == all_three

    kill()
    start([])
    expect heard_by(elm.ana) == all_three
  })
}

test "a guardian is told who of their own came on the other household's day"
    with scenarios, test_tabs {
  at_school(elm => {
    _ = add_helper(elm.ana, "Rosa")
    wait(168h)
    turn_away(elm, elm.mia, "Rosa", day: "2027-03-08")
    expect under_mia(elm.ana.open_tab("/"))
      == ["9:00 AM: Rosa was turned away. Today belongs to the other household."]
    expect heard_by(elm.ben) == ["9:00 AM: Someone was turned away."]
  })
}

test "a refusal for a bar reads the same once the bar is lifted" with scenarios, test_tabs {
  at_school(elm => {
    _ = add_helper(elm.ana, "Otto")
    bar = BarDetails { name: "Otto", instruction: "Call the police." }
    elm.office.send(Server.bars.add(elm.leo, bar))
    turn_away(elm, elm.leo, "Otto")
    barred: List<Text> = ["9:00 AM: Otto was turned away. The office has barred them."]
    expect under_leo(elm.ana.open_tab("/")) == barred
    elm.office.send(Server.bars.lift(elm.leo, Seen.of(bar)))
    expect under_leo(elm.ana.open_tab("/")) == barred
  })
}

// It's 23:00 on Sunday in Honolulu as the scene begins.
test "a refusal has the school's time, and goes at the school's midnight"
    with scenarios, test_tabs {
  at_school(elm => {
    _ = elm.office.send(setting_zone(elm.office, "Pacific/Honolulu"))
    _ = add_helper(elm.ana, "Otto")
    wait(16h + 5m)
    turn_away(elm, elm.leo, "Otto")
    expect heard_by(elm.ana) == [otto_at_305]

    wait(8h + 54m)
    ana = elm.ana.open_tab("/")
    expect under_leo(ana) == [otto_at_305]
    wait(1m)
    expect becomes_true(3s, () => under_leo(ana).is_empty())
    expect elm.office.send(Server.day_log.show(date("2027-03-01"))).entries.map(it => it.details)
      == ["Otto was turned away. They have no pass for today."]
  })
}

// Sydney's summer time ends at 16:00 UTC on April 3.
test "refusals keep their order when the school's clock is put back" with scenarios, test_tabs {
  at_school(elm => {
    _ = elm.office.send(setting_zone(elm.office, "Australia/Sydney"))
    for pause in [24h * 33 + 6h + 50m, 20m] {
      move_clock(pause)
      mia = child_day(elm.mia, "2027-04-04")
      signed_in("tess").send(Server.gate_notes.turn_away(mia, "Pat Doe"))
    }

    expect heard_by(signed_in("ana"))
      == ["2:50 AM: Someone was turned away.", "2:10 AM: Someone was turned away."]
  })
}

test "both households hear of a refusal at once, until the day ends" with scenarios, test_tabs {
  at_school(elm => {
    (ana, ben) = (elm.ana.open_tab("/"), elm.ben.open_tab("/"))
    turn_away(elm, elm.mia, "Pat Doe")
    for tab in [ana, ben] {
      expect becomes_true(3s, () => under_mia(tab) == ["9:00 AM: Someone was turned away."])
      expect under_leo(tab).is_empty()
      tab.close()
    }

    wait(15h)
    expect under_mia(elm.ana.open_tab("/")).is_empty()
  })
}

test "checking a name shows nothing, and nor does a note that reads like a refusal"
    with scenarios, test_tabs {
  at_school(elm => {
    _ = add_helper(elm.ana, "Otto")
    (ana, tess) = (elm.ana.open_tab("/"), elm.tess.open_tab("/gate/{elm.leo}"))
    (untouched, note) = (ana.screen(), "Otto was turned away. They have no pass for today.")
    tess.type("Their name", "Otto")
    tess.click("Check")
    tess.type("Note for the office", note)
    tess.click("Add note")
    wait(3s)
    expect ana.screen() == untouched
    expect elm.office.send(Server.day_log.show(none)).entries.map(it => (it.event, it.details))
      == [(:note, note)]
  })
}

test "a guardian who is barred from a child doesn't hear of their refusals"
    with scenarios, test_tabs {
  at_school(elm => {
    elm.office.send(Server.bars.add(elm.mia, BarDetails { name: "Ana Diaz" }))
    turn_away(elm, elm.mia, "Pat Doe")
    expect elm.ana.open_tab("/").count(css(".refusal")) == 0
    expect under_mia(elm.ben.open_tab("/")).size == 1
  })
}

test "refusals that arrive together are all shown, in the same order as at the gate"
    with scenarios {
  at_school(elm => {
    leo = child_day(elm.leo)
    for name in ["Pat Doe", "Kit Roe"] { _ = add_helper(elm.ana, name) }
    presses = [(elm.tess, "Pat Doe"), (elm.office, "Pat Doe"), (elm.office, "Kit Roe")]
    simulate(only: [], () => {
      statuses = tasks.map_index(
        3,
        i => presses[i].0.post_call(Server.gate_notes.turn_away(leo, presses[i].1)).status(),
      )
      expect statuses == [200, 200, 200]
      shown = elm.ana.send(Server.family.overview(none)).children[1].refusals
      expect shown.map(it => "{it.name else ""} was turned away. {it.reason else ""}")
        == elm.tess.send(Server.gate_notes.today(elm.leo)).map(it => it.text)
      expect shown.size == 3
    })
  })
}

// ## Between households

const someone = "9:00 AM: Someone was turned away."

test "the other household's people aren't named, even once they've changed lists"
    with scenarios, test_tabs {
  at_school(elm => {
    june = add_helper(elm.ben, "June Stone")
    for name in ["Ben Stone", " june STONE ", "Joon Stone"] { turn_away(elm, elm.mia, name) }
    elm.ben.send(Server.helpers.remove(june))
    _ = add_helper(elm.ana, "June Stone")
    expect heard_by(elm.ana) == [someone, someone, someone]
    expect heard_by(elm.ben) == [
      "9:00 AM: Ben Stone was turned away. Today belongs to the other household.",
      "9:00 AM: june STONE was turned away. Today belongs to the other household.",
      someone,
    ]
  })
}

test "for a child with one household, only the names on its own list are given"
    with scenarios, test_tabs {
  has_a_sister = each(true, false)
  at_school(elm => {
    if not has_a_sister { remove_child(elm.office, elm.mia) }
    _ = add_helper(elm.ben, "Grandma June")
    elm.ben.send(Server.helpers.remove(add_helper(elm.ben, "Kit Roe")))
    _ = add_helper(elm.ana, "Otto")
    elm.office.send(Server.bars.add(elm.leo, BarDetails { name: "Karl Voss" }))
    for name in ["June Stone", "Kit Roe", "Benjamin Stone", "Karl Voss", "Otto"] {
      turn_away(elm, elm.leo, name)
    }

    otto = "Otto was turned away. They have no pass for today."
    expect heard_by(elm.ana) == [someone, someone, someone, someone, "9:00 AM: {otto}"]
    expect elm.office.send(Server.day_log.show(none)).entries.map(it => it.details).reversed() == [
      "June Stone was turned away. They aren't on this child's list.",
      "Kit Roe was turned away. They aren't on this child's list.",
      "Benjamin Stone was turned away. They aren't on this child's list.",
      "Karl Voss was turned away. The office has barred them.",
      otto,
    ]
  })
}

test "someone from a sister's other household isn't named, unless this one lists them too"
    with scenarios, test_tabs {
  at_school(elm => {
    _ = add_helper(elm.ben, "June Stone")
    for guardian in [elm.ana, elm.ben] { _ = add_helper(guardian, "Sam Lee") }
    for name in ["Ben Stone", "June", "Mrs Stone, June", "Sam Lee"] {
      turn_away(elm, elm.leo, name)
    }

    expect heard_by(elm.ana) == [
      someone,
      someone,
      someone,
      "9:00 AM: Sam Lee was turned away. They have no pass for today.",
    ]
    expect heard_by(elm.ben).is_empty()
  })
}

// Tess's own child also lives with Ben, so she can look after Leo but can't open Ben's household.
test "a teacher who can't see a sister's other household still records a refusal"
    with scenarios, test_tabs {
  at_school(elm => {
    park = elm.office.send(Server.households.add("Park home"))
    _ = elm.office.send(Server.children.add(child_details("Jin", "Owls", park, elm.stone)))
    elm.office.send(Server.guardians.add(park, NewContact { name: "Tess" }, "tess@example.com"))
    turn_away(elm, elm.leo, "Ben Stone")
    expect heard_by(elm.ana) == [someone]
  })
}

test "a job at the school shows a guardian no more of a refusal" with scenarios, test_tabs {
  at_school(elm => {
    ben = give_job(elm.office, "ben", :office)
    _ = add_helper(elm.ana, "Rosa")
    turn_away(elm, elm.mia, "Rosa")
    expect ben.open_tab("/family").texts(css(".refusal")) == [someone]
  })
}

test "if both households list someone, each gets the reason for its own entry"
    with scenarios, test_tabs {
  at_school(elm => {
    for guardian in [elm.ana, elm.ben] { _ = add_helper(guardian, "Sam Lee") }
    turn_away(elm, elm.mia, "Sam Lee")
    expect heard_by(elm.ana) == ["9:00 AM: Sam Lee was turned away. They have no pass for today."]
    expect heard_by(elm.ben)
      == ["9:00 AM: Sam Lee was turned away. Today belongs to the other household."]
  })
}

test "a child's new household hears of an earlier refusal but not who, and the old one no longer does"
    with scenarios, test_tabs {
  at_school(elm => {
    _ = add_helper(elm.ana, "Otto")
    turn_away(elm, elm.leo, "Otto")
    edit_child(elm.office, elm.leo, it => { it.first = elm.stone })
    expect heard_by(elm.ben) == [someone] and heard_by(elm.ana).is_empty()
  })
}
