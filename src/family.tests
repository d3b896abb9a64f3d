import calls { Seen }
import test_tabs { BrowserTab, css }
import server/scenarios { Reply, anonymous, wait }
import server/two_worlds
import ./bars { BarDetails }
import ./contacts { NewContact }
import ./custody { date }
import ./elm_row { ElmRow, at_school, set_up_school }
import ./gate
import ./gate_notes
import ./handovers
import ./helpers
import ./main { play }
import ./passes
import ./scene_steps { add_helper, child_day, invited, releasing }

// The initial of what each day says: Y for "Your day", O for "Other home", or a helper's.
fn initials(tab: BrowserTab) -> Text {
  tab.texts(css(".day .who")).map(text => Text(text.first_bytes(1))).join("")
}

test "a guardian's calendar shows a pass only on the days when it counts"
    with scenarios, test_tabs {
  at_school(elm => {
    elm.ana.send(
      Server.passes.give_weekly(add_helper(elm.ana, "Rosa Diaz"), [elm.mia, elm.leo], [2])
    )
    _ = add_helper(elm.ben, "June Stone")
    (ana, ben) = (elm.ana.open_tab("/"), elm.ben.open_tab("/"))
    expect ana.texts(css(".cards h2")) == ["Mia", "Leo"]
    expect initials(ana) == "YRYYYOOOOOYRYYY" + "YRYYYYRYYYYRYYY"

    ben.click(css(".day time", text: "Wed Mar 10"))
    ben.click("June Stone")
    ben.click("Give the pass")
    expect initials(ben) == "OOOOOYYJYYOOOOO"
    ben.click("Later weeks")
    expect initials(ben) == "YYYYYOOOOOYYYYY"
  })
}

test "days that have passed are left blank" with scenarios, test_tabs {
  at_school(elm => {
    wait(48h)
    expect initials(elm.ben.open_tab("/family")) == "OOOYYYYYOOOOO"
  })
}

test "both households see that a child has left, but only one sees with whom"
    with scenarios, test_tabs {
  at_school(elm => {
    rosa = add_helper(elm.ana, "Rosa Diaz")
    elm.ana.send(Server.passes.give_weekly(rosa, [elm.mia], [1]))
    (ana, ben) = (elm.ana.open_tab("/family"), elm.ben.open_tab("/family"))
    expect ana.texts(css(".alert"))
      == ["Today, Ana Diaz or Rosa Diaz may collect.", "Today, Ana Diaz may collect."]
    expect ben.texts(css(".alert")) == ["Today is the other household's day."]

    elm.tess.send(releasing(elm.mia, elm.diaz, rosa))
    elm.tess.send(Server.handovers.mark_absent(elm.tess.send(Server.gate.card(elm.leo)).shown))
    wait(3s)
    expect ana.texts(css(".alert"))
      == ["Left school at 9:00 AM with Rosa Diaz.", "Marked absent today."]
    expect ben.texts(css(".alert")) == ["Left school at 9:00 AM with the other household."]
  })
}

test "a barred guardian is told so, and sees nothing of that child's days"
    with scenarios, test_tabs {
  at_school(elm => {
    elm.office.send(Server.bars.add(elm.mia, BarDetails { name: "Ana Diaz" }))
    tab = elm.ana.open_tab("/family")
    expect tab.screen().contains("You can't collect Mia") and tab.texts(css(".cards h2")) == ["Leo"]
  })
}

test "everyone starts at the screen that they need most" with scenarios, test_tabs {
  at_school(elm => {
    expect elm.ana.open_tab("/").address() == "/family"
    expect elm.tess.open_tab("/").address() == "/gate"
    expect invited("new").0.open_tab("/").screen().contains("hasn't added you to a household")
  })
}

// The scene is played twice, with different people around Ana. Ben then makes every call that the
// server has, and the test fails if any of his replies differ.
test "nothing that one household reads or does tells it who the other's people are" with scenarios {
  set_time_limit(10m)
  two_worlds.run(play, worlds => {
    elm = set_up_school()
    june = add_helper(elm.ben, "June Stone")
    _ = worlds.secretly_either(
      owner: elm.ana,
      outsiders: [elm.ben, anonymous()],
      () => busy_afternoon(elm, "Rosa Diaz", "555 0103"),
      () => busy_afternoon(elm, "Nina Kerr", "555 0909"),
    )

    elm.ben.send(Server.passes.give_weekly(add_helper(elm.ben, "Rosa Diaz"), [elm.mia], [1]))
    elm.ben.send(Server.passes.give_once(june, [elm.mia], date("2027-03-08")))
  })
}

// Ana's helper is turned away, gets a pass, collects Mia, and is then mentioned in two bars and
// a cleared name. Rosa, and Ben's helper June, are turned away whether or not Ana lists them.
fn busy_afternoon(elm: ElmRow, name: Str, phone: Str) -> Reply {
  helper_id = elm.ana.send(Server.helpers.add(NewContact { name, phone }))
  _ = add_helper(elm.ana, if name == "Rosa Diaz" { "June Stone" } else { "Jane Kerr" })
  mia = child_day(elm.mia)
  for asking in [name, "Rosa Diaz", "June Stone"] {
    elm.tess.send(Server.gate_notes.turn_away(mia, asking))
  }

  elm.ana.send(Server.passes.give_weekly(helper_id, [elm.mia], [1]))
  elm.tess.send(releasing(elm.mia, elm.diaz, helper_id))
  bar = BarDetails { name: "Caller {phone}", instruction: "Tell {name}." }
  elm.office.send(Server.bars.add(elm.mia, bar))
  elm.office.send(Server.bars.clear_name(elm.mia, Seen.of(bar), "Neighbor {phone}"))
  elm.office.post_call(Server.bars.add(elm.leo, BarDetails { name }))
}
