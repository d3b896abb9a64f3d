import calls { Seen }
import tasks
import server/scenarios { anonymous, kill, start, wait }
import ./bars { BarDetails }
import ./children
import ./contacts { NewContact }
import ./day_log
import ./elm_row { at_school }
import ./guardians
import ./households
import ./main { play }
import ./passes
import ./scene_steps {
  add_helper, child_day, child_details, invited, releasing, setting_zone, signed_in,
}

test "of three teachers who press together, exactly one releases the child" with scenarios {
  at_school(elm => {
    teachers = [elm.tess, elm.office, invited("tom", :teacher).0]
    simulate(only: [], () => {
      replies = tasks.map_index(3, i => teachers[i].post_call(releasing(elm.mia, elm.diaz)))
      expect replies.count(reply => reply.status() == 200) == 1
      expect replies.count(reply => reply.contains("Mia has already been handed over today")) == 2
    })
  })
}

test "two handovers and an absence that arrive together leave exactly one of them" with scenarios {
  set_time_limit(2m)
  play(() => {
    office = signed_in("admin")
    _ = office.send(setting_zone(office, "UTC"))
    diaz = office.send(Server.households.add("Diaz home"))
    for name in ["Ana Diaz", "Luis Diaz"] {
      office.send(Server.guardians.add(diaz, NewContact { name }, none))
    }

    leo = office.send(Server.children.add(child_details("Leo", "Wrens", diaz)))
    absent = Server.handovers.mark_absent(child_day(leo))
    presses = [releasing(leo, diaz, 1), releasing(leo, diaz, 2), absent]
    simulate(only: [], () => {
      statuses = tasks.map_index(3, i => office.post_call(presses[i]).status())
      expect statuses.sorted() == [200, 400, 400]
      winner = statuses.find(200) else panic("one was accepted")
      expect office.send(Server.day_log.show(none)).entries.map(it => it.details)
        == [["Ana Diaz (guardian)", "Luis Diaz (guardian)", ""][winner]]
    })
  })
}

test "a handover outlasts a restart, and the next day starts afresh" with scenarios {
  at_school(elm => {
    elm.tess.send(releasing(elm.mia, elm.diaz))
    kill()
    start([])
    expect elm.office.send(releasing(elm.mia, elm.diaz)) fails e
      and e.message == "Mia has already been handed over today, by tess."

    wait(24h)
    for day in ["2027-03-01", "2027-03-03"] {
      expect elm.tess.send(releasing(elm.leo, elm.diaz, day: day)) fails e
        and e.message.contains("for another day")
    }

    elm.tess.send(releasing(elm.mia, elm.diaz, day: "2027-03-02"))
  })
}

test "a handover that's sent again after a crash or a lost reply is saved once" with scenarios {
  set_time_limit(2m)
  at_school(elm => {
    same_call = elm.tess.with_header("idempotency-key", "first-press")
    _ = simulate(() => same_call.post_call(releasing(elm.mia, elm.diaz)))
    same_call.send(releasing(elm.mia, elm.diaz))
    expect elm.office.send(releasing(elm.mia, elm.diaz)) fails e and e.message.contains("by tess")
  })
}

test "a guardian's pass is worth nothing until it's their own week" with scenarios {
  at_school(elm => {
    june = add_helper(elm.ben, "June Stone")
    elm.ben.send(Server.passes.give_weekly(june, [elm.mia], [1]))
    expect elm.tess.send(releasing(elm.mia, elm.stone, june)) fails e
      and e.message == "June Stone may not take Mia. Today belongs to the other household."
    expect elm.tess.send(releasing(elm.leo, elm.stone)) fails e and e.kind is :forbidden
    wait(168h)
    elm.tess.send(releasing(elm.mia, elm.stone, june, day: "2027-03-08"))
  })
}

test "not even the office can release a child to someone barred, until it lifts the bar"
    with scenarios {
  at_school(elm => {
    bar = BarDetails { name: "Ana Diaz" }
    elm.office.send(Server.bars.add(elm.mia, bar))
    expect elm.office.send(releasing(elm.mia, elm.diaz)) fails e
      and e.message == "Ana Diaz may not take Mia. The office has barred them."
    elm.office.send(Server.bars.lift(elm.mia, Seen.of(bar)))
    elm.office.send(releasing(elm.mia, elm.diaz))
  })
}

test "a guardian or a stranger can't record a handover" with scenarios {
  at_school(elm => {
    expect elm.ana.send(releasing(elm.mia, elm.diaz)) fails e
      and e.message == "Only the school's staff can do that."
    expect anonymous().send(releasing(elm.mia, elm.diaz)) fails e and e.kind is :signed_out
  })
}
