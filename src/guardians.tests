// A helper becomes a guardian.
import tasks
import test_tabs { css }
import server/scenarios { checkpoint, wait }
import ./bars { BarDetails }
import ./contacts { NewContact }
import ./custody { date }
import ./day_log
import ./elm_row { at_school }
import ./family
import ./gate
import ./gate_notes
import ./helpers
import ./households
import ./passes
import ./people
import ./scene_steps { accept_invitation, add_helper, child_day, releasing, signed_in }

type Mother = barred | removed | unchanged

test "the office makes a helper a guardian, once it has confirmed" with scenarios, test_tabs {
  set_time_limit(2m)
  ana = each(Mother.all)
  at_school(elm => {
    elm.ana.send(Server.passes.give_weekly(add_helper(elm.ana, "Rosa Diaz"), [elm.leo], [2]))
    match ana {
      :barred => for child_id in [elm.mia, elm.leo] {
        elm.office.send(Server.bars.add(child_id, BarDetails { name: "Ana Diaz" }))
      }
      :removed => elm.office.send(Server.guardians.remove(elm.diaz, 1))
      :unchanged => {}
    }

    (record, listed) = (Server.households.one(elm.diaz), Server.households.helpers_of(elm.diaz))
    at_first = (elm.office.send(record), elm.office.send(listed))
    since = checkpoint()
    tab = elm.office.open_tab("/households/{elm.diaz}")
    tab.click("Add a guardian")
    tab.type("Full name", "Rosa Diaz")
    tab.type("Email", "rosa@example.com")
    tab.click("Add")
    expect tab.is_visible("A helper in this household is called Rosa Diaz.")
    tab.click("Keep the helper")
    wait(1m)
    expect (elm.office.send(record), elm.office.send(listed)) == at_first
    expect since.outgoing_calls("MAIL rosa@example.com").is_empty()
    expect not elm.office.post_call(Server.people.list()).contains("rosa@example.com")

    tab.click("Add")
    tab.click("Replace the helper")
    expect tab.count(css("dialog")) == 0 and tab.is_visible("They haven't added anyone.")
    card = elm.tess.send(Server.gate.card(elm.leo))
    rosas = (card.allowed + card.refused).filter(it => it.contact.name == "Rosa Diaz")
    expect rosas.map(it => it.reason) == ["Guardian"]
    elm.tess.send(releasing(elm.leo, elm.diaz, rosas[0].adult.adult_id))

    accept_invitation("rosa", since)
    hers = signed_in("rosa").send(Server.helpers.list())
    expect hers.children.size == 2 and hers.helpers.is_empty()

    tab.click("Add a guardian")
    tab.type("Full name", "rosa diaz")
    tab.click("Add")
    expect tab.is_visible("rosa diaz is already on the list.")
  })
}

test "replacing a helper changes no handover or refusal, and no other household's list"
    with scenarios {
  at_school(elm => {
    (rosa, _) = (add_helper(elm.ana, "Rosa Diaz"), add_helper(elm.ben, "Rosa Diaz"))
    elm.tess.send(Server.gate_notes.turn_away(child_day(elm.leo), "Rosa Diaz"))
    elm.ana.send(Server.passes.give_once(rosa, [elm.leo], date("2027-03-01")))
    elm.tess.send(releasing(elm.leo, elm.diaz, rosa))
    log = elm.office.send(Server.day_log.show(none))
    leo = copy elm.ana.send(Server.family.overview(none)).children[1]
    bens = elm.ben.send(Server.helpers.list())

    elm.office.send(Server.guardians.add(elm.diaz, NewContact { name: "ROSA DÍAZ" }, none, true))
    expect elm.office.send(Server.day_log.show(none)) == log
    expect log.entries.map(it => it.details)
      == ["Rosa Diaz (one-day pass)", "Rosa Diaz was turned away. They have no pass for today."]
    shown = elm.ana.send(Server.family.overview(none)).children[1]
    expect (shown.whereabouts, shown.refusals) == (leo.whereabouts, leo.refusals)
    expect elm.ben.send(Server.helpers.list()) == bens
  })
}

test "a helper stays if the new guardian's address is refused" with scenarios, test_tabs {
  at_school(elm => {
    _ = add_helper(elm.ana, "Rosa Diaz")
    tab = elm.office.open_tab("/households/{elm.diaz}")
    tab.click("Add a guardian")
    tab.type("Full name", "Rosa Diaz")
    tab.type("Email", "ben@example.com")
    tab.click("Add")
    tab.click("Replace the helper")
    expect tab.texts(css(".field-error")) == ["A guardian already signs in with that address."]
    expect elm.ana.send(Server.helpers.list()).helpers.size == 1
  })
}

test "two confirmations and a pass that arrive together leave one guardian, and no pass"
    with scenarios {
  at_school(elm => {
    rosa = add_helper(elm.ana, "Rosa Diaz")
    replacing = Server.guardians.add(elm.diaz, NewContact { name: "Rosa Diaz" }, none, true)
    presses = [
      (elm.office, replacing),
      (elm.office, replacing),
      (elm.ana, Server.passes.give_weekly(rosa, [elm.leo], [1])),
    ]
    simulate(only: [], () => {
      statuses = tasks.map_index(3, i => presses[i].0.post_call(presses[i].1).status())
      expect statuses[..2].sorted() == [200, 400] and statuses[2] is 200 | 404
      expect elm.tess.send(Server.gate.card(elm.leo)).allowed
          .map(it => (it.contact.name, it.reason))
        == [("Ana Diaz", "Guardian"), ("Rosa Diaz", "Guardian")]
      expect elm.ana.send(Server.helpers.list()).helpers.is_empty()
    })
  })
}
