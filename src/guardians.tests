// A helper becomes a guardian.
import test_tabs { css }
import server/scenarios { anonymous, checkpoint, wait }
import ./account { mailed_code, signed_in }
import ./bars { BarDetails }
import ./elm_row { add_helper, at_school }
import ./gate
import ./handovers { releasing }
import ./helpers
import ./households
import ./passes
import ./reset
import ./people

type Mother = barred | removed | unchanged

test "the office makes a helper a guardian, once it has confirmed" with scenarios, test_tabs {
  set_time_limit(2m)
  ana = each(Mother.all)
  at_school(elm => {
    elm.ana.send(Server.passes.give_weekly(add_helper(elm.ana, "Rosa Diaz"), [elm.leo], [2]))
    match ana {
      :barred => for child_id in [elm.mia, elm.leo] {
        elm.office.send(Server.bars.add(child_id, BarDetails { name: "Ana Diaz" }))
      }
      :removed => elm.office.send(Server.guardians.remove(elm.diaz, 1))
      :unchanged => {}
    }

    (record, listed) = (Server.households.one(elm.diaz), Server.households.helpers_of(elm.diaz))
    at_first = (elm.office.send(record), elm.office.send(listed))
    since = checkpoint()
    tab = elm.office.open_tab("/households/{elm.diaz}")
    tab.click("Add a guardian")
    tab.type("Full name", "Rosa Diaz")
    tab.type("Email", "rosa@example.com")
    tab.click("Add")
    expect tab.is_visible("A helper in this household is called Rosa Diaz.")
    tab.click("Keep the helper")
    wait(1m)
    expect (elm.office.send(record), elm.office.send(listed)) == at_first
    expect since.outgoing_calls("MAIL rosa@example.com").is_empty()
    expect not elm.office.post_call(Server.people.list()).contains("rosa@example.com")

    tab.click("Add")
    tab.click("Replace the helper")
    expect tab.count(css("dialog")) == 0 and tab.is_visible("They haven't added anyone.")
    card = elm.tess.send(Server.gate.card(elm.leo))
    rosas = (card.allowed + card.refused).filter(it => it.contact.name == "Rosa Diaz")
    expect rosas.map(it => it.reason) == ["Guardian"]
    elm.tess.send(releasing(elm.leo, elm.diaz, rosas[0].adult.adult_id))

    anonymous().send(Server.reset.set_password(mailed_code("rosa", since), "a-password"))
    hers = signed_in("rosa").send(Server.helpers.list())
    expect hers.children.size == 2 and hers.helpers.is_empty()

    tab.click("Add a guardian")
    tab.type("Full name", "rosa diaz")
    tab.click("Add")
    expect tab.is_visible("rosa diaz is already on the list.")
  })
}
