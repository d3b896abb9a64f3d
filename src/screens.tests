// What several screens have in common.
import calls { Edit }
import test_tabs { css }
import server/scenarios
import ./bars { BarDetails }
import ./children
import ./contacts { NewContact }
import ./custody { date }
import ./elm_row { at_school }
import ./gate_notes
import ./guardians
import ./households
import ./passes
import ./scene_steps { add_helper, child_day, child_details, invited, reschedule }

// The look keeps a list's small print to one line, so a test that only reads text can pass while
// the person sees half of it.
test "no list cuts off what it says, however long the names are" with scenarios, test_tabs {
  set_time_limit(2m)
  at_school(elm => {
    long = "Maria Fernanda de los Santos Albuquerque Cavalcanti de Vasconcelos e Souza"
    elm.office.send(Server.guardians.add(elm.diaz, NewContact { name: long }, none))
    elm.office.send(Server.bars.add(elm.mia, BarDetails { name: "Maria Souza", instruction: long }))
    _ = elm.office.send(Server.children.add(child_details(long, long, elm.diaz)))
    mia = child_day(elm.mia)
    invited("Tom {long.replace("Maria", "")}", :teacher).0.send(Server.gate_notes.add(mia, long))

    tab = elm.office.open_tab("/")
    for address in ["/children/{elm.mia}", "/households/{elm.diaz}", "/gate/{elm.mia}"] {
      tab.visit(address)
      for width in [1280, 390] {
        tab.resize(width, 800)
        expect not tab.overflows_horizontally(css(".list *"))
      }
    }
  })
}

test "the schedule form and its preview fit a phone, with the households' whole names"
    with scenarios, test_tabs {
  set_time_limit(2m)
  at_school(elm => {
    long = "Featherstonehaugh-Cholmondeley and Vasconcelos, Elm Row"
    _ = elm.office.send(Server.households.rename(elm.diaz, Edit.of("Diaz home", long)))
    week: List<Text> = [elm.diaz, elm.diaz, elm.stone, elm.stone, elm.stone]
    reschedule(elm.office, elm.mia, :save(date("2027-03-01"), [week]))
    elm.ana.send(Server.passes.give_weekly(add_helper(elm.ana, "Rosa"), [elm.mia], [3]))

    (ana, tab) = (elm.ana.open_tab("/helpers"), elm.office.open_tab("/households/{elm.diaz}"))
    for listing in [ana, tab] {
      listing.resize(360, 800)
      expect listing.count(css(".passes .badge")) == 1
      expect not listing.overflows_horizontally(css(".passes li, .passes li *"))
    }

    tab.visit("/children/{elm.mia}")
    expect not tab.overflows_horizontally(css(".schedules, .schedules *"))
    tab.click("New schedule")
    tab.type("Start date", "2027-03-10")
    expect not tab.overflows_horizontally(css("dialog, .week-fields *"))
    tab.click("Preview")
    expect not tab.overflows_horizontally(css("dialog, .preview .day, .preview .day *"))
  })
}

test "a second child's refusal is on a phone's first screenful, with the whole name"
    with scenarios, test_tabs {
  set_time_limit(2m)
  at_school(elm => {
    leo = child_day(elm.leo)
    long = "Featherstonehaugh".repeat(5)
    _ = add_helper(elm.ana, long)
    elm.tess.send(Server.gate_notes.turn_away(leo, long))
    tab = elm.ana.open_tab("/")
    tab.resize(360, 640)
    shown = tab.bounding_box(css(".refusal"))
    expect shown.y + shown.height < tab.bounding_box(css("nav")).y
    expect not tab.overflows_horizontally(css(".refusal, .refusal *"))
  })
}

test "each removal asks first, and Cancel leaves everything as it was" with scenarios, test_tabs {
  at_school(elm => {
    _ = add_helper(elm.ana, "Rosa Diaz")
    park = elm.office.send(Server.households.add("Park home"))
    for (client, address, button, question, detail) in [
      (
        elm.ana,
        "/helpers",
        "Remove Rosa Diaz",
        "Remove Rosa Diaz?",
        "All of their passes end at once.",
      ),
      (
        elm.office,
        "/households/{elm.diaz}",
        "Remove Ana Diaz",
        "Remove Ana Diaz?",
        "They can no longer collect, and the passes that they gave will end.",
      ),
      (
        elm.office,
        "/households/{park}",
        "Remove household",
        "Remove Park home?",
        "Its guardians and helpers go with it.",
      ),
      (
        elm.office,
        "/children/{elm.leo}",
        "Remove child",
        "Remove Leo?",
        "Their bars and passes go with them. The log keeps their past handovers.",
      ),
    ] {
      tab = client.open_tab(address)
      at_first = tab.screen()
      tab.click(button)
      expect tab.is_visible(question) and tab.is_visible(detail)
      tab.click("Cancel")
      tab.reload()
      expect tab.screen() == at_first
      tab.close()
    }
  })
}
