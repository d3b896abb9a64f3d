// Guardians and helpers are edited in the same way.
import calls { ExportCall }
import test_tabs { css }
import server/scenarios { TestClient, wait }
import ./elm_row { ElmRow, at_school }
import ./guardians
import ./helpers

// Ana is the guardian, and Rosa is her helper. Both have the number 555 0101.
table Whose | full_name: Str {
  guardians | "Ana Diaz"
  helpers   | "Rosa Diaz"
}

// Returns who may edit that number, and the address of the screen for it.
fn set_up(elm: ElmRow, whose: Whose) -> (TestClient, Text) {
  rosa = NewContact { name: "Rosa Diaz", relation: "Mother", phone: "555 0101" }
  _ = elm.ana.send(Server.helpers.add(rosa))
  match whose {
    :guardians => (elm.office, "/households/{elm.diaz}")
    :helpers => (elm.ana, "/helpers")
  }
}

fn changing_phone(elm: ElmRow, whose: Whose, phone: Str) -> ExportCall<ContactDetails> {
  seen = ContactDetails { relation: "Mother", phone: "555 0101" }
  change = Edit.of(seen, ContactDetails { ..seen, phone })
  match whose {
    :guardians => Server.guardians.update(elm.diaz, 1, change)
    :helpers => Server.helpers.update(2, change)
  }
}

test "the second of two edits that are made from the same number is refused" with scenarios {
  whose = each(Whose.all)
  at_school(elm => {
    editor = set_up(elm, whose).0
    expect editor.send(changing_phone(elm, whose, "555 0111")).phone == "555 0111"
    expect editor.send(changing_phone(elm, whose, "555 0122")) fails e
      and e.code == "changed_elsewhere"
  })
}

test "a form whose save is overtaken stays open, and shows the other edit"
    with scenarios, test_tabs {
  whose = each(Whose.all)
  at_school(elm => {
    (editor, address) = set_up(elm, whose)
    tab = editor.open_tab(address)
    tab.click("Edit {whose.full_name}")
    tab.type("Phone", "555 0122")
    tab.set_network(:late_request(2s))
    tab.click("Save")
    _ = editor.send(changing_phone(elm, whose, "555 0111"))
    wait(10s)
    expect tab.has_text(css("dialog"), "This changed to “555 0111” while you were editing.")
    expect tab.is_visible("Mother · 555 0111")
  })
}

test "an open form doesn't save over someone else's edit until it has shown it"
    with scenarios, test_tabs {
  whose = each(Whose.all)
  at_school(elm => {
    (editor, address) = set_up(elm, whose)
    tab = editor.open_tab(address)
    tab.click("Edit {whose.full_name}")
    tab.type("Phone", "555 0122")
    _ = editor.send(changing_phone(elm, whose, "555 0111"))
    wait(3s)
    tab.click("Save")
    expect tab.has_text(css("dialog"), "This changed to “555 0111” while you were editing.")
    expect tab.is_visible("Mother · 555 0111")

    tab.click("Keep mine")
    tab.click("Save")
    expect tab.count(css("dialog")) == 0 and tab.is_visible("Mother · 555 0122")
  })
}
