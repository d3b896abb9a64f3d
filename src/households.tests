import test_tabs { css }
import server/scenarios { anonymous, checkpoint, wait }
import ./account
import ./contacts { NewContact }
import ./guardians
import ./main { play }
import ./people
import ./reset
import ./roles { Role }
import ./scene_steps { accept_invitation, add_guardian, id_of, mailed_code, signed_in }

test "the office adds a household and its guardians" with scenarios, test_tabs {
  play(() => {
    (tab, since) = (signed_in("admin").open_tab("/households"), checkpoint())
    tab.click("Add a household")
    tab.type("Household name", "Diaz")
    tab.click("Add")
    for (name, email) in [("Ana Diaz", "ana@example.com"), ("Luis Diaz", "")] {
      tab.click("Add a guardian")
      tab.type("Full name", name)
      tab.type("Email", email)
      tab.click("Add")
    }

    expect tab.is_visible("Invite Luis Diaz") and not tab.is_visible("Invite Ana Diaz")
    tab.click("Edit Ana Diaz")
    tab.type("Relation", "Mother")
    tab.type("Phone", "555 0101")
    tab.click("Save")
    expect tab.is_visible("Mother · 555 0101")
    tab.click("Rename")
    tab.type("Household name", "Diaz, Mill Lane")
    tab.click("Save")
    tab.click("Households")
    expect tab.texts(css("tbody td"))[..2] == ["Diaz, Mill Lane", "Ana Diaz, Luis Diaz"]
    tab.click("Diaz, Mill Lane")
    tab.click("Remove Luis Diaz")
    tab.click("Remove")
    expect tab.texts(css(".person strong")) == ["Ana Diaz"]

    accept_invitation("ana", since)
    expect signed_in("ana").send(Server.account.me()).name == "Ana Diaz"
  })
}

test "two households can't share a name or an account" with scenarios {
  play(() => {
    office = signed_in("admin")
    (diaz, stone) =
      (office.send(Server.households.add("Diaz")), office.send(Server.households.add("Stone")))
    expect office.send(Server.households.add("díaz")) fails e
      and e.message.contains("has that name")

    _ = add_guardian(office, diaz, NewContact { name: "Ana Diaz" })
    again = Server.guardians.add(stone, NewContact { name: "Ben Stone" }, "ANA@example.com")
    expect office.send(again) fails e
      and e.message == "A guardian already signs in with that address."
    expect office.send(Server.households.one(stone)).guardians.is_empty()
  })
}

test "an invitation to a mistyped address can be withdrawn and sent again" with scenarios {
  play(() => {
    office = signed_in("admin")
    diaz = office.send(Server.households.add("Diaz"))
    office.send(Server.guardians.add(diaz, NewContact { name: "Ana Diaz" }, "anna@example.com"))
    inviting = Server.guardians.invite(diaz, 1, "ana@example.com")
    expect office.send(inviting) fails e and e.message == "Ana Diaz already has an account."
    office.send(Server.people.withdraw(id_of(office, "anna")))
    office.send(inviting)
    expect office.send(Server.households.one(diaz)).guardians[0].has_account
  })
}

// ## An address that has been used before

test "an address that was put on the wrong guardian doesn't keep that guardian's name"
    with scenarios {
  play(() => {
    office = signed_in("admin")
    (diaz, stone) =
      (office.send(Server.households.add("Diaz")), office.send(Server.households.add("Stone")))
    since = checkpoint()
    office.send(Server.guardians.add(diaz, NewContact { name: "Luis Vega" }, "ben@example.com"))
    accept_invitation("ben", since)
    office.send(Server.guardians.remove(diaz, 1))
    office.send(Server.guardians.add(stone, NewContact { name: "Ben Stone" }, "ben@example.com"))
    expect signed_in("ben").send(Server.account.me()).name == "Ben Stone"
  })
}

test "a guardian who is added again after their invitation ran out gets a new one" with scenarios {
  play(() => {
    office = signed_in("admin")
    diaz = office.send(Server.households.add("Diaz"))
    office.send(Server.guardians.add(diaz, NewContact { name: "Ana Dias" }, "ana@example.com"))
    wait(200h)
    office.send(Server.guardians.remove(diaz, 1))
    ana = add_guardian(office, diaz, NewContact { name: "Ana Diaz" })
    expect ana.send(Server.account.me()).is_guardian
  })
}

type EarlierInvitation = waiting | expired | accepted

test "a guardian can sign in under their own name, whatever their address was used for"
    with scenarios {
  set_time_limit(2m)
  earlier = each(EarlierInvitation.all)
  role = each(Role.all)
  is_invited_later = each(false, true)
  play(() => {
    office = signed_in("admin")
    diaz = office.send(Server.households.add("Diaz"))
    at_first = checkpoint()
    office.send(Server.people.invite("Earlier Name", "ana@example.com", role))
    first_code = mailed_code("ana", at_first)
    match earlier {
      :waiting => {}
      :expired => wait(200h)
      :accepted => anonymous().send(Server.reset.set_password(first_code, "a-password"))
    }

    (ana, since) = (NewContact { name: "Ana Diaz" }, checkpoint())
    if is_invited_later {
      office.send(Server.guardians.add(diaz, ana, none))
      office.send(Server.guardians.invite(diaz, 1, "ana@example.com"))
    } else {
      office.send(Server.guardians.add(diaz, ana, "ana@example.com"))
    }

    if earlier != :accepted { accept_invitation("ana", since) }

    // Staff keep their job, and the name that the log and any bar know them by.
    me = signed_in("ana").send(Server.account.me())
    expect me.is_guardian and me.works_at_gate == (role != :guardian)
    expect me.name == if role == :guardian { "Ana Diaz" } else { "Earlier Name" }
  })
}
