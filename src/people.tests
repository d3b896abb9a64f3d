import test_tabs { open_tab }
import server/scenarios { TestClient, anonymous, checkpoint }
import server/two_worlds
import ./account { mailed_code, signed_in }
import ./main { play }
import ./people
import ./reset
import ./roles { Role }

// Returns someone whom the office has invited, and their account's id. They sign in by their first
// name.
pub fn invited(name: Str, role: Role = :guardian) -> (TestClient, Text) {
  (admin, login, since) = (signed_in("admin"), name.cut(' ').0.lower_ascii(), checkpoint())
  admin.send(Server.people.invite(name, "{login}@example.com", role))
  anonymous().send(Server.reset.set_password(mailed_code(login, since), "a-password"))
  (signed_in(login), id_of(admin, login))
}

pub fn id_of(staff: TestClient, name: Str) -> Text {
  everyone = staff.send(Server.people.list())
  copy (everyone.first_where(it => it.email == "{name}@example.com") else panic("not listed")).id
}

test "the office invites a teacher, demotes them, and disables them" with scenarios, test_tabs {
  play(() => {
    (office, since) = (signed_in("admin").open_tab("/school"), checkpoint())
    office.click("Accounts")
    office.click("Invite a colleague")
    office.type("Their name", "ann")
    office.type("Their email", "ann@example.com")
    office.type("Their role", "teacher")
    office.click("Send the invitation")
    anonymous().send(Server.reset.set_password(mailed_code("ann", since), "a-password"))

    ann = signed_in("ann")
    expect ann.send(Server.account.me()).works_at_gate
    office.click("Change ann@example.com")
    office.click("Guardian")
    expect not ann.send(Server.account.me()).works_at_gate
    office.click("Change ann@example.com")
    office.click("Disable sign-in")
    expect ann.send(Server.account.me()) fails e and e.kind is :signed_out
  })
}

test "a teacher can't invite anyone, give a role or disable an account" with scenarios {
  play(() => {
    ((ann, ann_id), _) = (invited("ann", :teacher), invited("bo", :teacher))
    expect ann.send(Server.people.set_role(ann_id, :office)) fails e and e.kind is :forbidden
    inviting = Server.people.invite("cy", "cy@example.com", :teacher)
    expect ann.send(inviting) fails e and e.kind is :forbidden
    for person in signed_in("admin").send(Server.people.list()) {
      expect ann.send(Server.people.set_disabled(person.id, true)) fails e and e.kind is :forbidden
    }
  })
}

test "an office account can disable another, even the first, but not itself" with scenarios {
  play(() => {
    ((ann, ann_id), first) = (invited("ann", :office), signed_in("admin"))
    ann.send(Server.people.set_disabled(id_of(ann, "admin"), true))
    expect first.send(Server.people.list()) fails e and e.kind is :signed_out
    expect ann.send(Server.people.set_disabled(ann_id, true)) fails e and e.kind is :forbidden
  })
}

// This plays a scene twice, changing only a secret, and fails if any route then sends an outsider
// something different.
test "only the office can tell what someone's email address is" with scenarios {
  set_time_limit(5m)
  two_worlds.run(play, worlds => {
    (admin, (bo, _)) = (signed_in("admin"), invited("bo"))
    _ = worlds.secretly_either(
      owner: admin,
      outsiders: [bo, anonymous()],
      () => admin.post_call(Server.people.invite("Ann", "ann@example.com", :guardian)),
      () => admin.post_call(Server.people.invite("Ann", "amy@example.com", :guardian)),
    )
  })
}
