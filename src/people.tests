import test_tabs
import server/scenarios { anonymous, checkpoint }
import server/two_worlds
import ./account
import ./contacts { NewContact }
import ./elm_row { at_school }
import ./guardians
import ./households
import ./main { play }
import ./people
import ./scene_steps { accept_invitation, add_guardian, give_job, id_of, invited, signed_in }

test "the office invites a teacher, demotes them, and disables them" with scenarios, test_tabs {
  play(() => {
    (office, since) = (signed_in("admin").open_tab("/school"), checkpoint())
    office.click("Accounts")
    office.click("Invite a colleague")
    office.type("Their name", "ann")
    office.type("Their email", "ann@example.com")
    office.type("Their role", "teacher")
    office.click("Send the invitation")
    accept_invitation("ann", since)

    ann = signed_in("ann")
    expect ann.send(Server.account.me()).works_at_gate
    office.click("Change ann@example.com")
    office.click("Guardian")
    expect not ann.send(Server.account.me()).works_at_gate
    office.click("Change ann@example.com")
    office.click("Disable sign-in")
    expect ann.send(Server.account.me()) fails e and e.kind is :signed_out
  })
}

test "a teacher can't invite anyone, give a role or disable an account" with scenarios {
  play(() => {
    ((ann, ann_id), _) = (invited("ann", :teacher), invited("bo", :teacher))
    expect ann.send(Server.people.set_role(ann_id, :office)) fails e and e.kind is :forbidden
    inviting = Server.people.invite("cy", "cy@example.com", :teacher)
    expect ann.send(inviting) fails e and e.kind is :forbidden
    for person in signed_in("admin").send(Server.people.list()) {
      expect ann.send(Server.people.set_disabled(person.id, true)) fails e and e.kind is :forbidden
    }
  })
}

test "an office account can disable another, even the first, but not itself" with scenarios {
  play(() => {
    ((ann, ann_id), first) = (invited("ann", :office), signed_in("admin"))
    ann.send(Server.people.set_disabled(id_of(ann, "admin"), true))
    expect first.send(Server.people.list()) fails e and e.kind is :signed_out
    expect ann.send(Server.people.set_disabled(ann_id, true)) fails e and e.kind is :forbidden
  })
}

// This plays a scene twice, changing only a secret, and fails if any route then sends an outsider
// something different.
test "only the office can tell what someone's email address is" with scenarios {
  set_time_limit(5m)
  two_worlds.run(play, worlds => {
    (admin, (bo, _)) = (signed_in("admin"), invited("bo"))
    _ = worlds.secretly_either(
      owner: admin,
      outsiders: [bo, anonymous()],
      () => admin.post_call(Server.people.invite("Ann", "ann@example.com", :guardian)),
      () => admin.post_call(Server.people.invite("Ann", "amy@example.com", :guardian)),
    )
  })
}

// ## Drawn histories of accounts
// Ana works in the office, and her family is Diaz home and Stone home. Ben and Tess have passwords,
// and Sue has no account at first.

type Login = ben | tess | sue
type Place = diaz | stone | park

type Act =
  | add_guardian(Place)
  | remove_guardian
  | invite
  | withdraw
  | disable
  | enable
  | make_teacher

data Turn { act: Act, login: Login, is_anas: Bool }

test "an account stays with the household that last had it, out of sight and reach of that family" (
  turns: [Turn; 30],
) with scenarios {
  set_time_limit(5m)
  at_school(elm => {
    ana = give_job(elm.office, "ana", :office)
    place_ids = [elm.diaz, elm.stone, elm.office.send(Server.households.add("Park home"))]

    // `listed` has each current guardian's household and number.
    var last_home = Map<Login, Place>(), listed = Map<Login, (Text, Int)>()
    last_home[:ben] = :stone
    listed[:ben] = (elm.stone, 1)
    for at, turn in turns {
      (login, email) = (turn.login, "{turn.login.name}@example.com")
      before = elm.office.send(Server.people.list())
      id = before.first_where(it => it.email == email)?.id else "nobody"
      caller = if turn.is_anas { ana } else { elm.office }
      reply = caller.post_call(match turn.act {
        :add_guardian(place) =>
          Server.guardians.add(place_ids[Int(place)], NewContact { name: "Guardian {at}" }, email)
        :remove_guardian => {
          (household_id, adult_id) = listed.get(login) else continue
          Server.guardians.remove(household_id, adult_id)
        }
        :invite => Server.people.invite("Colleague {at}", email, :teacher)
        :withdraw => Server.people.withdraw(id)
        :disable => Server.people.set_disabled(id, true)
        :enable => Server.people.set_disabled(id, false)
        :make_teacher => Server.people.set_role(id, :teacher)
      })

      (is_done, after) = (reply.status() == 200, elm.office.send(Server.people.list()))
      if turn.is_anas and last_home.get(login) is some(:diaz | :stone) {
        expect not is_done and after == before
      } else if turn.act is :add_guardian(place) {
        expect is_done == (not listed.has(login) and (place == :park or not turn.is_anas))
      } else if turn.act is :disable | :enable | :make_teacher {
        expect is_done == (id != "nobody")
      }

      if is_done and turn.act is :add_guardian(place) {
        everyone = elm.office.send(Server.households.one(place_ids[Int(place)])).guardians
        last_home[login] = place
        listed[login] = (place_ids[Int(place)], everyone[everyone.size - 1].contact.id)
      }

      if is_done and turn.act is :remove_guardian | :withdraw { _ = listed.swap_remove(login) }
      if is_done and turn.act is :withdraw { _ = last_home.swap_remove(login) }

      hidden = Login.all.filter(it => last_home.get(it) is some(:diaz | :stone))
      expect ana.send(Server.people.list()).map(it => it.email) == after
        .map(it => it.email)
        .filter(it => not hidden.any(one => it == "{one.name}@example.com"))
    }
  })
}
