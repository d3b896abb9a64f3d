// The steps that scenes share. One whose name ends in "ing" returns a call, for the scene to send
// as whoever it likes. elm_row.tests has the school that most scenes are played in.
import calls { Edit, ExportCall, Seen }
import test_tabs { BrowserTab }
import server/scenarios {
  Checkpoint, TestClient, anonymous, as_user, becomes_true, checkpoint, last_as_reply,
}
import ./account
import ./children
import ./contacts { NewContact }
import ./custody { date }
import ./guardians
import ./handovers { AdultRef, ChildDay }
import ./helpers
import ./people
import ./reset
import ./roles { Role }
import ./schedules
import ./school

const first_day = "2027-03-01"  // Every scene begins on this Monday.

// ## Accounts

// The settings in `play` add an office account, which is `signed_in("admin")`.
pub fn signed_in(name: Str) -> TestClient {
  signing_in = Server.account.sign_in("{name}@example.com", "a-password")
  as_user(name).with_login(anonymous().post_call(signing_in))
}

pub fn sign_in_by_form(tab: BrowserTab, name: Str, password: Str) {
  tab.type("Email", "{name}@example.com")
  tab.type("Password", password)
  tab.click("Sign in")
}

// Returns the code in the newest mail to them, which starts with a link that ends in it.
pub fn mailed_code(name: Str, since: Checkpoint) -> Text {
  to_them: Text = "MAIL {name.lower_ascii()}@example.com"
  expect becomes_true(20s, () => not since.outgoing_calls(to_them).is_empty())
  line = copy last_as_reply(since.outgoing_calls(to_them)).body.lines()[0]
  Text(line.cut('#').1 else line)
}

pub fn accept_invitation(login: Str, since: Checkpoint) {
  anonymous().send(Server.reset.set_password(mailed_code(login, since), "a-password"))
}

// Returns someone whom the office has invited, and their account's id. They sign in by their first
// name.
pub fn invited(name: Str, role: Role = :guardian) -> (TestClient, Text) {
  (admin, login, since) = (signed_in("admin"), name.cut(' ').0.lower_ascii(), checkpoint())
  admin.send(Server.people.invite(name, "{login}@example.com", role))
  accept_invitation(login, since)
  (signed_in(login), id_of(admin, login))
}

pub fn id_of(staff: TestClient, name: Str) -> Text {
  everyone = staff.send(Server.people.list())
  copy (everyone.first_where(it => it.email == "{name}@example.com") else panic("not listed")).id
}

// Returns them, signed in with their new role.
pub fn give_job(office: TestClient, login: Str, role: Role) -> TestClient {
  office.send(Server.people.set_role(id_of(office, login), role))
  signed_in(login)
}

// ## The school's records

pub fn setting_zone(office: TestClient, time_zone: Str) -> ExportCall<school.Details?> {
  seen = office.send(Server.school.details())
  Server.school.save(Edit.of(seen, some(school.Details { name: "Elm Row", time_zone })))
}

// Returns the new guardian, who signs in by their first name.
pub fn add_guardian(office: TestClient, household_id: Str, contact: NewContact) -> TestClient {
  (login, since) = (contact.name.cut(' ').0.lower_ascii(), checkpoint())
  office.send(Server.guardians.add(household_id, contact, "{login}@example.com"))
  accept_invitation(login, since)
  signed_in(login)
}

pub fn add_helper(guardian: TestClient, name: Str) -> Int {
  guardian.send(Server.helpers.add(NewContact { name }))
}

// With two households, the first has this week.
pub fn child_details(
  name: Str,
  class_name: Str,
  first: Text,
  second: Text? = none,
) -> children.Details {
  weeks = second.map(_ => custody.alternating(:first, date(first_day)))
  children.Details { name, class_name, first, second, weeks }
}

// The edit is made from the details as they are now.
pub fn editing_child(
  office: TestClient,
  id: Str,
  change: fn(edit children.Details),
) -> ExportCall<children.Details> {
  seen = office.send(Server.children.one(id)).details
  var details = copy seen
  change(edit details)
  Server.children.update(id, Edit.of(seen, details))
}

pub fn edit_child(office: TestClient, id: Str, change: fn(edit children.Details)) {
  _ = office.send(editing_child(office, id, change))
}

pub fn remove_child(office: TestClient, id: Str) {
  office.send(Server.children.remove(Seen.of(office.send(Server.children.one(id)))))
}

// Previews a change to a child's schedules, and confirms it.
pub fn reschedule(office: TestClient, child_id: Str, change: schedules.Change) {
  shown = office.send(Server.schedules.preview(child_id, change))
  office.send(Server.schedules.confirm(Seen.of(shown.proposal), false))
}

// ## The gate

pub fn child_day(child_id: Str, day: Str = first_day) -> ChildDay {
  ChildDay { child_id, day: date(day) }
}

// Each household's first guardian has the id 1.
pub fn releasing(
  child_id: Str,
  household_id: Str,
  adult_id: Int = 1,
  day: Str = first_day,
) -> ExportCall<()> {
  Server.handovers.release(child_day(child_id, day), AdultRef { household_id, adult_id })
}
