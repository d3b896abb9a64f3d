// Takes the real server and the model in plain_school.tests through the same history. After each
// step, they have to agree on whether it was refused, and on what each screen says.
import calls { Edit, Seen }
import time { Date }
import server/scenarios { Reply, TestClient, move_clock }
import ./bars { BarDetails }
import ./children { Details, HouseholdName }
import ./contacts { ContactDetails, NewContact }
import ./custody { date }
import ./elm_row { ElmRow, at_school }
import ./family { FamilyDay }
import ./gate
import ./gate_notes
import ./guardians
import ./handovers { AdultRef, ChildDay }
import ./helpers
import ./households
import ./passes
import ./plain_school { Home, Kid, Model, Person, Plan, Step }
import ./records { PassDays }
import ./rota { RotaWeek }
import ./scene_steps { add_guardian, add_helper, editing_child, reschedule, signed_in }
import ./schedules { Change }

test "the gate and the calendars agree with a plain model" (steps: [Step; 50]) with scenarios {
  set_time_limit(5m)
  replay(steps)
}

test "a moved day stays moved if the same households are listed the other way round"
    with scenarios {
  replay([
    :move_day(:mia, :tomorrow, :stone),
    :rehome(:mia, Plan { first: :stone, second: :diaz, pattern: :odd }),
  ])
}

test "listing the other household first changes no day, even if one has every week" with scenarios {
  replay([
    :rehome(:leo, Plan { first: :diaz, second: :stone, pattern: each(:always, :even, :odd) }),
    :rehome(:leo, Plan { first: :stone, second: :diaz, pattern: :always }),
    :rehome(:leo, Plan { first: :diaz, second: :stone, pattern: :odd }),
  ])
}

// Drawn histories seldom have a weekend start, or a pass that a schedule takes and gives back.
test "schedules agree with the model whichever day they start on" with scenarios {
  set_time_limit(2m)
  (all, some_days) = ([true; 5], [true, false, false, true, false])
  var steps = List.filled(each(0, 4, 5), Step.let_days_pass(:tomorrow))
  steps.append([
    :give_once(:ana, :rosa, :mia, :tomorrow),
    :give_once(:ben, :sam, :mia, :next_week),
    :give_weekly(:ana, :rosa, :mia, :tomorrow),
    :save_schedule(:mia, :tomorrow, [some_days, all, some_days]),
    :move_day(:mia, :tomorrow, :stone),
    :save_schedule(:mia, :next_week, [[false; 5]]),
    :rehome(:mia, Plan { first: :stone, second: :diaz, pattern: :odd }),
    :save_schedule(:mia, :next_week, [all, some_days]),
    :put_back(:mia, :tomorrow),
    :let_days_pass(:tomorrow),
    :cancel_schedule(:mia, :today),
  ])

  replay(steps)
}

test "a pass that's over doesn't stop a barred guardian from changing or removing its holder"
    with scenarios {
  replay([
    :give_once(:ana, :rosa, :mia, :today),
    :bar_or_lift(:mia, :ana),
    :change_phone(:ana, :rosa, :mobile),
    :add_or_remove_helper(:ana, :rosa),
    :let_days_pass(:tomorrow),
    :change_phone(:ana, :rosa, :mobile),
    :add_or_remove_helper(:ana, :rosa),
  ])
}

test "a barred guardian has the helpers back once they're cleared, or no child lives there"
    with scenarios {
  away = Step.rehome(:mia, Plan { first: :park, second: none, pattern: :always })
  replay([
    :rehome(:leo, Plan { first: :stone, second: none, pattern: :always }),
    :bar_or_lift(:mia, :ana),
    :change_phone(:ana, :sam, :work),
    each(Step.clear_or_take_back(:mia, :ana), away),
    :change_phone(:ana, :sam, :work),
  ])
}

// Drawn histories seldom give one helper two passes for a day, from different guardians.
test "a pass that's on hold doesn't hide another that counts" with scenarios {
  replay([
    :give_weekly(:luis, :rosa, :mia, :today),
    :give_once(:ana, :rosa, :mia, :today),
    :bar_or_lift(:mia, each(:luis, :ana)),
    :release(:mia, :diaz, :rosa),
  ])
}

test "a name is cleared for one child, and stays so until it's taken back or the bar is lifted"
    with scenarios {
  person = each(Person.ana, Person.rosa, Person.ben)
  replay([
    :give_weekly(:ana, :rosa, :mia, :today),
    :bar_or_lift(:mia, person),
    :bar_or_lift(:leo, person),
    :clear_or_take_back(:mia, person),
    :rehome(:mia, Plan { first: :stone, second: :diaz, pattern: :odd }),
    :clear_or_take_back(:mia, person),
    :clear_or_take_back(:mia, person),
    :bar_or_lift(:mia, person),
    :bar_or_lift(:mia, person),
  ])
}

// Drawn histories seldom turn away someone whose pass is on hold, or move a child afterward.
test "guardians hear of refusals as the model says, whoever comes" with scenarios {
  set_time_limit(2m)
  (kid, person) = (each(Kid.all), each(Person.rosa, Person.sam, Person.ben))
  replay([
    :add_or_remove_helper(:ana, :sam),
    :turn_away(kid, person),
    :give_once(:luis, :rosa, kid, :today),
    :bar_or_lift(kid, :luis),
    :turn_away(kid, person),
    :rehome(:mia, Plan { first: :diaz, second: :park, pattern: :even }),
    :bar_or_lift(kid, person),
    :turn_away(kid, person),
    :move_guardian(:ben, :park),
    :let_days_pass(:tomorrow),
  ])
}

test "a sitter who is made a guardian loses their passes, and they don't come back" with scenarios {
  replay([
    :give_weekly(:ana, :rosa, :leo, :today),
    :give_once(:ben, :rosa, :mia, :next_week),
    :add_or_remove_guardian(:rosa, :diaz, false),
    :add_or_remove_guardian(:rosa, :diaz, true),
    :add_or_remove_helper(:ana, :rosa),
    :give_weekly(:ana, :rosa, :leo, :today),
    :release(:mia, :diaz, :rosa),
    :add_or_remove_guardian(:rosa, :diaz, false),
    :add_or_remove_helper(:ana, :rosa),
    :turn_away(:leo, :rosa),
  ])
}

fn replay(steps: [Step]) {
  at_school(elm => {
    var model = Model {}
    var real = set_up(elm, edit model)
    for step in steps {
      status = real.send(step, model)
      is_accepted = model.apply(step)
      expect if is_accepted { status == 200 } else { status is 400 | 403 | 404 }
      real.compare_gate(model)
      for kid in Kid.all { real.compare_rota(model, kid) }
      for parent, client in real.parents { real.compare_family(model, parent, client) }
    }
  })
}

// `adult_ids` keeps the ids of those who have been removed, as an old screen would.
data Real {
  office: TestClient,
  teacher: TestClient,
  parents: Map<Person, TestClient> = Map(),
  home_ids: List<Text>,
  kid_ids: List<Text>,
  adult_ids: Map<(Home, Person), Int> = Map(),
}

fn set_up(elm: ElmRow, edit model: Model) -> Real {
  var real = Real {
    office: elm.office,
    teacher: elm.tess,
    home_ids: [elm.diaz, elm.stone, elm.office.send(Server.households.add("Park home"))],
    kid_ids: [elm.mia, elm.leo],
  }

  luis = add_guardian(elm.office, elm.diaz, NewContact { name: "Luis Diaz" })
  for (parent, client, home, id) in [
    (Person.ana, elm.ana, Home.diaz, 1),
    (Person.luis, luis, Home.diaz, 2),
    (Person.ben, elm.ben, Home.stone, 1),
  ] {
    real.parents[parent] = client
    real.adult_ids[(home, parent)] = id
    model.guardians[parent] = home
    for sitter in [Person.rosa, Person.sam] {
      if model.helpers.has((home, sitter)) { continue }
      real.adult_ids[(home, sitter)] = add_helper(client, sitter.full_name)
      _ = model.helpers.add((home, sitter))
    }
  }

  model.plans[:mia] = Plan { first: :diaz, second: :stone, pattern: :even }
  model.plans[:leo] = Plan { first: :diaz, second: none, pattern: :always }
  real
}

fn day(number: Int) -> Date { date("2027-03-01").plus_days(number) else panic("it's near") }

fn Real.home(self, home: Home) -> Text { @home_ids[Int(home)] }
fn Real.kid(self, kid: Kid) -> Text { @kid_ids[Int(kid)] }
fn Real.parent(self, person: Person) -> TestClient { @parents.get(person) else panic("a parent") }

fn Real.today_for(self, kid: Kid, model: Model) -> ChildDay {
  ChildDay { child_id: @kid(kid), day: day(model.today) }
}

// Someone who was never listed gets an id that nobody has.
fn Real.adult(self, home: Home?, person: Person) -> Int {
  @adult_ids.get((home else return 999, person)) else 999
}

fn phone_of(model: Model, home: Home?, helper: Person) -> Text {
  model.phones.get((home else return "", helper))?.name else ""
}

// ## The steps

// Returns the reply's status. `model` hasn't taken the step yet.
fn Real.send(edit self, step: Step, model: Model) -> Int {
  reply = match step {
    :give_weekly(parent, holder, kid, soon) => {
      id = @adult(model.guardians.get(parent), holder)
      @parent(parent)
        .post_call(Server.passes.give_weekly(id, [@kid(kid)], [model.weekday(soon) + 1]))
    }
    :give_once(parent, holder, kid, soon) => {
      id = @adult(model.guardians.get(parent), holder)
      @parent(parent)
        .post_call(Server.passes.give_once(id, [@kid(kid)], day(model.today + soon.days)))
    }
    :end_pass(parent, holder, kid, soon, is_weekly) => {
      id = @adult(model.guardians.get(parent), holder)
      occasion: PassDays = if is_weekly {
        :weekly(model.weekday(soon) + 1)
      } else {
        :once(day(model.today + soon.days))
      }

      @parent(parent).post_call(Server.passes.end(id, @kid(kid), occasion))
    }
    :add_or_remove_helper(parent, helper) => {
      home = model.guardians.get(parent)
      if home is some(own) and not model.lists(own, helper) {
        added = @parent(parent).post_call(Server.helpers.add(NewContact { name: helper.full_name }))
        if added.status() == 200 { @adult_ids[(own, helper)] = added.int_at("") }
        return added.status()
      }

      @parent(parent).post_call(Server.helpers.remove(@adult(home, helper)))
    }
    :change_phone(parent, helper, phone) => {
      home = model.guardians.get(parent)
      seen = ContactDetails { relation: "", phone: phone_of(model, home, helper) }
      change = Edit.of(seen, ContactDetails { ..seen, phone: phone.name })
      @parent(parent).post_call(Server.helpers.update(@adult(home, helper), change))
    }
    :bar_or_lift(kid, person) => {
      bar = BarDetails { name: person.in_a_bar }
      if model.bars.has((kid, person)) {
        @office.post_call(Server.bars.lift(@kid(kid), Seen.of(bar)))
      } else {
        @office.post_call(Server.bars.add(@kid(kid), bar))
      }
    }
    :clear_or_take_back(kid, person) => {
      bar = BarDetails { name: person.in_a_bar }
      if model.cleared.has((kid, person)) {
        @office.post_call(Server.bars.take_back(@kid(kid), bar.name, person.full_name))
      } else {
        @office.post_call(
          Server.bars.clear_name(@kid(kid), Seen.of(bar), person.full_name.upper_ascii())
        )
      }
    }
    :move_day(kid, soon, home) => {
      @office.post_call(
        Server.rota.move_days(@kid(kid), [day(model.today + soon.days)], @home(home))
      )
    }
    :put_back(kid, soon) => {
      @office.post_call(Server.rota.put_back(@kid(kid), [day(model.today + soon.days)]))
    }
    :save_schedule(kid, soon, rhythm) => {
      weeks = model.homes_in(kid, rhythm).map(week => week.map(home => @home(home)))
      @reschedule(step, model, kid, :save(day(model.today + soon.days), weeks))
    }
    :cancel_schedule(kid, soon) => {
      @reschedule(step, model, kid, :cancel(day(model.today + soon.days)))
    }
    :rehome(kid, plan) => @rehome(kid, plan)
    :move_guardian(parent, home) => {
      @move_guardian(parent, model.guardians.get(parent), home)
      return 200
    }
    :add_or_remove_guardian(person, home, _) if model.is_guardian(home, person) => {
      @office.post_call(Server.guardians.remove(@home(home), @adult(home, person)))
    }
    :add_or_remove_guardian(person, home, is_confirmed) => {
      contact = NewContact { name: person.full_name }
      added = @office.post_call(Server.guardians.add(@home(home), contact, none, is_confirmed))
      if added.status() == 200 { @adult_ids[(home, person)] = @newest_guardian(home) }
      return added.status()
    }
    :release(kid, home, person) => @teacher.post_call(
      Server.handovers.release(@today_for(kid, model), AdultRef {
        household_id: @home(home),
        adult_id: @adult(home, person),
      })
    )
    :turn_away(kid, person) =>
      @teacher.post_call(Server.gate_notes.turn_away(@today_for(kid, model), person.full_name))
    :absent_or_present(kid) => {
      shown = @today_for(kid, model)
      if model.outcomes.get(kid) == :absent {
        @teacher.post_call(Server.handovers.mark_present(shown))
      } else {
        @teacher.post_call(Server.handovers.mark_absent(shown))
      }
    }
    :let_days_pass(soon) => {
      @let_days_pass(soon.days)
      return 200
    }
  }

  reply.status()
}

// The preview has to show what the model will be like after the step.
fn Real.reschedule(self, step: Step, model: Model, kid: Kid, change: Change) -> Reply {
  asking = Server.schedules.preview(@kid(kid), change)
  reply = @office.post_call(asking)
  if reply.status() != 200 { return reply }

  var after = copy model
  _ = after.apply(step)
  shown = @office.send(asking)
  start = time.days_between(day(0), shown.start)
  @compare_weeks(shown.weeks, shown.households, after, kid, start)
  expect shown.is_replacing == (change is :save(_, _) and model.schedules.has((kid, start)))
  lost =
    model.givers.keys().filter(it => not it.is_weekly and model.counts(it) and not after.counts(it))
  expect shown.lost_passes.map(it => (it.date, it.helper)).sorted()
    == lost.map(it => (day(it.day), Text(it.holder.full_name))).sorted()
  @office.post_call(Server.schedules.confirm(Seen.of(shown.proposal), shown.is_replacing))
}

fn Real.rehome(self, kid: Kid, plan: Plan) -> Reply {
  weeks: custody.Weeks = match plan.pattern {
    :even => custody.alternating(:first, day(0))
    :odd => custody.alternating(:first, day(7))
    :always => :every_week
    :not_at_all => :no_week
  }

  (first, second) = (@home(plan.first), plan.second.map(it => @home(it)))
  @office.post_call(editing_child(@office, @kid(kid), it => {
    it = Details { ..it, first, second, weeks }
  }))
}

fn Real.move_guardian(edit self, parent: Person, from: Home?, to: Home?) {
  if from is some(home) {
    @office.send(Server.guardians.remove(@home(home), @adult(home, parent)))
  }

  home = to else return
  contact = NewContact { name: parent.full_name }
  @office.send(Server.guardians.add(@home(home), contact, "{parent.name}@example.com"))
  @adult_ids[(home, parent)] = @newest_guardian(home)
}

fn Real.newest_guardian(self, home: Home) -> Int {
  listed = @office.send(Server.households.one(@home(home))).guardians
  listed[listed.size - 1].contact.id
}

// Everyone signs in again, since a history can outlast a session.
fn Real.let_days_pass(edit self, count: Int) {
  if count == 0 { return }
  move_clock(24h * count)
  @office = signed_in("admin")
  @teacher = signed_in("tess")
  for parent in @parents.keys() { @parents[parent] = signed_in(parent.name) }
}

// ## The screens

fn names(people: [Person]) -> List<Text> { people.map(it => Text(it.full_name)).sorted() }

fn Real.compare_gate(self, model: Model) {
  list = @teacher.send(Server.gate.list())
  expect list.today == day(model.today) and list.children.map(it => it.id) == @kid_ids
  for kid in Kid.all {
    (tile, card) = (list.children[Int(kid)], @teacher.send(Server.gate.card(@kid(kid))))
    allowed = model.collectors(kid, model.today)
    expect tile.allowed.sorted() == names(allowed)
    expect card.allowed.map(it => it.contact.name).sorted() == names(allowed)

    var reasons = List<(Text, Text)>()
    for home in Home.all.filter(it => model.plan(kid).has(it)) {
      for person in Person.all.filter(it => model.lists(home, it) and not allowed.has(it)) {
        reasons.push((person.full_name, model.refusal(kid, model.today, home, person) else ""))
      }
    }

    barred = Person.all.filter(it => model.bars.has((kid, it))).map(it => Text(it.in_a_bar))
    expect card.refused.map(it => (it.contact.name, it.reason)).sorted() == reasons.sorted()
    expect card.bars.map(it => Text(it.name)).sorted() == barred.sorted()
    cleared = Person.all.filter(it => model.cleared.has((kid, it)))
    expect Set.of(card.bars.flat_map(bar => bar.cleared.map(name => (bar.name, name))))
      == Set.of(cleared.map(it => (Text(it.in_a_bar), it.full_name.upper_ascii())))
    expect Set.of(tile.refused) == Set.of(reasons.map(it => it.0) + barred)
    expect tile.has_bars == not barred.is_empty()
    expect card.status == tile.status and match model.outcomes.get(kid) {
      none => tile.status is :waiting
      some(:absent) => tile.status is :absent
      some(:left_with(_, person)) =>
        tile.status is :collected(it) and it.collector == person.full_name
    }
  }
}

fn Real.compare_rota(self, model: Model, kid: Kid) {
  households = @office.send(Server.children.one(@kid(kid))).households
  weeks = @office.send(Server.rota.show(@kid(kid), none)).weeks
  @compare_weeks(weeks, households, model, kid, model.today)
}

fn Real.compare_weeks(
  self,
  weeks: [RotaWeek],
  households: [HouseholdName],
  model: Model,
  kid: Kid,
  from: Int,
) {
  shown = weeks.flat_map(week => week.days)
  expect shown.size == 30
  for i, it in shown {
    number = from - from % 7 + i / 5 * 7 + i % 5
    expect (it.date, households[Int(it.side)].id, it.is_moved)
      == (day(number), @home(model.home_on(kid, number)), model.moved.has((kid, number)))
  }
}

fn Real.compare_family(self, model: Model, parent: Person, client: TestClient) {
  home = model.guardians.get(parent) else {
    expect client.post_call(Server.family.overview(none)).status() == 403
    return
  }

  overview = client.send(Server.family.overview(none))
  kids = Kid.all.filter(kid => model.may_arrange(parent, kid))
  expect overview.children.map(it => it.id) == kids.map(kid => @kid(kid))
  expect overview.barred_from.map(it => it.lower_ascii())
    == Kid.all
      .filter(kid => model.plan(kid).has(home) and not kids.has(kid))
      .map(kid => Text(kid.name))

  monday = model.today - model.today % 7
  for at, kid in kids {
    shown = overview.children[at]
    compare_day(shown.today, model, home, kid, model.today)
    expect shown.next_schedule == model.starts_to_come(kid).min().map(day)
    expect shown.days.size == 15
    for i, shown_day in shown.days {
      number = monday + i / 5 * 7 + i % 5
      if number >= model.today { compare_day(shown_day, model, home, kid, number) }
    }

    expect shown.refusals.map(it => (it.name, it.reason))
      == model.turned_away.filter(it => it.kid == kid).map(it => {
        reason = it.reasons.get(home)
        (reason.map(_ => Text(it.person.full_name)), copy reason)
      })

    expect match model.outcomes.get(kid) {
      none => shown.whereabouts is :not_collected
      some(:absent) => shown.whereabouts is :absent
      some(:left_with(with_home, person)) => shown.whereabouts is :left(it)
        and it.collector == if with_home == home { some(Text(person.full_name)) } else { none }
    }
  }

  shown_helpers = client.send(Server.helpers.list()).helpers
  sitters =
    Person.all.filter(it => model.helpers.has((home, it)) and not model.is_barred_from_all(parent))
  expect Set.of(shown_helpers.map(it => (it.contact.name, Text(it.contact.details.phone))))
    == Set.of(sitters.map(it => (Text(it.full_name), phone_of(model, home, it))))

  var listed = List<Text>(), expected = List<Text>()
  for helper in shown_helpers {
    for pass in helper.passes {
      when = match pass.occasion {
        :weekly(weekday) => "{weekday}"
        :once(on) => "{on}"
      }

      listed.push(
        "{helper.contact.name} {pass.child_id} {when} {pass.giver} {pass.problem is none}"
      )
    }
  }

  for pass, giver in model.givers {
    if pass.home != home or not kids.has(pass.kid) { continue }
    when = if pass.is_weekly { "{pass.day + 1}" } else { "{day(pass.day)}" }
    counts = model.counts(pass)
    expected.push("{pass.holder.full_name} {@kid(pass.kid)} {when} {giver.full_name} {counts}")
  }

  expect listed.sorted() == expected.sorted()
}

fn compare_day(shown: FamilyDay, model: Model, home: Home, kid: Kid, number: Int) {
  is_ours = model.home_on(kid, number) == home
  allowed = model.collectors(kid, number).filter(_ => is_ours)
  expect (shown.date, shown.is_ours) == (day(number), is_ours)
  expect shown.guardians.sorted() == names(allowed.filter(it => model.is_guardian(home, it)))
  expect shown.helpers.sorted() == names(allowed.filter(it => not model.is_guardian(home, it)))
}
