// What a guardian sees of their children: today's pickup, and the weeks ahead. Only their own
// household's people are ever looked at.
import time { Date, TimeOfDay }
import server/backend { Now, User }
import server/private_rows
import ./access { Home, Viewer }
import ./days { WeekPage }
import ./gate_records { Refusal }
import ./pickup { Pickup }
import ./state { Refusals, State }

// `collector` is none on the other household's day.
pub data Departure { time: TimeOfDay, collector: Text? }
pub type Whereabouts = not_collected | absent | left(Departure)

// `name` and `reason` are none unless the household listed that name.
pub data ShownRefusal { time: TimeOfDay, name: Text?, reason: Text? }

// `guardians` and `helpers` have the names of those who may collect.
pub data FamilyDay {
  key date: Date,
  is_ours: Bool,
  can_plan: Bool,
  guardians: List<Text>,
  helpers: List<Text>,
}

pub data FamilyChild {
  key id: Text,
  name: Text,
  class_name: Text,
  whereabouts: Whereabouts,
  refusals: List<ShownRefusal>,  // today's, oldest first
  today: FamilyDay,
  days: List<FamilyDay>,
  next_schedule: Date?,  // when it starts
}

pub data Family {
  today: Date,
  page: WeekPage,
  children: List<FamilyChild>,
  barred_from: List<Text>,
}

export query overview(user: User, db: State, now: Now, start: Date?) -> Family {
  // A guardian is shown only their own children, each with all of today's refusals and no others.
  claim if succeeds {
    every child in result.children {
      db.household_of_account(user.id) is some(own)
        and db.children.row(child.id)?.custody.includes(own) == true
        and child.refusals == all_told_to(own, db.refusals, db.local_time(now).date, child.id)
    }
  }

  (who, home) = (access.off_duty(db, user), access.home_even_if_barred(db, user))
  today = db.local_time(now).date
  places = home.children.keys().map(id => (id, whereabouts(db, who, id, today)))
  shown(who, home, Map.of(places, it => it), db.refusals, today, start)
}

// This isn't given the households, so privacy.stet needn't look inside it.
fn shown(
  who: Viewer,
  home: Home,
  places: Map<Text, Whereabouts>,
  saved: Refusals,
  today: Date,
  start: Date?,
) -> Family {
  claim every child in result.children {
    home.children.has(child.id)
      and child.refusals == all_told_to(who.household_id, saved, today, child.id)
  }

  page = days.week_page(start, today, week_count: 3)
  dates = page.mondays.flat_map(days.school_days)
  children = home.children.map((id, child) => FamilyChild {
    id,
    name: child.name,
    class_name: child.class_name,
    whereabouts: places.get(id) else panic("each child was looked up"),
    refusals: recorded(saved, today, id).map(row => heard(who, row.1)),
    today: family_day(home, Pickup { child_id: id, child, day: today }, today),
    days: dates.map(
      day => family_day(home, Pickup { child_id: id, child: copy child, day }, today)
    ),
    next_schedule: child.custody.starts_after(today).first(),
  })

  Family { today, page, children, barred_from: home.barred_from }
}

fn family_day(home: Home, trip: Pickup, today: Date) -> FamilyDay {
  allowed =
    home.household.adults.filter(adult => trip.verdict(home.id, home.household, adult).allows)
  FamilyDay {
    date: trip.day,
    is_ours: trip.household_id() == home.id,
    can_plan: days.can_be_planned(trip.day, today),
    guardians: allowed.filter(adult => adult.is_guardian).map(adult => adult.name),
    helpers: allowed.filter(adult => not adult.is_guardian).map(adult => adult.name),
  }
}

fn whereabouts(db: State, who: Viewer, child_id: Str, today: Date) -> Whereabouts {
  if db.absences.has((today, child_id)) { return :absent }
  handover = db.handovers.get((today, child_id)) else return :not_collected
  :left(Departure {
    time: handover.time,
    collector: access.open_own(who, handover.collector)?.name,
  })
}

// Their ids keep them in order, even if the school's clock has been put back.
fn recorded(saved: Refusals, day: Date, child_id: Text) -> List<((Date, Text, Text), Refusal)> {
  claim every row in result { saved.row(row.0) == row.1 }
  claim every row in result { row.0.0 == day }
  claim every row in result { row.0.1 == child_id }
  claim every id: Text {
    if saved.row((day, child_id, id)) is some(it) { result.has(((day, child_id, id), it)) }
  }

  saved.all().under((day, child_id)).to_list()
}

fn heard(who: Viewer, refusal: Refusal) -> ShownRefusal {
  claim identical(result, as_told_to(who.household_id, refusal))

  attempt = access.own_among(who, refusal.told)
  ShownRefusal { time: refusal.time, name: attempt?.name, reason: attempt?.reason }
}

spec fn as_told_to(own: Text?, refusal: Refusal) -> ShownRefusal {
  row = refusal.told.first_where(it => own == it.owner)
    else return ShownRefusal { time: refusal.time, name: none, reason: none }
  attempt = row.read(private_rows.read_as(row.owner))
  ShownRefusal { time: refusal.time, name: attempt?.name, reason: attempt?.reason }
}

spec fn all_told_to(own: Text?, saved: Refusals, day: Date, child_id: Text) -> [ShownRefusal] {
  recorded(saved, day, child_id).map(row => as_told_to(own, row.1))
}
