// What a guardian sees of their children: today's pickup, and the weeks ahead. Only their own
// household's people are ever looked at.
import time { Date, TimeOfDay }
import server/backend { Now, User }
import ./access { Home, Viewer }
import ./days { WeekPage }
import ./pickup { Pickup }
import ./state { State }

// `collector` is none on the other household's day.
pub data Departure { time: TimeOfDay, collector: Text? }
pub type Whereabouts = not_collected | absent | left(Departure)

// `name` and `reason` are none if it may have been one of the other household's people.
pub data ShownRefusal { time: TimeOfDay, name: Text?, reason: Text? }

// `guardians` and `helpers` have the names of those who may collect.
pub data FamilyDay {
  key date: Date,
  is_ours: Bool,
  can_plan: Bool,
  guardians: List<Text>,
  helpers: List<Text>,
}

pub data FamilyChild {
  key id: Text,
  name: Text,
  class_name: Text,
  whereabouts: Whereabouts,
  refusals: List<ShownRefusal>,  // today's, oldest first
  today: FamilyDay,
  days: List<FamilyDay>,
  next_schedule: Date?,  // when it starts
}

pub data Family {
  today: Date,
  page: WeekPage,
  children: List<FamilyChild>,
  barred_from: List<Text>,
}

export query overview(user: User, db: State, now: Now, start: Date?) -> Family {
  (who, home) = (access.viewer(db, user), access.home_even_if_barred(db, user))
  today = db.local_time(now).date
  places = home.children.keys().map(id => (id, whereabouts(db, who, id, today)))
  refused = home.children.keys().map(id => (id, refusals(db, who, id, today)))
  shown(home, Map.of(places, it => it), Map.of(refused, it => it), today, start)
}

// This isn't given the store, so privacy.stet needn't look inside it.
fn shown(
  home: Home,
  places: Map<Text, Whereabouts>,
  refused: Map<Text, List<ShownRefusal>>,
  today: Date,
  start: Date?,
) -> Family {
  page = days.week_page(start, today, week_count: 3)
  dates = page.mondays.flat_map(days.school_days)
  children = home.children.map((id, child) => FamilyChild {
    id,
    name: child.name,
    class_name: child.class_name,
    whereabouts: places.get(id) else panic("each child was looked up"),
    refusals: refused.get(id) else panic("each child was looked up"),
    today: family_day(home, Pickup { child_id: id, child, day: today }, today),
    days: dates.map(
      day => family_day(home, Pickup { child_id: id, child: copy child, day }, today)
    ),
    next_schedule: child.custody.starts_after(today).first(),
  })

  Family { today, page, children, barred_from: home.barred_from }
}

fn family_day(home: Home, trip: Pickup, today: Date) -> FamilyDay {
  allowed =
    home.household.adults.filter(adult => trip.verdict(home.id, home.household, adult).allows)
  FamilyDay {
    date: trip.day,
    is_ours: trip.household_id() == home.id,
    can_plan: days.can_be_planned(trip.day, today),
    guardians: allowed.filter(adult => adult.is_guardian).map(adult => adult.name),
    helpers: allowed.filter(adult => not adult.is_guardian).map(adult => adult.name),
  }
}

fn whereabouts(db: State, who: Viewer, child_id: Str, today: Date) -> Whereabouts {
  if db.absences.has((today, child_id)) { return :absent }
  handover = db.handovers.get((today, child_id)) else return :not_collected
  :left(Departure {
    time: handover.time,
    collector: access.open_own(who, handover.collector)?.name,
  })
}

// Their ids keep them in order, even if the school's clock has been put back.
fn refusals(db: State, who: Viewer, child_id: Str, today: Date) -> List<ShownRefusal> {
  db.refusals.all().under((today, child_id)).values().map(refusal => {
    attempt = refusal.told.filter_map(row => copy access.open_own(who, row)).first()
    ShownRefusal { time: refusal.time, name: attempt?.name, reason: attempt?.reason }
  })
}
