// A child's schedule in force, and those to come.
import locale
import time { Date }
import ../../src/children { HouseholdName }
import ../../src/custody { SchoolWeek, Side }
import ../../src/schedules { ListedSchedule, ScheduleList }
import ./parts { FormDialog }
import ./schedule_form { NewScheduleDialog }
import ./schedule_preview { SchedulePreview }

pub view Schedules(
  child_id: Text,
  first: HouseholdName,
  second: HouseholdName,
  shown: ScheduleList,
) {
  var is_adding = false
  var cancelling: Date? = none

  <section class="card stack">
    <header class="row">
      <h2>"Schedules"</h2>
      <button class="end" on.click={@is_adding = true}>"New schedule"</button>
    </header>
    <ul class="list schedules">
      for listed in shown.schedules key listed.start {
        <li>
          <div>
            <strong>{heading(listed)}</strong>
            <CycleWeeks listed={listed} first={first} second={second}/>
          </div>
          if listed.can_cancel and listed.start is some(start) {
            <button
              class="small"
              aria-label="Cancel the schedule from {locale.date(start)}"
              on.click={@cancelling = start}
            >
              "Cancel"
            </button>
          }
        </li>
      }
    </ul>
  </section>
  if @is_adding {
    // The form starts over if a colleague changes which households there are.
    <NewScheduleDialog
      key={[first.id, second.id].sorted().join(" ")}
      child_id={child_id}
      first={first}
      second={second}
      shown={shown}
      on.close={@is_adding = false}
    />
  }
  if @cancelling is some(start) {
    <FormDialog
      title="Cancel the schedule from {locale.date(start)}?"
      on.close={@cancelling = none}
    >
      <SchedulePreview
        child_id={child_id}
        change={:cancel(start)}
        on.back={@cancelling = none}
        on.done={@cancelling = none}
      />
    </FormDialog>
  }
}

fn heading(listed: ListedSchedule) -> Text {
  start = listed.start else return "In force"
  if listed.this_week is none {
    "From {locale.date(start, :full)}"
  } else {
    "In force since {locale.date(start)}"
  }
}

view CycleWeeks(listed: ListedSchedule, first: HouseholdName, second: HouseholdName) {
  <dl class="cycle">
    for at, week in listed.weeks key at {
      <dt class="muted">
        if listed.weeks.size == 1 {
          "Every week"
        } else if listed.this_week == at {
          "Week {at + 1} (now)"
        } else {
          "Week {at + 1}"
        }
      </dt>
      <dd>
        for side in Side.all if week.has(side) {
          <span>
            "{if side == :first { first.name } else { second.name }}: {days_of(week, side)}"
          </span>
        }
      </dd>
    }
  </dl>
}

fn days_of(week: SchoolWeek, side: Side) -> Text {
  if week.all(it => it == side) { return "all week" }

  var names = List<Text>()
  for at in 0..5 {
    if week[at] == side { names.push(locale.weekday_name(at + 1, short: true)) }
  }

  names.join(", ")
}
