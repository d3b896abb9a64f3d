// The form in which the office draws up a schedule, and then previews it.
import locale
import time { Date }
import ../../src/children { HouseholdName }
import ../../src/schedules { Change, ScheduleList }
import ./calendar_parts { short_date }
import ./parts { Field, FormButtons, FormDialog }
import ./schedule_preview { SchedulePreview }

// A is the household that goes first. A Friday brings its weekend with it.
table Pattern       | label: Str        | weeks: Str {
  alternate_weeks   | "Alternate weeks" | "AAAAA BBBBB"
  two_two_three     | "2-2-3"           | "AABBA BBAAB"
  two_two_five_five | "2-2-5-5"         | "AABBA AABBB"
}

// Each of `weeks` has a household's id for each of Monday to Friday.
data StartingPoint { key label: Text, weeks: List<List<Text>> }

fn starting_points(first: HouseholdName, second: HouseholdName) -> List<StartingPoint> {
  var points = List<StartingPoint>()
  for pattern in Pattern.all {
    for (a, b) in [(first, second), (second, first)] {
      weeks = pattern.weeks.words()
        .list()
        .map(week => week.bytes.map(letter => if letter == 'A' { a.id } else { b.id }))
      points.push(StartingPoint { label: "{pattern.label}, {a.name} first", weeks })
    }
  }

  points
}

pub view NewScheduleDialog(
  child_id: Text,
  first: HouseholdName,
  second: HouseholdName,
  shown: ScheduleList,
  on.close,
) {
  live points = starting_points(first, second)
  live chosen_point = @points.first_where(point => point.weeks == @weeks)?.label else ""
  var start: Date? = none
  var weeks = starting_points(first, second)[0].weeks
  var previewed: Change? = none

  fn start_from(label: Text) {
    if @points.first_where(point => point.label == label) is some(point) { @weeks = point.weeks }
  }

  // Weeks that are added repeat the ones that are there.
  fn set_length(count: Int) {
    @weeks = List.filled_by(count, at => copy @weeks[at % @weeks.size])
  }

  <FormDialog title="New schedule" on.close={on.close()}>
    if @previewed is some(change) {
      <SchedulePreview
        child_id={child_id}
        change={change}
        on.back={@previewed = none}
        on.done={on.close()}
      />
    } else {
      <form on.submit={@previewed = @start.map(day => Change.save(day, @weeks))}>
        <Field
          label="Start date"
          type="date"
          value={edit @start}
          min="{shown.today}"
          max="{shown.last_start}"
          required
        />
        <label>
          "Starting point"
          <select value={@chosen_point} on.change={start_from(value)}>
            for point in @points { <option value={point.label}>{point.label}</option> }
            <option value="" disabled>"Your own"</option>
          </select>
        </label>
        <label>
          "Repeats every"
          <select value={@weeks.size} on.change={set_length(value)}>
            for count in 1..=4 {
              <option value="{count}">{count.with_noun("week", "weeks")}</option>
            }
          </select>
        </label>
        for at, _ in @weeks key at {
          <WeekFields
            number={at + 1}
            start={@start}
            households={[first, second]}
            ids={edit @weeks[at]}
          />
        }
        <small class="muted">
          "Saturday and Sunday go with Friday. Days before the start date don't change, and nor do moved days."
        </small>
        <FormButtons submit="Preview" on.cancel={on.close()}/>
      </form>
    }
  </FormDialog>
}

view WeekFields(number: Int, start: Date?, households: List<HouseholdName>, edit ids: List<Text>) {
  live monday = start?.monday().plus_days(7 * (number - 1))

  <fieldset class="week-fields">
    <legend>
      "Week {number}"
      if @monday is some(day) { <span class="muted">" · week of {short_date(day)}"</span> }
    </legend>
    for at in 0..5 {
      <div
        class="choices"
        role="radiogroup"
        aria-label="{locale.weekday_name(at + 1)} of week {number}"
      >
        <span>{locale.weekday_name(at + 1, short: true)}</span>
        for household in households {
          <label>
            <input
              type="radio"
              name="day-{number}-{at}"
              checked={@ids[at] == household.id}
              on.change={@ids[at] = household.id}
            />
            <span>{household.name}</span>
          </label>
        }
      </div>
    }
  </fieldset>
}
