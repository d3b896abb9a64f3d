// What the office sees before it saves or cancels a schedule.
import calls
import locale
import ../../src/schedules { Change, Preview }
import ./calendar_parts { DayLabel }

pub view SchedulePreview(child_id: Text, change: Change, on.back, on.done) {
  live loaded = Server.schedules.preview(child_id, change)

  if @loaded.failure is some(refusal) {
    <p class="alert danger" role="alert">{refusal.message}</p>
    <footer><button on.click={on.back()}>"Back"</button></footer>
  } else if @loaded is some(shown) {
    <Decision shown={shown} on.back={on.back()} on.done={on.done()}/>
  }
}

view Decision(shown: Preview, on.back, on.done) {
  live decision = calls.deciding_on(shown.proposal)
  live is_saving = shown.proposal.change is :save(_, _)
  var may_replace = false

  fn confirm() {
    await Server.schedules.confirm(@decision.seen, @may_replace)
    await on.done()
  }

  <form class="preview" on.submit={await confirm()}>
    <p tabindex="-1" autofocus>"From {locale.date(shown.start, :full)}, the days would be:"</p>
    <div class="calendar">
      for day in shown.weeks.flat_map(week => week.days) {
        <div
          class="day {day.side.name}"
          class.moved={day.is_moved}
          class.closed={day.date < shown.start}
        >
          <DayLabel day={day.date}/>
          <strong>{shown.households[Int(day.side)].name}</strong>
          if day.is_moved { <small>"Moved"</small> }
        </div>
      }
    </div>
    if shown.lost_passes.is_empty() {
      <p class="muted">"No one-day pass would stop counting."</p>
    } else {
      <h3>"One-day passes that would stop counting"</h3>
      <ul class="lost-passes">
        for at, pass in shown.lost_passes key at {
          <li>"{pass.helper} ({pass.household}), {locale.date(pass.date)}"</li>
        }
      </ul>
    }
    if shown.is_replacing {
      <label>
        <input type="checkbox" name="may_replace" checked={edit @may_replace}/>
        "Replace the schedule that already starts on this date"
      </label>
    }
    <footer>
      <button type="button" on.click={on.back()}>"Back"</button>
      <button class={if @is_saving { "primary" } else { "danger" }}>
        if @is_saving { "Save the schedule" } else { "Cancel the schedule" }
      </button>
    </footer>
  </form>
}
