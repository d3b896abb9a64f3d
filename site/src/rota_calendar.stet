// The office's calendar of whose days are whose.
import icons { Icon }
import time { Date }
import widgets/dialog
import widgets/menus
import ../../src/children { ChildRecord, HouseholdName }
import ../../src/rota { Rota }
import ./calendar_parts { DayLabel, WeekPager, day_and_date, short_date }

pub view RotaCalendar(child: ChildRecord, shown: Rota, edit start: Date?) {
  <section class="card stack">
    if child.households is [first, second] {
      <header class="row">
        <hgroup>
          <h2>"Whose days"</h2><p>"Choose a day to move it to the other household."</p>
        </hgroup>
        <WeekPager page={shown.page} start={edit @start}/>
      </header>
      <Weeks child_id={child.id} first={first} second={second} shown={shown}/>
    } else {
      <h2>"Whose days"</h2>
      <p class="muted">"{child.details.name} has one household, so every day is theirs."</p>
    }
  </section>
}

view Weeks(child_id: Text, first: HouseholdName, second: HouseholdName, shown: Rota) {
  fn move(dates: List<Date>, description: Text, to: HouseholdName) {
    detail = "Only that household's guardians and passes will count."
    if await dialog.confirm("Give {description} to {to.name}?", detail, accept: "Move") {
      await Server.rota.move_days(child_id, dates, to.id)
    }
  }

  <div class="calendar rota">
    for week in shown.weeks {
      for day in week.days {
        (owner, other) = if day.side == :first { (first, second) } else { (second, first) }
        <button
          class="plain day {day.side.name}"
          class.moved={day.is_moved}
          aria-current={if day.date == shown.today { "date" }}
          aria-label="{short_date(day.date)}: {owner.name}"
          disabled={not day.can_move}
          on.click={await move([day.date], day_and_date(day.date), other)}
        >
          <DayLabel day={day.date}/>
          <strong>{owner.name}</strong>
          if day.is_moved { <small>"Moved"</small> }
        </button>
      }
      description = "the week of {short_date(week.monday)}"
      <menus.Menu
        class="ghost icon"
        aria-label="Move {description}"
        disabled={week.movable.is_empty()}
      >
        view label() { <Icon name={icons.arrow_left_right}/> }
        for household in [first, second] {
          <menus.MenuItem on.click={await move(week.movable, description, household)}>
            "Give the week to {household.name}"
          </menus.MenuItem>
        }
      </menus.Menu>
    }
  </div>
}
