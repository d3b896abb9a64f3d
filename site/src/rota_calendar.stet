// The office's calendar of whose days are whose.
import icons { Icon }
import time { Date }
import widgets/dialog
import widgets/menus
import ../../src/children { ChildRecord, HouseholdName }
import ../../src/rota { Rota, RotaDay }
import ./calendar_parts { DayLabel, WeekPager, day_and_date, short_date }
import ./parts { FormButtons, FormDialog }

pub view RotaCalendar(child: ChildRecord, shown: Rota, edit start: Date?) {
  <section class="card stack">
    if child.households is [first, second] {
      <header class="row">
        <hgroup>
          <h2>"Whose days"</h2><p>"Choose a day to move it. A moved day beats every schedule."</p>
        </hgroup>
        <WeekPager page={shown.page} start={edit @start}/>
      </header>
      <Weeks child_id={child.id} first={first} second={second} shown={shown}/>
    } else {
      <h2>"Whose days"</h2>
      <p class="muted">"{child.details.name} has one household, so every day is theirs."</p>
    }
  </section>
}

const what_moving_does = "Only that household's guardians and passes will count."

view Weeks(child_id: Text, first: HouseholdName, second: HouseholdName, shown: Rota) {
  var chosen: RotaDay? = none

  fn move(dates: List<Date>, description: Text, to: HouseholdName) {
    if await dialog.confirm("Give {description} to {to.name}?", what_moving_does, accept: "Move") {
      await Server.rota.move_days(child_id, dates, to.id)
    }
  }

  fn put_back(dates: List<Date>, description: Text) {
    detail = "Its days will follow the schedule again, including the weekend."
    if await dialog.confirm("Put {description} back on schedule?", detail, accept: "Put back") {
      await Server.rota.put_back(child_id, dates)
    }
  }

  <div class="calendar rota">
    for week in shown.weeks {
      for day in week.days {
        owner = if day.side == :first { first } else { second }
        <button
          class="plain day {day.side.name}"
          class.moved={day.is_moved}
          aria-current={if day.date == shown.today { "date" }}
          aria-label="{short_date(day.date)}: {owner.name}"
          disabled={not day.can_move}
          on.click={@chosen = day}
        >
          <DayLabel day={day.date}/>
          <strong>{owner.name}</strong>
          if day.is_moved { <small>"Moved"</small> }
        </button>
      }
      description = "the week of {short_date(week.monday)}"
      <menus.Menu
        class="ghost icon"
        aria-label="Move {description}"
        disabled={week.movable.is_empty()}
      >
        view label() { <Icon name={icons.arrow_left_right}/> }
        for household in [first, second] {
          <menus.MenuItem on.click={await move(week.movable, description, household)}>
            "Give the week to {household.name}"
          </menus.MenuItem>
        }
        if not week.moved.is_empty() {
          <menus.MenuItem on.click={await put_back(week.moved, description)}>
            "Put the week back on schedule"
          </menus.MenuItem>
        }
      </menus.Menu>
    }
  </div>
  if @chosen is some(day) {
    (owner, other) = if day.side == :first { (first, second) } else { (second, first) }
    <DayDialog child_id={child_id} day={day} owner={owner} other={other} on.close={@chosen = none}/>
  }
}

view DayDialog(child_id: Text, day: RotaDay, owner: HouseholdName, other: HouseholdName, on.close) {
  fn give(to: HouseholdName) {
    await Server.rota.move_days(child_id, [day.date], to.id)
    await on.close()
  }

  fn put_back() {
    await Server.rota.put_back(child_id, [day.date])
    await on.close()
  }

  <FormDialog title="Give {day_and_date(day.date)} to {other.name}?" on.close={on.close()}>
    <form on.submit={await give(other)}>
      <p>{what_moving_does}</p>
      if day.is_moved {
        <button type="button" class="other-choice" on.click={await put_back()}>
          "Put back on schedule"
        </button>
      } else {
        <button type="button" class="other-choice" on.click={await give(owner)}>
          "Keep it with {owner.name}"
        </button>
      }
      <FormButtons submit="Move" on.cancel={on.close()}/>
    </form>
  </FormDialog>
}
