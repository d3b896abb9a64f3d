// What the office's calendar and the guardians' have in common.
import icons { Icon }
import locale
import time { Date }
import ../../src/days { WeekPage }

pub fn short_date(day: Date) -> Text { locale.date(day, :month_and_day) }

pub fn day_and_date(day: Date) -> Text { "{locale.weekday_name(day.weekday())}, {short_date(day)}" }

pub view DayLabel(day: Date) {
  <time>
    <span>"{locale.weekday_name(day.weekday(), short: true)} "</span><span>{short_date(day)}</span>
  </time>
}

pub view WeekPager(page: WeekPage, edit start: Date?) {
  <div class="row pager">
    <button
      class="icon"
      aria-label="Earlier weeks"
      disabled={page.earlier is none}
      on.click={@start = page.earlier}
    >
      <Icon name={icons.chevron_left}/>
    </button>
    <button
      class="icon"
      aria-label="Later weeks"
      disabled={page.later is none}
      on.click={@start = page.later}
    >
      <Icon name={icons.chevron_right}/>
    </button>
  </div>
}
