// How a helper is shown, both to their household and to the office.
import icons { Icon }
import locale
import ../../src/helpers { Helper, ListedPass, Problem }
import ../../src/records { PassDays }
import ./calendar_parts { day_and_date }

pub view BarNotice(listed: Helper) {
  if not listed.barred_from.is_empty() {
    <p class="alert danger">
      "The office doesn't allow them to collect {locale.list(listed.barred_from, :disjunction)}."
    </p>
  }
}

pub fn occasion_text(occasion: PassDays) -> Text {
  match occasion {
    :weekly(weekday) => "{locale.weekday_name(weekday)}s"
    :once(day) => day_and_date(day)
  }
}

pub view PassList(passes: List<ListedPass>, buttons: view(ListedPass)) {
  if passes.is_empty() {
    <p class="muted">"They have no pass, so they can't collect."</p>
  } else {
    <ul class="passes">
      for pass in passes key (pass.child_id, pass.occasion) {
        <li class.void={pass.problem is not none}>
          <Icon name={if pass.occasion is :weekly(_) { icons.repeat } else { icons.ticket }}/>
          <div>
            <strong>{occasion_text(pass.occasion)}</strong>
            <small>"{pass.child_name} · from {pass.giver}"</small>
            if pass.problem is some(problem) {
              <span class="badge warning">{problem_text(problem)}</span>
            }
          </div>
          buttons(pass)
        </li>
      }
    </ul>
  }
}

table problem_text(problem: Problem) -> Str {
  :helper_barred      => "On hold: they're barred"
  :giver_barred       => "On hold: its giver is barred"
  :day_moved          => "Other household's day"
  :none_of_their_days => "Falls on none of this household's days"
}
