// A guardian's first screen: who collects each child today, and in the weeks ahead.
import avatar { Avatar }
import icons { Icon }
import locale
import time { Date }
import ../../src/family { FamilyChild, FamilyDay, ShownRefusal }
import ./calendar_parts { DayLabel, WeekPager }
import ./layout { Shell }
import ./pass_dialog { DayPassDialog }

view FamilyScreen(edit start: Date? = none) at "/family" in Shell {
  live shown = await Server.family.overview(@start)

  <title>"Your children"</title>
  <header>
    <hgroup><h1>"Your children"</h1><p>{locale.date(@shown.today, :full)}</p></hgroup>
    <WeekPager page={@shown.page} start={edit @start}/>
  </header>
  if not @shown.barred_from.is_empty() {
    <p class="alert danger">
      "You can't collect {locale.list(@shown.barred_from, :disjunction)}, or arrange their pickups. Please speak to the school office."
    </p>
  } else if @shown.children.is_empty() {
    <p class="empty">"The office hasn't added a child to your household yet."</p>
  }
  <div class="cards roomy">
    for child in @shown.children { <ChildCard child={child}/> }
  </div>
}

view ChildCard(child: FamilyChild) {
  var chosen_day: Date? = none

  <section class="card stack">
    <header class="person">
      <Avatar name={child.name}/>
      <div><h2>{child.name}</h2><small>{child.class_name}</small></div>
    </header>
    for i, refusal in child.refusals key i { <Refusal refusal={refusal}/> }
    <Today child={child}/>
    if child.next_schedule is some(start) {
      <p class="alert next-schedule">"A new schedule starts on {locale.date(start, :full)}."</p>
    }
    <div class="calendar">
      for day in child.days {
        <Day day={day} is_today={day.date == child.today.date} on.choose={@chosen_day = day.date}/>
      }
    </div>
    <small class="muted">"Choose one of your days to let a helper collect that afternoon."</small>
  </section>
  if @chosen_day is some(day) {
    <DayPassDialog
      child_id={child.id}
      child_name={child.name}
      day={day}
      on.close={@chosen_day = none}
    />
  }
}

view Refusal(refusal: ShownRefusal) {
  <div class="refusal" role="alert">
    <Icon name={icons.triangle_alert}/>
    <p>
      <strong>"{locale.time(refusal.time)}: {refusal.name else "Someone"} was turned away."</strong>
      if refusal.reason is some(reason) { " {reason}" }
    </p>
  </div>
}

view Today(child: FamilyChild) {
  live allowed = child.today.guardians + child.today.helpers

  match child.whereabouts {
    :left(departure) => {
      <p class="alert success">
        "Left school at {locale.time(departure.time)} with {departure.collector else "the other household"}."
      </p>
    }
    :absent => <p class="alert warning">"Marked absent today."</p>
    :not_collected if not child.today.is_ours => <p class="alert">
      "Today is the other household's day."
    </p>
    :not_collected => <p class="alert primary">
      "Today, {locale.list(@allowed, :disjunction)} may collect."
    </p>
  }
}

// A day that has passed is left blank, since the plan may have been different then.
view Day(day: FamilyDay, is_today: Bool, on.choose) {
  if not day.can_plan {
    <div class="day closed"><DayLabel day={day.date}/></div>
  } else if not day.is_ours {
    <div class="day theirs" aria-current={if is_today { "date" }}>
      <DayLabel day={day.date}/><span class="who">"Other home"</span>
    </div>
  } else {
    <button
      class="plain day"
      class.ours={day.helpers.is_empty()}
      class.helped={not day.helpers.is_empty()}
      aria-current={if is_today { "date" }}
      on.click={on.choose()}
    >
      <DayLabel day={day.date}/>
      <strong class="who">
        if day.helpers.is_empty() { "Your day" } else { "{day.helpers.join(", ")}" }
      </strong>
    </button>
  }
}
