// The office's log of one day at the gate.
import locale
import time { Date }
import extra/data_table { DataTable, FilterOption }
import ../../src/day_log { Event }
import ./layout { Shell }

table tone(event: Event) -> Literal {
  :collected   => "success"
  :absent      => "warning"
  :turned_away => "danger"
  :note        => "primary"
}

view LogScreen(edit day: Date? = none) at "/log" in Shell {
  live shown = await Server.day_log.show(@day)
  live event_options = Event.all.map(kind => FilterOption { value: kind.name, label: kind.label })
  live columns = [
    data_table.column("time", "Time"),
    data_table.column("child", "Child"),
    data_table.column("event", "Event", options: @event_options),
    data_table.column("details", "Details", cell_class: "wrap"),
    data_table.column("staff", "Recorded by"),
  ]
  live table = data_table.table(@shown.entries, entry => entry.id, @columns)

  <title>"Log"</title>
  <header>
    <hgroup><h1>"Gate log"</h1><p>{locale.date(@shown.day, :full)}</p></hgroup>
    <div>
      <input
        type="date"
        aria-label="Day"
        max="{@shown.today}"
        value={@day else @shown.day}
        on.change={@day = value}
      />
    </div>
  </header>
  <dl class="stats">
    for kind in Event.all key kind {
      <div>
        <dt>{kind.label}</dt><dd>"{@shown.entries.count(entry => entry.event == kind)}"</dd>
      </div>
    }
  </dl>
  <DataTable table={@table} label="Entries" empty="Nothing was recorded on this day.">
    view cell(entry, field) {
      match field {
        "time" => "{locale.time(entry.time)}"
        "event" => <span class="badge {tone(entry.event)}">{entry.event.label}</span>
        else => "{@table.cell_text(entry, field)}"
      }
    }
  </DataTable>
}
