// The office's record of one child.
import calls
import router
import time { Date }
import ../../src/bars
import ../../src/children
import ../../src/rota
import ../../src/schedules
import ./bar_list { Bars }
import ./child_forms { EditChildDialog }
import ./layout { Shell }
import ./parts { confirm_removal }
import ./rota_calendar { RotaCalendar }
import ./schedule_list { Schedules }

view ChildScreen(id: Text, edit start: Date? = none) at "/children/{id}" in Shell {
  live child = await Server.children.one(id)
  live choices = await Server.children.choices()
  live days = await Server.rota.show(id, @start)
  live planned = await Server.schedules.list(id)
  live barred = await Server.bars.list(id)
  live name = @child.details.name
  live decision = calls.deciding_on(@child)
  var is_editing = false

  fn remove() {
    detail = "Their bars and passes go with them. The log keeps their past handovers."
    if await confirm_removal(@name, detail) {
      await Server.children.remove(@decision.seen)
      router.push("/children")
    }
  }

  <title>{@name}</title>
  <header>
    <hgroup>
      <h1>{@name}</h1>
      <p>
        {@child.details.class_name}
        for household in @child.households {
          " · " <a href="/households/{household.id}">{household.name}</a>
        }
      </p>
    </hgroup>
    <div class="row">
      <button on.click={@is_editing = true}>"Edit"</button>
      <button class="ghost" on.click={await remove()}>"Remove child"</button>
    </div>
  </header>
  <div class="columns">
    <div class="wide stack">
      <RotaCalendar child={@child} shown={@days} start={edit @start}/>
      if @child.households is [first, second] {
        <Schedules child_id={id} first={first} second={second} shown={@planned}/>
      }
    </div>
    <div class="stack"><Bars child_id={id} child_name={@name} shown={@barred}/></div>
  </div>
  if @is_editing {
    <EditChildDialog child={@child} choices={@choices} on.close={@is_editing = false}/>
  }
}
