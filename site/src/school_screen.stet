// The office sets the school's name and time zone.
import editing { Draft }
import icons { Icon }
import widgets/toasts
import ../../src/school
import ./layout { Shell }
import ./parts { Field }

view SchoolScreen() at "/school" in Shell {
  live saved = await Server.school.details()
  live time_zones = await Server.school.time_zones()
  var draft = Draft.of(@saved)

  <title>"School"</title>
  <header>
    <h1>"School"</h1>
    <a class="button" href="/school/accounts"><Icon name={icons.key_round}/>"Accounts"</a>
  </header>
  <form
    class="card short-form"
    edits={edit @draft}
    key={1}
    on.submit={
      await Server.school.save(form)
      toasts.show("Saved", kind: :success)
    }
  >
    <Field label="School name" value={edit @draft.name} required/>
    <div>
      <label>
        "Time zone"
        <select value={edit @draft.time_zone} required>
          <option value="">"Choose…"</option>
          for time_zone in @time_zones { <option value={time_zone}>{time_zone}</option> }
        </select>
      </label>
      <small class="hint">"The gate's list starts afresh at midnight in this zone."</small>
    </div>
    <button class="primary">"Save"</button>
  </form>
}
