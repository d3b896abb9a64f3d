// The forms in which a guardian gives a helper a pass.
import locale
import time { Date }
import widgets/tabs
import ../../src/contacts { Contact }
import ../../src/helpers { ChildName }
import ../../src/passes
import ./calendar_parts { day_and_date }
import ./parts { Field, FormButtons, FormDialog }

table Kind | label: Str {
  weekly   | "Every week"
  once     | "One afternoon"
}

pub view PassDialog(contact: Contact, own_children: List<ChildName>, today: Date, on.close) {
  var kind = Kind.weekly

  <FormDialog title="A pass for {contact.name}" on.close={on.close()}>
    // allow(unchecked-edit): it only adds, and suggests today and all the children
    <form
      on.submit={
        match @kind {
          :weekly => await Server.passes.give_weekly(contact.id, form)
          :once => await Server.passes.give_once(contact.id, form)
        }
        on.close()
      }
    >
      <fieldset name="child_ids" class="choices">
        <legend>"To collect"</legend>
        for child in own_children {
          <label>
            <input type="checkbox" name="child_ids" value={child.id} checked/> {child.name}
          </label>
        }
      </fieldset>
      <tabs.Tabs
        id="kind"
        aria-label="How often"
        items={Kind.all}
        selected={@kind}
        on.select={@kind = value}
      >
        view label(choice) { "{choice.label}" }
      </tabs.Tabs>
      <tabs.Panel id="kind">
        match @kind {
          :weekly => <WeekdayChoices/>
          :once => <Field
            label="Day"
            name="day"
            type="date"
            value="{today}"
            min="{today}"
            required
          />
        }
      </tabs.Panel>
      <small class="muted">"A pass only counts on your household's own days."</small>
      <FormButtons submit="Give the pass" on.cancel={on.close()}/>
    </form>
  </FormDialog>
}

view WeekdayChoices() {
  <fieldset name="weekdays" class="choices">
    <legend>"On"</legend>
    for weekday in 1..=5 {
      <label>
        <input type="checkbox" name="weekdays" value="{weekday}"/> {locale.weekday_name(
          weekday,
          short: true,
        )}
      </label>
    }
  </fieldset>
}

// For a guardian who starts from a day in the calendar, and then picks the helper.
pub view DayPassDialog(child_id: Text, child_name: Str, day: Date, on.close) {
  live loaded = Server.helpers.list()

  fn give(helper_id: Int) {
    await Server.passes.give_once(helper_id, [child_id], day)
    await on.close()
  }

  <FormDialog title="Who may collect {child_name} on {day_and_date(day)}?" on.close={on.close()}>
    if @loaded is some(list) {
      if list.helpers.is_empty() {
        <p class="empty"><a href="/helpers">"Add a grandparent or a sitter first"</a></p>
      } else {
        <form on.submit={await give(form)}>
          <fieldset name="helper_id" class="choices" aria-label="Helper">
            for listed in list.helpers key listed.contact.id {
              <label>
                <input type="radio" name="helper_id" value="{listed.contact.id}" required/> {
                  listed.contact.name
                }
              </label>
            }
          </fieldset>
          <a href="/helpers">"Add a helper, or end a pass"</a>
          <FormButtons submit="Give the pass" on.cancel={on.close()}/>
        </form>
      }
    }
  </FormDialog>
}
