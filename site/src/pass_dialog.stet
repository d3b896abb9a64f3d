// The form in which a guardian gives a helper a pass.
import locale
import time { Date }
import widgets/tabs
import ../../src/contacts { Contact }
import ../../src/helpers { ChildName }
import ../../src/passes
import ./parts { Field, FormButtons, FormDialog }

table Kind | label: Str {
  weekly   | "Every week"
  once     | "One afternoon"
}

pub view PassDialog(contact: Contact, own_children: List<ChildName>, today: Date, on.close) {
  var kind = Kind.weekly

  <FormDialog title="A pass for {contact.name}" on.close={on.close()}>
    // allow(unchecked-edit): it only adds, and suggests today and all the children
    <form
      on.submit={
        match @kind {
          :weekly => await Server.passes.give_weekly(contact.id, form)
          :once => await Server.passes.give_once(contact.id, form)
        }
        on.close()
      }
    >
      <fieldset name="child_ids" class="choices">
        <legend>"To collect"</legend>
        for child in own_children {
          <label>
            <input type="checkbox" name="child_ids" value={child.id} checked/> {child.name}
          </label>
        }
      </fieldset>
      <tabs.Tabs
        id="kind"
        aria-label="How often"
        items={Kind.all}
        selected={@kind}
        on.select={@kind = value}
      >
        view label(choice) { "{choice.label}" }
      </tabs.Tabs>
      <tabs.Panel id="kind">
        match @kind {
          :weekly => <WeekdayChoices/>
          :once => <Field
            label="Day"
            name="day"
            type="date"
            value="{today}"
            min="{today}"
            required
          />
        }
      </tabs.Panel>
      <small class="muted">"A pass only counts on your household's own days."</small>
      <FormButtons submit="Give the pass" on.cancel={on.close()}/>
    </form>
  </FormDialog>
}

view WeekdayChoices() {
  <fieldset name="weekdays" class="choices">
    <legend>"On"</legend>
    for weekday in 1..=5 {
      <label>
        <input type="checkbox" name="weekdays" value="{weekday}"/> {locale.weekday_name(
          weekday,
          short: true,
        )}
      </label>
    }
  </fieldset>
}
