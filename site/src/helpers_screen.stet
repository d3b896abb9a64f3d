// A guardian's list of helpers.
import icons { Icon }
import time { Date }
import ../../src/helpers { ChildName, Helper }
import ../../src/passes
import ./contact_forms { ContactLine, EditContactDialog, NewContactFields }
import ./helper_parts { BarNotice, PassList, occasion_text }
import ./layout { Shell }
import ./parts { EditButton, FormButtons, FormDialog, RemoveButton, confirm_removal }
import ./pass_dialog { PassDialog }

view HelpersScreen() at "/helpers" in Shell {
  live shown = await Server.helpers.list()
  var is_adding = false

  <title>"Helpers"</title>
  <header>
    <hgroup>
      <h1>"Helpers and passes"</h1>
      <p>"Only your household and the school can see this list."</p>
    </hgroup>
    if not @shown.is_barred_from_all {
      <button class="primary" on.click={@is_adding = true}>"Add a helper"</button>
    }
  </header>
  if @shown.is_barred_from_all {
    <p class="alert danger">
      "You can't see or change your household's helpers. Please contact the school office."
    </p>
  } else if @shown.helpers.is_empty() {
    <div class="empty">
      <Icon name={icons.heart_handshake}/>
      <p>
        "Add a grandparent, a sitter or a friend, and then give them a pass for the days they collect."
      </p>
    </div>
  }
  <div class="cards">
    for listed in @shown.helpers key listed.contact.id {
      <HelperCard listed={listed} own_children={@shown.children} today={@shown.today}/>
    }
  </div>
  if @is_adding {
    <FormDialog title="New helper" on.close={@is_adding = false}>
      <form
        on.submit={
          _ = await Server.helpers.add(form)
          @is_adding = false
        }
      >
        <NewContactFields example_relation="Grandmother"/>
        <FormButtons submit="Add" on.cancel={@is_adding = false}/>
      </form>
    </FormDialog>
  }
}

view HelperCard(listed: Helper, own_children: List<ChildName>, today: Date) {
  live contact = listed.contact
  var is_editing = false
  var is_giving = false

  fn remove() {
    detail = "All of their passes end at once."
    if await confirm_removal(@contact.name, detail) { await Server.helpers.remove(@contact.id) }
  }

  <section class="card stack">
    <header class="row">
      <ContactLine contact={@contact}/>
      <EditButton name={@contact.name} on.click={@is_editing = true}/>
      <RemoveButton name={@contact.name} on.click={await remove()}/>
    </header>
    <BarNotice listed={listed}/>
    <PassList passes={listed.passes}>
      view buttons(pass) {
        <button
          class="ghost small"
          aria-label="End {@contact.name}'s pass for {pass.child_name} on {occasion_text(pass.occasion)}"
          on.click={await Server.passes.end(@contact.id, pass.child_id, pass.occasion)}
        >
          "End"
        </button>
      }
    </PassList>
    if not own_children.is_empty() {
      <button
        class="card-action"
        aria-label="Give {@contact.name} a pass"
        on.click={@is_giving = true}
      >
        <Icon name={icons.plus}/>"Give a pass"
      </button>
    }
  </section>
  if @is_giving {
    <PassDialog
      contact={@contact}
      own_children={own_children}
      today={today}
      on.close={@is_giving = false}
    />
  }
  if @is_editing {
    <EditContactDialog
      contact={@contact}
      on.save={_ = await Server.helpers.update(@contact.id, value)}
      on.close={@is_editing = false}
    />
  }
}
