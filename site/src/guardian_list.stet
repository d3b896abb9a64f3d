// A household's guardians, as the office keeps them.
import widgets/dialog
import ../../src/contacts { NewContact }
import ../../src/guardians
import ../../src/households { Guardian, HouseholdRecord }
import ./contact_forms { ContactLine, EditContactDialog, NewContactFields }
import ./parts { EditButton, Field, FormButtons, FormDialog, RemoveButton, confirm_removal }

pub view GuardianList(household: HouseholdRecord) {
  var is_adding = false

  fn add(contact: NewContact, email: Text?) {
    await Server.guardians.add(household.id, contact, email) catch refusal {
      if refusal.code != "helper_has_name" { fail refusal }
      detail = "If this is the same person, the new guardian replaces the helper, whose passes end."
      if not await dialog.confirm(
        refusal.message,
        detail,
        accept: "Replace the helper",
        decline: "Keep the helper",
        is_destructive: true,
      ) {
        return
      }

      await Server.guardians.add(household.id, contact, email, true)
    }

    @is_adding = false
  }

  <section class="card stack">
    <header class="row">
      <h2>"Guardians"</h2>
      <button class="primary end" on.click={@is_adding = true}>"Add a guardian"</button>
    </header>
    if household.guardians.is_empty() {
      <p class="empty">"Nobody can collect on this household's days until it has a guardian."</p>
    } else {
      <ul class="list">
        for guardian in household.guardians key guardian.contact.id {
          <GuardianRow household_id={household.id} guardian={guardian}/>
        }
      </ul>
    }
  </section>
  if @is_adding {
    <FormDialog title="New guardian" on.close={@is_adding = false}>
      <form on.submit={await add(form)}>
        <NewContactFields example_relation="Mother"/>
        <Field
          label="Email"
          hint="We'll send an invitation. Without one they can collect, but can't give passes."
          name="email"
          type="email"
          autocomplete="off"
        />
        <FormButtons submit="Add" on.cancel={@is_adding = false}/>
      </form>
    </FormDialog>
  }
}

view GuardianRow(household_id: Text, guardian: Guardian) {
  live contact = guardian.contact
  var is_editing = false
  var is_inviting = false

  fn remove() {
    detail = "They can no longer collect, and the passes that they gave will end."
    if await confirm_removal(@contact.name, detail) {
      await Server.guardians.remove(household_id, @contact.id)
    }
  }

  <li>
    <ContactLine contact={@contact}/>
    if not guardian.has_account {
      <button class="small" aria-label="Invite {@contact.name}" on.click={@is_inviting = true}>
        "Invite"
      </button>
    }
    <EditButton name={@contact.name} on.click={@is_editing = true}/>
    <RemoveButton name={@contact.name} on.click={await remove()}/>
  </li>
  if @is_editing {
    <EditContactDialog
      contact={@contact}
      on.save={_ = await Server.guardians.update(household_id, @contact.id, value)}
      on.close={@is_editing = false}
    />
  }
  if @is_inviting {
    <FormDialog title="An account for {@contact.name}" on.close={@is_inviting = false}>
      <form
        on.submit={
          await Server.guardians.invite(household_id, @contact.id, form)
          @is_inviting = false
        }
      >
        <Field label="Email" name="email" type="email" required autocomplete="off"/>
        <FormButtons submit="Send the invitation" on.cancel={@is_inviting = false}/>
      </form>
    </FormDialog>
  }
}
