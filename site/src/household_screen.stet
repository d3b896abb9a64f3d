// The office's record of one household.
import calls
import editing { Draft }
import router
import ../../src/helpers { Helper }
import ../../src/households { HouseholdRecord }
import ./contact_forms { ContactLine }
import ./guardian_list { GuardianList }
import ./helper_parts { BarNotice, PassList }
import ./layout { Shell }
import ./parts { Field, FormButtons, FormDialog, confirm_removal }

view HouseholdScreen(id: Text) at "/households/{id}" in Shell {
  live household = await Server.households.one(id)
  live its_helpers = await Server.households.helpers_of(id)
  live decision = calls.deciding_on(@household)
  var is_renaming = false

  fn remove() {
    detail = "Its guardians and helpers go with it."
    if await confirm_removal(@household.name, detail) {
      await Server.households.remove(@decision.seen)
      router.push("/households")
    }
  }

  <title>{@household.name}</title>
  <header>
    <hgroup><h1>{@household.name}</h1><p>"Household"</p></hgroup>
    <button on.click={@is_renaming = true}>"Rename"</button>
    <button class="ghost" on.click={await remove()}>"Remove household"</button>
  </header>
  <div class="columns">
    <div class="wide stack">
      <GuardianList household={@household}/><Helpers everyone={@its_helpers}/>
    </div>
    <div class="stack"><Residents household={@household}/></div>
  </div>
  if @is_renaming {
    <RenameDialog household={@household} on.close={@is_renaming = false}/>
  }
}

view Helpers(everyone: List<Helper>) {
  <section class="card stack">
    <hgroup><h2>"Helpers"</h2><p>"The guardians keep this list themselves."</p></hgroup>
    <ul class="list">
      for listed in everyone key listed.contact.id {
        <li>
          <div class="stack">
            <ContactLine contact={listed.contact}/>
            <BarNotice listed={listed}/>
            <PassList passes={listed.passes}/>
          </div>
        </li>
      }
      if everyone.is_empty() { <li class="muted">"They haven't added anyone."</li> }
    </ul>
  </section>
}

view Residents(household: HouseholdRecord) {
  <section class="card stack">
    <h2>"Lives here"</h2>
    if household.children.is_empty() {
      <p class="empty"><a href="/children">"Add a child to the register"</a></p>
    } else {
      <ul class="list">
        for child in household.children {
          <li>
            <div>
              <a href="/children/{child.id}">{child.name}</a><small>{child.class_name}</small>
            </div>
          </li>
        }
      </ul>
    }
  </section>
}

view RenameDialog(household: HouseholdRecord, on.close) {
  var draft = Draft.of(household.name)

  <FormDialog title="Rename the household" on.close={on.close()}>
    <form
      edits={edit @draft}
      key={household.id}
      on.submit={
        await Server.households.rename(household.id, form)
        on.close()
      }
    >
      <Field label="Household name" value={edit @draft} required/>
      <FormButtons submit="Save" on.cancel={on.close()}/>
    </form>
  </FormDialog>
}
