// The views that guardians and helpers have in common.
import avatar { Avatar }
import calls { Edit }
import editing { Draft }
import ../../src/contacts { Contact, ContactDetails }
import ./parts { Field, FormButtons, FormDialog }

// `children` goes under the name.
pub view ContactLine(contact: Contact, children: view()) {
  live details = contact.details

  <div class="person">
    <Avatar name={contact.name}/>
    <div>
      <strong>{contact.name}</strong>
      <small>
        {@details.relation}
        if not @details.relation.is_blank() and not @details.phone.is_blank() { " · " }
        if not @details.phone.is_blank() { <a href="tel:{@details.phone}">{@details.phone}</a> }
      </small>
      children()
    </div>
  </div>
}

pub view NewContactFields(example_relation: Str) {
  <Field
    label="Full name"
    hint="As it's written on their ID. It can't be changed later."
    name="name"
    required
    autocomplete="off"
  />
  <div class="field-pair">
    <Field label="Relation" name="relation" placeholder={example_relation} autocomplete="off"/>
    <Field label="Phone" name="phone" type="tel" autocomplete="off"/>
  </div>
}

// `on.save` has to await the mutation, so that the form hears if it's refused.
pub view EditContactDialog(contact: Contact, on.save: Edit<ContactDetails>, on.close) {
  var draft = Draft.of(contact.details)

  <FormDialog title={contact.name} on.close={on.close()}>
    <form
      edits={edit @draft}
      key={contact.id}
      on.submit={
        await on.save(form)
        on.close()
      }
    >
      <div class="field-pair">
        <Field label="Relation" value={edit @draft.relation} autocomplete="off"/>
        <Field label="Phone" value={edit @draft.phone} type="tel" autocomplete="off"/>
      </div>
      <FormButtons submit="Save" on.cancel={on.close()}/>
    </form>
  </FormDialog>
}
