// The forms that add a child and edit their details.
import editing { Draft }
import locale
import router
import text_search
import widgets/combobox { Option }
import ../../src/children { ChildRecord, Choices, Details, HouseholdName }
import ./parts { Field, FormButtons, FormDialog }

pub view NewChildDialog(choices: Choices, on.close) {
  var draft = Draft<Details>.blank()

  <FormDialog title="New child" on.close={on.close()}>
    <form
      edits={edit @draft}
      key={1}
      on.submit={
        id = await Server.children.add(form)
        router.push("/children/{id}")
      }
    >
      <ChildFields child={edit @draft} choices={choices}/>
      <FormButtons submit="Add" on.cancel={on.close()}/>
    </form>
  </FormDialog>
}

pub view EditChildDialog(child: ChildRecord, choices: Choices, on.close) {
  var draft = Draft.of(child.details)

  <FormDialog title="{child.details.name}'s details" on.close={on.close()}>
    <form
      edits={edit @draft}
      key={child.id}
      on.submit={
        await Server.children.update(child.id, form)
        on.close()
      }
    >
      <ChildFields child={edit @draft} choices={choices}/>
      <small class="muted">
        "Changing a household ends its passes, and clears any moved days."
      </small>
      <FormButtons submit="Save" on.cancel={on.close()}/>
    </form>
  </FormDialog>
}

view ChildFields(edit child: Draft<Details>, choices: Choices) {
  <div class="field-pair">
    <Field label="Child's name" value={edit @child.name} required autocomplete="off"/>
    <Field label="Class name" value={edit @child.class_name} required/>
  </div>
  <HouseholdField label="First household" id={edit @child.first} households={choices.households}/>
  <HouseholdField label="Second household" id={edit @child.second} households={choices.households}>
    <small class="hint">"Leave this blank if the child has one home."</small>
  </HouseholdField>
  if not @child.second.text().is_empty() {
    <label>
      "The first household has"
      <select value={edit @child.weeks} required>
        <option value="">"Choose…"</option>
        for choice in choices.alternations {
          <option value={choice.weeks.name}>
            "Every other week, from {locale.date(choice.monday, :month_and_day)}"
          </option>
        }
        <option value="every_week">"Every week, unless a day is moved"</option>
      </select>
    </label>
  }
}

view HouseholdField(
  label: Str,
  edit id: Draft<Text?>,
  households: List<HouseholdName>,
  children: view(),
) {
  var search = ""
  live options =
    households.map(it => Option { value: it.id, label: it.name }).sorted_by(it => it.label[..])

  <div>
    <label>
      {label}
      <combobox.SelectField
        value={edit @id}
        options={@options.filter(option => text_search.contains(option.label, @search))}
        saved={@options.first_where(option => option.value == @id.text())}
        no_options="No such household. Add it under Households first."
        on.search={@search = value}
      />
    </label>
    children()
  </div>
}
