// The forms that add a child and edit their details.
import editing { Draft }
import router
import text_search
import widgets/combobox { Option }
import ../../src/children { ChildRecord, Choices, Details, HouseholdName }
import ./calendar_parts { short_date }
import ./parts { Field, FormButtons, FormDialog }

pub view NewChildDialog(choices: Choices, on.close) {
  var draft = Draft<Details>.blank()

  <FormDialog title="New child" on.close={on.close()}>
    <form
      edits={edit @draft}
      key={1}
      on.submit={
        id = await Server.children.add(form)
        router.push("/children/{id}")
      }
    >
      <ChildFields child={edit @draft} choices={choices}/>
      <WeeksField child={edit @draft} choices={choices}/>
      <FormButtons submit="Add" on.cancel={on.close()}/>
    </form>
  </FormDialog>
}

pub view EditChildDialog(child: ChildRecord, choices: Choices, on.close) {
  var draft = Draft.of(child.details)
  live chosen_ids = [@draft.first.value(), @draft.second.value()].filter_map(id => id)
  live has_new_households = @chosen_ids.sorted() != child.households.map(it => it.id).sorted()

  <FormDialog title="{child.details.name}'s details" on.close={on.close()}>
    <form
      edits={edit @draft}
      key={child.id}
      on.submit={
        await Server.children.update(child.id, form)
        on.close()
      }
    >
      <ChildFields child={edit @draft} choices={choices}/>
      if @has_new_households {
        <WeeksField child={edit @draft} choices={choices}/>
        <p class="alert warning">
          "Changing the households clears {child.details.name}'s schedules and moved days, and ends the passes of a household that they leave."
        </p>
      }
      <FormButtons submit="Save" on.cancel={on.close()}/>
    </form>
  </FormDialog>
}

view ChildFields(edit child: Draft<Details>, choices: Choices) {
  <div class="field-pair">
    <Field label="Child's name" value={edit @child.name} required autocomplete="off"/>
    <Field label="Class name" value={edit @child.class_name} required/>
  </div>
  <HouseholdField label="First household" id={edit @child.first} households={choices.households}/>
  <HouseholdField label="Second household" id={edit @child.second} households={choices.households}>
    <small class="hint">"Leave this blank if the child has one home."</small>
  </HouseholdField>
}

view WeeksField(edit child: Draft<Details>, choices: Choices) {
  if not @child.second.text().is_empty() {
    first =
      choices.households.first_where(it => it.id == @child.first.value())?.name else "The first"
    second =
      choices.households.first_where(it => it.id == @child.second.value())?.name else "The second"
    <div>
      <label>
        "Whose weeks"
        <select value={edit @child.weeks} required>
          <option value="">"Choose…"</option>
          for choice in choices.alternations {
            <option value={choice.weeks.name}>
              "{if choice.this_week == :first { first } else { second }} this week, then alternating"
            </option>
          }
          <option value="every_week">"{first} every week"</option>
        </select>
      </label>
      <small class="hint">
        "This applies at once, to the week of {short_date(choices.this_monday)}, and holds until a schedule starts."
      </small>
    </div>
  }
}

view HouseholdField(
  label: Str,
  edit id: Draft<Text?>,
  households: List<HouseholdName>,
  children: view(),
) {
  var search = ""
  live options =
    households.map(it => Option { value: it.id, label: it.name }).sorted_by(it => it.label[..])

  <div>
    <label>
      {label}
      <combobox.SelectField
        value={edit @id}
        options={@options.filter(option => text_search.contains(option.label, @search))}
        saved={@options.first_where(option => option.value == @id.text())}
        no_options="No such household. Add it under Households first."
        on.search={@search = value}
      />
    </label>
    children()
  </div>
}
