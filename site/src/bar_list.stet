// The adults whom the office has barred from collecting a child.
import calls
import locale
import widgets/dialog
import ../../src/bars { BarList, ListedBar }
import ../../src/names { Name }
import ./parts { Field, FormButtons, FormDialog, NameField }

pub view Bars(child_id: Text, child_name: Str, shown: BarList) {
  var is_adding = false

  <section class="card stack">
    <header class="row">
      <h2>"Barred"</h2>
      <button class="end" on.click={@is_adding = true}>"Bar someone"</button>
    </header>
    if shown.bars.is_empty() {
      <p class="muted">"Nobody is barred from collecting {child_name}."</p>
    } else {
      <ul class="list bars">
        for listed in shown.bars key listed.bar.name {
          <BarRow child_id={child_id} listed={listed}/>
        }
      </ul>
    }
  </section>
  if @is_adding {
    <FormDialog title="Bar someone from collecting {child_name}" on.close={@is_adding = false}>
      <NewBarForm
        child_id={child_id}
        listed_names={shown.listed_names}
        on.close={@is_adding = false}
      />
    </FormDialog>
  }
}

view NewBarForm(child_id: Text, listed_names: List<Text>, on.close) {
  var name = ""

  // allow(unchecked-edit): it only adds, and starts out blank
  <form
    data-never-store=""
    on.submit={
      await Server.bars.add(child_id, form)
      on.close()
    }
  >
    <NameField label="Their full name" name={edit @name} suggestions={listed_names}/>
    <Field
      label="Instruction for the gate"
      hint="Teachers see this, and guardians never do."
      name="instruction"
      placeholder="Keep the child inside and call the office."
    />
    <p class="alert">"Add a bar for each name that they go by, and for each brother or sister."</p>
    <FormButtons submit="Bar them" on.cancel={on.close()}/>
  </form>
}

view BarRow(child_id: Text, listed: ListedBar) {
  live bar = listed.bar
  live decision = calls.deciding_on(@bar)
  var is_clearing = false

  fn lift() {
    detail = "Any permission that they have will count again."
    if await dialog.confirm(
      "Lift the bar on {@bar.name}?",
      detail,
      accept: "Lift the bar",
      is_destructive: true,
    ) {
      await Server.bars.lift(child_id, @decision.seen)
    }
  }

  <li>
    <div>
      <strong class="danger">{@bar.name}</strong>
      if not @bar.instruction.is_blank() { <p>{@bar.instruction}</p> }
      <small>
        if not listed.matches.is_empty() {
          "Stops {locale.list(listed.matches)}"
        } else if listed.cleared.is_empty() {
          "Matches nobody on this child's lists"
        } else {
          "Stops nobody on this child's lists"
        }
      </small>
      for name in listed.cleared {
        <p class="cleared">
          <span>"Cleared: {name}"</span>
          <button
            class="link"
            aria-label="Take back clearing {name} from the bar on {@bar.name}"
            on.click={await Server.bars.take_back(child_id, @bar.name, name)}
          >
            "Take back"
          </button>
        </p>
      }
      <button
        class="link"
        aria-label="Clear a name from the bar on {@bar.name}"
        on.click={@is_clearing = true}
      >
        "Clear a name"
      </button>
    </div>
    <button class="small" aria-label="Lift the bar on {@bar.name}" on.click={await lift()}>
      "Lift"
    </button>
    if @is_clearing {
      <ClearDialog child_id={child_id} listed={listed} on.close={@is_clearing = false}/>
    }
  </li>
}

view ClearDialog(child_id: Text, listed: ListedBar, on.close) {
  live decision = calls.deciding_on(listed.bar)
  var typed = ""

  fn clear(name: Name) {
    detail = "This bar will no longer stop anyone of that name, so be sure that the barred person doesn't go by it."
    if await dialog.confirm(
      "Is {name} someone other than {listed.bar.name}?",
      detail,
      accept: "Yes, clear the name",
      is_destructive: true,
    ) {
      await Server.bars.clear_name(child_id, @decision.seen, name)
      await on.close()
    }
  }

  <FormDialog title="Clear a name from the bar on {listed.bar.name}" on.close={on.close()}>
    // allow(unchecked-edit): it only adds, and starts out blank
    <form data-never-store="" on.submit={await clear(form)}>
      <NameField label="Name to clear" name={edit @typed} suggestions={listed.matches}/>
      <p class="alert">
        "This is for someone whom the bar stops by mistake. Write the name as their household or their account has it."
      </p>
      <FormButtons submit="Clear" on.cancel={on.close()}/>
    </form>
  </FormDialog>
}
