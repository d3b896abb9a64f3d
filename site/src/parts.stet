// Small views and questions that several screens use.
import icons { Icon }
import text_search
import widgets/combobox
import widgets/dialog

// An input and its label. If what's typed is refused, Stet puts the reason after the label, inside
// the div.
pub view Field(label: Str, hint: Str = "", ...input) {
  <div>
    <label>{label} <input .../></label>
    if not hint.is_empty() { <small class="hint">{hint}</small> }
  </div>
}

// A field called "name", which suggests some names and takes any.
pub view NameField(label: Str, edit name: Text, suggestions: List<Text>) {
  <div>
    <label>
      {label}
      <combobox.Combobox
        name="name"
        required
        text={@name}
        options={suggestions.filter(suggestion => text_search.contains(suggestion, @name))}
        no_options=""
        on.input={@name = value}
        on.pick={@name = value}
      >
        view row(suggestion) { "{suggestion}" }
      </combobox.Combobox>
    </label>
  </div>
}

pub view FormDialog(title: Str, on.close, children: view()) {
  <dialog.Dialog aria-label={title} class="form-dialog" on.close={on.close()}>
    <h2>{title}</h2>
    children()
  </dialog.Dialog>
}

pub view FormButtons(submit: Str, on.cancel) {
  <footer>
    <button type="button" on.click={on.cancel()}>"Cancel"</button>
    <button class="primary">{submit}</button>
  </footer>
}

pub view EditButton(name: Str, ...button) {
  <button class="ghost icon" aria-label="Edit {name}" data-tip="Edit" ...>
    <Icon name={icons.pencil}/>
  </button>
}

pub view RemoveButton(name: Str, ...button) {
  <button class="ghost icon" aria-label="Remove {name}" data-tip="Remove" ...>
    <Icon name={icons.trash}/>
  </button>
}

// `detail` says what goes with them.
pub fn confirm_removal(name: Str, detail: Str) -> Bool {
  await dialog.confirm("Remove {name}?", detail, accept: "Remove", is_destructive: true)
}
