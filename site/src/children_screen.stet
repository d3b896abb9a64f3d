// The office's register of children.
import extra/data_table { DataTable }
import ../../src/children
import ./child_forms { NewChildDialog }
import ./layout { Shell }

view ChildrenScreen() at "/children" in Shell {
  live rows = await Server.children.list()
  live choices = await Server.children.choices()
  live columns = [
    data_table.column("name", "Child"),
    data_table.column("class_name", "Class", filter: true),
    data_table.column("today_with", "Today with"),
    data_table.column("also_with", "Also lives with"),
    data_table.column("barred", "Barred"),
  ]
  live table = data_table.table(@rows, row => row.id, @columns, default_sort: "name")
  var is_adding = false

  <title>"Children"</title>
  <header>
    <h1>"Children"</h1>
    if not @choices.households.is_empty() {
      <button class="primary" on.click={@is_adding = true}>"Add a child"</button>
    }
  </header>
  if @choices.households.is_empty() {
    <div class="empty">
      <p>"Each child lives in one or two households, so those come first."</p>
      <a class="button primary" href="/households">"Go to the households"</a>
    </div>
  } else {
    <DataTable table={@table} label="All children" empty="No children yet.">
      view cell(row, field) {
        match field {
          "name" => <a class="row-link" href="/children/{row.id}">{row.name}</a>
          "barred" => <span class="danger">{row.barred}</span>
          else => "{@table.cell_text(row, field)}"
        }
      }
    </DataTable>
  }
  if @is_adding {
    <NewChildDialog choices={@choices} on.close={@is_adding = false}/>
  }
}
