// The office's list of households.
import router
import extra/data_table { DataTable }
import ../../src/households
import ./layout { Shell }
import ./parts { Field, FormButtons, FormDialog }

view HouseholdsScreen() at "/households" in Shell {
  live rows = await Server.households.list()
  live columns = [
    data_table.column("name", "Household"),
    data_table.column("guardians", "Guardians"),
    data_table.column("children", "Children"),
  ]
  live table = data_table.table(@rows, row => row.id, @columns, default_sort: "name")
  var is_adding = false

  <title>"Households"</title>
  <header>
    <h1>"Households"</h1>
    <button class="primary" on.click={@is_adding = true}>"Add a household"</button>
  </header>
  <DataTable
    table={@table}
    label="All households"
    empty="Start here. Add each home that a child lives in."
  >
    view cell(row, field) {
      match field {
        "name" => <a class="row-link" href="/households/{row.id}">{row.name}</a>
        "guardians" if row.guardians.is_empty() => <span class="badge warning">
          "No guardian yet"
        </span>
        else => "{@table.cell_text(row, field)}"
      }
    }
  </DataTable>
  if @is_adding {
    <FormDialog title="New household" on.close={@is_adding = false}>
      <form
        on.submit={
          id = await Server.households.add(form)
          router.push("/households/{id}")
        }
      >
        <Field label="Household name" name="name" placeholder="Diaz, Mill Lane" required/>
        <FormButtons submit="Add" on.cancel={@is_adding = false}/>
      </form>
    </FormDialog>
  }
}
