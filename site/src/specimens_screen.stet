// Every specimen, and what each has cost.
import icons { Icon }
import extra/data_table { DataTable }
import ../../src/account
import ../../src/specimens
import ./layout { Shell }
import ./specimen_forms { CreateDialog }

const columns = [data_table.column("name", "Specimen", cell_class: "wrap")]

view SpecimensScreen() at "/specimens" in Shell {
  live me = await Server.account.me()
  live rows = await Server.specimens.names()
  live table = data_table.table(@rows, row => "{row.id}", columns)
  var is_creating = false

  <title>"Specimens"</title>
  <header>
    <hgroup>
      <h1>"Specimens"</h1>
      <p>"A specimen is one animal. Each hour that the lab has logged is here just once."</p>
    </hgroup>
    if @me.role is :curator {
      <button class="primary" on.click={@is_creating = true}>
        <Icon name={icons.plus}/>
        "New specimen"
      </button>
    }
  </header>
  <DataTable table={@table} label="Specimens">
    view cell(row, field) {
      match field {
        "name" => <a class="row-link" href="/specimens/{row.id}">{row.name}</a>
        else => "{@table.cell_text(row, field)}"
      }
    }
  </DataTable>
  if @is_creating { <CreateDialog on.close={@is_creating = false}/> }
}
