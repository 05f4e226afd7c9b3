// Every specimen, and what each has cost.
import icons { Icon }
import extra/data_table
import ../../share/work { in_hours }
import ../../src/costs
import ./layout { Shell }
import ./specimen_forms { CreateDialog }

const columns = [
  data_table.column("name", "Specimen", cell_class: "wrap"),
  data_table.column("block_count", "Blocks"),
  data_table.column("bone_count", "Bones"),
  data_table.column("open_count", "Open pieces"),
  data_table.column("is_complete", "Progress"),
  data_table.column("hours", "Hours", cell_class: "card-top"),
]

view SpecimensScreen() at "/specimens" in Shell {
  live overview = await Server.costs.list()
  live table = data_table.table(@overview.rows, row => "{row.id}", columns)
  var is_creating = false

  <title>"Specimens"</title>
  <header>
    <hgroup>
      <h1>"Specimens"</h1>
      <p>"A specimen is one animal. Each hour that the lab has logged is here just once."</p>
    </hgroup>
    if @overview.may_create {
      <button class="primary" on.click={@is_creating = true}>
        <Icon name={icons.plus}/>
        "New specimen"
      </button>
    }
  </header>
  <data_table.Search table={@table}/>
  <data_table.Table table={@table} label="Specimens">
    view cell(row, field) {
      match field {
        "name" => <a class="row-link" href="/specimens/{row.id}">{row.name}</a>
        "is_complete" => if row.is_complete {
          <span class="badge toned finished">"Complete"</span>
        } else {
          <span class="muted">"Not complete"</span>
        }
        "hours" => <strong>{in_hours(row.hours)}</strong>
        else => "{@table.cell_text(row, field)}"
      }
    }
  </data_table.Table>
  if @table.page_count > 1 { <data_table.Footer table={@table}/> }
  <p class="lab-total">"The lab's total " <strong>{in_hours(@overview.total)}</strong></p>
  if @is_creating { <CreateDialog on.close={@is_creating = false}/> }
}
