// Every block that has come in.
import icons { Icon }
import extra/data_table { DataTable }
import ./block_forms { RegisterDialog }
import ./layout { Shell }
import ../../src/blocks

const columns = [
  data_table.column("number", "Block"),
  data_table.column("contents", "Contents"),
  data_table.column("locality", "Locality", filter: true),
  data_table.column("brought_by", "Brought by", filter: true),
]

view BlocksScreen() at "/blocks" in Shell {
  live blocks = await Server.blocks.list()
  live table = data_table.table(@blocks, block => "{block.id}", columns)
  var is_registering = false

  <title>"Blocks"</title>
  <header>
    <h1>"Blocks"</h1>
    <button class="primary" on.click={@is_registering = true}>
      <Icon name={icons.plus}/>
      "Register a block"
    </button>
  </header>
  <DataTable table={@table} label="Blocks" empty="No blocks have come in yet.">
    view cell(block, field) {
      match field {
        "number" => <a class="tag" href="/pieces/{block.id}">{block.number}</a>
        else => "{@table.cell_text(block, field)}"
      }
    }
  </DataTable>
  if @is_registering { <RegisterDialog on.close={@is_registering = false}/> }
}
