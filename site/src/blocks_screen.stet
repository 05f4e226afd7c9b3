// Every block that has come in, and what's left to do on each.
import icons { Icon }
import router
import extra/data_table { DataTable }
import ./block_forms { RegisterDialog }
import ./layout { Shell }
import ../../share/work { in_hours }
import ../../src/blocks { BlockRow }
import ../../src/pieces { Summary }
import ./badges { Figure, SpecimenLink }
import ./move_form { MoveButton }
import ../../src/account
import ../../src/specimens

const columns = [
  data_table.column("number", "Block"),
  data_table.column("contents", "Contents", cell_class: "wrap"),
  data_table.column("locality", "Locality", filter: true),
  data_table.column("brought_by", "Brought by", filter: true),
  data_table.column("progress", "Progress", filter: true),
  data_table.column("unfinished", "Still open", sortable: false, cell_class: "wrap"),
  data_table.column("hours", "Hours to date"),
  data_table.column("animal.name", "Specimen", filter: true, cell_class: "wrap"),
]

// `into` is the specimen from whose screen a curator has come to choose blocks.
view BlocksScreen(into: Int? = none) at "/blocks" in Shell {
  live me = await Server.account.me()
  live blocks = await Server.blocks.list()
  live animals = await Server.specimens.names()
  live may_move = @me.role is :curator
  live table = data_table.table(@blocks, block => "{block.id}", columns, selectable: @may_move)
  live unfinished_count = @blocks.count(block => block.progress is :unfinished)
  var is_registering = false

  <title>"Blocks"</title>
  <header>
    <hgroup>
      <h1>"Blocks"</h1>
      <p>"A block is complete once everything that came from it is finished."</p>
    </hgroup>
    <button class="primary" on.click={@is_registering = true}>
      <Icon name={icons.plus}/>
      "Register a block"
    </button>
  </header>
  <dl class="stats">
    <Figure
      name="Unfinished"
      amount="{@unfinished_count}"
      hint="Blocks that still have open pieces"
    />
    <Figure
      name="Complete"
      amount="{@blocks.size - @unfinished_count}"
      hint="Blocks with nothing left to do"
    />
  </dl>
  if @may_move and @animals.first_where(it => it.id == into) is some(animal) {
    <p class="alert">
      "Tick the blocks to put in {animal.name}, and then press Move ticked blocks."
    </p>
  }
  <DataTable table={@table} label="Blocks" empty="No blocks have come in yet.">
    view buttons() {
      if @may_move {
        <MoveButton
          ticked={@table.rows_when_selected().map(block => block.id)}
          into={into}
          on.moved={
            @table.clear_selection()
            if into is not none { router.push("/specimens/{value}") }
          }
        />
      }
    }
    view cell(block, field) {
      match field {
        "number" => <a class="tag" href="/pieces/{block.id}">{block.number}</a>
        "progress" => <ProgressBar block={block}/>
        "unfinished" => <OpenPieces pieces={block.unfinished}/>
        "hours" => "{in_hours(block.hours)}"
        "animal.name" => <SpecimenLink animal={block.animal}/>
        else => "{@table.cell_text(block, field)}"
      }
    }
  </DataTable>
  <p class="muted">
    "A block's hours include the work on everything that came from it, so a join of two blocks counts toward both."
  </p>
  if @is_registering { <RegisterDialog on.close={@is_registering = false}/> }
}

view ProgressBar(block: BlockRow) {
  live count = block.finished_count + block.unfinished.size

  if block.progress is :complete {
    <span class="badge toned finished">"Complete"</span>
  } else {
    <span class="progress">
      <progress aria-hidden="true" value={block.finished_count} max={@count}></progress>
      "{block.finished_count} of {@count} finished"
    </span>
  }
}

view OpenPieces(pieces: [Summary]) {
  <span class="open-pieces">
    for piece in pieces {
      <a class="tag" href="/pieces/{piece.id}" title="{piece.name} ({piece.status.label})">
        {piece.label}
      </a>
      " "
    }
  </span>
}
