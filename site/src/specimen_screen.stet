// Everything about one specimen, or about the blocks that are in none.
import icons { Icon }
import time
import extra/data_table { DataTable }
import ../../share/specimen { no_specimen }
import ../../share/work { in_hours }
import ../../src/costs { Heir, Member }
import ../../src/moves
import ../../src/periods { Period }
import ./badges { Figure, StatusBadge }
import ./history_list { Timeline }
import ./layout { Shell }
import ./move_form { MoveButton }
import ./period_report { PeriodReport }
import ./specimen_forms { RenameDialog }

view SpecimenScreen(
  id: Int,
  edit first: time.Date? = none,
  edit last: time.Date? = none,
) at "/specimens/{id}" in Shell {
  live statement = await Server.costs.of_specimen(id)
  live report = await Server.periods.of_specimen(id, Period { first: @first, last: @last })
  live events = await Server.moves.of_specimen(id)
  live animal = @statement.animal
  var is_renaming = false

  <title>{@animal.name}</title>
  <header>
    <hgroup><h1>{@animal.name}</h1></hgroup>
    if @statement.may_change and id != no_specimen {
      <button on.click={@is_renaming = true}><Icon name={icons.pencil}/>"Rename"</button>
      <a class="button primary" href="/blocks?into={id}">
        <Icon name={icons.plus}/>"Put blocks in"
      </a>
    }
  </header>
  <dl class="stats">
    <Figure name="Hours" amount={in_hours(@statement.hours)} hint="Each entry once, for all time"/>
    <Figure
      name="Portions"
      amount={in_hours(@statement.heirs.sum(heir => heir.portion))}
      hint="Of its bones and open pieces"
    />
    <Figure name="Matrix" amount={in_hours(@statement.matrix)} hint="On rock that held no fossil"/>
  </dl>
  <div class="with-aside">
    <div>
      <HeirTable heirs={@statement.heirs}/>
      <BlockTable blocks={@statement.blocks} may_move={@statement.may_change}/>
    </div>
    <aside>
      <PeriodReport
        id={id}
        report={@report}
        on.choose={(@first, @last) = (value.first, value.last)}
      />
      <section>
        <h2>"History"</h2>
        if @events.is_empty() { <p class="muted">"No block has come or gone."</p> }
        <Timeline events={@events}/>
      </section>
    </aside>
  </div>
  if @is_renaming {
    <RenameDialog animal={@animal} on.close={@is_renaming = false}/>
  }
}

const heir_columns = [
  data_table.column("piece.name", "Piece", cell_class: "wrap"),
  data_table.column("piece.label", "Label", cell_class: "card-top"),
  data_table.column("piece.status", "Status"),
  data_table.column("labor", "Labor total"),
  data_table.column("portion", "Portion"),
]

view HeirTable(heirs: List<Heir>) {
  live table = data_table.table(heirs, heir => "{heir.piece.id}", heir_columns)

  <section class="heirs">
    <h2>"Bones and open pieces"</h2>
    <DataTable
      table={@table}
      label="Bones and open pieces"
      empty="There are no bones or open pieces here."
      class="in-pane"
    >
      view cell(heir, field) {
        match field {
          "piece.name" => <a class="row-link" href="/pieces/{heir.piece.id}">{heir.piece.name}</a>
          "piece.label" => <span class="tag">{heir.piece.label}</span>
          "piece.status" => <StatusBadge status={heir.piece.status}/>
          "labor" => <span class="muted">{in_hours(heir.labor)}</span>
          else => <strong>{in_hours(heir.portion)}</strong>
        }
      }
    </DataTable>
    <p class="muted">
      "Each piece's own hours are divided equally among the bones and open pieces that have them in their labor totals. Leftover hundredths go to the oldest. Portions always cover all time."
    </p>
  </section>
}

const block_columns = [
  data_table.column("number", "Block"),
  data_table.column("contents", "Contents", cell_class: "wrap"),
  data_table.column("locality", "Locality", cell_class: "wrap"),
]

view BlockTable(blocks: List<Member>, may_move: Bool) {
  live table = data_table.table(blocks, block => "{block.id}", block_columns, selectable: may_move)

  <section class="blocks">
    <h2>"Blocks"</h2>
    <DataTable table={@table} label="Blocks" empty="There are no blocks here.">
      view buttons() {
        if may_move {
          <MoveButton
            ticked={@table.rows_when_selected().map(block => block.id)}
            on.moved={@table.clear_selection()}
          />
        }
      }
      view cell(block, field) {
        match field {
          "number" => <a class="tag" href="/pieces/{block.id}">{block.number}</a>
          else => "{@table.cell_text(block, field)}"
        }
      }
    </DataTable>
  </section>
}
