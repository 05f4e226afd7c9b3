// The finished bones, and the labor that each one took.
import icons { Icon }
import locale
import extra/data_table { DataTable }
import ../../share/work { Hours, in_hours }
import ../../src/bones { Bone }
import ./badges { SpecimenLink }
import ./layout { Shell }

const columns = [
  data_table.column("name", "Bone", cell_class: "wrap"),
  data_table.column("label", "Label", cell_class: "card-top"),
  data_table.column("catalog_number", "Catalog number"),
  data_table.column("blocks", "From blocks", cell_class: "wrap"),
  data_table.column("finished_at", "Finished"),
  data_table.column("shared", "Shared"),
  data_table.column("labor", "Labor total"),
  data_table.column("portion", "Portion"),
  data_table.column("animal.name", "Specimen", filter: true, cell_class: "wrap"),
]

view BonesScreen() at "/bones" in Shell {
  live bones = await Server.bones.list()
  live table = data_table.table(@bones, bone => "{bone.id}", columns)
  live most = @bones.map(bone => bone.labor).max() else 0

  <title>"Bones"</title>
  <header>
    <hgroup>
      <h1>"Finished bones"</h1>
      <p>
        "A bone's total counts each entry in its ancestry once, however often its pieces split and rejoined."
      </p>
    </hgroup>
    <a class="button" href="/bones.csv" download><Icon name={icons.download}/>"Download CSV"</a>
  </header>
  <DataTable
    table={@table}
    label="Finished bones"
    empty="The curator hasn't marked any bone finished yet."
  >
    view cell(bone, field) {
      match field {
        "name" => <a class="row-link" href="/pieces/{bone.id}">{bone.name}</a>
        "label" => <span class="tag">{bone.label}</span>
        "finished_at" => "{locale.moment_date(bone.finished_at)}"
        "shared" => <span class="muted">{in_hours(bone.shared)}</span>
        "labor" => <LaborBar bone={bone} most={@most}/>
        "animal.name" => <SpecimenLink animal={bone.animal}/>
        "portion" => "{in_hours(bone.portion)}"
        else => "{@table.cell_text(bone, field)}"
      }
    }
  </DataTable>
  <p class="muted">
    "The pale part of a bar is shared: it was logged before other bones or open pieces were split away, so it counts toward them too. That's why the totals can add up to more than the lab has worked. Matrix shares no hours. Portions divide the shared hours instead, so they count each hour once."
  </p>
}

view LaborBar(bone: Bone, most: Hours) {
  <span class="labor">
    <span class="bars wide-only" aria-hidden="true">
      <span class="shared" style.width="{percent_of(bone.shared, most)}%"></span>
      <span style.width="{percent_of(bone.labor - bone.shared, most)}%"></span>
    </span>
    <strong>{in_hours(bone.labor)}</strong>
  </span>
}

fn percent_of(part: Hours, whole: Hours) -> Int {
  if whole == 0 { 0 } else { part.units * 100 / whole.units }
}
