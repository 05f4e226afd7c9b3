// The joins that wait for the curator, and how the earlier ones ended.
import locale
import extra/data_table { DataTable }
import ../../src/review { Ending }
import ./join_card { JoinCard }
import ./layout { Shell }

const columns = [
  data_table.column("label", "Join", sortable: false),
  data_table.column("name", "Name", cell_class: "wrap"),
  data_table.column("parts", "Pieces", sortable: false, cell_class: "wrap"),
  data_table.column("proposer", "Proposed by", filter: true),
  data_table.column("at", "Proposed on"),
  data_table.column("ending", "Outcome", filter: true, cell_class: "wrap", also_shows: ["remark"]),
]

table tone_of(ending: Ending) -> Literal {
  :approved             => "success"
  :declined             => "danger"
  :withdrawn or :lapsed => ""
}

view JoinsScreen() at "/joins" in Shell {
  live waiting = await Server.review.waiting(none)
  live settled = await Server.review.settled()
  live table = data_table.table(@settled, join => "{join.id}", columns)

  <title>"Joins"</title>
  <header>
    <hgroup>
      <h1>"Joins"</h1>
      <p>
        "When fragments fit, a preparator proposes a join from the screen of one that they have."
      </p>
    </hgroup>
  </header>
  <section>
    <h2>"Waiting for the curator"</h2>
    if @waiting.is_empty() { <p class="empty">"No joins are waiting."</p> }
    <div class="card-grid">
      for join in @waiting { <JoinCard join={join}/> }
    </div>
  </section>
  <section>
    <h2>"Earlier proposals"</h2>
    <DataTable table={@table} label="Earlier proposals" empty="None has been decided yet.">
      view cell(join, field) {
        match field {
          "label" => if join.into is some(into) {
            <a class="tag" href="/pieces/{into}">{join.label}</a>
          } else {
            <span class="muted">{join.label}</span>
          }
          "at" => "{locale.moment_date(join.at)}"
          "ending" => {
            <span class="badge {tone_of(join.ending)}">{@table.cell_text(join, field)}</span>
            <small class="muted">" {join.remark}"</small>
          }
          else => "{@table.cell_text(join, field)}"
        }
      }
    </DataTable>
  </section>
}
