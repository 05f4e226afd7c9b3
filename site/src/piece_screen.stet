// Everything about one piece.
import extra/data_table
import ../../share/work { Hours, in_hours }
import ../../src/costs
import ../../src/history
import ../../src/pieces { Labor }
import ./badges { Figure, PieceLink, SpecimenLink, StatusBadge, Who }
import ./family_drawing { FamilyDrawing }
import ./history_list { History }
import ./join_card { JoinCard }
import ./layout { Shell }
import ./ledger_table { Breakdown, LedgerTable }
import ./piece_actions { PieceActions }
import ./sources { Sources }
import ../../src/review
import ../../src/family
import ../../src/ledger
import ../../src/field_records

view PieceScreen(id: Int) at "/pieces/{id}" in Shell {
  live detail = await Server.pieces.detail(id)
  live belonging = await Server.costs.of_piece(id)
  live events = await Server.history.of_piece(id)
  live joins = await Server.review.waiting(id)
  live relatives = await Server.family.of_piece(id)
  live sources = await Server.field_records.of_piece(id)
  live lines = await Server.ledger.of_piece(id)
  live table = data_table.table(@lines, ledger_table.id_of, ledger_table.columns)
  live piece = @detail.piece

  <title>"{@piece.label}: {@piece.name}"</title>
  <header>
    <div class="piece-title">
      <h1>{@piece.name}</h1>
      <p class="row">
        <span class="tag">{@piece.label}</span>
        <StatusBadge status={@piece.status}/>
        if not @piece.catalog_number.is_blank() {
          <span class="badge">{@piece.catalog_number}</span>
        }
        if @piece.holder is some(holder) { <Who name={holder}/> }
      </p>
      <p class="belonging">
        <span class="muted">"Specimen: "</span>
        <SpecimenLink animal={@belonging.animal}/>
      </p>
    </div>
    <PieceActions piece={@piece} allowed={@detail.allowed} may_log={@detail.may_log}/>
  </header>
  if not @detail.became.is_empty() {
    <div class="became">
      <p>"{@piece.label} takes no more work. It became:"</p>
      for child in @detail.became { <PieceLink piece={child}/> }
    </div>
  }
  if not @joins.is_empty() {
    <div class="card-grid">
      for join in @joins { <JoinCard join={join}/> }
    </div>
  }
  <LaborFigures labor={@detail.labor} portion={@belonging.portion}/>
  <div class="with-aside">
    <div>
      <section>
        <h2>"Ancestry"</h2>
        <FamilyDrawing relatives={@relatives}/>
      </section>
      <section>
        <h2>"Every hour in its ancestry"</h2>
        <LedgerTable table={@table} empty="No hours have been logged yet."/>
      </section>
    </div>
    <aside>
      <Breakdown title="Labor by person" lines={@lines} by={:who}/>
      <Breakdown title="Labor by method" lines={@lines} by={:method}/>
      <Sources sources={@sources}/>
      <History id={id} events={@events} may_annotate={@detail.allowed.annotate}/>
    </aside>
  </div>
}

view LaborFigures(labor: Labor, portion: Hours?) {
  <dl class="stats">
    <Figure
      name="Labor total"
      amount={in_hours(labor.total)}
      hint="Each entry in its ancestry, once"
    />
    <Figure name="On this piece" amount={in_hours(labor.own)} hint="Logged under this label"/>
    <Figure
      name="Inherited"
      amount={in_hours(labor.total - labor.own)}
      hint="Logged on what it came from"
    />
    <Figure
      name="Shared"
      amount={in_hours(labor.shared)}
      hint="With side branches, other than matrix"
    />
    if portion is some(hours) {
      <Figure name="Portion" amount={in_hours(hours)} hint="With shared hours divided equally"/>
    }
  </dl>
}
