// Everything about one piece.
import ../../src/history
import ../../src/pieces
import ./badges { PieceLink, StatusBadge, Who }
import ./family_drawing { FamilyDrawing }
import ./history_list { History }
import ./join_card { JoinCard }
import ./layout { Shell }
import ./piece_actions { PieceActions }
import ../../src/review
import ../../src/family

view PieceScreen(id: Int) at "/pieces/{id}" in Shell {
  live detail = await Server.pieces.detail(id)
  live events = await Server.history.of_piece(id)
  live joins = await Server.review.waiting(id)
  live relatives = await Server.family.of_piece(id)
  live piece = @detail.piece

  <title>"{@piece.label}: {@piece.name}"</title>
  <header>
    <div class="piece-title">
      <h1>{@piece.name}</h1>
      <p class="row">
        <span class="tag">{@piece.label}</span>
        <StatusBadge status={@piece.status}/>
        if not @piece.catalog_number.is_blank() {
          <span class="badge">{@piece.catalog_number}</span>
        }
        if @piece.holder is some(holder) { <Who name={holder}/> }
      </p>
    </div>
    <PieceActions piece={@piece} allowed={@detail.allowed}/>
  </header>
  if not @detail.became.is_empty() {
    <div class="became">
      <p>"{@piece.label} takes no more work. It became:"</p>
      for child in @detail.became { <PieceLink piece={child}/> }
    </div>
  }
  <div class="piece-body">
    <div>
      <section>
        <h2>"Ancestry"</h2>
        <FamilyDrawing relatives={@relatives}/>
      </section>
    </div>
    <aside>
      for join in @joins { <JoinCard join={join}/> }
      <History id={id} events={@events} may_annotate={@detail.allowed.annotate}/>
    </aside>
  </div>
}
