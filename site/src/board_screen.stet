// The board: what waits to be assigned, what's on each bench, and what the curator has to decide.
import icons { Icon }
import text_search
import ../../src/account
import ../../src/board { Card }
import ../../src/pieces { Summary }
import ../../src/review
import ./badges { PieceLink, StatusBadge, Who }
import ./block_forms { RegisterDialog }
import ./hours_forms { LogDialog }
import ./join_card { JoinCard }
import ./layout { Shell }
import ./piece_card { PieceCard }
import ./recent_list { RecentList }

view BoardScreen(edit search: Text = "") at "/" in Shell {
  live me = await Server.account.me()
  live board = await Server.board.cards()
  live all_joins = await Server.review.waiting(none)
  live open = @board.open.filter(card => matches(card.piece, @search))
  live joins = @all_joins.filter(join => join.parts.any(part => matches(part, @search)))
  live unassigned = @open.filter(card => card.piece.status is :unassigned)
  live on_benches = @open.filter(card => card.piece.status is :on_bench)
  live handed_in = @open.filter(card => card.piece.status is :handed_in)
  live finished = @board.finished_lately.filter(card => matches(card.piece, @search))
  live recent = @board.recent.filter(it => matches(it.piece, @search))
  var is_registering = false

  // This is kept here and not in a card, since a card goes when its piece is split or joined.
  var logging_on: Summary? = none

  <title>"Board"</title>
  <header>
    <h1>"Preparation board"</h1>
    <input
      type="search"
      aria-label="Find a piece"
      placeholder="Find a piece or a person"
      value={edit @search}
    />
    <button class="primary" on.click={@is_registering = true}>
      <Icon name={icons.plus}/>"Register a block"
    </button>
  </header>
  if not @search.is_blank() { <ClosedMatches search={@search}/> }
  if not @recent.is_empty() {
    <RecentList recent={@recent} on.log={@logging_on = value}/>
  }
  <div class="board">
    <Lane
      title="To assign"
      tone="to-assign"
      count={@unassigned.size}
      empty="New blocks wait here for the curator."
    >
      <Cards cards={@unassigned} on.log={@logging_on = value}/>
    </Lane>
    <Lane
      title="On the bench"
      tone="on-bench"
      count={@on_benches.size}
      empty="Assigned pieces show here, by preparator."
    >
      <Benches cards={@on_benches} my_id={@me.id} on.log={@logging_on = value}/>
    </Lane>
    <Lane
      title="For the curator"
      tone="for-review"
      count={@joins.size + @handed_in.size}
      empty="Proposed joins and handed-in pieces wait here."
    >
      for join in @joins { <JoinCard join={join}/> }
      <Cards cards={@handed_in} on.log={@logging_on = value}/>
    </Lane>
    <Lane
      title="Finished lately"
      tone="finished"
      count={@finished.size}
      empty="The latest finished bones show here."
    >
      <Cards cards={@finished} on.log={@logging_on = value}/>
    </Lane>
  </div>
  if @is_registering { <RegisterDialog on.close={@is_registering = false}/> }
  if @logging_on is some(piece) { <LogDialog piece={piece} on.close={@logging_on = none}/> }
}

fn matches(piece: Summary, search: Str) -> Bool {
  text_search.contains("{piece.label} {piece.name} {piece.holder else ""}", search.trim())
}

// The lanes leave out most of what has been split, joined or finished, but a search should find it.
view ClosedMatches(search: Str) {
  live found = Server.pieces.search_closed(search)

  if @found is some(found) and not found.is_empty() {
    <ul class="closed-matches" aria-label="Closed pieces that match">
      for piece in found {
        <li><PieceLink piece={piece}/> " " <StatusBadge status={piece.status}/></li>
      }
    </ul>
  }
}

view Lane(title: Str, tone: Literal, count: Int, empty: Str, children: view()) {
  <section class="lane {tone}" aria-label={title}>
    <h2>{title} " " <span class="badge toned">{count}</span></h2>
    if count == 0 { <p class="muted">{empty}</p> }
    children()
  </section>
}

view Cards(cards: [Card], on.log: Summary) {
  for card in cards key card.piece.id { <PieceCard card={card} on.log={on.log(card.piece)}/> }
}

// One's own bench comes first.
view Benches(cards: [Card], my_id: Str, on.log: Summary) {
  live holders = Set.of(
    cards.map(card => (card.holder_id != my_id, card.piece.holder else "", card.holder_id))
  )
    .keys()
    .sorted()

  for (is_anothers, name, holder_id) in @holders key holder_id {
    <div class="bench" role="group" aria-label="{name}'s bench">
      <h3>
        <Who name={name}/> if not is_anothers { <span class="muted">" (you)"</span> }
      </h3>
      <Cards cards={cards.filter(card => card.holder_id == holder_id)} on.log={on.log(value)}/>
    </div>
  }
}
