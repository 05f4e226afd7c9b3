// A piece on the board.
import icons { Icon }
import ../../share/work { in_hours }
import ../../src/board { Card }
import ./assign_menu { AssignMenu }

pub view PieceCard(card: Card, on.log) {
  live piece = card.piece

  <article class="card piece-card" aria-label="Card for {@piece.label}">
    <a href="/pieces/{@piece.id}">
      <span class="tag">{@piece.label}</span>
      " "
      <span class="number muted" title="Labor total">{in_hours(card.labor)}</span>
      " "
      <strong>{@piece.name}</strong>
    </a>
    if @piece.status is :handed_in {
      <small class="muted">"Handed in by {@piece.holder else ""}"</small>
    }
    for join in card.joins {
      <small class="proposed"><Icon name={icons.merge}/>"Proposed for {join}"</small>
    }
    if card.allowed.work or card.allowed.decide {
      <footer>
        if card.allowed.work {
          <button class="small" aria-label="Log hours on {@piece.label}" on.click={on.log()}>
            <Icon name={icons.clock}/>
            "Log hours"
          </button>
        }
        if card.allowed.decide and @piece.status is :handed_in {
          <a class="button small" aria-label="Review {@piece.label}" href="/pieces/{@piece.id}">
            "Review"
          </a>
        } else if card.allowed.decide {
          <AssignMenu piece={@piece} class="small" class.ghost={@piece.holder is not none}/>
        }
      </footer>
    }
  </article>
}
