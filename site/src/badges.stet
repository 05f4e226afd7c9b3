// The small marks that stand for a piece or a person on every screen.
import avatar { Avatar }
import ../../share/status { Status }
import ../../src/pieces { Summary }

pub view StatusBadge(status: Status) {
  <span class="badge toned {status.tone}">{status.label}</span>
}

pub view Who(name: Str) {
  <span class="who"><Avatar name={name} aria-hidden="true"/>{name}</span>
}

pub view PieceLink(piece: Summary) {
  <a class="piece-link" href="/pieces/{piece.id}">
    <span class="tag">{piece.label}</span> " {piece.name}"
  </a>
}
