// The small marks that stand for a piece, a person or a number on every screen.
import avatar { Avatar }
import ../../share/status { Status }
import ../../src/pieces { Summary }
import ../../src/specimens { Named }

pub view StatusBadge(status: Status) {
  <span class="badge toned {status.tone}">{status.label}</span>
}

pub view Who(name: Str) {
  <span class="who"><Avatar name={name} aria-hidden="true"/>{name}</span>
}

pub view PieceLink(piece: Summary) {
  <a class="piece-link" href="/pieces/{piece.id}">
    <span class="tag">{piece.label}</span> " {piece.name}"
  </a>
}

pub view SpecimenLink(animal: Named) {
  <a class="specimen-link" href="/specimens/{animal.id}">{animal.name}</a>
}

// One number in a `<dl class="stats">`.
pub view Figure(name: Str, amount: Str, hint: Str) {
  <div><dt>{name}</dt><dd class="amount">{amount}</dd><dd class="muted">{hint}</dd></div>
}
