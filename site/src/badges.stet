// The small marks that stand for a piece or a person on every screen.
import avatar { Avatar }
import ../../share/status { Status }

pub view StatusBadge(status: Status) {
  <span class="badge toned {status.tone}">{status.label}</span>
}

pub view Who(name: Str) {
  <span class="who"><Avatar name={name} aria-hidden="true"/>{name}</span>
}
