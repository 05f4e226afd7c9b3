// The curator's menu for putting a piece on someone's bench.
import calls
import icons { Icon }
import widgets/menus { Menu, MenuItem }
import ../../src/curation
import ../../src/pieces { Summary }

pub view AssignMenu(piece: Summary, ...Menu) {
  live decision = calls.deciding_on(piece)
  live benches = Server.curation.benches()
  live verb = if piece.holder is none { "Assign" } else { "Reassign" }

  <Menu aria-label="{@verb} {piece.label}" ...>
    view label() {
      <Icon name={icons.user_round}/>
      {@verb}
    }
    for bench in @benches else [] {
      <MenuItem
        aria-label="Give to {bench.name}"
        on.click={Server.curation.assign(@decision.seen, bench.holder_id)}
      >
        {bench.name}
        <small class="muted end">{bench.piece_count.with_noun("piece", "pieces")}</small>
      </MenuItem>
    }
    if piece.holder is not none {
      <MenuItem on.click={Server.curation.assign(@decision.seen, none)}>
        "Take off the bench"
      </MenuItem>
    }
  </Menu>
}
