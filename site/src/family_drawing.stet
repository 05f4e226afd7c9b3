// Draws where a piece came from, and what came of it.
import browser
import page
import extra/zoomable { Zoom, Zoomable }
import ../../share/work { in_hours }
import ../../src/family { Relative }
import ./family_layout { Drawing, Line, Node, Point, box_height }
import ./family_zoom { Frame }

// The lines are an SVG, and the boxes are links that lie over it. They're laid out at full size and
// then shrunk together, so a label that fits its box does at any size.
pub view FamilyDrawing(relatives: [Relative]) {
  var frame: Frame? = none
  live nodes = nodes_of(relatives)
  live own =
    relatives.find_where(it => it.kinship is :itself) else panic("a piece is in its own family")
  live split_from = if @nodes[@own].parents is [parent] { some(parent) } else { none }
  live balanced = family_layout.lay_out(@nodes)

  // A parent is centered over its fragments, which can be far from the one that a drawing opens on.
  live is_in_part = @frame is some(it) and not family_zoom.is_readable_whole(@balanced, it)
  live drawing = if @is_in_part and @split_from is some(parent) {
    family_layout.with_parent_above(@balanced, parent, @own)
  } else {
    @balanced
  }

  var zoom = Zoom.new()
  live fit = @frame.map(it => family_zoom.fit(@drawing, it)) else 1.0

  fn measure(gauge: HTMLElement) {
    ResizeObserver(_ => {
      @frame = Frame { width: F64(gauge.client_width), height: F64(gauge.client_height) }
    }).observe(gauge)
  }

  task open_on_own_box {
    restart on @frame, @drawing

    if @frame is some(frame) {
      parent_box = @split_from.map(parent => @drawing.boxes[parent])
      @zoom = family_zoom.opening_on(@drawing.boxes[@own], parent_box, @drawing, frame)
    }
  }

  fn bring_into_view(box: Point) {
    if @frame is some(frame) {
      @zoom = family_zoom.centered_on(box, @drawing, frame, @zoom.scale)
    }
  }

  <div
    class="family"
    style.--width={@drawing.width}
    style.--height={family_zoom.sheet_height(@drawing)}
    style.--fit={@fit}
  >
    // A lone box fits any frame. Leaving it unmeasured also spares most page tests a real browser.
    if relatives.size > 1 { <div class="gauge" on.mount={measure(element)}></div> }
    <Zoomable label="Ancestry" zoom={edit @zoom} most={4.0 / @fit} fills={true}>
      <div class="sheet">
        <div class="full-size">
          <Tree relatives={relatives} drawing={@drawing} on.tab_to={bring_into_view(value)}/>
        </div>
      </div>
    </Zoomable>
  </div>
  <small class="muted">
    "Blocks are the shaded boxes. Each box has the hours logged on it alone. Dashed ones are side branches, which don't count toward this piece. Drag a large drawing to see the rest."
  </small>
}

view Tree(relatives: [Relative], drawing: Drawing, on.tab_to: Point) {
  <svg viewBox="0 0 {drawing.width} {drawing.height}">
    for line in drawing.lines key (line.parent, line.child) {
      <Link line={line} parent={relatives[line.parent]} child={relatives[line.child]}/>
    }
  </svg>
  for i, relative in relatives key relative.piece.id {
    <PieceBox
      relative={relative}
      corner={drawing.boxes[i]}
      width={drawing.box_width}
      on.tab_to={on.tab_to(drawing.boxes[i])}
    />
  }
}

fn nodes_of(relatives: [Relative]) -> List<Node> {
  var positions = Map<Int, Int>()
  for i, relative in relatives { positions[relative.piece.id] = i }
  relatives.map(relative => Node {
    parents: relative.parents.filter_map(id => positions.get(id)),
    label_length: relative.piece.label.char_count(),
  })
}

view Link(line: Line, parent: Relative, child: Relative) {
  <path
    class="line"
    class.faint={parent.kinship is :side_branch or child.kinship is :side_branch}
    role="img"
    aria-label="{parent.piece.label} to {child.piece.label}"
    d={curve_through(line.points)}
  />
}

// The curve is upright at each point, so it leaves and meets its boxes squarely.
fn curve_through(points: [Point]) -> Text {
  var path = "M{points[0].x} {points[0].y}"
  for i in 1..points.size {
    (from, to) = (points[i - 1], points[i])
    halfway = (from.y + to.y) / 2
    path.add(" C{from.x} {halfway} {to.x} {halfway} {to.x} {to.y}")
  }

  path
}

view PieceBox(relative: Relative, corner: Point, width: Int, on.tab_to) {
  live piece = relative.piece

  <a
    href="/pieces/{@piece.id}"
    class="box {@piece.status.tone} {relative.kinship.name}"
    class.block={relative.is_block}
    style.--x={corner.x}
    style.--y={corner.y}
    style.--box-width={width}
    style.--box-height={box_height}
    title="{@piece.label}: {@piece.name}"
    aria-label="{@piece.label}, {@piece.name}, {@piece.status.label}"
    aria-current={if relative.kinship is :itself { "page" }}
    draggable="false"
    // A press gives it the focus too, and mustn't move it from under the pointer.
    on.focus={if page.exists(".box:focus-visible") { on.tab_to() }}
  >
    <span class="label">{@piece.label}</span>
    <span class="name">{@piece.name}</span>
    <span class="standing">{@piece.status.label}</span>
    <span class="hours">{in_hours(relative.hours)}</span>
  </a>
}
