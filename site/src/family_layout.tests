test "a split that rejoins is drawn as a diamond" {
  drawing = lay_out([
    Node { parents: [] },
    Node { parents: [0] },
    Node { parents: [0] },
    Node { parents: [1, 2] },
  ])
  expect drawing.boxes.map(box => (box.x, box.y)) == [(102, 16), (16, 120), (188, 120), (102, 224)]
  expect (drawing.width, drawing.height) == (360, 308)
}

// Each node takes its parents from those before it, by the bits of its number, which also gives
// the length of its label.
fn family_from(picks: [u8]) -> List<Node> {
  List.filled_by(min(picks.size, 24), child => Node {
    parents: List
      .filled_by(child, i => i)
      .filter(i => child - i <= 8 and (picks[child] >> (child - i - 1)) & 1 == 1),
    label_length: picks[child] % 28,
  })
}

fn is_in(point: Point, box: Point, box_width: Int) -> Bool {
  box.x <= point.x <= box.x + box_width and box.y <= point.y <= box.y + box_height
}

// Lays the nodes out. If one is chosen and has a parent, that's then slid above it.
fn drawing_of(nodes: [Node], chosen: u8?) -> Drawing {
  drawing = lay_out(nodes)
  child = Int(chosen else return drawing) % max(nodes.size, 1)
  parent = nodes.get(child)?.parents.first() else return drawing
  slid = with_parent_above(drawing, parent, child)
  expect slid.boxes[parent].x == slid.boxes[child].x
  slid
}

test "no box overlaps another, or is cut off" (picks: List<u8>, chosen: u8?) {
  drawing = drawing_of(family_from(picks), chosen)
  box_width = drawing.box_width
  for i, box in drawing.boxes {
    expect 0 <= box.x <= drawing.width - box_width and 0 <= box.y <= drawing.height - box_height
    expect drawing.boxes[..i].all(
      other => (other.x - box.x).abs() > box_width or (other.y - box.y).abs() > box_height
    )
  }
}

test "a line runs down from each parent to its child, and touches no other box" (
  picks: List<u8>,
  chosen: u8?,
) {
  nodes = family_from(picks)
  drawing = drawing_of(nodes, chosen)
  expect drawing.lines.size == nodes.sum(node => node.parents.size)
  for line in drawing.lines {
    Line { parent, child, points } = line
    expect nodes[child].parents.has(parent)
    expect is_in(points[0], drawing.boxes[parent], drawing.box_width)
      and is_in(points[points.size - 1], drawing.boxes[child], drawing.box_width)
    for i in 1..points.size { expect 0 < points[i].y - points[i - 1].y <= box_height }
    expect points[1..points.size - 1].all(
      point => not drawing.boxes.any(box => is_in(point, box, drawing.box_width))
    )
  }
}
