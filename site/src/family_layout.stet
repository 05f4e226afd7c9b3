// Works out where the boxes and lines of a family's drawing go. It runs down the page, with each
// piece in a row below all of its parents.

const least_box_width = 156
pub const box_height = 68
const row_gap = 36
const gap = 16  // between neighbors in a row, and around the drawing

// Labels are in a font whose letters all have one width. This has some to spare for a wide font.
const letter_width = 9
const box_padding = 12  // on each side of a label

// Parents have to be listed before their children, and are given by their positions in that list.
pub data Node { parents: List<Int>, label_length: Size = 0 }

pub data Point { x: Int, y: Int }

// A line goes through `points`, from the bottom of the parent to the top of the child.
pub data Line { parent: Int, child: Int, points: List<Point> }

// `boxes` has the top left corner of each node's box. They're all wide enough for the longest
// label.
pub data Drawing { width: Int, height: Int, box_width: Int, boxes: List<Point>, lines: List<Line> }

// Room in a row, for a box or for a line that passes through. `x` is its middle, and `above` and
// `below` are the slots that lines tie it to.
data Slot { row: Int, width: Int, x: Int = 0, above: List<Int> = [], below: List<Int> = [] }

pub fn lay_out(nodes: [Node]) -> Drawing {
  longest_label = nodes.map(node => node.label_length).max() else 0
  box_width = max(least_box_width, longest_label * letter_width + 2 * box_padding)
  var slots = rows_of(nodes).map(row => Slot { row, width: box_width })
  var routes = List<List<Int>>()
  for child, node in nodes {
    for parent in node.parents { routes.push(add_route(edit slots, parent, child)) }
  }

  row_count = slots.map(slot => slot.row + 1).max() else 0
  untangle(edit slots, row_count)
  Drawing {
    width: (slots.map(slot => slot.x + slot.width / 2).max() else 0) + gap,
    height: top_of(row_count) - row_gap + gap,
    box_width,
    boxes: slots[..nodes.size].map(slot => Point {
      x: slot.x - box_width / 2,
      y: top_of(slot.row),
    }),
    lines: routes.map(route => line_along(slots, route)),
  }
}

// Slides the rows above one box sideways, so that its parent is straight above it.
pub fn with_parent_above(take drawing: Drawing, parent: Int, child: Int) -> Drawing {
  (shift, top) = (drawing.boxes[child].x - drawing.boxes[parent].x, drawing.boxes[child].y)
  slide(edit drawing, shift, above: top)

  bends = drawing.lines.flat_map(line => line.points.map(point => point.x))
  edges = bends + drawing.boxes.flat_map(box => [box.x, box.x + drawing.box_width])
  (left, right) = (edges.min() else never, edges.max() else never)
  slide(edit drawing, gap - left, above: drawing.height)
  drawing.width = right - left + 2 * gap
  drawing
}

fn slide(edit drawing: Drawing, shift: Int, above: Int) {
  for edit box in drawing.boxes {
    if box.y < above { box.x += shift }
  }

  for edit line in drawing.lines {
    for edit point in line.points {
      if point.y < above { point.x += shift }
    }
  }
}

fn top_of(row: Int) -> Int { gap + row * (box_height + row_gap) }

fn rows_of(nodes: [Node]) -> List<Int> {
  var rows = List<Int>()
  for node in nodes {
    rows.push(node.parents.map(parent => rows[parent] + 1).max() else 0)
  }

  // A block that's joined on late goes just above that join, and not at the very top.
  var first_child_rows = Map<Int, Int>()
  for child, node in nodes {
    for parent in node.parents.filter(it => nodes[it].parents.is_empty()) {
      first_child_rows[parent] = min(rows[child], first_child_rows.get(parent) else rows[child])
    }
  }

  for root, row in first_child_rows { rows[root] = row - 1 }
  rows
}

// Returns the slots from a parent to its child. It adds one in each row between them, so that the
// line doesn't pass behind a box.
fn add_route(edit slots: List<Slot>, parent: Int, child: Int) -> List<Int> {
  var route: List<Int> = [parent]
  for row in slots[parent].row + 1..slots[child].row {
    route.push(slots.size)
    slots.push(Slot { row, width: 0 })
  }

  route.push(child)
  for i in 1..route.size {
    slots[route[i - 1]].below.push(route[i])
    slots[route[i]].above.push(route[i - 1])
  }

  route
}

const sweeps = 4

// Draws each slot toward those that it's tied to, which straightens lines and undoes most
// crossings.
fn untangle(edit slots: List<Slot>, row_count: Int) {
  var rows = List.filled(row_count, List<Int>())
  for i, slot in slots { rows[slot.row].push(i) }
  for _ in 0..sweeps {
    for row in rows { arrange(edit slots, row, slot => copy slot.above) }
    for _, row in reverse rows { arrange(edit slots, row, slot => copy slot.below) }
  }

  for row in rows { arrange(edit slots, row, slot => slot.above + slot.below) }
  left_edge = slots.map(slot => slot.x - slot.width / 2).min() else 0
  for edit slot in slots { slot.x += gap - left_edge }
}

fn arrange(edit slots: List<Slot>, row: [Int], ties: fn(Slot) -> List<Int>) {
  var wishes = row.map(i => (middle_of(slots, ties(slots[i])) else slots[i].x, slots[i].x, i))
  wishes.sort()
  places = spread(wishes.map(wish => wish.0), wishes.map(wish => slots[wish.2].width))
  for k, wish in wishes { slots[wish.2].x = places[k] }
}

fn middle_of(slots: [Slot], some_slots: [Int]) -> Int? {
  if some_slots.is_empty() { return none }
  some_slots.sum(i => slots[i].x).floor_div(some_slots.size)
}

// Moves places apart until there's room between them. Pushing them all to the right would do that,
// and so would pushing them left, so halfway between the two does it with no drift.
fn spread(wanted: [Int], widths: [Int]) -> List<Int> {
  room = List.filled_by(widths.size - 1, i => (widths[i] + widths[i + 1]) / 2 + gap)
  var right: List<Int> = wanted, left: List<Int> = wanted
  for i in 0..room.size { right[i + 1] = max(right[i + 1], right[i] + room[i]) }
  for i in reverse 0..room.size { left[i] = min(left[i], left[i + 1] - room[i]) }
  List.filled_by(wanted.size, i => (left[i] + right[i]).floor_div(2))
}

fn line_along(slots: [Slot], route: [Int]) -> Line {
  var points = List<Point>()
  for step, i in route {
    (x, top) = (slots[i].x, top_of(slots[i].row))
    if step > 0 { points.push(Point { x, y: top }) }
    if step < route.size - 1 { points.push(Point { x, y: top + box_height }) }
  }

  Line { parent: route[0], child: route[route.size - 1], points }
}
