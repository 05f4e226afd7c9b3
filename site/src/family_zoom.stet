// Works out which part of a family's drawing is in its frame, and how large. Lengths are in pixels.
import extra/gestures { Motion }
import extra/zoomable/zoom { Extent, Zoom }
import ./family_layout { Drawing, Point, box_height }

pub data Frame { width: F64, height: F64 }

const button_room = 40       // This keeps the last row clear of the zoom buttons.
const least_readable = 0.85  // of full size, at which a label is 11.5 pixels

// The drawing, and the room below it.
pub fn sheet_height(drawing: Drawing) -> Int { drawing.height + button_room }

// The share of its full size at which all of the drawing shows. That's a Zoom's scale of 1.
pub fn fit(drawing: Drawing, frame: Frame) -> F64 {
  min(1.0, min(frame.width / F64(drawing.width), frame.height / F64(sheet_height(drawing))))
}

pub fn is_readable_whole(drawing: Drawing, frame: Frame) -> Bool {
  fit(drawing, frame) >= least_readable
}

// Shows the whole drawing if that can be read. Otherwise it shows the box at full size, along with
// any parent that's above it.
pub fn opening_on(box: Point, parent: Point?, drawing: Drawing, frame: Frame) -> Zoom {
  y = if parent is some(above) { (above.y + box.y + button_room) / 2 } else { box.y }
  scale = if is_readable_whole(drawing, frame) { 1.0 } else { 1.0 / fit(drawing, frame) }
  centered_on(Point { x: box.x, y }, drawing, frame, scale)
}

// Puts the box as near the middle of the frame as the drawing's edges allow.
pub fn centered_on(box: Point, drawing: Drawing, frame: Frame, scale: F64) -> Zoom {
  (width, height, share) = (F64(drawing.width), F64(sheet_height(drawing)), fit(drawing, frame))
  x = F64(box.x + drawing.box_width / 2) / width
  y = F64(box.y + box_height / 2) / height
  var centered = Zoom.new(scale: scale, x: x, y: y)

  // A gesture stops at the edges, even one that goes nowhere.
  (across, down) = (Extent(frame.width, width * share), Extent(frame.height, height * share))
  centered.follow(Motion { x: 0.0, y: 0.0 }, across, down, scale)
  centered
}
