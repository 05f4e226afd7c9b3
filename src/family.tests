import test_tabs { BoundingBox, BrowserTab, css }
import server/scenarios
import ./bench
import ./lab { Lab, in_lab }

with scenarios, test_tabs

test "the drawing has each ancestor once, with the side branches and what came after" {
  in_lab(lab => {
    (block, other) = (lab.block_for(lab.mona, "A"), lab.block_for(lab.mona, "B"))
    lab.mona.log(block, 3)
    (left, right) = lab.mona.split(block)
    lab.mona.log(right, 0.5)
    (kept, chip) = lab.mona.split(right)
    _ = lab.mona.split(chip)
    whole = lab.join(lab.mona, left, [kept])
    _ = lab.join(lab.mona, whole, [lab.mona.split(other).0])

    tab = lab.rana.open("/pieces/{whole}")
    expect tab.texts(css(".family .itself .label")) == ["Join 1"]
    expect tab.texts(css(".family .ancestor .label")) == ["A", "A/1", "A/2", "A/3"]
    expect tab.texts(css(".family .ancestor .hours")) == ["3 h", "0 h", "0.5 h", "0 h"]
    expect tab.texts(css(".family .descendant .label")) == ["Join 2"]
    expect tab.texts(css(".family .side_branch .label")) == ["A/4", "B/1"]
    expect tab.texts(css(".family .block .label")) == ["A"]

    firm = [
      "A to A/1", "A to A/2", "A/2 to A/3", "A/1 to Join 1", "A/3 to Join 1", "Join 1 to Join 2",
    ]
    expect tab.count(css(".family .line:not(.faint)")) == firm.size
    for line in firm {
      expect tab.count(css(".line:not(.faint)[aria-label='{line}']")) == 1
    }

    expect tab.count(css(".family .line.faint")) == 2

    tab.click("A/4, Rib, Split")
    expect tab.texts(css(".family .descendant .label")) == ["A/5", "A/6"]
  })
}

// Only a real browser notices a box that's in the page but isn't drawn.
test "a browser draws a line between the boxes, and a click on one opens its piece" {
  in_lab(lab => {
    block = lab.block_for(lab.mona, "A")
    tab = lab.rana.open("/pieces/{lab.mona.split(block).0}")
    (parent, child) = (tab.bounding_box(css(".ancestor")), tab.bounding_box(css(".itself")))
    expect parent.height > 50.0 and child.y > parent.y + parent.height
    line = tab.bounding_box(css(".line:not(.faint)"))
    expect (line.y - parent.y - parent.height).abs() < 3.0
      and (line.y + line.height - child.y).abs() < 3.0
    expect (line.x - child.x - child.width / 2.0).abs() < 3.0
    tab.click("A, Skull, Split")
    expect tab.address() == "/pieces/{block}"
  })
}

test "the boxes of a block with a long number show their whole labels" {
  in_lab(lab => {
    block = lab.block_for(lab.mona, "WADI-HITAN-2026-0114")
    _ = lab.mona.split(block)
    tab = lab.rana.open("/pieces/{block}")
    expect tab.texts(css(".family .label"))
      == ["WADI-HITAN-2026-0114", "WADI-HITAN-2026-0114/1", "WADI-HITAN-2026-0114/2"]
    expect not tab.overflows_horizontally(css(".family .label"))
  })
}

fn split_in(lab: Lab, id: Int, count: Size) -> List<Int> {
  lab.mona.send(Server.bench.split(id, List.filled(count, "Rib")))
}

fn is_inside(inner: BoundingBox, outer: BoundingBox) -> Bool {
  outer.x <= inner.x <= outer.x + outer.width - inner.width
    and outer.y <= inner.y <= outer.y + outer.height - inner.height
}

// A field number has up to 20 characters, and the longest label may be any relative's.
test "every kind of box shows its whole label, however long, and covers no other box" {
  set_time_limit(2m)
  in_lab(lab => {
    number = "W".repeat(each(1, 13, 16, 20))
    fragments = split_in(lab, split_in(lab, lab.block_for(lab.mona, number), 50)[0], 50)
    whole = lab.join(lab.mona, fragments[49], [lab.register("B")])
    tab = lab.rana.open("/pieces/{whole}")
    expect tab.texts(css(".ancestor .label")) == [number, "{number}/1", "{number}/100", "B"]
    for width in [1280, 390] {
      tab.resize(width, 800)
      expect not tab.overflows_horizontally(css(".family .label"))
      (boxes, labels) = (tab.bounding_boxes(css(".box")), tab.bounding_boxes(css(".box .label")))
      expect boxes.size == 103
      for i, box in boxes {
        expect is_inside(labels[i], box) and not boxes[..i].any(other => other.overlaps(box))
      }
    }
  })
}

// A label's line is 1.35 times as tall as its letters.
fn expect_readable(tab: BrowserTab, box: Str) {
  expect is_inside(tab.bounding_box(css(box)), tab.bounding_box(css(".family")))
  expect tab.bounding_box(css("{box} .label")).height / 1.35 >= 11.0
}

test "a block that's split in 24, and each of its fragments, opens with its box and the block's" {
  set_time_limit(2m)
  in_lab(lab => {
    block = lab.block_for(lab.mona, "WH-200")
    fragments = split_in(lab, block, 24)
    tab = lab.rana.open("/")
    tab.resize(each(1280, 390), 800)
    for id in [block, fragments[0], fragments[3], fragments[23]] {
      tab.visit("/pieces/{id}")
      expect_readable(tab, ".itself")
      expect_readable(tab, ".block")
    }
  })
}

type Shape = small | wide | deep | wide_and_deep

// Returns the block, a piece from the middle of its family, and the last one to be made.
fn grow_family(lab: Lab, shape: Shape) -> List<Int> {
  (splits, parts) = match shape {
    :small => (1, 2)
    :wide => (1, 50)
    :deep => (30, 2)
    :wide_and_deep => (12, 20)
  }

  var line: List<Int> = [lab.block_for(lab.mona, "WADI-HITAN-2026-0114")]
  for i in 0..splits { line.push(split_in(lab, line[i], parts)[parts - 1]) }
  [line[0], line[splits / 2] + 1, line[splits]]
}

test "a family of any shape opens on its own box and its parent's, with room to move, in any window" {
  set_time_limit(2m)
  in_lab(lab => {
    ids = grow_family(lab, each(Shape.all))
    tab = lab.rana.open("/")
    for (width, height) in [(1280, 800), (390, 800), (320, 568), (800, 390)] {
      tab.resize(width, height)
      for id in ids {
        tab.visit("/pieces/{id}")
        expect_readable(tab, ".itself")
        (own, frame) = (tab.bounding_box(css(".itself")), tab.bounding_box(css(".family")))
        expect 3.0 * own.height <= frame.height < F64(height)
        buttons = tab.bounding_box(css(".zoomable-buttons"))
        expect not own.overlaps(buttons)
        family = lab.rana.send(Server.family.of_piece(id))
        for parent in family.filter(it => it.kinship is :itself).flat_map(it => it.parents) {
          expect_readable(tab, ".box[href='/pieces/{parent}']")
          expect not tab.bounding_box(css(".box[href='/pieces/{parent}']")).overlaps(buttons)
        }
      }
    }
  })
}

test "the box stays in view as its family grows and the window shrinks" {
  in_lab(lab => {
    block = lab.block_for(lab.mona, "WH-200")
    tab = lab.rana.open("/pieces/{block}")
    var last = block
    for count in [24, 50] {
      last = split_in(lab, last, count)[count - 1]
      scenarios.wait(15s)
      expect tab.count(css(".box")) == last
      expect_readable(tab, ".itself")
    }

    tab.resize(390, 800)
    expect_readable(tab, ".itself")
  })
}

test "the keyboard brings each box into view, and opens it" {
  set_time_limit(2m)
  in_lab(lab => {
    var id = lab.block_for(lab.mona, "WH-200")
    (splits, parts) = each((1, 24), (12, 2))
    for _ in 0..splits { id = split_in(lab, id, parts)[0] }
    tab = lab.rana.open("/pieces/{id}")
    width = each(1280, 390)
    tab.resize(width, 800)
    window = BoundingBox { x: 0.0, y: 0.0, width: F64(width), height: 800.0 }
    tab.focus(css(".zoomable-frame"))
    for reached in 1..=25 {
      tab.press("tab")
      scenarios.wait(1s)
      expect tab.attribute(css(":focus"), "href") == "/pieces/{reached}"
      expect_readable(tab, ".box:focus")
      expect is_inside(tab.bounding_box(css(":focus")), window)
    }

    tab.press("enter")
    expect tab.address() == "/pieces/25"
  })
}

// Drags the drawing by its middle, a little at a time, until the box is inside the frame.
fn drag_into_view(tab: BrowserTab, box: Str) {
  for _ in 0..30 {
    (wanted, frame) = (tab.bounding_box(css(box)), tab.bounding_box(css(".family")))
    if is_inside(wanted, frame) { return }
    (x, y) = (frame.width / 2.0, frame.height / 2.0)
    tab.point_at(css(".family"), x, y)
    tab.pointer_down()
    tab.point_at(css(".family"), (2.0 * x + frame.x - wanted.x).clamp(0.0, 2.0 * x), y)
    scenarios.wait(1s)  // so that it isn't a flick
    tab.pointer_up()
  }
}

test "each of a wide family's boxes can be dragged into view, and opened with a click" {
  set_time_limit(2m)
  in_lab(lab => {
    block = lab.block_for(lab.mona, "WH-200")
    fragments = split_in(lab, block, 24)
    tab = lab.rana.open("/pieces/{fragments[3]}")
    tab.resize(each(1280, 390), 800)
    for id in [block] + fragments {
      box = ".box[href='/pieces/{id}']"
      drag_into_view(tab, box)
      expect_readable(tab, box)
      tab.click(css(box))
      expect tab.address() == "/pieces/{id}"
    }

    tab.click("Show all")
    scenarios.wait(1s)
    frame = tab.bounding_box(css(".family"))
    expect tab.bounding_boxes(css(".box")).count(box => is_inside(box, frame)) == 25
  })
}

test "a finger moves the drawing, which then stays put while others log hours" {
  in_lab(lab => {
    fragments = split_in(lab, lab.block_for(lab.mona, "WH-200"), 24)
    tab = lab.rana.open("/pieces/{fragments[3]}")
    tab.resize(390, 1200)
    opened_at = tab.bounding_box(css(".itself")).x
    tab.finger_down(css(".family"), 300.0, 40.0)
    tab.finger_move(css(".family"), 128.0, 40.0)
    scenarios.wait(1s)
    tab.finger_up()
    lab.mona.log(fragments[3], 2)
    scenarios.wait(15s)
    expect tab.texts(css(".itself .hours")) == ["2 h"]
    expect (opened_at - tab.bounding_box(css(".itself")).x - 172.0).abs() < 1.0
    tab.tap("WH-200/5, Rib, On the bench")
    expect tab.address() == "/pieces/{fragments[4]}"
  })
}
