// A curator puts wrong hours right, after their piece has been split, joined and finished.
import calls { Edit }
import test_tabs { css }
import server/scenarios
import ./account
import ./blocks
import ./history
import ./hours { Work }
import ./lab { Lab, in_lab, member, restart, work_of }

with scenarios, test_tabs

// Mona types 20 for 2 on a block, which becomes a bone of 24 hours. Returns the block and the bone.
fn make_a_slip(lab: Lab) -> (Int, Int) {
  block = lab.block_for(lab.mona, "WH-1")
  lab.mona.log(block, 20, day: "2026-12-01")
  (left, right) = lab.mona.split(block)
  lab.mona.log(left, 1, day: "2026-12-02")
  lab.mona.log(right, 3, day: "2026-12-02")
  bone = lab.join(lab.mona, left, [right])
  lab.finish(bone)
  expect lab.labor(bone) == 24
  (block, bone)
}

// Who logged the slip, what's said of it, and its hours.
fn slip_on(tab: test_tabs.BrowserTab) -> List<Text> {
  tab.texts(css(".ledger tr:last-child :is(td:nth-child(3), small, td:nth-child(5))"))
}

test "every figure follows a lowered entry, which shows what was first logged and who lowered it" {
  set_time_limit(2m)
  in_lab(lab => {
    (block, bone) = make_a_slip(lab)
    before = (lab.piece(block), lab.rana.send(Server.history.of_piece(block)))
    tab = lab.hala.open("/pieces/{bone}")
    tab.click("Lower 20 h on WH-1, Dec 1, 2026")
    tab.type("Hours that should count", "2")
    tab.type("What's wrong with it", "Typed 20 for 2")
    tab.click("Lower it")

    shown: List<Text> = ["Mona", "Lowered to 2 h by Hala: Typed 20 for 2", "20 h 2 h"]
    expect slip_on(tab) == shown and tab.texts(css(".ledger del")) == ["20 h"]
    expect tab.texts(css(".stats .amount")) == ["6 h", "0 h", "6 h", "0 h", "6 h"]
    expect tab.texts(css(".family .hours")) == ["2 h", "1 h", "3 h", "0 h"]
    expect tab.texts(css(".by-who li")) == ["Mona 6 h"]
    tab.visit("/pieces/{block + 1}")
    expect tab.texts(css(".stats .amount")) == ["3 h", "1 h", "2 h", "2 h"]
    tab.visit("/bones")
    expect tab.texts(css("tbody td"))[6..] == ["6 h", "6 h", "No specimen"]
    tab.visit("/hours?month=2026-12")
    expect slip_on(tab) == shown and tab.texts(css(".stats .amount")) == ["6 h"]
    expect lab.rana.client.get("/bones.csv").body.trim().ends_with(",6.00,0.00,No specimen,6.00")
    expect lab.rana.send(Server.blocks.list()).map(row => row.hours) == [6]
    expect (lab.piece(block), lab.rana.send(Server.history.of_piece(block))) == before

    other = lab.block_for(lab.mona, "WH-2")
    expect lab.mona.log(other, 22.01, day: "2026-12-01") fails e
      and e.message == "You've already logged 2 h for that day, which has only 24."
    lab.mona.log(other, 22, day: "2026-12-01")
  })
}

test "a lowering needs a reason and a smaller amount" {
  in_lab(lab => {
    (block, bone) = make_a_slip(lab)
    lab.hala.send(lab.lowering(block, 1, 2, "Typed 20 for 2"))
    tab = lab.hala.open("/pieces/{bone}")
    tab.click("Lower 2 h on WH-1, Dec 1, 2026")
    for (amount, reason, refusal) in [
      ("3", "Slip", "Enter less than the 2 h that it counts now."),
      ("0", "Slip", "Enter more than 0 hours, and up to 24."),
      ("2", "Slip", "Enter less than the 2 h that it counts now."),
      ("1", " ", "Write something, in up to 2,000 characters."),
    ] {
      tab.type("Hours that should count", amount)
      tab.type("What's wrong with it", reason)
      tab.click("Lower it")
      expect tab.is_visible(refusal) and lab.labor(bone) == 6
    }

    // The page stops a 0 or a blank itself, but a caller needn't use the page.
    for (rest, status) in [
      (`"hours":0,"reason":"Slip"}`, 400),
      (`"hours":1,"reason":" "}`, 400),
      (`"hours":1,"reason":"Slip"}`, 200),
    ] {
      body = `{"id":1,"number":1,"shown":2,` + rest
      expect lab.hala.client.post("/_calls/hours/lower", body).status() == status
    }
  })
}

// Opens the form that has this title, for an entry of 1 March, and fills it in.
fn open_form(tab: test_tabs.BrowserTab, title: Str, hours: Str? = none) {
  tab.click("{title}, Mar 1, 2027")
  expect tab.texts(css("dialog h2")) == [title]
  if hours is some(amount) { tab.type("Hours that should count", amount) }
  tab.type("What's wrong with it", "A slip")
}

fn lowered_since(hours: Str) -> List<Text> {
  ["That entry has been lowered, and counts {hours} now. Open this form again to correct it."]
}

test "a form that shows 20 h doesn't strike out the 2 h that its entry has been lowered to" {
  set_time_limit(2m)
  in_lab(lab => {
    (eve, block) = (member("Eve", :curator), lab.block_for(lab.mona, "WH-2"))
    lab.mona.log(block, 20)
    (jaw, rib) = lab.mona.split(block)
    tab = lab.hala.open("/pieces/{block}")
    open_form(tab, "Strike out 20 h on WH-2")
    eve.send(lab.lowering(block, 1, 2, "Typed 20 for 2"))
    for _ in 0..2 {
      tab.click("Strike it out")
      expect [block, jaw, rib].map(id => lab.labor(id)) == [2, 2, 2]
      expect tab.texts(css(".form-error")) == lowered_since("2 h")
    }

    tab.click("Cancel")
    open_form(tab, "Strike out 2 h on WH-2")
    tab.click("Strike it out")
    expect [block, jaw, rib].map(id => lab.labor(id)) == [0, 0, 0]
  })
}

test "a correction is refused once its own entry has changed, but not once another has" {
  set_time_limit(2m)
  in_lab(lab => {
    (eve, block) = (member("Eve", :curator), lab.block_for(lab.mona, "WH-3"))
    lab.mona.log(block, 8)
    (mona, hala) = (lab.mona.open("/hours"), lab.hala.open("/hours"))
    open_form(mona, "Strike out 8 h on WH-3")
    open_form(hala, "Lower 8 h on WH-3", hours: "5")
    eve.send(lab.lowering(block, 1, 6, "Less a break"))
    mona.click("Strike it out")
    hala.click("Lower it")
    expect lab.labor(block) == 6
    for tab in [mona, hala] { expect tab.texts(css(".form-error")) == lowered_since("6 h") }

    hala.click("Cancel")
    open_form(hala, "Lower 6 h on WH-3", hours: "5")
    lab.mona.log(block, 4)
    eve.send(lab.lowering(block, 2, 3, "Less a break"))
    hala.click("Lower it")
    expect lab.labor(block) == 8 and hala.count(css("dialog h2")) == 0
  })
}

test "only a curator corrects a closed piece's entry, and every correction outlasts a restart" {
  in_lab(lab => {
    (block, bone) = make_a_slip(lab)
    lab.hala.send(lab.lowering(block, 1, 2, "Typed 20 for 2"))
    closed = "WH-1 has been split into WH-1/1 and WH-1/2, so it takes no more work."
    for person in [copy lab.mona, copy lab.rana] {
      expect person.send(lab.lowering(block, 1, 1, "Slip")) fails e and e.kind is :forbidden
      expect person.refusal(lab.striking(block, 1, "Slip")) == closed
    }

    expect lab.mona.log(block, 1) fails e and e.message == closed
    lab.hala.send(lab.lowering(block, 1, 1.5, "Less a break"))
    expect lab.labor(bone) == 5.5

    tab = lab.hala.open("/hours?month=2026-12")
    tab.click("Strike out 1.5 h on WH-1, Dec 1, 2026")
    tab.type("What's wrong with it", "Wrong block")
    tab.click("Strike it out")
    expect lab.labor(bone) == 4 and tab.count(css(".ledger tr:last-child td button")) == 0
    expect lab.hala.refusal(lab.lowering(block, 1, 1, "Slip"))
      == "That entry has already been struck out. It counts 0 h now."

    restart()
    expect slip_on(lab.rana.open("/pieces/{bone}")) == [
      "Mona",
      "Lowered to 2 h by Hala: Typed 20 for 2",
      "Lowered to 1.5 h by Hala: Less a break",
      "Struck out by Hala: Wrong block",
      "20 h 0 h",
    ]
  })
}

test "on a phone, a lowered entry with a long label fits, and its two buttons are apart" {
  in_lab(lab => {
    block = lab.block_for(lab.mona, "WADI-HITAN-2026-0114")
    lab.mona.log(block, 20.25)
    lab.hala.send(lab.lowering(block, 1, 10.25, "A slip"))
    tab = lab.hala.open("/hours")
    tab.resize(390, 800)
    buttons = tab.bounding_boxes(css(".ledger td button"))
    expect buttons.size == 2 and not buttons[0].overlaps(buttons[1])
    expect not tab.overflows_horizontally(css("html"))
  })
}

test "both of a curator's buttons are whole, however long the rest of their row is" {
  set_time_limit(2m)
  in_lab(lab => {
    (number, name, note) =
      each(("WH-1", "Sara", ""), ("WADI-HITAN-2026-0114", "Abdelrahman".repeat(5), "x".repeat(200)))
    person = member("sara", :preparator)
    _ = person.send(Server.account.rename(Edit.of("sara", name)))
    (part, _) = person.split(lab.block_for(person, number))
    person.send(Server.hours.log(part, Work { ..work_of(20.25), method: :gluing, note }))
    lab.hala.send(lab.lowering(part, 1, 10.25, "A slip"))
    for address in ["/hours", "/pieces/{part}"] {
      tab = lab.hala.open(address)
      for width in [1280, 1024, 390] {
        tab.resize(width, 800)
        buttons = tab.bounding_boxes(css(".ledger td button"))
        expect buttons.size == 2 and not buttons[0].overlaps(buttons[1])
        for outer in [".ledger", "html"] {
          frame = tab.bounding_box(css(outer))
          expect buttons.all(it => frame.x <= it.x and it.x + it.width <= frame.x + frame.width)
        }

        // A row's cell cuts off what's outside it. The narrower tables are cards, whose cells
        // don't.
        expect width < 1280 or not tab.overflows_horizontally(css(".ledger td:last-child"))
      }

      tab.close()
    }
  })
}
