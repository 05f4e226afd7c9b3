// Logging hours on a piece that has just left one's bench. A scene starts at 09:00 on 1 March.
import calls { Edit }
import tasks
import test_tabs { BrowserTab, css }
import time
import server/scenarios { anonymous, move_clock, wait }
import ./bench
import ./board
import ./bones
import ./costs
import ./curation
import ./history
import ./hours
import ./lab { Lab, Person, in_lab, restart, work_of }
import ./people
import ./periods { Period }

with scenarios

// Karim has the only block in Dorudon A, and then Hala gives it to Mona.
fn pass_on(lab: Lab) -> Int {
  id = lab.block_for(lab.karim, "WH-30")
  lab.move([id], lab.specimen("Dorudon A"))
  lab.assign(id, lab.mona)
  id
}

fn take_back(lab: Lab, id: Int) { lab.hala.send(Server.curation.assign(lab.seen(id), none)) }

fn can_log(person: Person, id: Int, day: Str) -> Bool {
  status = person.client.post_call(Server.hours.log(id, work_of(1, day: "2027-{day}"))).status()
  expect status < 500
  status == 200
}

fn refusal_of(person: Person, id: Int) -> Text? { person.refusal(Server.hours.log(id, work_of(1))) }

fn listed_for(person: Person) -> List<Text> {
  person.send(Server.board.cards()).recent.map(it => copy it.piece.label)
}

fn fill_in(tab: BrowserTab, hours: Str, day: Str) {
  tab.type("Hours spent", hours)
  tab.type("Day", "2027-{day}")
  tab.click("Save hours")
}

test "Karim logs his morning from the board, and it counts for the piece and its specimen"
    with test_tabs {
  set_time_limit(2m)
  in_lab(lab => {
    id = pass_on(lab)
    lab.mona.log(id, 2)
    monas = lab.mona.open("/pieces/{id}")
    wait(10h)
    tab = lab.karim.open("/")
    expect tab.texts(css(".recent :is(h2, a, small)"))
      == ["Recently on your bench", "WH-30 Skull", "Until Mar 8, 2027, 9:00 AM"]
    tab.click("Log hours on WH-30")
    fill_in(tab, "3", "03-01")
    expect tab.texts(css("[aria-label=\"Mona's bench\"] a")) == ["WH-30 5 h Skull"]
    tab.type("Find a piece", "WH-31")
    expect not tab.is_visible("Recently on your bench")

    tab.visit("/pieces/{id}")
    expect tab.texts(css(".by-who li")) == ["Karim 3 h", "Mona 2 h"]
    expect tab.texts(css(".piece-actions button, .ledger td button")) == ["Log hours"]
    march = Period { first: time.Date.parse("2027-03-01"), last: time.Date.parse("2027-03-31") }
    report = lab.rana.send(Server.periods.of_specimen(1, march))
    expect report.hours == 5 and report.by_person == [("Karim", 3), ("Mona", 2)]

    monas.click("Hand in")
    expect lab.piece(id).status is :handed_in
    expect not lab.mona.open("/").is_visible("Recently on your bench")
  })
}

test "the form refuses a later day beside that field, and anything once the time is up"
    with test_tabs {
  in_lab(lab => {
    id = pass_on(lab)
    wait(48h)
    tab = lab.karim.open(each("/", "/pieces/1"))
    tab.click(if tab.address() == "/" { "Log hours on WH-30" } else { "Log hours" })
    fill_in(tab, "1", "03-02")
    expect tab.texts(css("div:has(> label > [name=day]) > label + *"))
      == ["WH-30 left your bench before that day began."]

    move_clock(120h)
    fill_in(tab, "1", "03-01")
    expect tab.has_text(css("dialog[open]"), "WH-30 left your bench over seven days ago")
    expect lab.labor(id) == 0
    expect not lab.karim.open("/").is_visible("Recently on your bench")
    expect not lab.karim.open("/pieces/{id}").is_visible("Log hours")
  })
}

test "finished pieces take late hours, and stay finished" with test_tabs {
  in_lab(lab => {
    (bone, rock) = (lab.block_for(lab.mona, "WH-31"), lab.block_for(lab.mona, "WH-32"))
    lab.move([bone, rock], lab.specimen("Basilosaurus B"))
    lab.mona.log(bone, 6)
    lab.mona.send(Server.bench.hand_in(lab.seen(bone)))
    expect listed_for(lab.mona).is_empty()
    lab.finish(bone)
    lab.finish(rock, outcome: :matrix)
    expect listed_for(lab.mona) == ["WH-32", "WH-31"]

    wait(24h)
    tab = lab.mona.open("/pieces/{bone}")
    tab.click("Log hours")
    fill_in(tab, "2.5", "03-01")
    lab.mona.log(rock, 1)
    expect lab.rana.send(Server.bones.list()).map(it => (it.labor, it.portion)) == [(8.5, 8.5)]
    row = copy lab.rana.client.get("/bones.csv").body.lines()[1]
    expect row.contains("2027-03-01") and row.ends_with(",8.50,0.00,Basilosaurus B,8.50")
    statement = lab.rana.send(Server.costs.of_specimen(1))
    expect (statement.hours, statement.matrix) == (9.5, 1)
    expect lab.rana.send(Server.costs.list()).rows[0].is_complete
  })
}

test "twelve pieces need no sideways scrolling, and their buttons are whole" with test_tabs {
  set_time_limit(2m)
  in_lab(lab => {
    for number in 10..22 {
      name: Text = if number % 2 == 0 { "W".repeat(100) } else { "Rib" }
      lab.finish(lab.block_for(lab.mona, "WADI-HITAN-2026-01{number}", contents: name))
    }

    tab = lab.mona.open("/")
    for width in [1280, 390] {
      tab.resize(width, 800)
      expect not tab.overflows_horizontally(css("html, .recent, .recent :is(li, button)"))
      buttons = tab.bounding_boxes(css(".recent button"))
      expect buttons.size == 12 and buttons.all(it => 0.0 <= it.x and it.x + it.width <= F64(width))
    }
  })
}

test "a late entry changes no piece, and gives its author no other right to it" {
  in_lab(lab => {
    id = pass_on(lab)
    lab.mona.log(id, 2)
    (seen, events) = (lab.seen(id), lab.rana.send(Server.history.of_piece(id)))
    move_clock(10h)
    lab.karim.log(id, 3)
    expect lab.labor(id) == 5 and lab.piece(id) == seen.value
    expect lab.rana.send(Server.history.of_piece(id)) == events

    refusal = "WH-30 isn't on your bench. Ask the curator to assign it to you."
    expect lab.karim.refusal(Server.bench.rename(id, Edit.of("Skull", "Jaw"))) == refusal
    expect lab.karim.refusal(Server.bench.hand_in(seen)) == refusal
    expect lab.karim.split(id) fails e and e.message == refusal
    expect lab.karim.propose(id, [lab.register("WH-1")]) fails e and e.message == refusal
    expect lab.karim.refusal(lab.striking(id, 2, "Wrong"))
      == "WH-30 has left your bench. Ask the curator to strike it out."

    lab.mona.send(Server.bench.hand_in(seen))
    lab.hala.send(lab.lowering(id, 2, 1, "Too much"))
    expect lab.labor(id) == 3
  })
}

test "a late entry's day had begun somewhere when the piece left" {
  in_lab(lab => {
    delay = each(0s, 59m, 1h)  // 2 March begins at 10:00.
    move_clock(delay)
    id = pass_on(lab)
    move_clock(48h)
    expect can_log(lab.karim, id, "02-28") and not can_log(lab.karim, id, "03-03")
    expect can_log(lab.karim, id, "03-02") == (delay == 1h)
    expect lab.karim.log(id, 1, day: "1999-12-31") fails e and e.message.contains("2000")
  })
}

test "there are 168 hours to log in, with or without a restart" {
  in_lab(lab => {
    id = pass_on(lab)
    recent = lab.karim.send(Server.board.cards()).recent
    if each(false, true) { restart() }

    move_clock(168h - 1m)
    expect recent.size == 1 and lab.karim.send(Server.board.cards()).recent == recent
    lab.karim.log(id, 1)
    move_clock(1m)
    expect lab.karim.log(id, 1) fails e
      and e.message
        == "WH-30 left your bench over seven days ago, so it's too late to log hours on it."
  })
}

test "each person's seven days run from the last time that the piece left them" {
  in_lab(lab => {
    id = pass_on(lab)
    move_clock(48h)
    take_back(lab, id)
    move_clock(24h)  // 4 March
    expect can_log(lab.karim, id, "03-01") and can_log(lab.mona, id, "03-01")
    expect not can_log(lab.karim, id, "03-03") and can_log(lab.mona, id, "03-03")
    expect not can_log(lab.hala, id, "03-01")

    move_clock(120h)  // 9 March
    expect not can_log(lab.karim, id, "03-01") and can_log(lab.mona, id, "03-01")
    lab.assign(id, lab.karim)
    expect can_log(lab.karim, id, "03-09") and listed_for(lab.karim).is_empty()

    move_clock(24h)
    take_back(lab, id)
    move_clock(168h - 1m)
    expect can_log(lab.karim, id, "03-10")
    move_clock(1m)
    expect not can_log(lab.karim, id, "03-10")
  })
}

test "a late entry has to fit in its day, and be a preparator's or a curator's" {
  in_lab(lab => {
    id = pass_on(lab)
    lab.karim.log(lab.block_for(lab.karim, "WH-1"), 22)
    expect lab.karim.log(id, 2.01) fails e and e.message.starts_with("You've already logged 22 h")
    lab.karim.log(id, 2)

    move_clock(24h)
    lab.hala.send(Server.people.set_role(lab.karim.id, :researcher))
    expect not can_log(lab.karim, id, "02-28") and listed_for(lab.karim).is_empty()
    move_clock(24h)
    lab.hala.send(Server.people.set_role(lab.karim.id, each(:preparator, :curator)))
    expect can_log(lab.karim, id, "02-28") and not can_log(lab.rana, id, "02-28")
    expect listed_for(lab.karim) == ["WH-1", "WH-30"]  // The demotion took WH-1 off his bench.
    expect anonymous().post_call(Server.hours.log(id, work_of(1))).status() == 401
  })
}

test "a piece that was split or joined takes no late hours, and nor does what it became" {
  in_lab(lab => {
    id = pass_on(lab)
    became = if each(true, false) {
      lab.mona.split(id).0
    } else {
      lab.join(lab.mona, id, [lab.register("WH-1")])
    }

    for person in [copy lab.karim, copy lab.mona] {
      expect person.log(id, 1) fails e and e.message.ends_with("so it takes no more work.")
      expect listed_for(person).is_empty()
    }

    expect not can_log(lab.karim, became, "03-01")
  })
}

test "a refusal says whether it's too late, the piece is closed, or it isn't on one's bench" {
  in_lab(lab => {
    (given, finished, split) = (
      lab.block_for(lab.karim, "WH-1"),
      lab.block_for(lab.karim, "WH-2"),
      lab.block_for(lab.karim, "WH-3"),
    )
    lab.finish(finished)
    for id in [given, split] { lab.assign(id, lab.mona) }
    _ = lab.mona.split(split)
    move_clock(24h * 8)

    too_late = "left your bench over seven days ago, so it's too late to log hours on it."
    closed = "WH-2 is finished. The curator would have to reopen it first."
    expect refusal_of(lab.karim, given) == "WH-1 {too_late}"
    expect refusal_of(lab.karim, finished) == "WH-2 {too_late}"
    expect refusal_of(lab.karim, split)
      == "WH-3 has been split into WH-3/1 and WH-3/2, so it takes no more work."
    expect refusal_of(lab.mona, finished) == closed

    lab.hala.send(Server.people.set_role(lab.karim.id, :researcher))
    expect refusal_of(lab.karim, finished) == closed
    expect refusal_of(lab.karim, given)
      == "WH-1 isn't on your bench. Ask the curator to assign it to you."
  })
}

test "when a late entry races with a split, it's in both parts or is refused" {
  in_lab(lab => {
    id = pass_on(lab)
    simulate(only: [], () => {
      went_through = tasks.map_index(3, i => match i {
        0 | 1 => lab.karim.refusal(Server.hours.log(id, work_of(13))) is none
        else => lab.mona.refusal(Server.bench.split(id, ["Jaw", "Rib"])) is none
      })

      expect went_through[2] and not (went_through[0] and went_through[1])
      for part in [2, 3] {
        expect lab.labor(part) == if went_through[0] or went_through[1] { 13 } else { 0 }
      }
    })
  })
}
