// Logging hours on a piece that has just left one's bench. A scene starts at 09:00 on 1 March.
import calls { Edit }
import tasks
import server/scenarios { anonymous, kill, move_clock, start }
import ./bench
import ./curation
import ./history
import ./hours
import ./lab { Lab, Person, in_lab, work_of }
import ./people

with scenarios

// Karim has the only block in Dorudon A, and then Hala gives it to Mona.
fn pass_on(lab: Lab) -> Int {
  id = lab.block_for(lab.karim, "WH-30")
  lab.move([id], lab.specimen("Dorudon A"))
  lab.assign(id, lab.mona)
  id
}

fn take_back(lab: Lab, id: Int) { lab.hala.send(Server.curation.assign(lab.seen(id), none)) }

fn can_log(person: Person, id: Int, day: Str) -> Bool {
  status = person.client.post_call(Server.hours.log(id, work_of(1, day: "2027-{day}"))).status()
  expect status < 500
  status == 200
}

test "a late entry changes no piece, and gives its author no other right to it" {
  in_lab(lab => {
    id = pass_on(lab)
    lab.mona.log(id, 2)
    (seen, events) = (lab.seen(id), lab.rana.send(Server.history.of_piece(id)))
    move_clock(10h)
    lab.karim.log(id, 3)
    expect lab.labor(id) == 5 and lab.piece(id) == seen.value
    expect lab.rana.send(Server.history.of_piece(id)) == events

    refusal = "WH-30 isn't on your bench. Ask the curator to assign it to you."
    expect lab.karim.refusal(Server.bench.rename(id, Edit.of("Skull", "Jaw"))) == refusal
    expect lab.karim.refusal(Server.bench.hand_in(seen)) == refusal
    expect lab.karim.split(id) fails e and e.message == refusal
    expect lab.karim.propose(id, [lab.register("WH-1")]) fails e and e.message == refusal
    expect lab.karim.refusal(Server.hours.strike(id, 2, "Wrong"))
      == "WH-30 has left your bench. Ask the curator to strike it out."

    lab.mona.send(Server.bench.hand_in(seen))
    lab.hala.send(Server.hours.lower(id, 2, 1, "Too much"))
    expect lab.labor(id) == 3
  })
}

test "a late entry's day had begun somewhere when the piece left" {
  in_lab(lab => {
    delay = each(0s, 59m, 1h)  // 2 March begins at 10:00.
    move_clock(delay)
    id = pass_on(lab)
    move_clock(48h)
    expect can_log(lab.karim, id, "02-28") and not can_log(lab.karim, id, "03-03")
    expect can_log(lab.karim, id, "03-02") == (delay == 1h)
    expect lab.karim.log(id, 1, day: "1999-12-31") fails e and e.message.contains("2000")
  })
}

test "there are 168 hours to log in, with or without a restart" {
  in_lab(lab => {
    id = pass_on(lab)
    if each(false, true) {
      kill()
      start([])
    }

    move_clock(168h - 1m)
    lab.karim.log(id, 1)
    move_clock(1m)
    expect lab.karim.log(id, 1) fails e
      and e.message
        == "WH-30 left your bench over seven days ago, so it's too late to log hours on it."
  })
}

test "each person's seven days run from the last time that the piece left them" {
  in_lab(lab => {
    id = pass_on(lab)
    move_clock(48h)
    take_back(lab, id)
    move_clock(24h)  // 4 March
    expect can_log(lab.karim, id, "03-01") and can_log(lab.mona, id, "03-01")
    expect not can_log(lab.karim, id, "03-03") and can_log(lab.mona, id, "03-03")
    expect not can_log(lab.hala, id, "03-01")

    move_clock(120h)  // 9 March
    expect not can_log(lab.karim, id, "03-01") and can_log(lab.mona, id, "03-01")
    lab.assign(id, lab.karim)
    expect can_log(lab.karim, id, "03-09")

    move_clock(24h)
    take_back(lab, id)
    move_clock(168h - 1m)
    expect can_log(lab.karim, id, "03-10")
    move_clock(1m)
    expect not can_log(lab.karim, id, "03-10")
  })
}

test "a late entry has to fit in its day, and be a preparator's or a curator's" {
  in_lab(lab => {
    id = pass_on(lab)
    lab.karim.log(lab.block_for(lab.karim, "WH-1"), 22)
    expect lab.karim.log(id, 2.01) fails e and e.message.starts_with("You've already logged 22 h")
    lab.karim.log(id, 2)

    move_clock(24h)
    lab.hala.send(Server.people.set_role(lab.karim.id, :researcher))
    expect not can_log(lab.karim, id, "02-28")
    move_clock(24h)
    lab.hala.send(Server.people.set_role(lab.karim.id, each(:preparator, :curator)))
    expect can_log(lab.karim, id, "02-28") and not can_log(lab.rana, id, "02-28")
    expect anonymous().post_call(Server.hours.log(id, work_of(1))).status() == 401
  })
}

test "a piece that was split or joined takes no late hours, and nor does what it became" {
  in_lab(lab => {
    id = pass_on(lab)
    became = if each(true, false) {
      lab.mona.split(id).0
    } else {
      lab.join(lab.mona, id, [lab.register("WH-1")])
    }

    for person in [copy lab.karim, copy lab.mona] {
      expect person.log(id, 1) fails e and e.message.ends_with("so it takes no more work.")
    }

    expect not can_log(lab.karim, became, "03-01")
  })
}

test "when a late entry races with a split, it's in both parts or is refused" {
  in_lab(lab => {
    id = pass_on(lab)
    simulate(only: [], () => {
      went_through = tasks.map_index(3, i => match i {
        0 | 1 => lab.karim.refusal(Server.hours.log(id, work_of(13))) is none
        else => lab.mona.refusal(Server.bench.split(id, ["Jaw", "Rib"])) is none
      })

      expect went_through[2] and not (went_through[0] and went_through[1])
      for part in [2, 3] {
        expect lab.labor(part) == if went_through[0] or went_through[1] { 13 } else { 0 }
      }
    })
  })
}
