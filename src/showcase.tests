// A few weeks of realistic work, for looking at the screens. For example:
//
//     stet eval src/showcase.tests 'in_busy_lab(lab => lab.hala.open("/").screenshot("board"))'
import test_tabs { css }
import time
import server/scenarios
import ../share/inputs { FieldRecord, Line }
import ../share/work { Method, Stint }
import ./bench
import ./blocks
import ./history
import ./hours { Work }
import ./joins { Proposal }
import ./lab { Lab, Person, in_lab, work_of }
import ./records { PieceId }

pub fn in_busy_lab(scene: fn(Lab)) {
  in_lab(lab => {
    prepare_a_skull(lab)
    prepare_a_spine(lab)
    limb = arrive(lab, "WH-131", "Hind limb", "Basilosaurus isis")
    lab.move([limb], 2)
    _ = arrive(lab, "QS-17", "Ribs and sternum", "Saghacetus osiris")
    scene(lab)
  })
}

fn prepare_a_skull(lab: Lab) {
  (mona, karim) = (copy lab.mona, copy lab.karim)
  skull = arrive(lab, "WH-114", "Skull and jaws", "Dorudon atrox")
  lab.move([skull], lab.specimen("Dorudon A"))
  lab.assign(skull, mona)
  mona.work(skull, "02-01", 6, :jacket, "Opened the jacket")
  mona.work(skull, "02-02", 17.5, :air_scribe, "Exposed the left side")
  parts =
    mona.send(Server.bench.split(skull, ["Braincase", "Left dentary, front", "Jaw in matrix"]))
  mona.work(parts[0], "02-03", 5, :acid, "")
  mona.work(parts[1], "02-04", 4.25, :air_scribe, "Teeth are sound")
  mona.work(parts[2], "02-08", 3, :hand_tools, "")
  (middle, bulla) = mona.split(parts[2], "Left dentary, middle", "Tympanic bulla")
  mona.work(bulla, "02-09", 2.5, :air_scribe, "")

  second = arrive(lab, "WH-115", "Jaw and shoulder", "Dorudon atrox")
  lab.assign(second, karim)
  karim.work(second, "02-03", 8, :air_scribe, "Hard calcareous crust")
  (back, scapula) = karim.split(second, "Left dentary, back", "Right scapula")
  karim.work(back, "02-10", 3.5, :consolidating, "Paraloid B-72")
  karim.work(scapula, "02-11", 6, :air_scribe, "")
  karim.send(Server.bench.hand_in(lab.seen(scapula)))

  dentary = lab.join(mona, parts[1], [middle, back], "Left dentary")
  mona.work(dentary, "02-15", 14, :gluing, "")
  mona.send(lab.striking(dentary, 1, "That should be 4."))
  mona.work(dentary, "02-15", 4, :gluing, "Both breaks closed cleanly")
  lab.rana.send(Server.history.add_note(dentary, "Please leave the wear facets uncoated."))
  lab.finish(dentary, catalog_number: "CGM 60584")
  lab.finish(bulla, catalog_number: "CGM 60585")
  lab.hala.send(lab.lowering(skull, 2, 7.5, "The bench book says 7.5."))
}

fn prepare_a_spine(lab: Lab) {
  (mona, karim) = (copy lab.mona, copy lab.karim)
  spine = arrive(lab, "WH-122", "Three lumbar vertebrae", "Basilosaurus isis")
  lab.move([spine], lab.specimen("Basilosaurus B"))
  lab.assign(spine, karim)
  karim.work(spine, "02-17", 7, :jacket, "")
  parts =
    karim.send(Server.bench.split(spine, ["Lumbar 4", "Lumbar 5", "Neural spine", "Sandstone"]))
  karim.work(parts[0], "03-01", 2, :air_scribe, "")
  lab.assign(parts[2], mona)
  mona.work(parts[2], "03-01", 1.5, :consolidating, "")
  lab.finish(parts[3], outcome: :matrix)
  reason = "The break matches along its whole length."
  _ = karim.send(Server.joins.propose(parts[1], Proposal {
    others: [parts[2]],
    name: "Lumbar 5",
    reason,
  }))

  tooth = arrive(lab, "BQ-9", "Upper molar", "Dorudon atrox")
  lab.assign(tooth, mona)
  mona.work(tooth, "02-22", 3.75, :hand_tools, "")
  lab.finish(tooth)
}

fn arrive(lab: Lab, number: Str, contents: Str, taxon: Str) -> PieceId {
  record = FieldRecord {
    number,
    contents,
    taxon,
    locality: if number.starts_with("WH") { "Wadi Al-Hitan" } else { "Qasr el-Sagha" },
    formation: "Birket Qarun",
    collected_on: time.Date.parse("2026-11-18"),
    notes: "Jacketed in plaster. The underside is weathered.",
  }

  lab.rana.send(Server.blocks.register(record))
}

fn Person.work(self, id: PieceId, day: Str, hours: Stint, method: Method, note: Line) {
  @send(Server.hours.log(id, Work { ..work_of(hours, day: "2027-{day}"), method, note }))
}

test "each screen opens for each kind of person" with scenarios, test_tabs {
  set_time_limit(3m)
  in_busy_lab(lab => {
    for person in [copy lab.hala, copy lab.mona, copy lab.rana] {
      for (address, heading) in [
        ("/", "Preparation board"),
        ("/blocks", "Blocks"),
        ("/specimens", "Specimens"),
        ("/specimens/1", "Dorudon A"),
        ("/specimens/0", "No specimen"),
        ("/joins", "Joins"),
        ("/hours", "Hours in March 2027"),
        ("/bones", "Finished bones"),
        ("/pieces/10", "Left dentary"),
      ] {
        tab = person.open(address)
        expect tab.texts(css("h1")) == [heading]
        tab.close()
      }
    }
  })
}
