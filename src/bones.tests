import test_tabs { css }
import server/scenarios { anonymous }
import ./curation
import ./lab { Lab, in_lab }

with scenarios, test_tabs

// The hours are powers of two, so a total says exactly which entries it has.
fn finish_two_bones(lab: Lab) {
  (block, other) = (lab.block_for(lab.mona, "A"), lab.block_for(lab.mona, "B"))
  lab.mona.log(block, 0.25)
  lab.mona.log(other, 0.5)
  (left, rest) = lab.mona.split(block)
  lab.mona.log(left, 1)
  lab.mona.log(rest, 2)
  (right, tooth) = lab.mona.split(rest, "Right", "=Tooth")
  lab.mona.log(tooth, 4)
  jaw = lab.join(lab.mona, left, [right, other], "Jaw")
  lab.mona.log(jaw, 8)
  lab.finish(tooth)
  lab.finish(jaw, catalog_number: "CGM 1")
  lab.finish(lab.register("C"), outcome: :matrix)
  _ = lab.register("D")
}

test "each finished bone is listed with its blocks and its labor" {
  in_lab(lab => {
    tab = lab.rana.open("/bones")
    expect tab.is_visible("The curator hasn't marked any bone finished yet.")
    finish_two_bones(lab)
    tab.reload()
    expect tab.texts(css("tbody td")).chunks(9).map(row => row.join(" | ")) == [
      "Jaw | Join 1 | CGM 1 | A and B | Mar 1, 2027 | 2.25 h | 11.75 h | 10.62 h | No specimen",
      "=Tooth | A/4 |  | A | Mar 1, 2027 | 2.25 h | 6.25 h | 5.13 h | No specimen",
    ]
    expect tab.attribute(css("tr:first-child .bars .shared"), "style")?.contains("19%") == true
    expect tab.attribute(css("tr:first-child .bars :last-child"), "style")?.contains("80%") == true
  })
}

test "the spreadsheet has the same figures, runs no formula, and is only for members" {
  in_lab(lab => {
    finish_two_bones(lab)
    expect lab.rana.client.get("/bones.csv").body.lines()[1..] == [
      "Join 1,Jaw,CGM 1,A and B,2027-03-01,11.75,2.25,No specimen,10.62",
      `"A/4","'=Tooth","","A","2027-03-01","6.25","2.25","No specimen","5.13"`,
    ]
    expect anonymous().get("/bones.csv").status() == 401
  })
}

// The bone is the first to be finished, and so the last in the lists.
fn expect_shared(lab: Lab, bone: Int, hours: Int, portion: Int) {
  tab = lab.rana.open("/pieces/{bone}")
  expect tab.texts(css(".stats .amount")) == ["13 h", "3 h", "10 h", "{hours} h", "{portion} h"]
  tab.visit("/bones")
  expect tab.texts(css("tbody tr:last-child td"))[5..]
    == ["{hours} h", "13 h", "{portion} h", "No specimen"]
  tab.close()
  expect lab.rana.client.get("/bones.csv").body
    .trim()
    .ends_with(",13.00,{hours}.00,No specimen,{portion}.00")
}

test "hours are shared only while a side branch has something open, or a bone" {
  set_time_limit(2m)
  in_lab(lab => {
    block = lab.block_for(lab.mona, "WH-3")
    lab.mona.log(block, 10)
    (bone, rest) = lab.mona.split(block)
    lab.mona.log(bone, 3)
    lab.finish(bone)
    expect_shared(lab, bone, 10, portion: 8)

    (third, fourth) = lab.mona.split(rest)
    lab.finish(third, outcome: :matrix)
    expect_shared(lab, bone, 10, portion: 8)
    lab.finish(fourth, outcome: :matrix)
    expect_shared(lab, bone, 0, portion: 13)

    lab.hala.send(Server.curation.reopen(lab.seen(fourth), "There's a tooth in it."))
    expect_shared(lab, bone, 10, portion: 8)
    lab.finish(fourth)
    expect_shared(lab, bone, 10, portion: 8)
  })
}
