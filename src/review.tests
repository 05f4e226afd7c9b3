import random
import test_tabs { css, role }
import server/scenarios
import ./lab { Lab, in_lab }

with scenarios, test_tabs

test "a preparator proposes a join, and the curator approves it" {
  set_time_limit(2m)
  in_lab(lab => {
    (own, other) =
      (lab.block_for(lab.mona, "WH-1", "Front"), lab.block_for(lab.karim, "WH-2", "Back"))
    _ = lab.karim.split(other, "Ramus", "Rib")
    mona = lab.mona.open("/pieces/{own}")
    mona.click("Propose a join")
    mona.click("Send to the curator")
    expect mona.is_visible("Choose at least one other piece.")
    mona.type("Pieces that fit it", "wh-")
    expect mona.texts(role(:option)) == ["WH-2/1 Ramus", "WH-2/2 Rib"]
    mona.click("WH-2/1 Ramus")
    mona.type("How they fit", "The grain runs on.")
    mona.type("What they make together", "Left dentary")
    mona.click("Send to the curator")
    expect mona.texts(css(".join .piece-link")) == ["WH-1 Front", "WH-2/1 Ramus"]
    expect mona.is_visible("Withdraw Join 1") and not mona.is_visible("Approve Join 1")
    expect lab.karim.open("/pieces/{other}").count(css(".join")) == 0

    hala = lab.hala.open("/joins")
    hala.click("Approve Join 1")
    hala.click("Join them")
    expect hala.is_visible("No joins are waiting.")
    hala.click("Join 1")
    expect hala.texts(css("h1")) == ["Left dentary"]
    expect hala.texts(css(".history p")) == ["Hala approved Mona's join of WH-1 and WH-2/1"]
    expect hala.texts(css(".history blockquote")) == ["The grain runs on."]
  })
}

test "a piece is offered for a join by its label, however many others begin with that" {
  in_lab(lab => {
    own = lab.block_for(lab.mona, "A")
    for number in 100..150 { _ = lab.register("WH-{number}") }
    _ = lab.register("WH-1")
    tab = lab.mona.open("/pieces/{own}")
    tab.click("Propose a join")
    tab.type("Pieces that fit it", "wh-1")
    expect tab.texts(role(:option))[..2] == ["WH-1 Skull", "WH-100 Skull"]
  })
}

const picker = "Pieces that fit it"
const unpicked: List<Text> = ["Pick a piece from the list, or clear this text."]

// The labels in each waiting proposal.
fn proposed(lab: Lab) -> List<List<Text>> {
  lab.hala.send(Server.review.waiting(none)).map(it => it.parts.map(part => copy part.label))
}

test "a proposal isn't sent while its picker holds a label that hasn't been picked" {
  set_time_limit(2m)
  in_lab(lab => {
    own = lab.block_for(lab.mona, "WH-4")
    for number in 5..=7 { _ = lab.register("WH-{number}") }
    lab.finish(own + 2)
    tab = lab.mona.open("/pieces/{own}")
    tab.click("Propose a join")
    tab.type("What they make together", "Left dentary")
    tab.type("How they fit", "The grain runs on.")
    for label in ["WH-5", "WH-6"] {
      tab.type(picker, label)
      tab.press("enter")
    }

    expect proposed(lab).is_empty() and tab.texts(css(".picker .field-error")) == unpicked
    expect tab.is_visible("WH-5 Skull") and tab.value(picker) == "WH-6"

    tab.type(picker, "WH-7")
    tab.click("Send to the curator")
    expect proposed(lab).is_empty() and tab.texts(css(".picker .field-error")) == unpicked
    expect [picker, "What they make together", "How they fit"].map(field => tab.value(field))
      == ["WH-7", "Left dentary", "The grain runs on."]

    tab.click(picker)
    tab.click(role(:option, "WH-7 Skull"))
    expect tab.count(css(".field-error")) == 0
    tab.click("Send to the curator")
    expect proposed(lab) == [["WH-4", "WH-5", "WH-7"]]
    expect tab.texts(css(".join h3")) == ["Join 1: Left dentary"]
  })
}

// What someone does after typing in the picker.
type Press = enter | option | send_button | enter_elsewhere

test "a proposal has every piece that its form names, or else isn't sent" {
  set_time_limit(3m)
  var dice = random.new(each(0..2))
  in_lab(lab => {
    open: List<Text> = ["B", "C", "D"].map(letter => "WH-{letter}")
    for label in open { _ = lab.register(label) }
    lab.finish(lab.register("WH-F"))
    own = lab.block_for(lab.mona, "WH-A")
    texts = open + open + ["WH-A", "WH-F", "WH-typo", "WH-B, WH-C", "", " "]
    tab = lab.mona.open("/pieces/{own}")
    tab.click("Propose a join")
    var picked = List<Text>(), sent = 0
    for _ in 0..30 {
      (text, press) = (texts[dice.below(texts.size)], Press.all[dice.below(Press.all.size)])
      is_offered = open.has(text) and not picked.has(text)
      if (press is :option and not is_offered) or (press is :enter and text.is_blank()) { continue }
      tab.type(picker, text)
      if press is :send_button and picked.size > 1 {
        dropped = picked.remove(0)
        tab.click(css(".picker [aria-label*='{dropped}']"))  // its chip's ×
      }

      match press {
        :enter => tab.press_in(picker, "enter")
        :option => tab.click(role(:option, "{text} Skull"))
        :send_button => tab.click("Send to the curator")
        :enter_elsewhere => tab.press_in("What they make together", "enter")
      }

      if is_offered and press is :enter | :option {
        picked.push(text)
      } else if not text.is_blank() {
        expect proposed(lab).is_empty() and tab.texts(css(".picker .field-error")) == unpicked
        expect tab.value(picker) == text
      } else if not picked.is_empty() {
        expect proposed(lab) == [picked.sorted() + ["WH-A"]]
        sent += 1
        lab.mona.send(Server.joins.withdraw(sent))
        picked.clear()
        tab.click("Propose a join")
      }

      expect proposed(lab).is_empty()
    }

    expect sent > 0  // A form that never sent anything would pass the rest.
  })
}

test "the list of earlier proposals says how each one ended" {
  in_lab(lab => {
    own = lab.block_for(lab.mona, "WH-1")
    for number in 2..=5 { _ = lab.mona.propose(own, [lab.register("WH-{number}")]) }

    lab.mona.open("/joins").click("Withdraw Join 1")
    tab = lab.hala.open("/joins")
    tab.click("Decline Join 2")
    tab.type("Why not", "Too thick.")
    tab.click("Decline the join")
    expect tab.texts(css(".join h3")) == ["Join 3: Whole", "Join 4: Whole"]
    tab.click("Approve Join 3")
    tab.click("Join them")
    expect tab.texts(css("tbody td:last-child")) == [
      "Lapsed Work on WH-1 had ended.",
      "Approved By Hala",
      "Declined Hala: Too thick.",
      "Withdrawn By Mona",
    ]
    expect tab.texts(css("tbody td:nth-child(3)"))[0] == "WH-1 and WH-5"

    tab.visit("/pieces/{own}")
    expect tab.texts(css(".history p"))[..3]
      == ["Hala approved joining it into Join 3", "Hala declined Join 2", "Mona withdrew Join 1"]
    expect tab.texts(css(".history blockquote"))[0] == "Too thick."
  })
}
