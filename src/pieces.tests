import test_tabs { css }
import server/scenarios
import ./lab { in_lab }

with scenarios, test_tabs

test "a piece's screen tells what each person has done to it" {
  in_lab(lab => {
    address = "/pieces/{lab.register("WH-1", "Skull")}"
    (hala, mona, rana) = (lab.hala.open(address), lab.mona.open(address), lab.rana.open(address))
    expect not mona.is_visible("Rename") and not mona.is_visible("Assign WH-1")
    hala.click("Assign WH-1")
    hala.click("Give to Mona")

    expect test_tabs.becomes_true(15s, () => mona.is_visible("On the bench"))
    mona.click("Rename")
    mona.type("What it is", "Braincase")
    mona.click("Save")
    rana.type("Note", "Mind the bulla.")
    rana.click("Add note")
    expect rana.texts(css("h1")) == ["Braincase"]
    expect rana.texts(css(".history p")) == [
      "Rana left a note",
      "Mona renamed it from “Skull” to “Braincase”",
      "Hala assigned it to Mona",
      "Rana registered the block",
    ]
    expect rana.texts(css(".history blockquote")) == ["Mind the bulla."]
  })
}

test "an address with no piece says so" {
  in_lab(lab => {
    expect lab.rana.open("/pieces/7").is_visible("There's no such piece.")
  })
}
