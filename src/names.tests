// Names of people and specimens that would show as something that they aren't.
import calls { Edit }
import test_tabs { css }
import server/scenarios
import ../share/inputs { Name }
import ./account
import ./lab { Lab, in_lab }
import ./people
import ./specimens

const control = "A name can't have a control character, such as a tab. Try typing it afresh."
const braille = "A name can't have the blank Braille cell. Try typing it afresh."

const direction =
  "A name can't have a mark that overrides the text's direction. Try typing it afresh."

const ordinary: List<Text> = ["Zoë O'Neil-Said", "منى", "علی\u{200c}رضا"]

fn all_names(lab: Lab) -> List<Text> {
  lab.hala.send(Server.people.list()).map(it => Text(it.name))
    + lab.hala.send(Server.specimens.names()).map(it => Text(it.name))
}

// Types each name in the open form, and expects it to stay there with its refusal.
fn expect_refused(
  lab: Lab,
  tab: test_tabs.BrowserTab,
  field: Str,
  button: Str,
  cases: [(Str, Str)],
) {
  before = all_names(lab)
  for (name, refusal) in cases {
    tab.type(field, name)
    tab.click(button)
    expect all_names(lab) == before
    expect tab.texts(css(".form-error")) == [refusal] and tab.value(field) == name
  }
}

test "nobody takes or is invited under a name that hides or reorders its letters"
    with scenarios, test_tabs {
  in_lab(lab => {
    is_invited = each(false, true)
    tab = if is_invited { lab.hala.open("/people") } else { lab.karim.open("/account") }
    (field, button) = if is_invited { ("Their name", "Invite") } else { ("Your name", "Save name") }
    if is_invited {
      tab.click("Invite someone")
      tab.type("Their email", "ann@example.com")
    }

    expect_refused(lab, tab, field, button, [
      ("Mona\u{2800}", braille),
      ("Mona\u{1}", control),
      ("\u{202e}anoM", direction),
      ("\u{2800}", braille),
      ("\u{202b}a\u{200f}n\u{200f}o\u{200f}M", direction),  // Chromium shows these two as Mona too.
      ("\u{2067}na\u{200f}Mo\u{2069}", direction),
    ])

    name = ordinary[each(0..3)]
    tab.type(field, name)
    tab.click(button)
    expect all_names(lab).has(name)
  })
}

test "no specimen is given a name that hides or reorders its letters" with scenarios, test_tabs {
  in_lab(lab => {
    (_, other) = (lab.specimen("Dorudon A"), lab.specimen("B"))
    is_new = each(true, false)
    tab = lab.hala.open(if is_new { "/specimens" } else { "/specimens/{other}" })
    tab.click(if is_new { "New specimen" } else { "Rename" })
    button = if is_new { "Create" } else { "Save" }
    expect_refused(lab, tab, "Name", button, [
      ("Dorudon\u{2800}A", braille),
      ("\u{202e}A noduroD", direction),
      ("\u{2800}", braille),
    ])

    name = ordinary[each(0..3)]
    tab.type("Name", name)
    tab.click(button)
    expect all_names(lab).has(name)
  })
}

// Unicode's controls, the blank Braille cell, and the bidi algorithm's explicit formatting.
fn banned() -> List<Int> {
  List.filled_by(0x20, i => i)
    + List.filled_by(0x21, i => 0x7f + i)
    + [0x2800]
    + [0x202a, 0x202b, 0x202c, 0x202d, 0x202e, 0x2066, 0x2067, 0x2068, 0x2069]
}

test "of all the characters there are, just the banned ones are flaws" {
  var flaws = List<Int>()
  for code in 0..=0x10ffff {
    letter = Char.of(code) else continue
    if flaw_in("{letter}") is not none { flaws.push(code) }
  }

  expect flaws == banned().sorted()
}

test "each way of giving a name refuses each banned character, wherever it is" with scenarios {
  in_lab(lab => {
    animal = lab.specimen("B")
    (before, after) = each(("", "Sara"), ("Sa", "ra"), ("Sara", ""))
    for code in banned() {
      name: Name = "{before}{Char.of(code) else never}{after}"
      for refusal in [
        lab.karim.refusal(Server.account.rename(Edit.of("Karim", name))),
        lab.hala.refusal(Server.people.invite(name, "sara@example.com", :preparator)),
        lab.hala.refusal(Server.specimens.create(name)),
        lab.hala.refusal(Server.specimens.rename(animal, Edit.of("B", name))),
      ] {
        expect refusal?.starts_with("A name can't have") == true
      }
    }
  })
}

test "a space sets people apart but not specimens, and neither takes a name from the other"
    with scenarios {
  in_lab(lab => {
    _ = lab.specimen("Dorudon A")
    for (was, now) in [
      ("Karim", "Dorudon A"), ("Dorudon A", "No specimen"), ("No specimen", "Mo na"),
    ] {
      expect lab.karim.send(Server.account.rename(Edit.of(was, now))) == now
    }

    _ = lab.specimen("Mona")
    expect lab.hala.refusal(Server.specimens.create("Mo na"))
      == "There's already a specimen called Mona."

    // These are taken too, but what's wrong with the name itself comes first.
    expect lab.rana.refusal(Server.account.rename(Edit.of("Rana", "Mona\t"))) == control
    expect lab.hala.refusal(Server.specimens.create("Mona\t")) == control
  })
}
