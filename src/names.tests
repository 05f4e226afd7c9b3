import calls { Edit }
import tasks
import test_tabs { css }
import server/scenarios
import ../share/inputs { Name }
import ./account
import ./lab { Lab, in_lab, member, signed_in }
import ./main { play }
import ./people
import ./specimens

const control = "A name can't have a control character, such as a tab. Try typing it afresh."
const braille = "A name can't have the blank Braille cell. Try typing it afresh."

const direction =
  "A name can't have a mark that overrides the text's direction. Try typing it afresh."

fn specimen_names(lab: Lab) -> List<Text> {
  lab.rana.send(Server.specimens.names()).map(it => copy it.name)
}

fn all_names(lab: Lab) -> List<Text> {
  lab.hala.send(Server.people.list()).map(it => Text(it.name)) + specimen_names(lab)
}

// ## What counts as the same name

test "a space sets people apart but not specimens, and neither takes a name from the other"
    with scenarios {
  in_lab(lab => {
    _ = lab.specimen("Dorudon A")
    for (was, now) in [
      ("Karim", "Dorudon A"), ("Dorudon A", "No specimen"), ("No specimen", "Mo na"),
    ] {
      expect lab.karim.send(Server.account.rename(Edit.of(was, now))) == now
    }

    _ = lab.specimen("Mona")
    expect lab.hala.refusal(Server.specimens.create("Mo na"))
      == "There's already a specimen called Mona."

    // These are taken too, but what's wrong with the name itself comes first.
    expect lab.rana.refusal(Server.account.rename(Edit.of("Rana", "Mona\t"))) == control
    expect lab.hala.refusal(Server.specimens.create("Mona\t")) == control
  })
}

test "no two people share a name" with scenarios {
  play(() => {
    (_, bo, admin) = (member("ann"), member("bo"), signed_in("admin"))
    refusal = "Someone in the lab already has that name. Add a surname or an initial."
    expect bo.send(Server.account.rename(Edit.of("bo", " ANN"))) fails e and e.message == refusal
    expect admin.send(Server.people.invite("Ann", "amy@example.com", :researcher)) fails e
      and e.message == refusal
    _ = bo.send(Server.account.rename(Edit.of("bo", "Bo")))

    // Inviting someone again sends them a new link.
    for _ in 0..2 {
      admin.send(Server.people.invite("Amy", "amy@example.com", :researcher))
    }
  })
}

test "nobody takes a name that only differs from another's in what a screen hides" with scenarios {
  play(() => {
    (ann, bo) = (member("ann"), member("bo"))
    _ = ann.send(Server.account.rename(Edit.of("ann", "Ann Said")))
    name: Name = each("Ann  Said", "Ann\u{a0}Said", "Ann Said\u{200e}")
    expect bo.send(Server.account.rename(Edit.of("bo", name))) fails e
      and e.message.starts_with("Someone in the lab already has that name.")
  })
}

// Between two words a page shows any run of these as one space, and it never shows the marks.
table Space | text: Str {
  plain     | " "
  tab       | "\t"
  line      | "\n"
  unbroken  | "\u{a0}"
}

table Mark      | text: Str {
  left_to_right | "\u{200e}"
  right_to_left | "\u{200f}"
  arabic_letter | "\u{61c}"
  zero_width    | "\u{200b}"
  soft_hyphen   | "\u{ad}"
  isolate       | "\u{2068}"
}

test "a name is taken just when a screen would show another like it" (
  first_space: Space,
  more_spaces: List<Space>,
  marks: List<(u8, Mark)>,
) {
  (given, family) = each(("Mona", "Saïd"), ("منى", "سعيد"))
  var db = State {}
  db.names.put("mona", "{given} {family}")

  gap = first_space.text + more_spaces.map(space => Text(space.text)).join("")
  expect is_taken(db, "karim", with_marks("{given}{gap}{family}", marks))
  expect not is_taken(db, "mona", with_marks("{given}{gap}{family}", marks))
  expect not is_taken(db, "karim", with_marks("{given}{family}", marks))
  expect not is_taken(db, "karim", with_marks("{given}{gap}{family} 2", marks))
}

fn with_marks(name: Str, marks: [(u8, Mark)]) -> Text {
  var parts = List<Text>()
  for letter in name.chars { parts.push("{letter}") }
  for (at, mark) in marks { parts.insert(Int(at) % (parts.size + 1), mark.text) }
  parts.join("")
}

test "a specimen's name that's blank, too long or too like another is refused, new or changed"
    with scenarios, test_tabs {
  in_lab(lab => {
    (_, other) = (lab.specimen("Dorudon A"), lab.specimen("B"))
    (tab, is_new) = (lab.hala.open("/specimens"), each(true, false))
    if not is_new { tab.visit("/specimens/{other}") }
    tab.click(if is_new { "New specimen" } else { "Rename" })
    taken = "There's already a specimen called Dorudon A."
    for (typed, message) in [
      (Text(" dorudon  a"), taken),
      ("  ", "Enter a name of up to 100 characters."),
      ("DorudonA", taken),
      ("é".repeat(101), "Enter a name of up to 100 characters."),
      ("Doru\u{200b}don\u{a0}A", taken),
      ("\u{200b}", "Enter a name of up to 100 characters."),
      ("\u{3164}", "Enter a name that people can read."),
      ("no  SPECIMEN", "That name is kept for the blocks that are in none."),
    ] {
      tab.type("Name", typed)
      tab.click(if is_new { "Create" } else { "Save" })
      expect tab.is_visible(message)
    }

    expect specimen_names(lab) == ["Dorudon A", "B", "No specimen"]
    expect lab.specimen("é".repeat(100)) == 3
  })
}

test "of two specimens that are given one name at once, only one gets it" with scenarios {
  in_lab(lab => {
    other = lab.specimen("B")
    simulate(only: [], () => {
      refusals = tasks.map_index(2, i => match i {
        0 => lab.hala.refusal(Server.specimens.create("Dorudon A"))
        else => lab.hala.refusal(Server.specimens.rename(other, Edit.of("B", "dorudon a")))
      })

      expect refusals.count(it => it is none) == 1
    })
  })
}

// ## Names that can't be read, or would show as some other name

test "a name that shows as nothing is refused" with scenarios {
  play(() => {
    expect member("bo").send(Server.account.rename(Edit.of("bo", "\u{200e}"))) fails e
      and e.message == "Enter a name that people can read."
  })
}

const ordinary: List<Text> = ["Zoë O'Neil-Said", "منى", "علی\u{200c}رضا"]

// Types each name in the open form, and expects it to stay there with its refusal.
fn expect_refused(
  lab: Lab,
  tab: test_tabs.BrowserTab,
  field: Str,
  button: Str,
  cases: [(Str, Str)],
) {
  before = all_names(lab)
  for (name, refusal) in cases {
    tab.type(field, name)
    tab.click(button)
    expect all_names(lab) == before
    expect tab.texts(css(".form-error")) == [refusal] and tab.value(field) == name
  }
}

test "nobody takes or is invited under a name that hides or reorders its letters"
    with scenarios, test_tabs {
  in_lab(lab => {
    is_invited = each(false, true)
    tab = if is_invited { lab.hala.open("/people") } else { lab.karim.open("/account") }
    (field, button) = if is_invited { ("Their name", "Invite") } else { ("Your name", "Save name") }
    if is_invited {
      tab.click("Invite someone")
      tab.type("Their email", "ann@example.com")
    }

    expect_refused(lab, tab, field, button, [
      ("Mona\u{2800}", braille),
      ("Mona\u{1}", control),
      ("\u{202e}anoM", direction),
      ("\u{2800}", braille),
      ("\u{202b}a\u{200f}n\u{200f}o\u{200f}M", direction),  // Chromium shows these two as Mona too.
      ("\u{2067}na\u{200f}Mo\u{2069}", direction),
    ])

    name = ordinary[each(0..3)]
    tab.type(field, name)
    tab.click(button)
    expect all_names(lab).has(name)
  })
}

test "no specimen is given a name that hides or reorders its letters" with scenarios, test_tabs {
  in_lab(lab => {
    (_, other) = (lab.specimen("Dorudon A"), lab.specimen("B"))
    is_new = each(true, false)
    tab = lab.hala.open(if is_new { "/specimens" } else { "/specimens/{other}" })
    tab.click(if is_new { "New specimen" } else { "Rename" })
    button = if is_new { "Create" } else { "Save" }
    expect_refused(lab, tab, "Name", button, [
      ("Dorudon\u{2800}A", braille),
      ("\u{202e}A noduroD", direction),
      ("\u{2800}", braille),
    ])

    name = ordinary[each(0..3)]
    tab.type("Name", name)
    tab.click(button)
    expect all_names(lab).has(name)
  })
}

// Unicode's controls, the blank Braille cell, and the bidi algorithm's explicit formatting.
fn banned() -> List<Int> {
  List.filled_by(0x20, i => i)
    + List.filled_by(0x21, i => 0x7f + i)
    + [0x2800]
    + [0x202a, 0x202b, 0x202c, 0x202d, 0x202e, 0x2066, 0x2067, 0x2068, 0x2069]
}

test "of all the characters there are, just the banned ones are flaws" {
  var flaws = List<Int>()
  for code in 0..=0x10ffff {
    letter = Char.of(code) else continue
    if flaw_in("{letter}") is not none { flaws.push(code) }
  }

  expect flaws == banned().sorted()
}

test "each way of giving a name refuses each banned character, wherever it is" with scenarios {
  in_lab(lab => {
    animal = lab.specimen("B")
    (before, after) = each(("", "Sara"), ("Sa", "ra"), ("Sara", ""))
    for code in banned() {
      name: Name = "{before}{Char.of(code) else never}{after}"
      for refusal in [
        lab.karim.refusal(Server.account.rename(Edit.of("Karim", name))),
        lab.hala.refusal(Server.people.invite(name, "sara@example.com", :preparator)),
        lab.hala.refusal(Server.specimens.create(name)),
        lab.hala.refusal(Server.specimens.rename(animal, Edit.of("B", name))),
      ] {
        expect refusal?.starts_with("A name can't have") == true
      }
    }
  })
}
