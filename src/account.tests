// Scenes get their users from `joined` and `signed_in`, and from people.tests and lab.tests.
import test_tabs { BrowserTab, open_tab }
import server/scenarios { Checkpoint, TestClient, anonymous, as_user, becomes_true, last_as_reply }
import ./main { play }
import ./people { invited }
import ./reset

// `Server.FILE.NAME(…)` makes the call that the page would. A client's `send` sends it and returns
// the result, or fails as it would on the page. `post_call` returns the whole reply.
pub fn joined(name: Str) -> TestClient { invited(name).0 }

// Returns the code in the newest mail to them, which starts with that or with a link that ends in
// it.
pub fn mailed_code(name: Str, since: Checkpoint) -> Text {
  to_them: Text = "MAIL {name.lower_ascii()}@example.com"
  expect becomes_true(20s, () => not since.outgoing_calls(to_them).is_empty())
  line = copy last_as_reply(since.outgoing_calls(to_them)).body.lines()[0]
  Text(line.cut('#').1 else line)
}

// The settings in `play` add a curator, who is `signed_in("admin")`.
pub fn signed_in(name: Str) -> TestClient {
  signing_in = Server.account.sign_in("{name}@example.com", "a-password")
  as_user(name).with_login(anonymous().post_call(signing_in))
}

pub fn sign_in_by_form(tab: BrowserTab, name: Str, password: Str) {
  tab.type("Email", "{name}@example.com")
  tab.type("Password", password)
  tab.click("Sign in")
}

test "signing in takes the right password, which its owner can change" with scenarios, test_tabs {
  play(() => {
    (_, tab) = (joined("ann"), open_tab("/"))
    sign_in_by_form(tab, "ann", "a-wrong-one")
    expect tab.is_visible("Those details don't match an account.")
    sign_in_by_form(tab, "ann", "a-password")
    tab.visit("/account")
    tab.type("Current password", "a-password")
    tab.type("New password", "another-password")
    tab.click("Change password")
    expect tab.is_visible("Your password has been changed.")
  })
}

test "an invitation's address can't be signed in to until its link is used" with scenarios {
  play(() => {
    signed_in("admin").send(Server.people.invite("Ann", "ann@example.com", :curator))
    expect anonymous().send(Server.reset.set_password("a-guess", "a-password")) fails _
    expect anonymous().send(Server.account.sign_in("ann@example.com", "a-password")) fails _
  })
}

test "the first curator puts in their own name" with scenarios, test_tabs {
  play(() => {
    tab = signed_in("admin").open_tab("/account")
    tab.type("Your name", "Hala Mansour")
    tab.click("Save name")
    expect tab.has_text("Your account", "Hala Mansour")
  })
}

test "no two people share a name" with scenarios {
  play(() => {
    (_, bo, admin) = (joined("ann"), joined("bo"), signed_in("admin"))
    refusal = "Someone in the lab already has that name. Add a surname or an initial."
    expect bo.send(Server.account.rename(Edit.of("bo", " ANN"))) fails e and e.message == refusal
    expect admin.send(Server.people.invite("Ann", "amy@example.com", :researcher)) fails e
      and e.message == refusal
    _ = bo.send(Server.account.rename(Edit.of("bo", "Bo")))

    // Inviting someone again sends them a new link.
    for _ in 0..2 {
      admin.send(Server.people.invite("Amy", "amy@example.com", :researcher))
    }
  })
}

test "nobody takes a name that only differs from another's in what a screen hides" with scenarios {
  play(() => {
    (ann, bo) = (joined("ann"), joined("bo"))
    _ = ann.send(Server.account.rename(Edit.of("ann", "Ann Said")))
    name: UserName = each("Ann  Said", "Ann\u{a0}Said", "Ann Said\u{200e}")
    expect bo.send(Server.account.rename(Edit.of("bo", name))) fails e
      and e.message.starts_with("Someone in the lab already has that name.")
  })
}

test "a name that shows as nothing is refused" with scenarios {
  play(() => {
    expect joined("bo").send(Server.account.rename(Edit.of("bo", "\u{200e}"))) fails e
      and e.message == "Enter a name that people can read."
  })
}

// Between two words a page shows any run of these as one space, and it never shows the marks.
table Space | text: Str {
  plain     | " "
  tab       | "\t"
  line      | "\n"
  unbroken  | "\u{a0}"
}

table Mark      | text: Str {
  left_to_right | "\u{200e}"
  right_to_left | "\u{200f}"
  arabic_letter | "\u{61c}"
  zero_width    | "\u{200b}"
  soft_hyphen   | "\u{ad}"
  isolate       | "\u{2068}"
}

test "a name is taken just when a screen would show another like it" (
  first_space: Space,
  more_spaces: List<Space>,
  marks: List<(u8, Mark)>,
) {
  (given, family) = each(("Mona", "Saïd"), ("منى", "سعيد"))
  var db = State {}
  db.names.put("mona", "{given} {family}")

  gap = first_space.text + more_spaces.map(space => Text(space.text)).join("")
  expect is_taken(db, "karim", with_marks("{given}{gap}{family}", marks))
  expect not is_taken(db, "mona", with_marks("{given}{gap}{family}", marks))
  expect not is_taken(db, "karim", with_marks("{given}{family}", marks))
  expect not is_taken(db, "karim", with_marks("{given}{gap}{family} 2", marks))
}

fn with_marks(name: Str, marks: [(u8, Mark)]) -> Text {
  var parts = List<Text>()
  for letter in name.chars { parts.push("{letter}") }
  for (at, mark) in marks { parts.insert(Int(at) % (parts.size + 1), mark.text) }
  parts.join("")
}
